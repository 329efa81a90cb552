// What one cook does in one tick.
part of service

fn Service.take_turn(edit self, index: Size) {
  match @workers[index].task {
    :idle => if @idle_destination(index) is some(place) { @walk(index, place) }
    :dish(id) => @attend(index, id)
  }
}

fn Service.attend(edit self, index: Size, id: DishId) {
  food = @rail.dish(id)
  cook = @workers[index].cook

  if @routes.distance(@workers[index].tile, destination(food)) > 0 {
    @walk(index, destination(food))

    // A step is progress only if the food is in hand.
    if food.stage() is not :hauling | :carrying { return }
  } else if food.stage() is :prepping | :plating
      and not cook.knows(food.item.stove)
      and @now % 2 == 0 {
    return
  }

  @rail.advance(id, @now)
  if @rail.dish(id).stage() is :cooking | :ready { @workers[index].finish_job() }
}

fn Service.walk(edit self, index: Size, to: Place) {
  if @routes.next_steps(@workers[index].tile, to).first() is some(tile) {
    @workers[index].tile = tile
  }
}
