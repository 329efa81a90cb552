// What one cook does in one tick.
part of service

// The dish has no cook, and isn't cooking by itself.
spec fn Service.is_untended(self, id: DishId) -> Bool {
  @rail.needs(id)
    and @rail.dish(id).stage() != :cooking
    and every person in @workers { person.task != :dish(id) }
}

spec fn Service.leaves_untended(self, before: Service) -> Bool {
  every id: DishId {
    if before.is_untended(id) { @is_untended(id) and @rail.dish(id) == before.rail.dish(id) }
  }
}

fn Service.take_turn(edit self, index: Size, edit holdups: Map<DishId, Holdup>) {
  proved require @is_within_a_tick() and @can_advance_jobs(index)
  claim @is_within_a_tick() and @can_advance_jobs(index + 1)
  claim @leaves_untended(old self)
  claim @has_no_new_break(old self)

  // A cook who's cooling off changes no dish, and can't go straight to a job.
  claim if (old @workers)[index].is_cooling_off() {
    identical(@rail, old @rail) and @workers[index].task is not :dish(_)
  }

  match @workers[index].task {
    :idle => if @idle_destination(index) is some(place) { @stroll(index, place) }
    :dish(id) => if @attend(index, id) is some(holdup) { holdups[id] = holdup }
    :to_walk_in(_) => if @workers[index].tile == floor.door {
      @workers[index].enter_walk_in()
    } else {
      @push_toward(index, :walk_in)
    }
    :in_walk_in(_) => @workers[index].cool_down()
  }
}

// Works on a dish, or returns what prevented that.
fn Service.attend(edit self, index: Size, id: DishId) -> Holdup? {
  proved require index < @workers.size and @workers[index].task == :dish(id)
  proved require @is_within_a_tick() and @can_advance_jobs(index)
  claim @is_within_a_tick() and @can_advance_jobs(index + 1)
  claim @leaves_untended(old self)

  food = @rail.dish(id)
  cook = @workers[index].cook
  if @routes.distance(@workers[index].tile, destination(food)) > 0 {
    @push_toward(index, destination(food))
    if @workers[index].blocked_by is some(other) { return :collision(cook, other) }
    if not food.is_in_hand() { return :walking(cook) }
  } else if food.stage() is :prepping | :plating and not cook.knows(food.item.stove) {
    // They work at half speed.
    if @now % 2 == 0 { return :unfamiliar(cook) }
  }

  @rail.work(id, @workers[index], @now)
  if @rail.dish(id).stage() is :cooking | :ready { @workers[index].finish_job() }
  none
}

// The workers who are on a tile. Those inside the walk-in are in nobody's way.
pub fn Service.workers_at(self, tile: Tile) -> List<Size> {
  List
    .filled_by(@workers.size, index => Size(index))
    .filter(index => @workers[index].tile == tile and @workers[index].task is not :in_walk_in(_))
}

fn Service.first_empty(self, tiles: [Tile]) -> Tile? {
  tiles.first_where(tile => @workers_at(tile).is_empty())
}

// A cook who isn't in a hurry waits for the way to clear. One who's idle at their own spot won't be
// moving on, so the way goes round them if it can.
fn Service.stroll(edit self, index: Size, to: Place) {
  from = @workers[index].tile
  if @routes.distance(from, to) == 0 { return }

  settled = @workers
    .filter(other => other.task == :idle and other.tile == @setup.waiting_spot(other.cook))
    .map(other => other.tile)
  ways =
    routes.next_steps_around(@setup.layout, from, to, settled) else @routes.next_steps(from, to)
  if @first_empty(ways) is some(tile) { @workers[index].step_to(tile) }
}

// Takes a step, or collides. The step after a collision squeezes onto the other
// cook's tile, so that no aisle can stay blocked.
fn Service.push_toward(edit self, index: Size, to: Place) {
  ways = @routes.next_steps(@workers[index].tile, to)
  tile = @first_empty(ways) else ways[0]
  if @workers[index].blocked_by is none and @workers_at(tile).first() is some(other) {
    @workers[index].run_into(@workers[other].cook)
    @workers[other].feel_bump()
    @collisions.push(tile)
  } else {
    @workers[index].step_to(tile)
  }
}

// A stove is lit while it has a pan on it.
pub fn Service.lit_stoves(self) -> List<Station> {
  stoves.filter(
    stove => @pans(stove).any(id => @rail.dish(id).stage() is :prepping | :cooking | :plating)
  )
}

fn Service.wear_down(edit self) {
  proved require @explains_new_plans()
  claim @explains_new_plans()
  claim @has_no_new_break(old self)

  lit = @lit_stoves()
  for index in 0..@workers.size {
    if @workers[index].is_cooling_off() { continue }

    tile = @workers[index].tile
    @workers[index].feel_heat(@setup.layout.heat(tile, lit))
    if @workers_at(tile).size > 1 { @workers[index].feel_crowding() }

    // However angry they are, they put down what they're holding first.
    has_full_hands = @workers[index].task is :dish(id) and @rail.dish(id).is_in_hand()
    if @workers[index].temper() >= worker.boiling_point and not has_full_hands {
      @workers[index].storm_off()
      @trips.push(Trip {
        at: @now,
        cook: @workers[index].cook,
        grievance: @workers[index].grievance,
      })
    }
  }
}
