import ./kitchens { Change, alone, changed_setup, rush }
import ./night { Night }
import ./floor

// When each of the first table's plates reached the pass.
fn plate_times(setup: Setup, items: List<Item>) -> List<Int> {
  var service = rush(setup, [items])
  service.run_to_close()
  service.rail.tickets[0].plates.map(plate => plate.at)
}

test "a kitchen that has a problem doesn't open" {
  var unstaffed = Setup.new()
  unstaffed.toggle(:ada, :grill)
  expect rush(unstaffed, [[:ribeye]]) fails :unstaffed(:grill)
}

test "a dish takes its walks and its recipe's time" {
  // Ada walks 3 to the shelf, takes 1 there, hauls 3, makes it in 4 + 46 + 3, and carries it 3.
  expect plate_times(Setup.new(), [:ribeye]) == [63]
}

test "a cook who doesn't know a stove preps and plates at half speed" {
  expect plate_times(alone(:bo), [:ribeye]) == [63 + 4 + 3]
}

test "in a quiet kitchen, a slow dish and a quick one finish together" {
  times = plate_times(Setup.new(), [:mussels, :ribeye])
  expect times[0] == times[1]
}

test "a third dish waits for one of a stove's two pans" {
  var service = rush(Setup.new(), [[:burger], [:burger], [:burger]])
  while service.rail.tickets[0].dishes[0].stage() != :carrying {
    expect service.rail.tickets[2].dishes[0].stage() == :unstarted
    service.tick()
  }

  expect service.rail.tickets[1].dishes[0].stage() == :cooking
}

// Compares two ticks by what a player could see.
fn check_tick(before: Service, after: Service) {
  expect after.rail.open_count() <= after.setup.limit
  for stove in stoves { expect after.pans(stove).size <= pans_per_stove }
  for index, moved in after.workers {
    from = before.workers[index].tile
    expect after.setup.layout.is_floor(moved.tile)
    expect (moved.tile.x - from.x).abs() + (moved.tile.y - from.y).abs() <= 1
  }

  for id in before.rail.unfinished() {
    (was, food) = (before.rail.dish(id), after.rail.dish(id))
    if food.done == was.done { continue }
    expect food.done == was.done + 1
    if was.stage() == :unstarted { expect was.start == before.now }

    // Unless it's cooking by itself, one of its own cooks is where the work is.
    layout = after.setup.layout
    tiles = after.workers
      .filter(other => after.setup.covers(other.cook, food.item.stove))
      .map(other => other.tile)
    if was.stage() == :unstarted { expect tiles.has(layout.spot(:shelf)) }
    if was.stage() is :prepping | :plating { expect tiles.has(layout.spot(food.item.stove)) }
    if food.stage() == :ready { expect tiles.any(tile => floor.pass_spots.has(tile)) }
  }
}

test "in any kitchen, every table gets what it ordered" (
  changes: List<Change>,
  limit: setup.Limit,
  evening: Night,
) {
  set_time_limit(120s)
  var service = Service.new(changed_setup(changes, limit), evening.orders())
  while not service.is_over() {
    before = service
    service.tick()
    check_tick(before, service)
    expect service.now < 10_000
  }

  for number, order in evening.orders() {
    served = service.rail.tickets[number]
    expect served.plates.map(plate => Int(served.dishes[plate.dish].item)).sorted()
      == order.items.map(item => Int(item)).sorted()
    expect served.status == :served(served.plates[served.plates.size - 1].at)
  }
}
