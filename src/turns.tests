import ./kitchens { alone, rush }
import ./night { Night }
import ./player { Player }
import ./screens { summary_on, waits_on }

// Working on a dish.

// When each of the first table's plates reached the pass.
fn plate_times(setup: Setup, items: List<Item>) -> List<Int> {
  var service = rush(setup, [items])
  service.run_to_close()
  service.rail.tickets[0].plates.map(plate => plate.at)
}

test "a dish takes its walks and its recipe's time" {
  // Ada walks 3 to the shelf, takes 1 there, hauls 3, makes it in 4 + 46 + 3, and carries it 3.
  expect plate_times(alone(:ada), [:ribeye]) == [63]
}

test "a cook who doesn't know a stove preps and plates at half speed" {
  expect plate_times(alone(:bo), [:ribeye]) == [63 + 4 + 3]
}

test "in a quiet kitchen, a slow dish and a quick one finish together" {
  // With just two cooks, nobody stands in the aisle.
  roster = Set.of(stoves.map(stove => (if stove == :pots { Cook.cruz } else { Cook.ada }, stove)))
  times = plate_times(Setup { ..Setup.new(), roster }, [:mussels, :ribeye])
  expect times[0] == times[1]
}

// Walking and waiting.

test "two cooks who need the same tile collide, and then squeeze past" {
  var service = rush(Setup.new(), [[:ribeye], [:salmon], [:chicken]])
  while service.workers.all(other => other.blocked_by is none) { service.tick() }
  index = service.workers.find_where(other => other.blocked_by is not none) else panic("one is")
  blocked = service.workers[index]
  expect blocked.temper() > 0
  service.tick()
  expect service.workers[index].tile != blocked.tile
}

test "a cook begins at their waiting spot, and goes back to it while a dish cooks" {
  var kitchen = alone(:ada)
  kitchen.move_spot(:ada, :down)
  var service = rush(kitchen, [[:ribeye]])
  expect service.worker(:ada).tile == Tile { x: 3, y: 3 }
  while service.rail.tickets[0].dishes[0].stage() != :cooking { service.tick() }
  for _ in 0..4 { service.tick() }
  expect service.worker(:ada).tile == Tile { x: 3, y: 3 }

  // She's two steps nearer the shelf than at the grill, and is back in time to plate.
  expect plate_times(kitchen, [:ribeye]) == [63 - 2]
}

// Tempers.

test "two cooks are annoyed for as long as they share a tile" {
  // The range and the fryer face the same tile, so Bo and Cruz both wait there.
  var kitchen = Setup.new()
  kitchen.layout.move(:fryer, :down)
  kitchen.layout.turn(:fryer)
  expect kitchen.layout.front(:fryer) == kitchen.layout.front(:range)

  var service = Service.new(kitchen, [Order { at: 100, items: [:mussels] }])
  for _ in 0..10 { service.tick() }

  // Bo takes 5 points a tick and Cruz 9, and after the first, the cool room takes off 3.
  expect service.workers.map(other => other.temper()) == [0, 50 - 27, 90 - 27, 0]
}

test "the oven alone is hot enough to wear its cook down" {
  cook = each(Cook.all)
  var service = rush(alone(cook), [[:chicken]])
  while service.rail.tickets[0].dishes[0].stage() != :plating { service.tick() }
  expect service.setup.layout.heat(service.worker(cook).tile, service.lit_stoves()) == 4
  expect service.worker(cook).temper() > 0
}

// Runs until Bo, who hates heat and has the middle of the hot line, has had enough.
fn until_bo_storms_off(take setup: Setup) -> Service {
  var service = rush(setup, List.filled(6, [:risotto, :ribeye, :chicken]))
  while not service.worker(:bo).is_cooling_off() { service.tick() }
  service
}

test "a cook who boils over goes to the walk-in, and comes back calm" {
  var service = until_bo_storms_off(Setup.new())
  expect service.worker(:bo).temper() >= worker.boiling_point
  while service.worker(:bo).task == :to_walk_in(:boiled_over) { service.tick() }
  expect service.worker(:bo).task is :in_walk_in(_) and service.worker(:bo).tile == floor.door

  entered = service.now
  while service.worker(:bo).task is :in_walk_in(_) { service.tick() }
  expect service.now - entered >= 20 and service.worker(:bo).temper() < 50
}

test "a cook who boils over with full hands still goes, even if it's cool at the pass" {
  var service = Service.new(Setup.new(), Night { seed: 2210 }.orders())
  while service.worker(:dot).temper() < worker.boiling_point { service.tick() }
  :dish(id) = service.worker(:dot).task else panic("Dot is holding a dish")
  while service.rail.dish(id).is_in_hand() { service.tick() }
  dot = service.worker(:dot)
  expect dot.task == :to_walk_in(:boiled_over)

  // A single tick of settling there would have taken her below boiling.
  expect dot.temper() == 1001 and service.setup.layout.heat(dot.tile, service.lit_stoves()) == 0
}

test "a station stops while its only cook is away, and goes on if it has another" {
  has_backup = each(false, true)
  var staffed = Setup.new()
  if has_backup { staffed.toggle(:cruz, :range) }
  var service = until_bo_storms_off(staffed), was_worked = false
  while service.worker(:bo).is_cooling_off() {
    for other in service.workers {
      if other.task is :dish(id) and service.rail.dish(id).item.stove == :range {
        was_worked = true
      }
    }

    service.tick()
  }

  expect was_worked == has_backup
}

// Nights that are played by their keys.

test "idle cooks go round Cruz, and get back from the pass to their spots" {
  var player = Player.new(868)
  _ = player.press("\r")
  _ = player.pause_at("7:15")
  for cook in [Cook.bo, :dot] {
    expect player.worker(cook).tile == player.app.setup.waiting_spot(cook)
  }

  screen = player.press("s")
  expect summary_on(screen) == "3.2 9 of 26 plates cold · 82 collisions · 9 trips to the walk-in"
  expect waits_on(screen) == "9m 13m 16m 21m 29m 18m 16m 28m 18m"
}
