import ./kitchens { rush }

test "a waiting spot follows the front of the cook's first stove" {
  var setup = Setup.new()
  setup.layout.move(:fryer, :right)
  expect setup.waiting_spot(:cruz) == Tile { x: 6, y: 1 }
  setup.toggle(:cruz, :fryer)
  expect setup.waiting_spot(:cruz) == setup.layout.front(:pots)
}

test "a moved spot stays put until it's reset, even if it was moved back to the stove" {
  var setup = Setup.new()
  setup.move_spot(:cruz, :down)
  setup.move_spot(:cruz, :up)
  setup.layout.move(:fryer, :right)
  expect setup.waiting_spot(:cruz) == Tile { x: 5, y: 1 }
  setup.reset_spot(:cruz)
  expect setup.waiting_spot(:cruz) == Tile { x: 6, y: 1 }
}

fn spot_after(cook: Cook, moves: [Direction]) -> Tile? {
  var setup = Setup.new()
  for direction in moves { setup.move_spot(cook, direction) }
  expect setup.problem() is none
  setup.waiting_spot(cook)
}

test "a spot jumps fixtures and stations, and any floor tile will do" {
  expect spot_after(:ada, [:down]) == Tile { x: 3, y: 3 }
  expect spot_after(:ada, [:down, :down, :right]) == Tile { x: 5, y: 4 }
  expect spot_after(:dot, [:down, :left]) == floor.door
  expect spot_after(:cruz, [:right]) == floor.tiles_beside_pass[0]
  expect spot_after(:ada, [:right]) == spot_after(:bo, [])
}

test "a spot doesn't count as moved if there's no floor that way" {
  var setup = Setup.new()
  setup.move_spot(:dot, each(:up, :left))
  expect setup == Setup.new()
}

test "a spot can't be moved on a night off, and is still there afterward" {
  var setup = Setup.new()
  setup.move_spot(:ada, :down)
  setup.toggle(:ada, :grill)
  setup.move_spot(:ada, :down)
  expect setup.waiting_spot(:ada) is none
  setup.toggle(:ada, :oven)
  expect setup.waiting_spot(:ada) == Tile { x: 3, y: 3 }
}

test "a spot that's covered or cut off is a problem, after the others and in order of name" {
  // The fryer covers Cruz's spot, and shuts Bo's into the corner.
  var setup = Setup.new()
  setup.moved_spots[:cruz] = Tile { x: 6, y: 0 }
  setup.moved_spots[:bo] = Tile { x: 7, y: 0 }
  setup.layout.move(:fryer, :right)
  expect setup.problem() == :spot_cut_off(:bo)
  setup.reset_spot(:bo)
  expect setup.problem() == :spot_cut_off(:cruz)
  setup.toggle(:cruz, :pots)
  expect setup.problem() == :unstaffed(:pots)
}

test "a kitchen that has a problem doesn't open" {
  var unstaffed = Setup.new()
  unstaffed.toggle(:ada, :grill)
  expect rush(unstaffed, [[:ribeye]]) fails :unstaffed(:grill)
}
