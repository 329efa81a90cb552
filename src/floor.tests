type Edit = move(Station, Direction) | turn(Station)

test "a station hops over other stations, and stops at a wall" {
  var layout = Layout.new()
  layout.move(:oven, :right)
  expect layout.placement(:oven).tile == Tile { x: 6, y: 0 }
  layout.move(:oven, :up)
  expect layout.placement(:oven).tile == Tile { x: 6, y: 0 }
}

test "a station that's moved up against something turns to face the floor" {
  var layout = Layout.new()
  layout.move(:grill, :down)
  expect layout.placement(:grill) == Placement { tile: Tile { x: 3, y: 1 }, facing: :left }
}

test "heat adds up, and fades with distance" {
  layout = Layout.new()
  expect layout.heat(Tile { x: 3, y: 1 }, []) == 0
  expect layout.heat(Tile { x: 3, y: 1 }, [:grill, :range]) == 11
  expect layout.heat(Tile { x: 1, y: 2 }, [:grill, :range]) == 2
}

test "every station has a tile of its own, clear of the door and the pass" (edits: List<Edit>) {
  var layout = Layout.new()
  for change in edits {
    match change {
      :move(station, direction) => layout.move(station, direction)
      :turn(station) => layout.turn(station)
    }
  }

  for station in Station.all {
    tile = layout.placement(station).tile
    expect layout.station_at(tile) == station and tile.fixture() is none
    expect tile != door and not tiles_beside_pass.has(tile)
  }
}
