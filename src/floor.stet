// The room, and where the stations stand in it.
import ./station { Station }

pub const columns = 8
pub const rows = 5

pub data Tile { x: Int, y: Int }

pub table Direction | dx: Int | dy: Int {
  up                | 0       | -1
  right             | 1       | 0
  down              | 0       | 1
  left              | -1      | 0
}

pub type Fixture = walk_in | pass | sink | pillar | wall

// Cooks enter the walk-in from `door`, and set plates on the pass from `tiles_beside_pass`.
pub const door = Tile { x: 1, y: 2 }

pub const tiles_beside_pass: List<Tile> = [
  Tile { x: 6, y: 1 },
  Tile { x: 6, y: 2 },
  Tile { x: 6, y: 3 },
]

pub const tiles: List<Tile> =
  List.filled_by(columns * rows, i => Tile { x: i % columns, y: i / columns })

pub fn Tile.next(self, direction: Direction) -> Tile {
  Tile { x: @x + direction.dx, y: @y + direction.dy }
}

pub fn Tile.fixture(self) -> Fixture? {
  if not (0 <= @x < columns and 0 <= @y < rows) { return :wall }
  match (@x, @y) {
    (0..=1, 0..=1) => :walk_in
    (7, 1..=3) => :pass
    (0..=1, 4) => :sink
    (3, 2) => :pillar
    else => none
  }
}

table turned(direction: Direction) -> Direction {
  :up    => :right
  :right => :down
  :down  => :left
  :left  => :up
}

pub data Placement { tile: Tile, facing: Direction }

// The tile that a cook stands on to use the station.
pub fn Placement.front(self) -> Tile { @tile.next(@facing) }

pub type Layout { placements: [Placement; 6] }

// The kitchen as the player finds it: it works, but the stoves are crammed into one hot line.
pub fn Layout.new() -> Layout {
  Layout {
    placements: [
      Placement { tile: Tile { x: 3, y: 0 }, facing: :down },
      Placement { tile: Tile { x: 4, y: 0 }, facing: :down },
      Placement { tile: Tile { x: 2, y: 0 }, facing: :down },
      Placement { tile: Tile { x: 5, y: 0 }, facing: :down },
      Placement { tile: Tile { x: 4, y: 4 }, facing: :up },
      Placement { tile: Tile { x: 2, y: 4 }, facing: :up },
    ],
  }
}

pub fn Layout.placement(self, station: Station) -> Placement { @placements[Int(station)] }

pub fn Layout.front(self, station: Station) -> Tile { @placement(station).front() }

pub fn Layout.station_at(self, tile: Tile) -> Station? {
  Station.all.first_where(station => @placement(station).tile == tile)
}

pub fn Layout.is_floor(self, tile: Tile) -> Bool {
  tile.fixture() is none and @station_at(tile) is none
}

// The nearest floor tile in this direction, beyond any stations and fixtures.
pub fn Layout.next_floor(self, from: Tile, direction: Direction) -> Tile? {
  var tile = from.next(direction)
  while not @is_floor(tile) {
    if tile.fixture() == :wall { return none }
    tile = tile.next(direction)
  }

  tile
}

// Moves a station to the next tile that can take it, hopping over any that can't.
pub fn Layout.move(edit self, station: Station, direction: Direction) {
  var tile = @placement(station).tile.next(direction)
  while not @is_floor(tile) or tile == door or tiles_beside_pass.has(tile) {
    if tile.fixture() == :wall { return }
    tile = tile.next(direction)
  }

  @placements[Int(station)].tile = tile
  if not @is_floor(@front(station)) { @turn(station) }
}

// Turns a station clockwise to the next side that has floor. One that's boxed in stays as it was.
pub fn Layout.turn(edit self, station: Station) {
  for _ in Direction.all {
    @placements[Int(station)].facing = turned(@placement(station).facing)
    if @is_floor(@front(station)) { return }
  }
}

// The heat on a tile while the `lit` stoves are on. It's full beside a stove, and a third of that
// one tile further away.
pub fn Layout.heat(self, tile: Tile, lit: [Station]) -> Int {
  lit.sum(stove => {
    source = @placement(stove).tile
    match max((source.x - tile.x).abs(), (source.y - tile.y).abs()) {
      0..=1 => stove.heat
      2 => stove.heat / 3
      else => 0
    }
  })
}
