// The shortest walks through a layout, worked out once before service.
import ./floor { Direction, Layout, Tile }
import ./station { Station }

pub type Place = station(Station) | pass | walk_in | waiting_spot(Tile)

// For each place, the number of steps to it from every tile that can reach it.
pub type Routes { steps: Map<Place, Map<Tile, Size>> }

pub fn Routes.new(layout: Layout, waiting_spots: [Tile] = []) -> Routes {
  var steps = Map<Place, Map<Tile, Size>>()
  steps[:pass] = flood(layout, floor.pass_spots)
  steps[:walk_in] = flood(layout, [floor.door])
  for station in Station.all {
    steps[:station(station)] = flood(layout, [layout.spot(station)])
  }

  for spot in waiting_spots { steps[:waiting_spot(spot)] = flood(layout, [spot]) }

  Routes { steps }
}

fn flood(layout: Layout, goals: [Tile]) -> Map<Tile, Size> {
  var steps = Map<Tile, Size>(), frontier = Deque<(Tile, Size)>()
  for goal in goals { frontier.push_back((goal, 0)) }
  while frontier.pop_front() is some((tile, distance)) {
    if steps.has(tile) or not layout.is_floor(tile) { continue }
    steps[tile] = distance
    for direction in Direction.all { frontier.push_back((tile.next(direction), distance + 1)) }
  }

  steps
}

// Returns none if there's no way through.
pub fn Routes.find_distance(self, from: Tile, to: Place) -> Size? { (try @steps.get(to)).get(from) }

pub fn Routes.distance(self, from: Tile, to: Place) -> Size {
  @find_distance(from, to) else panic("a kitchen opens only if all of its places are connected")
}

// The neighboring tiles that are one step nearer. There are none once you've arrived.
pub fn Routes.next_steps(self, from: Tile, to: Place) -> List<Tile> {
  nearer = @distance(from, to) - 1
  Direction.all
    .map(direction => from.next(direction))
    .filter(tile => @find_distance(tile, to) is some(steps) and steps == nearer)
}

test "a walk goes around the pillar" {
  routes = Routes.new(Layout.new())
  expect routes.distance(Tile { x: 4, y: 2 }, :walk_in) == 5
  expect routes.next_steps(Tile { x: 4, y: 2 }, :walk_in)
    == [Tile { x: 4, y: 1 }, Tile { x: 4, y: 3 }]
  expect routes.next_steps(floor.door, :walk_in).is_empty()
}

test "there's no way to a station whose front is blocked" {
  var layout = Layout.new()
  layout.move(:shelf, :up)
  layout.move(:shelf, :up)
  layout.move(:shelf, :up)
  expect Routes.new(layout).find_distance(floor.door, :station(:oven)) is none
}
