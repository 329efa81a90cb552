// The shortest walks through a layout. The direct ones are worked out once, before service.
import ./floor { Direction, Layout, Tile }
import ./station { Station }

pub type Place = station(Station) | pass | walk_in | waiting_spot(Tile)

// For each place, the number of steps to it from every tile that can reach it.
pub type Routes { steps: Map<Place, Map<Tile, Size>> }

pub fn Routes.new(layout: Layout, waiting_spots: [Tile] = []) -> Routes {
  var places: List<Place> = [:pass, :walk_in]
  for station in Station.all { places.push(:station(station)) }
  for spot in waiting_spots { places.push(:waiting_spot(spot)) }

  Routes { steps: Map.of(places, place => (place, flood(layout, place, []))) }
}

fn goals(layout: Layout, place: Place) -> List<Tile> {
  match place {
    :station(station) => [layout.front(station)]
    :pass => floor.tiles_beside_pass
    :walk_in => [floor.door]
    :waiting_spot(spot) => [spot]
  }
}

fn flood(layout: Layout, to: Place, avoided: [Tile]) -> Map<Tile, Size> {
  var steps = Map<Tile, Size>(), frontier = Deque<(Tile, Size)>()
  for goal in goals(layout, to) { frontier.push_back((goal, 0)) }
  while frontier.pop_front() is some((tile, distance)) {
    if steps.has(tile) or avoided.has(tile) or not layout.is_floor(tile) { continue }
    steps[tile] = distance
    for direction in Direction.all { frontier.push_back((tile.next(direction), distance + 1)) }
  }

  steps
}

// Returns none if there's no way through.
pub fn Routes.find_distance(self, from: Tile, to: Place) -> Size? { (try @steps.get(to)).get(from) }

pub fn Routes.distance(self, from: Tile, to: Place) -> Size {
  @find_distance(from, to) else panic("a kitchen opens only if all of its places are connected")
}

// The neighboring tiles that are one step nearer. There are none once you've arrived.
pub fn Routes.next_steps(self, from: Tile, to: Place) -> List<Tile> {
  neighbors_at(@steps[to], from, @distance(from, to) - 1)
}

// The same, for a walk that steps on none of `avoided`, though it may begin on one. Returns none if
// there's no such walk.
pub fn next_steps_around(layout: Layout, from: Tile, to: Place, avoided: [Tile]) -> List<Tile>? {
  steps = flood(layout, to, avoided.filter(tile => tile != from))
  distance = try steps.get(from)
  neighbors_at(steps, from, distance - 1)
}

fn neighbors_at(steps: Map<Tile, Size>, from: Tile, distance: Int) -> List<Tile> {
  Direction.all
    .map(direction => from.next(direction))
    .filter(tile => steps.get(tile) is some(count) and count == distance)
}

test "a walk goes around the pillar" {
  routes = Routes.new(Layout.new())
  expect routes.distance(Tile { x: 4, y: 2 }, :walk_in) == 5
  expect routes.next_steps(Tile { x: 4, y: 2 }, :walk_in)
    == [Tile { x: 4, y: 1 }, Tile { x: 4, y: 3 }]
  expect routes.next_steps(floor.door, :walk_in).is_empty()
}

test "a walk goes around the tiles that it avoids, if it can" {
  (layout, from) = (Layout.new(), Tile { x: 4, y: 1 })
  (above, below) = (Tile { x: 3, y: 1 }, Tile { x: 3, y: 3 })
  expect next_steps_around(layout, from, :walk_in, [from]) == [above]
  expect next_steps_around(layout, from, :walk_in, [above]) == [Tile { x: 4, y: 2 }]
  expect next_steps_around(layout, from, :walk_in, [above, below]) is none
  expect next_steps_around(layout, from, :walk_in, [floor.door]) is none
}

test "there's no way to a station whose front is blocked" {
  var layout = Layout.new()
  layout.move(:shelf, :up)
  layout.move(:shelf, :up)
  layout.move(:shelf, :up)
  expect Routes.new(layout).find_distance(floor.door, :station(:oven)) is none
}
