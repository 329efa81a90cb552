// Everything that the player decides before service.
import ./crew { Cook }
import ./floor { Direction, Layout, Tile }
import ./routes { Routes }
import ./station { Station, stoves }

// The stoves hold ten pans between them, so an eleventh order could never be cooking.
pub const max_limit = 10
pub type Limit = Int where 1 <= it <= max_limit

// A cook may take a break once their temper is `percent` of the way to boiling over.
pub table BreakSetting | percent: Size? {
  no_breaks            | none
  at_80                | 80
  at_60                | 60
  at_40                | 40
  at_20                | 20
}

pub data Setup {
  layout: Layout,
  roster: Set<(Cook, Station)>,
  limit: Limit,
  // The waiting spots that the player has moved.
  moved_spots: Map<Cook, Tile> = Map(),
  break_settings: [BreakSetting; 4] = [:no_breaks; 4],
}

pub type Problem = unreachable(Station) | pass_cut_off | unstaffed(Station) | spot_cut_off(Cook)

pub fn Setup.new() -> Setup {
  Setup {
    layout: Layout.new(),
    roster: Set.of([(:ada, :grill), (:bo, :range), (:dot, :oven), (:cruz, :fryer), (:cruz, :pots)]),
    limit: 5,
  }
}

pub fn Setup.covers(self, cook: Cook, stove: Station) -> Bool { @roster.has((cook, stove)) }

// The cooks who cover a stove, beginning with those who know it.
pub fn Setup.cooks_at(self, stove: Station) -> List<Cook> {
  Cook.all.filter(cook => @covers(cook, stove)).sorted_by(cook => not cook.knows(stove))
}

pub fn Setup.can_add_cook(self, stove: Station) -> Bool {
  Cook.all.any(cook => not @covers(cook, stove))
}

// The shelf needs no cook of its own, since everyone fetches from it.
pub fn Setup.toggle(edit self, cook: Cook, station: Station) {
  if @covers(cook, station) {
    _ = @roster.swap_remove((cook, station))
  } else if stoves.has(station) {
    @roster.add((cook, station))
  }
}

pub fn Setup.change_limit(edit self, change: Int) {
  if Limit.of(@limit + change) is some(limit) { @limit = limit }
}

// Where a cook waits when there's nothing to do. Returns none if they have the night off.
pub fn Setup.waiting_spot(self, cook: Cook) -> Tile? {
  first_stove = try stoves.first_where(stove => @covers(cook, stove))
  @moved_spots.get(cook) else @layout.front(first_stove)
}

// The pairs of working cooks who have the same spot, in order of name.
pub fn Setup.pairs_sharing_a_spot(self) -> List<(Cook, Cook)> {
  var pairs = List<(Cook, Cook)>()
  for index, first in Cook.all {
    spot = @waiting_spot(first) else continue
    for second in Cook.all[index + 1..] {
      if @waiting_spot(second) == spot { pairs.push((first, second)) }
    }
  }

  pairs
}

// Whether a working cook could wait somewhere cooler, going by the heat with every stove lit.
pub fn Setup.has_cooler_spot(self, cook: Cook) -> Bool {
  spot = @waiting_spot(cook) else panic("a cook who has the night off has no spot")
  walks = Routes.new(@layout)
  floor.tiles.any(
    tile => walks.find_distance(tile, :walk_in) is not none
      and @layout.heat(tile, stoves) < @layout.heat(spot, stoves)
  )
}

pub fn Setup.move_spot(edit self, cook: Cook, direction: Direction) {
  spot = @waiting_spot(cook) else return
  if @layout.next_floor(spot, direction) is some(tile) { @moved_spots[cook] = tile }
}

pub fn Setup.reset_spot(edit self, cook: Cook) { _ = @moved_spots.swap_remove(cook) }

pub fn Setup.break_setting(self, cook: Cook) -> BreakSetting { @break_settings[Int(cook)] }

pub fn Setup.can_add_breaks(self, cook: Cook) -> Bool { @break_setting(cook) != :at_20 }

pub fn Setup.cycle_breaks(edit self, cook: Cook) {
  next = (Int(@break_setting(cook)) + 1) % BreakSetting.all.size
  @break_settings[Int(cook)] = BreakSetting.all[next]
}

// Returns the first thing that keeps the kitchen from opening.
pub fn Setup.problem(self) -> Problem? {
  walks = Routes.new(@layout)
  for station in Station.all {
    if walks.find_distance(floor.door, :station(station)) is none { return :unreachable(station) }
  }

  if walks.find_distance(floor.door, :pass) is none { return :pass_cut_off }
  for stove in stoves {
    if @cooks_at(stove).is_empty() { return :unstaffed(stove) }
  }

  for cook in Cook.all {
    if @waiting_spot(cook) is some(spot) and walks.find_distance(spot, :walk_in) is none {
      return :spot_cut_off(cook)
    }
  }

  none
}

test "the kitchen can open as the player finds it" { expect Setup.new().problem() is none }

test "every stove needs a cook, and the shelf takes none" {
  var setup = Setup.new()
  setup.toggle(:ada, :shelf)
  expect setup == Setup.new()
  setup.toggle(:ada, :grill)
  expect setup.problem() == :unstaffed(:grill)
  setup.toggle(:bo, :grill)
  expect setup.problem() is none
  setup.toggle(:ada, :grill)
  setup.toggle(:ada, :pots)
  expect setup.cooks_at(:pots) == [:cruz, :ada]
}

test "a station can't be walled in" {
  var setup = Setup.new()
  for _ in 0..3 { setup.layout.move(:shelf, :up) }
  expect setup.problem() == :unreachable(:oven)
}

test "the pass can't be walled off" {
  var setup = Setup.new()

  // These make a wall down the sixth column, with every stove facing the walk-in.
  for _ in 0..2 { setup.layout.move(:fryer, :down) }
  setup.layout.move(:pots, :right)
  setup.layout.move(:range, :right)
  setup.layout.move(:grill, :down)
  for _ in 0..2 { setup.layout.move(:grill, :right) }
  for _ in 0..3 { setup.layout.move(:oven, :down) }
  for _ in 0..3 { setup.layout.move(:oven, :right) }
  for station in stoves {
    for _ in 0..3 {
      if setup.layout.front(station).x != 4 { setup.layout.turn(station) }
    }
  }

  expect setup.problem() == :pass_cut_off
}

test "the limit stays between 1 and 10" {
  var setup = Setup.new()
  for _ in 0..20 { setup.change_limit(-1) }
  expect setup.limit == 1
  for _ in 0..20 { setup.change_limit(1) }
  expect setup.limit == 10
}
