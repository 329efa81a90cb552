// Kitchens and services that several test files share.
import random
import ./crew { Cook }
import ./dish { Item }
import ./floor { Direction }
import ./night { Order }
import ./service { Service }
import ./setup { Limit, Setup }
import ./station { Station, stoves }

pub type Change =
  | move(Station, Direction)
  | turn(Station)
  | toggle(Cook, Station)
  | move_spot(Cook, Direction)
  | cycle_breaks(Cook)

pub fn changed_setup(changes: [Change], limit: Limit) -> Setup {
  changed(Setup { ..Setup.new(), limit }, changes)
}

// Makes each change that leaves the kitchen able to open.
fn changed(take current: Setup, changes: [Change]) -> Setup {
  for change in changes {
    var next = current
    match change {
      :move(station, direction) => next.layout.move(station, direction)
      :turn(station) => next.layout.turn(station)
      :toggle(cook, station) => next.toggle(cook, station)
      :move_spot(cook, direction) => next.move_spot(cook, direction)
      :cycle_breaks(cook) => next.cycle_breaks(cook)
    }

    if next.problem() is none { current = next }
  }

  current
}

// Generated lists of changes tend to be short. This gets far from the starting kitchen.
pub fn scrambled(seed: Int) -> Setup {
  var rng = random.new(u64(seed)), changes = List<Change>()
  for _ in 0..100 {
    station = Station.all[rng.below(Station.all.size)]
    changes.push(:move(station, Direction.all[rng.below(4)]))
    changes.push(
      if rng.chance(0.5) { :turn(station) } else { :toggle(Cook.all[rng.below(4)], station) }
    )
  }

  changed_setup(changes, rng.between(1, 10))
}

// Gives the cooks random waiting spots and break settings.
pub fn with_habits(kitchen: Setup, seed: Int) -> Setup {
  var rng = random.new(u64(seed)), changes = List<Change>()
  for cook in Cook.all {
    for _ in 0..rng.below(5) { changes.push(:cycle_breaks(cook)) }
    for _ in 0..rng.below(12) { changes.push(:move_spot(cook, Direction.all[rng.below(4)])) }
  }

  changed(kitchen, changes)
}

pub fn alone(cook: Cook) -> Setup {
  Setup { ..Setup.new(), roster: Set.of(stoves.map(stove => (cook, stove))) }
}

// Every table orders as the doors open.
pub fn rush(setup: Setup, tables: [List<Item>]) -> Service {
  Service.new(setup, tables.map(items => Order { at: 0, items }))
}
