// Kitchens and services that several test files share.
import ./crew { Cook }
import ./dish { Item }
import ./floor { Direction }
import ./night { Order }
import ./service { Service }
import ./setup { Limit, Setup }
import ./station { Station, stoves }

pub type Change = move(Station, Direction) | turn(Station) | toggle(Cook, Station)

// Makes each change that leaves the kitchen able to open.
pub fn changed_setup(changes: [Change], limit: Limit) -> Setup {
  var current = Setup { ..Setup.new(), limit }
  for change in changes {
    var next = current
    match change {
      :move(station, direction) => next.layout.move(station, direction)
      :turn(station) => next.layout.turn(station)
      :toggle(cook, station) => next.toggle(cook, station)
    }

    if next.problem() is none { current = next }
  }

  current
}

pub fn alone(cook: Cook) -> Setup {
  Setup { ..Setup.new(), roster: Set.of(stoves.map(stove => (cook, stove))) }
}

// Every table orders as the doors open.
pub fn rush(setup: Setup, tables: [List<Item>]) -> Service {
  Service.new(setup, tables.map(items => Order { at: 0, items }))
}
