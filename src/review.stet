// What the guests thought of the night, and why each cold plate was cold.
import ./dish { Item }
import ./floor { Tile }
import ./night { ticks_per_minute }
import ./service { Holdup, Service, Slip }
import ./setup { Limit, Setup }
import ./ticket { Ticket }

// A plate that waits on the pass for longer than this is cold.
pub const stays_hot = 3 * ticks_per_minute

// A table takes off a star once it has waited for longer than `patience`, and then another after
// each `grumble_interval`.
pub const patience = 25 * ticks_per_minute
const grumble_interval = 4 * ticks_per_minute
const stars_per_cold_plate = 2

pub fn is_cold(sat: Int) -> Bool { sat > stays_hot }

// One holdup's share of a plate's wait. `item` is the dish that it delayed, starting at `from`.
pub data Cause { item: Item, holdup: Holdup, ticks: Int, from: Int }

// `sat` is its wait on the pass. The causes add up to that, and the largest comes first.
pub data ColdPlate { ticket: Size, item: Item, ready_at: Int, sat: Int, causes: List<Cause> }

// `was_held_by_limit` says that a higher limit would have let the order start sooner.
pub data Visit {
  wait: Int,
  was_held_by_limit: Bool = false,
  plates: Size,
  cold_plates: List<ColdPlate>,
}

pub fn Visit.is_slow(self) -> Bool { @wait > patience }

pub fn Visit.stars(self) -> Int {
  claim 1 <= result <= 5
  claim (result == 5) == (@cold_plates.is_empty() and @wait <= patience)

  grumbles = max(@wait - patience, 0).ceil_div(grumble_interval)
  max(5 - grumbles - stars_per_cold_plate * @cold_plates.size, 1)
}

spec fn begins_with(cause: Cause, order: Ticket, slip: Slip) -> Bool {
  cause.from == slip.at
    and cause.holdup == slip.holdup
    and order.dishes.get(slip.id.dish)?.item == cause.item
}

// Returns none until the table has been served.
pub fn visit(dinner: Service, number: Size) -> Visit? {
  spec served = dinner.rail.tickets[number]
  claim (result is not none) == (served.status is :served(_))

  claim if result is some(found) and served.status is :served(at) {
    found.wait == at - served.ordered_at and found.plates == served.plates.size
  }

  // The plates that waited for over three minutes are listed, and no others.
  claim if result is some(found) and served.status is :served(at) {
    found.cold_plates.map(cold => (cold.item, cold.ready_at, cold.sat))
      == served.plates
        .filter(plate => at - plate.at > 18)
        .map(plate => (served.dishes[plate.dish].item, plate.at, at - plate.at))
  }

  // Each one's causes add up to its wait, and were recorded as slips of its own table.
  claim if result is some(found) {
    every cold in found.cold_plates {
      cold.ticket == number
        and cold.causes.sum(cause => cause.ticks) == cold.sat
        and every cause in cold.causes {
          any slip in dinner.slips {
            slip.id.ticket == number and begins_with(cause, served, slip)
          }
        }
    }
  }

  order = dinner.rail.tickets[number]
  :served(served_at) = order.status else return none
  cold_plates = order.plates.filter(plate => is_cold(served_at - plate.at)).map(plate => {
    sat = served_at - plate.at
    slips = dinner.slips.filter(slip => slip.id.ticket == number and slip.ahead.has(plate.dish))

    // Each cause begins with one of these slips, so it was recorded for this table.
    prove every slip in slips { dinner.slips.has(slip) and slip.id.ticket == number }

    item = order.dishes[plate.dish].item
    ColdPlate { ticket: number, item, ready_at: plate.at, sat, causes: causes(order, slips, sat) }
  })

  Visit {
    wait: served_at - order.ordered_at,
    was_held_by_limit: dinner.held_by_limit.has(number),
    plates: order.plates.size,
    cold_plates,
  }
}

// A dish begins in step with its table, and gets a tick ahead at each of these `slips`. So a plate
// that sat for n ticks is explained by the last n of them. If there are more, its own holdups used
// up the rest of its lead.
fn causes(order: Ticket, slips: [Slip], sat: Int) -> List<Cause> {
  proved require 0 <= sat <= slips.size
  claim result.sum(cause => cause.ticks) == sat
  claim every cause in result {
    0 < cause.ticks <= result[0].ticks and any slip in slips { begins_with(cause, order, slip) }
  }

  var found = List<Cause>()
  for slip in slips[slips.size - sat..] {
    invariant every cause in found {
      cause.ticks > 0 and any first in slips { begins_with(cause, order, first) }
    }

    item = order.dishes[slip.id.dish].item
    if found.find_where(cause => cause.item == item and cause.holdup == slip.holdup)
        is some(index) {
      found[index].ticks += 1
    } else {
      found.push(Cause { item, holdup: slip.holdup, ticks: 1, from: slip.at })
    }
  }

  found.sorted_by(cause => -cause.ticks)
}

// The advice has to fit `setup`, the kitchen that ran that night, and its highest limit.
pub data Review {
  setup: Setup,
  highest_limit: Limit,
  visits: List<Visit>,
  trips: Size,
  breaks: Size,
  collisions: List<Tile>,
}

pub fn Review.new(dinner: Service) -> Review {
  require dinner.is_over()
  claim identical(result.setup, dinner.setup)
  claim result.highest_limit == dinner.rail.highest_limit
  claim result.visits.size == dinner.orders.size
  claim every number, served in result.visits { visit(dinner, number) == served }

  visits = List.filled_by(
    dinner.orders.size,
    number => visit(dinner, number) else panic("every table was served"),
  )
  Review {
    setup: dinner.setup,
    highest_limit: dinner.rail.highest_limit,
    visits,
    trips: dinner.trips.size,
    breaks: dinner.breaks.size,
    collisions: dinner.collisions,
  }
}

pub fn Review.cold_plates(self) -> List<ColdPlate> {
  claim result.size == @visits.sum(served => served.cold_plates.size)
  claim every served in @visits {
    every cold in served.cold_plates { result.has(cold) }
  }

  @visits.flat_map(served => served.cold_plates)
}

// The tables' average, in tenths of a star. It's rounded down, so that 5.0 means a perfect night.
pub fn Review.rating(self) -> Int {
  require not @visits.is_empty()
  spec tenths = 10 * @visits.sum(served => served.stars())
  claim result * @visits.size <= tenths < (result + 1) * @visits.size
  claim 10 <= result <= 50

  // One cold plate or one long wait is never rounded away.
  claim (result == 50)
    == every served in @visits { served.cold_plates.is_empty() and served.wait <= patience }

  @visits.sum(served => served.stars()) * 10 / @visits.size
}
