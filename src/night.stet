// The calendar, the clock, and what each night's guests order.
import random
import ./dish { Item }
import ./station { pans_per_stove }

// A tick is ten seconds of kitchen time. The doors open at six, and tables are seated until seven.
pub const ticks_per_minute = 6
const seating_ticks = 60 * ticks_per_minute

pub table Day | title: Str  | tables: Int {
  tuesday     | "Tuesday"   | 9
  wednesday   | "Wednesday" | 10
  thursday    | "Thursday"  | 11
  friday      | "Friday"    | 12
  saturday    | "Saturday"  | 14
}

pub data Order { at: Int, items: List<Item> }

// A night's orders depend on nothing else, so it can be run again in a different kitchen.
pub data Night { seed: u64, day: Day = :tuesday }

// After Saturday a new week begins, with other guests.
pub fn Night.next(self) -> Night {
  day = Day.all.get(Int(@day) + 1) else return Night { seed: @seed +% 1 }
  Night { seed: @seed, day }
}

// The first table orders as the doors open. Each later one has a slot, and comes at any time in it.
pub fn Night.orders(self) -> List<Order> {
  var rng = random.stream(@seed, Int(@day)), orders = List<Order>()
  slot = seating_ticks / @day.tables
  for number in 0..@day.tables {
    at = if number == 0 { 0 } else { number * slot + rng.below(slot) }
    orders.push(Order { at, items: choose_items(edit rng) })
  }

  orders
}

// A table never needs more pans than a stove has, so it's always possible to serve it hot.
fn choose_items(edit rng: random.Rng) -> List<Item> {
  guests = rng.between(2, 4)
  var items = List<Item>()
  while items.size < guests {
    item = Item.all[rng.below(Item.all.size)]
    if items.count(other => other.stove == item.stove) < pans_per_stove { items.push(item) }
  }

  items
}

pub fn clock_text(tick: Int) -> Text {
  minutes = 6 * 60 + tick / ticks_per_minute
  "{(minutes / 60 - 1) % 12 + 1}:{(minutes % 60).zero_pad(2)}"
}

pub fn span_text(ticks: Int) -> Text {
  seconds = ticks * 60 / ticks_per_minute
  "{seconds / 60}m{(seconds % 60).zero_pad(2)}"
}

expect clock_text(0) == "6:00" and clock_text(545) == "7:30" and clock_text(7 * 360) == "1:00"
expect span_text(0) == "0m00" and span_text(17) == "2m50"

test "a night's tables come in order, and each has two to four guests" (night: Night) {
  orders = night.orders()
  expect orders.size == night.day.tables and orders.map(order => order.at).is_sorted()
  for order in orders {
    expect 0 <= order.at < 360 and 2 <= order.items.size <= 4
    for item in order.items {
      expect order.items.count(other => other.stove == item.stove) <= 2
    }
  }
}

test "the week runs from Tuesday to Saturday, and the next has other guests" {
  expect Day.all.map(day => day.tables) == [9, 10, 11, 12, 14]
  first = Night { seed: 7 }
  expect first.next() == Night { seed: 7, day: :wednesday }
  second = Night { seed: 7, day: :saturday }.next()
  expect second.day == :tuesday and second.orders() != first.orders()
}
