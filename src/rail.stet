// The night's tickets, in the order that they came in, and the limit on how many are started.
import ./dish { Dish, DishId }
import ./setup { Limit }
import ./ticket { Ticket, is_planned }
import ./worker { Worker }
import ./floor

pub type Rail {
  pub readonly limit: Limit,
  // The most that the limit has been.
  pub readonly highest_limit: Limit,
  pub readonly tickets: List<Ticket> = [],
}
  claim @tickets.count(each_ticket => each_ticket.is_open()) <= @limit
  claim @limit <= @highest_limit
  // Orders are started oldest first.
  claim every number, order in @tickets {
    every later in number..@tickets.size {
      if order.status == :queued { @tickets[later].status == :queued }
    }
  }

pub fn Rail.new(limit: Limit) -> Rail { Rail { limit, highest_limit: limit } }

pub fn Rail.dish(self, id: DishId) -> Dish { @tickets[id.ticket].dishes[id.dish] }

// The dish is on a started order, and isn't ready yet.
pub spec fn Rail.needs(self, id: DishId) -> Bool {
  id.ticket < @tickets.size
    and id.dish < @tickets[id.ticket].dishes.size
    and @tickets[id.ticket].is_open()
    and @dish(id).stage() != :ready
}

pub spec fn Rail.has_limits_of(self, other: Rail) -> Bool {
  @limit == other.limit and @highest_limit == other.highest_limit
}

pub fn Rail.open_count(self) -> Size { @tickets.count(each_ticket => each_ticket.is_open()) }

// The dishes that started orders still need, with the oldest order's first.
pub fn Rail.unfinished(self) -> List<DishId> {
  claim every id in result { @needs(id) }
  claim every id: DishId {
    if @needs(id) { result.has(id) }
  }

  claim every at, id in result {
    every earlier in 0..at { result[earlier] != id }
  }

  var ids = List<DishId>()
  for number, order in @tickets {
    for index, each_dish in order.dishes {
      invariant every id: DishId {
        if @needs(id) and (id.ticket < number or id.ticket == number and id.dish < index) {
          ids.has(id)
        }
      }

      invariant every id in ids {
        id.ticket < number or id.ticket == number and id.dish < index
      }

      if order.is_open() and each_dish.stage() != :ready {
        ids.push(DishId { ticket: number, dish: index })
      }
    }
  }

  ids
}

// Does nothing if the limit would be out of range, or below the number of started orders.
pub fn Rail.change_limit(edit self, change: Int) {
  limit = Limit.of(@limit + change) else return
  if limit < @open_count() { return }

  @limit = limit
  @highest_limit = max(@highest_limit, limit)
}

pub fn Rail.add(edit self, now: Int, take dishes: List<Dish>) {
  @tickets.push(Ticket.new(now, dishes))
}

// A cook does the tick of work on a dish that ends at `now`. The tickets can be changed only from
// this module, so this and `simmer` are the only ways for a dish to make progress.
pub fn Rail.work(edit self, id: DishId, by_whom: Worker, now: Int) {
  proved require by_whom.task == :dish(id) and not by_whom.is_cooling_off()
  proved require @needs(id)

  @tickets[id.ticket].advance(id.dish, now)
}

// Advances a dish if it's cooking, which is the one stage that needs no cook.
pub fn Rail.simmer(edit self, id: DishId, now: Int) {
  claim if (old self).dish(id).stage() != :cooking { identical(self, old self) }

  if @dish(id).stage() == :cooking { @tickets[id.ticket].advance(id.dish, now) }
}

spec fn is_waiting_to_be_served(order: Ticket) -> Bool {
  order.is_open() and order.dishes.size > 0 and order.dishes.all(food => food.stage() == :ready)
}

// What the chef's round may do to a ticket: change its times, and start it or serve it.
pub spec fn follows_round(before: Ticket, after: Ticket, now: Int) -> Bool {
  after.plates == before.plates
    and after.dishes.size == before.dishes.size
    and (every index, food in before.dishes {
      after.dishes[index] == Dish { ..food, start: after.dishes[index].start }
    })
    and match before.status {
      :queued => after.status is :queued | :started
      :started => after.status == :started or after.status == :served(now)
      :served(_) => after.status == before.status
    }
}

// The chef's round, after every tick: sends out what's ready, starts what the limit allows, and
// revises every plan.
pub fn Rail.expedite(edit self, now: Int) {
  claim every order in @tickets {
    if order.is_open() { is_planned(order, now) }
  }

  // No table whose food is all there is kept waiting.
  claim every order in @tickets {
    if order.is_open() { order.due > now }
  }

  // An order waits only if the limit has been reached.
  claim if @tickets.any(order => order.status == :queued) { @open_count() == @limit }

  // The chef cooks nothing, and no order goes back a step.
  claim @tickets.size == old @tickets.size
  claim every number, before in old @tickets { follows_round(before, @tickets[number], now) }

  for number in 0..@tickets.size {
    invariant every other, before in old @tickets { follows_round(before, @tickets[other], now) }

    @tickets[number].serve_if_ready(now)
  }

  for number in 0..@tickets.size {
    invariant every order in @tickets { not is_waiting_to_be_served(order) }

    // Once an order has been left waiting, there's no room for a younger one.
    invariant every earlier in 0..number {
      if @tickets[earlier].status == :queued { @open_count() == @limit }
    }

    if @tickets[number].status == :queued and @open_count() < @limit { @tickets[number].start() }
  }

  for number in 0..@tickets.size {
    if @tickets[number].is_open() { @tickets[number].revise(now) }
  }
}

test "orders beyond the limit wait, and are started oldest first" {
  var rail = Rail.new(2)
  for now in 0..4 { rail.add(now, [Dish { item: :mussels, haul: 1, carry: 1 }]) }
  rail.expedite(4)
  expect rail.tickets.map(order => order.status) == [:started, :started, :queued, :queued]

  id = DishId { ticket: 1, dish: 0 }
  var cruz = Worker.new(:cruz, floor.door)
  cruz.take_job(id)
  for now in 5..23 { rail.work(id, cruz, now) }
  expect rail.unfinished() == [DishId { ticket: 0, dish: 0 }]
  rail.expedite(22)
  expect rail.tickets.map(order => order.status) == [:started, :served(22), :started, :queued]
  expect rail.tickets[2].due == 40
}
