// One table's order, and the chef's plan for finishing its dishes together.
import ./dish { Dish }

// `dish` is a position on the ticket, and `at` is when the plate reached the pass.
pub data Plate { dish: Size, at: Int }

pub type Status = queued | started | served(Int)

pub type Ticket {
  pub readonly ordered_at: Int,
  pub readonly dishes: List<Dish>,
  pub readonly status: Status = :queued,
  // When the chef expects the last plate.
  pub readonly due: Int = 0,
  // What has reached the pass, in that order. This is what the table gets.
  pub readonly plates: List<Plate> = [],
}
  // There's one plate for each dish that's ready, and no other plate.
  claim every plate in @plates { plate.dish < @dishes.size }
  claim every index, dish in @dishes {
    @plates.count(plate => plate.dish == index) == if dish.stage() == :ready { 1 } else { 0 }
  }
  claim every dish in @dishes { dish.left() >= 0 }
  // A table is served only when every dish is ready.
  claim if @status is :served(_) {
    every dish in @dishes { dish.stage() == :ready }
  }
  // Nothing is cooked for an order that hasn't been started.
  claim if @status == :queued {
    @plates.is_empty() and every dish in @dishes { dish.done == 0 }
  }

pub fn Ticket.new(ordered_at: Int, take dishes: List<Dish>) -> Ticket {
  require dishes.all(dish => dish.done == 0)
  claim result.status == :queued

  Ticket { ordered_at, dishes }
}

pub fn Ticket.is_open(self) -> Bool {
  claim result == (@status == :started)

  @status == :started
}

// The dish that has the most work left.
pub fn Ticket.slowest(self) -> Size {
  claim result < @dishes.size
  claim every dish in @dishes { dish.left() <= @dishes[result].left() }

  @dishes.find_max_by(dish => dish.left()) else panic("a table orders at least one dish")
}

// The dishes that lost no time in the tick that ended at `now`: they were worked on, or are ready.
pub fn Ticket.keeping_up(self, now: Int) -> List<Size> {
  claim every index, dish in @dishes {
    result.has(index) == (dish.worked_at == now or dish.stage() == :ready)
  }

  var found = List<Size>()
  for index, dish in @dishes {
    if dish.worked_at == now or dish.stage() == :ready { found.push(index) }
  }

  found
}

// The table is due just when its slowest dish can be ready, and each unstarted dish is set to begin
// so that it's ready then too.
pub spec fn is_planned(ticket: Ticket, now: Int) -> Bool {
  (every dish in ticket.dishes { now + dish.left() <= ticket.due })
    and (any dish in ticket.dishes { now + dish.left() == ticket.due })
    and every dish in ticket.dishes {
      if dish.done == 0 { dish.start + dish.total() == ticket.due }
    }
}

// Works backward from the slowest dish, to decide when each unstarted one should begin.
pub fn Ticket.revise(edit self, now: Int) {
  claim is_planned(self, now)

  // The chef never asks for a start in the past, and changes nothing but unstarted dishes' times.
  claim every dish in @dishes {
    if dish.done == 0 { dish.start >= now }
  }

  claim @status == old @status and @plates == old @plates and @dishes.size == old @dishes.size
  claim every index, before in old @dishes {
    @dishes[index]
      == if before.done == 0 { Dish { ..before, start: @dishes[index].start } } else { before }
  }

  @due = now + @dishes[@slowest()].left()
  for edit dish in @dishes {
    if dish.stage() == :unstarted { dish.start = @due - dish.total() }
  }
}

pub fn Ticket.start(edit self) {
  require @status == :queued
  claim @is_open()

  @status = :started
}

// Does the tick of work on a dish that ends at `now`.
pub fn Ticket.advance(edit self, index: Size, now: Int) {
  require @is_open() and index < @dishes.size and @dishes[index].stage() != :ready
  claim @is_open() and @dishes.size == old @dishes.size
  claim every other, before in old @dishes {
    @dishes[other].done == before.done + if other == index { 1 } else { 0 }
  }

  claim @plates
    == old @plates + if @dishes[index].left() == 0 { [Plate { dish: index, at: now }] } else { [] }

  @dishes[index].done += 1
  @dishes[index].worked_at = now
  if @dishes[index].stage() == :ready { @plates.push(Plate { dish: index, at: now }) }
}

pub fn Ticket.serve_if_ready(edit self, now: Int) {
  // A table whose food is all there isn't kept waiting, and no table is served a second time.
  claim @status
    == if (old self).is_open() and @dishes.all(dish => dish.stage() == :ready) {
      :served(now)
    } else {
      old @status
    }

  claim @dishes == old @dishes and @plates == old @plates and @due == old @due

  if @is_open() and @dishes.all(dish => dish.stage() == :ready) { @status = :served(now) }
}
