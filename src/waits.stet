// Why there are always enough slips to explain a plate's wait. This file has only what the proofs
// use.
//
// A dish begins in step with its table, and gains at most a tick of work in each tick. So it gets a
// tick ahead only when the table is put back by a tick, and another dish's slip is recorded for
// that.
part of service

// How many ticks a dish has gained on its table.
pub spec fn ticks_gained(slips: [Slip], number: Int, index: Int) -> Int {
  slips.count(slip => slip.id.ticket == number and slip.ahead.has(index))
}

// If a table's last plate comes at `end`, no plate on the pass waits longer than the slips explain.
pub spec fn explains_plates(slips: [Slip], number: Int, order: Ticket, end: Int) -> Bool {
  every plate in order.plates { end - plate.at <= ticks_gained(slips, number, plate.dish) }
}

// The same will be true of this dish, even if it's worked on in every tick after `now`.
spec fn explains_dish(
  slips: [Slip],
  number: Int,
  order: Ticket,
  index: Int,
  now: Int,
  end: Int,
) -> Bool {
  0 <= index < order.dishes.size
    and end - (now + order.dishes[index].left()) <= ticks_gained(slips, number, index)
}

// That goes for all that a table has on the pass, has started, or has a cook on the way to start.
spec fn Service.explains_table(self, number: Int, end: Int) -> Bool {
  require 0 <= number < @rail.tickets.size

  order = @rail.tickets[number]
  explains_plates(@slips, number, order, end)
    and (every index, food in order.dishes {
      if food.done > 0 { explains_dish(@slips, number, order, index, @now, end) }
    })
    and every person in @workers {
      if person.task is :dish(id) and id.ticket == number {
        explains_dish(@slips, number, order, id.dish, @now, end)
      }
    }
}

// The slips already explain the plans that the chef is about to make.
spec fn Service.explains_new_plans(self) -> Bool {
  every number, order in @rail.tickets {
    every food in order.dishes {
      if order.is_open() { @explains_table(number, @now + food.left()) }
    }
  }
}

// In the middle of a tick, this dish can take that tick's work and still be explained.
spec fn can_advance(slips: [Slip], rail: Rail, id: DishId, now: Int) -> Bool {
  id.ticket < rail.tickets.size
    and explains_dish(
      slips,
      id.ticket,
      rail.tickets[id.ticket],
      id.dish,
      now - 1,
      rail.tickets[id.ticket].due,
    )
}

// So can the dishes of the cooks who haven't had their turn, of whom `first` is next.
spec fn Service.can_advance_jobs(self, first: Int) -> Bool {
  every index, person in @workers {
    if index >= first and person.task is :dish(id) { can_advance(@slips, @rail, id, @now) }
  }
}

// In the middle of a tick, one slip is the most that any table can need. A dish that hasn't had
// this tick's work won't need that one.
spec fn Service.is_within_a_tick(self) -> Bool {
  (every order in @rail.tickets {
    if order.is_open() {
      @now <= order.due and every food in order.dishes { @now + food.left() <= order.due + 1 }
    }
  })
    and (every id: DishId {
      if @rail.needs(id) and @rail.dish(id).done > 0 and @rail.dish(id).worked_at != @now {
        can_advance(@slips, @rail, id, @now)
      }
    })
    and every person in @workers {
      if person.task is :dish(id) and @rail.needs(id) and @rail.dish(id).worked_at != @now {
        can_advance(@slips, @rail, id, @now)
      }
    }
}
