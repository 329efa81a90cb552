// One night's service, a tick at a time. It uses no ports and no chance, so the same kitchen,
// orders and changes to the limit always give the same night.
part breaks, dispatch, holdups, turns, waits

import ./crew { Cook }
import ./dish { Dish, DishId, Item }
import ./floor { Tile }
import ./night { Order }
import ./rail { Rail }
import ./routes { Place, Routes }
import ./setup { Setup, max_limit }
import ./station { Station, pans_per_stove, stoves }
import ./ticket { Ticket, is_planned }
import ./worker { Grievance, Worker }

// A cook boiled over, and set off for the walk-in.
pub data Trip { at: Int, cook: Cook, grievance: Grievance }

pub type Service {
  // The kitchen as it opened. The limit that's in force is the rail's.
  pub readonly setup: Setup,
  routes: Routes,
  pub readonly orders: List<Order>,
  pub readonly rail: Rail,
  pub readonly workers: List<Worker>,
  pub readonly now: Int = 0,
  pub readonly slips: List<Slip> = [],
  pub readonly trips: List<Trip> = [],
  pub readonly breaks: List<Break> = [],
  // Where each collision happened.
  pub readonly collisions: List<Tile> = [],
  // The tables that have spent a tick waiting for room, at a limit that could have been higher.
  pub readonly held_by_limit: Set<Size> = Set(),
}
  // Each ticket holds just what its table ordered.
  claim @rail.tickets.size <= @orders.size
  claim every number, order in @rail.tickets {
    number < @orders.size and holds(order, @orders[number].items)
  }
  // A cook's job is a dish that needs their hands.
  claim every person in @workers {
    if person.task is :dish(id) { @rail.needs(id) and @rail.dish(id).stage() != :cooking }
  }
  // Cooks work only at the stoves that they were assigned to.
  claim every person in @workers {
    if person.task is :dish(id) {
      @rail.needs(id) and @setup.covers(person.cook, @rail.dish(id).item.stove)
    }
  }
  // No two cooks have the same dish.
  claim every index, person in @workers {
    every earlier in 0..index {
      if person.task is :dish(_) { @workers[earlier].task != person.task }
    }
  }
  // No two cooks are on a break at once.
  claim every index, person in @workers {
    every earlier in 0..index {
      not (person.is_on_break() and @workers[earlier].is_on_break())
    }
  }
  // There are enough slips to explain the wait of every plate that has been served.
  claim every number, order in @rail.tickets {
    if order.status is :served(at) { explains_plates(@slips, number, order, at) }
  }
  // The same will be true of the other tables, if they're served when they're due.
  claim every number, order in @rail.tickets {
    if order.is_open() { @explains_table(number, order.due) }
  }

spec fn holds(order: Ticket, items: [Item]) -> Bool {
  order.dishes.size == items.size
    and every index, food in order.dishes { food.item == items[index] }
}

// Fails if the kitchen can't open. A cook who has no station gets the night off.
pub fn Service.new(take setup: Setup, take orders: List<Order>) -> Service {
  claim if succeeds {
    identical(result.setup, old setup) and result.orders == old orders
  }

  claim if succeeds { result.is_between_ticks() }
  claim if succeeds {
    result.rail.limit == result.rail.highest_limit == result.setup.limit
  }

  if setup.problem() is some(problem) { fail problem }

  workers = Cook.all.filter_map(cook => Worker.new(cook, try setup.waiting_spot(cook)))
  var service = Service {
    setup,
    routes: Routes.new(setup.layout, workers.map(person => person.tile)),
    orders,
    rail: Rail.new(setup.limit),
    workers,
  }

  service.run_chefs_round()
  service
}

pub fn Service.served_count(self) -> Size {
  @rail.tickets.count(order => order.status is :served(_))
}

pub fn Service.is_over(self) -> Bool {
  // The night is over just when every table has ordered and been served.
  claim result
    == (@rail.tickets.size == @orders.size
      and every order in @rail.tickets { order.status is :served(_) })

  @served_count() == @orders.size
}

// The chef has been round since the last work was done. This is false only in the middle of a tick.
pub spec fn Service.is_between_ticks(self) -> Bool {
  (every order in @rail.tickets {
    if order.is_open() { is_planned(order, @now) and order.due > @now }
  })
    and if @rail.tickets.any(order => order.status == :queued) { @rail.open_count() == @rail.limit }
}

// Every cook who covers the dish's stove is in the walk-in, or on the way there.
pub spec fn Service.is_deserted(self, food: Dish) -> Bool {
  every person in @workers {
    if @setup.covers(person.cook, food.item.stove) { person.is_cooling_off() }
  }
}

pub fn Service.tick(edit self) {
  proved require @is_between_ticks()

  // Whatever slipped in this tick, the chef has already revised the plan for it.
  claim @is_between_ticks()
  claim identical(@setup, old @setup) and @orders == old @orders
  claim @rail.has_limits_of(old @rail)

  // A dish whose cooks are all cooling off gets no further, unless it's cooking in its pan.
  claim every id: DishId {
    if old @rail.needs(id)
        and old @rail.dish(id).stage() != :cooking
        and (old self).is_deserted(old @rail.dish(id)) {
      @rail.needs(id) and @rail.dish(id).done == old @rail.dish(id).done
    }
  }

  // A cook begins a break only with no job, and a temper that has reached the player's setting.
  claim @workers.size == old @workers.size
  claim every index, before in old @workers {
    if @workers[index].is_on_break() and not before.is_on_break() {
      before.task == :idle and has_reached_setting(before, @setup)
    }
  }

  @record_queue()
  @hand_out_jobs()
  @offer_break()
  spec excused = self
  var holdups = @neglected()
  @now += 1

  // The stoves go first, so that a dish that's put on one doesn't advance twice in a tick.
  @simmer_pans()
  for index in 0..@workers.size {
    // No two cooks share a dish, so those who are still to go have had none of this tick's work.
    invariant @is_within_a_tick() and @can_advance_jobs(index)
    invariant @leaves_untended(excused)
    invariant @has_no_new_break(excused)

    @take_turn(index, edit holdups)
  }

  @record_slips(holdups)
  @wear_down()
  @run_chefs_round()
}

pub fn Service.run_to_close(edit self) {
  proved require @is_between_ticks()
  claim @is_between_ticks()
  claim identical(@setup, old @setup) and @orders == old @orders
  claim @rail.has_limits_of(old @rail)

  while not @is_over() { @tick() }
}

// If that makes room for a waiting order, the chef starts it without waiting for the next tick.
pub fn Service.change_limit(edit self, change: Int) {
  proved require @is_between_ticks()
  claim @is_between_ticks()
  claim identical(@setup, old @setup) and @orders == old @orders

  // The limit moves just when it would stay within 1 to 10, and cover every started order.
  spec wanted = (old @rail).limit + change
  spec is_allowed =
    1 <= wanted <= 10 and (old @rail).tickets.count(order => order.status == :started) <= wanted
  claim @rail.limit == if is_allowed { wanted } else { old @rail.limit }
  claim @rail.highest_limit == max(old @rail.highest_limit, @rail.limit)

  // No time passes, no cook is disturbed, and no started order is put back or loses any work.
  claim @now == old @now and @workers == old @workers
  claim every id: DishId {
    if old @rail.needs(id) {
      @rail.needs(id) and @rail.dish(id).done == old @rail.dish(id).done
    }
  }

  @rail.change_limit(change)
  @run_chefs_round()
}

fn Service.record_queue(edit self) {
  if @rail.limit == max_limit { return }

  for number, order in @rail.tickets {
    if order.status == :queued { @held_by_limit.add(number) }
  }
}

fn Service.simmer_pans(edit self) {
  proved require @is_within_a_tick() and @can_advance_jobs(0)
  proved require every id: DishId {
    if @rail.needs(id) and @rail.dish(id).done > 0 { can_advance(@slips, @rail, id, @now) }
  }

  claim @is_within_a_tick() and @can_advance_jobs(0)
  claim @leaves_untended(old self)

  ids = @rail.unfinished()
  for at, id in ids {
    invariant @is_within_a_tick() and @can_advance_jobs(0)
    invariant every later in at..ids.size {
      @rail.needs(ids[later])
        and if @rail.dish(ids[later]).done > 0 { can_advance(@slips, @rail, ids[later], @now) }
    }

    @rail.simmer(id, @now)
  }
}

// Takes the orders that have come in, serves the tables that are ready, starts what the limit
// allows and revises every plan.
fn Service.run_chefs_round(edit self) {
  proved require @explains_new_plans()
  claim @is_between_ticks()
  claim every id: DishId {
    if old @rail.needs(id) {
      @rail.needs(id) and @rail.dish(id).done == old @rail.dish(id).done
    }
  }

  while @orders.get(@rail.tickets.size) is some(order) and order.at <= @now {
    invariant @explains_new_plans()

    @rail.add(@now, order.items.map(item => @new_dish(item)))
  }

  spec before = self
  @rail.expedite(@now)

  // An order that was already open is now due when its slowest dish can be ready.
  prove every number, order in @rail.tickets {
    if order.is_open() and before.rail.tickets[number].is_open() {
      before.explains_table(number, order.due)
    }
  }
}

fn Service.new_dish(self, item: Item) -> Dish {
  front = @setup.layout.front(item.stove)
  Dish {
    item,
    haul: @routes.distance(front, :station(:shelf)),
    carry: @routes.distance(front, :pass),
  }
}
