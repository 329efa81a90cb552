// Runs generated nights, and checks the rules after every tick. The examples of each rule are
// beside the part that has it, as in dispatch.tests.
import random
import ./kitchens { Change, alone, changed_setup, scrambled, with_habits }
import ./night { Night }
import ./floor

test "service follows the rules in any kitchen" (
  changes: List<Change>,
  limit: setup.Limit,
  evening: Night,
) {
  set_time_limit(120s)
  check_night(changed_setup(changes, limit), evening)
}

test "service follows the rules on a Saturday in a scrambled kitchen" {
  set_time_limit(120s)
  for seed in 0..40 {
    check_night(scrambled(seed), Night { seed: u64(seed), day: :saturday })
  }
}

test "service follows the rules whatever spots and breaks the cooks are given" {
  set_time_limit(120s)
  seed = each(0..20)
  check_night(with_habits(scrambled(seed), seed), Night { seed: u64(seed), day: :saturday })
  check_night(with_habits(Setup.new(), seed), Night { seed: u64(seed) })
}

test "service follows the rules however the limit is changed along the way" {
  set_time_limit(120s)
  seed = each(0..20)
  var rng = random.new(u64(seed))
  changes = List.filled_by(60, _ => (Int(rng.below(500)), if rng.chance(0.5) { 1 } else { -1 }))
  check_night(
    with_habits(scrambled(seed), seed),
    Night { seed: u64(seed), day: :saturday },
    changes,
  )
}

test "service follows the rules when everyone waits on one tile" {
  set_time_limit(120s)
  var kitchen = Setup { ..Setup.new(), break_settings: [each(:no_breaks, :at_20); 4] }
  spot = each(floor.tiles.filter(tile => kitchen.layout.is_floor(tile)))
  for cook in Cook.all { kitchen.moved_spots[cook] = spot }
  check_night(kitchen, Night { seed: 1 })
}

test "service follows the rules when one cook has every station" {
  check_night(
    Setup { ..alone(each(Cook.all)), limit: each(1, 10) },
    Night { seed: 1, day: :saturday },
  )
}

// Each of `limit_changes` is a time, and a step up or down.
fn check_night(kitchen: Setup, evening: Night, limit_changes: [(Int, Int)] = []) {
  var service = Service.new(kitchen, evening.orders())
  expect service.rail.limit == kitchen.limit
  while not service.is_over() {
    for (at, change) in limit_changes {
      if at == service.now { check_limit_change(edit service, change) }
    }

    tick = run_tick(edit service)
    check_jobs(tick)
    check_breaks(tick)
    check_work(tick)
    check_steps(tick)
    check_strolls(tick)
    check_slips(tick)
    check_tempers(tick)
    expect service.now < 10_000
  }

  for number, order in evening.orders() {
    served = service.rail.tickets[number]
    expect served.ordered_at == order.at
    expect served.plates.map(plate => Int(served.dishes[plate.dish].item)).sorted()
      == order.items.map(item => Int(item)).sorted()
    expect served.status == :served(served.plates[served.plates.size - 1].at)
  }
}

// The kitchen at four moments of one tick, in order.
data Tick {
  before: Service,
  // The jobs have been handed out.
  dealt: Service,
  // Any break has begun too, but nobody has moved yet.
  excused: Service,
  after: Service,
}

fn run_tick(edit service: Service) -> Tick {
  before = service
  dealt = with_jobs(before)
  var excused = dealt
  excused.offer_break()
  service.tick()
  Tick { before, dealt, excused, after: service }
}

// The kitchen at the start of its next tick, when the jobs are out and nobody has moved.
fn with_jobs(take service: Service) -> Service {
  service.hand_out_jobs()
  service
}

fn Service.worker(self, cook: Cook) -> edit Worker {
  @workers.first_where(other => other.cook == cook) else panic("{cook} has the night off")
}

// Counts from the tickets, since the code under test relies on `pans`.
fn Service.pans_taken(self, stove: Station) -> Int {
  var taken = 0
  for number, order in @rail.tickets {
    for index, food in order.dishes {
      if food.item.stove != stove or food.stage() is :carrying | :ready { continue }
      id = DishId { ticket: number, dish: index }
      if food.done > 0 or @workers.any(other => other.task == :dish(id)) { taken += 1 }
    }
  }

  taken
}

// The checks, in the order that check_night makes them. Each is followed by its model.

// The limit moves if it can, and nothing else changes but the order that a raise makes room for.
fn check_limit_change(edit service: Service, change: Int) {
  before = copy service
  service.change_limit(change)
  wanted = before.rail.limit + change
  started = before.rail.tickets.count(order => order.status == :started)
  is_allowed = 1 <= wanted <= 10 and started <= wanted
  expect service.rail.limit == if is_allowed { wanted } else { before.rail.limit }
  expect service.now == before.now and service.workers == before.workers
  expect service.slips == before.slips

  oldest = before.rail.tickets.find_where(order => order.status == :queued)
  for number, order in service.rail.tickets {
    if is_allowed and number == oldest {
      expect order.status == :started and order.dishes.map(food => food.start).min() == service.now
      expect order.dishes.all(food => food.start + food.total() == order.due)
    } else {
      expect order == before.rail.tickets[number]
    }
  }
}

// Jobs go to the right cooks, and no cook passes over a dish that they should have taken.
fn check_jobs(tick: Tick) {
  Tick { before, dealt, .. } = tick
  waiting = dealt.rail.unfinished()
    .filter(id => dealt.is_needed(id) and dealt.workers.all(other => other.task != :dish(id)))
  for index, person in dealt.workers {
    if before.workers[index].task != :idle {
      expect person == before.workers[index]
      continue
    }

    passed_over = waiting.filter(id => dealt.setup.covers(person.cook, dealt.stove_of(id)))
    possible = passed_over.filter(
      id => dealt.rail.dish(id).done > 0 or dealt.pans_taken(dealt.stove_of(id)) < 2
    )
    :dish(job) = person.task else {
      expect person.task == :idle and possible.is_empty()
      continue
    }

    food = dealt.rail.dish(job)
    stove = food.item.stove
    expect dealt.is_needed(job) and dealt.setup.covers(person.cook, stove)
    expect dealt.workers.count(other => other.task == :dish(job)) == 1

    // A dish for the same stove could have had the pan that this one took.
    rivals = possible + passed_over.filter(id => food.done == 0 and dealt.stove_of(id) == stove)
    expect not rivals.any(id => dealt.is_more_urgent(id, job))
    if not person.cook.knows(stove) {
      free = dealt.workers.filter(other => other.task == :idle).map(other => other.cook)
      expect not free.any(cook => dealt.setup.covers(cook, stove) and cook.knows(stove))
    }
  }
}

// Whether the chef's time has come for a dish, or it's waiting for a cook's hands.
fn Service.is_needed(self, id: DishId) -> Bool {
  food = @rail.dish(id)
  @rail.tickets[id.ticket].status == :started
    and food.stage() is not :cooking | :ready
    and (food.done > 0 or food.start <= @now)
}

// Started dishes come before unstarted ones, of which the oldest table's come first. Then it's
// whichever has more work left, and then whichever is earlier on the rail.
fn Service.is_more_urgent(self, id: DishId, rival: DishId) -> Bool {
  (food, other) = (@rail.dish(id), @rail.dish(rival))
  if (food.done > 0) != (other.done > 0) { return food.done > 0 }
  if food.done == 0 and id.ticket != rival.ticket { return id.ticket < rival.ticket }
  if food.left() != other.left() { return food.left() > other.left() }
  (id.ticket, id.dish) < (rival.ticket, rival.dish)
}

fn Service.stove_of(self, id: DishId) -> Station { @rail.dish(id).item.stove }

// Breaks begin and end just when they should, one at a time, and each is recorded.
fn check_breaks(tick: Tick) {
  Tick { dealt, after, .. } = tick
  is_taken = dealt.workers.any(other => other.is_on_break())
  next = dealt.workers
    .filter(person => not is_taken and dealt.qualifies_for_break(person))
    .sorted_by(person => (-person.temper(), person.cook.title))
    .first_items(1)
    .map(person => person.cook)
  expect after.breaks == dealt.breaks + next.map(cook => Break { at: after.now, cook })
  expect after.workers.count(person => person.is_on_break()) <= 1
  for index, person in after.workers {
    was = dealt.workers[index]
    expect person.is_on_break()
      == (next.has(person.cook) or was.is_on_break() and person.is_cooling_off())

    // They set off in that same tick.
    if next.has(person.cook) {
      expect person.tile != was.tile
        or person.blocked_by is not none
        or person.task is :in_walk_in(_)
    }
  }
}

// Goes through the tickets, and shares none of the helpers that the code under test uses.
fn Service.qualifies_for_break(self, person: Worker) -> Bool {
  threshold = match @setup.break_setting(person.cook) {
    :no_breaks => return false
    :at_80 => 800
    :at_60 => 600
    :at_40 => 400
    :at_20 => 200
  }

  if person.task != :idle or person.temper() < threshold { return false }
  for number, order in @rail.tickets {
    for index, food in order.dishes {
      id = DishId { ticket: number, dish: index }
      if order.status != :started or not @setup.covers(person.cook, food.item.stove) { continue }
      if @workers.any(other => other.task == :dish(id)) { continue }
      if food.done == 0 {
        if food.start <= @now + 12 and @pans_taken(food.item.stove) < 2 { return false }
      } else if food.stage() != :ready {
        if Dish { ..food, done: food.done + 12 }.stage() != :cooking { return false }
      }
    }
  }

  true
}

// The limit and the pans hold, cooks move a tile at most, and a dish gets a tick of work at most.
fn check_work(tick: Tick) {
  Tick { excused, after, .. } = tick
  expect after.rail.open_count() <= after.rail.limit == excused.rail.limit
  for stove in stoves {
    expect after.pans(stove).size == after.pans_taken(stove) <= pans_per_stove
  }

  for index, moved in after.workers {
    from = excused.workers[index].tile
    expect after.setup.layout.is_floor(moved.tile)
    if moved.task is :in_walk_in(_) { expect moved.tile == floor.door }
    expect (moved.tile.x - from.x).abs() + (moved.tile.y - from.y).abs() <= 1
  }

  was_cooling = excused.workers.filter(other => other.is_cooling_off()).map(other => other.cook)
  for id in excused.rail.unfinished() {
    (was, food) = (excused.rail.dish(id), after.rail.dish(id))
    if food.done == was.done { continue }
    expect food.done == was.done + 1
    if was.stage() == :unstarted { expect was.start == excused.now }

    // Unless it's cooking by itself, one of its own cooks is where the work is, and isn't cooling
    // off.
    layout = after.setup.layout
    tiles = after.workers
      .filter(
        other => after.setup.covers(other.cook, food.item.stove) and not was_cooling.has(other.cook)
      )
      .map(other => other.tile)
    if was.stage() == :unstarted { expect tiles.has(layout.front(:shelf)) }
    if was.stage() is :prepping | :plating { expect tiles.has(layout.front(food.item.stove)) }
    if food.stage() == :ready { expect tiles.any(tile => floor.tiles_beside_pass.has(tile)) }
  }
}

// Cooks go around each other if they can, and step onto a taken tile only after a collision. The
// cooks move in order, so each sees where the earlier ones have got to.
fn check_steps(tick: Tick) {
  Tick { before, excused, after, .. } = tick
  var others = excused.workers, bumped = List<Tile>()
  for index, moved in after.workers {
    was = excused.workers[index]
    taken = others.filter(other => other.cook != was.cook and other.task is not :in_walk_in(_))
    is_taken = taken.any(other => other.tile == moved.tile)
    if moved.tile != was.tile and is_taken { expect was.blocked_by is not none }
    if moved.blocked_by is some(cook) {
      expect was.task != :idle and was.blocked_by is none and moved.tile == was.tile
      place = if was.task is :dish(id) { destination(excused.rail.dish(id)) } else { :walk_in }
      ways = excused.routes.next_steps(was.tile, place)
      expect ways.all(tile => taken.any(other => other.tile == tile))
      blocker = taken.first_where(other => other.cook == cook) else panic("{cook} wasn't there")
      expect ways.has(blocker.tile)
      bumped.push(blocker.tile)
    }

    others[index] = moved
  }

  expect bumped.all(tile => after.collisions[before.collisions.size..].has(tile))
}

// An idle cook goes round those who are idle at their own spots, and waits behind one only if
// there's no way round. This replays the tick's turns, to see what each cook saw.
fn check_strolls(tick: Tick) {
  var replay = copy tick.excused, holdups = Map<DishId, Holdup>()
  replay.now += 1
  replay.simmer_pans()
  for index, moved in tick.after.workers {
    if replay.workers[index].task == :idle { expect moved.tile == replay.expected_stroll(index) }
    replay.take_turn(index, edit holdups)
  }
}

// Where an idle cook should be after the turn that they're about to take.
fn Service.expected_stroll(self, index: Size) -> Tile {
  idler = @workers[index]
  place = @idle_destination(index) else return idler.tile
  others = @workers.filter(other => other.cook != idler.cook and other.task is not :in_walk_in(_))
  settled = others
    .filter(other => other.task == :idle and other.tile == @setup.waiting_spot(other.cook))
    .map(other => other.tile)
  round = first_steps(@setup.layout, idler.tile, place, settled)
  ways = if round.is_empty() { first_steps(@setup.layout, idler.tile, place, []) } else { round }
  ways.first_where(tile => others.all(other => other.tile != tile)) else idler.tile
}

// The first steps of the shortest ways to a place that keep off `avoided`, clockwise from up. It
// shares nothing with the routes that the cooks use.
fn first_steps(layout: floor.Layout, from: Tile, to: Place, avoided: [Tile]) -> List<Tile> {
  goals: List<Tile> = match to {
    :station(station) => [layout.front(station)]
    :waiting_spot(spot) => [spot]
    :pass | :walk_in => panic("an idle cook has no business there")
  }

  if goals.has(from) { return [] }

  var unvisited = floor.tiles.filter(tile => layout.is_floor(tile) and not avoided.has(tile))
  var ring = unvisited.filter(tile => goals.has(tile))
  while not ring.is_empty() and not ring.any(tile => are_adjacent(tile, from)) {
    unvisited.retain(tile => not ring.has(tile))
    ring = unvisited.filter(tile => ring.any(inner => are_adjacent(tile, inner)))
  }

  floor.Direction.all.map(direction => from.next(direction)).filter(tile => ring.has(tile))
}

fn are_adjacent(tile: Tile, other: Tile) -> Bool {
  (tile.x - other.x).abs() + (tile.y - other.y).abs() == 1
}

// A table's plan moves just when a slip is recorded, and the recorded holdup really happened.
fn check_slips(tick: Tick) {
  Tick { before, excused, after, .. } = tick
  fresh = after.slips[before.slips.size..]
  for number, order in before.rail.tickets {
    if not order.is_open() { continue }
    expect after.rail.tickets[number].due
      == order.due + fresh.count(slip => slip.id.ticket == number)
  }

  for slip in fresh {
    food = before.rail.dish(slip.id)
    expect after.rail.dish(slip.id).done == food.done
    expect before.now + food.left() == before.rail.tickets[slip.id.ticket].due
    expect slip.at == after.now

    stove = food.item.stove
    staff = excused.workers.filter(other => excused.setup.covers(other.cook, stove))
    its_cook = excused.workers.first_where(other => other.task == :dish(slip.id))?.cook
    lacks_pan = food.done == 0 and excused.pans_taken(stove) == 2
    cooking = excused.rail.tickets.sum(
      order => order.dishes.count(other => other.item.stove == stove and other.stage() == :cooking)
    )
    match slip.holdup {
      :cooling_off(cook, _) | :on_break(cook) => {
        expect staff.first_where(other => other.is_cooling_off())?.cook == cook
        expect excused.worker(cook).is_on_break() == (slip.holdup == :on_break(cook))
        if slip.holdup is :cooling_off(_, grievance) {
          expect before.worker(cook).is_cooling_off()
          expect before.trips.last_where(trip => trip.cook == cook)?.grievance == grievance
        }

        expect its_cook is none and staff.all(other => other.task != :idle or lacks_pan)

        // A full stove gets the blame, unless one of its pans needs a cook and they're all away.
        if lacks_pan {
          expect cooking < 2 and staff.all(other => other.is_cooling_off())
        }

        // Even then, it comes before a break.
        if slip.holdup is :on_break(_) { expect not lacks_pan }
      }
      :collision(cook, other) => {
        expect cook != other and before.setup.covers(cook, food.item.stove)
        expect after.worker(cook).tile == before.worker(cook).tile
        expect after.worker(cook).blocked_by == other or after.worker(cook).is_cooling_off()
        expect its_cook == cook and after.collisions.size > before.collisions.size
      }
      :busy(cook) => {
        expect before.setup.covers(cook, food.item.stove)
          and not before.worker(cook).is_cooling_off()
        expect after.worker(cook).task != :dish(slip.id)

        // Nothing was missing but a cook, and every one of the stove's cooks had another dish.
        expect cook == first_cook(excused.setup, stove) and its_cook is none and not lacks_pan
        expect staff.all(other => other.task is :dish(_))
      }
      :no_pan => {
        expect food.stage() == :unstarted and after.worker_on(slip.id) is none
        expect lacks_pan
          and (cooking == 2
            or staff.any(other => not other.is_cooling_off())
            or staff[0].is_on_break())
      }
      :unfamiliar(cook) => {
        expect its_cook == cook and food.stage() is :prepping | :plating
        expect not cook.knows(food.item.stove)
        expect after.worker(cook).tile == after.setup.layout.front(food.item.stove)
      }
      :walking(cook) => {
        expect after.worker(cook).tile != before.worker(cook).tile
        expect its_cook == cook and not food.is_in_hand()
      }
    }
  }
}

// A stove's first cook is the first who knows it, or else the first of all.
fn first_cook(kitchen: Setup, stove: Station) -> Cook? {
  staff = Cook.all.filter(cook => kitchen.covers(cook, stove))
  staff.first_where(cook => cook.skills.has(stove)) else staff.first()
}

// Tempers follow the rules, and cooks go to the walk-in and come back just when they should.
fn check_tempers(tick: Tick) {
  Tick { excused, after, .. } = tick
  trips = after.trips[excused.trips.size..]
  walkers = after.workers.filter(other => other.blocked_by is not none)

  // A cook who collides and boils over in the same tick no longer shows who they ran into.
  unseen = after.collisions.size - excused.collisions.size - walkers.size
  expect 0 <= unseen <= trips.size

  for index, person in after.workers {
    was = excused.workers[index]
    bumps = walkers.count(walker => walker.cook == person.cook or walker.blocked_by == person.cook)
    tempers = List.filled_by(unseen + 1, extra => expected_temper(was, after, bumps + extra))
    expect tempers.has(person.temper())

    has_stormed_off = person.is_cooling_off() and not was.is_cooling_off()
    trip = Trip { at: after.now, cook: person.cook, grievance: person.grievance }
    expect trips.has(trip) == has_stormed_off
    if has_stormed_off { expect person.temper() >= 1000 }
    if not person.is_cooling_off() and person.temper() >= 1000 {
      expect person.task is :dish(id) and after.rail.dish(id).stage() is :hauling | :carrying
    }

    if was.is_cooling_off() and not person.is_cooling_off() {
      expect was.task is :in_walk_in(_) and was.temper() <= 50 and person.task == :idle
    }
  }

  // Nobody drops what they're holding.
  for id in after.rail.unfinished() {
    if after.rail.dish(id).stage() is :hauling | :carrying {
      expect after.workers.any(other => other.task == :dish(id))
    }
  }
}

// What a cook's temper should be after a tick in which they had this many collisions.
fn expected_temper(was: Worker, after: Service, bumps: Int) -> Int {
  person = after.worker(was.cook)
  var temper = if was.task is :in_walk_in(_) { max(was.temper() - 50, 0) } else { was.temper() }
  temper += bumps * (40 * was.cook.bump_percent / 100)
  if was.is_cooling_off() and person.is_cooling_off() { return temper }

  lit = stoves.filter(
    stove => after.rail.tickets.any(
      order => order.dishes.any(
        food => food.item.stove == stove and food.stage() is :prepping | :cooking | :plating
      )
    )
  )
  excess = after.setup.layout.heat(person.tile, lit) - 3
  change = if excess > 0 { max(excess * was.cook.heat_percent / 100, 1) } else { excess }
  if change > 0 or temper < 1000 { temper = max(temper + change, 0) }

  crowd =
    after.workers.count(other => other.tile == person.tile and other.task is not :in_walk_in(_))
  if crowd > 1 { temper + 8 * was.cook.bump_percent / 100 } else { temper }
}
