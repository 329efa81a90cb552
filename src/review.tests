import ./kitchens { Change, alone, changed_setup, rush, scrambled }
import ./night { Night }
import ./setup { Limit, Setup }

fn review_of(take dinner: Service) -> Review {
  dinner.run_to_close()
  Review.new(dinner)
}

fn visit_of(wait: Int, cold_count: Size) -> Visit {
  plate = ColdPlate { ticket: 0, item: :burger, ready_at: 0, sat: 19, causes: [] }
  Visit { wait, plates: 4, cold_plates: List.filled(cold_count, plate) }
}

fn stars_for(wait: Int, cold_count: Size) -> Int { visit_of(wait, cold_count).stars() }

fn rating_for(waits: [Int]) -> Int {
  visits = waits.map(wait => visit_of(wait, 0))
  Review {
    setup: Setup.new(),
    highest_limit: 5,
    visits,
    trips: 0,
    breaks: 0,
    collisions: [],
  }.rating()
}

expect not is_cold(18) and is_cold(19)

test "cold plates and long waits cost stars, down to one" {
  expect [150, 151, 174, 175, 1000].map(wait => stars_for(wait, 0)) == [5, 4, 4, 3, 1]
  expect [1, 2, 3].map(cold_count => stars_for(150, Size(cold_count))) == [3, 1, 1]
}

test "the rating is the tables' average, rounded down to a tenth" {
  expect rating_for([150, 151]) == 45
  expect rating_for([150, 150, 151]) == 46 and rating_for([150, 151, 151]) == 43
  expect rating_for([1000]) == 10

  // This is 4.93, so even on a Saturday, one lost star shows.
  expect rating_for(List.filled(13, 150) + [151]) == 49
}

test "a table that's served promptly and all together gives five stars" {
  result = review_of(rush(Setup.new(), [[:mussels, :ribeye]]))
  expect result.cold_plates().is_empty() and result.rating() == 50
}

test "a plate that goes cold while a cook is in the walk-in is traced to that cook" {
  result = review_of(rush(Setup { ..Setup.new(), limit: 2 }, List.filled(6, [
    :risotto,
    :ribeye,
    :chicken,
  ])))
  expect result.cold_plates().any(
    plate => plate.item != :risotto
      and plate.causes[0].item == :risotto
      and plate.causes[0].holdup == :cooling_off(:bo, :heat)
  )
}

test "if collisions sent that cook to the walk-in, the review doesn't blame the heat" {
  result = review_of(rush(Setup.new(), List.filled(6, [:ribeye, :mussels])))
  expect result.cold_plates().map(plate => plate.causes[0].holdup)
    == [:cooling_off(:ada, :collisions)]
}

test "a plate that goes cold because one cook has too much to do is traced to that" {
  result = review_of(rush(alone(:cruz), [[:mussels, :mussels, :calamari, :calamari]]))
  expect result.cold_plates()[0].causes[0].holdup == :busy(:cruz)
}

test "a holdup that stopped the cold plate too isn't why it went cold" {
  // T2's ribeye gets ahead while its burger waits for a pan. Ada then cools off, which stops both.
  var dinner = rush(Setup.new(), [[:burger, :gratin], [:risotto, :burger, :ribeye]])
  dinner.run_to_close()
  expect dinner.slips.any(slip => slip.id.ticket == 1 and slip.holdup is :cooling_off(:ada, _))

  result = Review.new(dinner)
  ribeye = result.cold_plates().first_where(plate => plate.item == :ribeye) else panic("it's cold")
  expect ribeye.causes[0].item == :burger and ribeye.causes[0].holdup == :no_pan
  expect result.trips > 0 and not ribeye.causes.any(cause => cause.holdup is :cooling_off(_, _))
}

test "every cold plate is traced to slips that came after it was started" (
  changes: List<Change>,
  limit: Limit,
  evening: Night,
) {
  var dinner = Service.new(changed_setup(changes, limit), evening.orders())
  dinner.run_to_close()
  report = Review.new(dinner)
  expect report.visits.size == evening.day.tables
  expect report.trips == dinner.trips.size and report.collisions == dinner.collisions

  for number, order in dinner.rail.tickets {
    last_at = order.plates[order.plates.size - 1].at
    early = order.plates.filter(plate => last_at - plate.at > 18)
    traced = (visit(dinner, number) else panic("it was served")).cold_plates
    expect traced.size == early.size
    expect report.visits[number].wait == last_at - evening.orders()[number].at
    expect report.visits[number].plates == evening.orders()[number].items.size

    for index, plate in early {
      food = order.dishes[plate.dish]
      found = traced[index].causes
      expect traced[index].item == food.item and traced[index].ready_at == plate.at
      expect found.sum(cause => cause.ticks) == last_at - plate.at
      for cause in found {
        expect food.start < cause.from <= last_at and cause.ticks <= found[0].ticks
      }
    }
  }
}

// How long a dish would sit on the pass, if nothing else went wrong.
fn expected_wait(dinner: Service, number: Size, index: Size) -> Int {
  order = dinner.rail.tickets[number]
  food = order.dishes[index]
  plate = order.plates.first_where(other => other.dish == index)
  order.due - (plate?.at else (max(dinner.now, food.start) + food.left()))
}

// Runs the night, and notes for each ticket's dishes the slips that made their waits longer.
fn watch_waits(edit dinner: Service) -> Map<(Size, Size), List<Slip>> {
  var harmful = Map<(Size, Size), List<Slip>>()
  while not dinner.is_over() {
    before = copy dinner
    dinner.tick()
    for slip in dinner.slips[before.slips.size..] {
      number = slip.id.ticket
      for index, _ in dinner.rail.tickets[number].dishes {
        if expected_wait(dinner, number, index) > expected_wait(before, number, index) {
          harmful.get_or_insert((number, index), []).push(slip)
        }
      }
    }
  }

  harmful
}

test "a holdup is blamed only for ticks in which it made the plate's wait longer" {
  set_time_limit(120s)
  var dinner = Service.new(scrambled(each(0..12)), Night { seed: 3, day: :saturday }.orders())
  harmful = watch_waits(edit dinner)
  for number, served in Review.new(dinner).visits {
    order = dinner.rail.tickets[number]
    for index, cold in served.cold_plates {
      slips = harmful.get((number, order.plates[index].dish)) else panic("something held it up")
      for cause in cold.causes {
        // If the plate was held up itself, there are more slips than it sat for. The latest count.
        times = slips.last_items(cold.sat)
          .filter(
            slip => slip.holdup == cause.holdup and dinner.rail.dish(slip.id).item == cause.item
          )
          .map(slip => slip.at)
        expect times.has(cause.from) and times.count(at => at >= cause.from) == cause.ticks
      }
    }
  }
}
