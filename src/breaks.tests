import ./player { Player }
import ./screens { summary_on, waits_on }

// Nothing has been ordered, everyone takes a break at 40%, and they have exactly these tempers.
fn idle_crew(tempers: [Int]) -> Service {
  kitchen = Setup { ..Setup.new(), break_settings: [:at_40; 4] }
  var service = Service.new(kitchen, [Order { at: 500, items: [:mussels] }])
  for index, temper in tempers {
    while service.workers[index].temper() < temper { service.workers[index].feel_heat(4) }
  }

  service
}

fn first_break(tempers: [Int]) -> Cook? {
  var service = idle_crew(tempers)
  service.tick()
  service.breaks.first()?.cook
}

test first_break {
  [399, 399, 399, 399] => none
  [399, 399, 400, 399] => :cruz
  [400, 500, 400, 501] => :dot
  [400, 500, 500, 500] => :bo
}

test "a cook who's bumped past boiling on the way to a break is still just on a break" {
  // Ada runs into Dot, who boils over without waiting for her to come back.
  var service = idle_crew([999, 0, 0, 998])
  service.tick()
  expect service.worker(:ada).temper() > 1000 and service.worker(:ada).is_on_break()
  while service.worker(:ada).is_on_break() { service.tick() }
  expect service.trips.map(trip => (trip.at, trip.cook)) == [(1, :dot)]
}

test "a cook who has boiled over doesn't hold up a break" {
  var service = idle_crew([0, 400, 0, 1000])
  service.worker(:dot).storm_off()
  service.tick()
  expect service.breaks == [Break { at: 1, cook: :bo }]
}

// Nights that are played by their keys.

test "breaks at 40% save most trips, and are counted apart from them" {
  var player = Player.new(7)
  _ = player.press("AtttBtttCtttDttt\r")
  while player.dinner().breaks.size < 3 { player.app.tick() }
  expect player.dinner().breaks.map(taken => taken.cook) == [:bo, :dot, :bo]
  screen = player.press("s")
  expect summary_on(screen)
    == "3.8 5 of 30 plates cold · 87 collisions · 1 trip to the walk-in · 15 breaks"
  expect waits_on(screen) == "13m 14m 15m 10m 22m 7m 9m 14m 19m"
}
