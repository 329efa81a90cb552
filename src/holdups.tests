import ./kitchens { alone, rush }
import ./player { Player }
import ./screens { advice_on, holdup_on, summary_on }

// How many ticks a table's slowest dishes lost to this holdup.
fn ticks_lost(take service: Service, number: Size, holdup: Holdup) -> Int {
  service.run_to_close()
  service.slips.count(slip => slip.id.ticket == number and slip.holdup == holdup)
}

test "each slip is put down to what caused it" {
  expect ticks_lost(rush(alone(:bo), [[:ribeye]]), 0, :walking(:bo)) == 3
  expect ticks_lost(rush(alone(:bo), [[:ribeye]]), 0, :unfamiliar(:bo)) == 7

  // Ada is tied up with the first burger until she has fetched it and prepped it.
  expect ticks_lost(rush(alone(:ada), [[:burger], [:burger]]), 1, :busy(:ada)) == 3 + 1 + 3 + 4
  expect ticks_lost(rush(alone(:ada), [[:burger], [:burger], [:burger]]), 2, :no_pan) > 20
  expect ticks_lost(rush(Setup.new(), [[:ribeye]]), 0, :collision(:ada, :dot)) > 0
}

test "when all of a stove's cooks are busy, the one who's named is its first" {
  // Both cover everything. Ada comes first in the crew, but only Cruz knows the pots.
  var kitchen = alone(:ada)
  for stove in stoves { kitchen.toggle(:cruz, stove) }
  service = rush(kitchen, [[:chicken], [:chicken], [:ribeye], [:mussels]])
  expect ticks_lost(service, 2, :busy(:ada)) > 0 and ticks_lost(service, 2, :busy(:cruz)) == 0
  expect ticks_lost(service, 3, :busy(:cruz)) > 0 and ticks_lost(service, 3, :busy(:ada)) == 0
}

type Whereabouts = at_hand | on_break | boiled_over

// Ada and Bo cover the grill, where this many burgers are cooking, and this many more are ready to
// plate. Why doesn't another get a cook?
fn grill_holdup(cooking: Size, to_plate: Size, ada: Whereabouts, bo: Whereabouts) -> Holdup {
  var kitchen = Setup.new()
  kitchen.toggle(:bo, :grill)
  var service = rush(kitchen, List.filled(cooking + to_plate, [:burger]))
  while service.rail.tickets.any(order => order.dishes[0].stage() != :cooking) { service.tick() }
  for id in service.rail.unfinished()[..to_plate] {
    while service.rail.dish(id).stage() == :cooking { service.rail.simmer(id, service.now) }
  }

  for (cook, whereabouts) in [(Cook.ada, ada), (Cook.bo, bo)] {
    match whereabouts {
      :at_hand => {}
      :on_break => service.worker(cook).begin_break()
      :boiled_over => service.worker(cook).storm_off()
    }
  }

  service.why_neglected(service.new_dish(:burger))
}

test grill_holdup {
  1, 0, :on_break, :boiled_over    => :on_break(:ada)
  1, 0, :boiled_over, :boiled_over => :cooling_off(:ada, :collisions)
  2, 0, :on_break, :boiled_over    => :no_pan
  2, 0, :on_break, :at_hand        => :no_pan
  2, 0, :boiled_over, :at_hand     => :no_pan
  2, 0, :boiled_over, :on_break    => :no_pan
  2, 0, :boiled_over, :boiled_over => :no_pan
  1, 1, :on_break, :boiled_over    => :no_pan
  1, 1, :boiled_over, :at_hand     => :no_pan
  1, 1, :boiled_over, :on_break    => :cooling_off(:ada, :collisions)
  1, 1, :boiled_over, :boiled_over => :cooling_off(:ada, :collisions)
  0, 2, :boiled_over, :boiled_over => :cooling_off(:ada, :collisions)
}

// Nights that are played by their keys.

test "the review says what sent each cook to the walk-in" {
  var player = Player.new()
  player.rush(List.filled(6, [:burger, :salmon, :mussels]))
  screen = player.press("s")
  expect screen.contains("Burger       Ada was cooling off from collisions")
  expect screen.contains("Salmon       Bo was cooling off from the heat")
}

test "the review tells a cold plate from its twin on the same ticket" {
  var player = Player.new()
  _ = player.press("2ab3ad4ac5ac")
  expect player.app.setup == alone(:ada)
  player.rush([[:mussels, :mussels, :mussels]])
  expect player.press("s").contains("other mussels slipped: no pan was free at the pots")
}

test "the review traces a cold plate to a break" {
  var player = Player.new(250)
  expect summary_on(player.press("AttttBttttCttttDtttt\rs"))
    == "3.8 5 of 26 plates cold · 97 collisions · 3 trips to the walk-in · 17 breaks"
  screen = player.select("T5's schnitzel")
  expect screen.contains("sat for 6m30:")
  expect holdup_on(screen, 0) == "2m10 Cruz was on a break"
  expect player.advice_for("T5's schnitzel")
    == "Give Cruz fewer breaks, or put another cook on the fryer."
  expect player.advice_for("T6's ribeye")
    == "Give Bo a cooler spot, or put another cook on the range."
}

test "a cook who boils over from sharing a spot is blamed for crowding" {
  var player = Player.new(848)
  _ = player.press("2c\r")
  expect player.pause_at("6:18").contains("6:17 Cruz: Give me room! Walk-in!")
  expect summary_on(player.press("s")).starts_with("3.2")
  screen = player.select("T2's chicken")
  expect screen.contains("sat for 4m10:")
  expect holdup_on(screen, 0) == "2m50 Cruz was cooling off from crowding"
  expect player.advice_for("T2's chicken") == "Give Bo and Cruz separate spots."
}

test "the review blames a full stove ahead of a break" {
  var player = Player.new(30)
  expect summary_on(player.press("AtttBtttCtttDttt\rs"))
    == "2.6 11 of 30 plates cold · 74 collisions · 1 trip to the walk-in · 13 breaks"

  // Ada is on a break for 4m00 of the time that the grill is full.
  screen = player.select("T3's ribeye")
  expect screen.contains("sat for 14m20:")
  expect holdup_on(screen, 0) == "7m30 no pan was free at the grill"
  expect advice_on(screen) == "Start fewer orders at once, so that tables don't compete for pans."
}

test "the rail blames a full stove ahead of a break" {
  var player = Player.new(30)
  _ = player.press("AtttBtttCtttDttt\r")
  loop {
    player.app.tick()
    dinner = player.dinner()
    has_slipped = dinner.slips.any(slip => slip.id.ticket == 2 and slip.at == dinner.now)
    if has_slipped and player.worker(:ada).is_on_break() and dinner.pans(:grill).size == 2 { break }
  }

  expect player.screen().lines().any(line => line.contains(" T3 ") and line.contains("grill full"))
}

test "a stove whose pans are both cooking is blamed ahead of a cook who boiled over" {
  var player = Player.new(17)
  expect summary_on(player.press("\rs")).starts_with("3.8")
  screen = player.select("T6's ribeye")
  expect screen.contains("sat for 13m50:")
  expect holdup_on(screen, 0) == "6m40 no pan was free at the oven"
}

test "a cook who boiled over is blamed ahead of a full stove while a pan's dish needs them" {
  var player = Player.new(11)
  expect summary_on(player.press("\rs")).starts_with("4.1")
  screen = player.select("T3's risotto")
  expect screen.contains("sat for 7m30:")
  expect holdup_on(screen, 0) == "4m20 Bo was cooling off from the heat"
  expect holdup_on(screen, 1) == "1m00 no pan was free at the range"
  expect player.advice_for("T3's risotto")
    == "Give Bo a cooler spot or more breaks, or put another cook on the range."
}
