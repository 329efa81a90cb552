import ./kitchens
import ./player { Player, down, up }
import ./screens { advice_on, holdup_on, summary_on, waits_on }
import ./wording

test "a terminal that's too small gets a message, and q still quits" {
  var player = Player.new()
  player.session.resize((79, 24))
  expect player.screen().contains("needs 80 columns")
  _ = player.press("q")
  expect player.session.has_quit()
}

test "Enter opens the kitchen, unless it has a problem" {
  var player = Player.new()
  expect player.press("a\r").contains("can't open yet") and player.app.phase is :organizing
  expect player.press("a\r").contains("0/9 served · Tuesday 6:00")
}

test "service waits while the terminal is too small to show it" {
  var player = Player.new()
  _ = player.press("\r")
  player.session.resize((80, 10))
  _ = player.screen()
  _ = player.watch(12)
  expect player.dinner().now == 0
}

test "watching a night to its end gives the same review as skipping it" {
  var watcher = Player.new(), skipper = Player.new()
  _ = watcher.press("\r")
  while watcher.app.phase is :serving(_) { _ = watcher.watch(1) }
  expect watcher.screen().contains("Tuesday's review") and watcher.screen() == skipper.press("\rs")
}

test "the arrows reach every cold plate, and each shows its own holdup" {
  var player = Player.new()
  player.go_to_saturday()
  _ = player.press("\rs{up}")
  plates = player.report().cold_plates()
  expect plates.size > 7

  for index, plate in plates {
    screen = player.screen()
    expect screen.contains("T{plate.ticket + 1}'s {plate.item.name} was up at")
    row = screen.lines().first_where(line => line.starts_with(">")) else panic("none is selected")
    expect row.contains(wording.full(plate.causes[0].holdup, plate.causes[0].item))
    expect screen.contains("{index + 1}/{plates.size}")
    _ = player.press(down)
  }

  expect player.app.selected_plate == plates.size - 1
}

test "a night can be tried again for comparison, or left for the next in the same kitchen" {
  var player = Player.new()
  expect not player.press("\rs").contains("Last try")
  expect player.press("r---\rs").contains("Last try")
  screen = player.press("n")
  expect screen.contains("Wednesday · 10 tables") and screen.contains("- 2 +")
  expect not player.press("\rs").contains("Last try")
}

test "no run of keys breaks the game" (choices: List<u8>) {
  var player = Player.new()
  _ = player.screen()
  for choice in choices.first_items(60) {
    events = player.session.active_events()
    player.session.send_event(events[choice % events.size])
    expect player.watch(1).contains("EVERYTHING HOT AT ONCE")
  }
}

test "the review tells a cold plate from its twin on the same ticket" {
  var player = Player.new()
  _ = player.press("2ab3ad4ac5ac")
  expect player.app.setup == kitchens.alone(:ada)
  player.rush([[:mussels, :mussels, :mussels]])
  expect player.press("s").contains("other mussels slipped: no pan was free at the pots")
}

test "the review says what sent each cook to the walk-in" {
  var player = Player.new()
  player.rush(List.filled(6, [:burger, :salmon, :mussels]))
  screen = player.press("s")
  expect screen.contains("Burger       Ada was cooling off from collisions")
  expect screen.contains("Salmon       Bo was cooling off from the heat")
}

test "another try has the same orders, and starts afresh" {
  var player = Player.new()
  _ = player.press("\r")
  orders = player.dinner().orders
  _ = player.press(" s{down}{down}")
  first = player.report()
  expect player.app.selected_plate == 2

  expect not player.press("r-\r").contains("PAUSED") and player.dinner().orders == orders
  expect player.press("s").contains("Last try: {first.rating() / 10}.{first.rating() % 10}")
  expect player.app.selected_plate == 0
}

test "a table's quick last dish doesn't lose its turn to later tables" {
  var player = Player.new(7)
  screen = player.press("\rs")
  expect summary_on(screen).starts_with("2.3 14 of 30 plates cold")
  expect waits_on(screen) == "13m 15m 17m 10m 29m 7m 22m 19m 26m"
  salmon = player.select("T7's salmon")
  expect salmon.contains("sat for 8m50:")
  expect salmon.contains("Put another cook on the pots, or start fewer orders at once.")
}

test "a lone cook with a limit of 10 doesn't keep the first table waiting all night" {
  var player = Player.new(7)
  screen = player.press("2ab3ad4ac5ac+++++\rs")
  expect summary_on(screen).contains(" 18 of 30 plates cold")
  expect waits_on(screen) == "23m 26m 28m 36m 44m 40m 48m 57m 66m"
  expect player.select("T1's ribeye").contains("sat for 10m10:")
}

test "breaks at 40% save most trips, and are counted apart from them" {
  var player = Player.new(7)
  _ = player.press("AtttBtttCtttDttt\r")
  while player.dinner().breaks.size < 3 { player.app.tick() }
  expect player.dinner().breaks.map(taken => taken.cook) == [:bo, :dot, :bo]
  screen = player.press("s")
  expect summary_on(screen)
    == "3.8 5 of 30 plates cold · 87 collisions · 1 trip to the walk-in · 15 breaks"
  expect waits_on(screen) == "13m 14m 15m 10m 22m 7m 9m 14m 19m"
}

test "the review traces a cold plate to a break" {
  var player = Player.new(250)
  expect summary_on(player.press("AttttBttttCttttDtttt\rs"))
    == "3.8 5 of 26 plates cold · 97 collisions · 3 trips to the walk-in · 17 breaks"
  screen = player.select("T5's schnitzel")
  expect screen.contains("sat for 6m30:")
  expect holdup_on(screen, 0) == "2m10 Cruz was on a break"
  expect player.advice_for("T5's schnitzel")
    == "Give Cruz fewer breaks, or put another cook on the fryer."
  expect player.advice_for("T6's ribeye")
    == "Give Bo a cooler spot, or put another cook on the range."
}

test "the review blames a full stove ahead of a break" {
  var player = Player.new(30)
  expect summary_on(player.press("AtttBtttCtttDttt\rs"))
    == "2.6 11 of 30 plates cold · 74 collisions · 1 trip to the walk-in · 13 breaks"

  // Ada is on a break for 4m00 of the time that the grill is full.
  screen = player.select("T3's ribeye")
  expect screen.contains("sat for 14m20:")
  expect holdup_on(screen, 0) == "7m30 no pan was free at the grill"
  expect advice_on(screen) == "Start fewer orders at once, so that tables don't compete for pans."
}

test "the rail blames a full stove ahead of a break" {
  var player = Player.new(30)
  _ = player.press("AtttBtttCtttDttt\r")
  loop {
    player.app.tick()
    dinner = player.dinner()
    has_slipped = dinner.slips.any(slip => slip.id.ticket == 2 and slip.at == dinner.now)
    if has_slipped and player.worker(:ada).is_on_break and dinner.pans(:grill).size == 2 { break }
  }

  expect player.screen().lines().any(line => line.contains(" T3 ") and line.contains("grill full"))
}

test "idle cooks go round Cruz, and get back from the pass to their spots" {
  var player = Player.new(868)
  _ = player.press("\r")
  _ = player.pause_at("7:15")
  for cook in [Cook.bo, :dot] {
    expect player.worker(cook).tile == player.app.setup.waiting_spot(cook)
  }

  screen = player.press("s")
  expect summary_on(screen) == "3.2 9 of 26 plates cold · 82 collisions · 9 trips to the walk-in"
  expect waits_on(screen) == "9m 13m 16m 21m 29m 18m 16m 28m 18m"
}

test "a cook who boils over from sharing a spot is blamed for crowding" {
  var player = Player.new(848)
  _ = player.press("2c\r")
  expect player.pause_at("6:18").contains("6:17 Cruz: Give me room! Walk-in!")
  expect summary_on(player.press("s")).starts_with("3.2")
  screen = player.select("T2's chicken")
  expect screen.contains("sat for 4m10:")
  expect holdup_on(screen, 0) == "2m50 Cruz was cooling off from crowding"
  expect player.advice_for("T2's chicken") == "Give Bo and Cruz separate spots."
}

test "a stove whose pans are both cooking is blamed ahead of a cook who boiled over" {
  var player = Player.new(17)
  expect summary_on(player.press("\rs")).starts_with("3.8")
  screen = player.select("T6's ribeye")
  expect screen.contains("sat for 13m50:")
  expect holdup_on(screen, 0) == "6m40 no pan was free at the oven"
}

test "a cook who boiled over is blamed ahead of a full stove while a pan's dish needs them" {
  var player = Player.new(11)
  expect summary_on(player.press("\rs")).starts_with("4.1")
  screen = player.select("T3's risotto")
  expect screen.contains("sat for 7m30:")
  expect holdup_on(screen, 0) == "4m20 Bo was cooling off from the heat"
  expect holdup_on(screen, 1) == "1m00 no pan was free at the range"
  expect player.advice_for("T3's risotto")
    == "Give Bo a cooler spot or more breaks, or put another cook on the range."
}
