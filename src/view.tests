// The terminal's size, and going from one screen to the next.
import ./player { Player, down }

test "a terminal that's too small gets a message, and q still quits" {
  var player = Player.new()
  player.session.resize((79, 24))
  expect player.screen().contains("needs 80 columns")
  _ = player.press("q")
  expect player.session.has_quit()
}

test "service waits while the terminal is too small to show it" {
  var player = Player.new()
  _ = player.press("\r")
  player.session.resize((80, 10))
  _ = player.screen()
  _ = player.watch(12)
  expect player.dinner().now == 0
}

test "Enter opens the kitchen, unless it has a problem" {
  var player = Player.new()
  expect player.press("a\r").contains("can't open yet") and player.app.phase is :organizing
  expect player.press("a\r").contains("0/9 served · Tuesday 6:00")
}

test "watching a night to its end gives the same review as skipping it" {
  var watcher = Player.new(), skipper = Player.new()
  _ = watcher.press("\r")
  while watcher.app.phase is :serving(_) { _ = watcher.watch(1) }
  expect watcher.screen().contains("Tuesday's review") and watcher.screen() == skipper.press("\rs")
}

test "a night can be tried again for comparison, or left for the next in the same kitchen" {
  var player = Player.new()
  expect not player.press("\rs").contains("Last try")
  expect player.press("r---\rs").contains("Last try")
  screen = player.press("n")
  expect screen.contains("Wednesday · 10 tables") and screen.contains("- 2 +")
  expect not player.press("\rs").contains("Last try")
}

test "another try has the same orders, and starts afresh" {
  var player = Player.new()
  _ = player.press("\r")
  orders = player.dinner().orders
  _ = player.press(" s{down}{down}")
  first = player.report()
  expect player.app.selected_plate == 2

  expect not player.press("r-\r").contains("PAUSED") and player.dinner().orders == orders
  expect player.press("s").contains("Last try: {first.rating() / 10}.{first.rating() % 10}")
  expect player.app.selected_plate == 0
}

test "no run of keys breaks the game" (choices: List<u8>) {
  var player = Player.new()
  _ = player.screen()
  for choice in choices.first_items(60) {
    events = player.session.active_events()
    player.session.send_event(events[choice % events.size])
    expect player.watch(1).contains("EVERYTHING HOT AT ONCE")
  }
}
