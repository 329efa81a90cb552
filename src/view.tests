// The terminal's size, and going from one screen to the next.
import ./player { Player, down, escape }
import ./screens {
  advice_on, headline_on, holdup_on, listed_plate_on, summary_on, tip_on, title_on,
}

test "a terminal that's too small gets a message, and q still quits" {
  var player = Player.new()
  player.session.resize((79, 24))
  expect player.screen().contains("needs 80 columns")
  _ = player.press("q")
  expect player.session.has_quit()
}

test "service waits while the terminal is too small to show it" {
  var player = Player.new()
  _ = player.press("\r")
  player.session.resize((80, 10))
  _ = player.screen()
  _ = player.watch(12)
  expect player.dinner().now == 0
}

test "a larger terminal has the same screen in its middle" {
  var player = Player.new()
  small = player.screen()
  player.session.resize((100, 30))
  moved =
    small.lines().map(line => if line.is_empty() { Text(line) } else { " ".repeat(10) + line })
  expect player.screen().trim_end() == "\n\n\n" + moved.join("\n")
}

test "Enter opens the kitchen, unless it has a problem" {
  var player = Player.new()
  expect player.press("a\r").contains("can't open yet") and player.app.phase is :organizing
  expect player.press("a\r").contains("0/9 served · Tuesday 6:00")
}

test "watching a night to its end gives the same review as skipping it" {
  var watcher = Player.new(), skipper = Player.new()
  _ = watcher.press("\r")
  while watcher.app.phase is :serving(_) { _ = watcher.watch(1) }
  expect watcher.screen().contains("Tuesday's review") and watcher.screen() == skipper.press("\rs")
}

test "a night can be tried again for comparison, or left for the next in the same kitchen" {
  var player = Player.new()
  expect not player.press("\rs").contains("Last try")
  expect player.press("r---\rs").contains("Last try")
  screen = player.press("n")
  expect screen.contains("Wednesday · 10 tables") and screen.contains("- 2 +")
  expect not player.press("\rs").contains("Last try")
}

test "the first night in README.md goes as it's shown" {
  var player = Player.new(7)
  first = player.press("\rs")
  expect summary_on(first) == "2.3 14 of 30 plates cold · 73 collisions · 8 trips to the walk-in"
  expect headline_on(first) == "The guests are checking their watches."
  expect first.contains("T2's gratin was up at 6:16, and sat for 5m30:")
  expect holdup_on(first, 0) == "3m40 Ada was cooling off from collisions"
  expect advice_on(first) == "Clear Ada's aisle, or put another cook on the grill."

  retry = player.press("rD{down}\rs")
  expect summary_on(retry) == "4.3 3 of 30 plates cold · 78 collisions · 7 trips to the walk-in"
  expect headline_on(retry) == "The dining room is humming.  Last try: 2.3"
}

test "another try has the same orders, and starts afresh" {
  var player = Player.new()
  _ = player.press("\r")
  orders = player.dinner().orders
  _ = player.press(" s{down}{down}")
  first = player.report()
  expect player.app.selected_plate == 2

  expect not player.press("r-\r").contains("PAUSED") and player.dinner().orders == orders
  expect player.press("s").contains("Last try: {first.rating() / 10}.{first.rating() % 10}")
  expect player.app.selected_plate == 0
}

test "Esc leaves a later page of the review for the plan, with a tip and a rating to beat" {
  var player = Player.new(7)
  first = player.press("\rs")
  expect summary_on(first).starts_with("2.3")
  expect headline_on(first) == "The guests are checking their watches."
  page = player.press(down.repeat(6))
  expect page.contains(" 7/14") and listed_plate_on(page, 0).starts_with(">T5 Burger 3m20 ")
  expect tip_on(player.press(escape))
    == "From the review: Clear Ada's aisle, or put another cook on the grill."
  expect player.press("\rs").contains("Last try: 2.3")
}

test "after Saturday, a new week begins with the next seed" {
  var player = Player.new(7)
  saturday = player.press("\rsn".repeat(4) + "\rs")
  expect title_on(saturday) == "Saturday's review · seed 7"
  expect summary_on(saturday).starts_with("1.5")
  expect headline_on(saturday) == "The walk-in had a better night than the guests."
  tuesday = player.press("n\rs")
  expect title_on(tuesday) == "Tuesday's review · seed 8"
  expect summary_on(tuesday) == "2.4 13 of 28 plates cold · 76 collisions · 7 trips to the walk-in"
}

test "no run of keys breaks the game" (choices: List<u8>) {
  var player = Player.new()
  _ = player.screen()
  for choice in choices.first_items(60) {
    events = player.session.active_events()
    player.session.send_event(events[choice % events.size])
    expect player.watch(1).contains("EVERYTHING HOT AT ONCE")
  }
}
