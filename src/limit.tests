// The keys that set the limit on orders, before service and during it.
import ./player { Player, escape }
import ./screens { orders_on, summary_on, waits_on }

test "+ and - change the limit before service" {
  var player = Player.new()
  expect player.press("+=").contains("- 7 +")
  expect player.press("---").contains("- 4 +")
}

test "service starts just as many orders as the player allowed" {
  limit = each(1..=10)
  var player = Player.new()
  expect player.press("----{"+".repeat(limit - 1)}").contains("- {limit} +")
  player.rush(List.filled(12, [:mussels]))

  // During service, these keys change only the speed.
  expect orders_on(player.press("+--")) == "ORDERS {limit}/{limit} started, {12 - limit} waiting"
}

test "] starts the oldest waiting order right then, and a retry goes back to the opening limit" {
  var player = Player.new(7)
  _ = player.press("----\r")
  expect orders_on(player.pause_at("6:30")) == "ORDERS 1/1 started, 2 waiting"
  second = player.press("]")
  expect orders_on(second) == "ORDERS 2/2 started, 1 waiting"
  expect second.contains("T4  due") and not second.contains("T5  due")
  third = player.press("]")
  expect orders_on(third) == "ORDERS 3/3 started" and third.contains("T5  due")
  expect third.contains("PAUSED") and player.dinner().now == 180

  screen = player.press("s")
  expect summary_on(screen) == "3.0 12 of 30 plates cold · 79 collisions · 10 trips to the walk-in"
  expect waits_on(screen) == "13m 14m 22m 24m 32m 20m 13m 28m 29m"
  expect player.press("r").contains("- 1 +")
  expect orders_on(player.press("\r")) == "ORDERS 1/1 started"
}

test "a limit that's raised as the doors open gives the same night, and the same advice" {
  var raised = Player.new(7), opened = Player.new(7)
  screen = raised.press("----\r ]]]]s")
  expect screen == opened.press("\rs") and raised.report().visits == opened.report().visits
  expect summary_on(screen) == "2.3 14 of 30 plates cold · 73 collisions · 8 trips to the walk-in"
  expect raised.advice_for("T3's risotto")
    == "Put another cook on the oven, or start fewer orders at once."
}

test "[ lowers the limit for the rest of the night, but not for the next" {
  var player = Player.new(7)
  _ = player.press("\r")
  expect orders_on(player.pause_at("6:45")) == "ORDERS 1/5 started"
  expect orders_on(player.press("[[[")) == "ORDERS 1/2 started"
  expect summary_on(player.press("s"))
    == "2.7 12 of 30 plates cold · 73 collisions · 8 trips to the walk-in"
  wednesday = player.press("n")
  expect wednesday.contains("Wednesday") and wednesday.contains("- 5 +")
}

test "the limit can't go below the orders that are started, until one is served" {
  var player = Player.new()
  player.rush([[:mussels], [:ribeye], [:chicken]])
  expect orders_on(player.press("[[[[")) == "ORDERS 3/3 started"
  while player.dinner().served_count() == 0 { player.app.tick() }
  expect orders_on(player.screen()) == "ORDERS 2/3 started"
  expect orders_on(player.press("[[")) == "ORDERS 2/2 started"
}

test "[ and ] work only on the service screen, and an abandoned night forgets them" {
  var player = Player.new(7)
  expect player.press("]][").contains("- 5 +")
  expect orders_on(player.press("\r ?]?")) == "ORDERS 1/5 started"
  expect orders_on(player.press("?[?")) == "ORDERS 1/5 started"
  expect orders_on(player.press("]".repeat(7))) == "ORDERS 1/10 started"
  expect player.app.speed == :normal and player.press(escape).contains("- 5 +")

  screen = player.press("\rs")
  expect player.press("]][") == screen and player.press("r").contains("- 5 +")
}
