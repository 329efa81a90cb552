import ./player { Player, escape }
import ./screens { keys_on, orders_on }

test "? shows the rules, and service waits until they're closed" {
  var player = Player.new()
  _ = player.press("\r?")
  expect player.watch(12).contains("read the review.") and player.dinner().now == 0
  expect orders_on(player.press(escape)) == "ORDERS 1/5 started"
}

test "the help says whose dishes are started first, and ends above the key bar" {
  var player = Player.new()
  expect player.read_help().contains("Cooks start the oldest table's dishes first.")
  expect player.screen().lines()[..23].any(line => line.contains("read the review."))
}

test "the help explains spots and breaks" {
  var player = Player.new()
  help = player.read_help()
  expect help.contains("Idle cooks wait at their spot") and help.contains("they take a break")
}

test "the help says that sharing a tile raises tempers" {
  var player = Player.new()
  help = player.read_help()
  expect help.contains("Tempers Collisions, sharing a tile and heat over 3° raise them.")
}

test "the help and the keys for service show [ and ]" {
  var player = Player.new()
  expect keys_on(player.press("\r"))
    == "Space pause  +- speed  [] limit  s skip to end  Esc reorganize  ? help  q quit"
  help = player.read_help()
  expect help.contains("During service, [ and ] lower and raise that limit, never below")
}
