// What's shown during service: its pace, the cooks, the rail and the pass.
import ./player { Player, escape }
import ./screens { crew_row_on, orders_on, pass_on, tile_on, title_on, walk_in_row_on }

test "service runs by itself, and can be paused, slowed and abandoned" {
  var player = Player.new()
  _ = player.press("\r")
  expect player.watch(12).contains("6:02")
  _ = player.press(" ")
  expect player.watch(12).contains("PAUSED") and player.dinner().now == 12
  _ = player.press("-- ")
  expect player.watch(12).contains("slow") and player.dinner().now == 17
  expect player.press(escape).contains("WHO COOKS")
}

test "+, = and - change the speed, which stops at either end" {
  var player = Player.new()
  expect title_on(player.press("\r")).starts_with("normal ·")
  speeds =
    ["+", "=", "+", "-", "-", "-", "-"].map(key => Text(title_on(player.press(key)).cut(' ').0))
  expect speeds == ["fast", "frantic", "frantic", "fast", "normal", "slow", "slow"]
}

test "service shows a cook storming off, a pan to plate, the plates on the pass and a bump" {
  var player = Player.new(7)
  _ = player.press("\r")
  storm = player.run_to("6:16")
  expect crew_row_on(storm, :ada) == "Ada  >#< ■■■■■■■■■■ storming off"
  expect tile_on(storm, 3, 0)[..2] == ["Grill", "(2!)"] and pass_on(storm) == ["2 ●"]
  expect pass_on(player.run_to("6:20")).has("2 *●")

  bump = player.run_to("6:23")
  tile = player.worker(:bo).tile
  expect tile_on(bump, tile.x, tile.y) == ["BUMP!", "O_O%", "Bo"]
  expect crew_row_on(bump, :bo).ends_with("fetching risotto")
}

test "a cook who's cooling off is drawn inside the walk-in" {
  var player = Player.new()
  _ = player.press("\r")
  while player.worker(:bo).task is not :in_walk_in(_) { player.app.tick() }
  screen = player.screen()
  expect walk_in_row_on(screen, :bo) == "Bo   >_<"
  expect crew_row_on(screen, :bo).contains("cooling off")
}

test "a cook on a break says so, and never looks furious, even at 80%" {
  var player = Player.new(7)
  _ = player.press("Bt\r")
  while player.dinner().breaks.is_empty() { player.app.tick() }
  expect player.screen().contains("Bo: Taking five.")
  while player.worker(:bo).is_on_break() {
    screen = player.screen()
    bo = player.worker(:bo)
    expect crew_row_on(screen, :bo).contains("on a break")
    face = if bo.blocked_by is none { "-_-" } else { "O_O" }
    expect crew_row_on(screen, :bo).contains("Bo   {face}")
    if bo.task is :in_walk_in(_) {
      expect walk_in_row_on(screen, :bo) == "Bo   -_-"
    } else {
      figure = tile_on(screen, bo.tile.x, bo.tile.y).join(" ")
      expect figure.contains(face) and not figure.contains("#")
    }

    player.app.tick()
  }
}

test "the rail shows when each dish begins, and what's holding a table up" {
  var player = Player.new()
  player.rush([[:ribeye, :mussels]])
  screen = player.screen()
  expect screen.contains("Ribeye        ────────────│fire!")
  expect screen.contains("Mussels               ────│in 6m40")

  // Ada runs into Dot on her way to the shelf, so the mussels are put back too.
  later = player.watch(1)
  expect later.contains("Ada bumped Dot") and later.contains("│in 6m40")
}

test "with ten orders started, each still has its heading" {
  var player = Player.new()
  _ = player.press("+++++")
  player.rush(List.filled(12, [:ribeye, :mussels, :gratin, :salmon]))
  screen = player.screen()
  expect orders_on(screen) == "ORDERS 10/10 started, 2 waiting" and screen.count(" due ") == 10
}

test "a plate on the pass is shown as cold after three minutes, and is served that way" {
  var player = Player.new()
  player.rush(List.filled(6, [:burger, :salmon, :mussels]))
  while player.dinner().rail.tickets[2].plates.is_empty() { player.app.tick() }
  for _ in 0..18 { player.app.tick() }
  expect not player.screen().contains("COLD")
  player.app.tick()
  expect player.screen().contains("│COLD")

  while player.dinner().rail.tickets[2].is_open() { player.app.tick() }
  expect player.screen().contains("T3 served, 2 cold")
}
