import ./player { Player }
import ./screens { summary_on, waits_on }

test "breaks at 40% save most trips, and are counted apart from them" {
  var player = Player.new(7)
  _ = player.press("AtttBtttCtttDttt\r")
  while player.dinner().breaks.size < 3 { player.app.tick() }
  expect player.dinner().breaks.map(taken => taken.cook) == [:bo, :dot, :bo]
  screen = player.press("s")
  expect summary_on(screen)
    == "3.8 5 of 30 plates cold · 87 collisions · 1 trip to the walk-in · 15 breaks"
  expect waits_on(screen) == "13m 14m 15m 10m 22m 7m 9m 14m 19m"
}
