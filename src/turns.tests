import ./player { Player }
import ./screens { summary_on, waits_on }

test "idle cooks go round Cruz, and get back from the pass to their spots" {
  var player = Player.new(868)
  _ = player.press("\r")
  _ = player.pause_at("7:15")
  for cook in [Cook.bo, :dot] {
    expect player.worker(cook).tile == player.app.setup.waiting_spot(cook)
  }

  screen = player.press("s")
  expect summary_on(screen) == "3.2 9 of 26 plates cold · 82 collisions · 9 trips to the walk-in"
  expect waits_on(screen) == "9m 13m 16m 21m 29m 18m 16m 28m 18m"
}
