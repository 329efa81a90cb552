import ./player { Player }
import ./screens { summary_on, waits_on }

test "a table's quick last dish doesn't lose its turn to later tables" {
  var player = Player.new(7)
  screen = player.press("\rs")
  expect summary_on(screen).starts_with("2.3 14 of 30 plates cold")
  expect waits_on(screen) == "13m 15m 17m 10m 29m 7m 22m 19m 26m"
  salmon = player.select("T7's salmon")
  expect salmon.contains("sat for 8m50:")
  expect salmon.contains("Put another cook on the pots, or start fewer orders at once.")
}

test "a lone cook with a limit of 10 doesn't keep the first table waiting all night" {
  var player = Player.new(7)
  screen = player.press("2ab3ad4ac5ac+++++\rs")
  expect summary_on(screen).contains(" 18 of 30 plates cold")
  expect waits_on(screen) == "23m 26m 28m 36m 44m 40m 48m 57m 66m"
  expect player.select("T1's ribeye").contains("sat for 10m10:")
}
