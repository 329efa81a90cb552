// The plan, and the keys that change it. The limit is in limit.tests, and the tip in advice.tests.
import ./player { Player, down, left, right, up }
import ./screens { keys_on, settings_on, summary_on, tile_on }

// Stations, and who cooks at them.

test "keys pick, move and turn a station" {
  var player = Player.new()
  _ = player.press("4{down}{right}r")
  expect player.app.setup.layout.placement(:fryer)
    == floor.Placement { tile: floor.Tile { x: 5, y: 1 }, facing: :left }
  expect player.press("\t").contains(">5 Pots")
  for picked in [">6 Shelf", ">A Ada", ">B Bo", ">C Cruz", ">D Dot", ">1 Grill"] {
    screen = player.press("\t")
    expect screen.contains(picked) and screen.count(">") == 1
  }
}

test "a cook's initial assigns them to the picked station, or takes them off it" {
  var player = Player.new()
  expect player.press("a").contains("nobody is assigned to the grill")
  expect not player.press("bd").contains("can't open")
  expect player.app.setup.cooks_at(:grill) == [:bo, :dot]
}

test "the screen says which station is walled in" {
  var player = Player.new()
  expect player.press("6{up}{up}{up}").contains("to the front of the oven")
}

test "a wall of stoves that shuts off the pass keeps the kitchen shut" {
  var player = Player.new()
  wall = "4{down}{down}5{right}2{right}1{down}{right}{right}3{down.repeat(3)}{right.repeat(3)}"
  expect player.press("{wall}2r4r5r")
    .contains("You can't open yet: there's no way from the walk-in to the front of the pots.")
  plan = player.press("r")
  expect plan.contains("You can't open yet: there's no way through to the pass.")
  expect player.press("\r") == plan and player.app.phase is :organizing
}

test "after a try, the plan shows its collisions and the review's advice" {
  var player = Player.new()
  expect not player.screen().contains("×")
  screen = player.press("\rsr")
  expect screen.count("×") > 1 and screen.contains("From the review:") and screen.contains("q quit")
}

// Waiting spots.

test "a capital picks a cook, whose keys are shown, and small initials then do nothing" {
  cook = each(Cook.all)
  var player = Player.new()
  screen = player.press("{cook.title[..1]}abcd")
  expect screen.contains(">{cook.title[..1]} {cook.title}") and player.app.setup == Setup.new()
  expect keys_on(screen)
    == "1-6 pick  ←↑↓→ spot  r reset  t breaks  +- limit  Enter open  ? help  q quit"
  expect player.press("+").contains("- 6 +")
  expect player.press("2").contains("r turn  a-d assign")
}

test "Ada's spot jumps the pillar, and she waits there" {
  var player = Player.new(4)
  expect tile_on(player.screen(), 3, 1) == ["@Ada", "[16°]", ""]
  plan = player.press("A{down}")
  expect tile_on(plan, 3, 1)[0] == "" and tile_on(plan, 3, 3) == ["@Ada", "3°", ""]
  screen = player.press("\rs")
  expect summary_on(screen) == "3.4 7 of 24 plates cold · 68 collisions · 7 trips to the walk-in"
  expect player.select("T9's ribeye").contains("sat for 5m10:")
  expect player.advice_for("T9's ribeye")
    == "Give Dot a cooler spot or more breaks, or put another cook on the oven."
}

test "a spot that all four share shows each of them, with its heat and collisions" {
  var player = Player.new(7)
  plan = player.press("\rsrB{left}C{left}{left}D{right}")
  expect tile_on(plan, 3, 1) == ["@ABCD", "[16°]", "×12"]
}

const fryer_on_cruz = "C{right}{up}4{right}"

test "a covered spot is shown, and keeps the kitchen shut" {
  var player = Player.new(7)
  screen = player.press("{fryer_on_cruz}\r")
  expect screen.contains(
    "You can't open yet: there's no way from the walk-in to Cruz's waiting spot."
  )
  expect tile_on(screen, 6, 0) == ["Fryer", "4 ▼", "@Cruz"] and player.app.phase is :organizing
}

test "a covered spot that's reset goes to the front of the moved stove" {
  var player = Player.new(7)
  expect tile_on(player.press("{fryer_on_cruz}Cr"), 6, 1)[0] == "@Cruz"
  expect summary_on(player.press("\rs"))
    == "2.5 14 of 30 plates cold · 76 collisions · 8 trips to the walk-in"
}

test "a covered spot doesn't matter on its cook's night off" {
  var player = Player.new(7)
  expect not player.press("{fryer_on_cruz}cb5cb").contains("@C")
  expect summary_on(player.press("\rs"))
    == "2.1 13 of 30 plates cold · 51 collisions · 6 trips to the walk-in"
}

test "a spot that follows a stove into the wall is still shown, and can be moved out" {
  // The range hops down the far side, and the pots box it into the bottom corner.
  var player = Player.new()
  plan = player.press("4{right}5{right}{right}2{right}{right}{down}")
  expect player.app.setup.waiting_spot(:bo)?.fixture() == :wall
  expect tile_on(plan, 7, 4) == ["Range", "2 ▼", "@Bo"]
  expect tile_on(player.press("B{up}"), 7, 0)[0] == "@Bo"
}

// Break settings, alone and with spots.

test "t cycles the picked cook's breaks, and does nothing to a station" {
  var player = Player.new()
  _ = player.press("tB")
  expect player.app.setup == Setup.new()
  for setting in ["break 80%", "break 60%", "break 40%", "break 20%", "no breaks"] {
    expect settings_on(player.press("t")) == ["no breaks", setting, "no breaks", "no breaks"]
  }
}

test "a spot that's reset and breaks that have come full circle leave the kitchen as it began" {
  var player = Player.new(7)
  expect summary_on(player.press("A{down}rtttttb1t\rs"))
    == "2.3 14 of 30 plates cold · 73 collisions · 8 trips to the walk-in"
  expect player.app.setup == Setup.new()
}

test "spots and breaks work together, and last through later nights, retries and nights off" {
  var player = Player.new(7)
  plan = player.press("A{down}tttB{down}{down}tttC{right}{up}tttD{down}{down}{left}ttt")
  kitchen = copy player.app.setup
  expect summary_on(player.press("\rs"))
    == "3.6 7 of 30 plates cold · 80 collisions · 2 trips to the walk-in · 9 breaks"
  wednesday = player.press("n")
  expect wednesday.contains("Wednesday") and wednesday.lines()[1..] == plan.lines()[1..]

  // Ada sits out a try.
  expect settings_on(player.press("1ab\rsr"))[0] == "break 40%"
  _ = player.press("ab")
  expect player.app.setup == kitchen
}
