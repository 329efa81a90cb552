import ./player { Player, down, up }
import ./review { Cause, Visit }
import ./setup

fn lines_of(report: Review, selected: Size, previous: Int?) -> List<Text> {
  var frame = Frame.new((80, 24))
  draw(edit frame, report, selected, previous)
  frame.text().lines().map(line => Text(line.trim()))
}

// This is written by hand, so that its screen doesn't depend on the game's balance.
fn rough_night() -> Review {
  salmon = ColdPlate {
    ticket: 1,
    item: :salmon,
    ready_at: 90,
    sat: 25,
    causes: [
      Cause { item: :burger, holdup: :cooling_off(:ada, :collisions), ticks: 10, from: 84 },
      Cause { item: :burger, holdup: :no_pan, ticks: 6, from: 72 },
      Cause { item: :mussels, holdup: :busy(:cruz), ticks: 4, from: 102 },
      Cause { item: :burger, holdup: :walking(:ada), ticks: 3, from: 96 },
      Cause { item: :burger, holdup: :collision(:ada, :bo), ticks: 2, from: 108 },
    ],
  }

  visits = [
    Visit { wait: 60, plates: 2, cold_plates: [] },
    Visit { wait: 61, plates: 3, cold_plates: [salmon] },
    Visit { wait: 175, plates: 4, cold_plates: [] },
  ]

  Review { setup: setup.Setup.new(), highest_limit: 5, visits, trips: 1, breaks: 0, collisions: [] }
}

test "the summary has the rating, and each table's stars and wait" {
  lines = lines_of(rough_night(), 0, 29)
  expect lines[1] == "★★★☆☆ 3.6  Good food, when it's warm.  Last try: 2.9"
  expect lines[2] == "1 of 9 plates cold · 0 collisions · 1 trip to the walk-in"
  expect lines[4..7] == ["Table  T1   T2   T3", "Stars  5★   3★   3★", "Wait   10m  11m  30m"]
}

test "a single break is counted too" {
  expect lines_of(Review { ..rough_night(), breaks: 1 }, 0, none)[2].ends_with("walk-in · 1 break")
}

test "the times in a plate's trace add up to its wait, even if its holdups don't all fit" {
  lines = lines_of(rough_night(), 0, none)
  expect lines[9] == ">T2  Salmon       4m10    Burger       Ada was cooling off from collisions"
  expect lines[16..22] == [
    "T2's salmon was up at 6:15, and sat for 4m10:",
    "1m40  burger slipped: Ada was cooling off from collisions (6:14)",
    "1m00  burger slipped: no pan was free at the grill (6:12)",
    "0m40  mussels slipped: Cruz was busy with other dishes (6:17)",
    "0m50  2 smaller holdups",
    "Clear Ada's aisle, or put another cook on the grill.",
  ]
}

test "a night with no cold plate is flawless only if nobody waited too long" {
  wait = each(150, 151)
  visits = [Visit { wait, plates: 2, cold_plates: [] }]
  lines = lines_of(
    Review {
      setup: setup.Setup.new(),
      highest_limit: 5,
      visits,
      trips: 0,
      breaks: 0,
      collisions: [],
    },
    0,
    none,
  )
  expect lines[9] == "Not one cold plate. Everything was hot at once."
  expect lines[1].contains("5.0  A flawless service.") == (wait == 150)
  expect lines[10].contains("some tables waited too long") == (wait == 151)
}

test "the arrows reach every cold plate, and each shows its own holdup" {
  var player = Player.new()
  player.go_to_saturday()
  _ = player.press("\rs{up}")
  plates = player.report().cold_plates()
  expect plates.size > 7

  for index, plate in plates {
    screen = player.screen()
    expect screen.contains("T{plate.ticket + 1}'s {plate.item.name} was up at")
    row = screen.lines().first_where(line => line.starts_with(">")) else panic("none is selected")
    expect row.contains(wording.full(plate.causes[0].holdup, plate.causes[0].item))
    expect screen.contains("{index + 1}/{plates.size}")
    _ = player.press(down)
  }

  expect player.app.selected_plate == plates.size - 1
}
