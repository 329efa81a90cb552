// What the review advises, and the tip before a retry.
import random
import ./floor { Tile }
import ./kitchens
import ./night { Night }
import ./player { Player, down, escape, left }
import ./screens { advice_on, holdup_on, orders_on, slow_tables_on, summary_on, tip_on, waits_on }
import ./setup { BreakSetting }
import ./station { stoves }

// The advice for each kind of holdup.

test "the advice is about what went wrong" {
  kitchen = Setup.new()
  expect for_holdup(:cooling_off(:bo, :heat), :gratin, kitchen, 5)
    .starts_with("Give Bo a cooler spot")
  expect for_holdup(:cooling_off(:bo, :collisions), :gratin, kitchen, 5)
    .starts_with("Clear Bo's aisle")
  expect for_holdup(:collision(:ada, :dot), :gratin, kitchen, 5)
    .starts_with("Move the spot where Dot stands")
  expect for_holdup(:busy(:cruz), :gratin, kitchen, 5).starts_with("Put another cook on the oven")
  expect for_holdup(:no_pan, :gratin, kitchen, 5).starts_with("Start fewer orders")
  expect for_holdup(:unfamiliar(:bo), :gratin, kitchen, 5)
    .starts_with("Leave the oven to a cook who knows it")
  expect for_holdup(:walking(:dot), :gratin, kitchen, 5).starts_with("Bring Dot's stations closer")
}

// The advice for a gratin that slipped, in a kitchen with this many cooks on the oven.
fn oven_advice(holdup: Holdup, cooks: Size, limit: Limit) -> Text {
  var kitchen = Setup { ..Setup.new(), limit }
  for cook in Cook.all[..cooks - 1] { kitchen.toggle(cook, :oven) }
  for_holdup(holdup, :gratin, kitchen, limit)
}

test oven_advice {
  :cooling_off(:dot, :heat), 1, 1       => "Give Dot a cooler spot or more breaks, or put another cook on the oven."
  :cooling_off(:dot, :heat), 4, 1       => "Give Dot a cooler spot or more breaks."
  :cooling_off(:dot, :collisions), 3, 5 => "Clear Dot's aisle, or put another cook on the oven."
  :cooling_off(:dot, :collisions), 4, 5 => "Clear Dot's aisle."
  :cooling_off(:dot, :crowding), 1, 5   => "Clear Dot's aisle, or put another cook on the oven."
  :on_break(:dot), 3, 5                 => "Give Dot fewer breaks, or put another cook on the oven."
  :on_break(:dot), 4, 5                 => "Give Dot fewer breaks."
  :busy(:dot), 3, 2                     => "Put another cook on the oven, or start fewer orders at once."
  :busy(:dot), 3, 1                     => "Put another cook on the oven."
  :busy(:dot), 4, 2                     => "Start fewer orders at once."
}

fn with_spot(take kitchen: Setup, cook: Cook, spot: Tile) -> Setup {
  kitchen.moved_spots[cook] = spot
  kitchen
}

test "a cooler spot is advised just when the kitchen could open with one" {
  set_time_limit(120s)
  kitchen = Setup {
    ..kitchens.scrambled(each(0..60)),
    break_settings: [each(:no_breaks, :at_20); 4],
  }

  cook = kitchen.cooks_at(:oven)[0]
  spots = floor.tiles.filter(tile => with_spot(kitchen, cook, tile).problem() is none)
  coolest = spots.map(spot => kitchen.layout.heat(spot, stoves)).min()
  for spot in spots {
    tip = for_holdup(:cooling_off(cook, :heat), :gratin, with_spot(kitchen, cook, spot), 5)
    expect tip.contains("cooler spot") == (kitchen.layout.heat(spot, stoves) != coolest)
  }
}

// Bo waits at 0°, and this many cooks cover the range.
fn cool_spot_advice(breaks: BreakSetting, cooks: Size) -> Text {
  var kitchen = Setup { ..Setup.new(), break_settings: [breaks; 4] }
  for cook in Cook.all[..cooks] { kitchen.roster.add((cook, :range)) }
  for_holdup(:cooling_off(:bo, :heat), :salmon, with_spot(kitchen, :bo, Tile { x: 1, y: 3 }), 5)
}

test cool_spot_advice {
  :at_40, 3 => "Give Bo more breaks, or put another cook on the range."
  :at_40, 4 => "Give Bo more breaks."
  :at_20, 3 => "Put another cook on the range."
  :at_20, 4 => "Spread the stoves farther apart."
}

// Each cook waits in this column of the aisle, or has the night off with a spot in column 2.
fn crowding_advice(blamed: Cook, columns: [Int?]) -> Text {
  var kitchen = kitchens.alone(blamed)
  for index, cook in Cook.all {
    kitchen.moved_spots[cook] = Tile { x: columns[index] else 2, y: 1 }
    if columns[index] is not none { kitchen.roster.add((cook, :oven)) }
  }

  for_holdup(:cooling_off(blamed, :crowding), :gratin, kitchen, 5)
}

test crowding_advice {
  :ada, [2, 2, 2, 2]       => "Give Ada and Bo separate spots."
  :dot, [2, 2, 2, 2]       => "Give Ada and Dot separate spots."
  :cruz, [2, 3, 3, 2]      => "Give Bo and Cruz separate spots."
  :ada, [2, 3, 3, 3]       => "Give Bo and Cruz separate spots."
  :bo, [none, 2, 3, 3]     => "Give Cruz and Dot separate spots."
  :dot, [none, none, 3, 2] => "Clear Dot's aisle, or put another cook on the oven."
  :dot, [2, 3, 4, 5]       => "Clear Dot's aisle."
}

test "with one table at a time, there's advice for every slip, even if no cook can be added" {
  seed = each(0..20)
  var kitchen = Setup { ..kitchens.scrambled(seed), limit: 1 }
  for stove in stoves {
    for cook in Cook.all { kitchen.roster.add((cook, stove)) }
  }

  var dinner = service.Service.new(kitchen, Night { seed: u64(seed), day: :saturday }.orders())
  dinner.run_to_close()
  for slip in dinner.slips {
    tip = for_holdup(
      slip.holdup,
      dinner.rail.dish(slip.id).item,
      kitchen,
      dinner.rail.highest_limit,
    )
    expect not tip.contains("fewer orders") and not tip.contains("another cook")
  }
}

// The advice for a cold plate, on nights that are played by their keys.

const everyone_everywhere = "1bcd2acd3abc4abd5abd"

test "the review asks for another cook on a stove that already has two" {
  var player = Player.new(10)
  _ = player.press("1d\rs")
  expect player.select("T7's chicken").contains("sat for 6m40:")
  expect player.advice_for("T7's chicken") == "Clear Ada's aisle, or put another cook on the grill."
}

test "the review doesn't ask for another cook on a stove that has all four" {
  var player = Player.new(22)
  screen = player.press("{everyone_everywhere}\rs")
  expect summary_on(screen).starts_with("2.8 11 of 30 plates cold")
  expect player.advice_for("T7's chicken") == "Clear Ada's aisle."
}

test "with a limit of 1, the review doesn't ask for fewer orders" {
  var player = Player.new(7)
  screen = player.press("----\rs")
  expect summary_on(screen).starts_with("2.0 10 of 30 plates cold")
  expect player.advice_for("T9's schnitzel") == "Put another cook on the pots."
  expect player.advice_for("T7's schnitzel")
    == "Give Bo a cooler spot or more breaks, or put another cook on the range."
}

test "a limit counts toward advising fewer orders even if it's changed straight back" {
  var player = Player.new(7)
  _ = player.press("----\r][s")
  expect player.advice_for("T9's schnitzel")
    == "Put another cook on the pots, or start fewer orders at once."

  // The next try starts afresh.
  _ = player.press("r\r[s")
  expect player.advice_for("T9's schnitzel") == "Put another cook on the pots."
}

test "a cook who waits at 0° isn't sent to a cooler spot" {
  var player = Player.new(18)
  expect summary_on(player.press("B{down}{down}{left}{left}{left}\rs")).starts_with("3.4")
  screen = player.select("T8's chicken")
  expect screen.contains("sat for 13m00:")
  expect holdup_on(screen, 0) == "5m10 Bo was cooling off from the heat"
  expect player.advice_for("T8's chicken")
    == "Give Bo more breaks, or put another cook on the range."
}

test "the advice for crowding can name a shared spot that isn't the blamed cook's" {
  var player = Player.new(10)
  expect summary_on(player.press("2d3a5b\rs")).starts_with("2.5")
  screen = player.select("T1's chicken")
  expect screen.contains("sat for 10m00:")
  expect holdup_on(screen, 0) == "6m10 Ada was cooling off from crowding"
  expect player.advice_for("T1's chicken") == "Give Bo and Dot separate spots."
}

test "a cook who had to cross the kitchen calls for closer stations" {
  var player = Player.new(3)
  _ = player.press("\rs")
  screen = player.select("T4's schnitzel")
  expect screen.contains("sat for 3m10:")
  expect holdup_on(screen, 0) == "1m30 Cruz had to cross the kitchen"
  expect advice_on(screen) == "Bring Cruz's stations closer to each other, the shelf and the pass."
}

test "a cook who doesn't know the stove calls for one who does" {
  var player = Player.new(11)
  _ = player.press("2ab3ad4ac5ac\rs")
  screen = player.select("T1's ribeye")
  expect screen.contains("sat for 3m20:")
  expect holdup_on(screen, 0) == "1m30 Ada doesn't know the range"
  expect advice_on(screen) == "Leave the range to a cook who knows it."
}

// The advice for tables that waited too long.

test "a long wait for room does call for more orders" {
  var player = Player.new(11)
  screen = player.press("2d3a5b----\rs")
  expect summary_on(screen) == "3.6 0 of 22 plates cold · 49 collisions · 6 trips to the walk-in"
  expect slow_tables_on(screen)
    == "But some tables waited too long. Try starting more orders at once."
}

test "a long wait doesn't call for more orders if that table never waited for room" {
  var player = Player.new(55)
  screen = player.press("3a5bAtttBtttCtttDttt\rs")
  expect summary_on(screen).starts_with("4.8 0 of 26 plates cold")
  expect waits_on(screen).words().get(4) == "27m"
  expect slow_tables_on(screen) == "But some tables waited too long."
}

test "with a limit of 10, the review doesn't ask for more orders" {
  var player = Player.new()
  _ = player.press("+++++")
  player.rush(List.filled(12, [:chicken]))
  expect slow_tables_on(player.press("s")) == "But some tables waited too long."
}

test "slow service calls for more orders just when orders queue at a limit that can be raised" {
  limit = each(1..=10)
  var player = Player.new()
  _ = player.press("----{"+".repeat(limit - 1)}")
  player.rush(List.filled(12, [:chicken]))
  screen = player.press("s")
  expect screen.contains("But some tables waited too long.")
  expect screen.contains("Try starting more orders at once.") == (limit < 10)
}

test "a night that opened at 10 and was lowered calls for more orders" {
  var player = Player.new(11)
  expect orders_on(player.press("2d3a5b+++++\r {"[".repeat(9)}")) == "ORDERS 1/1 started"
  screen = player.press("s")
  expect summary_on(screen) == "3.6 0 of 22 plates cold · 49 collisions · 6 trips to the walk-in"
  expect slow_tables_on(screen)
    == "But some tables waited too long. Try starting more orders at once."
}

test "a limit counts toward advising more orders only if a table waited at it for a tick" {
  ticks = each(0, 1)
  var player = Player.new()
  _ = player.press("++++")
  player.rush(List.filled(12, [:chicken]))
  for _ in 0..ticks { player.app.tick() }
  screen = player.press("]s")
  expect screen.contains("But some tables waited too long.")
  expect screen.contains("Try starting more orders at once.") == (ticks == 1)
}

test "whatever the orders and limits, more are advised just when a slow table waited for room" {
  set_time_limit(120s)
  var rng = random.new(u64(each(0..100))), player = Player.new()
  player.app.organize(:limit(rng.between(-4, 5)))

  // A table that orders one dish can't get a cold plate.
  gap = rng.below(20)
  player.app.open(List.filled_by(rng.between(4, 14), number => night.Order {
    at: number * gap,
    items: [dish.Item.all[rng.below(dish.Item.all.size)]],
  }))

  var held = Set<Size>()
  while player.app.phase is :serving(_) {
    while rng.chance(0.02) {
      player.app.change_limit(if rng.chance(0.5) { 1 } else { -1 })
    }

    rail = player.dinner().rail
    for number, order in rail.tickets {
      if order.status == :queued and rail.limit < 10 { held.add(number) }
    }

    player.app.tick()
  }

  visits = player.report().visits
  expect player.screen().contains("waited too long.") == visits.any(visit => visit.wait > 150)
  expect player.screen().contains("more orders") == held.any(number => visits[number].wait > 150)
}

// The tip before a retry.

test "the plan counts each tile's collisions, and gives the advice that most plates called for" {
  var player = Player.new()
  player.rush(List.filled(6, [:burger, :salmon, :mussels]))
  _ = player.press("s")
  report = player.report()
  expect report.cold_plates().count(plate => plate.causes[0].holdup is :cooling_off(:ada, _)) == 3
  expect report.cold_plates().size == 4

  plan = player.press("r")
  expect plan.contains("From the review: Clear Ada's aisle")
  counts = plan.words().filter_map(word => (try word.strip_prefix("×")).to_int())

  // The key to the plan has a ×5 of its own.
  expect counts.sum() == report.collisions.size + 5
}

test "the tip before a retry goes by the kitchen of the last try" {
  var player = Player.new(22)
  expect tip_on(player.press("{everyone_everywhere}\rsr")) == "From the review: Clear Ada's aisle."
  expect tip_on(player.press("4b")) == "From the review: Clear Ada's aisle."
  expect not player.app.setup.covers(:bo, :fryer)

  // A try that's abandoned doesn't count.
  _ = player.press("\r")
  expect tip_on(player.press(escape)) == "From the review: Clear Ada's aisle."
}

test "the tip before a retry names two cooks who shared a spot, even once they've been separated" {
  var player = Player.new(9)
  expect tip_on(player.press("2c\rsrC{down}"))
    == "From the review: Give Bo and Cruz separate spots."
}

// All of a night's advice, in many kitchens.

// Whatever a screen asks for is something that the player could do in this kitchen, which ran at
// these limits.
fn check_can_follow(screen: Str, kitchen: Setup, limits: [Limit]) {
  text = screen.lower_ascii()
  if text.contains("fewer orders") { expect limits.any(limit => limit > 1) }
  if text.contains("more orders") { expect limits.any(limit => limit < 10) }
  for stove in stoves {
    cooks = Cook.all.count(cook => kitchen.covers(cook, stove))
    if text.contains("cook on the {stove.name}") { expect cooks < 4 }
  }
}

// Runs a night, and reads all of its advice. None is impossible, and no remedy is left out.
// `keys` are typed during service, five minutes apart.
fn Player.check_advice(edit self, keys: Str = "") {
  kitchen = copy @app.setup
  var limits: List<Limit> = [kitchen.limit]
  _ = @press("\r")
  for key in keys.chars {
    for _ in 0..30 { @app.tick() }
    _ = @press("{key}")
    limits.push(@dinner().rail.limit)
  }

  var screen = @press("s"), tips = List<Text>()
  check_can_follow(screen, kitchen, limits)
  for plate in copy @report().cold_plates() {
    check_can_follow(screen, kitchen, limits)
    tip = Text(advice_on(screen))
    (holdup, stove) = (plate.causes[0].holdup, plate.causes[0].item.stove)
    has_spare_cook = Cook.all.any(cook => not kitchen.covers(cook, stove))
    spots = Cook.all.filter_map(cook => kitchen.waiting_spot(cook))
    can_separate = holdup is :cooling_off(_, :crowding) and Set.of(spots).size < spots.size
    expect tip.contains("separate spots") == can_separate
    expect tip.contains("cook on the {stove.name}")
      == (holdup is :cooling_off(_, _) | :on_break(_) | :busy(_)
        and has_spare_cook
        and not can_separate)
    expect tip.contains("more breaks")
      == (holdup is :cooling_off(cook, :heat) and kitchen.break_setting(cook) != :at_20)
    expect tip.contains("fewer breaks") == (holdup is :on_break(_))
    if holdup is :on_break(cook) { expect kitchen.break_setting(cook) != :no_breaks }
    expect tip.contains("fewer orders")
      == (holdup is :busy(_) | :no_pan and limits.any(limit => limit > 1))
    tips.push("From the review: {tip}")
    screen = @press(down)
  }

  commonest = tips.max_by(tip => tips.count(other => other == tip))
  expected = commonest else "Nothing went cold on your last try."
  expect tip_on(@press("r")) == expected
  expect tip_on(@press("1a2b3c4d5aAtBtCtDt{if kitchen.limit == 1 { "+" } else { "-".repeat(9) }}"))
    == expected
}

// The cooks who cover a stove, with a bit for each.
type Staff = Int where 1 <= it <= 15

fn Player.with_kitchen(staffs: [Staff; 5], limit: Limit, seed: u64) -> Player {
  var player = Player.new(seed)
  player.app.organize(:limit(limit - player.app.setup.limit))
  for index, stove in stoves {
    player.app.selected = :station(stove)
    for cook in Cook.all {
      is_wanted = ((staffs[index] >> Int(cook)) & 1) == 1
      if player.app.setup.covers(cook, stove) != is_wanted { player.app.organize(:toggle(cook)) }
    }
  }

  player
}

test "in any kitchen, the advice can be followed" (staffs: [Staff; 5], limit: Limit, seed: u64) {
  set_time_limit(120s)
  var player = Player.with_kitchen(staffs, limit, seed)
  player.check_advice()
}

test "the advice can be followed with one to four cooks everywhere, and a limit near either end" {
  set_time_limit(120s)
  staff: Staff = each(1, 3, 7, 15)
  var player = Player.with_kitchen([staff; 5], each(1, 2, 9, 10), 3)
  player.go_to_saturday()
  player.check_advice()
}

test "the advice can be followed with every break setting" {
  set_time_limit(120s)
  first = each(0..5)
  var player = Player.new(3)
  player.go_to_saturday()
  for index, cook in Cook.all {
    _ = player.press("{cook.title[..1]}{"t".repeat(first + index)}")
  }

  player.check_advice()
}

test "the advice can be followed when the limit is changed during service" {
  set_time_limit(120s)
  staff: Staff = each(1, 15)
  var player = Player.with_kitchen([staff; 5], each(1, 2, 10), 3)
  player.go_to_saturday()
  player.check_advice(each("]]]]]]]]]", "[[[[[[[[[", "][][[]"))
}
