// The words are written out here, since the screens' tests take theirs from this module.
import ./crew { Cook }
import ./floor { Tile }
import ./kitchens
import ./night { Night }
import ./setup { BreakSetting, Limit }
import ./station

test full {
  :cooling_off(:bo, :heat), :salmon       => "Bo was cooling off from the heat"
  :cooling_off(:bo, :collisions), :salmon => "Bo was cooling off from collisions"
  :cooling_off(:bo, :crowding), :salmon   => "Bo was cooling off from crowding"
  :on_break(:bo), :salmon                 => "Bo was on a break"
  :collision(:ada, :dot), :salmon         => "Ada ran into Dot"
  :busy(:cruz), :salmon                   => "Cruz was busy with other dishes"
  :no_pan, :salmon                        => "no pan was free at the range"
  :unfamiliar(:ada), :salmon              => "Ada doesn't know the range"
  :walking(:dot), :salmon                 => "Dot had to cross the kitchen"
}

test brief {
  :cooling_off(:bo, :heat), :burger => "Bo cooling off"
  :on_break(:bo), :burger           => "Bo on a break"
  :collision(:ada, :dot), :burger   => "Ada bumped Dot"
  :busy(:cruz), :burger             => "Cruz tied up"
  :no_pan, :burger                  => "grill full"
  :unfamiliar(:bo), :burger         => "Bo fumbling"
  :walking(:dot), :burger           => "Dot walking over"
}

test "the advice is about what went wrong" {
  kitchen = Setup.new()
  expect advice(:cooling_off(:bo, :heat), :gratin, kitchen, 5).starts_with("Give Bo a cooler spot")
  expect advice(:cooling_off(:bo, :collisions), :gratin, kitchen, 5).starts_with("Clear Bo's aisle")
  expect advice(:collision(:ada, :dot), :gratin, kitchen, 5)
    .starts_with("Move the spot where Dot stands")
  expect advice(:busy(:cruz), :gratin, kitchen, 5).starts_with("Put another cook on the oven")
  expect advice(:no_pan, :gratin, kitchen, 5).starts_with("Start fewer orders")
  expect advice(:unfamiliar(:bo), :gratin, kitchen, 5)
    .starts_with("Leave the oven to a cook who knows it")
  expect advice(:walking(:dot), :gratin, kitchen, 5).starts_with("Bring Dot's stations closer")
}

// The advice for a gratin that slipped, in a kitchen with this many cooks on the oven.
fn oven_advice(holdup: Holdup, cooks: Size, limit: Limit) -> Text {
  var kitchen = Setup { ..Setup.new(), limit }
  for cook in Cook.all[..cooks - 1] { kitchen.toggle(cook, :oven) }
  advice(holdup, :gratin, kitchen, limit)
}

test oven_advice {
  :cooling_off(:dot, :heat), 1, 1       => "Give Dot a cooler spot or more breaks, or put another cook on the oven."
  :cooling_off(:dot, :heat), 4, 1       => "Give Dot a cooler spot or more breaks."
  :cooling_off(:dot, :collisions), 3, 5 => "Clear Dot's aisle, or put another cook on the oven."
  :cooling_off(:dot, :collisions), 4, 5 => "Clear Dot's aisle."
  :cooling_off(:dot, :crowding), 1, 5   => "Clear Dot's aisle, or put another cook on the oven."
  :on_break(:dot), 3, 5                 => "Give Dot fewer breaks, or put another cook on the oven."
  :on_break(:dot), 4, 5                 => "Give Dot fewer breaks."
  :busy(:dot), 3, 2                     => "Put another cook on the oven, or start fewer orders at once."
  :busy(:dot), 3, 1                     => "Put another cook on the oven."
  :busy(:dot), 4, 2                     => "Start fewer orders at once."
}

fn with_spot(take kitchen: Setup, cook: Cook, spot: Tile) -> Setup {
  kitchen.moved_spots[cook] = spot
  kitchen
}

test "a cooler spot is advised just when the kitchen could open with one" {
  set_time_limit(120s)
  kitchen = Setup {
    ..kitchens.scrambled(each(0..60)),
    break_settings: [each(:no_breaks, :at_20); 4],
  }

  cook = kitchen.cooks_at(:oven)[0]
  spots = floor.tiles.filter(tile => with_spot(kitchen, cook, tile).problem() is none)
  coolest = spots.map(spot => kitchen.layout.heat(spot, station.stoves)).min()
  for spot in spots {
    tip = advice(:cooling_off(cook, :heat), :gratin, with_spot(kitchen, cook, spot), 5)
    expect tip.contains("cooler spot") == (kitchen.layout.heat(spot, station.stoves) != coolest)
  }
}

// Bo waits at 0°, and this many cooks cover the range.
fn cool_spot_advice(breaks: BreakSetting, cooks: Size) -> Text {
  var kitchen = Setup { ..Setup.new(), break_settings: [breaks; 4] }
  for cook in Cook.all[..cooks] { kitchen.roster.add((cook, :range)) }
  advice(:cooling_off(:bo, :heat), :salmon, with_spot(kitchen, :bo, Tile { x: 1, y: 3 }), 5)
}

test cool_spot_advice {
  :at_40, 3 => "Give Bo more breaks, or put another cook on the range."
  :at_40, 4 => "Give Bo more breaks."
  :at_20, 3 => "Put another cook on the range."
  :at_20, 4 => "Spread the stoves farther apart."
}

// Each cook waits in this column of the aisle, or has the night off with a spot in column 2.
fn crowding_advice(blamed: Cook, columns: [Int?]) -> Text {
  var kitchen = kitchens.alone(blamed)
  for index, cook in Cook.all {
    kitchen.moved_spots[cook] = Tile { x: columns[index] else 2, y: 1 }
    if columns[index] is not none { kitchen.roster.add((cook, :oven)) }
  }

  advice(:cooling_off(blamed, :crowding), :gratin, kitchen, 5)
}

test crowding_advice {
  :ada, [2, 2, 2, 2]       => "Give Ada and Bo separate spots."
  :dot, [2, 2, 2, 2]       => "Give Ada and Dot separate spots."
  :cruz, [2, 3, 3, 2]      => "Give Bo and Cruz separate spots."
  :ada, [2, 3, 3, 3]       => "Give Bo and Cruz separate spots."
  :bo, [none, 2, 3, 3]     => "Give Cruz and Dot separate spots."
  :dot, [none, none, 3, 2] => "Clear Dot's aisle, or put another cook on the oven."
  :dot, [2, 3, 4, 5]       => "Clear Dot's aisle."
}

test "with one table at a time, there's advice for every slip, even if no cook can be added" {
  seed = each(0..20)
  var kitchen = Setup { ..kitchens.scrambled(seed), limit: 1 }
  for stove in station.stoves {
    for cook in Cook.all { kitchen.roster.add((cook, stove)) }
  }

  var dinner = service.Service.new(kitchen, Night { seed: u64(seed), day: :saturday }.orders())
  dinner.run_to_close()
  for slip in dinner.slips {
    tip = advice(slip.holdup, dinner.rail.dish(slip.id).item, kitchen, dinner.rail.highest_limit)
    expect not tip.contains("fewer orders") and not tip.contains("another cook")
  }
}
