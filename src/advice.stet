// What the player is advised to change after a try.
import ./crew { Cook }
import ./dish { Item }
import ./review { ColdPlate, Review }
import ./service { Holdup }
import ./setup { Limit, Setup }
import ./station { Station }

// One thing that the player could change.
type Remedy =
  | cooler_spot(Cook)
  | more_breaks(Cook)
  | fewer_breaks(Cook)
  | spread_stoves
  | separate_spots(Cook, Cook)
  | clear_aisle(Cook)
  | move_out_of_way(Cook, Station)
  | another_cook(Station)
  | skilled_cook(Station)
  | closer_stations(Cook)
  | fewer_orders
  | fewer_orders_for_pans

// A plate's advice is for its main holdup.
pub fn for_plate(plate: ColdPlate, report: Review) -> Text {
  cause = plate.causes[0]
  for_holdup(cause.holdup, cause.item, report.setup, report.highest_limit)
}

// Returns none unless a higher limit would have started one of the slow tables sooner.
pub fn for_slow_tables(report: Review) -> Text? {
  was_held = report.visits.any(visit => visit.is_slow() and visit.was_held_by_limit)
  if was_held { "Try starting more orders at once." } else { none }
}

// The advice that the review gave for the most plates. Returns none if nothing went cold.
pub fn for_retry(report: Review) -> Text? {
  tips = report.cold_plates().map(plate => for_plate(plate, report))
  tips.max_by(tip => tips.count(other => other == tip))
}

// Asks only for what the player could change in `kitchen`, where the holdup happened.
// `highest_limit` is the most that the limit was in that try.
fn for_holdup(holdup: Holdup, item: Item, kitchen: Setup, highest_limit: Limit) -> Text {
  var remedies = remedies_for(holdup, item.stove, kitchen)
  remedies.retain(remedy => is_possible(remedy, kitchen, highest_limit))
  if remedies.is_empty() { remedies.push(last_resort(holdup)) }
  sentence(remedies)
}

// What would help, in the order that it's offered.
fn remedies_for(holdup: Holdup, stove: Station, kitchen: Setup) -> List<Remedy> {
  match holdup {
    :cooling_off(cook, :heat) => [:cooler_spot(cook), :more_breaks(cook), :another_cook(stove)]
    :cooling_off(cook, :collisions) => [:clear_aisle(cook), :another_cook(stove)]
    :cooling_off(cook, :crowding) => crowding_remedies(cook, stove, kitchen)
    :on_break(cook) => [:fewer_breaks(cook), :another_cook(stove)]
    :collision(_, other) => [:move_out_of_way(other, stove)]
    :busy(_) => [:another_cook(stove), :fewer_orders]
    :no_pan => [:fewer_orders_for_pans]
    :unfamiliar(_) => [:skilled_cook(stove)]
    :walking(cook) => [:closer_stations(cook)]
  }
}

// A cook who can't get onto a shared spot may wait on someone else's, so any pair can be the cause.
// If no spot is shared, crowding is treated like collisions.
fn crowding_remedies(blamed: Cook, stove: Station, kitchen: Setup) -> List<Remedy> {
  pairs = kitchen.pairs_sharing_a_spot()
  if pairs.is_empty() {
    return remedies_for(:cooling_off(blamed, :collisions), stove, kitchen)
  }

  (first, second) = pairs.first_where(pair => pair.0 == blamed or pair.1 == blamed) else pairs[0]
  [:separate_spots(first, second)]
}

fn is_possible(remedy: Remedy, kitchen: Setup, highest_limit: Limit) -> Bool {
  match remedy {
    :cooler_spot(cook) => kitchen.has_cooler_spot(cook)
    :more_breaks(cook) => kitchen.can_add_breaks(cook)
    :another_cook(stove) => kitchen.can_add_cook(stove)
    :fewer_orders | :fewer_orders_for_pans => highest_limit > 1
    :fewer_breaks(_) | :spread_stoves | :separate_spots(_, _) | :clear_aisle(_) => true
    :move_out_of_way(_, _) | :skilled_cook(_) | :closer_stations(_) => true
  }
}

// What's left when none of a holdup's remedies is possible, which can happen only with heat.
fn last_resort(holdup: Holdup) -> Remedy {
  :cooling_off(_, :heat) = holdup else panic("one table never needs a fifth cook or a third pan")
  :spread_stoves
}

fn sentence(remedies: [Remedy]) -> Text {
  var text = phrase(remedies[0])
  for remedy in remedies[1..] {
    // More breaks can only follow a cooler spot, and the two share a verb.
    text.add(if remedy is :more_breaks(_) { " or more breaks" } else { ", or {phrase(remedy)}" })
  }

  "{text[..1].upper_ascii()}{text[1..]}."
}

fn phrase(remedy: Remedy) -> Text {
  match remedy {
    :cooler_spot(cook) => "give {cook.title} a cooler spot"
    :more_breaks(cook) => "give {cook.title} more breaks"
    :fewer_breaks(cook) => "give {cook.title} fewer breaks"
    :spread_stoves => "spread the stoves farther apart"
    :separate_spots(first, second) => "give {first.title} and {second.title} separate spots"
    :clear_aisle(cook) => "clear {cook.title}'s aisle"
    :move_out_of_way(cook, stove) =>
      "move the spot where {cook.title} stands out of the way to the {stove.name}"
    :another_cook(stove) => "put another cook on the {stove.name}"
    :skilled_cook(stove) => "leave the {stove.name} to a cook who knows it"
    :closer_stations(cook) =>
      "bring {cook.title}'s stations closer to each other, the shelf and the pass"
    :fewer_orders => "start fewer orders at once"
    :fewer_orders_for_pans => "start fewer orders at once, so that tables don't compete for pans"
  }
}
