// What the player is advised to change after a try.
import ./crew { Cook }
import ./dish { Item }
import ./review { ColdPlate, Review }
import ./service { Holdup }
import ./setup { Limit, Setup }

// A plate's advice is for its main holdup.
pub fn for_plate(plate: ColdPlate, report: Review) -> Text {
  cause = plate.causes[0]
  for_holdup(cause.holdup, cause.item, report.setup, report.highest_limit)
}

// Returns none unless a higher limit would have started one of the slow tables sooner.
pub fn for_slow_tables(report: Review) -> Text? {
  was_held = report.visits.any(visit => visit.is_slow() and visit.was_held_by_limit)
  if was_held { "Try starting more orders at once." } else { none }
}

// The advice that the review gave for the most plates. Returns none if nothing went cold.
pub fn for_retry(report: Review) -> Text? {
  tips = report.cold_plates().map(plate => for_plate(plate, report))
  tips.max_by(tip => tips.count(other => other == tip))
}

// Asks only for what the player could change in `kitchen`, where the holdup happened.
// `highest_limit` is the most that the limit was in that try.
fn for_holdup(holdup: Holdup, item: Item, kitchen: Setup, highest_limit: Limit) -> Text {
  stove = item.stove.name
  can_add_cook = kitchen.can_add_cook(item.stove)
  can_start_fewer = highest_limit > 1
  or_add_cook = if can_add_cook { ", or put another cook on the {stove}" } else { "" }
  match holdup {
    :cooling_off(cook, :heat) => match (
      kitchen.has_cooler_spot(cook),
      kitchen.can_add_breaks(cook),
    ) {
      (true, true) => "Give {cook.title} a cooler spot or more breaks{or_add_cook}."
      (true, false) => "Give {cook.title} a cooler spot{or_add_cook}."
      (false, true) => "Give {cook.title} more breaks{or_add_cook}."
      (false, false) if can_add_cook => "Put another cook on the {stove}."
      (false, false) => "Spread the stoves farther apart."
    }
    :cooling_off(cook, :crowding) if pair_to_separate(kitchen, cook) is some((first, second)) =>
      "Give {first.title} and {second.title} separate spots."
    :cooling_off(cook, :collisions | :crowding) => "Clear {cook.title}'s aisle{or_add_cook}."
    :on_break(cook) => "Give {cook.title} fewer breaks{or_add_cook}."
    :collision(_, other) =>
      "Move the spot where {other.title} stands out of the way to the {stove}."
    :busy(_) if can_add_cook and can_start_fewer =>
      "Put another cook on the {stove}, or start fewer orders at once."
    :busy(_) if can_add_cook => "Put another cook on the {stove}."
    :busy(_) | :no_pan if not can_start_fewer =>
      panic("one table never needs a fifth cook or a third pan")
    :busy(_) => "Start fewer orders at once."
    :no_pan => "Start fewer orders at once, so that tables don't compete for pans."
    :unfamiliar(_) => "Leave the {stove} to a cook who knows it."
    :walking(cook) => "Bring {cook.title}'s stations closer to each other, the shelf and the pass."
  }
}

// A cook who can't get onto a shared spot may wait on someone else's, so any pair can be the cause.
fn pair_to_separate(kitchen: Setup, blamed: Cook) -> (Cook, Cook)? {
  pairs = kitchen.pairs_sharing_a_spot()
  pairs.first_where(((first, second)) => first == blamed or second == blamed) else pairs.first()
}
