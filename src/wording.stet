// How a holdup is put to the player.
import ./crew { Cook }
import ./dish { Item }
import ./service { Holdup }
import ./setup { Limit, Setup }

pub fn brief(holdup: Holdup, item: Item) -> Text {
  match holdup {
    :cooling_off(cook, _) => "{cook.title} cooling off"
    :on_break(cook) => "{cook.title} on a break"
    :collision(cook, other) => "{cook.title} bumped {other.title}"
    :busy(cook) => "{cook.title} tied up"
    :no_pan => "{item.stove.name} full"
    :unfamiliar(cook) => "{cook.title} fumbling"
    :walking(cook) => "{cook.title} walking over"
  }
}

pub fn full(holdup: Holdup, item: Item) -> Text {
  stove = item.stove.name
  match holdup {
    :cooling_off(cook, :heat) => "{cook.title} was cooling off from the heat"
    :cooling_off(cook, :collisions) => "{cook.title} was cooling off from collisions"
    :cooling_off(cook, :crowding) => "{cook.title} was cooling off from crowding"
    :on_break(cook) => "{cook.title} was on a break"
    :collision(cook, other) => "{cook.title} ran into {other.title}"
    :busy(cook) => "{cook.title} was busy with other dishes"
    :no_pan => "no pan was free at the {stove}"
    :unfamiliar(cook) => "{cook.title} doesn't know the {stove}"
    :walking(cook) => "{cook.title} had to cross the kitchen"
  }
}

// Asks only for what the player could change in `kitchen`, where the holdup happened.
// `highest_limit` is the most that the limit was in that try.
pub fn advice(holdup: Holdup, item: Item, kitchen: Setup, highest_limit: Limit) -> Text {
  stove = item.stove.name
  can_add_cook = kitchen.can_add_cook(item.stove)
  can_start_fewer = highest_limit > 1
  or_add_cook = if can_add_cook { ", or put another cook on the {stove}" } else { "" }
  match holdup {
    :cooling_off(cook, :heat) => match (
      kitchen.has_cooler_spot(cook),
      kitchen.can_add_breaks(cook),
    ) {
      (true, true) => "Give {cook.title} a cooler spot or more breaks{or_add_cook}."
      (true, false) => "Give {cook.title} a cooler spot{or_add_cook}."
      (false, true) => "Give {cook.title} more breaks{or_add_cook}."
      (false, false) if can_add_cook => "Put another cook on the {stove}."
      (false, false) => "Spread the stoves farther apart."
    }
    :cooling_off(cook, :crowding) if pair_to_separate(kitchen, cook) is some((first, second)) =>
      "Give {first.title} and {second.title} separate spots."
    :cooling_off(cook, :collisions | :crowding) => "Clear {cook.title}'s aisle{or_add_cook}."
    :on_break(cook) => "Give {cook.title} fewer breaks{or_add_cook}."
    :collision(_, other) =>
      "Move the spot where {other.title} stands out of the way to the {stove}."
    :busy(_) if can_add_cook and can_start_fewer =>
      "Put another cook on the {stove}, or start fewer orders at once."
    :busy(_) if can_add_cook => "Put another cook on the {stove}."
    :busy(_) | :no_pan if not can_start_fewer =>
      panic("one table never needs a fifth cook or a third pan")
    :busy(_) => "Start fewer orders at once."
    :no_pan => "Start fewer orders at once, so that tables don't compete for pans."
    :unfamiliar(_) => "Leave the {stove} to a cook who knows it."
    :walking(cook) => "Bring {cook.title}'s stations closer to each other, the shelf and the pass."
  }
}

// A cook who can't get onto a shared spot may wait on someone else's, so any pair can be the cause.
fn pair_to_separate(kitchen: Setup, blamed: Cook) -> (Cook, Cook)? {
  pairs = kitchen.pairs_sharing_a_spot()
  pairs.first_where(((first, second)) => first == blamed or second == blamed) else pairs.first()
}
