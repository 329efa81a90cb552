// How a holdup is put to the player.
import ./dish { Item }
import ./service { Holdup }

pub fn brief(holdup: Holdup, item: Item) -> Text {
  match holdup {
    :cooling_off(cook, _) => "{cook.title} cooling off"
    :collision(cook, other) => "{cook.title} bumped {other.title}"
    :busy(cook) => "{cook.title} tied up"
    :no_pan => "{item.stove.name} full"
    :unfamiliar(cook) => "{cook.title} fumbling"
    :walking(cook) => "{cook.title} walking over"
  }
}

pub fn full(holdup: Holdup, item: Item) -> Text {
  stove = item.stove.name
  match holdup {
    :cooling_off(cook, :heat) => "{cook.title} was cooling off from the heat"
    :cooling_off(cook, :collisions) => "{cook.title} was cooling off from collisions"
    :collision(cook, other) => "{cook.title} ran into {other.title}"
    :busy(cook) => "{cook.title} was busy with other dishes"
    :no_pan => "no pan was free at the {stove}"
    :unfamiliar(cook) => "{cook.title} doesn't know the {stove}"
    :walking(cook) => "{cook.title} had to cross the kitchen"
  }
}

pub fn advice(holdup: Holdup, item: Item) -> Text {
  stove = item.stove.name
  match holdup {
    :cooling_off(cook, :heat) =>
      "Give {cook.title} a cooler spot, or put a second cook on the {stove}."
    :cooling_off(cook, :collisions) =>
      "Clear {cook.title}'s aisle, or put a second cook on the {stove}."
    :collision(_, other) =>
      "Move the spot where {other.title} stands out of the way to the {stove}."
    :busy(_) => "Put another cook on the {stove}, or start fewer orders at once."
    :no_pan => "Start fewer orders at once, so that tables don't compete for pans."
    :unfamiliar(_) => "Leave the {stove} to a cook who knows it."
    :walking(cook) => "Bring {cook.title}'s stations closer to each other, the shelf and the pass."
  }
}
