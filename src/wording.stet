// How a holdup is put to the player.
import ./dish { Item }
import ./service { Holdup }

pub fn brief(holdup: Holdup, item: Item) -> Text {
  match holdup {
    :cooling_off(cook, _) => "{cook.title} cooling off"
    :on_break(cook) => "{cook.title} on a break"
    :collision(cook, other) => "{cook.title} bumped {other.title}"
    :busy(cook) => "{cook.title} tied up"
    :no_pan => "{item.stove.name} full"
    :unfamiliar(cook) => "{cook.title} fumbling"
    :walking(cook) => "{cook.title} walking over"
  }
}

pub fn full(holdup: Holdup, item: Item) -> Text {
  stove = item.stove.name
  match holdup {
    :cooling_off(cook, :heat) => "{cook.title} was cooling off from the heat"
    :cooling_off(cook, :collisions) => "{cook.title} was cooling off from collisions"
    :cooling_off(cook, :crowding) => "{cook.title} was cooling off from crowding"
    :on_break(cook) => "{cook.title} was on a break"
    :collision(cook, other) => "{cook.title} ran into {other.title}"
    :busy(cook) => "{cook.title} was busy with other dishes"
    :no_pan => "no pan was free at the {stove}"
    :unfamiliar(cook) => "{cook.title} doesn't know the {stove}"
    :walking(cook) => "{cook.title} had to cross the kitchen"
  }
}
