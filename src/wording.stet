// How a holdup is put to the player.
import ./dish { Item }
import ./service { Holdup }

pub fn brief(holdup: Holdup, item: Item) -> Text {
  match holdup {
    :cooling_off(cook, _) => "{cook.title} cooling off"
    :collision(cook, other) => "{cook.title} bumped {other.title}"
    :busy(cook) => "{cook.title} tied up"
    :no_pan => "{item.stove.name} full"
    :unfamiliar(cook) => "{cook.title} fumbling"
    :walking(cook) => "{cook.title} walking over"
  }
}
