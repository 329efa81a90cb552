// The state of the game. This module knows nothing about keys or the screen.
import ./setup { Setup }
import ./station { Station }

pub data App { setup: Setup, selected: Station = :grill }

pub fn App.new() -> App { App { setup: Setup.new() } }

pub fn App.select_next(edit self) {
  @selected = Station.all[(Int(@selected) + 1) % Station.all.size]
}
