// The state of the game. This module knows nothing about keys or the screen.
import ./night { Night }
import ./service { Service }
import ./setup { Setup }
import ./station { Station }

pub type Phase = organizing | serving(Service)

// `period` is the real time that a tick takes.
pub table Speed | period: Duration {
  slow          | 600ms
  normal        | 250ms
  fast          | 100ms
  frantic       | 30ms
}

pub data App {
  tonight: Night,
  setup: Setup,
  phase: Phase = :organizing,
  selected: Station = :grill,
  speed: Speed = :normal,
  is_paused: Bool = false,
}

pub fn App.new(seed: u64) -> App { App { tonight: Night { seed }, setup: Setup.new() } }

pub fn App.select_next(edit self) {
  @selected = Station.all[(Int(@selected) + 1) % Station.all.size]
}

// Does nothing if the kitchen has a problem, which the screen is already showing.
pub fn App.open(edit self) {
  dinner = Service.new(@setup, @tonight.orders()) catch setup.Problem(_) { return }
  @phase = :serving(dinner)
  @is_paused = false
}

pub fn App.change_speed(edit self, change: Int) {
  if Speed.all.get(Int(@speed) + change) is some(speed) { @speed = speed }
}

pub fn App.tick(edit self) {
  if edit @phase is :serving(dinner) and not dinner.is_over() { dinner.tick() }
}

pub fn App.reorganize(edit self) { @phase = :organizing }
