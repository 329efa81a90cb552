// The state of the game. This module knows nothing about keys or the screen.
import ./night { Night }
import ./review { Review }
import ./service { Service }
import ./setup { Setup }
import ./station { Station }

pub type Phase = organizing | serving(Service) | reviewing(Review)

// `period` is the real time that a tick takes.
pub table Speed | period: Duration {
  slow          | 600ms
  normal        | 250ms
  fast          | 100ms
  frantic       | 30ms
}

pub data App {
  tonight: Night,
  setup: Setup,
  phase: Phase = :organizing,
  selected: Station = :grill,
  speed: Speed = :normal,
  is_paused: Bool = false,
  shows_help: Bool = false,
  selected_plate: Size = 0,
  // The review of the last finished try at tonight's orders.
  last_try: Review? = none,
}

pub fn App.new(seed: u64) -> App { App { tonight: Night { seed }, setup: Setup.new() } }

pub fn App.select_next(edit self) {
  @selected = Station.all[(Int(@selected) + 1) % Station.all.size]
}

// Does nothing if the kitchen has a problem, which the screen is already showing.
pub fn App.open(edit self) {
  dinner = Service.new(@setup, @tonight.orders()) catch setup.Problem(_) { return }
  @phase = :serving(dinner)
  @is_paused = false
}

pub fn App.change_speed(edit self, change: Int) {
  if Speed.all.get(Int(@speed) + change) is some(speed) { @speed = speed }
}

pub fn App.tick(edit self) {
  if edit @phase is :serving(dinner) { dinner.tick() }
  @close_if_over()
}

pub fn App.skip_to_review(edit self) {
  if edit @phase is :serving(dinner) { dinner.run_to_close() }
  @close_if_over()
}

fn App.close_if_over(edit self) {
  if @phase is :serving(dinner) and dinner.is_over() {
    @phase = :reviewing(Review.new(dinner))
    @selected_plate = 0
  }
}

pub fn App.select_plate(edit self, change: Int) {
  if @phase is :reviewing(report) and 0 <= @selected_plate + change < report.cold_plates().size {
    @selected_plate += change
  }
}

pub fn App.reorganize(edit self) {
  if @phase is :reviewing(report) { @last_try = report }
  @phase = :organizing
}

// The kitchen stays as the player left it.
pub fn App.next_night(edit self) {
  @tonight = @tonight.next()
  @last_try = none
  @phase = :organizing
}
