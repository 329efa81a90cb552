// The state of the game. This module knows nothing about keys or the screen.
import ./crew { Cook }
import ./floor { Direction }
import ./night { Night, Order }
import ./review { Review }
import ./service { Service }
import ./setup { Setup }
import ./station { Station }

pub type Phase = organizing | serving(Service) | reviewing(Review)

pub type Pick = station(Station) | cook(Cook)

// All but the limit are changes to the selected station or cook.
pub type Change = move(Direction) | turn_or_reset | toggle(Cook) | cycle_breaks | limit(Int)

// `period` is the real time that a tick takes.
pub table Speed | period: Duration {
  slow          | 600ms
  normal        | 250ms
  fast          | 100ms
  frantic       | 30ms
}

pub type App {
  pub readonly tonight: Night,
  pub readonly setup: Setup,
  pub readonly phase: Phase = :organizing,
  pub selected: Pick = :station(:grill),
  pub readonly speed: Speed = :normal,
  pub is_paused: Bool = false,
  pub shows_help: Bool = false,
  pub readonly selected_plate: Size = 0,
  // The review of the last finished try at tonight's orders.
  pub readonly last_try: Review? = none,
}
  // Service runs in the very kitchen that the player organized.
  claim if @phase is :serving(dinner) { identical(dinner.setup, @setup) }
  // The chef's plans are up to date whenever the player can see them.
  claim if @phase is :serving(dinner) { dinner.is_between_ticks() }
  // No more orders are started at once than the limit that's in force.
  claim if @phase is :serving(dinner) {
    dinner.rail.tickets.count(order => order.status == :started) <= dinner.rail.limit
  }

pub fn App.new(seed: u64) -> App { App { tonight: Night { seed }, setup: Setup.new() } }

pub fn App.select_next(edit self) {
  @selected = match @selected {
    :station(:shelf) => :cook(:ada)
    :station(station) => :station(Station.all[Int(station) + 1])
    :cook(:dot) => :station(:grill)
    :cook(cook) => :cook(Cook.all[Int(cook) + 1])
  }
}

pub fn App.organize(edit self, change: Change) {
  proved require @phase is :organizing
  claim @phase is :organizing

  match (@selected, change) {
    (:station(station), :move(direction)) => @setup.layout.move(station, direction)
    (:station(station), :turn_or_reset) => @setup.layout.turn(station)
    (:station(station), :toggle(cook)) => @setup.toggle(cook, station)
    (:cook(cook), :move(direction)) => @setup.move_spot(cook, direction)
    (:cook(cook), :turn_or_reset) => @setup.reset_spot(cook)
    (:cook(cook), :cycle_breaks) => @setup.cycle_breaks(cook)
    (:station(_), :cycle_breaks) | (:cook(_), :toggle(_)) => {}
    (_, :limit(step)) => @setup.change_limit(step)
  }
}

// Does nothing if the kitchen has a problem, which the screen is already showing.
pub fn App.open(edit self, take orders: List<Order>) {
  dinner = Service.new(@setup, orders) catch setup.Problem(_) { return }
  @phase = :serving(dinner)
  @is_paused = false
}

pub fn App.change_speed(edit self, change: Int) {
  if Speed.all.get(Int(@speed) + change) is some(speed) { @speed = speed }
}

pub fn App.change_limit(edit self, change: Int) {
  // This is for the try that's running, so the limit that the player opened with is kept.
  claim identical(@setup, old @setup)

  if edit @phase is :serving(dinner) { dinner.change_limit(change) }
}

pub fn App.tick(edit self) {
  if edit @phase is :serving(dinner) { dinner.tick() }
  @close_if_over()
}

pub fn App.skip_to_review(edit self) {
  if edit @phase is :serving(dinner) { dinner.run_to_close() }
  @close_if_over()
}

fn App.close_if_over(edit self) {
  if @phase is :serving(dinner) and dinner.is_over() {
    @phase = :reviewing(Review.new(dinner))
    @selected_plate = 0
  }
}

pub fn App.select_plate(edit self, change: Int) {
  if @phase is :reviewing(report) and 0 <= @selected_plate + change < report.cold_plates().size {
    @selected_plate += change
  }
}

pub fn App.reorganize(edit self) {
  if @phase is :reviewing(report) { @last_try = report }
  @phase = :organizing
}

// The kitchen stays as the player left it.
pub fn App.next_night(edit self) {
  @tonight = @tonight.next()
  @last_try = none
  @phase = :organizing
}
