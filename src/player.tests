// Plays the game by its keys, for the tests of every screen.
import extra/term_ui as ui
import ./app { App }
import ./crew { Cook }
import ./dish
import ./night
import ./review
import ./screens { advice_on, title_on }
import ./service
import ./view
import ./worker { Worker }

pub const up = "\x1b[A"
pub const down = "\x1b[B"
pub const escape = "\x1b"
pub const right = "\x1b[C"
pub const left = "\x1b[D"

// A Session runs the view with no terminal.
pub data Player { app: App, session: ui.Session }

pub fn Player.new(seed: u64 = 1) -> Player {
  Player { app: App.new(seed), session: ui.Session.new((80, 24)) }
}

pub fn Player.screen(edit self) -> Text {
  frame = @session.render((edit provider) => with ui.View = edit provider { view.show(edit @app) })
  frame.text()
}

// Returns the text on the screen after these keys are typed.
pub fn Player.press(edit self, keys: Str) -> Text {
  @session.send_keys(keys)
  @screen()
}

// Opens the help, and returns its words on one line.
pub fn Player.read_help(edit self) -> Text { @press("?").words().list().join(" ") }

pub fn Player.go_to_saturday(edit self) {
  while @app.tonight.day != :saturday { @app.next_night() }
}

// Opens for these tables in place of tonight's, and they all order at once.
pub fn Player.rush(edit self, tables: [List<dish.Item>]) {
  @app.open(tables.map(items => night.Order { at: 0, items }))
}

// Lets real time pass, a normal tick at a time.
pub fn Player.watch(edit self, ticks: Int) -> Text {
  for _ in 0..ticks {
    @session.advance(250ms)
    _ = @screen()
  }

  @screen()
}

// Runs service until the clock first shows this time.
pub fn Player.run_to(edit self, time: Str) -> Text {
  while not title_on(@screen()).ends_with(time) { @app.tick() }
  @screen()
}

pub fn Player.pause_at(edit self, time: Str) -> Text {
  _ = @run_to(time)
  @press(" ")
}

pub fn Player.dinner(self) -> service.Service {
  :serving(dinner) = @app.phase else panic("service isn't running")
  dinner
}

pub fn Player.worker(self, cook: Cook) -> Worker {
  @dinner().workers.first_where(other => other.cook == cook) else panic("{cook} has the night off")
}

pub fn Player.report(self) -> review.Review {
  :reviewing(report) = @app.phase else panic("the night isn't over")
  report
}

// Selects a cold plate, such as "T7's salmon", and returns the review's screen.
pub fn Player.select(edit self, plate: Str) -> Text {
  var screen = @press(up.repeat(@app.selected_plate))
  for _ in @report().cold_plates() {
    if screen.contains("{plate} was up at") { return screen }
    screen = @press(down)
  }

  panic("{plate} wasn't cold")
}

// The advice that the review gives for a cold plate.
pub fn Player.advice_for(edit self, plate: Str) -> Text { advice_on(@select(plate)) }
