// Which screen is shown, and what each key does.
import extra/term_ui as ui
import extra/tui { Frame, Key }
import ./app { App }
import ./crew { Cook }
import ./floor { Direction }
import ./help_view
import ./night
import ./paint { screen_columns, screen_rows }
import ./review_view
import ./service_view
import ./setup_view
import ./station { Station }

// This runs again after every key or timer, so change the state only inside a handler, such as
// `if ui.is_pressed(…)` or `if ui.every(…)`.
pub fn show(edit app: App) {
  if is_typed('q') { ui.quit() }
  ui.with_size((columns, rows) => {
    if columns < screen_columns or rows < screen_rows {
      ui.text(
        "The kitchen needs {screen_columns} columns and {screen_rows} rows. Enlarge the window, or press q to quit."
      )
      return
    }

    if is_typed('?') { app.shows_help = not app.shows_help }
    match app.phase {
      _ if app.shows_help => if ui.is_pressed(:escape) { app.shows_help = false }
      :organizing => handle_setup(edit app)
      :serving(_) => handle_service(edit app)
      :reviewing(_) => handle_review(edit app)
    }

    ui.canvas((edit frame) => {
      frame.put_frame((columns - screen_columns) / 2, (rows - screen_rows) / 2, draw(app))
    })
  })
}

fn draw(app: App) -> Frame {
  var frame = Frame.new((screen_columns, screen_rows))
  day = app.tonight.day
  match app.phase {
    _ if app.shows_help => {
      paint.title_bar(edit frame, "How to play")
      help_view.draw(edit frame)
    }
    :organizing => {
      paint.title_bar(edit frame, "{day.title} · {day.tables} tables booked")
      setup_view.draw(edit frame, app.setup, app.selected, app.last_try)
    }
    :serving(dinner) => {
      pace = if app.is_paused { "PAUSED" } else { app.speed.name }
      served = "{dinner.served_count()}/{day.tables} served"
      paint.title_bar(edit frame, "{pace} · {served} · {day.title} {night.clock_text(dinner.now)}")
      service_view.draw(edit frame, dinner)
    }
    :reviewing(report) => {
      paint.title_bar(edit frame, "{day.title}'s review · seed {app.tonight.seed}")
      review_view.draw(
        edit frame,
        report,
        app.selected_plate,
        app.last_try.map(before => before.rating()),
      )
    }
  }

  frame
}

fn is_typed(char: Char) -> Bool { ui.is_pressed(:char(char)) }

table arrow_key(direction: Direction) -> Key {
  :up    => :up
  :right => :right
  :down  => :down
  :left  => :left
}

fn handle_setup(edit app: App) {
  proved require app.phase is :organizing

  for index, station in Station.all {
    if is_typed(Char(u8('1' + index))) { app.selected = :station(station) }
  }

  for direction in Direction.all {
    if ui.is_pressed(arrow_key(direction)) { app.organize(:move(direction)) }
  }

  for cook in Cook.all {
    if is_typed(Char(cook.name[0])) { app.organize(:toggle(cook)) }
    if is_typed(Char(cook.title[0])) { app.selected = :cook(cook) }
  }

  if ui.is_pressed(:tab) { app.select_next() }
  if is_typed('r') { app.organize(:turn_or_reset) }
  if is_typed('t') { app.organize(:cycle_breaks) }
  if is_typed('+') or is_typed('=') { app.organize(:limit(1)) }
  if is_typed('-') { app.organize(:limit(-1)) }
  if ui.is_pressed(:enter) { app.open(app.tonight.orders()) }
}

fn handle_service(edit app: App) {
  if not app.is_paused and ui.every("tick", app.speed.period) { app.tick() }
  if is_typed(' ') { app.is_paused = not app.is_paused }
  if is_typed('+') or is_typed('=') { app.change_speed(1) }
  if is_typed('-') { app.change_speed(-1) }
  if is_typed(']') { app.change_limit(1) }
  if is_typed('[') { app.change_limit(-1) }
  if is_typed('s') { app.skip_to_review() }
  if ui.is_pressed(:escape) { app.reorganize() }
}

fn handle_review(edit app: App) {
  if ui.is_pressed(:up) { app.select_plate(-1) }
  if ui.is_pressed(:down) { app.select_plate(1) }
  if is_typed('r') or ui.is_pressed(:escape) { app.reorganize() }
  if is_typed('n') { app.next_night() }
}
