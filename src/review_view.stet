// The night's review: the rating, the cold plates, and the trace of the one that's selected.
import extra/tui { Frame, Run, Style }
import ./advice
import ./night { clock_text, span_text }
import ./paint { faint, strong }
import ./review { ColdPlate, Review }
import ./wording

const tables_row = 4
const list_row = 9
const list_rows = 6
const trace_row = 16
const trace_rows = 4

// `previous` is the rating of the last try at the same night.
pub fn draw(edit frame: Frame, report: Review, selected: Size, previous: Int?) {
  draw_summary(edit frame, report, previous)
  draw_tables(edit frame, report)

  plates = report.cold_plates()
  if plates.is_empty() {
    frame.put(1, list_row, "Not one cold plate. Everything was hot at once.", paint.good)
    if report.visits.any(visit => visit.is_slow()) {
      tip = if advice.for_slow_tables(report) is some(text) { " {text}" } else { "" }
      frame.put(1, list_row + 1, "But some tables waited too long.{tip}", paint.warning)
    }
  } else {
    draw_list(edit frame, plates, selected)
    draw_trace(edit frame, plates[selected], report)
  }

  paint.key_bar(edit frame, [
    ("↑↓", "cold plates"),
    ("r", "redo this night"),
    ("n", "next night"),
    ("?", "help"),
    ("q", "quit"),
  ])
}

fn rating_text(rating: Int) -> Text { "{rating / 10}.{rating % 10}" }

table headline(stars: Int) -> Str {
  5    => "A flawless service."
  4    => "The dining room is humming."
  3    => "Good food, when it's warm."
  2    => "The guests are checking their watches."
  else => "The walk-in had a better night than the guests."
}

fn draw_summary(edit frame: Frame, report: Review, previous: Int?) {
  rating = report.rating()
  stars = rating / 10
  frame.put_row(1, 1, [
    Run {
      text: "{"★".repeat(stars)}{"☆".repeat(5 - stars)} {rating_text(rating)}  ",
      style: paint.warning,
    },
    Run { text: headline(stars), style: strong },
    Run {
      text: if previous is some(before) { "  Last try: {rating_text(before)}" } else { "" },
      style: faint,
    },
  ])

  cold = "{report.cold_plates().size} of {report.visits.sum(visit => visit.plates)} plates cold"
  trips = report.trips.with_noun("trip", "trips")
  breaks = if report.breaks > 0 { " · {report.breaks.with_noun("break", "breaks")}" } else { "" }
  frame.put(
    1,
    2,
    "{cold} · {report.collisions.size.with_noun("collision", "collisions")} · {trips} to the walk-in{breaks}",
    paint.plain,
  )
}

fn draw_tables(edit frame: Frame, report: Review) {
  for row, label in ["Table", "Stars", "Wait"] { frame.put(1, tables_row + row, label, faint) }
  for number, visit in report.visits {
    column = 8 + 5 * number
    stars = visit.stars()
    stars_style = if stars == 5 {
      paint.good
    } else if stars >= 3 {
      paint.warning
    } else {
      paint.bad
    }

    wait_style = if visit.is_slow() { paint.bad } else { faint }
    frame.put(column, tables_row, "T{number + 1}", faint)
    frame.put(column, tables_row + 1, "{stars}★", stars_style)
    frame.put(column, tables_row + 2, "{visit.wait.ceil_div(night.ticks_per_minute)}m", wait_style)
  }
}

fn draw_list(edit frame: Frame, plates: [ColdPlate], selected: Size) {
  frame.put(1, list_row - 1, "COLD PLATE       SAT     HELD UP BY   BECAUSE", strong)
  frame.put(72, list_row - 1, "{selected + 1}/{plates.size}".pad_start(7), faint)

  first = selected - selected % list_rows
  for offset, plate in plates[first..].first_items(list_rows) {
    cause = plate.causes[0]
    is_selected = first + offset == selected
    name =
      "{if is_selected { ">" } else { " " }}{"T{plate.ticket + 1}".pad_end(4)}{plate.item.title}"
    line = "{name.pad_end(18)}{span_text(plate.sat).pad_end(8)}{cause.item.title.pad_end(13)}{wording.full(cause.holdup, cause.item)}"
    frame.put(0, list_row + offset, line.pad_end(paint.screen_columns), Style {
      reverse: is_selected,
    })
  }
}

fn draw_trace(edit frame: Frame, plate: ColdPlate, report: Review) {
  story = "T{plate.ticket + 1}'s {plate.item.name} was up at {clock_text(plate.ready_at)}, and sat for {span_text(plate.sat)}:"
  frame.put(1, trace_row, story, paint.cold)

  // If the causes don't all fit, the last row adds up the rest.
  shown = if plate.causes.size > trace_rows { trace_rows - 1 } else { plate.causes.size }
  for offset, cause in plate.causes[..shown] {
    other = if cause.item == plate.item { "other " } else { "" }
    why = "{other}{cause.item.name} slipped: {wording.full(cause.holdup, cause.item)}"
    frame.put_row(1, trace_row + 1 + offset, [
      Run { text: "{span_text(cause.ticks).pad_start(6)}  {why}" },
      Run { text: " ({clock_text(cause.from)})", style: faint },
    ])
  }

  if shown < plate.causes.size {
    rest = plate.causes[shown..]
    frame.put(
      1,
      trace_row + trace_rows,
      "{span_text(rest.sum(cause => cause.ticks)).pad_start(6)}  {rest.size} smaller holdups",
      faint,
    )
  }

  frame.put(1, trace_row + trace_rows + 1, advice.for_plate(plate, report), paint.warning)
}
