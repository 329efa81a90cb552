// The screen on which the player watches service.
import extra/tui { Frame, Run, Style }
import ./commentary { Tone }
import ./floor_view
import ./night { clock_text }
import ./paint
import ./rail_view
import ./service { Service }
import ./worker { Worker, boiling_point }

const temper_bar_columns = 10
const remark_rows = 4

pub fn draw(edit frame: Frame, dinner: Service) {
  floor_view.draw(edit frame, dinner)
  rail_view.draw(edit frame, dinner)
  draw_remarks(edit frame, dinner)
  for row, person in dinner.workers {
    frame.put_row(1, paint.lower_row + row, crew_row(dinner, person))
  }

  paint.key_bar(edit frame, [
    ("Space", "pause"),
    ("+-", "speed"),
    ("[]", "limit"),
    ("s", "skip to end"),
    ("Esc", "reorganize"),
    ("?", "help"),
    ("q", "quit"),
  ])
}

table tone_style(tone: Tone) -> Style {
  :routine => paint.plain
  :good    => paint.good
  :warning => paint.warning
  :bad     => paint.bad
  :cold    => paint.cold
}

// A blank row keeps these apart from the orders above them.
fn draw_remarks(edit frame: Frame, dinner: Service) {
  for row, remark in commentary.remarks(dinner).last_items(remark_rows) {
    frame.put_row(paint.side_column, paint.lower_row + row, [
      Run { text: "{clock_text(remark.at)} ", style: paint.faint },
      Run { text: remark.text, style: tone_style(remark.tone) },
    ])
  }
}

fn crew_row(dinner: Service, person: Worker) -> List<Run> {
  filled = min(person.temper(), boiling_point) * temper_bar_columns / boiling_point
  mood = match person.task {
    :to_walk_in(:on_break) | :in_walk_in(_) => paint.cold
    :idle | :dish(_) | :to_walk_in(:boiled_over) => match filled {
      0..=4 => paint.good
      5..=7 => paint.warning
      else => paint.bad
    }
  }

  [
    Run {
      text: "{person.cook.title.pad_end(5)}{floor_view.face(person)} ",
      style: paint.cook_style(person.cook),
    },
    Run { text: "■".repeat(filled), style: mood },
    Run { text: "·".repeat(temper_bar_columns - filled), style: paint.faint },
    Run {
      text: " {activity(dinner, person)}",
      style: if person.is_cooling_off() { mood } else { paint.plain },
    },
  ]
}

fn activity(dinner: Service, person: Worker) -> Text {
  match person.task {
    :idle => "waiting"
    :to_walk_in(:boiled_over) => "storming off"
    :in_walk_in(:boiled_over) => "cooling off"
    :to_walk_in(:on_break) | :in_walk_in(:on_break) => "on a break"
    :dish(id) => {
      food = dinner.rail.dish(id)
      verb = match food.stage() {
        :unstarted | :hauling => "fetching"
        :prepping | :cooking => "prepping"
        :plating => "plating"
        :carrying | :ready => "carrying"
      }

      "{verb} {food.item.name}"
    }
  }
}
