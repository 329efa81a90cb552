// Draws the started orders as timelines, which all end where the chef expects the table's last
// plate.
import extra/tui { Frame, Run, Style }
import ./dish { DishId }
import ./night { clock_text, span_text }
import ./paint { side_column }
import ./review
import ./service { Service }
import ./ticket { Ticket }
import ./wording

const first_row = 2
const rows = 15
const bar_columns = 16
const ticks_per_column = 5

pub fn draw(edit frame: Frame, dinner: Service) {
  rail = dinner.rail
  queued = rail.tickets.count(order => order.status == :queued)
  frame.put_row(side_column, first_row - 1, [
    Run { text: "ORDERS {rail.open_count()}/{rail.limit} started", style: paint.strong },
    Run { text: if queued > 0 { ", {queued} waiting" } else { "" }, style: paint.warning },
  ])

  // Every started order gets its heading, and the older ones get their dishes too if they fit.
  var row = first_row, spare_rows = rows - rail.open_count()
  for number, order in rail.tickets {
    if not order.is_open() { continue }

    frame.put_row(side_column, row, heading(dinner, number))
    row += 1
    if order.dishes.size > spare_rows { continue }

    spare_rows -= order.dishes.size
    for index in 0..order.dishes.size {
      frame.put_row(side_column, row, dish_row(dinner, DishId { ticket: number, dish: index }))
      row += 1
    }
  }
}

fn heading(dinner: Service, number: Size) -> List<Run> {
  order = dinner.rail.tickets[number]
  slip = dinner.slips.last_where(slip => slip.id.ticket == number and slip.at == dinner.now)
  trouble = if slip is some(latest) {
    wording.brief(latest.holdup, dinner.rail.dish(latest.id).item)
  } else {
    ""
  }

  [
    Run { text: " T{number + 1} ", style: Style { reverse: true, bold: true } },
    Run { text: " due {clock_text(order.due)} " },
    Run { text: trouble, style: paint.bad },
  ]
}

fn dish_row(dinner: Service, id: DishId) -> List<Run> {
  order = dinner.rail.tickets[id.ticket]
  food = order.dishes[id.dish]
  ready_at = expected_at(order, id.dish, dinner.now)
  (status, style) = match food.stage() {
    :unstarted if food.start > dinner.now =>
      ("in {span_text(food.start - dinner.now)}", paint.faint)
    :unstarted => ("fire!", paint.warning)
    :ready if review.is_cold(dinner.now - ready_at) => ("COLD", paint.cold)
    :ready => ("hot", paint.good)
    else => (Text(food.stage().name), paint.hot)
  }

  var runs: List<Run> = [Run { text: " {food.item.title.pad_end(10)}" }]
  for column in 0..bar_columns {
    time = order.due - (bar_columns - column) * ticks_per_column + ticks_per_column / 2
    runs.push(
      if time < food.start {
        Run { text: " " }
      } else if time >= ready_at {
        Run { text: "·", style: paint.cold }
      } else if time < dinner.now {
        Run { text: "■", style }
      } else {
        Run { text: "─", style }
      }
    )
  }

  runs.push(Run { text: "│", style: paint.faint })
  runs.push(Run { text: status, style })
  runs
}

// When a dish reached the pass, or will if nothing else holds it up.
fn expected_at(order: Ticket, index: Size, now: Int) -> Int {
  if order.plates.first_where(plate => plate.dish == index) is some(plate) { return plate.at }
  max(now, order.dishes[index].start) + order.dishes[index].left()
}
