// The rules of the game, on one screen.
import extra/tui { Frame }
import ./night { ticks_per_minute }
import ./paint
import ./review
import ./service
import ./worker

const heading_columns = 12

pub fn draw(edit frame: Frame) {
  sections: List<(Text, Text)> = [
    (
      "The goal",
      "A table is served once all of its dishes are up. A plate that waits for over {review.stays_hot / ticks_per_minute} minutes goes cold, and costs two stars. A table that waits for over {review.patience / ticks_per_minute} minutes takes stars off too.",
    ),
    (
      "The chef",
      "Starts each table's slowest dish first, and times the others to finish with it. When it slips, the unstarted dishes are held back, but what's already on a stove can't be.",
    ),
    (
      "A dish",
      "A cook fetches it from the shelf and preps it in one of a stove's two pans. It cooks by itself, and then needs a cook to plate it and carry it to the pass. Cooks start the oldest table's dishes first.",
    ),
    (
      "Tempers",
      "Collisions, sharing a tile and heat over {worker.bearable_heat}° raise them. A cook who boils over goes to the walk-in, and does no work until calm.",
    ),
    (
      "Downtime",
      "Idle cooks wait at their spot: their first stove, until you move it. One at a time, they take a break in the walk-in if their temper has reached your setting and no dish needs them within {service.break_notice / ticks_per_minute} minutes.",
    ),
    (
      "You",
      "Place stations, assign cooks, set their spots and breaks, and limit the orders started at once. During service, [ and ] lower and raise that limit, never below the orders started. Then read the review.",
    ),
  ]

  var row = 1
  for (heading, text) in sections {
    frame.put(1, row, heading, paint.warning)
    width = paint.screen_columns - heading_columns - 1
    row = paint.paragraph(edit frame, heading_columns, row, width, text, paint.plain) + 1
  }

  paint.key_bar(edit frame, [("Esc", "back"), ("q", "quit")])
}
