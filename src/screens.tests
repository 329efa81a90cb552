// Reads the parts of a screen's text, so that no test has to know where they're drawn.
import ./paint

// The three rows of a tile on the plan.
pub fn tile_on(screen: Str, x: Int, y: Int) -> List<Text> {
  screen.lines()[2 + 3 * y..5 + 3 * y]
    .map(line => Text(line.char_list()[1 + 5 * x..6 + 5 * x].map(char => "{char}").join("").trim()))
}

// What the crew list says of each cook's breaks.
pub fn settings_on(screen: Str) -> List<Text> {
  screen.lines()[paint.lower_row..22].map(line => Text(line[32..41]))
}

// The tip beside the crew, with its lines joined.
pub fn tip_on(screen: Str) -> Text {
  rows = screen.lines()[paint.lower_row..22].map(line => line.char_list())
  rows
    .filter(row => row.size > paint.side_column)
    .map(row => row[paint.side_column..].map(char => "{char}").join(""))
    .join(" ")
}

// The heading over the orders.
pub fn orders_on(screen: Str) -> Text {
  (_, rest) = screen.lines()[1].cut_text("ORDERS")
  "ORDERS{(rest else panic("service isn't shown")).trim_end()}"
}

// The review's rating, and its line of counts.
pub fn summary_on(screen: Str) -> Text {
  "{screen.lines()[1].words().list()[1]} {screen.lines()[2].trim()}"
}

// Each table's wait, as the review shows it.
pub fn waits_on(screen: Str) -> Text { screen.lines()[6].words().list()[1..].join(" ") }

// One of the selected plate's holdups, without its dish or the time that it began. The main one
// is 0.
pub fn holdup_on(screen: Str, rank: Size) -> Text {
  line = screen.lines()[17 + rank].trim()
  reason = line.cut_text("slipped: ").1 else panic("there's no such holdup")
  "{line.cut(' ').0} {reason.cut_text(" (").0}"
}
