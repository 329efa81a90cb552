// Reads the parts of a screen's text, so that no test has to know where they're drawn.
import ./crew { Cook }
import ./paint

fn columns_of(line: Str, from: Size, to: Size) -> Text {
  line.pad_end(to).char_list()[from..to].map(char => "{char}").join("").trim()
}

// The rows below the kitchen, which have the crew on the left.
fn lower_rows(screen: Str) -> List<Str> { screen.lines()[paint.lower_row..22] }

pub fn title_on(screen: Str) -> Text { columns_of(screen.lines()[0], 23, paint.screen_columns) }

pub fn keys_on(screen: Str) -> Text { screen.lines()[23].trim() }

// The three rows of one of the kitchen's tiles.
pub fn tile_on(screen: Str, x: Int, y: Int) -> List<Text> {
  screen.lines()[2 + 3 * y..5 + 3 * y].map(line => columns_of(line, 1 + 5 * x, 6 + 5 * x))
}

// What the crew list says of each cook's breaks.
pub fn settings_on(screen: Str) -> List<Text> {
  lower_rows(screen).map(line => columns_of(line, 32, 41))
}

// The tip beside the crew, with its lines joined.
pub fn tip_on(screen: Str) -> Text {
  rows = lower_rows(screen).map(line => columns_of(line, paint.side_column, paint.screen_columns))
  rows.join(" ").trim()
}

// The heading over the orders.
pub fn orders_on(screen: Str) -> Text {
  columns_of(screen.lines()[1], paint.side_column, paint.screen_columns)
}

// A cook's face, temper and activity, on a night when all four are at work.
pub fn crew_row_on(screen: Str, cook: Cook) -> Text {
  columns_of(lower_rows(screen)[Int(cook)], 0, paint.side_column)
}

// The row of the walk-in where a cook is drawn while they're inside it.
pub fn walk_in_row_on(screen: Str, cook: Cook) -> Text {
  columns_of(screen.lines()[3 + Int(cook)], 2, 11)
}

// A row for each table that has plates on the pass.
pub fn pass_on(screen: Str) -> List<Text> {
  rows = [1, 2, 3].flat_map(y => tile_on(screen, 7, y))
  rows[1..].filter(row => not row.is_empty())
}

// The review's rating, and its line of counts.
pub fn summary_on(screen: Str) -> Text {
  "{screen.lines()[1].words().list()[1]} {screen.lines()[2].trim()}"
}

// The words that follow the rating.
pub fn headline_on(screen: Str) -> Text {
  screen.lines()[1].cut_text("  ").1 else panic("the review isn't shown")
}

// Each table's wait, as the review shows it.
pub fn waits_on(screen: Str) -> Text { screen.lines()[6].words().list()[1..].join(" ") }

// What the review says of long waits, after a night with no cold plate.
pub fn slow_tables_on(screen: Str) -> Text { screen.lines()[10].trim() }

// A row of the list of cold plates, with one space between its words. The top one is 0.
pub fn listed_plate_on(screen: Str, row: Size) -> Text {
  screen.lines()[9 + row].words().list().join(" ")
}

// One of the selected plate's holdups, without its dish or the time that it began. The main one
// is 0.
pub fn holdup_on(screen: Str, rank: Size) -> Text {
  line = screen.lines()[17 + rank].trim()
  reason = line.cut_text("slipped: ").1 else panic("there's no such holdup")
  "{line.cut(' ').0} {reason.cut_text(" (").0}"
}

// The advice for the selected plate.
pub fn advice_on(screen: Str) -> Text { screen.lines()[21].trim() }
