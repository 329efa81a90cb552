// The colors and drawing helpers that all the screens share.
import extra/tui { Color, Frame, Run, Style }
import ./crew { Cook }

// Every screen is drawn at this size, and centered in a larger terminal.
pub const screen_columns = 80
pub const screen_rows = 24

// The panel beside the kitchen starts at this column, and the one below it at this row.
pub const side_column = 44
pub const lower_row = 18

pub const plain = Style {}
pub const strong = Style { bold: true }
pub const faint = Style { color: :numbered(244) }
pub const good = Style { color: :numbered(114) }
pub const warning = Style { color: :numbered(221) }
pub const hot = Style { color: :numbered(209) }
pub const bad = Style { color: :numbered(203), bold: true }
pub const cold = Style { color: :numbered(117), bold: true }

pub table cook_color(cook: Cook) -> Color {
  :ada  => :numbered(213)
  :bo   => :numbered(120)
  :cruz => :numbered(228)
  :dot  => :numbered(153)
}

pub fn cook_style(cook: Cook) -> Style { Style { color: cook_color(cook), bold: true } }

pub fn centered(text: Str, width: Size) -> Text {
  text.pad_start((width + text.char_count()) / 2).pad_end(width)
}

pub fn title_bar(edit frame: Frame, status: Str) {
  style = Style { color: :numbered(231), background: :numbered(88), bold: true }
  title = " EVERYTHING HOT AT ONCE"
  frame.put(0, 0, title + "{status} ".pad_start(screen_columns - title.size), style)
}

// Each pair is a key and what it does.
pub fn key_bar(edit frame: Frame, keys: [(Str, Str)]) {
  var runs = List<Run>()
  for (key, action) in keys {
    runs.push(Run { text: "{if runs.is_empty() { " " } else { "  " }}{key}", style: strong })
    runs.push(Run { text: " {action}", style: faint })
  }

  frame.put_row(0, screen_rows - 1, runs)
}

// Wraps `text` to `width` columns, and returns the row below it.
pub fn paragraph(
  edit frame: Frame,
  column: Int,
  row: Int,
  width: Size,
  text: Str,
  style: Style,
) -> Int {
  lines = tui.wrap([Run { text, style }], width)
  for offset, line in lines { frame.put_row(column, row + offset, line) }
  row + lines.size
}
