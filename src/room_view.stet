// Draws the kitchen from above, with five columns and three rows for each tile.
import extra/tui { Color, Frame, Run, Style }
import ./floor { Direction, Fixture, Layout, Tile }
import ./paint { centered }
import ./station { Station }

pub const tile_columns = 5
const tile_rows = 3

pub const frost = Style { color: :numbered(195), background: :numbered(24) }
pub const counter = Style { color: :numbered(230), background: :numbered(94) }
const steel = Style { color: :numbered(250), background: :numbered(239) }

// Writes on one of a tile's three rows. The title bar and the wall come before the first tile.
pub fn put_row(edit frame: Frame, tile: Tile, row: Int, runs: [Run]) {
  frame.put_row(1 + tile.x * tile_columns, 2 + tile.y * tile_rows + row, runs)
}

pub fn put(edit frame: Frame, tile: Tile, row: Int, text: Str, style: Style) {
  put_row(edit frame, tile, row, [Run { text, style }])
}

pub fn fill(edit frame: Frame, tile: Tile, lines: [Str], style: Style) {
  for row, line in lines {
    put(edit frame, tile, row, centered(line, tile_columns), style)
  }
}

// The floor is checkered, and glows where it's hot.
pub fn floor_color(tile: Tile, heat: Int) -> Color {
  shade = if (tile.x + tile.y) % 2 == 0 { 26 } else { 36 }
  glow = min(heat, 18)
  :rgb(u8(shade + glow * 7), u8(shade + glow), u8(shade))
}

// Stations alternate between two shades, so that neighbors stand apart.
pub fn station_style(tile: Tile, is_lit: Bool) -> Style {
  shades: [u8; 2] = if is_lit { [166, 130] } else { [242, 239] }
  Style { color: :numbered(231), background: :numbered(shades[(tile.x + tile.y) % 2]), bold: true }
}

pub table arrow(direction: Direction) -> Str {
  :up    => "▲"
  :right => "►"
  :down  => "▼"
  :left  => "◄"
}

table fixture_art(fixture: Fixture) -> ([Str; 3], Style) {
  :walk_in         => (["", "", ""], frost)
  :pass            => (["", "", ""], counter)
  :sink            => (["┌─┬─┐", "│~~~│", "└───┘"], steel)
  :pillar or :wall => (["▒▒▒▒▒", "▒▒▒▒▒", "▒▒▒▒▒"], steel)
}

// Draws the walls, the fixtures and the floor, but not the stations.
pub fn draw_room(edit frame: Frame, layout: Layout, lit: [Station]) {
  width = floor.columns * tile_columns
  height = floor.rows * tile_rows
  frame.put(0, 1, "╔{"═".repeat(width)}╗", paint.faint)
  for row in 0..height { frame.put(0, 2 + row, "║{" ".repeat(width)}║", paint.faint) }
  frame.put(0, 2 + height, "╚{"═".repeat(width)}╝", paint.faint)

  for tile in floor.tiles {
    if tile.fixture() is some(fixture) {
      (lines, style) = fixture_art(fixture)
      fill(edit frame, tile, lines, style)
    } else {
      background = floor_color(tile, layout.heat(tile, lit))
      fill(edit frame, tile, ["", "", ""], Style { background })
    }
  }

  put(edit frame, Tile { x: 0, y: 0 }, 0, "* WALK-IN ", frost)
  put(edit frame, Tile { x: 0, y: 1 }, 2, "▄▄▄▄▄▌   ▐", frost)
  put(edit frame, Tile { x: 7, y: 1 }, 0, "PASS", counter)
}
