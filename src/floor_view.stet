// Draws the kitchen during service: the pans, the cooks, the walk-in and the plates on the pass.
import extra/tui { Frame, Style }
import ./dish { Dish, DishId }
import ./floor { Tile }
import ./paint { centered }
import ./review
import ./room_view { tile_columns }
import ./service { Service }
import ./station { Station, stoves }
import ./worker { Worker, boiling_point }

pub fn draw(edit frame: Frame, dinner: Service) {
  lit = dinner.lit_stoves()
  room_view.draw_room(edit frame, dinner.setup.layout, lit)
  for station in Station.all { draw_station(edit frame, dinner, station, lit.has(station)) }
  for tile in floor.tiles { draw_cooks(edit frame, dinner, tile, lit) }
  draw_walk_in(edit frame, dinner)
  draw_pass(edit frame, dinner)
}

fn draw_station(edit frame: Frame, dinner: Service, station: Station, is_lit: Bool) {
  var lines: List<Text> = [station.title]
  if stoves.has(station) {
    lines.append(dinner.pans(station).map(id => pan_text(dinner, id)))
    lines.grow_to(3, "( )")
  } else {
    lines.append(["o%8&o", "&8o%8"])
  }

  tile = dinner.setup.layout.placement(station).tile
  room_view.fill(edit frame, tile, lines, room_view.station_style(tile, is_lit))
}

fn pan_text(dinner: Service, id: DishId) -> Text {
  mark = match dinner.rail.dish(id).stage() {
    :cooking => if (dinner.now + id.ticket) % 2 == 0 { "≈" } else { "~" }
    :plating => "!"
    else => "·"
  }

  "({id.ticket + 1}{mark})"
}

pub fn face(person: Worker) -> Str {
  match person.task {
    :to_walk_in(:boiled_over) => ">#<"
    :in_walk_in(:boiled_over) => if person.temper() > boiling_point / 2 { ">_<" } else { "-_-" }
    _ if person.blocked_by is not none => "O_O"
    :to_walk_in(:on_break) | :in_walk_in(:on_break) => "-_-"
    :idle | :dish(_) => match person.temper() * 4 / boiling_point {
      0 => "^_^"
      1 => "o_o"
      2 => "ò_ó"
      else => ">_<"
    }
  }
}

fn hat(dinner: Service, person: Worker) -> Str {
  if person.blocked_by is not none { return "BUMP!" }
  if person.task == :to_walk_in(:boiled_over) {
    return if dinner.now % 2 == 0 { "#@%!" } else { "%!#@" }
  }

  "▟█▙"
}

fn draw_cooks(edit frame: Frame, dinner: Service, tile: Tile, lit: [Station]) {
  present = dinner.workers_at(tile).map(index => dinner.workers[index])
  background = room_view.floor_color(tile, dinner.setup.layout.heat(tile, lit))
  if present is [person] {
    style = Style { ..paint.cook_style(person.cook), background }
    name = centered(person.cook.title, tile_columns)
    hand = if person.task is :dish(id) { held_mark(dinner.rail.dish(id)) } else { " " }
    room_view.fill(edit frame, tile, [hat(dinner, person), " {face(person)}{hand}", name], style)
    return
  }

  // Cooks who share a tile get a row each, and a fourth is hidden in the crush.
  for row, person in present.first_items(3) {
    style = Style { ..paint.cook_style(person.cook), background }
    room_view.put(edit frame, tile, row, "{person.cook.title[..1]}{face(person)}!", style)
  }
}

fn held_mark(food: Dish) -> Str {
  match food.stage() {
    :hauling => "%"
    :carrying => "●"
    else => " "
  }
}

fn draw_walk_in(edit frame: Frame, dinner: Service) {
  for person in dinner.workers.filter(other => other.task is :in_walk_in(_)) {
    flake = if (dinner.now / 2 + Int(person.cook)) % 2 == 0 { "*" } else { " " }
    style = Style { ..room_view.frost, color: paint.cook_color(person.cook), bold: true }
    room_view.put(
      edit frame,
      Tile { x: 0, y: 0 },
      1 + Int(person.cook),
      "{flake}{person.cook.title.pad_end(5)}{face(person)}",
      style,
    )
  }
}

// Each table that has food waiting gets a row, with a mark for each plate.
fn draw_pass(edit frame: Frame, dinner: Service) {
  var row = 1
  for number, order in dinner.rail.tickets {
    if not order.is_open() or order.plates.is_empty() or row == 3 * floor.tiles_beside_pass.size {
      continue
    }

    has_gone_cold = review.is_cold(dinner.now - order.plates[0].at)
    marks = order.plates.map(plate => if review.is_cold(dinner.now - plate.at) { "*" } else { "●" })
    style = if has_gone_cold { room_view.frost } else { room_view.counter }
    room_view.put(
      edit frame,
      Tile { x: 7, y: 1 },
      row,
      "{"{number + 1}".pad_end(2)}{marks.join("").pad_end(3)}",
      style,
    )
    row += 1
  }
}
