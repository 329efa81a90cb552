// The screen on which the player organizes the kitchen.
import extra/tui { Color, Frame, Run, Style }
import ./advice
import ./app { Pick }
import ./crew { Cook }
import ./paint { side_column }
import ./review { Review }
import ./room_view
import ./setup { Problem, Setup }
import ./station { Station, stoves }
import ./floor { Tile }

const covered_color: Color = :numbered(124)

pub fn draw(edit frame: Frame, setup: Setup, selected: Pick, last_try: Review?) {
  draw_plan(edit frame, setup, selected)
  draw_waiting_spots(edit frame, setup, selected)
  if last_try is some(report) { draw_collisions(edit frame, setup, report) }
  draw_notes(edit frame, last_try)
  draw_roster(edit frame, setup, selected)
  draw_crew(edit frame, setup, selected)

  if setup.problem() is some(problem) {
    frame.put(1, 22, "You can't open yet: {describe(problem)}", paint.bad)
  }

  keys: List<(Str, Str)> = match selected {
    :station(_) => [("1-6", "pick"), ("←↑↓→", "move"), ("r", "turn"), ("a-d", "assign")]
    :cook(_) => [("1-6", "pick"), ("←↑↓→", "spot"), ("r", "reset"), ("t", "breaks")]
  }

  paint.key_bar(
    edit frame,
    keys + [("+-", "limit"), ("Enter", "open"), ("?", "help"), ("q", "quit")],
  )
}

fn describe(problem: Problem) -> Text {
  match problem {
    :unreachable(station) => "there's no way from the walk-in to the front of the {station.name}."
    :pass_cut_off => "there's no way through to the pass."
    :unstaffed(stove) => "nobody is assigned to the {stove.name}."
    :spot_cut_off(cook) => "there's no way from the walk-in to {cook.title}'s waiting spot."
  }
}

// The plan shows the heat as it would be with every stove lit.
fn draw_plan(edit frame: Frame, setup: Setup, selected: Pick) {
  room_view.draw_room(edit frame, setup.layout, stoves)
  for tile in floor.tiles.filter(tile => setup.layout.is_floor(tile)) {
    heat = setup.layout.heat(tile, stoves)
    is_front = Station.all.any(station => setup.layout.front(station) == tile)
    style = Style {
      color: :numbered(if is_front { 231 } else { 244 }),
      background: room_view.floor_color(tile, heat),
    }

    label = if is_front { "[{heat}°]" } else if heat > 0 { "{heat}°" } else { "" }
    room_view.fill(edit frame, tile, ["", label], style)
  }

  for index, station in Station.all {
    placement = setup.layout.placement(station)
    initials = setup.cooks_at(station).map(cook => cook.title[..1]).join("")
    lines = [station.title, "{index + 1} {room_view.arrow(placement.facing)}", initials]
    style = Style {
      ..room_view.station_style(placement.tile, false),
      reverse: selected == :station(station),
    }

    room_view.fill(edit frame, placement.tile, lines, style)
  }
}

// A spot is marked above its tile's heat, or below the name of whatever covers it.
fn draw_waiting_spots(edit frame: Frame, setup: Setup, selected: Pick) {
  for tile in floor.tiles {
    cooks = Cook.all.filter(cook => marked_tile(setup, cook) == tile)
    if cooks.is_empty() { continue }

    (row, background) = if setup.layout.is_floor(tile) {
      (0, room_view.floor_color(tile, setup.layout.heat(tile, stoves)))
    } else {
      (2, covered_color)
    }

    var runs: List<Run> = [Run { text: "@", style: Style { color: :numbered(231), background } }]
    for cook in cooks {
      runs.push(Run {
        text: if cooks.size == 1 { cook.title } else { cook.title[..1] },
        style: Style { ..paint.cook_style(cook), background, reverse: selected == :cook(cook) },
      })
    }

    room_view.put_row(edit frame, tile, row, runs)
  }
}

// A stove that's boxed in may face a wall. A spot that follows it there is marked on the stove.
fn marked_tile(setup: Setup, cook: Cook) -> Tile? {
  spot = try setup.waiting_spot(cook)
  Tile { x: spot.x.clamp(0, floor.columns - 1), y: spot.y.clamp(0, floor.rows - 1) }
}

fn draw_collisions(edit frame: Frame, setup: Setup, report: Review) {
  for tile in floor.tiles.filter(
    tile => setup.layout.is_floor(tile) and report.collisions.has(tile)
  ) {
    background = room_view.floor_color(tile, setup.layout.heat(tile, stoves))
    count = report.collisions.count(place => place == tile)
    room_view.put(edit frame, tile, 2, paint.centered("×{count}", room_view.tile_columns), Style {
      ..paint.warning,
      background,
    })
  }
}

fn draw_notes(edit frame: Frame, last_try: Review?) {
  frame.put(side_column, 13, " 5°   heat, with every stove lit", paint.faint)
  frame.put(side_column, 14, "[5°]  where a station's cook stands", paint.faint)
  frame.put(side_column, 15, " @Bo  waiting spot (pick with A-D)", paint.faint)
  if last_try is not none {
    frame.put(side_column, 16, " ×5   collisions on your last try", paint.faint)
  }

  width = paint.screen_columns - side_column - 1
  _ = paint.paragraph(
    edit frame,
    side_column,
    paint.lower_row,
    width,
    suggestion(last_try),
    paint.warning,
  )
}

fn suggestion(last_try: Review?) -> Text {
  report = last_try
    else return "Get each table's plates up together, so that none goes cold. Press Enter to see how this kitchen copes, or ? for the rules."
  tip = advice.for_retry(report) else return "Nothing went cold on your last try."
  "From the review: {tip}"
}

fn draw_roster(edit frame: Frame, setup: Setup, selected: Pick) {
  frame.put(side_column, 2, "WHO COOKS", paint.strong)
  for cook in Cook.all {
    frame.put(cook_column(cook), 2, paint.centered(cook.title, 5), paint.cook_style(cook))
  }

  for index, station in Station.all {
    row = 3 + index
    marker = if selected == :station(station) { ">" } else { " " }
    frame.put(side_column, row, "{marker}{index + 1} {station.title.pad_end(6)}", Style {
      reverse: selected == :station(station),
    })

    if not stoves.has(station) {
      frame.put(cook_column(:ada) + 1, row, "everyone fetches here", paint.faint)
      continue
    }

    for cook in Cook.all {
      skill = if cook.knows(station) { "*" } else { " " }
      (box, style) = if setup.covers(cook, station) {
        ("[x]", paint.cook_style(cook))
      } else {
        ("[ ]", paint.faint)
      }

      frame.put(cook_column(cook) + 1, row, box + skill, style)
    }
  }

  frame.put(side_column, 9, "* knows it, so works twice as fast", paint.faint)
  frame.put_row(side_column, 11, [
    Run { text: "ORDERS AT ONCE  ", style: paint.strong },
    Run { text: "- {setup.limit} +", style: paint.warning },
  ])
}

fn cook_column(cook: Cook) -> Int { side_column + 11 + 6 * Int(cook) }

fn draw_crew(edit frame: Frame, setup: Setup, selected: Pick) {
  for index, cook in Cook.all {
    is_picked = selected == :cook(cook)
    breaks = match setup.break_setting(cook).percent {
      some(percent) => Run { text: "break {percent}%", style: paint.warning }
      none => Run { text: "no breaks" }
    }

    frame.put_row(0, paint.lower_row + index, [
      Run {
        text: "{if is_picked { ">" } else { " " }}{cook.title[..1]} ",
        style: Style { ..paint.strong, reverse: is_picked },
      },
      Run {
        text: cook.title.pad_end(4),
        style: Style { ..paint.cook_style(cook), reverse: is_picked },
      },
      Run { text: " {cook.skills[0].name}, {cook.skills[1].name}".pad_end(13) },
      Run { text: cook.quirk.pad_end(12), style: paint.faint },
      breaks,
    ])
  }
}
