// A Session runs the view with no terminal.

const up = "\x1b[A"
const down = "\x1b[B"
const right = "\x1b[C"

type Player { app: App, session: ui.Session }

fn Player.new() -> Player { Player { app: App.new(), session: ui.Session.new((80, 24)) } }

fn Player.screen(edit self) -> Text {
  frame = @session.render((edit provider) => with ui.View = edit provider { show(edit @app) })
  frame.text()
}

// Returns the text on the screen after these keys are typed.
fn Player.press(edit self, keys: Str) -> Text {
  @session.send_keys(keys)
  @screen()
}

test "keys pick, move and turn a station" {
  var player = Player.new()
  _ = player.press("4{down}{right}r")
  expect player.app.setup.layout.placement(:fryer)
    == floor.Placement { tile: floor.Tile { x: 5, y: 1 }, facing: :left }
  expect player.press("\t").contains(">5 Pots")
  expect player.press("\t\t").contains(">1 Grill")
}

test "a cook's initial assigns them to the picked station, or takes them off it" {
  var player = Player.new()
  expect player.press("a").contains("nobody is assigned to the grill")
  expect not player.press("bd").contains("can't open")
  expect player.app.setup.cooks_at(:grill) == [:bo, :dot]
}

test "the screen says which station is walled in" {
  var player = Player.new()
  expect player.press("6{up}{up}{up}").contains("to the front of the oven")
}

test "+ and - change the limit" {
  var player = Player.new()
  expect player.press("+=").contains("- 7 +")
  expect player.press("---").contains("- 4 +")
}

test "a terminal that's too small gets a message, and q still quits" {
  var player = Player.new()
  player.session.resize((79, 24))
  expect player.screen().contains("needs 80 columns")
  _ = player.press("q")
  expect player.session.has_quit()
}
