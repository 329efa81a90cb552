// Types into the built program, PROGRAM, on a terminal of its own, and checks what it draws.
import exec
import net
import settings
import tasks
import extra/tui

// Plays the program's output on `screen`, which is a terminal emulator, until that shows `text`.
fn wait_for(terminal: net.Conn, edit screen: tui.Pane, text: Str) {
  while not screen.frame(0).text().contains(text) {
    output = tasks.limit_waits(10s, () => terminal.next()) catch _ { none }
    _ = screen.push(output else panic("it didn't show {text}, but {screen.frame(0).text()}"))
  }
}

fn main() {
  program = settings.program("PROGRAM") else panic("PROGRAM isn't set")
  options = exec.Start {
    input: :terminal,
    output: :terminal,
    rows: 24,
    columns: 80,
    input_permit: exec.any_input(),
  }

  :started(child) = exec.start(program, options) else panic("it didn't start")
  terminal = Exec.stream(child, :input) else panic("it has no terminal")
  var screen = tui.Pane.new(80, 24, 0)
  wait_for(terminal, edit screen, "- 5 +")
  terminal.add("+".bytes)
  wait_for(terminal, edit screen, "- 6 +")

  // The first minute has to pass on the real clock.
  terminal.add("\r".bytes)
  wait_for(terminal, edit screen, "Tuesday 6:01")
  terminal.add("]]".bytes)
  wait_for(terminal, edit screen, "/8 started")
  terminal.add("[".bytes)
  wait_for(terminal, edit screen, "/7 started")
  terminal.add("s".bytes)
  wait_for(terminal, edit screen, "Tuesday's review")

  // This is about the longest that a night gets: Saturday, one order at a time, and only Ada at
  // work. She waits across the room, and takes every break that she can.
  terminal.add("n\rsn\rsn\rsn-----2ab3ad4ac5acA\x1b[Btttt".bytes)
  wait_for(terminal, edit screen, "Saturday · 14 tables")
  wait_for(terminal, edit screen, "break 20%")
  terminal.add("\rs".bytes)
  wait_for(terminal, edit screen, "Saturday's review")

  // Try it again, with the limit raised as far as it goes.
  terminal.add("r\r]]]]]]]]]]".bytes)
  wait_for(terminal, edit screen, "/10 started")
  terminal.add("s".bytes)
  wait_for(terminal, edit screen, "Last try")
  terminal.add("q".bytes)

  // Read to the end, since it can't end while the terminal's buffer is full.
  while tasks.limit_waits(10s, () => terminal.next()) is not none {}
  if not exec.wait_for_end(child) is :exited(0) { panic("it didn't end cleanly") }
}
