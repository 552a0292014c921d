// Types into the built program, PROGRAM, on a terminal of its own, and checks what it draws.
import exec
import net
import settings
import tasks
import extra/tui

const left_arrow = "\x1b[D"

// Plays the program's output on `screen`, which is a terminal emulator, until that shows `text`.
fn wait_for(terminal: net.Conn, edit screen: tui.Pane, text: Str) {
  while not screen.frame(0).text().contains(text) {
    output = tasks.limit_waits(10s, () => terminal.next()) catch _ { none }
    _ = screen.push(output else panic("it didn't show {text}, but {screen.frame(0).text()}"))
  }
}

fn main() {
  program = settings.program("PROGRAM") else panic("PROGRAM isn't set")
  options = exec.Start {
    input: :terminal,
    output: :terminal,
    rows: 24,
    columns: 80,
    input_permit: exec.any_input(),
  }

  :started(child) = exec.start("{program} 2", options) else panic("it didn't start")
  terminal = Exec.stream(child, :input) else panic("it has no terminal")
  var screen = tui.Pane.new(80, 24, 0)
  wait_for(terminal, edit screen, "Gathering Clouds")
  terminal.add("\r".bytes)
  wait_for(terminal, edit screen, "Pantry")
  terminal.add("{left_arrow}s".bytes)
  wait_for(terminal, edit screen, "bare")

  // Shingle that section, drive to the barn, and sit out the rest of the week there.
  terminal.add("nd".bytes)
  wait_for(terminal, edit screen, "The job board")
  wait_for(terminal, edit screen, "6 hours of work")
  terminal.add("5{"w".repeat(80)}d".bytes)
  wait_for(terminal, edit screen, "TOO LATE")
  terminal.add("d{"w".repeat(8)}".bytes)
  wait_for(terminal, edit screen, "Out of time")

  // A slip onto q doesn't lose the bills or the books.
  terminal.add("q".bytes)
  wait_for(terminal, edit screen, "Give up on week 2?")
  terminal.add("n\r".bytes)
  wait_for(terminal, edit screen, "Dairy")
  terminal.add("\r".bytes)
  wait_for(terminal, edit screen, "1 of 4 shingled, 0 ceilings ruined")
  terminal.add("q".bytes)

  // Read to the end, since it can't end while the terminal's buffer is full.
  while tasks.limit_waits(10s, () => terminal.next()) is not none {}
  if not exec.wait_for_end(child) is :exited(0) { panic("it didn't end cleanly") }
}
