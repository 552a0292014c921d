// What a player does in the tests: types keys, and reads the screen. A Session runs the view with
// no terminal.
import extra/term_ui as ui
import extra/tui { Frame }
import ./app { App }
import ./view

pub const up = "\x1b[A"
pub const down = "\x1b[B"
pub const right = "\x1b[C"
pub const left = "\x1b[D"
pub const escape = "\x1b"

// Types the keys all at once, and draws the game as they leave it.
pub fn render(edit session: ui.Session, edit state: App, keys: Str) -> Frame {
  session.send_keys(keys)
  session.render((edit provider) => with ui.View = edit provider { view.show(edit state) })
}

// The screen after those keys, or none if the game has quit.
pub fn press_or_quit(edit state: App, keys: Str, size: (Int, Int) = (80, 24)) -> Text? {
  var session = ui.Session.new(size)
  frame = render(edit session, edit state, keys)
  if session.has_quit() { none } else { frame.text() }
}

pub fn press(edit state: App, keys: Str, size: (Int, Int) = (80, 24)) -> Text {
  press_or_quit(edit state, keys, size) else panic("the game has quit")
}

pub fn screen_of(take state: App) -> Text { press(edit state, "") }

// The words, one space apart, without the sides of any panel.
pub fn one_line(screen: Str) -> Text { screen.replace("│", "").words().list().join(" ") }

// The forecast's first heading, such as "5pm".
pub fn hour_shown(screen: Str) -> Text {
  screen.lines()[1].words().first() else panic("there's no forecast")
}

// Presses the keys, and looks for each part in `one_line` of the screen.
pub fn expect_after(edit state: App, keys: Str, parts: [Str]) {
  screen = one_line(press(edit state, keys))
  for part in parts { expect screen.contains(part) }
  expect not screen.contains("…")
}

// The last line below the picture, after those keys.
pub fn hint_after(take state: App, keys: Str) -> Text {
  screen = press(edit state, keys)
  screen.lines()[20..23].last_where(line => not line.is_blank()) else panic("nothing is said")
}
