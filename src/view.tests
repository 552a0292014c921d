// A Session runs the view with no terminal.

const left = "\x1b[D"

fn press(edit state: App, keys: Str) -> Text {
  var session = ui.Session.new((80, 24))
  session.send_keys(keys)
  frame = session.render((edit provider) => with ui.View = edit provider { show(edit state) })
  frame.text()
}

test "keys pick a section, strip it and shingle it" {
  var state = App(2)
  expect press(edit state, "{left}s").contains("bare")
  expect press(edit state, "n").contains("┬─┴─") and state.week.now == 2
}
