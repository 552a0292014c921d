// A Session runs the view with no terminal.

const left = "\x1b[D"

fn press(edit state: App, keys: Str) -> Text {
  var session = ui.Session.new((80, 24))
  session.send_keys(keys)
  frame = session.render((edit provider) => with ui.View = edit provider { show(edit state) })
  frame.text()
}

test "keys pick a section, strip it and shingle it" {
  var state = App(2)
  expect press(edit state, "{left}s").contains("bare")
  expect press(edit state, "n").contains("┬─┴─") and state.week.now == 2
}

test "the first screen has the job, the forecast and the keys" {
  var state = App(2)
  screen = press(edit state, "")
  for part in ["Monday, 84 hours left", "Job 1/4", "7am", "pot of tea", "chance of rot", "quit"] {
    expect screen.contains(part)
  }
}

test "rot is found, ordered for, waited on and mended" {
  var state = App(1)
  expect press(edit state, "{left}s").contains("Press o to order lumber for $80.")
  expect press(edit state, "n").contains("Nails won't hold in rot.")
  expect press(edit state, "o").contains("The yard will have it here by noon.")

  // Another section comes up while this one waits, and this one comes back with its lumber.
  expect press(edit state, "tww{left}m").contains("Its lumber hasn't come yet.")
  expect press(edit state, "wm").contains("Ready to shingle")
}

test "dusk brings a warning, and night stops the work" {
  var state = App(1)
  expect press(edit state, "s" + "w".repeat(10)).contains("Last hour of light, with 1 section open")
  expect press(edit state, "wt").contains("It's too dark to work.")
}

test "a roof left open all week ruins a ceiling, which is announced once and billed" {
  var state = App(1), screens: List<Text> = [press(edit state, "s")]
  while not state.is_showing_bill { screens.push(press(edit state, "w")) }
  expect screens.count(screen => screen.contains("Down comes the parlor ceiling.")) == 1
  expect press(edit state, "").contains("Your pay         -$400")
}
