// Lumber is quoted just when it can be ordered, and comes at that price and that hour.
import ./app { App }
import ./calendar
import ./clock
import ./crews { idle_until, states_of_each_week, states_of_neglect }
import ./player { down, hint_after, hour_shown, press, screen_of }

// Presses o, and compares what happens with what the screen had offered. True if lumber was bought.
pub fn try_quote(state: App) -> Bool {
  before = state.week.job() else return false
  screen = screen_of(state)
  var ordered = copy state
  answer = press(edit ordered, "o")
  after = ordered.week.job() else panic("an order takes no time")
  expect not answer.contains("Press o")
  if after == before {
    expect not screen.contains("Press o")
    return false
  }

  at = before.roof.sections.find_where(section => section.needs_lumber())
    else panic("there's no rot")
  var due = state.week.now
  while after.roof.refusal(:mend, at, due) is not none { due += 1 }
  expect answer.contains("The yard will have it here by {calendar.hour_name(due)}.")

  price = before.bill().total() - after.bill().total()
  hour: Text = if clock.is_night(due) { "night (7pm)" } else { calendar.hour_name(due) }
  if state.notice is none {
    expect screen.contains("Press o to order lumber for ${price}, by {hour}.")
    expect screen.contains("Press w to wait for morning.") == clock.is_night(state.week.now)
  }

  true
}

test "an order costs what was quoted, and its lumber can be used from the hour that was promised" {
  expect states_of_each_week().count(state => try_quote(state)) > 0
}

test "on any house, at any hour, there's a true quote just when an order would be accepted" {
  set_time_limit(120s)
  var hours = Set<Int>()
  for state in states_of_neglect(each(0..5)) {
    if try_quote(state) { _ = hours.add(clock.hour_of(state.week.now)) }
  }

  expect hours.size == clock.turns_per_day
}

test "a refusal covers the quote until an arrow is pressed, even one that picks nothing new" {
  var state = App(25)
  quoted = press(edit state, "s")
  expect quoted.contains("$80, by noon") and quoted.contains("83 hours left")
  selected = state.selected

  refused = press(edit state, "n")
  expect refused.contains("Nails won't hold in rot") and not refused.contains("$80, by noon")
  expect press(edit state, down) == quoted and state.selected == selected
}

test "at 6pm, lumber is quoted for the morning along with the report and the warning" {
  var state = App(25)
  screen = press(edit state, "{"w".repeat(10)}s")
  for part in ["rot! Rain! 4 units leak in.", "1 section open", "tonight: 30%", "$80, by 7am"] {
    expect screen.contains(part)
  }

  expect not press(edit state, "o").contains("Press o")
}

test "at night, lumber is quoted for the morning, which is four hours sooner than if I wait" {
  var state = App(25)
  screen = press(edit state, "{"w".repeat(10)}st")
  expect screen.contains("Press w to wait for morning.") and screen.contains("$80, by 7am")
  expect hint_after(state, "w").contains("$80, by 11am")

  mended = press(edit state, "owm")
  expect mended.contains("Dad fits new boards.") and mended.contains("Tuesday")
  expect hour_shown(mended) == "8am"
}

test "lumber that's ordered at 1pm on Sunday can still be fitted and shingled over" {
  var state = App(25)
  expect press(edit state, "{"w".repeat(83)}s").contains("$80, by 5pm")
  expect press(edit state, "owwwwmn").contains("Shingled 1/4")
}

test "from 2pm on Sunday, lumber is neither offered nor sold" {
  var state = App(25)
  for keys in ["{"w".repeat(84)}s", "o", "m"] {
    screen = press(edit state, keys)
    expect not screen.contains("Press o")
    expect screen.contains("Sunday, 5 hours left") and screen.contains("Rot: needs lumber")
    expect screen.contains("│ Lumber{"$0".pad_start(16)} │")
  }

  expect hint_after(state, "wwww").starts_with("Last hour of light")
  expect hint_after(state, "wwwww") == "Night falls. Press w to end the week."
}

test "late on Sunday, nobody is told to order lumber" {
  expect not hint_after(idle_until(86), "m").contains("Press o")
}
