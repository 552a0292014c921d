// The screen mustn't give away the rot that's still hidden, or the rain that's still to fall. So
// these tests draw weeks that differ only in those, and compare each cell and its color.
import random
import extra/term_ui as ui
import extra/tui { Run }
import ./app { App }
import ./calendar { turns_per_week }
import ./crews { is_on_job, states_of_each_week, states_of_week }
import ./player { left, press, render, up }
import ./week

// The best week, the worst, and a mixed one.
fn twins(state: App, at: Size?) -> List<App> {
  var rng = random.new(state.week.now)
  [0, 100, 50].map(percent => {
    has_rot = List.filled_by(turns_per_week, _ => rng.below(100) < percent)
    is_wet = List.filled_by(turns_per_week, _ => rng.below(100) < percent)
    App { ..state, week: week.with_secrets(state.week, has_rot, is_wet, at) }
  })
}

// The screen after those keys, and again once the clouds have moved and the terminal has grown.
fn frames(take state: App, keys: Str) -> List<List<Run>> {
  var session = ui.Session.new((80, 24))
  first = render(edit session, edit state, keys)
  session.advance(1350ms)
  session.resize((100, 30))
  later = render(edit session, edit state, "")
  first.runs() + later.runs()
}

test "each section looks the same whatever rot is hidden, and whatever rain is to come" {
  set_time_limit(120s)
  for step, seen in states_of_each_week() {
    job = seen.shown_job() else continue
    state = App { ..seen, selected: step % job.roof.sections.size }
    real = frames(state, "")
    for twin in twins(state, none) { expect twin.week != state.week and frames(twin, "") == real }
  }
}

test "the board and a drive give away only the rain that falls on the way" {
  set_time_limit(120s)
  for step, state in states_of_week(each(1, 2), drives: true) {
    if not is_on_job(state) { continue }
    board = frames(state, "d")
    for twin in twins(state, none) { expect frames(twin, "d") == board }

    keys = "d{step % 5 + 1}"
    arrival = frames(state, keys)
    takes_an_hour = state.week.drive_refusal(step % 5) is none and not state.week.is_drive_free
    for twin in twins(state, if takes_an_hour { some(state.selected) } else { none }) {
      expect frames(twin, keys) == arrival
    }
  }
}

// The cottage has the hours that it needs, so rot in sight is all that would mark it.
test "once the yard has closed, the board still doesn't give away hidden rot" {
  var state = App(25)
  _ = press(edit state, "{left}sn{left}{up}sn{"w".repeat(each(81, 82))}")
  expect not state.week.is_too_late_for(0)
  for twin in twins(state, none) { expect frames(twin, "d") == frames(state, "d") }
}

test "a key that takes no time gives nothing away, and a move only its own section and turn" {
  set_time_limit(120s)
  keys = each("s", "m", "n", "t", "w", "o", up)
  for step, seen in states_of_week(1) {
    if not is_on_job(seen) { continue }
    job = seen.week.job() else panic("the crew is on a job")
    state = App { ..seen, selected: step % job.roof.sections.size }

    var after = copy state
    _ = press(edit after, keys)
    real = frames(state, keys)
    revealed = if after.week.now > state.week.now { some(state.selected) } else { none }
    for twin in twins(state, revealed) { expect frames(twin, keys) == real }
  }
}

// The twins all have one number, which the question shows so that the week can be replayed.
test "the rules and the question before quitting give away nothing but the week's number" {
  var state = App(1)
  state.work(:strip)
  [best, worst, _] = twins(state, none) else panic("there are three twins")
  expect frames(best, "?") == frames(state, "?") and frames(worst, "?") == frames(state, "?")
  expect frames(best, "q") == frames(worst, "q")
}
