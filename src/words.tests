import ./clock
import ./crews { idle_until, is_on_job, states_of_each_week, states_of_neglect, states_of_week }
import ./player { hour_shown, press, screen_of, up }
import ./warnings { is_early_warning_due }

// Presses o, and compares what happens with what the screen had offered. True if lumber was bought.
pub fn try_quote(state: App) -> Bool {
  before = state.week.job() else return false
  screen = screen_of(state)
  var ordered = copy state
  answer = press(edit ordered, "o")
  after = ordered.week.job() else panic("an order takes no time")
  expect not answer.contains("Press o")
  if after == before {
    expect not screen.contains("Press o")
    return false
  }

  at = before.roof.sections.find_where(section => section.needs_lumber())
    else panic("there's no rot")
  var due = state.week.now
  while after.roof.refusal(:mend, at, due) is not none { due += 1 }
  expect answer.contains("The yard will have it here by {calendar.hour_name(due)}.")

  price = before.bill().total() - after.bill().total()
  hour: Text = if clock.is_night(due) { "night (7pm)" } else { calendar.hour_name(due) }
  if state.notice is none {
    expect screen.contains("Press o to order lumber for ${price}, by {hour}.")
    expect screen.contains("Press w to wait for morning.") == clock.is_night(state.week.now)
  }

  true
}

test "an order costs what was quoted, and its lumber can be used from the hour that was promised" {
  expect states_of_each_week().count(state => try_quote(state)) > 0
}

test "on any house, at any hour, there's a true quote just when an order would be accepted" {
  set_time_limit(120s)
  var hours = Set<Int>()
  for state in states_of_neglect(each(0..5)) {
    if try_quote(state) { _ = hours.add(clock.hour_of(state.week.now)) }
  }

  expect hours.size == clock.turns_per_day
}

test "the story of each turn says what was found, whether it rained and how much came in" {
  for state in states_of_each_week() {
    report = state.report else continue
    here = state.shown_house() else panic("a report is shown on a job")
    leaked = report.runoffs[here]?.leaked.sum() else 0
    story = screen_of(state).lines()[20]
    expect story.contains("It stays dry.") == (report.rain == 0)
    is_started = state.week.sites[here].stage is not :unstarted
    is_all_dry = report.runoffs.all(flow => (flow?.leaked.sum() else 0) == 0)
    is_in_gutters = report.rain > 0 and is_started and is_all_dry
    expect story.contains("the gutters take it all") == is_in_gutters
    expect story.contains("none gets in here")
      == (report.rain > 0 and leaked == 0 and not is_in_gutters)
    expect story.contains("Rain! {leaked} unit") == (leaked > 0)
    if report.move is some(:work(:strip, at)) and state.shown_job() is some(current) {
      is_sound = current.roof.sections[at].visible_boards() == some(:sound)
      expect story.contains("it: sound.") == is_sound and story.contains("it: rot!") == not is_sound
    }
  }
}

test "the warning at dusk doesn't say a 85%" {
  var state = App(1)
  warning = press(edit state, "w".repeat(11)).lines()[21]
  expect warning.contains("85%") and not warning.contains(" a 85%")
}

test "no sentence puts an article before a number, where it could be the wrong one" {
  for state in states_of_each_week() {
    screen = screen_of(state).lower_ascii()
    said = screen.words().list()
    for at in 1..said.size {
      expect not (said[at - 1] is "a" | "an" and said[at][0].is_digit())
    }
  }
}

// The last line below the picture, after those keys.
fn hint_after(take state: App, keys: Str) -> Text {
  screen = press(edit state, keys)
  screen.lines()[20..23].last_where(line => not line.is_blank()) else panic("nothing is said")
}

test "late on Sunday, nobody is told to order lumber" {
  expect not hint_after(idle_until(86), "m").contains("Press o")
}

test "on Sunday night, nobody is told to wait for morning" {
  expect not hint_after(idle_until(clock.sunday_night), each("", "m")).contains("morning")
}

test "whenever a hint names a key, that key does what the hint says" {
  set_time_limit(120s)
  key = each("", "s", "m", "n", "t", "o")
  for seen in states_of_week(1)
      + states_of_week(1, drives: true)
      + List.filled_by(clock.sunday_night, turn => idle_until(turn + 1)) {
    var state = copy seen
    hint = press(edit state, key)
    if hint.contains("Press o to order") {
      expect hint_after(state, "o").starts_with("The yard will have it here")
    } else if hint.contains("Press w to wait for morning.") {
      expect hour_shown(press(edit state, "w")) == "7am"
    } else if hint.contains("Press w to end the week.") {
      expect press(edit state, "w").contains("Week's end")
    } else {
      expect not hint.contains("Press")
    }
  }
}

test "each refusal is put in its own words" {
  // In this week, section 2 is rotten and section 0, above it, is sound.
  (at, keys, answer) = each(
    (2, "n", "The old shingles are still on"),
    (2, "ss", "That section is already stripped."),
    (2, "stt", "That section is already under a tarp."),
    (2, "sm", "There's no lumber for it."),
    (2, "som", "Its lumber hasn't come yet."),
    (2, "sn", "Nails won't hold in rot."),
    (2, "sowwwwmm", "Those boards are sound."),
    (2, "sowwwwmns", "That section is finished."),
    (0, "sn", "Shingles overlap from below."),
    (2, "soo", "Lumber is cut to fit"),
    (2, "s{"w".repeat(84)}m", "There's no lumber for it, and it's too late to order any."),
    (2, "s{"w".repeat(84)}o", "The yard has closed. It takes no orders after 1pm on Sunday."),
    (2, "s{"w".repeat(85)}o", "The yard has closed."),
  )
  var state = App(1), screen = ""
  for key in keys.chars {
    state.selected = at
    screen = press(edit state, "{key}")
  }

  // Before the first turn, it comes below the story.
  expect screen.lines()[if state.week.now == 0 { 22 } else { 21 }].starts_with(answer)
}

test "the story names the ceilings that this turn brought down, and no others" {
  var most = 0
  for seed in 0..12 {
    states = states_of_week(u32(seed))
    for step in 1..states.size {
      if states[step].week.now == states[step - 1].week.now { continue }
      before = states[step - 1].week.job() else panic("a turn is taken on a job")
      after = states[step].shown_job() else panic("its result is shown")
      fallen = after.ceilings.filter(
        ceiling => ceiling.water >= 6
          and before.ceilings.any(was => was.room == ceiling.room and was.water < 6)
      )
      story = screen_of(states[step]).lines()[20]
      expect match fallen {
        [] => not story.contains("Down")
        [one] => story.ends_with("Down comes the {one.room.name.lower_ascii()} ceiling.")
        else => story.ends_with("Down come {fallen.size} ceilings.")
      }

      most = max(most, fallen.size)
    }
  }

  expect most > 1
}

test "at 6pm, lumber is quoted for the morning along with the report and the warning" {
  var state = App(25)
  screen = press(edit state, "{"w".repeat(10)}s")
  for part in ["rot! Rain! 4 units leak in.", "1 section open", "tonight: 30%", "$80, by 7am"] {
    expect screen.contains(part)
  }

  expect not press(edit state, "o").contains("Press o")
}

test "at night, lumber is quoted for the morning, which is four hours sooner than if I wait" {
  var state = App(25)
  screen = press(edit state, "{"w".repeat(10)}st")
  expect screen.contains("Press w to wait for morning.") and screen.contains("$80, by 7am")
  expect hint_after(state, "w").contains("$80, by 11am")

  mended = press(edit state, "owm")
  expect mended.contains("Dad fits new boards.") and mended.contains("Tuesday")
  expect hour_shown(mended) == "8am"
}

test "from 2pm on Sunday, lumber is neither offered nor sold" {
  var state = App(25)
  for keys in ["{"w".repeat(84)}s", "o", "m"] {
    screen = press(edit state, keys)
    expect not screen.contains("Press o")
    expect screen.contains("Sunday, 5 hours left") and screen.contains("Rot: needs lumber")
    expect screen.contains("│ Lumber{"$0".pad_start(16)} │")
  }

  expect hint_after(state, "wwww").starts_with("Last hour of light")
  expect hint_after(state, "wwwww") == "Night falls. Press w to end the week."
}

test "lumber that's ordered at 1pm on Sunday can still be fitted and shingled over" {
  var state = App(25)
  expect press(edit state, "{"w".repeat(83)}s").contains("$80, by 5pm")
  expect press(edit state, "owwwwmn").contains("Shingled 1/4")
}

test "after any turn, the screen says what leaked and fell in the other houses, and in its own" {
  set_time_limit(120s)
  var most_fallen = 0, on_bills = 0, on_later_bills = 0
  for seed in 0..12 {
    var before = Week(u32(seed)), after = Week(u32(seed))
    states = states_of_week(u32(seed), drives: true)
    for step, state in states {
      here = state.shown_house() else continue
      if state.week.now > after.now { before = states[step - 1].week }
      after = state.week

      var leaked = 0, fallen = 0, fallen_here = 0
      for at, site in after.sites {
        for column, ceiling in site.job.ceilings {
          was = before.sites[at].job.ceilings[column].water
          if at != here { leaked += ceiling.water - was }
          if not was < 6 <= ceiling.water { continue }
          if at == here { fallen_here += 1 } else { fallen += 1 }
        }
      }

      screen = screen_of(state)
      expect screen.contains("Down come") == (state.report is not none and fallen_here > 0)
      expect screen.contains("leaked in elsewhere") == (state.report is not none and leaked > 0)
      if not screen.contains("leaked in elsewhere") { continue }

      (units, ceilings) =
        (leaked.with_noun("unit", "units"), fallen.with_noun("ceiling", "ceilings"))
      expect screen.contains(" {units} leaked in elsewhere, and {ceilings} fell.")
      most_fallen = max(most_fallen, fallen)
      if state.is_showing_bill() { on_bills += 1 }
      if states[step - 1].is_showing_bill() { on_later_bills += 1 }
    }
  }

  expect most_fallen > 1 and on_bills > on_later_bills > 0
}

test "at night a job has the hint to press w, whatever else has been pressed" {
  set_time_limit(120s)
  for seen in states_of_each_week() + [idle_until(12)] {
    if not is_on_job(seen) or not clock.is_night(seen.week.now) { continue }
    for keys in ["", "s", "o", "oo", "dd", "d1", "d2", "d5", up] {
      var state = copy seen
      screen = press(edit state, keys)
      expect screen.count("Press w to") == 1 and not screen.contains("…")
    }
  }
}

test "a job that starts at night has its story and the hint" {
  var state = App(7)
  screen = press(edit state, "wwwwsnsnsnsn\r")
  expect screen.contains("over the new nursery.")
    and screen.contains("Press w to wait for morning.")
}

test "a story shows until its house is started, unless two other lines need the room" {
  set_time_limit(120s)
  keys = each("", "o")
  for seen in states_of_each_week() {
    if not is_on_job(seen) { continue }
    var state = copy seen
    screen = press(edit state, keys)
    has_advice = clock.is_6pm(state.week.now)
      or clock.is_night(state.week.now)
      or is_early_warning_due(state.week)
    others = [state.report is not none, state.notice is not none, has_advice]
    for at, site in state.week.sites {
      is_due = state.week.crew_at == some(at)
        and site.stage is :unstarted
        and others.count(is_up => is_up) < 2
      for line in site.job.house.story.lines() { expect screen.contains(line) == is_due }
    }
  }
}
