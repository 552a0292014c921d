import ./clock
import ./crews { idle_until, is_on_job, states_of_each_week, states_of_week }
import ./player { hint_after, hour_shown, left, press, screen_of, up }
import ./warnings { is_early_warning_due }

// The report of a turn

test "the report of each turn says what was found, whether it rained and how much came in" {
  for state in states_of_each_week() {
    report = state.report else continue
    here = state.shown_house() else panic("a report is shown on a job")
    leaked = report.runoffs[here]?.leaked.sum() else 0
    said = screen_of(state).lines()[20]
    expect said.contains("It stays dry.") == (report.rain == 0)
    is_started = state.week.sites[here].stage is not :unstarted
    is_all_dry = report.runoffs.all(flow => (flow?.leaked.sum() else 0) == 0)
    is_in_gutters = report.rain > 0 and is_started and is_all_dry
    expect said.contains("the gutters take it all") == is_in_gutters
    expect said.contains("none gets in here")
      == (report.rain > 0 and leaked == 0 and not is_in_gutters)
    expect said.contains("Rain! {leaked} unit") == (leaked > 0)
    if report.move is some(:work(:strip, at)) and state.shown_job() is some(job) {
      is_sound = job.roof.sections[at].visible_boards() == some(:sound)
      expect said.contains("it: sound.") == is_sound and said.contains("it: rot!") == not is_sound
    }
  }
}

test "the report names the ceilings that this turn brought down, and no others" {
  var most = 0
  for seed in 0..12 {
    states = states_of_week(u32(seed))
    for step in 1..states.size {
      if states[step].week.now == states[step - 1].week.now { continue }
      before = states[step - 1].week.job() else panic("a turn is taken on a job")
      after = states[step].shown_job() else panic("its result is shown")
      fallen = after.ceilings.filter(
        ceiling => ceiling.water >= 6
          and before.ceilings.any(was => was.room == ceiling.room and was.water < 6)
      )
      said = screen_of(states[step]).lines()[20]
      expect match fallen {
        [] => not said.contains("Down")
        [one] => said.ends_with("Down comes the {one.room.name.lower_ascii()} ceiling.")
        else => said.ends_with("Down come {fallen.size} ceilings.")
      }

      most = max(most, fallen.size)
    }
  }

  expect most > 1
}

test "rot that was just found is still called rot after its lumber is ordered" {
  var state = App(1)
  expect press(edit state, "{left}s").contains("Jo strips it: rot!")
  expect press(edit state, "o").contains("Jo strips it: rot!")
}

test "after any turn, the screen says what leaked and fell in the other houses, and in its own" {
  set_time_limit(120s)
  var most_fallen = 0, on_bills = 0, on_later_bills = 0
  for seed in 0..12 {
    var before = Week(u32(seed)), after = Week(u32(seed))
    states = states_of_week(u32(seed), drives: true)
    for step, state in states {
      here = state.shown_house() else continue
      if state.week.now > after.now { before = states[step - 1].week }
      after = state.week

      var leaked = 0, fallen = 0, fallen_here = 0
      for at, site in after.sites {
        for column, ceiling in site.job.ceilings {
          was = before.sites[at].job.ceilings[column].water
          if at != here { leaked += ceiling.water - was }
          if not was < 6 <= ceiling.water { continue }
          if at == here { fallen_here += 1 } else { fallen += 1 }
        }
      }

      screen = screen_of(state)
      expect screen.contains("Down come") == (state.report is not none and fallen_here > 0)
      expect screen.contains("leaked in elsewhere") == (state.report is not none and leaked > 0)
      if not screen.contains("leaked in elsewhere") { continue }

      (units, ceilings) =
        (leaked.with_noun("unit", "units"), fallen.with_noun("ceiling", "ceilings"))
      expect screen.contains(" {units} leaked in elsewhere, and {ceilings} fell.")
      most_fallen = max(most_fallen, fallen)
      if state.is_showing_bill() { on_bills += 1 }
      if states[step - 1].is_showing_bill() { on_later_bills += 1 }
    }
  }

  expect most_fallen > 1 and on_bills > on_later_bills > 0
}

// Refusals and hints

test "each refusal is put in its own words" {
  // In this week, section 2 is rotten and section 0, above it, is sound.
  (at, keys, answer) = each(
    (2, "n", "The old shingles are still on"),
    (2, "ss", "That section is already stripped."),
    (2, "stt", "That section is already under a tarp."),
    (2, "sm", "There's no lumber for it."),
    (2, "som", "Its lumber hasn't come yet."),
    (2, "sn", "Nails won't hold in rot."),
    (2, "sowwwwmm", "Those boards are sound."),
    (2, "sowwwwmns", "That section is finished."),
    (0, "sn", "Shingles overlap from below."),
    (2, "soo", "Lumber is cut to fit"),
    (2, "s{"w".repeat(84)}m", "There's no lumber for it, and it's too late to order any."),
    (2, "s{"w".repeat(84)}o", "The yard has closed. It takes no orders after 1pm on Sunday."),
    (2, "s{"w".repeat(85)}o", "The yard has closed."),
  )
  var state = App(1), screen = ""
  for key in keys.chars {
    state.selected = at
    screen = press(edit state, "{key}")
  }

  // Before the first turn, it comes below the story.
  expect screen.lines()[if state.week.now == 0 { 22 } else { 21 }].starts_with(answer)
}

test "whenever a hint names a key, that key does what the hint says" {
  set_time_limit(120s)
  key = each("", "s", "m", "n", "t", "o")
  for seen in states_of_week(1)
      + states_of_week(1, drives: true)
      + List.filled_by(clock.sunday_night, turn => idle_until(turn + 1)) {
    var state = copy seen
    hint = press(edit state, key)
    if hint.contains("Press o to order") {
      expect hint_after(state, "o").starts_with("The yard will have it here")
    } else if hint.contains("Press w to wait for morning.") {
      expect hour_shown(press(edit state, "w")) == "7am"
    } else if hint.contains("Press w to end the week.") {
      expect press(edit state, "w").contains("Week's end")
    } else {
      expect not hint.contains("Press")
    }
  }
}

test "at night a job has the hint to press w, whatever else has been pressed" {
  set_time_limit(120s)
  for seen in states_of_each_week() + [idle_until(12)] {
    if not is_on_job(seen) or not clock.is_night(seen.week.now) { continue }
    for keys in ["", "s", "o", "oo", "dd", "d1", "d2", "d5", up] {
      var state = copy seen
      screen = press(edit state, keys)
      expect screen.count("Press w to") == 1 and not screen.contains("…")
    }
  }
}

test "on Sunday night, nobody is told to wait for morning" {
  expect not hint_after(idle_until(clock.sunday_night), each("", "m")).contains("morning")
}

// A house's story

test "a story shows until its house is started, unless two other lines need the room" {
  set_time_limit(120s)
  keys = each("", "o")
  for seen in states_of_each_week() {
    if not is_on_job(seen) { continue }
    var state = copy seen
    screen = press(edit state, keys)
    has_advice = clock.is_6pm(state.week.now)
      or clock.is_night(state.week.now)
      or is_early_warning_due(state.week)
    others = [state.report is not none, state.notice is not none, has_advice]
    for at, site in state.week.sites {
      is_due = state.week.crew_at == some(at)
        and site.stage is :unstarted
        and others.count(is_up => is_up) < 2
      for line in site.job.house.story.lines() { expect screen.contains(line) == is_due }
    }
  }
}

test "a job that starts at night has its story and the hint" {
  var state = App(7)
  screen = press(edit state, "wwwwsnsnsnsn\r")
  expect screen.contains("over the new nursery.")
    and screen.contains("Press w to wait for morning.")
}

// Grammar

test "no sentence puts an article before a number, where it could be the wrong one" {
  // The warning on this screen could easily say "a 85%".
  var dusk = App(1)
  expect press(edit dusk, "w".repeat(11)).lines()[21].contains("85%")

  for state in states_of_each_week() + [dusk] {
    screen = screen_of(state).lower_ascii()
    said = screen.words().list()
    for at in 1..said.size {
      expect not (said[at - 1] is "a" | "an" and said[at][0].is_digit())
    }
  }
}
