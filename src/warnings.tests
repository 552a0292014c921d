// The two warnings of the night: the early one at 5pm, and the one in the last hour of light.
import ./app { App }
import ./clock
import ./crews { is_on_job, states_of_neglect, states_of_week }
import ./player { hour_shown, press, screen_of, up }
import ./quotes { try_quote }
import ./week { Week }

const early_warning = "Two hours of light"
const last_warning = "Last hour of light"

// The house and the number of each open section, on the unsettled houses other than the crew's.
fn open_elsewhere(week: Week) -> List<(Size, Size)> {
  var found = List<(Size, Size)>()
  for house, site in week.sites {
    if site.stage is :settled or week.crew_at == some(house) { continue }
    for at, section in site.job.roof.sections {
      if section.surface is :open { found.push((house, at)) }
    }
  }

  found
}

pub fn is_early_warning_due(week: Week) -> Bool {
  clock.is_5pm(week.now) and not open_elsewhere(week).is_empty()
}

fn expect_early_warning_just_when_due(state: App, screen: Str) {
  week = state.week
  is_due = is_on_job(state) and is_early_warning_due(week)
  expect screen.contains(early_warning) == is_due
  if not is_due { return }

  sections = open_elsewhere(week).size.with_noun("section", "sections")
  tonight = week.odds(clock.tonight(week.now)).chance
  expect screen.contains(": {sections} open elsewhere. Rain chance tonight: {tonight}%.")
}

fn expect_last_warning_just_when_due(state: App, screen: Str) {
  week = state.week
  is_due = is_on_job(state) and clock.is_6pm(week.now)
  expect screen.contains(last_warning) == is_due
  if not is_due { return }

  job = week.job() else panic("the crew is on a job")
  here = job.roof.sections.count(section => section.surface is :open)
  elsewhere = open_elsewhere(week).size
  sections = (here + elsewhere).with_noun("section", "sections")
  tonight = week.odds(clock.tonight(week.now)).chance
  warning = if elsewhere == 0 {
    "with {sections} open. Chance of rain tonight: {tonight}%."
  } else {
    ": {sections} open ({elsewhere} elsewhere). Rain chance tonight: {tonight}%."
  }

  expect screen.contains(warning)
}

fn expect_true_warnings(state: App) {
  screen = screen_of(state)
  expect not screen.contains("…")
  expect_early_warning_just_when_due(state, screen)
  expect_last_warning_just_when_due(state, screen)
}

// Each run of keys starts again from `seen`.
fn expect_true_warnings_after_any_keys(seen: App) {
  for keys in "s m n t w o oo om ?\r o?\r {up} o{up} dd d1 d2 d3 d4 d5".split(' ') {
    var state = copy seen
    _ = press(edit state, keys)
    expect_true_warnings(state)
  }
}

// Both warnings

test "each warning is true and is up just when it's due, on the board too, whatever is pressed" {
  set_time_limit(120s)
  var early_warnings = 0, with_quote = 0
  for seed in 0..12 {
    for seen in states_of_week(u32(seed), drives: true) {
      expect_true_warnings(seen)
      if not is_on_job(seen) { continue }
      expect_true_warnings(App { ..seen, is_showing_job_board: true })
      if clock.is_5pm(seen.week.now) or clock.is_6pm(seen.week.now) {
        expect_true_warnings_after_any_keys(seen)
      }

      if not is_early_warning_due(seen.week) { continue }
      early_warnings += 1
      if try_quote(seen) { with_quote += 1 }
    }
  }

  expect early_warnings > with_quote > 0
}

test "with every roof stripped, the reports and the warning still fit, on any house and the board" {
  set_time_limit(120s)
  var state = App(7), screens = List<Text>()
  while state.week.job() is some(job) {
    worn = job.roof.sections.find_where(section => section.surface is :worn)
    next = state.week.sites.find_where(site => site.stage is :unstarted) else state.week.now % 5
    if worn is some(at) { state.take_turn(:work(:strip, at)) } else { state.drive(next) }
    if state.notice is not none { state.take_turn(:wait) }
    screens.push(screen_of(state))
    if is_on_job(state) {
      screens.push(screen_of(App { ..state, is_showing_job_board: true }))
    }
  }

  expect screens.all(screen => not screen.contains("…"))
  expect screens.any(screen => screen.contains("37 sections open ("))
  expect screens.any(screen => screen.contains("31 sections open elsewhere."))
  expect screens.any(
    screen => screen.contains("297 units leaked in elsewhere, and 0 ceilings fell.")
  )
}

// The warning at 6pm

test "dusk brings a warning, and night stops the work" {
  var state = App(1)
  expect press(edit state, "s" + "w".repeat(10)).contains("Last hour of light, with 1 section open")
  expect press(edit state, "wt").contains("It's too dark to work.")
}

test "the warning at dusk gives tonight's chance and the open sections, and no other hour has it" {
  var telling_dusks = 0
  for state in states_of_week(u32(each(0..12))) {
    expect_true_warnings(state)
    now = state.week.now
    if not clock.is_6pm(now) or state.week.job() is none { continue }
    if state.week.odds(now + 1).chance != state.week.odds(now).chance { telling_dusks += 1 }
  }

  expect telling_dusks > 0
}

test "on any house, no key takes the warning away until the last hour has been spent" {
  set_time_limit(120s)
  for seen in states_of_neglect(each(0..5)) {
    job = seen.week.job() else continue
    if not clock.is_6pm(seen.week.now) { continue }
    for at in 0..job.roof.sections.size {
      expect_true_warnings_after_any_keys(App { ..seen, selected: at })
    }
  }
}

test "the warning of the night outlasts a refused key and an order" {
  var state = App(25)
  for (keys, answer, lumber) in [
    ("{"w".repeat(10)}s", "Jo strips it: rot! Rain! 4 units leak in.", "$0"),
    ("n", "Nails won't hold in rot.", "$0"),
    ("o", "The yard will have it here by 7am.", "-$80"),
  ] {
    screen = press(edit state, keys)
    expect screen.contains(answer) and screen.contains("Monday, 73 hours left")
    expect screen.contains("│ Lumber{lumber.pad_start(16)} │")
    expect screen.contains("with 1 section open. Chance of rain tonight: 30%.")
  }
}

test "a job that starts in the last hour of light opens with the warning" {
  arrival = states_of_week(4).first_where(state => state.week.now == 37 and state.report is none)
    else panic("a job starts on Wednesday at 6pm")
  expect screen_of(arrival).contains("Last hour of light")
}

// The warning at 5pm

test "at 5pm I'm warned of a roof that's open elsewhere, in time to drive back and tarp it" {
  var state = App(16)
  warning = "{early_warning}: 1 section open elsewhere. Rain chance tonight: 75%."
  at_four = press(edit state, "sd2{"w".repeat(7)}")
  expect hour_shown(at_four) == "4pm" and not at_four.contains("tonight")
  for keys in ["w", "d", "d"] {
    screen = press(edit state, keys)
    expect hour_shown(screen) == "5pm" and screen.contains(warning)
  }

  refused = press(edit state, "n")
  expect refused.contains("The old shingles are still on") and refused.contains(warning)

  back = press(edit state, "d1")
  expect back.contains("Job 1/5") and not back.contains(early_warning)
  expect back.contains("Last hour of light, with 1 section open. Chance of rain tonight: 75%.")

  morning = press(edit state, "tw")
  expect morning.contains("Tuesday") and morning.contains("32 = 32 gutter + 0 inside")
}

test "there's no warning at 5pm for the crew's own roof, or for one that's under a tarp" {
  var state = App(16)
  for keys in [each("s{"w".repeat(9)}", "std2{"w".repeat(7)}"), "d"] {
    screen = press(edit state, keys)
    expect hour_shown(screen) == "5pm" and not screen.contains("tonight")
  }
}

test "after a bill at 5pm, the warning follows the crew through its free drives" {
  var state = App(7)
  for (keys, is_due) in [
    ("d3sd1{"sn".repeat(4)}", false),  // the cottage's bill
    ("\r", false),                     // back at the farmhouse, which has the open section
    ("d2", true),
    ("d5", true),
    ("d3", false),
  ] {
    expect press(edit state, keys).contains("1 section open elsewhere") == is_due
    expect state.week.now == 10
    expect_true_warnings(state)
  }
}

test "on any day, I hear of a section that's open elsewhere while I can still go and tarp it" {
  set_time_limit(120s)
  var days = Set<Int>()
  for seed in 0..12 {
    for seen in states_of_week(u32(seed), drives: true) {
      if not clock.is_5pm(seen.week.now) or not is_on_job(seen) { continue }
      for (house, at) in open_elsewhere(seen.week) {
        var state = copy seen
        expect press(edit state, "").contains("open elsewhere")
        _ = press(edit state, "d{house + 1}")
        state.selected = at
        _ = press(edit state, "t")
        expect state.week.sites[house].job.roof.sections[at].surface is :tarped
        expect clock.day_of(state.week.now) == clock.day_of(seen.week.now)
        _ = days.add(clock.day_of(seen.week.now))
      }
    }
  }

  expect days.size == 7
}
