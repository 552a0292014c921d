import ./app { App }
import ./calendar
import ./clock
import ./crews { is_on_job, states_of_week }
import ./player { escape, expect_after, one_line, press, up }

// The job board's words, on one line.
pub fn read_job_board(take state: App) -> Text { one_line(press(edit state, "d")) }

pub fn expect_on_job_board(edit state: App, parts: [Str]) {
  expect_after(edit state, "d", parts)
  _ = press(edit state, "d")
}

// The two lines that the board has for that house.
pub fn entry_of(take state: App, number: Int) -> Text {
  lines = press(edit state, "d").lines()
  at = lines.find_where(line => line.starts_with("│  {number}  ")) else panic("it's on the board")
  "{lines[at]}\n{lines[at + 1]}"
}

// The numbers of the houses that the board marks as too late.
pub fn marked(state: App) -> List<Int> {
  [1, 2, 3, 4, 5].filter(number => entry_of(state, number).contains("** TOO LATE **"))
}

pub fn figure_of(state: App, number: Int) -> Int? {
  (before, after) = entry_of(state, number).cut_text(" hour")
  if after is none { none } else { (try before.words().last()).to_int() }
}

// Presses the keys, and reads the hours left, and the cottage's figure and mark.
pub fn cottage_after(edit state: App, keys: Str) -> (Int, Int?, Bool) {
  hours_left = press(edit state, keys).words().get(1)?.to_int() else panic("there's a header")
  (hours_left, figure_of(state, 1), marked(state).has(1))
}

// What the board says

// A slow model of the figure, which counts each kind of task by itself.
fn tasks_left(roof: Roof) -> Int {
  strips = roof.sections.count(section => section.surface is :worn)
  mends = roof.sections.count(section => section.visible_boards() is some(:rotten | :ordered(_)))
  shinglings = roof.sections.count(section => section.surface is not :shingled)
  strips + mends + shinglings
}

// A slow model of the mark, which spends the week's working hours one at a time.
fn is_past_saving(week: Week, at: Size) -> Bool {
  if week.sites[at].stage is :settled { return false }
  has_rot = week.sites[at].job.roof.sections.any(each => each.visible_boards() == some(:rotten))
  if has_rot and week.now > clock.sunday_1pm { return true }

  var needed = tasks_left(week.sites[at].job.roof)
  if week.crew_at != some(at) and not week.is_drive_free { needed += 1 }
  for turn in week.now..clock.weeks_end {
    if not clock.is_night(turn) { needed -= 1 }
  }

  needed > 0
}

fn expected_entry(week: Week, at: Size) -> Text {
  if week.sites[at].stage is :settled { return expected_facts(week, at) }
  hours = tasks_left(week.sites[at].job.roof)
  "{expected_facts(week, at)} {hours} {if hours == 1 { "hour" } else { "hours" }} of work"
}

fn expected_facts(week: Week, at: Size) -> Text {
  job = week.sites[at].job
  sections = job.roof.sections
  pay = words.money(job.bill().total())
  crew = if week.crew_at == some(at) { " ← the crew" } else { "" }
  mark = if is_past_saving(week, at) { " ** TOO LATE **" } else { "" }
  books = if week.sites[at].stage is :settled { "settled for {pay}" } else { "{pay} so far" }
  shingled = sections.count(section => section.surface is :shingled)
  open = sections.count(section => section.surface is :open)
  text = "{at + 1} {job.house.name}{crew}{mark} {books} ${job.house.bonus} bonus, "
    + "{shingled} of {sections.size} shingled, {open} open"

  // The first turn at which anything there could be mended.
  for turn in week.now..clock.weeks_end {
    for section in 0..sections.size {
      if job.roof.refusal(:mend, section, turn) is not none { continue }
      if turn == week.now { return "{text}, lumber is here" }
      return "{text}, lumber by {calendar.hour_name(turn)}"
    }
  }

  text
}

test "the board tells the truth about each house and about a drive, all week" {
  set_time_limit(120s)
  var boards = List<Text>()
  for state in [1, 2, 3, 4].flat_map(seed => states_of_week(u32(seed), drives: true)) {
    if not is_on_job(state) { continue }
    here = state.week.crew_at else panic("the crew is on a job")
    board = read_job_board(state)
    entries = List.filled_by(5, at => expected_entry(state.week, at)).join(" ")
    expect board.contains("{entries} ╰") and not board.contains("…")
    expect board.contains(
      "The crew is at house {here + 1}: {state.week.sites[here].job.house.name}."
    )

    for to, site in state.week.sites {
      if to == here or site.stage is :settled { continue }
      var driven = copy state
      driven.drive(to)
      expect board.contains("Driving is free")
        == (driven.notice is none and driven.week.now == state.week.now)
      expect board.contains("Driving takes 1 hour") == (driven.week.now == state.week.now + 1)
    }

    boards.push(board)
  }

  for part in [
    "settled for", "lumber is here", "lumber by", "is free", "takes 1 hour", "too dark", "TOO LATE",
  ] {
    expect boards.any(board => board.contains(part))
  }
}

// The farmhouse has the most sections, and no house has a longer name.
test "the figure and the mark fit beside the longest facts and a loss in the thousands" {
  var state = App(7)
  state.drive(2)
  for at in 0..10 { state.take_turn(:work(:strip, at)) }
  while state.week.now < 73 { state.take_turn(:wait) }
  _ = press(edit state, "oww")
  expect entry_of(state, 3) == """
    │  3  Lindqvist farmhouse  ← the crew      ** TOO LATE **      -$1,710 so far  │
    │     $400 bonus, 0 of 10 shingled, 10 open, lumber by night 15 hours of work  │
    """
}

// Opening and closing it

test "the board has the forecast, and nothing happens behind it until d or Esc closes it" {
  var state = App(25)
  site = press(edit state, "ss")
  before = copy state
  expect press(edit state, "dsmntow06\r{up}").lines()[..4] == site.lines()[..4]
  expect press(edit state, each("d", escape)) == site and state == before
}

test "there's no board over a bill or the books, and no drive without the board" {
  var state = App(7)
  _ = press(edit state, each("", "snsnsnsn", "{"w".repeat(91)}\r"))
  before = copy state
  _ = press(edit state, if state.week.now == 0 { "2" } else { "d2" })
  expect state == before
}

test "reading the marks costs nothing" {
  var state = App(7)
  _ = press(edit state, "w".repeat(each(71, 77, 89, 90)))
  before = copy state
  expect press(edit state, "d").contains("TOO LATE")
  expect not press(edit state, each("d", escape)).contains("TOO LATE") and state == before
}

// The hours of work

test "a house starts with two hours of work for each section, whatever rot it hides" {
  state = App(each(7, 25))
  expect [1, 2, 3, 4, 5].map(number => figure_of(state, number)) == [8, 12, 20, 18, 16]
  expect marked(state).is_empty()
  expect read_job_board(state).contains("The job board (hours leave out hidden rot)")
}

test "a strip or a shingling takes an hour off the figure, and a tarp or a wait doesn't" {
  var state = App(7)
  expect cottage_after(edit state, "s") == (83, some(7), false)
  expect cottage_after(edit state, "t") == (82, some(7), false)
  expect cottage_after(edit state, "n") == (81, some(6), false)
  expect cottage_after(edit state, "w") == (80, some(6), false)
}

test "rot that's found adds an hour for its mend, and none for its lumber" {
  var state = App(25)
  expect cottage_after(edit state, "s") == (83, some(8), false)
  expect cottage_after(edit state, "o") == (83, some(8), false)
  expect cottage_after(edit state, "wwww") == (79, some(8), false)
  expect entry_of(state, 1).contains("lumber is here")
  expect cottage_after(edit state, "m") == (78, some(7), false)
  expect cottage_after(edit state, "n") == (77, some(6), false)
}

test "a settled house has no figure and no mark" {
  var state = App(7)
  expect cottage_after(edit state, "snsnsns") == (77, some(1), false)
  expect cottage_after(edit state, "n\r") == (76, none, false)
  expect entry_of(state, 1).contains("settled for $950") and marked(state).is_empty()
}
