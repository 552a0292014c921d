import ./app { App }
import ./calendar
import ./clock
import ./crews { is_on_job, states_of_week }
import ./player { escape, expect_after, left, one_line, press, up }

// The job board's words, on one line.
fn read_board(take state: App) -> Text { one_line(press(edit state, "d")) }

// A slow model of the figure, which counts each kind of task by itself.
fn tasks_left(covering: Roof) -> Int {
  strips = covering.sections.count(section => section.surface is :worn)
  mends =
    covering.sections.count(section => section.visible_boards() is some(:rotten | :ordered(_)))
  shinglings = covering.sections.count(section => section.surface is not :shingled)
  strips + mends + shinglings
}

// A slow model of the mark, which spends the week's working hours one at a time.
fn is_past_saving(game: Week, at: Size) -> Bool {
  if game.sites[at].stage is :settled { return false }
  has_rot = game.sites[at].job.roof.sections.any(each => each.visible_boards() == some(:rotten))
  if has_rot and game.now > clock.sunday_1pm { return true }

  var needed = tasks_left(game.sites[at].job.roof)
  if game.crew_at != some(at) and not game.is_drive_free { needed += 1 }
  for turn in game.now..clock.weeks_end {
    if not clock.is_night(turn) { needed -= 1 }
  }

  needed > 0
}

fn expected_entry(game: Week, at: Size) -> Text {
  if game.sites[at].stage is :settled { return expected_facts(game, at) }
  hours = tasks_left(game.sites[at].job.roof)
  "{expected_facts(game, at)} {hours} {if hours == 1 { "hour" } else { "hours" }} of work"
}

fn expected_facts(game: Week, at: Size) -> Text {
  current = game.sites[at].job
  sections = current.roof.sections
  pay = words.money(current.bill().total())
  crew = if game.crew_at == some(at) { " ← the crew" } else { "" }
  mark = if is_past_saving(game, at) { " ** TOO LATE **" } else { "" }
  books = if game.sites[at].stage is :settled { "settled for {pay}" } else { "{pay} so far" }
  shingled = sections.count(section => section.surface is :shingled)
  open = sections.count(section => section.surface is :open)
  text = "{at + 1} {current.house.name}{crew}{mark} {books} ${current.house.bonus} bonus, "
    + "{shingled} of {sections.size} shingled, {open} open"

  // The first turn at which anything there could be mended.
  for turn in game.now..clock.weeks_end {
    for section in 0..sections.size {
      if current.roof.refusal(:mend, section, turn) is not none { continue }
      if turn == game.now { return "{text}, lumber is here" }
      return "{text}, lumber by {calendar.hour_name(turn)}"
    }
  }

  text
}

test "the board tells the truth about each house and about a drive, all week" {
  set_time_limit(120s)
  var boards = List<Text>()
  for state in [1, 2, 3, 4].flat_map(seed => states_of_week(u32(seed), drives: true)) {
    if not is_on_job(state) { continue }
    here = state.week.crew_at else panic("the crew is on a job")
    board = read_board(state)
    entries = List.filled_by(5, at => expected_entry(state.week, at)).join(" ")
    expect board.contains("{entries} ╰") and not board.contains("…")
    expect board.contains(
      "The crew is at house {here + 1}: {state.week.sites[here].job.house.name}."
    )

    for to, site in state.week.sites {
      if to == here or site.stage is :settled { continue }
      var driven = copy state
      driven.drive(to)
      expect board.contains("Driving is free")
        == (driven.notice is none and driven.week.now == state.week.now)
      expect board.contains("Driving takes 1 hour") == (driven.week.now == state.week.now + 1)
    }

    boards.push(board)
  }

  for part in [
    "settled for", "lumber is here", "lumber by", "is free", "takes 1 hour", "too dark", "TOO LATE",
  ] {
    expect boards.any(board => board.contains(part))
  }
}

test "the board has the forecast, and nothing happens behind it until d or Esc closes it" {
  var state = App(25)
  site = press(edit state, "ss")
  before = copy state
  expect press(edit state, "dsmntow06\r{up}").lines()[..4] == site.lines()[..4]
  expect press(edit state, each("d", escape)) == site and state == before
}

test "a number closes the board, and each refused drive is explained and costs nothing" {
  (keys, number, answer) = each(
    ("", 1, "The crew is already at that house."),
    ("snsnsnsn\r", 1, "That house is settled"),
    ("w".repeat(12), 2, "It's night, and too dark to drive."),
    ("w".repeat(89), 2, "It's too late to drive. This is the week's last hour."),
  )
  var state = App(7)
  _ = press(edit state, keys)
  before = copy state.week
  screen = press(edit state, "d{number}")
  expect screen.contains(answer) and not screen.contains("job board") and state.week == before
}

test "there's no board over a bill or the books, and no drive without the board" {
  var state = App(7)
  _ = press(edit state, each("", "snsnsnsn", "{"w".repeat(91)}\r"))
  before = copy state
  _ = press(edit state, if state.week.now == 0 { "2" } else { "d2" })
  expect state == before
}

fn expect_on_board(edit state: App, parts: [Str]) {
  expect_after(edit state, "d", parts)
  _ = press(edit state, "d")
}

test "the crew may start anywhere for free, and a later drive takes an hour" {
  var state = App(1)
  expect read_board(state).count(" bonus, 0 of ") == 5
  expect_on_board(edit state, ["The crew is at house 1: Aunt Bea's cottage.", "Driving is free"])
  expect_after(edit state, "d4", [
    "84 hours left Job 4/5: Judge Pell's manse",
    "Wait for blue sky.",
  ])
  expect_after(edit state, "d5", ["84 hours left Job 5/5: Gil's hay barn", "Shingled 0/8"])
  expect_after(edit state, "wd1", ["82 hours left Job 1/5: Aunt Bea's cottage Earned $0 9am"])
}

test "a roof that's left open leaks, and is reported and warned of from the next house" {
  var state = App(25)
  warning = "1 section open (1 elsewhere). Rain chance tonight: 30%."
  expect_after(edit state, "{"w".repeat(9)}sod2", [
    "73 hours left Job 2/5: The Okafor bungalow Earned $0 6pm",
    "4 units leaked in elsewhere, and 1 ceiling fell.",
    warning,
  ])
  expect_on_board(edit state, [
    warning,
    "cottage -$480 so far $150 bonus, 0 of 4 shingled, 1 open, lumber by 7am",
  ])
  expect_after(edit state, "wd1", ["Job 2/5", "It's night, and too dark to drive."])
  expect_after(edit state, "wd1", [
    "Tuesday, 71 hours left Job 1/5",
    "$0 8am",
    "44 = 22 gutter + 22 inside",
  ])
  expect_after(edit state, "m", ["Dad fits new boards."])
}

test "the crew works elsewhere while lumber is on its way" {
  var state = App(25)
  expect_after(edit state, "sotd2", ["Job 2/5: The Okafor bungalow Earned $0 10am", "Lumber $0"])
  expect_after(edit state, "o", ["you've uncovered no new rot", "Lumber $0"])
  expect_on_board(edit state, ["0 of 4 shingled, 0 open, lumber by noon"])
  expect_after(edit state, "sn", [])
  expect_on_board(edit state, ["0 of 4 shingled, 0 open, lumber is here"])
  expect_after(edit state, "d1m", ["Dad fits new boards.", "Lumber -$80", "77 hours left"])
  expect_on_board(edit state, ["bungalow $200 so far $250 bonus, 1 of 6 shingled"])
}

test "after a bill the crew goes back to a started house, and may drive on for free" {
  var state = App(7)
  expect_after(edit state, "d3wd1{"sn".repeat(4)}", ["Job 1/5", "Your pay $950"])
  expect_after(edit state, "\r", ["74 hours left Job 3/5", "30 = 30 gutter + 0 inside"])
  expect_after(edit state, "d1", ["74 hours left Job 3/5", "That house is settled"])
  expect_after(edit state, "d3", ["74 hours left Job 3/5", "already at that house"])
  expect_after(edit state, "d4", ["74 hours left Job 4/5: Judge Pell's manse"])
}

test "after a job that's finished in the last hour, Sunday night still falls on an open roof" {
  var state = App(25)
  expect_after(edit state, "d2{"sn".repeat(5)}stwd1{"w".repeat(73)}sd2n", [
    "0 hours left Job 2/5",
    "Your pay $1,450",
    "4 units leaked in elsewhere",
  ])
  expect_after(edit state, "\r", ["Job 1/5", "Night falls. Press w to end the week."])
  expect_after(edit state, "w", ["Job 1/5", "Parlor -$400", "Your pay -$400"])
  expect_after(edit state, "\r", [
    "The week's pay $1,050",
    "farmhouse $0 never started",
    "manse $0 never started",
    "barn $0 never started",
  ])
}

test "there's no drive at 6pm on Sunday, and each started house has its bill after that night" {
  var state = App(25)
  expect_after(edit state, "d5wd3{"w".repeat(87)}", ["Sunday, 1 hour left Job 3/5", "$0 6pm"])
  expect_after(edit state, "d1", ["Sunday, 1 hour left Job 3/5", "It's too late to drive."])
  expect_after(edit state, "ww", ["Job 3/5", "Your pay $0", "410 = 410 gutter"])
  expect_after(edit state, "\r", ["Job 5/5", "Your pay $0", "328 = 328 gutter"])
  expect_after(edit state, "\r", [
    "The week's pay $0",
    "cottage $0 never started",
    "bungalow $0 never started",
    "manse $0 never started",
  ])
}

test "a crew that never drives goes from the cottage to the bungalow" {
  var state = App(7)
  expect_after(edit state, "{"sn".repeat(4)}\r", [
    "76 hours left Job 2/5: The Okafor bungalow Earned $950",
  ])
}

// The two lines that the board has for that house.
fn entry_of(take state: App, number: Int) -> Text {
  lines = press(edit state, "d").lines()
  at = lines.find_where(line => line.starts_with("│  {number}  ")) else panic("it's on the board")
  "{lines[at]}\n{lines[at + 1]}"
}

// The numbers of the houses that the board marks as too late.
fn marked(state: App) -> List<Int> {
  [1, 2, 3, 4, 5].filter(number => entry_of(state, number).contains("** TOO LATE **"))
}

fn figure_of(state: App, number: Int) -> Int? {
  (before, after) = entry_of(state, number).cut_text(" hour")
  if after is none { none } else { (try before.words().last()).to_int() }
}

// Presses each run of keys in turn, and reads the cottage's figure after it.
fn cottage_figures(edit state: App, runs: [Str]) -> List<Int?> {
  var figures = List<Int?>()
  for keys in runs {
    _ = press(edit state, keys)
    figures.push(figure_of(state, 1))
  }

  figures
}

test "a house starts with two hours of work for each section, whatever rot it hides" {
  state = App(each(7, 25))
  expect [1, 2, 3, 4, 5].map(number => figure_of(state, number)) == [8, 12, 20, 18, 16]
  expect marked(state).is_empty()
  expect read_board(state).contains("The job board (hours leave out hidden rot)")
}

test "a strip or a shingling takes an hour off the figure, and a tarp or a wait doesn't" {
  var state = App(7)
  expect cottage_figures(edit state, ["s", "t", "n", "w"]) == [7, 7, 6, 6]
}

test "rot that's found adds an hour for its mend, and none for its lumber" {
  var state = App(25)
  expect cottage_figures(edit state, ["s", "o", "wwww"]) == [8, 8, 8]
  expect entry_of(state, 1).contains("lumber is here")
  expect cottage_figures(edit state, ["m", "n"]) == [7, 6]
}

test "a settled house has no figure and no mark" {
  var state = App(7)
  expect cottage_figures(edit state, ["snsnsns", "n\r"]) == [1, none]
  expect entry_of(state, 1).contains("settled for $950") and marked(state).is_empty()
}

test "the mark counts the drive, spares a tie, and doesn't stop the crew from going" {
  var state = App(7)
  expect_after(edit state, "w".repeat(70), ["Saturday, 19 hours left", "$0 noon"])
  expect marked(state) == [3]
  expect_after(edit state, "w", ["18 hours left"])
  expect marked(state) == [3, 4]
  expect_after(edit state, "d4", ["17 hours left Job 4/5"])
}

test "the crew's own house needs no drive, and can be worked on once it's marked" {
  var state = App(7)
  expect_after(edit state, "d4{"w".repeat(71)}", ["18 hours left"])
  expect marked(state) == [3]
  expect_after(edit state, "w", ["17 hours left"])
  expect marked(state) == [3, 4]
  expect_after(edit state, "s", ["16 hours left", "Jo strips it: sound."])
  expect figure_of(state, 4) == some(17) and marked(state) == [3, 4, 5]
  expect_after(edit state, "n", ["15 hours left", "Shingled 1/9"])
}

test "a free drive adds no hour" {
  var state = App(7)
  expect_after(edit state, "{"w".repeat(62)}snwsnsnsn\r", ["18 hours left Job 2/5"])
  expect_on_board(edit state, ["Driving is free"])
  expect marked(state) == [3]
  expect_after(edit state, "w", ["17 hours left"])
  expect marked(state) == [3, 4]
}

test "a house that ties with the hours left is finished in the week's last hour" {
  var state = App(7)
  _ = press(edit state, "{"w".repeat(70)}d4")
  while not state.is_showing_bill() {
    expect not marked(state).has(4)
    _ = press(edit state, if clock.is_night(state.week.now) { "w" } else { "ns" })
  }

  expect state.week.now == clock.sunday_night and state.week.sites[3].job.roof.is_finished()
}

test "reading the marks costs nothing" {
  var state = App(7)
  _ = press(edit state, "w".repeat(each(71, 77, 89, 90)))
  before = copy state
  expect press(edit state, "d").contains("TOO LATE")
  expect not press(edit state, each("d", escape)).contains("TOO LATE") and state == before
}

test "on Sunday night every house is marked but one that's settled" {
  var state = App(7)
  expect_after(edit state, "snsnsnsn\r{"w".repeat(82)}", ["0 hours left"])
  expect marked(state) == [2, 3, 4, 5]
}

// The farmhouse has the most sections, and no house has a longer name.
test "the figure and the mark fit beside the longest facts and a loss in the thousands" {
  var state = App(7)
  state.drive(2)
  for at in 0..10 { state.take_turn(:work(:strip, at)) }
  while state.week.now < 73 { state.take_turn(:wait) }
  _ = press(edit state, "oww")
  expect entry_of(state, 3) == """
    │  3  Lindqvist farmhouse  ← the crew      ** TOO LATE **      -$1,710 so far  │
    │     $400 bonus, 0 of 10 shingled, 10 open, lumber by night 15 hours of work  │
    """
}

// Presses the keys, and reads the hours left, and the cottage's figure and mark.
fn cottage_after(edit state: App, keys: Str) -> (Int, Int?, Bool) {
  hours_left = press(edit state, keys).words().get(1)?.to_int() else panic("there's a header")
  (hours_left, figure_of(state, 1), marked(state).has(1))
}

test "rot in sight with no lumber marks a house once the yard has closed, and work goes on" {
  var state = App(25)
  expect cottage_after(edit state, "stsnst{"w".repeat(78)}") == (6, some(5), false)
  expect cottage_after(edit state, "w") == (5, some(5), true)
  expect_after(edit state, "s", ["4 hours left", "Jo strips it"])
}

test "rot that has its lumber doesn't mark a house, which can still be finished" {
  var state = App(25)
  expect cottage_after(edit state, "sotsnst{"w".repeat(79)}") == (5, some(5), false)
  expect entry_of(state, 1).contains("lumber is here")
  expect_after(edit state, "mnnsn", ["Job done", "Your pay $870"])
}

test "after the yard has closed, hidden rot marks a house only once it's found" {
  var state = App(25)
  expect cottage_after(edit state, "{left}sn{left}{up}sn{"w".repeat(81)}") == (5, some(4), false)
  expect cottage_after(edit state, "s") == (4, some(4), true)
  expect_after(edit state, "", ["Jo strips it: rot!"])
}
