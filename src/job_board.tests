import ./app { App }
import ./view

// The board's words on one line, without its border. It's closed again.
pub fn read_board(take state: App) -> Text {
  view.press(edit state, "d").replace("│", "").words().list().join(" ")
}

fn expected_entry(game: Week, at: Size) -> Text {
  current = game.sites[at].job
  sections = current.roof.sections
  pay = words.money(current.bill().total())
  crew = if game.crew_at == some(at) { " ← the crew" } else { "" }
  books = if game.sites[at].stage is :settled { "settled for {pay}" } else { "{pay} so far" }
  shingled = sections.count(section => section.surface is :shingled)
  open = sections.count(section => section.surface is :open)
  text = "{at + 1} {current.house.name}{crew} {books} ${current.house.bonus} bonus, "
    + "{shingled} of {sections.size} shingled, {open} open"

  // The first turn at which anything there could be mended.
  for turn in game.now..91 {
    for section in 0..sections.size {
      if current.roof.refusal(:mend, section, turn) is not none { continue }
      if turn == game.now { return "{text}, lumber is here" }
      return "{text}, lumber by {calendar.hour_name(turn)}"
    }
  }

  text
}

test "the board tells the truth about each house and about a drive, all week" {
  set_time_limit(120s)
  var boards = List<Text>()
  for state in [1, 2, 3, 4].flat_map(seed => view.states_of_roaming(u32(seed))) {
    here = state.week.crew_at else continue
    if state.is_showing_bill() { continue }
    board = read_board(state)
    entries = List.filled_by(5, at => expected_entry(state.week, at)).join(" ")
    expect board.contains("{entries} ╰") and not board.contains("…")
    expect board.contains(
      "The crew is at house {here + 1}: {state.week.sites[here].job.house.name}."
    )

    for to, site in state.week.sites {
      if to == here or site.stage is :settled { continue }
      var driven = copy state
      driven.drive(to)
      expect board.contains("Driving is free")
        == (driven.notice is none and driven.week.now == state.week.now)
      expect board.contains("Driving takes 1 hour") == (driven.week.now == state.week.now + 1)
    }

    boards.push(board)
  }

  for part in [
    "settled for", "lumber is here", "lumber by", "is free", "takes 1 hour", "too dark",
  ] {
    expect boards.any(board => board.contains(part))
  }
}

test "the board has the forecast, and nothing happens behind it until d or Esc closes it" {
  var state = App(25)
  site = view.press(edit state, "ss")
  before = copy state
  expect view.press(edit state, "dsmntow06\r\x1b[A").lines()[..4] == site.lines()[..4]
  expect view.press(edit state, each("d", "\x1b")) == site and state == before
}

test "a number closes the board, and each refused drive is explained and costs nothing" {
  (keys, number, answer) = each(
    ("", 1, "The crew is already at that house."),
    ("snsnsnsn\r", 1, "That house is settled"),
    ("w".repeat(12), 2, "It's night, and too dark to drive."),
    ("w".repeat(89), 2, "It's too late to drive. This is the week's last hour."),
  )
  var state = App(7)
  _ = view.press(edit state, keys)
  before = copy state.week
  screen = view.press(edit state, "d{number}")
  expect screen.contains(answer) and not screen.contains("job board") and state.week == before
}

test "there's no board over a bill or the books, and no drive without the board" {
  var state = App(7)
  _ = view.press(edit state, each("", "snsnsnsn", "{"w".repeat(91)}\r"))
  before = copy state
  _ = view.press(edit state, if state.week.now == 0 { "2" } else { "d2" })
  expect state == before
}
