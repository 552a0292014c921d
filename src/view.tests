import random
import ./clock
import ./crews { is_on_job, states_of_each_week, states_of_neglect, states_of_week }
import ./player { down, escape, left, one_line, press, press_or_quit, render, right, screen_of, up }

test "keys pick a section, strip it and shingle it" {
  var state = App(2)
  expect press(edit state, "{left}s").contains("bare")
  expect press(edit state, "n").contains("Shingled 1/4") and state.week.now == 2
}

test "the first screen has the job, the forecast and the keys" {
  var state = App(2)
  screen = press(edit state, "")
  for part in ["Monday, 84 hours left", "Job 1/5", "7am", "pot of tea", "chance of rot", "quit"] {
    expect screen.contains(part)
  }
}

const roofing_line =
  "←↑↓→ pick  s strip  m mend  n nail  t tarp  o buy  w wait  d go  ? rules  q quit"

test "the line of keys has the arrows just while they pick a section" {
  (keys, line) = each(
    ("", roofing_line),
    ("w".repeat(12), roofing_line),
    ("?", "enter up the ladder  q quit"),
    ("d", "1-5 drive there  d close the board  q quit"),
    ("sq", "y quit  n keep roofing"),
    ("sqn", roofing_line),
    ("w".repeat(91), "enter pack up the truck  q quit"),
    ("{"w".repeat(91)}q", "y quit  n go back"),
    ("{"w".repeat(91)}\r", "p play a new week  r replay this one  q quit"),
  )
  var state = App(1)
  expect press(edit state, keys).lines()[23] == line
}

test "rot is found, ordered for, waited on and mended" {
  var state = App(1)
  expect press(edit state, "{left}s").contains("Press o to order lumber for $80, by noon.")
  expect press(edit state, "n").contains("Nails won't hold in rot.")
  expect press(edit state, "o").contains("The yard will have it here by noon.")

  // Another section comes up while this one waits, and this one comes back with its lumber.
  expect press(edit state, "tww{left}m").contains("Its lumber hasn't come yet.")
  expect press(edit state, "wm").contains("Ready to shingle")
}

test "a roof left open all week ruins a ceiling, which is announced once and billed" {
  var state = App(1), screens: List<Text> = [press(edit state, "s")]
  while not state.is_showing_bill() { screens.push(press(edit state, "w")) }
  expect screens.count(screen => screen.contains("Down comes the parlor ceiling.")) == 1
  expect press(edit state, "").contains("Your pay         -$400")
}

test "the rules fit on the screen, and no work is done behind them" {
  var state = App(1)
  screen = press(edit state, "?sw")
  expect screen.contains("waiting for wood.") and not screen.contains("…")
  expect press(edit state, "\r").contains("84 hours left")
}

test "Enter, Esc and ? each close the rules, and take no time" {
  var state = App { ..App(7), is_showing_rules: true }
  expect press(edit state, "").contains("Gathering Clouds")
  expect press(edit state, each("\r", escape, "?")).contains("84 hours left") and state == App(7)
}

test "quitting asks first once the week is under way" {
  var state = App(2)
  expect press(edit state, "{left}sq").contains("Give up on week 2?")
  expect not press(edit state, "wn").contains("Give up") and state.week.now == 1
}

test "q asks first on the week's last bill, and quits at once on the books" {
  var state = App(7)
  bill = press(edit state, "w".repeat(91))
  question = press_or_quit(edit state, "q") else ""
  expect bill.contains("Your pay") and question.contains("week 7?")
  expect press_or_quit(edit state, "\r") == some(question)
  expect press_or_quit(edit state, "n") == some(bill)

  books = one_line(press(edit state, "\r"))
  expect books.contains("The books for week 7") and books.contains("The week's pay $0")
  expect press_or_quit(edit state, "q") is none
}

// It goes by what the player has seen, which is a week with all its hours, or else the books.
fn expect_safe_quit(before: App, size: (Int, Int)) {
  seen = screen_of(App { ..before, is_showing_rules: false })
  has_nothing_to_lose = seen.contains("84 hours left") or seen.contains("The books for week")
  var state = copy before
  screen = press(edit state, "", size)
  question = press_or_quit(edit state, "q", size)
  expect (question is none) == has_nothing_to_lose
  if question is none { return }

  expect question is some(text) and text.contains("week {before.week.seed}?")
  for no in ["n", escape] {
    state = copy before
    expect press_or_quit(edit state, "qq\rwd1smto?pr{left}{no}", size) == some(screen)
    expect state == before
  }

  expect press_or_quit(edit state, "qy", size) is none
}

fn expect_safe_quit_on_each_page(state: App) {
  expect_safe_quit(state, (80, 24))
  expect_safe_quit(state, (60, 12))
  if not is_on_job(state) { return }
  expect_safe_quit(App { ..state, is_showing_job_board: true }, (80, 24))
  expect_safe_quit(App { ..state, is_showing_rules: true }, (80, 24))
}

test "q asks on every screen from the first turn to the books, and declining changes nothing" {
  set_time_limit(120s)
  for step, state in states_of_each_week() {
    is_mid_job = state.week.now > 1 and is_on_job(state)
    if not is_mid_job or step % 10 == 0 { expect_safe_quit_on_each_page(state) }
  }
}

test "on a bill with more of the week to come, n offers to keep roofing" {
  var state = App(7)
  expect press(edit state, "snsnsnsnq").lines()[23] == "y quit  n keep roofing"
}

test "q asks on the bill of a job that ends the week before Sunday night" {
  var state = App(7)
  expect press(edit state, "snsnsns{"w".repeat(82)}n").contains("Job done")
  expect state.week.now == clock.sunday_night and state.week.job() is none
  expect_safe_quit_on_each_page(state)
}

test "the week ends with the books, and can be replayed" {
  var state = App(2)
  screen = press(edit state, "{left}sn{"w".repeat(100)}\r")
  expect screen.count("$200") == 2 and screen.count("never started") == 4
  _ = press(edit state, "r")
  expect state == App(2)
}

test "the game pauses on a screen that's too small" (columns: u8, rows: u8) {
  var state = App(1)
  _ = press(edit state, "s", (Int(columns), Int(rows)))
  expect (state.week.now == 1) == (columns >= 80 and rows >= 24)
}

test "a game that has paused goes on in the middle of a larger terminal" {
  var state = App(7), session = ui.Session.new((80, 24))
  _ = render(edit session, edit state, "s")
  session.resize((79, 24))
  expect render(edit session, edit state, "").text().trim()
    == "Make the terminal at least 80 by 24, or press q to quit."
  _ = render(edit session, edit state, "n")

  session.resize((120, 40))
  screen = render(edit session, edit state, "").text()
  expect screen.contains("83 hours left") and screen.contains("Shingled 0/4")
  margin = " ".repeat(20)
  expect screen.lines()[27] == margin + roofing_line
  for row, line in screen.lines() {
    expect line.is_blank() or (row <= 27 and line.starts_with(margin) and line.char_count() <= 100)
  }
}

test "random keys play to the end of the week, and nothing on the way is cut off" {
  set_time_limit(120s)
  seed = each(0..8)
  var state = App(u32(seed)), rng = random.new(seed)
  keys: List<Text> = ["s", "m", "n", "n", "n", "o", "t", "\r", up, down, right, left, "onmsw"]
    + if each(false, true) { ["d", "{seed % 5 + 1}", "d{(seed + 2) % 5 + 1}"] } else { [] }
  while state.shown_job() is not none {
    expect not press(edit state, keys[rng.below(keys.size)]).contains("…")
  }
}

test "nothing is cut off on any house, with its whole roof open and every ceiling ruined" {
  set_time_limit(120s)
  index = each(0..houses.all.size)
  screens = states_of_neglect(index).map(state => screen_of(state))
  for screen in screens { expect not screen.contains("…") }

  bill = screens.last() else panic("a job has screens")
  expect bill.count("RUINED") == houses.all[index].rooms.size and bill.contains("Your pay")
}

test "each key makes its own move on the selected section, and a refused one costs nothing" {
  set_time_limit(120s)
  key = each("s", "m", "n", "t", "w", "o", "x", left)
  for step, seen in states_of_week(1) {
    job = seen.shown_job() else continue
    at = step % job.roof.sections.size
    var state = App { ..seen, selected: at }, expected = copy seen.week
    if is_on_job(seen) {
      match key {
        "s" => _ = expected.take_turn(:work(:strip, at))
        "m" => _ = expected.take_turn(:work(:mend, at))
        "n" => _ = expected.take_turn(:work(:shingle, at))
        "t" => _ = expected.take_turn(:work(:tarp, at))
        "w" => _ = expected.take_turn(:wait)
        "o" => expected.order_lumber()
        else => {}
      } catch _ {
        expected = copy seen.week
      }
    }

    _ = press(edit state, key)
    expect state.week == expected
  }
}

test "each arrow picks the nearest section that way, around the farmhouse's dormer" {
  // 0 1 2 3
  // 4 . . 5
  // 6 7 8 9
  (key, targets) = each(
    (up, [0, 1, 2, 3, 0, 3, 4, 4, 5, 5]),
    (down, [4, 4, 5, 5, 6, 9, 6, 7, 8, 9]),
    (right, [1, 2, 3, 3, 5, 5, 7, 8, 9, 9]),
    (left, [0, 0, 1, 2, 4, 4, 6, 6, 7, 8]),
  )
  arrival = states_of_week(1)
      .first_where(state => state.week.settled().size == 2 and is_on_job(state))
    else panic("the crew reaches the farmhouse")
  for from, target in targets {
    var state = App { ..arrival, selected: from }
    _ = press(edit state, key)
    expect state.selected == target
  }
}

test "p starts a week with a new number" {
  var state = states_of_week(1).pop() else panic("a week has states")
  Random.below.answer_next(4321)
  _ = press(edit state, "p")
  expect state == App(4321)
}

test "no run of keys, resizes and waits panics, and only a roofing key changes the week" (
  seed: u32,
) {
  set_time_limit(120s)
  var rng = random.new(seed), session = ui.Session.new((80, 24))
  var state = rng.choice(states_of_week(seed)) else panic("a week has states")
  roofing = ["s", "m", "n", "t", "o", "w", "1", "2", "3", "4", "5"]
  others = ["q", "d", "?", "\r", escape, up, down, right, left]
  for _ in 0..40 {
    key = if rng.below(2) == 0 {
      roofing[rng.below(roofing.size)]
    } else {
      others[rng.below(others.size)]
    }

    before = copy state.week
    session.resize((rng.between(75, 140), rng.between(22, 40)))
    session.advance(Duration.from_ms(rng.below(100_000)))
    _ = render(edit session, edit state, key)
    expect roofing.has(key) or state.week == before
  }
}

test "the header gives the day, the working hours that are left and the job, all week" {
  days = [
    "Monday", "Tuesday", "Wednesday", "Thursday", "Friday", "Saturday", "Sunday", "Week's end",
  ]
  for state in states_of_each_week() {
    house = state.shown_job()?.house else continue
    now = state.week.now
    hours = clock.working_hours(now, clock.weeks_end)
    index = houses.all.find(house) else panic("it's one of the week's houses")
    shown = one_line(screen_of(state).lines()[0])
    expect shown.starts_with(
      "{days[clock.day_of(now)]}, {hours.with_noun("hour", "hours")} left Job {index + 1}/5: {house.name} "
    )
  }
}
