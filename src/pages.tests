import ./app
import ./crews { states_of_week }
import ./houses
import ./player { expect_after, one_line, press, screen_of }
import ./words

test "each started house shows one bill, and the books list them all and their sum" {
  seed = u32(each(1..9))
  states = states_of_week(seed, drives: each(false, true))
  last = states.last() else panic("a week has states")
  books = one_line(screen_of(last))
  var sum = 0, listing = ""
  for index, house in houses.all {
    bills = states.filter(state => state.is_showing_bill() and state.shown_house() == some(index))
    expect bills.size == if last.week.sites[index].stage is :unstarted { 0 } else { 1 }
    job = bills.first()?.shown_job() else {
      listing.add("{house.name} $0 never started ")
      continue
    }

    sum += job.bill().total()
    shingled = job.roof.sections.count(section => section.surface is :shingled)
    ruined = job.ceilings.count(ceiling => ceiling.water >= 6).with_noun("ceiling", "ceilings")
    listing.add("{house.name} {words.money(job.bill().total())} ")
    listing.add("{shingled} of {house.layout().size} shingled, {ruined} ruined ")
  }

  expect books.contains(listing) and books.contains("The week's pay {words.money(sum)} ")
  expect not books.contains("…")
}

test "a week with all five roofs finished goes straight from its last bill to the books" {
  var state = app.App(943), bill = ""
  for (keys, pay) in [
    ("snsnsnsn", "$950"),
    ("\rsnsnwsnsnsnsowwwwmwn", "$1,220"),
    ("\rsnsnsnsnsnswnsnsowsnsnmn", "$2,320"),
    ("\rswnsnsnsnsnsnswnsnsn", "$2,700"),
    ("\rsnsnsnswnsnsnsnsn", "$1,650"),
  ] {
    bill = one_line(press(edit state, keys))
    expect bill.contains("Your pay {pay} ")
  }

  expect bill.contains("Sunday, 3 hours left") and bill.contains("Earned $8,840")
  expect_after(edit state, "\r", [
    "The books for week 943",
    "cottage $950 4 of 4 shingled",
    "bungalow $1,220 6 of 6 shingled",
    "farmhouse $2,320 10 of 10 shingled",
    "manse $2,700 9 of 9 shingled",
    "barn $1,650 8 of 8 shingled",
    "The week's pay $8,840",
    "Grandpa nods, once.",
  ])
}

test "after Sunday night the bills come in order of number, each with its own rain and pay" {
  var state = app.App(7)
  manse = "d4sn"
  cottage = "d1snsn"
  first = press(edit state, "{manse}{cottage}{"w".repeat(84)}")
  expect first.contains("Job 1/5") and first.contains("Earned $400") and first.contains("↓18")

  second = press(edit state, "\r")
  expect second.contains("Job 4/5") and second.contains("Earned $600") and second.contains("↓81")
  expect second.contains("The night passes.") and second.contains("Out of time")
  expect press(edit state, "\r").contains("The books for week 7")
}

test "the rules give the game's real numbers" {
  var state = app.App(1)
  rules = press(edit state, "?")
  for part in ["takes 4 hours: $60, plus $20 a section", "6 units ruin", "pays $200 a section"] {
    expect rules.contains(part)
  }
}

test "the rules say when lumber can be ordered" {
  var state = app.App(1)
  rules = press(edit state, "?")
  expect rules.contains("A late order, even at night, comes by morning.")
  expect rules.contains("The yard takes its last order at 1pm on Sunday.")
}

test "the rules say that a mend takes the tarp off" {
  var state = app.App(1)
  mend = press(edit state, "?").lines().first_where(line => line.contains("m mend"))
    else panic("the rules have each key")
  expect mend.contains("once its lumber has come") and mend.contains("takes the tarp off")
}

test "the rules explain driving" {
  var state = app.App(1)
  rules = one_line(press(edit state, "?"))
  for part in [
    "five roofs",
    "d drive Opens the job board.",
    "take an hour",
    "aren't allowed at night or 6pm on Sunday",
    "after a bill, they're free at any hour",
    "It still rains on roofs you've left.",
  ] {
    expect rules.contains(part)
  }
}

test "a crew that made $120 and ruined nothing hears nothing from the plasterer" {
  var state = app.App(25)
  books = press(edit state, "{"w".repeat(83)}sowwwwmnw\r")
  expect books.count("$120") == 2 and books.contains("0 ceilings ruined")
  expect not books.contains("plasterer")
  expect books.contains("A lean week. Every ceiling held, but it's beans for dinner.")
}

test "a crew that made $120 and ruined a ceiling gets the fruit basket" {
  var state = app.App(25)
  books = press(edit state, "{"w".repeat(10)}sowwmnsnsn{"w".repeat(72)}\r")
  expect books.count("$120") == 2 and books.contains("3 of 4 shingled, 1 ceiling ruined")
  expect books.contains("The plasterer sends a fruit basket, with his thanks.")
}

// The books, if the crew did no more work from here on.
fn books_after_stopping(take state: app.App) -> app.App {
  while state.week.job() is not none { state.take_turn(:wait) }
  while state.is_showing_bill() { state.close_bill() }
  state
}

test "the closing line goes by the week's pay, and the plasterer's by a ruined ceiling on any job" {
  set_time_limit(120s)
  var seen = Set<Text>(), early_damage = 0
  for seed in 0..60 {
    for stopped in states_of_week(u32(seed)) {
      if not stopped.is_showing_bill() { continue }
      state = books_after_stopping(stopped)
      pay = state.week.earnings()
      damage = state.week.settled().map(job => job.ceilings.any(ceiling => ceiling.water >= 6))
      books = screen_of(state)
      for (line, is_due) in [
        ("help-wanted page", pay <= 0),
        ("A lean week", 1 <= pay <= 2999 and not damage.has(true)),
        ("plasterer", 1 <= pay <= 2999 and damage.has(true)),
        ("The bills are paid.", 3000 <= pay <= 4499),
        ("A good week.", 4500 <= pay <= 5799),
      ] {
        expect books.contains(line) == is_due
        if is_due { _ = seen.add(line) }
      }

      if books.contains("plasterer") and damage.last() == some(false) { early_damage += 1 }
    }
  }

  expect seen.size == 5 and early_damage > 0
}

test "a ruined ceiling changes the closing line only for a pay of $1 to $2,999" {
  for pay in -100..7000 {
    expect (verdict(pay, true) != verdict(pay, false)) == (1 <= pay <= 2999)
  }
}

test "the best closing lines start at $5,800 and $6,500, with or without a ruined ceiling" {
  (pay, line) = each(
    (5799, "A good week."),
    (5800, "The phone hasn't stopped ringing."),
    (6499, "The phone hasn't stopped ringing."),
    (6500, "Grandpa nods, once."),
  )
  expect verdict(pay, each(false, true)).starts_with(line)
}
