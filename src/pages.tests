import ./app
import ./houses
import ./view
import ./words

test "the books list each house's bill, and the week's pay is their sum" {
  last = view.states_of_week(u32(each(1..9))).pop() else panic("a week has states")
  books = view.screen_of(last).replace("│", "").words().list().join(" ")
  var sum = 0
  for index, house in houses.all {
    pay = last.week.settled().get(index)?.bill().total() else 0
    expect books.contains("{house.name} {words.money(pay)} ")
    sum += pay

    details: Text = match last.week.settled().get(index) {
      none => "never started"
      some(done) => {
        shingled = done.roof.sections.count(section => section.surface is :shingled)
        ruined = done.ceilings.count(ceiling => ceiling.water >= 6)
        "{shingled} of {house.layout().size} shingled, {ruined} ceiling"
      }
    }

    expect books.contains("{house.name} {words.money(pay)} {details}")
  }

  expect books.contains("The week's pay {words.money(sum)} ")
}

test "the rules give the game's real numbers" {
  var state = app.App(1)
  rules = view.render(edit state, "?").text()
  for part in ["takes 4 hours: $60, plus $20 a section", "6 units ruin", "pays $200 a section"] {
    expect rules.contains(part)
  }
}

test "the rules say when lumber can be ordered" {
  var state = app.App(1)
  rules = view.press(edit state, "?")
  expect rules.contains("A late order, even at night, comes by morning.")
  expect rules.contains("The yard takes its last order at 1pm on Sunday.")
}

test "a crew that made $120 and ruined nothing hears nothing from the plasterer" {
  var state = app.App(25)
  books = view.press(edit state, "{"w".repeat(83)}sowwwwmnw\r")
  expect books.count("$120") == 2 and books.contains("0 ceilings ruined")
  expect not books.contains("plasterer")
  expect books.contains("A lean week. Every ceiling held, but it's beans for dinner.")
}

test "a crew that made $120 and ruined a ceiling gets the fruit basket" {
  var state = app.App(25)
  books = view.press(edit state, "{"w".repeat(10)}sowwmnsnsn{"w".repeat(72)}\r")
  expect books.count("$120") == 2 and books.contains("3 of 4 shingled, 1 ceiling ruined")
  expect books.contains("The plasterer sends a fruit basket, with his thanks.")
}

// The books, if the crew did no more work from here on.
fn books_after_stopping(take state: app.App) -> app.App {
  while state.week.job() is not none { state.take_turn(:wait) }
  while state.is_showing_bill() { state.close_bill() }
  state
}

test "the closing line goes by the week's pay, and the plasterer's by a ruined ceiling on any job" {
  set_time_limit(120s)
  var seen = Set<Text>(), early_damage = 0
  for seed in 0..60 {
    for stopped in view.states_of_week(u32(seed)) {
      if not stopped.is_showing_bill() { continue }
      state = books_after_stopping(stopped)
      pay = state.week.earnings()
      damage = state.week.settled().map(done => done.ceilings.any(ceiling => ceiling.water >= 6))
      books = view.screen_of(state)
      for (line, is_due) in [
        ("help-wanted page", pay <= 0),
        ("A lean week", 1 <= pay <= 2999 and not damage.has(true)),
        ("plasterer", 1 <= pay <= 2999 and damage.has(true)),
        ("The bills are paid.", 3000 <= pay <= 4499),
        ("A good week.", 4500 <= pay <= 5799),
      ] {
        expect books.contains(line) == is_due
        if is_due { _ = seen.add(line) }
      }

      if books.contains("plasterer") and damage.last() == some(false) { early_damage += 1 }
    }
  }

  expect seen.size == 5 and early_damage > 0
}

test "a ruined ceiling changes the closing line only for a pay of $1 to $2,999" {
  for pay in -100..7000 {
    expect (verdict(pay, true) != verdict(pay, false)) == (1 <= pay <= 2999)
  }
}
