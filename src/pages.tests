import ./app
import ./view
import ./words

test "the books list each house's bill, and the week's pay is their sum" {
  last = view.states_of_week(u32(each(1..9))).pop() else panic("a week has states")
  books = view.screen_of(last).replace("│", "").words().list().join(" ")
  var sum = 0
  for index, house in houses.all {
    pay = last.week.settled.get(index)?.bill().total() else 0
    expect books.contains("{house.name} {words.money(pay)} ")
    sum += pay

    details: Text = match last.week.settled.get(index) {
      none => "never started"
      some(done) => {
        shingled = done.roof.sections.count(section => section.surface is :shingled)
        ruined = done.ceilings.count(ceiling => ceiling.water >= 6)
        "{shingled} of {house.layout().size} shingled, {ruined} ceiling"
      }
    }

    expect books.contains("{house.name} {words.money(pay)} {details}")
  }

  expect books.contains("The week's pay {words.money(sum)} ")
}

test "the rules give the game's real numbers" {
  var state = app.App(1)
  rules = view.render(edit state, "?").text()
  for part in ["takes 4 hours: $60, plus $20 a section", "6 units ruin", "pays $200 a section"] {
    expect rules.contains(part)
  }
}

test "the rules say when lumber can be ordered" {
  var state = app.App(1)
  rules = view.press(edit state, "?")
  expect rules.contains("A late order, even at night, comes by morning.")
  expect rules.contains("The yard takes its last order at 1pm on Sunday.")
}

test "a crew that made $120 and ruined nothing hears nothing from the plasterer" {
  var state = app.App(25)
  books = view.press(edit state, "{"w".repeat(83)}sowwwwmnw\r")
  expect books.count("$120") == 2 and books.contains("0 ceilings ruined")
  expect not books.contains("plasterer") and books.contains("A lean week")
}

test "a crew that made $120 and ruined a ceiling gets the fruit basket" {
  var state = app.App(25)
  books = view.press(edit state, "{"w".repeat(10)}sowwmnsnsn{"w".repeat(72)}\r")
  expect books.count("$120") == 2 and books.contains("3 of 4 shingled, 1 ceiling ruined")
  expect books.contains("The plasterer sends a fruit basket, with his thanks.")
}
