import ./crews { states_of_each_week }
import ./player { screen_of }

test "the forecast shows the odds of each coming turn, to the week's end" (seed: u32, now: Turn) {
  var week = Week(seed), frame = Frame((80, 3))
  for _ in 0..now { _ = week.take_turn(:wait) }
  draw_forecast(edit frame, week)

  text = frame.text()
  hours = text.lines()[0].words().list()
  chances = text.lines()[1].words().list()
  expect hours.has("night") and hours.size == min(13, calendar.turns_per_week - now)
  for ahead, hour in hours {
    expect hour == calendar.hour_name(now + ahead)
    expect chances[ahead] == "{week.odds(now + ahead).chance}%"
  }
}

// Reads one column of the forecast as a player would: the hour, the chance and the units of rain.
fn read_forecast(screen: Str, ahead: Size) -> (Text, Text, Int) {
  [hour, chance, dots] = screen.lines()[1..4].map(line => {
    cells = line.pad_end(80).char_list()[1 + 6 * ahead..7 + 6 * ahead]
    "{cells.map(cell => "{cell}").join("").trim()}"
  }) else panic("the forecast has three rows")

  (hour, chance, dots.strip_prefix("•x")?.to_int() else dots.count("•"))
}

test "on every screen, each hour has its own chance and its own amount of rain under it" {
  for state in states_of_each_week() {
    if state.shown_job() is none { continue }
    screen = screen_of(state)
    for ahead in 0..13 {
      turn = Turn.of(state.week.now + ahead) else {
        expect read_forecast(screen, ahead) == ("", "", 0)
        continue
      }

      odds = state.week.odds(turn)
      amount = if odds.chance == 0 { 0 } else { odds.rain }
      expect read_forecast(screen, ahead) == (calendar.hour_name(turn), "{odds.chance}%", amount)
    }
  }
}

expect drops(Odds { chance: 40, rain: 2 }) == "••" and drops(Odds { chance: 40, rain: 9 }) == "•x9"

test "rain is drawn only when some has fallen" {
  rain = each(0, 1, 9)
  var frame = Frame((54, 16))
  Sky(Week(1), rain, 0).draw(edit frame)
  expect frame.text().contains("/") == (rain > 0)
}

test "each chance in the forecast has its own shade" (seed: u32) {
  var frame = Frame((80, 3))
  draw_forecast(edit frame, Week(seed))
  for run in frame.runs()[1] {
    for word in run.text.words() {
      expect run.style
        == odds_style(word.trim_suffix("%").to_int() else panic("{word} isn't a chance"))
    }
  }
}
