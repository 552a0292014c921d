test "the forecast shows the odds of each coming turn, to the week's end" (seed: u32, now: Turn) {
  var week = Week(seed), frame = Frame((80, 3))
  for _ in 0..now { _ = week.take_turn(:wait) }
  draw_forecast(edit frame, week)

  text = frame.text()
  hours = text.lines()[0].words().list()
  chances = text.lines()[1].words().list()
  expect hours.has("night") and hours.size == min(13, calendar.turns_per_week - now)
  for ahead, hour in hours {
    expect hour == calendar.hour_name(now + ahead)
    expect chances[ahead] == "{week.odds(now + ahead).chance}%"
  }
}

expect drops(Odds { chance: 40, rain: 2 }) == "••" and drops(Odds { chance: 40, rain: 9 }) == "•x9"

test "rain is drawn only when some has fallen" {
  rain = each(0, 1, 9)
  var frame = Frame((54, 17))
  Sky(Week(1), rain, 0).draw(edit frame)
  expect frame.text().contains("/") == (rain > 0)
}
