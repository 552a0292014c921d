import ./clock

test "a seed always gives the same week" (seed: u32) { expect Weather(seed) == Weather(seed) }

test "a chance of n percent is wet on exactly n of the hundred rolls" {
  chance = each(0, 5, 50, 95, 100)
  var wet = 0
  for roll in 0..100 {
    spell = Spell { odds: Odds { chance, rain: 2 }, roll }
    if (Weather { spells: List.filled(turns_per_week, spell) }).rain(0) == 2 { wet += 1 }
  }

  expect wet == chance
}

test "it rains as often as the forecast says, whether or not the hour before was wet" {
  var shown = Map<(Percent, Bool), Int>(), wet = Map<(Percent, Bool), Int>()
  for seed in 0..2000 {
    weather = Weather(seed)
    for turn in 1..turns_per_week {
      group = (weather.odds(turn).chance, weather.rain(turn - 1) > 0)
      shown.increment(group)
      if weather.rain(turn) > 0 { wet.increment(group) }
    }
  }

  for group, count in shown {
    chance = F64(group.0) / 100.0
    deviation = (F64(count) * chance * (1.0 - chance)).sqrt()
    expect (F64(wet.get(group) else 0) - F64(count) * chance).abs() <= 4.0 * deviation
  }
}

test "every week starts fair and turns unsettled" (seed: u32) {
  weather = Weather(seed)
  expect weather.spells[..4].all(spell => spell.odds.chance <= 15)
  expect weather.spells.count(spell => spell.odds.chance >= 40) >= 12
}

test "a night brings three hours' rain" (seed: u32, turn: Turn) {
  rain = Weather(seed).odds(turn).rain
  expect if clock.is_night(turn) { rain is 3 | 6 | 9 } else { rain is 1..=3 }
}

// Sets the dice so that just the turns that `is_wet` picks get rain, as far as their odds allow.
pub fn load_dice(edit weather: Weather, except: Int?, is_wet: [Bool]) {
  for turn in 0..turns_per_week {
    if except != some(turn) {
      weather.spells[turn].roll = if is_wet[turn] { 0 } else { 99 }
    }
  }
}

// True if `hits` is within five standard deviations of what that chance gives. Fair dice miss that
// less than once in a million, which leaves room for the thousands of counts that the tests make.
pub fn is_likely(hits: Int, tries: Int, chance: Percent) -> Bool {
  (100 * hits - chance * tries).pow(2) <= 25 * tries * chance * (100 - chance)
}

test "each turn has a fair die of its own, which no other turn gives away" {
  set_time_limit(120s)
  weeks = List.filled_by(1000, seed => Weather(seed).spells.map(spell => spell.roll))
  for turn in 0..turns_per_week {
    for chance in [5, 25, 50, 75, 95] {
      expect is_likely(weeks.count(rolls => rolls[turn] < chance), weeks.size, chance)
    }

    for earlier in 0..turn {
      alike = weeks.count(rolls => (rolls[turn] < 50) == (rolls[earlier] < 50))
      expect is_likely(alike, weeks.size, 50)
    }
  }
}

// A new game picks one of these weeks. Over so many, a bias of about one point shows.
test "over all 100,000 weeks, each turn's die is fair to every chance" {
  set_time_limit(120s)
  var counts = List.filled(turns_per_week, [0; 100])
  for seed in 0..100_000 {
    for turn, spell in Weather(seed).spells { counts[turn][spell.roll] += 1 }
  }

  for faces in counts {
    for chance in 0..=100 { expect is_likely(faces[..chance].sum(), 100_000, chance) }
  }
}
