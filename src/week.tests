// Takes whichever legal move `choice` picks, after ordering any lumber that's needed.
fn take_any_turn(edit week: Week, choice: Size) -> Report {
  week.order_lumber() catch _ {}
  current = week.job else panic("the week is over")
  var moves: List<Move> = [:wait]
  for at in 0..current.roof.sections.size {
    for task in Task.all {
      if not calendar.is_night(week.now) and current.roof.refusal(task, at, week.now) is none {
        moves.push(:work(task, at))
      }
    }
  }

  week.take_turn(moves[choice % moves.size])
}

test "a busy crew meets the same rain as an idle one" (seed: u32, crew: u32) {
  var busy = Week(seed), idle = Week(seed), rng = random.new(crew)
  while busy.job is not none {
    shown = busy.odds(busy.now)
    rain = take_any_turn(edit busy, rng.below(1000)).rain
    expect rain == idle.take_turn(:wait).rain
    expect rain == 0 or rain == shown.rain
  }
}

test "each house is settled once, in order, with all its rain counted" (seed: u32, crew: u32) {
  var week = Week(seed), rng = random.new(crew), fallen = 0
  while week.job is some(current) {
    area = current.roof.sections.size
    fallen += area * take_any_turn(edit week, rng.below(1000)).rain
  }

  expect week.settled.map(done => done.house) == houses.all[..week.settled.size]
  expect week.settled.sum(done => done.gutter + done.ceilings.sum(each => each.water)) == fallen
}

test "nobody works at night" {
  var week = Week(1)
  for _ in 0..12 { _ = week.take_turn(:wait) }
  expect week.take_turn(:work(:strip, 0)) fails TooDark {}
  _ = week.take_turn(:wait)
  expect week.take_turn(:work(:strip, 0)).turn == 13
}

test "an unfinished job is settled after Sunday night, with no bonus" {
  var week = Week(2)  // Section 2 has no rot in this week.
  _ = week.take_turn(:work(:strip, 2))
  _ = week.take_turn(:work(:shingle, 2))
  expect week.earnings() == 0
  while week.job is not none { _ = week.take_turn(:wait) }
  expect week.now == turns_per_week and week.settled.size == 1 and week.earnings() == 200
}
