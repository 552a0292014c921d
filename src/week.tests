import ./clock

// Takes whichever legal move `choice` picks, after ordering any lumber that's needed.
fn take_any_turn(edit week: Week, choice: Size) -> Report {
  week.order_lumber() catch _ {}
  job = week.job() else panic("the week is over")
  var moves: List<Move> = [:wait]
  for at in 0..job.roof.sections.size {
    for task in Task.all {
      if not clock.is_night(week.now) and job.roof.refusal(task, at, week.now) is none {
        moves.push(:work(task, at))
      }
    }
  }

  week.take_turn(moves[choice % moves.size])
}

test "a busy crew meets the same rain as an idle one" (seed: u32, crew: u32) {
  var busy = Week(seed), idle = Week(seed), rng = random.new(crew)
  while busy.job() is not none {
    shown = busy.odds(busy.now)
    rain = take_any_turn(edit busy, rng.below(1000)).rain
    expect rain == idle.take_turn(:wait).rain
    expect rain == 0 or rain == shown.rain
  }
}

test "a crew that never drives settles its houses once each, in order, with all their rain counted" (
  seed: u32,
  crew: u32,
) {
  var week = Week(seed), rng = random.new(crew), fallen = 0
  while week.job() is some(job) {
    area = job.roof.sections.size
    fallen += area * take_any_turn(edit week, rng.below(1000)).rain
  }

  expect week.settled().map(job => job.house) == houses.all[..week.settled().size]
  expect week.settled().sum(job => job.gutter + job.ceilings.sum(each => each.water)) == fallen
}

test "nobody works at night" {
  var week = Week(1)
  for _ in 0..12 { _ = week.take_turn(:wait) }
  expect week.take_turn(:work(:strip, 0)) fails TooDark {}
  _ = week.take_turn(:wait)
  expect week.take_turn(:work(:strip, 0)).turn == 13
}

test "an unfinished job is settled after Sunday night, with no bonus" {
  var week = Week(2)  // Section 2 has no rot in this week.
  _ = week.take_turn(:work(:strip, 2))
  _ = week.take_turn(:work(:shingle, 2))
  expect week.earnings() == 0
  while week.job() is not none { _ = week.take_turn(:wait) }
  expect week.now == turns_per_week and week.settled().size == 1 and week.earnings() == 200
}

// A crew that gets through the houses, but strips ahead and leaves sections open on the way.
pub fn hasty_move(week: Week, edit rng: random.Rng) -> Move {
  job = week.job() else panic("the week is over")
  if clock.is_night(week.now) { return :wait }
  var places = List.filled_by(job.roof.sections.size, at => Size(at))
  rng.shuffle(edit places)
  tasks: List<Task> = if rng.below(10) == 0 { [:tarp] } else { [:shingle, :mend, :strip] }
  for task in tasks {
    for at in places {
      if job.roof.refusal(task, at, week.now) is none { return :work(task, at) }
    }
  }

  :wait
}

// Plays a week, and keeps its books by hand from the moves and the leaks, without asking for a
// bill.
fn play_keeping_books(seed: u32) -> Week {
  var week = Week(seed), rng = random.new(seed), books = 0
  for index, house in houses.all {
    var water = List.filled(house.rooms.size, 0), left = house.layout().size, pay = 0
    while week.settled().size == index {
      job = week.job() else return week
      expect job.house == house and week.earnings() == books
      rot = job.roof.sections.count(section => section.visible_boards() == some(:rotten))
      if rot > 0 and week.now <= clock.sunday_1pm and rng.below(2) == 0 {
        week.order_lumber()
        pay -= 60 + 20 * rot
      }

      report = week.take_turn(hasty_move(week, edit rng))
      if report.move is some(:work(:shingle, _)) { (pay, left) = (pay + 200, left - 1) }
      flow = report.runoffs[index] else panic("it rains on the crew's house")
      for at, place in house.layout() { water[place.column] += flow.leaked[at] }
      expect (week.settled().size > index) == (left == 0 or week.now == clock.weeks_end)
    }

    if left == 0 { pay += house.bonus }
    for column, room in house.rooms {
      if water[column] >= 6 { pay -= room.ceiling_cost }
    }

    books += pay
    expect week.settled()[index].bill().total() == pay and week.earnings() == books
  }

  expect week.job() is none
  week
}

test "the week's pay matches books that are kept by hand" {
  weeks = List.filled_by(40, seed => play_keeping_books(u32(seed)))

  // Between them, these weeks have every kind of bill.
  jobs = weeks.flat_map(week => week.settled())
  expect jobs.any(job => job.bill().lumber > 0) and jobs.any(job => job.bill().total() < 0)
  expect jobs.any(job => not job.roof.is_finished())
  expect jobs.any(job => job.house == houses.all[3] and job.roof.is_finished())
}

// This week as the player knows it, with other rot under the worn shingles and other rain to come.
// It has another seed too, since the screen could work both out from that. If the player is about
// to work on `at`, that section's rot and this turn's rain stay as they are.
pub fn with_secrets(take week: Week, has_rot: [Bool], is_wet: [Bool], at: Size?) -> Week {
  week.seed +%= 1
  for house in 0..week.sites.size {
    job.hide_rot(
      edit week.sites[house].job,
      if week.crew_at == some(house) { at } else { none },
      has_rot,
    )
  }

  weather.load_dice(edit week.weather, if at is none { none } else { week.now }, is_wet)
  week
}

// Strips a copy of each house to find out what the week has hidden there.
fn survey(seed: u32) -> List<roof.Condition> {
  var found = List<roof.Condition>()
  for index in 0..houses.all.size {
    var job = nth_job(seed, index)
    for at in 0..job.roof.sections.size {
      sags = job.roof.sections[at].sags
      job.work(:strip, at, 0)
      found.push(roof.Condition { sags, has_rot: job.roof.sections[at].needs_lumber() })
    }
  }

  found
}

test "on each section of each house, rot is 70% likely under a sag and 15% otherwise" {
  set_time_limit(120s)
  weeks = List.filled_by(3000, seed => survey(u32(seed)))
  for at in 0..weeks[0].size {
    for (sags, chance) in [(true, 70), (false, 15)] {
      alike = weeks.filter(found => found[at].sags == sags)
      expect alike.size > 500
      expect weather.is_likely(alike.count(found => found[at].has_rot), alike.size, chance)

      // Nor does the rot on any other section, in this house or another, change those odds.
      for other in 0..at {
        tipped = alike.count(found => found[other].has_rot)
        both = alike.count(found => found[other].has_rot and found[at].has_rot)
        expect weather.is_likely(both, tipped, chance)
      }
    }
  }
}

test "over all 100,000 weeks, each section has rot as often as the screen says" {
  set_time_limit(120s)
  weeks = List.filled_by(100_000, seed => survey(u32(seed)))
  for at in 0..weeks[0].size {
    for (sags, chance) in [(true, 70), (false, 15)] {
      rotten = weeks.count(found => found[at] == roof.Condition { sags, has_rot: true })
      expect weather.is_likely(rotten, weeks.count(found => found[at].sags == sags), chance)
    }
  }
}

// Players pass these numbers on, so a change to the order of the draws would spoil their weeks.
test "week 7 is the week that it has always been" {
  sky = Week(7).weather
  expect List.filled_by(13, turn => sky.odds(turn).chance)
    == [5, 15, 15, 15, 15, 0, 0, 5, 30, 90, 85, 60, 70]
  expect List.filled_by(turns_per_week, turn => "{sky.rain(turn)}").join("")
    == "0000100011013000011000300000022200000000033301000000033000010000001100000010000000000033339"
  rot = survey(7).map(found => if found.has_rot { "x" } else { "." }).join("")
  expect rot[..29] == ".........x..xx.xx.x.........."
  expect rot[29..] == "....x.xx"  // the barn
}
