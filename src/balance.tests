// Simple crews play many weeks, to check that the game rewards the choices that it's about. They
// see only what a player sees.
import ./clock
import ./job { Job, ceiling_limit }
import ./roof { Roof, Task }
import ./runoff
import ./week { Move, Week }

data Crew { reads_forecast: Bool, strips_ahead: Bool }

// Roughly what the rain would cost before the next chance to work, if the roof were left like this.
fn risk(week: Week, job: Job, proposed: Roof) -> Int {
  last = if clock.is_night(week.now + 1) { week.now + 1 } else { week.now }
  var cost = 0
  for turn in week.now..=last {
    odds = week.odds(turn)
    cost += odds.chance * damage(job, proposed, odds.rain) / 100
  }

  cost
}

fn damage(job: Job, proposed: Roof, rain: Int) -> Int {
  var cost = 0
  for at, amount in runoff.pour(proposed, rain).leaked {
    ceiling = job.ceilings[proposed.sections[at].place.column]
    if ceiling.is_ruined() { continue }
    is_last_straw = ceiling.water + amount >= ceiling_limit
    cost += ceiling.room.ceiling_cost * (if is_last_straw { 12 } else { amount }) / 12
  }

  cost
}

fn worth(crew: Crew, task: Task, section: roof.Section) -> Int {
  match task {
    :shingle => 130
    :mend => 120
    :strip if crew.strips_ahead and section.sags => 110
    :strip => 60 + 10 * section.place.row
    :tarp => -1
  }
}

fn choose(crew: Crew, week: Week, job: Job) -> Move {
  if clock.is_night(week.now) { return :wait }
  caution = if crew.reads_forecast { 1 } else { 0 }
  var best = Move.wait, best_score = -caution * risk(week, job, job.roof)
  for at, section in job.roof.sections {
    for task in Task.all {
      is_ahead = job.roof.sections[at + 1..].any(lower => lower.surface is not :shingled)
      if is_ahead and not crew.strips_ahead { continue }

      var proposed = copy job.roof
      proposed.work(task, at, week.now) catch _ { continue }
      score = worth(crew, task, section) - caution * risk(week, job, proposed)
      if score > best_score { (best, best_score) = (:work(task, at), score) }
    }
  }

  best
}

// A full week finishes four houses. The fifth is there for a quick crew's spare hours.
data Record { mean_earnings: Int, full_weeks: Int, ruined: Int }

fn play_100_weeks(crew: Crew) -> Record {
  var earnings = 0, full_weeks = 0, ruined = 0
  for seed in 0..100 {
    var week = Week(u32(seed))
    while week.job() is some(job) {
      _ = week.take_turn(choose(crew, week, job))
      if week.job() is not none {
        week.order_lumber() catch _ {}
      }
    }

    earnings += week.earnings()
    ruined += week.settled().sum(job => job.ruined_ceilings().size)
    if week.settled().count(job => job.roof.is_finished()) >= 4 { full_weeks += 1 }
  }

  Record { mean_earnings: earnings / 100, full_weeks, ruined }
}

test "reading the forecast pays, stripping ahead pays, and doing both pays best" {
  set_time_limit(120s)
  neither = play_100_weeks(Crew { reads_forecast: false, strips_ahead: false })
  bold = play_100_weeks(Crew { reads_forecast: false, strips_ahead: true })
  timid = play_100_weeks(Crew { reads_forecast: true, strips_ahead: false })
  both = play_100_weeks(Crew { reads_forecast: true, strips_ahead: true })
  for one in [bold, timid] {
    expect neither.mean_earnings + 500 < one.mean_earnings < both.mean_earnings - 500
  }

  // The bold crew ruins ceilings, and the timid one runs out of week.
  expect bold.ruined > 2 * both.ruined
  expect timid.full_weeks < 20 and both.full_weeks > 70
}
