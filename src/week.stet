// A whole game: the jobs share one clock and one sky.
import random
import ./calendar { Time, Turn, turns_per_week }
import ./houses { Dollars }
import ./job { Job }
import ./roof { Task }
import ./runoff { Runoff }
import ./weather { Odds, Rain, Weather }

pub type Move = work(Task, Size) | wait

// What happened in one turn. The work comes first, and then the rain.
pub data Report { turn: Turn, move: Move, rain: Rain, runoff: Runoff }

pub type TooDark {}

// `job` is none once the week is over. `weather` is private, so the screen sees only the odds.
pub type Week {
  pub readonly seed: u32,
  pub readonly now: Time = 0,
  pub readonly job: Job?,
  pub readonly settled: List<Job> = [],
  weather: Weather,
}
  claim @job is none or @now < turns_per_week

  // The houses are settled in order, so none is paid for twice and none is skipped.
  claim @settled.size <= houses.all.size
  claim every at, done in @settled { done.house == houses.all[at] }
  claim if @job is some(current) {
    @settled.size < houses.all.size and current.house == houses.all[@settled.size]
  }

  // No job is settled unfinished before the week is out, and the work never stops early.
  claim @now == turns_per_week or @settled.all(done => done.roof.is_finished())
  claim @job is not none or @settled.size == houses.all.size or @now >= turns_per_week - 1

  // Nothing that the player does changes the weather.
  claim every method { @weather == (old self).weather }

  // The number in the books is the one that replays this week.
  claim every method { @seed == (old self).seed }

  // The forecast is never revised, so a turn is played by the odds that were given out ahead of it.
  claim every method {
    every turn: Turn { @odds(turn) == (old self).odds(turn) }
  }

  // A bill that has been settled stays as it was.
  claim every method {
    (old self).settled.size <= @settled.size
      and @settled[..(old self).settled.size] == (old self).settled
  }

pub fn Week.new(seed: u32) -> Week {
  claim result.now == 0 and result.settled.is_empty()
  claim result.job is some(first) and first.is_untouched()
  claim result.seed == seed and result.weather == Weather(seed) and result.job == nth_job(seed, 0)

  Week { seed, job: nth_job(seed, 0), weather: Weather(seed) }
}

// Each house has its own stream of the seed, so its rot doesn't depend on how the week has gone.
fn nth_job(seed: u32, index: Size) -> Job? {
  house = try houses.all.get(index)
  var rng = random.stream(seed, index + 1)
  Job(house, rng.below(Int.max_value()))
}

pub fn Week.odds(self, turn: Turn) -> Odds { @weather.odds(turn) }

pub fn Week.earnings(self) -> Dollars {
  claim result == @settled.sum(done => done.pay_due())

  @settled.sum(done => done.bill().total())
}

// This is a phone call, so it takes no time.
pub fn Week.order_lumber(edit self) {
  claim @now == old @now and @settled == old @settled
  claim if fails { self == old self }
  claim if (old @job) is some(before) {
    succeeds == (before.roof.rot_in_sight() > 0 and job.is_yard_open(@now))
  }

  claim if succeeds and (old @job) is some(before) {
    @job is some(after) and after.is_after_order(before, @now)
  }

  edit current = @job else panic("the week is over")
  current.order_lumber(@now)
}

// The job at this position in the week, whether it's settled or under way.
spec fn Week.job_at(self, index: Int) -> Job? {
  if index == @settled.size { @job } else { @settled.get(index) }
}

pub fn Week.take_turn(edit self, move: Move) -> Report {
  claim if fails { self == old self }

  // A move is refused only if it's work at night, or work that the roof doesn't allow by now.
  claim if (old @job) is some(before) {
    succeeds == match move {
      :wait => true
      :work(task, at) => not calendar.is_night(old @now) and before.roof.allows(task, at, old @now)
    }
  }

  // The work is done first, and the rain then runs over the roof as the work left it.
  claim if succeeds and (old @job) is some(before) {
    @job_at((old @settled).size) is some(after)
      and after.lumber_cost == before.lumber_cost
      and result.runoff.follows_slopes(after.roof, result.rain)
      and after.is_after_flow(before, result.runoff)
      and match move {
        :wait => after.roof == before.roof
        :work(task, at) => after.roof.is_after_work(before.roof, task, at)
      }
  }

  claim if succeeds { result.turn == old @now and result.move == move }

  // Whatever the move, it takes one turn, and meets the rain that was drawn for that turn.
  claim if succeeds {
    @now == old @now + 1 and result.rain == (old @weather).rain(old @now)
  }

  // The turn's die decides that, by the odds that the screen was given.
  claim if succeeds {
    result.rain == weather.outcome((old self).odds(old @now), @weather.roll(old @now))
  }

  // That rain falls on the whole roof. A job that's finished is settled at once.
  claim if succeeds and (old @job) is some(before) {
    fallen = before.fallen + result.rain * before.roof.sections.size
    if @settled.size == (old @settled).size {
      @job is some(after) and after.fallen == fallen and not after.roof.is_finished()
    } else {
      @settled.size == (old @settled).size + 1 and @settled[@settled.size - 1].fallen == fallen
    }
  }

  // Nothing is carried over from one job to the next.
  claim if @settled.size > (old @settled).size and @job is some(next) { next.is_untouched() }

  // The next house's rot comes from the week's number alone, whenever the crew gets there.
  claim if @settled.size > (old @settled).size and @job is not none {
    @job == nth_job(@seed, @settled.size)
  }

  edit current = @job else panic("the week is over")
  if move is :work(task, at) {
    if calendar.is_night(@now) { fail TooDark {} }
    current.work(task, at, @now)
  }

  rain = @weather.rain(@now)
  report = Report { turn: @now, move, rain, runoff: current.rain_on(rain) }
  @now += 1
  if current.roof.is_finished() or @now == turns_per_week {
    @settled.push(current)
    @job = if calendar.working_hours_left(@now) > 0 { nth_job(@seed, @settled.size) } else { none }
  }

  report
}
