// A whole game: the jobs share one clock and one sky.
import random
import ./calendar { Time, Turn, turns_per_week }
import ./houses { Dollars }
import ./job { Job }
import ./roof { Task }
import ./runoff { Runoff }
import ./weather { Odds, Rain, Weather }

pub type Move = work(Task, Size) | wait

// What happened in one turn. The work comes first, and then the rain.
pub data Report { turn: Turn, move: Move, rain: Rain, runoff: Runoff }

pub type TooDark {}

pub type Stage = unstarted | started | settled

pub data Site { job: Job, stage: Stage = :unstarted }

// There's a site for each house, and `crew_at` is none once the week is over. `weather` is private,
// so the screen sees only the odds.
pub type Week {
  pub readonly seed: u32,
  pub readonly now: Time = 0,
  pub readonly sites: List<Site>,
  pub readonly crew_at: Size? = 0,
  weather: Weather,
}
  // Each house has one job, so none is paid for twice.
  claim @sites.size == houses.all.size
  claim every at, site in @sites { site.job.house == houses.all[at] }
  claim if @crew_at is some(here) {
    @now < turns_per_week and here < @sites.size and @sites[here].stage is not :settled
  }

  // Nothing happens to a house until it's started. It's settled as soon as it's finished, and isn't
  // settled unfinished before the week is out.
  claim every site in @sites {
    match site.stage {
      :unstarted => site.job.is_untouched()
      :started => not site.job.roof.is_finished()
      :settled => site.job.roof.is_finished() or @now == turns_per_week
    }
  }

  // The week never ends with a started house unpaid, and the work never stops early.
  claim if @crew_at is none {
    every site in @sites {
      site.stage is :settled or (site.stage is :unstarted and @now >= turns_per_week - 1)
    }
  }

  // Nothing that the player does changes the weather.
  claim every method { @weather == (old self).weather }

  // The number in the books is the one that replays this week.
  claim every method { @seed == (old self).seed }

  // The forecast is never revised, so a turn is played by the odds that were given out ahead of it.
  claim every method {
    every turn: Turn { @odds(turn) == (old self).odds(turn) }
  }

  // A bill that has been settled stays as it was, and a started house stays in the books. A house
  // keeps the rot that was drawn for it, however long it waits.
  claim every method {
    every at, was in (old self).sites {
      if was.stage is :settled or @sites[at].stage is :unstarted { @sites[at] == was }
    }
  }

pub fn Week.new(seed: u32) -> Week {
  claim result.now == 0 and result.crew_at == some(0)
  claim result.seed == seed and result.weather == Weather(seed)
  claim every at, site in result.sites {
    site.stage is :unstarted and site.job == nth_job(seed, at)
  }

  sites = List.filled_by(houses.all.size, at => Site { job: nth_job(seed, at) })
  Week { seed, sites, weather: Weather(seed) }
}

// Each house has its own stream of the seed, so a new house doesn't change the others' rot.
fn nth_job(seed: u32, index: Size) -> Job {
  require index < houses.all.size

  var rng = random.stream(seed, index + 1)
  Job(houses.all[index], rng.below(Int.max_value()))
}

// The job that the crew is at, or none once the week is over.
pub fn Week.job(self) -> read Job? { @sites[try @crew_at].job }

// The jobs that have been paid for, in order of number.
pub fn Week.settled(self) -> List<Job> {
  @sites.filter(site => site.stage is :settled).map(site => site.job)
}

pub fn Week.odds(self, turn: Turn) -> Odds { @weather.odds(turn) }

pub fn Week.earnings(self) -> Dollars {
  claim result == @sites.sum(site => if site.stage is :settled { site.job.pay_due() } else { 0 })

  @sites.sum(site => if site.stage is :settled { site.job.bill().total() } else { 0 })
}

// This is a phone call, so it takes no time.
pub fn Week.order_lumber(edit self) {
  claim self == Week { ..old self, sites: @sites }
  claim if fails { self == old self }
  claim if (old self).job() is some(before) {
    succeeds == (before.roof.rot_in_sight() > 0 and job.is_yard_open(@now))
  }

  // It's for the crew's house alone, and goes on that bill.
  claim if succeeds {
    every at, was in old @sites {
      @sites[at].stage == was.stage
        and if @crew_at == some(at) {
          @sites[at].job.is_after_order(was.job, @now)
        } else {
          @sites[at].job == was.job
        }
    }
  }

  here = @crew_at else panic("the week is over")
  @sites[here].job.order_lumber(@now)
}

pub fn Week.take_turn(edit self, move: Move) -> Report {
  claim if fails { self == old self }

  // A move is refused only if it's work at night, or work that the roof doesn't allow by now.
  claim if (old self).job() is some(before) {
    succeeds == match move {
      :wait => true
      :work(task, at) => not calendar.is_night(old @now) and before.roof.allows(task, at, old @now)
    }
  }

  // The work is done first, and the rain then runs over the roof as the work left it.
  claim if succeeds and (old @crew_at) is some(here) {
    (before, after) = ((old @sites)[here].job, @sites[here].job)
    after.fallen == before.fallen + result.rain * before.roof.sections.size
      and after.lumber_cost == before.lumber_cost
      and result.runoff.follows_slopes(after.roof, result.rain)
      and after.is_after_flow(before, result.runoff)
      and match move {
        :wait => after.roof == before.roof
        :work(task, at) => after.roof.is_after_work(before.roof, task, at)
      }
  }

  claim if succeeds { result.turn == old @now and result.move == move }

  // Whatever the move, it takes one turn, and meets the rain that was drawn for that turn.
  claim if succeeds {
    @now == old @now + 1 and result.rain == (old @weather).rain(old @now)
  }

  // The turn's die decides that, by the odds that the screen was given.
  claim if succeeds {
    result.rain == weather.outcome((old self).odds(old @now), @weather.roll(old @now))
  }

  // The turn starts the crew's house, and changes no other.
  claim if succeeds {
    every at, was in old @sites {
      if (old @crew_at) == some(at) {
        @sites[at].stage is not :unstarted
      } else {
        @sites[at] == was
      }
    }
  }

  here = @crew_at else panic("the week is over")
  if move is :work(task, at) {
    if calendar.is_night(@now) { fail TooDark {} }
    @sites[here].job.work(task, at, @now)
  }

  @sites[here].stage = :started
  rain = @weather.rain(@now)
  report = Report { turn: @now, move, rain, runoff: @sites[here].job.rain_on(rain) }
  @now += 1
  if @sites[here].job.roof.is_finished() or @now == turns_per_week {
    @sites[here].stage = :settled
    @crew_at = next_house(@sites, @now)
  }

  report
}

// Where the crew goes after a bill, or none if that ends the week.
fn next_house(sites: [Site], now: Time) -> Size? {
  if calendar.working_hours_left(now) == 0 { return none }
  sites.find_where(site => site.stage is :unstarted)
}
