// A whole game: the jobs share one clock and one sky.
import random
import ./calendar { Time, Turn, turns_per_week }
import ./houses { Dollars }
import ./job { Job }
import ./roof { Task }
import ./runoff { Runoff }
import ./weather { Odds, Rain, Weather }

pub type Move = work(Task, Size) | wait

// What happened in one turn. The work comes first, and then the rain. There's no `move` if the turn
// was a drive. `runoffs` has an entry for each house, which is none unless its job was under way.
pub data Report { turn: Turn, move: Move?, rain: Rain, runoffs: List<Runoff?> }

pub type TooDark {}

pub type DriveRefusal = already_settled | already_there | too_dark | last_hour

pub type Stage = unstarted | started | settled

pub data Site { job: Job, stage: Stage = :unstarted }

// There's a site for each house, and `crew_at` is none once the week is over. `weather` is private,
// so the screen sees only the odds. Driving is free from the week's start, and from each bill,
// until the next turn.
pub type Week {
  pub readonly seed: u32,
  pub readonly now: Time = 0,
  pub readonly sites: List<Site>,
  pub readonly crew_at: Size? = 0,
  pub readonly is_drive_free: Bool = true,
  weather: Weather,
}
  // Each house has one job, so none is paid for twice.
  claim @sites.size == houses.all.size
  claim every at, site in @sites { site.job.house == houses.all[at] }
  claim if @crew_at is some(here) {
    @now < turns_per_week and here < @sites.size and @sites[here].stage is not :settled
  }

  // Nothing happens to a house until it's started. It's settled as soon as it's finished, and isn't
  // settled unfinished before the week is out.
  claim every site in @sites {
    match site.stage {
      :unstarted => site.job.is_untouched()
      :started => not site.job.roof.is_finished()
      :settled => site.job.roof.is_finished() or @now == turns_per_week
    }
  }

  // The week never ends with a started house unpaid, and the work never stops early.
  claim if @crew_at is none {
    every site in @sites {
      site.stage is :settled or (site.stage is :unstarted and @now >= calendar.sunday_night())
    }
  }

  // Nothing that the player does changes the weather.
  claim every method { @weather == (old self).weather }

  // The number in the books is the one that replays this week.
  claim every method { @seed == (old self).seed }

  // The forecast is never revised, so a turn is played by the odds that were given out ahead of it.
  claim every method {
    every turn: Turn { @odds(turn) == (old self).odds(turn) }
  }

  // A bill that has been settled stays as it was, and a started house stays in the books. A house
  // keeps the rot that was drawn for it, however long it waits.
  claim every method {
    every at, was in (old self).sites {
      if was.stage is :settled or @sites[at].stage is :unstarted { @sites[at] == was }
    }
  }

  // Whatever the player does, a house that's out of reach stays so, and so is never finished.
  claim every method {
    every at in 0..@sites.size {
      if (old self).is_out_of_reach(at) {
        @is_out_of_reach(at) and not @sites[at].job.roof.is_finished()
      }
    }
  }

pub fn Week.new(seed: u32) -> Week {
  claim result.now == 0 and result.crew_at == some(0) and result.is_drive_free
  claim result.seed == seed and result.weather == Weather(seed)
  claim every at, site in result.sites {
    site.stage is :unstarted and site.job == nth_job(seed, at)
  }

  sites = List.filled_by(houses.all.size, at => Site { job: nth_job(seed, at) })
  Week { seed, sites, weather: Weather(seed) }
}

// Each house has its own stream of the seed, so a new house doesn't change the others' rot.
fn nth_job(seed: u32, index: Size) -> Job {
  require index < houses.all.size

  var rng = random.stream(seed, index + 1)
  Job(houses.all[index], rng.below(Int.max_value()))
}

// The job that the crew is at, or none once the week is over.
pub fn Week.job(self) -> read Job? { @sites[try @crew_at].job }

// The jobs that have been paid for, in order of number.
pub fn Week.settled(self) -> List<Job> {
  @sites.filter(site => site.stage is :settled).map(site => site.job)
}

pub fn Week.odds(self, turn: Turn) -> Odds { @weather.odds(turn) }

pub fn Week.earnings(self) -> Dollars {
  claim result == @sites.sum(site => if site.stage is :settled { site.job.pay_due() } else { 0 })

  @sites.sum(site => if site.stage is :settled { site.job.bill().total() } else { 0 })
}

// This is a phone call, so it takes no time.
pub fn Week.order_lumber(edit self) {
  claim self == Week { ..old self, sites: @sites }
  claim if fails { self == old self }
  claim if (old self).job() is some(before) {
    succeeds == (before.roof.rot_in_sight() > 0 and job.is_yard_open(@now))
  }

  // It's for the crew's house alone, and goes on that bill.
  claim if succeeds {
    every at, was in old @sites {
      @sites[at].stage == was.stage
        and if @crew_at == some(at) {
          @sites[at].job.is_after_order(was.job, @now)
        } else {
          @sites[at].job == was.job
        }
    }
  }

  here = @crew_at else panic("the week is over")
  @sites[here].job.order_lumber(@now)
}

// True if this site is `before` after a turn in which nobody worked on it. The rule is the same
// wherever the crew is.
spec fn Site.is_after_idle_turn(self, before: Site, rain: Int, flow: Runoff?) -> Bool {
  if before.stage is :started {
    @stage is not :unstarted
      and @job.roof == before.job.roof
      and flow is some(water)
      and @job.is_after_rain(before.job, rain, water)
  } else {
    self == before and flow is none
  }
}

fn rain_on_started(edit sites: List<Site>, rain: Rain) -> List<Runoff?> {
  claim sites.size == (old sites).size and result.size == sites.size
  claim every at, was in old sites {
    sites[at].stage == was.stage and sites[at].is_after_idle_turn(was, rain, result[at])
  }

  var runoffs = List<Runoff?>()
  for at in 0..sites.size {
    runoffs.push(if sites[at].stage is :started { sites[at].job.rain_on(rain) } else { none })
  }

  runoffs
}

// Lets a turn's rain fall, and moves the clock on. It takes the week's fields and not the week,
// whose claims needn't hold again until a finished house has been settled.
fn pass_turn(edit now: Time, edit sites: List<Site>, weather: Weather, move: Move?) -> Report {
  rain = weather.rain(now)
  report = Report { turn: now, move, rain, runoffs: rain_on_started(edit sites, rain) }
  now += 1
  report
}

// Spends a turn at the crew's house.
pub fn Week.take_turn(edit self, move: Move) -> Report {
  claim if fails { self == old self }

  // A move is refused only if it's work at night, or work that the roof doesn't allow by now.
  claim if (old self).job() is some(before) {
    succeeds == match move {
      :wait => true
      :work(task, at) => not calendar.is_night(old @now) and before.roof.allows(task, at, old @now)
    }
  }

  // The work is done first, and the rain then runs over the roof as the work left it.
  claim if succeeds and (old @crew_at) is some(here) {
    (before, after) = ((old @sites)[here].job, @sites[here].job)
    result.runoffs[here] is some(flow)
      and after.is_after_rain(before, result.rain, flow)
      and match move {
        :wait => after.roof == before.roof
        :work(task, at) => after.roof.is_after_work(before.roof, task, at)
      }
  }

  claim if succeeds { result.turn == old @now and result.move == some(move) }

  // Whatever the move, it takes one turn, and meets the rain that was drawn for that turn.
  claim if succeeds {
    @now == old @now + 1 and result.rain == (old @weather).rain(old @now)
  }

  // The turn's die decides that, by the odds that the screen was given.
  claim if succeeds {
    result.rain == weather.outcome((old self).odds(old @now), @weather.roll(old @now))
  }

  // The turn starts the crew's house, and the same rain falls on each other one that's under way.
  claim if succeeds {
    result.runoffs.size == @sites.size and every at, was in old @sites {
      if (old @crew_at) == some(at) {
        @sites[at].stage is not :unstarted
      } else {
        @sites[at].is_after_idle_turn(was, result.rain, result.runoffs[at])
      }
    }
  }

  // The crew stays until its house is settled. Then it moves on, and may drive for free.
  claim if succeeds and (old @crew_at) is some(here) {
    if @sites[here].stage is :settled {
      @is_drive_free and @crew_at == next_house(@sites, @now)
    } else {
      not @is_drive_free and @crew_at == some(here)
    }
  }

  here = @crew_at else panic("the week is over")

  // Every house has a section, so it takes an hour's work to earn a bill and its free drive.
  prove @sites[here].job.roof.sections.size > 0
  prove not @sites[here].job.roof.is_finished()
  if move is :work(task, at) {
    if calendar.is_night(@now) { fail TooDark {} }
    @sites[here].job.work(task, at, @now)
  }

  @sites[here].stage = :started
  report = pass_turn(edit @now, edit @sites, @weather, move)
  @sites =
    @sites.map(site => if site.is_due(@now) { Site { ..site, stage: :settled } } else { site })
  @is_drive_free = @sites[here].stage is :settled
  if @is_drive_free { @crew_at = next_house(@sites, @now) }

  report
}

fn Site.is_due(self, now: Time) -> Bool {
  @stage is :started and (@job.roof.is_finished() or now == turns_per_week)
}

// Where the crew goes after a bill, or none if that ends the week.
fn next_house(sites: [Site], now: Time) -> Size? {
  // It's the lowest that's started, or else the lowest that's unstarted, if there's time to work.
  spec wanted = if sites.any(site => site.stage is :started) { Stage.started } else { :unstarted }
  claim if result is some(next) {
    next < sites.size
      and sites[next].stage == wanted
      and every at in 0..next { sites[at].stage != wanted }
  }

  // By Sunday night no working hour is left, so the crew isn't sent to an unstarted house.
  claim (result is none) == every site in sites {
    site.stage is :settled or (site.stage is :unstarted and now >= calendar.sunday_night())
  }

  if sites.find_where(site => site.stage is :started) is some(at) { return at }
  if calendar.working_hours_left(now) == 0 { return none }
  sites.find_where(site => site.stage is :unstarted)
}

// True if that reason stands in the way of a drive to `to`.
pub spec fn Week.is_drive_blocked_by(self, reason: DriveRefusal, to: Int) -> Bool {
  match reason {
    :already_settled => @sites.get(to) is some(site) and site.stage is :settled
    :already_there => @crew_at is some(here) and here == to
    :too_dark => not @is_drive_free and calendar.is_morning(@now + 1)
    :last_hour => not @is_drive_free and @now == calendar.sunday_6pm()
  }
}

pub spec fn Week.allows_drive(self, to: Int) -> Bool {
  not @is_drive_blocked_by(:already_settled, to)
    and not @is_drive_blocked_by(:already_there, to)
    and not @is_drive_blocked_by(:too_dark, to)
    and not @is_drive_blocked_by(:last_hour, to)
}

// Says why the hour rules out a drive to any house, or returns none if it doesn't.
pub fn Week.curfew(self) -> DriveRefusal? {
  if @is_drive_free { return none }
  if calendar.is_night(@now) { return :too_dark }
  if calendar.working_hours_left(@now) == 1 { :last_hour } else { none }
}

// Says why the crew can't drive there now, or returns none if it can.
pub fn Week.drive_refusal(self, to: Size) -> DriveRefusal? {
  require to < @sites.size

  claim (result is none) == @allows_drive(to)
  claim if result is some(reason) { @is_drive_blocked_by(reason, to) }

  if @sites[to].stage is :settled { return :already_settled }
  if @crew_at == some(to) { return :already_there }
  @curfew()
}

// True in either of two cases:
// - The yard has closed, and that house has rot in sight with no lumber ordered.
// - That house is unfinished, and its work plus any drive there would take more working hours than
//   the week has left.
pub spec fn Week.is_out_of_reach(self, at: Int) -> Bool {
  site = @sites.get(at) else return false
  if @now >= calendar.sunday_2pm() and site.job.roof.rot_in_sight() > 0 { return true }
  is_at_hand = @is_drive_free or (@crew_at is some(here) and here == at)
  not site.job.roof.is_finished()
    and site.job.roof.tasks_left() + (if is_at_hand { 0 } else { 1 })
      > calendar.working_hours_left(@now)
}

// Whether the job board marks that house. It's only advice for the player, so no rule asks it.
pub fn Week.is_too_late_for(self, at: Size) -> Bool {
  require at < @sites.size

  claim result == (@sites[at].stage is not :settled and @is_out_of_reach(at))

  site = @sites[at]
  if site.stage is :settled { return false }
  needs_lumber = site.job.lumber_quote() is not none
  if needs_lumber and not job.is_yard_open(@now) { return true }

  drive = if @is_drive_free or @crew_at == some(at) { 0 } else { 1 }
  site.job.roof.hours_of_work() + drive > calendar.working_hours_left(@now)
}

// Two weeks that differ only in what a house's worn shingles hide give it the same mark.
pub proof fn mark_ignores_hidden_rot(one: Week, other: Week, at: Size) {
  require at < one.sites.size and one.sites[at].stage == other.sites[at].stage
  require one.sites[at].job.roof.looks_like(other.sites[at].job.roof)
  require one.now == other.now and one.crew_at == other.crew_at
  require one.is_drive_free == other.is_drive_free

  claim one.is_too_late_for(at) == other.is_too_late_for(at)

  roof.hidden_rot_adds_no_work(one.sites[at].job.roof, other.sites[at].job.roof)
}

// Returns the hour that the drive took, or none if it was free.
pub fn Week.drive(edit self, to: Size) -> Report? {
  require to < @sites.size

  claim succeeds == (old self).allows_drive(to)
  claim if fails { self == old self }
  claim if succeeds {
    @crew_at == some(to) and @is_drive_free == old @is_drive_free
  }

  // A free drive moves the crew, and does nothing else.
  claim if succeeds { (result is none) == @is_drive_free }
  claim if succeeds and result is none { self == Week { ..old self, crew_at: to } }

  // Any other takes one turn, and meets the rain that was drawn for that turn.
  claim if succeeds and result is some(report) {
    @now == old @now + 1
      and report.turn == old @now
      and report.move is none
      and report.rain == (old @weather).rain(old @now)
      and report.rain == weather.outcome((old self).odds(old @now), @weather.roll(old @now))
  }

  // That rain falls on each house that's under way, and no house is started or settled.
  claim if succeeds and result is some(report) {
    report.runoffs.size == @sites.size and every at, was in old @sites {
      @sites[at].stage == was.stage
        and @sites[at].is_after_idle_turn(was, report.rain, report.runoffs[at])
    }
  }

  // No drive changes any roof, or the rot under it.
  claim every at, was in old @sites { @sites[at].job.roof == was.job.roof }

  if @crew_at is none { panic("the week is over") }
  if @drive_refusal(to) is some(reason) { fail reason }
  @crew_at = to
  if @is_drive_free { return none }
  pass_turn(edit @now, edit @sites, @weather, none)
}
