// Crews that play a week for the tests, and the states that they see on the way.
import random
import ./app { App }
import ./clock
import ./houses
import ./week { Week, hasty_move }

// The crew is at a house with no bill up, so the keys for work and for driving count.
pub fn is_on_job(state: App) -> Bool {
  state.week.job() is not none and not state.is_showing_bill()
}

type Whim = drive | order | turn

// Each state that a hasty crew sees in one week, with the bills, and last the books. One that
// `drives` also tries a drive now and then, to any house.
pub fn states_of_week(seed: u32, drives: Bool = false) -> List<App> {
  whims: List<Whim> = if drives {
    [:drive, :order, :order, :turn, :turn, :turn, :turn, :turn]
  } else {
    [:order, :turn, :turn, :turn]
  }

  var state = App(seed), rng = random.new(seed)
  var states: List<App> = [state]
  while state.shown_job() is not none {
    if state.is_showing_bill() {
      state.close_bill()
    } else {
      match whims[rng.below(whims.size)] {
        :drive => state.drive(rng.below(houses.all.size))
        :order => state.order_lumber()
        :turn => state.take_turn(hasty_move(state.week, edit rng))
      }
    }

    states.push(state)
  }

  states
}

// The test that calls this runs on each of three weeks with no driving, and three with some.
pub fn states_of_each_week() -> List<App> {
  states_of_week(each(1, 2, 3), drives: each(false, true))
}

// The hasty crew reaches that job in week 1, strips the whole roof and does no more. These are the
// states from its arrival to its bill. It would reach the barn too late, so it starts there.
pub fn states_of_neglect(job_index: Size) -> List<App> {
  var state = App(1)
  if job_index == 4 {
    state.drive(job_index)
  } else {
    state = states_of_week(1)
        .first_where(seen => seen.week.crew_at == some(job_index) and is_on_job(seen))
      else panic("the crew reaches four houses")
  }

  var states: List<App> = [state]
  while state.week.job() is some(job) {
    worn = job.roof.sections.find_where(section => section.surface is :worn)
    state.take_turn(
      if worn is some(at) and not clock.is_night(state.week.now) {
        :work(:strip, at)
      } else {
        :wait
      }
    )
    states.push(state)
  }

  states
}

// The crew has found rot in section 2, and has waited ever since.
pub fn idle_until(now: Int) -> App {
  var state = App(1)
  state.take_turn(:work(:strip, 2))
  while state.week.now < now { state.take_turn(:wait) }
  App { ..state, selected: 2 }
}

pub fn after_waiting(take week: Week, turns: Int) -> Week {
  for _ in 0..turns { _ = week.take_turn(:wait) }
  week
}

// A hasty turn, or now and then a try at a drive, and any order that's called for.
pub fn roam(edit week: Week, edit rng: random.Rng) {
  week.order_lumber() catch _ {}
  if rng.below(6) == 0 {
    _ = week.drive(rng.below(5)) catch _ { none }
  } else {
    _ = week.take_turn(hasty_move(week, edit rng))
  }
}
