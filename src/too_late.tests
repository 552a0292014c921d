// The job board's mark on a house that can't be finished this week.
import random
import ./app { App }
import ./calendar
import ./clock
import ./crews { after_waiting, roam }
import ./houses
import ./job_board { cottage_after, entry_of, expect_on_job_board, figure_of, marked }
import ./player { expect_after, left, press, up }
import ./roof { Task }
import ./week { Move, Week, hasty_move, with_secrets }

// Too few hours are left

test "the mark counts the drive, spares a tie, and doesn't stop the crew from going" {
  var state = App(7)
  expect_after(edit state, "w".repeat(70), ["Saturday, 19 hours left", "$0 noon"])
  expect marked(state) == [3]
  expect_after(edit state, "w", ["18 hours left"])
  expect marked(state) == [3, 4]
  expect_after(edit state, "d4", ["17 hours left Job 4/5"])
}

test "the crew's own house needs no drive, and can be worked on once it's marked" {
  var state = App(7)
  expect_after(edit state, "d4{"w".repeat(71)}", ["18 hours left"])
  expect marked(state) == [3]
  expect_after(edit state, "w", ["17 hours left"])
  expect marked(state) == [3, 4]
  expect_after(edit state, "s", ["16 hours left", "Jo strips it: sound."])
  expect figure_of(state, 4) == some(17) and marked(state) == [3, 4, 5]
  expect_after(edit state, "n", ["15 hours left", "Shingled 1/9"])
}

test "a free drive adds no hour" {
  var state = App(7)
  expect_after(edit state, "{"w".repeat(62)}snwsnsnsn\r", ["18 hours left Job 2/5"])
  expect_on_job_board(edit state, ["Driving is free"])
  expect marked(state) == [3]
  expect_after(edit state, "w", ["17 hours left"])
  expect marked(state) == [3, 4]
}

test "a house that ties with the hours left is finished in the week's last hour" {
  var state = App(7)
  _ = press(edit state, "{"w".repeat(70)}d4")
  while not state.is_showing_bill() {
    expect not marked(state).has(4)
    _ = press(edit state, if clock.is_night(state.week.now) { "w" } else { "ns" })
  }

  expect state.week.now == clock.sunday_night and state.week.sites[3].job.roof.is_finished()
}

test "on Sunday night every house is marked but one that's settled" {
  var state = App(7)
  expect_after(edit state, "snsnsnsn\r{"w".repeat(82)}", ["0 hours left"])
  expect marked(state) == [2, 3, 4, 5]
}

// The yard has closed

test "rot in sight with no lumber marks a house once the yard has closed, and work goes on" {
  var state = App(25)
  expect cottage_after(edit state, "stsnst{"w".repeat(78)}") == (6, some(5), false)
  expect cottage_after(edit state, "w") == (5, some(5), true)
  expect_after(edit state, "s", ["4 hours left", "Jo strips it"])
}

test "rot that has its lumber doesn't mark a house, which can still be finished" {
  var state = App(25)
  expect cottage_after(edit state, "sotsnst{"w".repeat(79)}") == (5, some(5), false)
  expect entry_of(state, 1).contains("lumber is here")
  expect_after(edit state, "mnnsn", ["Job done", "Your pay $870"])
}

test "after the yard has closed, hidden rot marks a house only once it's found" {
  var state = App(25)
  expect cottage_after(edit state, "{left}sn{left}{up}sn{"w".repeat(81)}") == (5, some(4), false)
  expect cottage_after(edit state, "s") == (4, some(4), true)
  expect_after(edit state, "", ["Jo strips it: rot!"])
}

// The mark is never wrong

test "a house that's marked too late stays marked, and is never finished" (
  seed: u32,
  start: calendar.Turn,
) {
  var week = after_waiting(Week(seed), start), rng = random.new(seed), ever_marked = Set<Size>()
  while week.crew_at is not none {
    for at in 0..week.sites.size {
      if week.is_too_late_for(at) {
        _ = ever_marked.add(at)
      } else {
        expect not ever_marked.has(at)
      }
    }

    roam(edit week, edit rng)
  }

  for at in ever_marked { expect not week.sites[at].job.roof.is_finished() }
}

// Whether a crew that goes straight there, and never wastes an hour, finishes that house.
fn can_finish(take week: Week, house: Size) -> Bool {
  _ = week.drive(house) catch _ { none }
  while week.crew_at == some(house) {
    week.order_lumber() catch _ {}
    roof = copy week.sites[house].job.roof
    var move = Move.wait
    for at in 0..roof.sections.size {
      for task in [Task.strip, Task.mend, Task.shingle] {
        if roof.refusal(task, at, week.now) is none { move = :work(task, at) }
      }
    }

    _ = week.take_turn(if clock.is_night(week.now) { :wait } else { move })
  }

  week.sites[house].job.roof.is_finished()
}

// It's 2pm on Sunday, and that house has been left a few hours short of finished. The crew may have
// neglected to order for some rot, and may have driven off, but no lumber is on its way.
fn nearly_finished(seed: u32, house: Size) -> Week {
  var week = Week(seed), rng = random.new(seed)
  _ = week.drive(house) catch _ { none }
  hours = 2 + rng.below(5)
  while week.now < clock.sunday_7am and week.sites[house].job.roof.hours_of_work() > hours {
    if rng.below(8) == 0 {
      week.order_lumber() catch _ {}
    }

    _ = week.take_turn(hasty_move(week, edit rng))
  }

  _ = week.drive(if rng.below(2) == 0 { house } else { rng.below(5) }) catch _ { none }
  after_waiting(week, clock.sunday_2pm - week.now)
}

fn with_hidden_rot(week: Week, has_rot: Bool) -> Week {
  with_secrets(
    week,
    List.filled(clock.weeks_end, has_rot),
    List.filled(clock.weeks_end, false),
    none,
  )
}

test "once the yard has closed, an unmarked house can be finished, unless it hides rot" {
  set_time_limit(120s)
  house = each(0..houses.all.size)
  var finished = 0, lost_with_time_to_spare = 0
  for seed in 0..100 {
    var week = with_hidden_rot(nearly_finished(u32(seed), house), false)
    while week.crew_at is not none {
      is_marked = week.is_too_late_for(house)
      expect is_marked == not can_finish(week, house)
      expect is_marked == with_hidden_rot(week, true).is_too_late_for(house)

      hours = week.sites[house].job.roof.hours_of_work()
      if is_marked and hours < calendar.working_hours_left(week.now) {
        lost_with_time_to_spare += 1
      }

      if not is_marked { finished += 1 }
      week = after_waiting(week, 1)
    }
  }

  expect finished > 0 and lost_with_time_to_spare > 0
}
