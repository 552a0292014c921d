// The rules of driving, tried on the week itself and as a player sees them.
import random
import ./app { App }
import ./calendar
import ./clock
import ./crews { after_waiting, roam }
import ./houses
import ./job_board { expect_on_job_board, read_job_board }
import ./player { expect_after, hour_shown, press }
import ./runoff
import ./week { Stage, Week, hasty_move }

// Week 7's cottage has no rot. The crew does all of it but the last shingles, and waits until then.
fn cottage_finished_at(take week: Week, turn: Int) -> Week {
  for at in reverse 0..4 {
    _ = week.take_turn(:work(:strip, at))
    if at == 0 { week = after_waiting(week, turn - week.now) }
    _ = week.take_turn(:work(:shingle, at))
  }

  week
}

// When a drive is allowed, and what it costs

test "a drive is free until the first turn, and then takes an hour and starts no house" {
  var week = Week(1)
  expect week.drive(3) is none and week.drive(4) is none and week.now == 0
  _ = week.take_turn(:wait)
  expect week.drive(0) is not none and week.drive(1) is not none and week.now == 3
  expect week.sites.map(site => site.stage is :started) == [false, false, false, false, true]
}

test "the crew may start anywhere for free, and a later drive takes an hour" {
  var state = App(1)
  expect read_job_board(state).count(" bonus, 0 of ") == 5
  expect_on_job_board(edit state, [
    "The crew is at house 1: Aunt Bea's cottage.",
    "Driving is free",
  ])
  expect_after(edit state, "d4", [
    "84 hours left Job 4/5: Judge Pell's manse",
    "Wait for blue sky.",
  ])
  expect_after(edit state, "d5", ["84 hours left Job 5/5: Gil's hay barn", "Shingled 0/8"])
  expect_after(edit state, "wd1", ["82 hours left Job 1/5: Aunt Bea's cottage Earned $0 9am"])
}

test "a drive is refused at night, at 6pm on Sunday and to the crew's own house" {
  expect Week(1).drive_refusal(0) == some(:already_there)
  for now in 1..clock.weeks_end {
    expect after_waiting(Week(1), now).drive_refusal(1)
      == if clock.is_night(now) {
        some(:too_dark)
      } else if now == clock.sunday_6pm {
        some(:last_hour)
      } else {
        none
      }
  }
}

test "a number closes the board, and each refused drive is explained and costs nothing" {
  (keys, number, answer) = each(
    ("", 1, "The crew is already at that house."),
    ("snsnsnsn\r", 1, "That house is settled"),
    ("w".repeat(12), 2, "It's night, and too dark to drive."),
    ("w".repeat(89), 2, "It's too late to drive. This is the week's last hour."),
  )
  var state = App(7)
  _ = press(edit state, keys)
  before = copy state.week
  screen = press(edit state, "d{number}")
  expect screen.contains(answer) and not screen.contains("job board") and state.week == before
}

test "a settled house, or the crew's own, is the reason that's given even at night" {
  var state = App(7)
  night = press(edit state, "snsnsnsn\rwwww")
  expect hour_shown(night) == "night" and night.contains("Job 2/5: The Okafor bungalow")
  before = copy state.week
  expect_after(edit state, "d1", ["That house is settled"])
  expect_after(edit state, "d2", ["The crew is already at that house."])
  expect_after(edit state, "d3", ["It's night, and too dark to drive."])
  expect state.week == before
}

test "after a bill, a drive is free even at night or at 6pm on Sunday, but not to that house" {
  turn = each(11, 88)
  var week = cottage_finished_at(Week(7), turn)
  expect week.crew_at == some(1) and week.drive(0) fails :already_settled
  expect week.drive(3) is none and week.now == turn + 1
}

// The house that is left

test "a roof that's left gets just the rain that it would with the crew waiting there" (
  seed: u32,
  leaves_at: calendar.Turn,
) {
  var away = Week(seed), rng = random.new(seed)
  while away.crew_at is not none and away.now < leaves_at { roam(edit away, edit rng) }
  left = away.crew_at else return
  if away.sites[left].stage is :unstarted { return }

  var waiting = copy away
  while away.crew_at is not none {
    if away.crew_at == some(left) {
      _ = away.drive(rng.below(5)) catch _ { away.take_turn(:wait) }
    } else {
      roam(edit away, edit rng)
    }

    waiting = after_waiting(waiting, away.now - waiting.now)
    expect away.sites[left] == waiting.sites[left]
  }
}

test "a roof that's left open leaks, and is reported and warned of from the next house" {
  var state = App(25)
  warning = "1 section open (1 elsewhere). Rain chance tonight: 30%."
  expect_after(edit state, "{"w".repeat(9)}sod2", [
    "73 hours left Job 2/5: The Okafor bungalow Earned $0 6pm",
    "4 units leaked in elsewhere, and 1 ceiling fell.",
    warning,
  ])
  expect_on_job_board(edit state, [
    warning,
    "cottage -$480 so far $150 bonus, 0 of 4 shingled, 1 open, lumber by 7am",
  ])
  expect_after(edit state, "wd1", ["Job 2/5", "It's night, and too dark to drive."])
  expect_after(edit state, "wd1", [
    "Tuesday, 71 hours left Job 1/5",
    "$0 8am",
    "44 = 22 gutter + 22 inside",
  ])
  expect_after(edit state, "m", ["Dad fits new boards."])
}

test "the crew works elsewhere while lumber is on its way" {
  var state = App(25)
  expect_after(edit state, "sotd2", ["Job 2/5: The Okafor bungalow Earned $0 10am", "Lumber $0"])
  expect_after(edit state, "o", ["you've uncovered no new rot", "Lumber $0"])
  expect_on_job_board(edit state, ["0 of 4 shingled, 0 open, lumber by noon"])
  expect_after(edit state, "sn", [])
  expect_on_job_board(edit state, ["0 of 4 shingled, 0 open, lumber is here"])
  expect_after(edit state, "d1m", ["Dad fits new boards.", "Lumber -$80", "77 hours left"])
  expect_on_job_board(edit state, ["bungalow $200 so far $250 bonus, 1 of 6 shingled"])
}

// Where the crew goes after a bill

test "a crew that never drives goes from the cottage to the bungalow" {
  var state = App(7)
  expect_after(edit state, "{"sn".repeat(4)}\r", [
    "76 hours left Job 2/5: The Okafor bungalow Earned $950",
  ])
}

test "after a bill the crew goes back to a started house, and may drive on for free" {
  var state = App(7)
  expect_after(edit state, "d3wd1{"sn".repeat(4)}", ["Job 1/5", "Your pay $950"])
  expect_after(edit state, "\r", ["74 hours left Job 3/5", "30 = 30 gutter + 0 inside"])
  expect_after(edit state, "d1", ["74 hours left Job 3/5", "That house is settled"])
  expect_after(edit state, "d3", ["74 hours left Job 3/5", "already at that house"])
  expect_after(edit state, "d4", ["74 hours left Job 4/5: Judge Pell's manse"])
}

// The end of the week

test "a job that's finished in Sunday's last hour ends the week, unless another is under way" {
  expect cottage_finished_at(Week(7), clock.sunday_6pm).crew_at is none

  var week = Week(7)
  _ = week.drive(2)
  _ = week.take_turn(:wait)
  _ = week.drive(0)
  week = cottage_finished_at(week, clock.sunday_6pm)
  expect week.crew_at == some(2) and week.now == clock.sunday_night

  // The crew may spend the night at a new house, which that starts.
  _ = week.drive(4)
  week = after_waiting(week, 1)
  expect week.crew_at is none
  expect week.settled().map(job => job.house) == [houses.all[0], houses.all[2], houses.all[4]]
}

test "after a job that's finished in the last hour, Sunday night still falls on an open roof" {
  var state = App(25)
  expect_after(edit state, "d2{"sn".repeat(5)}stwd1{"w".repeat(73)}sd2n", [
    "0 hours left Job 2/5",
    "Your pay $1,450",
    "4 units leaked in elsewhere",
  ])
  expect_after(edit state, "\r", ["Job 1/5", "Night falls. Press w to end the week."])
  expect_after(edit state, "w", ["Job 1/5", "Parlor -$400", "Your pay -$400"])
  expect_after(edit state, "\r", [
    "The week's pay $1,050",
    "farmhouse $0 never started",
    "manse $0 never started",
    "barn $0 never started",
  ])
}

test "there's no drive at 6pm on Sunday, and each started house has its bill after that night" {
  var state = App(25)
  expect_after(edit state, "d5wd3{"w".repeat(87)}", ["Sunday, 1 hour left Job 3/5", "$0 6pm"])
  expect_after(edit state, "d1", ["Sunday, 1 hour left Job 3/5", "It's too late to drive."])
  expect_after(edit state, "ww", ["Job 3/5", "Your pay $0", "410 = 410 gutter"])
  expect_after(edit state, "\r", ["Job 5/5", "Your pay $0", "328 = 328 gutter"])
  expect_after(edit state, "\r", [
    "The week's pay $0",
    "cottage $0 never started",
    "bungalow $0 never started",
    "manse $0 never started",
  ])
}

// Pay, in any order of houses

// A slow model of one house's books, which never asks for a bill.
data Ledger { stage: Stage = :unstarted, water: List<Int>, left: Int, pay: Int = 0 }

fn Ledger.settle(edit self, house: houses.House) {
  @stage = :settled
  if @left == 0 { @pay += house.bonus }
  for column, room in house.rooms {
    if @water[column] >= 6 { @pay -= room.ceiling_cost }
  }
}

// The rain comes from a crew that never leaves the cottage, and the rot from the week's start.
fn roam_keeping_books(seed: u32) -> Week {
  var week = Week(seed), idle = Week(seed), rng = random.new(seed)
  var crew: Size? = 0, is_free = true
  var books = houses.all.map(house => {
    Ledger { water: List.filled(house.rooms.size, 0), left: house.layout().size }
  })

  while crew is some(here) {
    expect week.crew_at == crew and week.now == idle.now
    rot = week.sites[here].job.roof.sections.count(each => each.visible_boards() == some(:rotten))
    if rot > 0 and week.now <= clock.sunday_1pm and rng.below(2) == 0 {
      week.order_lumber()
      books[here].pay -= 60 + 20 * rot
    }

    if rng.below(if is_free { 2 } else { 6 }) == 0 {
      (before, to) = (copy week, Size(rng.below(5)))
      is_hour_fit = is_free or (not clock.is_night(week.now) and week.now != clock.sunday_6pm)
      is_allowed = is_hour_fit and to != here and books[to].stage is not :settled
      _ = week.drive(to) catch _ {
        expect not is_allowed and week == before
        continue
      }

      expect is_allowed
      crew = to
      if is_free { continue }
    } else {
      move = hasty_move(week, edit rng)
      _ = week.take_turn(move)
      books[here].stage = :started
      if move is :work(:shingle, _) {
        books[here].pay += 200
        books[here].left -= 1
      }

      if move is :work(:strip, at) {
        var fresh = copy idle.sites[here].job
        fresh.work(:strip, at, 0)
        expect week.sites[here].job.roof.sections[at] == fresh.roof.sections[at]
      }
    }

    rain = idle.take_turn(:wait).rain
    is_free = false
    for index, site in week.sites {
      if books[index].stage is not :started { continue }
      for at, amount in runoff.follow_drops(site.job.roof, rain).leaked {
        books[index].water[site.job.roof.sections[at].place.column] += amount
      }

      if books[index].left == 0 or idle.now == clock.weeks_end {
        books[index].settle(houses.all[index])
        is_free = true
      }
    }

    if is_free {
      crew = books.find_where(book => book.stage is :started)
      if crew is none and idle.now < clock.sunday_night {
        crew = books.find_where(book => book.stage is :unstarted)
      }
    }

    for index, site in week.sites {
      expect site.stage == books[index].stage
      expect site.job.ceilings.map(ceiling => ceiling.water) == books[index].water
      if site.stage is :settled { expect site.job.bill().total() == books[index].pay }
    }

    expect week.earnings() == books.filter(book => book.stage is :settled).sum(book => book.pay)
  }

  expect week.crew_at is none and books.all(book => book.stage is not :started)
  week
}

test "in any order, each started house pays once, as books that are kept by hand say" {
  set_time_limit(120s)
  weeks = List.filled_by(300, seed => roam_keeping_books(u32(seed)))

  // Between them, these weeks finish each house, skip each, and end with several unfinished.
  for at in 0..houses.all.size {
    expect weeks.any(week => week.sites[at].job.roof.is_finished())
    expect weeks.any(week => week.sites[at].stage is :unstarted)
  }

  expect weeks.any(week => week.settled().count(job => not job.roof.is_finished()) > 2)
}
