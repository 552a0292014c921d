import random
import ./houses

test "each hour brings up the next section to work on, from the eaves up" {
  var app = App(2)
  expect app.selected == 3
  app.move_selection(:left)
  app.work(:strip)
  expect app.selected == 2
  app.work(:shingle)
  expect app.selected == 3
}

test "a refused move is explained, and takes no time" {
  var app = App(1)
  app.work(:shingle)
  expect app.notice == some(:refused(:not_stripped))
  app.order_lumber()
  expect app.notice == some(:not_ordered(:no_rot_in_sight)) and app.week == Week(1)
}

fn count_reachable(take app: App) -> Size {
  var found: List<Size> = [app.selected], next = 0
  while next < found.size {
    for direction in Direction.all {
      app.selected = found[next]
      app.move_selection(direction)
      found.push_unique(app.selected)
    }

    next += 1
  }

  found.size
}

test "following the sections that come up leads to every house, where arrows reach them all" {
  // Week 7 has so little rot that there's time for the barn.
  (seed, reached) = each((2, 4), (7, houses.all.size))
  var app = App(u32(seed)), visited = Set<Text>()
  while app.week.job() is some(job) {
    visited.add(job.house.name)
    expect count_reachable(app) == job.roof.sections.size

    before = app.week.now
    for task in [Task.shingle, Task.mend, Task.strip, Task.tarp] {
      if app.week.now == before {
        app.order_lumber()
        app.work(task)
      }
    }

    if app.week.now == before { app.take_turn(:wait) }
  }

  expect visited.size == reached
}

test "after any move or drive, the section that comes up is the one that the notes promise" (
  seed: u32,
  drives: Bool,
) {
  var app = App(seed), rng = random.new(seed)
  while app.week.job() is not none {
    app.order_lumber()
    move = week.hasty_move(app.week, edit rng)
    to = rng.below(5)
    is_driving = drives and rng.below(4) == 0 and app.week.drive_refusal(to) is none
    if move is :work(_, at) { app.selected = at }
    if is_driving { app.drive(to) } else { app.take_turn(move) }
    job = app.week.job() else break
    if not is_driving and move is :work(:strip | :mend, at) {
      expect app.selected == at
      continue
    }

    sections = job.roof.sections
    expect sections[app.selected].surface is not :shingled
    for task in [Task.shingle, Task.mend, Task.strip] {
      ready = List
        .filled_by(sections.size, at => at)
        .filter(at => job.roof.refusal(task, at, app.week.now) is none)
      if ready.is_empty() { continue }
      expect ready.has(app.selected)
      expect ready.all(at => sections[at].place.row <= sections[app.selected].place.row)
      break
    }
  }
}
