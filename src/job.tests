// Sections 0 and 2 are over the $200 pantry, and 1 and 3 are over the $400 parlor.
fn cottage(rotten: [Int]) -> Job {
  conditions = List.filled_by(4, at => Condition { sags: false, has_rot: rotten.has(at) })
  Job.in_condition(houses.all[0], conditions)
}

test "a dry job pays for each section, and its bonus once it's finished" {
  var job = cottage([]), totals = List<Int>()
  for at in reverse 0..4 {
    job.work(:strip, at, 0)
    job.work(:shingle, at, 0)
    totals.push(job.bill().total())
  }

  expect totals == [200, 400, 600, 950]
}

test "a ceiling is ruined by its sixth unit of rain, and is charged for once" {
  var job = cottage([])
  job.work(:strip, 1, 0)
  _ = job.rain_on(5)
  expect job.bill().total() == 0
  _ = job.rain_on(1)
  expect job.bill().total() == -400
  _ = job.rain_on(9)
  expect job.bill().total() == -400
  expect job.ceilings.map(ceiling => ceiling.water) == [0, 15] and job.gutter == 45
}

test "stripping ahead lets two sections share a delivery" {
  var together = cottage([2, 3]), apart = cottage([2, 3])
  for at in [2, 3] {
    together.work(:strip, at, 0)
    apart.work(:strip, at, 0)
    apart.order_lumber(0)
  }

  together.order_lumber(0)
  expect together.bill().total() == -100 and apart.bill().total() == -160
}

test "lumber isn't sold for hidden rot, twice over, or too late to use" {
  var job = cottage([2])
  expect job.order_lumber(0) fails :no_rot_in_sight
  job.work(:strip, 2, 0)
  expect job.order_lumber(calendar.turns_per_week - each(1..=6)) fails :too_late
  job.order_lumber(calendar.turns_per_week - 7)
  expect job.order_lumber(0) fails :no_rot_in_sight
}

test "lumber takes four hours, or comes by morning" {
  expect [0, 7, 9, 11, 12].map(now => delivery_time(now)) == [4, 11, 13, 13, 13]
}

test "rot is as common as the screen says" {
  sags = each(false, true)
  var seen = 0, rotten = 0
  for seed in 0..5000 {
    var job = Job(houses.all[0], seed)
    for at in 0..4 { job.work(:strip, at, 0) }
    seen += job.roof.sections.count(section => section.sags == sags)
    rotten += job.roof.sections.count(section => section.sags == sags and section.needs_lumber())
  }

  expect (100 * rotten - rot_chance(sags) * seen).abs() <= 2 * seen
}

pub fn hide_rot(edit job: Job, except: Size?, has_rot: [Bool]) {
  roof.hide_rot(edit job.roof, except, has_rot)
}
