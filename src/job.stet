// One house from its old shingles to its bill: the roof, the water that got in, and the money.
import random
import ./calendar { Time, Turn }
import ./houses { Dollars, House, Room }
import ./roof { Condition, Roof, Section, Task }
import ./runoff { Runoff }
import ./weather { Percent, Rain }

pub const section_pay = 200
pub const board_cost = 20
pub const delivery_fee = 60
pub const delivery_hours = 4
pub const last_order: Turn = 84  // 1pm on Sunday

// A ceiling is ruined once it has taken this many units of rain. It doesn't dry during a job.
pub const ceiling_limit = 6

pub data Ceiling { room: Room, water: Int = 0 }

pub fn Ceiling.is_ruined(self) -> Bool { @water >= ceiling_limit }

pub type Job {
  pub readonly house: House,
  pub readonly roof: Roof,
  pub readonly ceilings: List<Ceiling>,
  pub readonly fallen: Int = 0,
  pub readonly gutter: Int = 0,
  pub readonly lumber_cost: Dollars = 0,
}
  // All the rain that has fallen on this job is in the gutters or the ceilings.
  claim @fallen == @gutter + @ceilings.sum(ceiling => ceiling.water)

  // However the orders are split, lumber never costs more than one delivery for each section.
  claim 0 <= @lumber_cost <= 80 * @roof.sections.count(section => section.is_past_ordering())

  // Nobody has paid for lumber that leaves less than an hour to mend in and an hour to shingle in.
  claim every section in @roof.sections {
    if section.lumber_due() is some(due) { calendar.leaves_two_working_hours(due) }
  }

  // The roof and the rooms are the house's own.
  claim @house.is_drawn_by(@roof.sections.map(section => section.place))
  claim @ceilings.map(ceiling => ceiling.room) == @house.rooms
  claim every method { @house == (old self).house }

// However the drains are numbered, on the week's houses no new shingles lie right above unfinished
// work, and only those in the bottom row have no finished work in the row below.
pub proof fn shingles_climb_from_the_eaves(current: Job, upper: Section) {
  require houses.all.has(current.house)
  require current.roof.sections.has(upper) and upper.surface is :shingled

  spec next_row = current.roof.sections.filter(section => section.place.row == upper.place.row + 1)
  claim every lower in next_row {
    if lower.place.column == upper.place.column { lower.surface is :shingled }
  }

  claim upper.place.row == current.house.plan.size - 1
    or any lower in next_row { lower.surface is :shingled }

  houses.every_roof_drains_to_its_eaves()
}

pub fn rot_chance(sags: Bool) -> Percent {
  if sags { 70 } else { 15 }
}

const sag_chance = 30

// No work has been done, nothing has been bought and no rain has fallen.
pub spec fn Job.is_untouched(self) -> Bool {
  @roof.is_untouched()
    and @lumber_cost == 0
    and @gutter == 0
    and @ceilings.all(ceiling => ceiling.water == 0)
}

// All the rot is placed here, before any work is done.
pub fn Job.new(house: House, seed: Int) -> Job {
  claim result.house == house and result.is_untouched()

  var rng = random.new(seed)
  Job.in_condition(house, house.layout().map(_ => {
    sags = rng.below(100) < sag_chance
    Condition { sags, has_rot: rng.below(100) < rot_chance(sags) }
  }))
}

fn Job.in_condition(house: House, conditions: [Condition]) -> Job {
  Job {
    house,
    roof: Roof(house.layout(), conditions),
    ceilings: house.rooms.map(room => Ceiling { room }),
  }
}

pub fn Job.work(edit self, task: Task, at: Size, now: Time) {
  require at < @roof.sections.size

  claim fails == not (old @roof).allows(task, at, now)
  claim if fails { self == old self }
  claim if succeeds { @roof.is_after_work(old @roof, task, at) }
  claim @roof.tasks_left() >= (old @roof).tasks_left() - 1
  claim @roof.rot_in_sight() >= (old @roof).rot_in_sight()
  claim @ceilings == old @ceilings and @lumber_cost == old @lumber_cost

  @roof.work(task, at, now)
}

// A late order comes first thing in the morning.
pub fn delivery_time(now: Turn) -> Time {
  // It's never here at once, never takes over four turns, and is never later than the next morning.
  claim now < result <= now + 4
  claim every time in now + 1..result { not calendar.is_morning(time) }

  // Nothing but the morning brings it sooner.
  claim result == now + 4 or calendar.is_morning(result)

  min(now + delivery_hours, calendar.next_morning(now))
}

pub fn is_yard_open(now: Turn) -> Bool {
  // It sells for as long as its lumber would leave an hour to mend in and an hour to shingle in.
  claim result == calendar.leaves_two_working_hours(delivery_time(now))

  now <= last_order
}

// The claims spell out the rules' numbers, so that a slip in a constant can't change them too.
spec fn lumber_price(sections: Int) -> Int { 60 + 20 * sections }

// What it would cost to order lumber now, or none if there's no call for any.
pub fn Job.lumber_quote(self) -> Dollars? {
  claim (result is none) == (@roof.rot_in_sight() == 0)
  claim if result is some(cost) { cost == lumber_price(@roof.rot_in_sight()) }

  count = @roof.sections.count(section => section.needs_lumber())
  if count == 0 { none } else { delivery_fee + count * board_cost }
}

pub type OrderRefusal = no_rot_in_sight | too_late

// True if this job is `before`, with the rot in sight ordered for at `now`, and paid for.
pub spec fn Job.is_after_order(self, before: Job, now: Turn) -> Bool {
  @roof.is_after_order(before.roof, delivery_time(now))
    and @lumber_cost == before.lumber_cost + lumber_price(before.roof.rot_in_sight())
    and (@house, @ceilings, @gutter) == (before.house, before.ceilings, before.gutter)
}

pub fn Job.order_lumber(edit self, now: Turn) {
  claim succeeds == ((old @roof).rot_in_sight() > 0 and is_yard_open(now))
  claim if fails { self == old self }
  claim if succeeds { @is_after_order(old self, now) }

  cost = @lumber_quote() else fail OrderRefusal.no_rot_in_sight
  if not is_yard_open(now) { fail OrderRefusal.too_late }
  @roof.order_lumber(delivery_time(now))
  @lumber_cost += cost
}

// What leaks through the sections in one column.
spec fn leaked_into(column: Int, sections: [Section], leaked: [Int]) -> Int {
  range_list(0, leaked.size).sum(at => {
    if sections.get(at)?.place.column == column { leaked.get(at) else 0 } else { 0 }
  })
}

// True if this job's water is what `before` had, and `flow` besides. Each leak is in the room
// below.
pub spec fn Job.is_after_flow(self, before: Job, flow: Runoff) -> Bool {
  @gutter == before.gutter + flow.gutter
    and @ceilings.size == before.ceilings.size
    and every column, ceiling in @ceilings {
      ceiling.water
        == before.ceilings[column].water + leaked_into(column, @roof.sections, flow.leaked)
    }
}

// True if this job is `before`, once `rain` has fallen on the whole roof and run down it as `flow`.
pub spec fn Job.is_after_rain(self, before: Job, rain: Int, flow: Runoff) -> Bool {
  flow.follows_slopes(@roof, rain)
    and @is_after_flow(before, flow)
    and @fallen == before.fallen + rain * before.roof.sections.size
    and (@house, @lumber_cost) == (before.house, before.lumber_cost)
}

pub fn Job.rain_on(edit self, rain: Rain) -> Runoff {
  claim result.follows_slopes(@roof, rain) and @is_after_flow(old self, result)
  claim @fallen == old @fallen + rain * @roof.sections.size
  claim @roof == old @roof and @lumber_cost == old @lumber_cost

  // A ceiling gets wetter only if a section over it is open.
  claim every column in 0..@ceilings.size {
    @ceilings[column] == (old @ceilings)[column] or any section in @roof.sections {
      section.place.column == column and section.surface is :open
    }
  }

  flow = runoff.pour(@roof, rain)
  for at, amount in flow.leaked {
    invariant every column, ceiling in @ceilings {
      ceiling.water
        == (old @ceilings)[column].water + leaked_into(column, @roof.sections, flow.leaked[..at])
    }

    @ceilings[@roof.sections[at].place.column].water += amount
  }

  @gutter += flow.gutter
  @fallen += rain * @roof.sections.size
  flow
}

pub data Bill { shingling: Dollars, bonus: Dollars, lumber: Dollars, ceilings: Dollars }

pub fn Bill.total(self) -> Dollars { @shingling + @bonus - @lumber - @ceilings }

spec fn Job.shingling_due(self) -> Int {
  200 * @roof.sections.count(section => section.surface is :shingled)
}

spec fn Job.bonus_due(self) -> Int {
  if @roof.sections.all(section => section.surface is :shingled) { @house.bonus } else { 0 }
}

spec fn Job.ceilings_due(self) -> Int {
  @ceilings.filter(ceiling => ceiling.water >= 6).sum(ceiling => ceiling.room.ceiling_cost)
}

// What the rules say that this job pays.
pub spec fn Job.pay_due(self) -> Int {
  @shingling_due() + @bonus_due() - @lumber_cost - @ceilings_due()
}

// The bill, if the job ended now.
pub fn Job.bill(self) -> Bill {
  claim result.total() == @pay_due()
  claim result.shingling == @shingling_due() and result.bonus == @bonus_due()
  claim result.lumber == @lumber_cost and result.ceilings == @ceilings_due()

  // Neither lumber nor a ruined ceiling ever adds to the pay.
  claim result.lumber >= 0 and result.ceilings >= 0

  // The earnings and the costs each fit in an Int, so no step of the total can overflow.
  claim 0 <= result.shingling + result.bonus <= Int.max_value()
  claim result.lumber + result.ceilings <= Int.max_value()

  Bill {
    shingling: section_pay * @roof.count(:shingled),
    bonus: if @roof.is_finished() { @house.bonus } else { 0 },
    lumber: @lumber_cost,
    ceilings: @ruined_ceilings().sum(ceiling => ceiling.room.ceiling_cost),
  }
}

pub fn Job.ruined_ceilings(self) -> List<Ceiling> {
  @ceilings.filter(ceiling => ceiling.is_ruined())
}
