// The state of the interface: which section is up, and what has just happened.
import ./houses { Dollars }
import ./job { Job, OrderRefusal }
import ./roof { Refusal, Roof, Task }
import ./runoff { Runoff }
import ./calendar { Time }
import ./week { DriveRefusal, Move, Report, TooDark, Week }

// The answer to a key that took no time.
pub type Notice =
  | refused(Refusal)
  | too_dark
  | ordered
  | not_ordered(OrderRefusal)
  | not_driven(DriveRefusal)

pub type Direction = up | down | left | right

// What the screen shows, under any question about quitting. A page with a house has its index.
pub type Page =
  | rules
  | job_site(Size)
  | job_board(Size)
  | bill(Size)
  | final_bill(Size)  // The week is over, so only other bills and the books can follow.
  | books

pub data App {
  week: Week,
  selected: Size = 0,
  // The last turn, until its bills are closed.
  report: Report? = none,
  notice: Notice? = none,
  // The houses whose bills are still to be closed. The first is on the screen.
  bills: List<Size> = [],
  is_showing_job_board: Bool = false,
  is_showing_rules: Bool = false,
  is_confirming_quit: Bool = false,
}

pub fn App.new(seed: u32) -> App {
  var app = App { week: Week(seed) }
  app.bring_up_section()
  app
}

pub fn App.page(self) -> Page {
  if @is_showing_rules { return :rules }
  here = @shown_house() else return :books
  if @week.job() is none { return :final_bill(here) }
  if @is_showing_bill() { return :bill(here) }
  if @is_showing_job_board { :job_board(here) } else { :job_site(here) }
}

pub fn App.is_showing_bill(self) -> Bool { not @bills.is_empty() }

// The house on the screen. There's none after the week's last bill.
pub fn App.shown_house(self) -> Size? { @bills.first() else @week.crew_at }

pub fn App.shown_job(self) -> read Job? { @week.sites[try @shown_house()].job }

// Sunday night can settle several houses at once. Each counts from when its bill is shown.
pub fn App.earnings_shown(self) -> Dollars {
  if @bills.is_empty() { return @week.earnings() }
  @week.earnings() - @bills[1..].sum(at => @week.sites[at].job.bill().total())
}

// Where the last turn's rain went on that house, if it fell there.
pub fn App.runoff_at(self, house: Size) -> Runoff? { (try @report).runoffs[house] }

pub fn App.work(edit self, task: Task) { @take_turn(:work(task, @selected)) }

pub fn App.take_turn(edit self, move: Move) {
  // A move takes one turn, or else it's explained and costs nothing.
  claim if @notice is none { @week.now == (old @week).now + 1 } else { @week == old @week }

  // The explanation is true, so nothing that the rules allow is refused.
  claim if @notice is some(notice) and (old @week).job() is some(before) {
    move is :work(task, at) and match notice {
      :too_dark => calendar.is_night(@week.now)
      :refused(reason) => before.roof.is_blocked_by(reason, task, at, @week.now)
        and not before.roof.allows(task, at, @week.now)
      else => false
    }
  }

  // The turn that's reported is the one that was asked for.
  claim if @notice is none { @report is some(report) and report.move == some(move) }

  // Each house that this turn settled has one bill to show, in order of number, and no other has.
  claim if @notice is none {
    every at, was in (old @week).sites {
      @bills.has(at) == (@week.sites[at].stage is :settled and was.stage is not :settled)
    }
  }

  claim if @notice is none {
    every later in 1..@bills.size { @bills[later - 1] < @bills[later] }
  }

  stages = @week.sites.map(site => site.stage)
  @report = @week.take_turn(move) catch e {
    @notice = match e {
      Refusal(reason) => :refused(reason)
      TooDark(_) => :too_dark
    }

    return
  }

  @notice = none
  @bills = []
  for at, site in @week.sites {
    if site.stage is :settled and stages[at] is not :settled { @bills.push(at) }
  }

  // A section that was just opened stays up, since the player has to decide what to do about it.
  if move is not :work(:strip | :mend, _) { @bring_up_section() }
}

pub fn App.order_lumber(edit self) {
  claim @notice == some(:ordered) or @week == old @week

  // The player is told that lumber is coming just when it is, and otherwise truly why not.
  claim if (old @week).job() is some(before) {
    match @notice {
      some(:ordered) => @week.job() is some(after) and after.is_after_order(before, (old @week).now)
      some(:not_ordered(:no_rot_in_sight)) => before.roof.rot_in_sight() == 0
      some(:not_ordered(:too_late)) => not job.is_yard_open((old @week).now)
      else => false
    }
  }

  @notice = :ordered
  @week.order_lumber() catch reason { @notice = :not_ordered(reason) }
}

pub fn App.drive(edit self, to: Size) {
  require to < @week.sites.size

  // The crew gets there, or else the player is told truly why not, and it costs nothing.
  claim match @notice {
    none => @week.crew_at == some(to)
    some(:not_driven(reason)) => @week == old @week and @week.is_drive_blocked_by(reason, to)
    else => false
  }

  @is_showing_job_board = false
  @report = @week.drive(to) catch reason {
    @notice = :not_driven(reason)
    return
  }

  @notice = none
  @bring_up_section()
}

pub fn App.close_bill(edit self) {
  _ = @bills.remove(0)
  if @bills.is_empty() { @report = none }
}

fn App.bring_up_section(edit self) {
  if @week.job() is some(job) { @selected = next_section(job.roof, @week.now) }
}

// The lowest section that can be shingled, or else mended, or else stripped.
fn next_section(roof: Roof, now: Time) -> Size {
  for task in [Task.shingle, Task.mend, Task.strip] {
    for at in reverse 0..roof.sections.size {
      if roof.refusal(task, at, now) is none { return at }
    }
  }

  roof.sections.find_last_where(section => section.surface is not :shingled)
    else panic("a finished job has been settled")
}

// Selects the nearest section in that direction, if there's one.
pub fn App.move_selection(edit self, direction: Direction) {
  claim @week == old @week

  job = @week.job() else return
  from = job.roof.sections[@selected].place
  var nearest: Int? = none
  for at, section in job.roof.sections {
    (down, right) = (section.place.row - from.row, section.place.column - from.column)
    is_that_way = match direction {
      :up => down == -1
      :down => down == 1
      :left => down == 0 and right < 0
      :right => down == 0 and right > 0
    }

    if not is_that_way or (nearest is some(distance) and distance <= right.abs()) { continue }
    (nearest, @selected) = (right.abs(), at)
  }

  @notice = none
}
