// A roof's sections, and the work that may be done on each.
import ./calendar { Time }

// Where a section lies, counted from the top left. `downhill` is the section that it rests on and
// drains into. There's none at the roof's edge, where the gutter is.
pub data Place { row: Size, column: Size, downhill: Size? }

// Sections are listed from the ridge down, so water only ever moves to a later one.
pub type Layout = List<Place>
  where every at in 0..it.size {
    if it[at].downhill is some(below) { at < below < it.size }
  }

pub type Surface = worn | open | tarped | shingled

// `ordered` boards are still rotten, and their lumber comes at that time.
pub type Boards = sound | rotten | ordered(Time)

// `boards` is private, so that the screen can't give away what worn shingles hide.
pub type Section {
  pub readonly place: Place,
  pub readonly surface: Surface,
  pub readonly sags: Bool,
  boards: Boards,
}

// How the crew finds a section. It can see a sag, but not rot.
pub data Condition { sags: Bool, has_rot: Bool }

pub type Roof { pub readonly sections: List<Section> }
  claim every at in 0..@sections.size {
    if @sections[at].place.downhill is some(below) { at < below < @sections.size }
  }

  // New shingles lie only above a finished section, or at the edge.
  claim every at in 0..@sections.size {
    if @sections[at].surface is :shingled and @sections[at].place.downhill is some(below) {
      @sections[below].surface is :shingled
    }
  }

  // There's never rot under new shingles.
  claim every section in @sections {
    if section.surface is :shingled { section.boards is :sound }
  }

  // Finished work is never undone.
  claim every method {
    @sections.size == (old self).sections.size and every at in 0..@sections.size {
      if (old self).sections[at].surface is :shingled { @sections[at].surface is :shingled }
    }
  }

  // No section ever moves, drains another way, or starts or stops sagging.
  claim every method {
    every at in 0..@sections.size {
      @sections[at].place == (old self).sections[at].place
        and @sections[at].sags == (old self).sections[at].sags
    }
  }

pub type Task = strip | mend | shingle | tarp

pub type Refusal =
  | already_finished
  | already_stripped
  | already_tarped
  | not_stripped
  | nothing_to_mend
  | lumber_not_ordered
  | lumber_not_here
  | still_rotten
  | unfinished_below

pub fn Roof.new(layout: Layout, conditions: [Condition]) -> Roof {
  require conditions.size == layout.size

  // Each section is just as it was drawn, so its rot makes no difference to how it looks.
  claim result.sections.size == layout.size
  claim every at, section in result.sections {
    section.place == layout[at]
      and section.surface is :worn
      and section.sags == conditions[at].sags
      and section.boards == if conditions[at].has_rot { :rotten } else { :sound }
  }

  Roof {
    sections: List.filled_by(layout.size, at => Section {
      place: layout[at],
      surface: :worn,
      sags: conditions[at].sags,
      boards: if conditions[at].has_rot { :rotten } else { :sound },
    }),
  }
}

pub spec fn Roof.is_untouched(self) -> Bool {
  @sections.all(section => section.surface is :worn and section.boards is not :ordered(_))
}

// Returns none while worn shingles hide the boards.
pub fn Section.visible_boards(self) -> Boards? {
  claim (result is none) == (@surface is :worn)
  claim if result is some(seen) { seen == @boards }

  if @surface is :worn { none } else { @boards }
}

pub fn Section.needs_lumber(self) -> Bool { @visible_boards() == some(:rotten) }

// Stripped, and either sound or with its lumber bought.
pub spec fn Section.is_past_ordering(self) -> Bool {
  @surface is not :worn and @boards is not :rotten
}

pub spec fn Section.lumber_due(self) -> Time? {
  if @boards is :ordered(due) { due } else { none }
}

pub fn Roof.count(self, surface: Surface) -> Size {
  @sections.count(section => section.surface == surface)
}

pub fn Roof.is_finished(self) -> Bool {
  claim result == every section in @sections { section.surface is :shingled }

  @sections.all(section => section.surface is :shingled)
}

// The strips, the mends of rot in sight, and the shinglings that are still to be done.
pub spec fn Roof.tasks_left(self) -> Int {
  claim result >= 0
  claim (result == 0) == every section in @sections { section.surface is :shingled }

  @sections.count(section => section.surface is :worn)
    + @sections.count(section => section.surface is not :worn and section.boards is not :sound)
    + @sections.count(section => section.surface is not :shingled)
}

// An hour for each strip, mend and shingling still to be done. Hidden rot isn't counted, since that
// would give it away.
pub fn Roof.hours_of_work(self) -> Int {
  claim result == @tasks_left()

  @sections.sum(section => section.hours_of_work())
}

fn Section.hours_of_work(self) -> Int {
  if @surface is :shingled { return 0 }
  match @visible_boards() {
    none => 2                         // strip and shingle
    some(:rotten | :ordered(_)) => 2  // mend and shingle
    some(:sound) => 1
  }
}

// When the rules allow a task.
pub spec fn Roof.allows(self, task: Task, at: Size, now: Time) -> Bool {
  section = @sections.get(at) else return false
  is_stripped = section.surface is :open | :tarped
  match task {
    :strip => section.surface is :worn
    :tarp => section.surface is :open
    :mend => is_stripped and section.boards is :ordered(due) and due <= now
    :shingle => is_stripped and section.boards is :sound and match section.place.downhill {
      some(below) => @sections.get(below) is some(lower) and lower.surface is :shingled
      none => true
    }
  }
}

// True if that reason describes the section, and is one that stands in the way of the task.
pub spec fn Roof.is_blocked_by(self, reason: Refusal, task: Task, at: Size, now: Time) -> Bool {
  section = @sections.get(at) else return false
  match reason {
    :already_finished => section.surface is :shingled
    :already_stripped => task is :strip and section.surface is :open | :tarped
    :already_tarped => task is :tarp and section.surface is :tarped
    :not_stripped => task is not :strip and section.surface is :worn
    :nothing_to_mend => task is :mend and section.boards is :sound
    :lumber_not_ordered => task is :mend and section.boards is :rotten
    :lumber_not_here => task is :mend and section.boards is :ordered(due) and now < due
    :still_rotten => task is :shingle and section.boards is not :sound
    :unfinished_below => task is :shingle
      and section.place.downhill is some(below)
      and @sections.get(below) is some(lower)
      and lower.surface is not :shingled
  }
}

// Says why a task can't be done now, or returns none if it can.
pub fn Roof.refusal(self, task: Task, at: Size, now: Time) -> Refusal? {
  require at < @sections.size

  claim (result is none) == @allows(task, at, now)
  claim if result is some(reason) { @is_blocked_by(reason, task, at, now) }

  section = @sections[at]
  if section.surface is :shingled { return :already_finished }
  if section.surface is :worn {
    return if task is :strip { none } else { :not_stripped }
  }

  match task {
    :strip => :already_stripped
    :tarp => if section.surface is :tarped { :already_tarped } else { none }
    :mend => match section.boards {
      :sound => :nothing_to_mend
      :rotten => :lumber_not_ordered
      :ordered(due) => if now < due { :lumber_not_here } else { none }
    }
    :shingle if section.boards is not :sound => :still_rotten
    :shingle => if @is_supported(at) { none } else { :unfinished_below }
  }
}

fn Roof.is_supported(self, at: Size) -> Bool {
  require at < @sections.size

  below = @sections[at].place.downhill else return true
  @sections[below].surface is :shingled
}

// True if the two roofs differ only under their worn shingles.
pub spec fn Roof.looks_like(self, other: Roof) -> Bool {
  other.sections.size == @sections.size and every index, section in @sections {
    twin = other.sections[index]
    twin
      == if section.surface is :worn { Section { ..section, boards: twin.boards } } else { section }
  }
}

// Two roofs that look alike give the same answers about each section.
pub proof fn hidden_rot_stays_hidden(one: Roof, other: Roof, task: Task, at: Size, now: Time) {
  require at < one.sections.size and one.looks_like(other)

  claim one.sections[at].visible_boards() == other.sections[at].visible_boards()
  claim one.sections[at].needs_lumber() == other.sections[at].needs_lumber()
  claim one.refusal(task, at, now) == other.refusal(task, at, now)
}

// Nor can they be told apart by the work or the lumber that they're known to need.
pub proof fn hidden_rot_adds_no_work(one: Roof, other: Roof) {
  require one.looks_like(other)

  claim one.rot_in_sight() == other.rot_in_sight()
  claim one.hours_of_work() == other.hours_of_work()
}

// True if this roof is `before`, with that one task done and nothing else changed.
pub spec fn Roof.is_after_work(self, before: Roof, task: Task, at: Size) -> Bool {
  center = before.sections.get(at)?.place else return false
  @sections.size == before.sections.size and every other, was in before.sections {
    is_beside = was.place.row == center.row and -1 <= was.place.column - center.column <= 1
    @sections[other] == match task {
      :strip if other == at => Section { ..was, surface: :open }
      :mend if other == at => Section { ..was, surface: :open, boards: :sound }
      :shingle if other == at => Section { ..was, surface: :shingled }
      :tarp if is_beside and was.surface is :open => Section { ..was, surface: :tarped }
      else => was
    }
  }
}

// Mending or shingling a section takes the tarp off it.
pub fn Roof.work(edit self, task: Task, at: Size, now: Time) {
  require at < @sections.size

  spec before = (old @sections)[at]
  claim fails == ((old self).refusal(task, at, now) is not none)
  claim if fails { self == old self }
  claim if succeeds { @is_after_work(old self, task, at) }

  // Boards change only by mending, and only once their lumber has come.
  claim every other in 0..@sections.size {
    if @sections[other].boards != (old @sections)[other].boards {
      other == at and task is :mend and before.boards is :ordered(due) and due <= now
    }
  }

  // An hour's work does no more than one of the tasks that are left.
  claim @tasks_left() >= (old self).tasks_left() - 1

  // No work gets rid of rot that has no lumber ordered.
  claim @rot_in_sight() >= (old self).rot_in_sight()

  // Sound, stripped boards can always be shingled at the edge, or above a finished section.
  claim if task is :shingle and before.surface is :open | :tarped and before.boards is :sound {
    (@sections[at].surface is :shingled) == match before.place.downhill {
      some(below) => (old @sections)[below].surface is :shingled
      none => true
    }
  }

  if @refusal(task, at, now) is some(reason) { fail reason }
  match task {
    :strip => @sections[at].surface = :open
    :mend => @sections[at] = Section { ..@sections[at], surface: :open, boards: :sound }
    :shingle => @sections[at].surface = :shingled
    :tarp => {
      center = @sections[at].place
      @sections = @sections.map(section => section.under_tarp(center))
    }
  }
}

// A tarp is three sections wide, and covers whichever of them are open.
fn Section.under_tarp(self, center: Place) -> Section {
  is_reached = @place.row == center.row and (@place.column - center.column).abs() <= 1
  if is_reached and @surface is :open { Section { ..self, surface: :tarped } } else { self }
}

// The sections that have been stripped, are rotten and have no lumber coming.
pub spec fn Roof.rot_in_sight(self) -> Int {
  @sections.count(section => section.surface is not :worn and section.boards is :rotten)
}

// True if this roof is `before`, with lumber due for just the rot in sight. Earlier orders stand.
pub spec fn Roof.is_after_order(self, before: Roof, due: Time) -> Bool {
  @sections.size == before.sections.size and every at, was in before.sections {
    is_in_sight = was.surface is not :worn and was.boards is :rotten
    @sections[at] == if is_in_sight { Section { ..was, boards: :ordered(due) } } else { was }
  }
}

// Orders lumber for all the rot that's in sight and has none coming.
pub fn Roof.order_lumber(edit self, due: Time) {
  claim @is_after_order(old self, due)

  @sections = @sections.map(section => {
    if section.needs_lumber() { Section { ..section, boards: :ordered(due) } } else { section }
  })
}
