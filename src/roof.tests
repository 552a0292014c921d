// Two rows of four. Sections 0 to 3 are at the ridge, above sections 4 to 7.
fn roof_with_rot(rotten: [Int]) -> Roof {
  layout = List.filled_by(8, at => Place {
    row: at / 4,
    column: at % 4,
    downhill: if at < 4 { at + 4 } else { none },
  })

  Roof(layout, List.filled_by(8, at => Condition { sags: false, has_rot: rotten.has(at) }))
}

test "shingles start at the edge and climb" {
  var roof = roof_with_rot([])
  for at in [0, 1, 4] { roof.work(:strip, at, 0) }
  expect roof.work(:shingle, 0, 0) fails :unfinished_below
  roof.work(:shingle, 4, 0)
  roof.work(:shingle, 0, 0)
  expect roof.work(:shingle, 1, 0) fails :unfinished_below
  expect roof.count(:shingled) == 2 and not roof.is_finished()
}

test "a section is stripped first, and left alone once it's finished" {
  var roof = roof_with_rot([])
  expect roof.work(each(:mend, :shingle, :tarp), 4, 0) fails :not_stripped
  roof.work(:strip, 4, 0)
  expect roof.work(:strip, 4, 0) fails :already_stripped
  expect roof.work(:mend, 4, 0) fails :nothing_to_mend
  roof.work(:shingle, 4, 0)
  expect roof.work(each(Task.all), 4, 0) fails :already_finished
}

test "rot is hidden until it's stripped, and no lumber is ordered for it before then" {
  var roof = roof_with_rot([4])
  expect roof.sections[4].visible_boards() is none
  roof.order_lumber(3)
  roof.work(:strip, 4, 0)
  expect roof.sections[4].visible_boards() == some(:rotten)
}

test "rot waits for its lumber, and a second order doesn't delay the first" {
  var roof = roof_with_rot([4])
  roof.work(:strip, 4, 0)
  expect roof.work(:mend, 4, 1) fails :lumber_not_ordered
  roof.order_lumber(5)
  roof.order_lumber(7)
  expect roof.work(:mend, 4, 4) fails :lumber_not_here
  expect roof.work(:shingle, 4, 5) fails :still_rotten
  roof.work(:mend, 4, 5)
  roof.work(:shingle, 4, 6)
}

test "a tarp covers the open sections to each side, in its own row" {
  var roof = roof_with_rot([])
  for at in [1, 2, 3, 5] { roof.work(:strip, at, 0) }
  roof.work(:tarp, 1, 0)
  expect roof.sections.map(section => section.surface)
    == [:worn, :tarped, :tarped, :open, :worn, :open, :worn, :worn]
  expect roof.work(:tarp, 2, 0) fails :already_tarped
}

test "mending takes the tarp off that section alone" {
  var roof = roof_with_rot([4])
  for at in [4, 5] { roof.work(:strip, at, 0) }
  roof.work(:tarp, 5, 0)
  roof.order_lumber(1)
  roof.work(:mend, 4, 1)
  expect roof.sections[4].surface is :open and roof.sections[5].surface is :tarped
}

test "the hours of work count a mend only from when its rot is found" {
  var roof = roof_with_rot([0, 4])
  expect roof.hours_of_work() == 16
  roof.work(:strip, 4, 0)
  expect roof.hours_of_work() == 16
  roof.work(:tarp, 4, 1)
  roof.order_lumber(2)
  expect roof.hours_of_work() == 16
  roof.work(:mend, 4, 2)
  expect roof.hours_of_work() == 15
  roof.work(:shingle, 4, 3)
  expect roof.hours_of_work() == 14
}

// Puts rot under just the worn sections that `has_rot` picks. The section at `except` is left
// alone.
pub fn hide_rot(edit roof: Roof, except: Size?, has_rot: [Bool]) {
  for at in 0..roof.sections.size {
    if roof.sections[at].surface is :worn and except != some(at) {
      roof.sections[at].boards = if has_rot[at] { :rotten } else { :sound }
    }
  }
}

// This roof with the old shingles or the tarp off one section.
pub fn with_opening(take roof: Roof, at: Size) -> Roof {
  roof.sections[at].surface = :open
  roof
}
