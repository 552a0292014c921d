import ./roof { Condition, Place, Task }

fn sound_roof(downhill: [Size?]) -> Roof {
  layout = List.filled_by(downhill.size, at => Place { row: at, column: 0, downhill: downhill[at] })
  Roof(layout, List.filled(layout.size, Condition { sags: false, has_rot: false }))
}

// Sections 0 to 2 all drain into the valley at 3, and 4 has a gutter of its own.
fn valley() -> Roof { sound_roof([3, 3, 3, none, none]) }

test "a closed roof sends everything to the gutter" {
  expect pour(valley(), 2)
    == Runoff { reached: [2, 2, 2, 8, 2], leaked: [0, 0, 0, 0, 0], gutter: 10 }
}

test "an open valley lets in the rain from every slope above it, until it's tarped" {
  var roof = valley()
  roof.work(:strip, 3, 0)
  expect pour(roof, 2).leaked == [0, 0, 0, 8, 0]
  roof.work(:tarp, 3, 0)
  expect pour(roof, 2).gutter == 10
}

test "water that leaks higher up never reaches the valley" {
  var roof = valley()
  for at in [0, 3] { roof.work(:strip, at, 0) }
  expect pour(roof, 1).leaked == [1, 0, 0, 3, 0]
}

// A slow model, which follows each unit of rain from where it lands.
pub fn follow_drops(roof: Roof, rain: Rain) -> Runoff {
  zeros = List.filled(roof.sections.size, 0)
  var model = Runoff { reached: zeros, leaked: zeros, gutter: 0 }
  for drop in 0..rain * roof.sections.size {
    var at = drop % roof.sections.size
    loop {
      model.reached[at] += 1
      if roof.sections[at].surface is :open {
        model.leaked[at] += 1
        break
      }

      at = roof.sections[at].place.downhill else {
        model.gutter += 1
        break
      }
    }
  }

  model
}

test "any roof drains as its drops would" (steps: [u8; 9], work: List<(Task, u8)>, rain: Rain) {
  var roof = sound_roof(List.filled_by(steps.size, at => {
    below = at + 1 + steps[at] % 4
    if below < steps.size { some(Size(below)) } else { none }
  }))

  for (task, at) in work {
    roof.work(task, at % steps.size, 0) catch _ {}
    expect pour(roof, rain) == follow_drops(roof, rain)
  }
}
