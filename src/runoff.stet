// Where one turn's rain goes.
import ./roof { Roof }
import ./weather { Rain }

// `reached` and `leaked` have an amount for each section. What reaches a section is its own rain,
// and all that runs down onto it.
pub data Runoff { reached: List<Int>, leaked: List<Int>, gutter: Int }

// What runs off the sections in `reached` to one place: a section, or for none, the gutter.
spec fn shed_to(target: Int?, roof: Roof, reached: [Int]) -> Int {
  range_list(0, reached.size).sum(at => {
    is_shed_there = roof.sections.get(at) is some(section)
      and section.surface is not :open
      and section.place.downhill == target
    if is_shed_there { reached.get(at) else 0 } else { 0 }
  })
}

// The path that water takes. A section gets its own rain, and all that's shed onto it. It lets all
// of that in if it's open, and otherwise sheds it down its drain.
pub spec fn Runoff.follows_slopes(self, roof: Roof, rain: Int) -> Bool {
  @reached.size == roof.sections.size
    and @leaked.size == roof.sections.size
    and @gutter == shed_to(none, roof, @reached)
    and every at, section in roof.sections {
      @reached[at] == rain + shed_to(at, roof, @reached)
        and @leaked[at] == if section.surface is :open { @reached[at] } else { 0 }
    }
}

pub fn pour(roof: Roof, rain: Rain) -> Runoff {
  claim result.follows_slopes(roof, rain)

  // Every unit reaches a gutter or leaks inside.
  claim result.gutter + result.leaked.sum() == rain * roof.sections.size
  claim result.gutter >= 0

  // An open section lets in all that reaches it, and no other lets in any.
  claim every at in 0..roof.sections.size {
    result.reached[at] >= rain
      and result.leaked[at]
        == if roof.sections[at].surface is :open { result.reached[at] } else { 0 }
  }

  // Each closed section passes its water on, so what's left at the end has leaked.
  var water = List.filled(roof.sections.size, Int(rain)), reached = List<Int>(), gutter = 0
  for at, section in roof.sections {
    invariant gutter >= 0 and every later in at..water.size { water[later] >= rain }
    invariant gutter == shed_to(none, roof, reached)
    invariant every later in at..water.size { water[later] == rain + shed_to(later, roof, reached) }
    invariant every done in 0..at { reached[done] == rain + shed_to(done, roof, reached) }

    amount = water[at]
    reached.push(amount)
    if section.surface is :open { continue }

    water[at] = 0
    match section.place.downhill {
      some(below) => water[below] += amount
      none => gutter += amount
    }
  }

  Runoff { reached, leaked: water, gutter }
}
