// Where one turn's rain goes.
import ./roof { Roof }
import ./weather { Rain }

// `reached` and `leaked` have an amount for each section. What reaches a section is its own rain,
// and all that runs down onto it.
pub data Runoff { reached: List<Int>, leaked: List<Int>, gutter: Int }

pub fn pour(roof: Roof, rain: Rain) -> Runoff {
  claim result.reached.size == roof.sections.size and result.leaked.size == roof.sections.size

  // Every unit reaches a gutter or leaks inside.
  claim result.gutter + result.leaked.sum() == rain * roof.sections.size
  claim result.gutter >= 0

  // An open section lets in all that reaches it, and no other lets in any.
  claim every at in 0..roof.sections.size {
    result.reached[at] >= rain
      and result.leaked[at]
        == if roof.sections[at].surface is :open { result.reached[at] } else { 0 }
  }

  // Each closed section passes its water on, so what's left at the end has leaked.
  var water = List.filled(roof.sections.size, Int(rain)), reached = List<Int>(), gutter = 0
  for at, section in roof.sections {
    invariant gutter >= 0 and every later in at..water.size { water[later] >= rain }

    amount = water[at]
    reached.push(amount)
    if section.surface is :open { continue }

    water[at] = 0
    match section.place.downhill {
      some(below) => water[below] += amount
      none => gutter += amount
    }
  }

  Runoff { reached, leaked: water, gutter }
}
