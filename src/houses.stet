// The week's jobs, in the order that they're numbered.
import ./roof { Layout, Place }

pub type Dollars = Int

// What a house offers or charges. The limit keeps every bill far from overflowing.
pub type Price = Int where 0 <= it <= 9_999

pub data Room { name: Text, ceiling_cost: Price }

// `plan` draws the roof. A section is `|`, `/` or `\`, for the way that it
// drains, and a dot is the wall of a gable. There's a room under each column.
pub data House { name: Text, story: Text, bonus: Price, plan: List<Text>, rooms: List<Room> }

fn room(name: Str, ceiling_cost: Price) -> Room { Room { name, ceiling_cost } }

pub const all: List<House> = [
  House {
    name: "Aunt Bea's cottage",
    story: """
      Four plain sections and a pot of tea. Aunt Bea pays like
      anyone else, and she'll bill you like anyone else, too.
      """,
    bonus: 150,
    plan: [  // from the ridge down
      `||`,
      `||`,
    ],
    rooms: [room("Pantry", 200), room("Parlor", 400)],
  },
  House {
    name: "The Okafor bungalow",
    story: """
      The front gable splits the rain into two valleys. One ends
      over the garage. The other ends over the new nursery.
      """,
    bonus: 250,
    plan: [  // from the ridge down
      `|/\|`,
      `|..|`,
    ],
    rooms: [room("Garage", 150), room("Hall", 250), room("Kitchen", 400), room("Nursery", 650)],
  },
  House {
    name: "Lindqvist farmhouse",
    story: """
      Ten sections, with long slopes on each side of the dormer.
      Grandpa roofed it forty years ago, and won't say what with.
      """,
    bonus: 400,
    plan: [  // from the ridge down
      `|/\|`,
      `|..|`,
      `||||`,
    ],
    rooms: [room("Kitchen", 600), room("Mudroom", 150), room("Stairs", 300), room("Bedroom", 500)],
  },
  House {
    name: "Judge Pell's manse",
    story: """
      Every slope drains through one valley, and the judge keeps her
      first editions right under it. Wait for blue sky.
      """,
    bonus: 900,
    plan: [  // from the ridge down
      `\|||/`,
      `.\|/.`,
      `..|..`,
    ],
    rooms: [
      room("Laundry", 200),
      room("Dining", 600),
      room("Library", 1200),
      room("Gallery", 700),
      room("Study", 400),
    ],
  },
  House {
    name: "Gil's hay barn",
    story: """
      Eight plain sections, and not a valley among them. Gil can
      forgive a wet stall, but do keep the rain out of his dairy.
      """,
    bonus: 300,
    plan: [  // from the ridge down
      `||||`,
      `||||`,
    ],
    rooms: [room("Stalls", 150), room("Loft", 100), room("Shed", 100), room("Dairy", 250)],
  },
]

// What the plan has at that spot. Anywhere off the plan counts as wall.
spec fn House.mark(self, row: Int, column: Int) -> u8 {
  if 0 <= row < @plan.size and 0 <= column < @plan[row].size { @plan[row][column] } else { '.' }
}

// The column that a mark points to, in the row below it.
spec fn House.aim(self, row: Int, column: Int) -> Int {
  mark = @mark(row, column)
  if mark == '/' { column - 1 } else if mark == '\\' { column + 1 } else { column }
}

// True if `places` has one section for each mark, which drains into the one that the mark points
// to.
pub spec fn House.is_drawn_by(self, places: [Place]) -> Bool {
  is_complete = every row in 0..@plan.size {
    every column in 0..@plan[row].size {
      @mark(row, column) == '.'
        or any place in places { place.row == row and place.column == column }
    }
  }

  is_complete and every at, place in places {
    aim = @aim(place.row, place.column)
    @mark(place.row, place.column) != '.'
      and (every other in 0..at {
        places[other].row != place.row or places[other].column != place.column
      })
      and match place.downhill {
        some(below) =>
          places.get(below) is some(lower) and lower.row == place.row + 1 and lower.column == aim
        none => @mark(place.row + 1, aim) == '.'
      }
  }
}

// The row and column of each section.
fn House.cells(self) -> List<(Int, Int)> {
  claim every row: Int {
    every column: Int { result.has((row, column)) == (@mark(row, column) != '.') }
  }

  claim every at in 0..result.size {
    every other in 0..at { result[other] != result[at] }
  }

  var cells = List<(Int, Int)>()
  for row, line in @plan {
    invariant every at in 0..cells.size {
      every other in 0..at { cells[other] != cells[at] }
    }

    for column, mark in line.bytes {
      invariant every r: Int {
        every c: Int {
          cells.has((r, c)) == ((r < row or (r == row and c < column)) and @mark(r, c) != '.')
        }
      }

      if mark != '.' { cells.push((row, column)) }
    }
  }

  cells
}

table sideways_step(mark: u8) -> Int {
  '/'  => -1
  '\\' => 1
  else => 0
}

pub fn House.layout(self) -> Layout {
  claim @is_drawn_by(result)

  cells = @cells()
  cells.map(((row, column)) => {
    Place {
      row,
      column,
      downhill: cells.find((row + 1, column + sideways_step(@plan[row][column]))),
    }
  })
}

// In each house, only the bottom row drains to the gutter. Any other section rests on the one right
// below it, or if that's a gable's wall, on the one beside the gable. There's a room under them
// all.
pub proof fn every_roof_drains_to_its_eaves() {
  claim every house in all {
    every row in 0..house.plan.size {
      every column in 0..house.plan[row].size {
        aim = house.aim(row, column)
        if house.mark(row, column) != '.' {
          column < house.rooms.size
            and (row == house.plan.size - 1 or house.mark(row + 1, aim) != '.')
            and (aim == column or house.mark(row + 1, column) == '.')
        }
      }
    }
  }
}

test "valleys lead around a gable" {
  expect all[1].layout().map(place => place.downhill) == [4, 4, 5, 5, none, none]
  expect all[2].layout().map(place => place.downhill) == [4, 4, 5, 5, 6, 9, none, none, none, none]
  expect all[3].layout().map(place => place.downhill) == [5, 5, 6, 7, 7, 8, 8, 8, none]
}

test "the barn drains straight down, over four cheap rooms" {
  barn = all[4]
  expect barn.layout().map(place => place.downhill) == [4, 5, 6, 7, none, none, none, none]
  expect barn.rooms.map(each => "{each.name} {each.ceiling_cost}").join(", ")
    == "Stalls 150, Loft 100, Shed 100, Dairy 250"
  expect barn.name == "Gil's hay barn" and barn.bonus == 300
}

test "every section has a room under it, and rests on the one below or at the eaves" {
  house = all[each(0..all.size)]
  layout = house.layout()
  for place in layout {
    expect place.column < house.rooms.size
    expect (place.downhill is none) == (place.row == house.plan.size - 1)
    below = layout.find_where(other => other.row == place.row + 1 and other.column == place.column)
    expect below is none or below == place.downhill
  }
}
