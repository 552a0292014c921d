// The week's jobs, in the order that they're done.
import ./roof { Layout, Place }

pub type Dollars = Int

pub data Room { name: Text, ceiling_cost: Dollars }

// `plan` draws the roof. A section is `|`, `/` or `\`, for the way that it
// drains, and a dot is the wall of a gable. There's a room under each column.
pub data House { name: Text, story: Text, bonus: Dollars, plan: List<Text>, rooms: List<Room> }

fn room(name: Str, ceiling_cost: Dollars) -> Room { Room { name, ceiling_cost } }

pub const all: List<House> = [
  House {
    name: "Aunt Bea's cottage",
    story: """
      Four plain sections and a pot of tea. Aunt Bea pays like
      anyone else, and she'll bill you like anyone else, too.
      """,
    bonus: 150,
    plan: [  // from the ridge down
      `||`,
      `||`,
    ],
    rooms: [room("Pantry", 200), room("Parlor", 400)],
  },
  House {
    name: "The Okafor bungalow",
    story: """
      The front gable splits the rain into two valleys. One ends
      over the garage. The other ends over the new nursery.
      """,
    bonus: 250,
    plan: [  // from the ridge down
      `|/\|`,
      `|..|`,
    ],
    rooms: [room("Garage", 150), room("Hall", 250), room("Kitchen", 400), room("Nursery", 650)],
  },
  House {
    name: "Lindqvist farmhouse",
    story: """
      Ten sections, with long slopes on each side of the dormer.
      Grandpa roofed it forty years ago, and won't say what with.
      """,
    bonus: 400,
    plan: [  // from the ridge down
      `|/\|`,
      `|..|`,
      `||||`,
    ],
    rooms: [room("Kitchen", 600), room("Mudroom", 150), room("Stairs", 300), room("Bedroom", 500)],
  },
  House {
    name: "Judge Pell's manse",
    story: """
      Every slope drains through one valley, and the judge keeps her
      first editions right under it. Wait for blue sky.
      """,
    bonus: 900,
    plan: [  // from the ridge down
      `\|||/`,
      `.\|/.`,
      `..|..`,
    ],
    rooms: [
      room("Laundry", 200),
      room("Dining", 600),
      room("Library", 1200),
      room("Gallery", 700),
      room("Study", 400),
    ],
  },
]

// The row and column of each section.
fn House.cells(self) -> List<(Int, Int)> {
  var cells = List<(Int, Int)>()
  for row, line in @plan {
    for column, mark in line.bytes {
      if mark != '.' { cells.push((row, column)) }
    }
  }

  cells
}

table sideways_step(mark: u8) -> Int {
  '/'  => -1
  '\\' => 1
  else => 0
}

pub fn House.layout(self) -> Layout {
  cells = @cells()
  cells.map(((row, column)) => {
    Place {
      row,
      column,
      downhill: cells.find((row + 1, column + sideways_step(@plan[row][column]))),
    }
  })
}

test "valleys lead around a gable" {
  expect all[1].layout().map(place => place.downhill) == [4, 4, 5, 5, none, none]
}

test "every section has a room under it, and rests on the one below or at the eaves" {
  house = all[each(0..all.size)]
  layout = house.layout()
  for place in layout {
    expect place.column < house.rooms.size
    expect (place.downhill is none) == (place.row == house.plan.size - 1)
    below = layout.find_where(other => other.row == place.row + 1 and other.column == place.column)
    expect below is none or below == place.downhill
  }
}
