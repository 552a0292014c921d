import ./app { App }
import ./clock
import ./crews { states_of_each_week }
import ./houses
import ./player { press, screen_of }
import ./weather { Rain }

fn picture(take job: Job, rain: Rain) -> Frame {
  flow = job.rain_on(rain)
  var frame = Frame((54, 16))
  backdrop = Sky { is_night: false, gloom: 0, rain, tick: 0 }
  Scene { job, now: 0, selected: none, flow, sky: backdrop }.draw(edit frame)
  frame
}

test "every house fits, with its chimney, its rooms and an arrow on each section" {
  house = houses.all[each(0..houses.all.size)]
  text = picture(Job(house, 1), 0).text()
  expect text.contains(" ▄▄▄▄▄\n")
  expect house.rooms.all(room => text.contains(room.name))
  expect text.count("↓") + text.count("↙") + text.count("↘") == house.layout().size
}

test "a shower through the manse's valley ruins the library" {
  var manse = Job(houses.all[3], 1)
  expect picture(manse, 1).text().contains("↓9")
  manse.work(:strip, 8, 0)
  text = picture(manse, 1).text()
  expect text.contains(" 9 in ") and text.count("RUINED") == 1
  expect text.contains("9 = 0 gutter + 9 inside")
}

test "a damp ceiling shows how much more it can take" {
  var cottage = Job(houses.all[0], 1)
  cottage.work(:strip, 2, 0)
  expect picture(cottage, 2).text().contains("●●●●○○")
}

// The text in a box that's as wide as a section, on one row of the screen.
fn cell_text(screen: Str, left: Int, row: Int) -> Text {
  screen.lines()[row].pad_end(80).char_list()[left..left + 10].map(cell => "{cell}").join("")
}

// The word or two in the middle of a section.
fn expected_label(section: Section, now: Int) -> Text? {
  match section.visible_boards() {
    _ if section.surface is :shingled => none
    none => if section.sags { "sags" } else { none }
    some(:sound) if section.surface is :open => "bare"
    some(:sound) => "tarp"
    some(:rotten) => "ROT"
    some(:ordered(due)) if due <= now => "mend"
    some(:ordered(due)) => "rot {clock.working_hours(now, due)}h"
  }
}

test "the picture shows each section's state, its drain and its water, and each room's" {
  for state in states_of_each_week() {
    here = state.shown_house() else continue
    job = state.week.sites[here].job
    screen = screen_of(state)
    plan = job.house.plan
    (left, top) = ((54 - 10 * plan[0].size) / 2, 15 - 3 * plan.size)
    for at, section in job.roof.sections {
      (column, row) = (left + 10 * section.place.column, top + 3 * section.place.row)
      middle = cell_text(screen, column, row + 1)
      expect match expected_label(section, state.week.now) {
        some(label) => middle.contains(" {label} ")
        none => not middle.bytes.any(byte => byte.is_letter())
      }

      // Only the texture tells open rot from rot that's under a tarp.
      if state.is_showing_bill() or at != state.selected {
        texture = cell_text(screen, column, row)
        is_boards = ["═", "▒", "░"].any(grain => texture.contains(grain))  // Trickles hide some.
        expect is_boards == (section.surface is :open)
        expect texture.contains("\u{2572}") == (section.surface is :tarped)
      }

      mark = plan[section.place.row][section.place.column]
      arrow = if mark == '/' { "↙" } else if mark == '\\' { "↘" } else { "↓" }
      reached = state.report.map(report => report.runoffs[here]?.reached[at] else 0) else 0
      drain: Text = if reached == 0 {
        arrow
      } else if section.surface is :open {
        " {reached} in "
      } else {
        " {arrow}{reached} "
      }

      expect cell_text(screen, column, row + 2).contains(drain)
    }

    for column, ceiling in job.ceilings {
      [gauge, name, cost] = [16, 17, 18].map(row => cell_text(screen, left + 10 * column, row))
        else panic("a room has three rows")
      expect gauge.contains("RUINED") == (ceiling.water >= 6)
      expect ceiling.water >= 6
        or (gauge.count("●"), gauge.count("○")) == (ceiling.water, 6 - ceiling.water)
      expect name.contains(ceiling.room.name)
        and cost.contains("${ceiling.room.ceiling_cost.with_commas()}")
    }

    expect screen.contains("{job.fallen} = {job.gutter} gutter + {job.fallen - job.gutter} inside")
  }
}

test "sound boards read bare until they're tarped" {
  var state = App(1)
  expect cell_text(press(edit state, "s"), 27, 13).contains(" bare ")
  expect cell_text(press(edit state, "t"), 27, 13).contains(" tarp ")
  expect press(edit state, "q").contains("Give up on week 1?")
}
