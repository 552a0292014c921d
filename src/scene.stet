// Draws a house: its roof, the water running down it, and the rooms below.
import extra/tui { Color, Frame, Style }
import ./calendar { Time }
import ./job { Ceiling, Job, ceiling_limit }
import ./palette
import ./roof { Section }
import ./runoff { Runoff }
import ./sky { Sky }

const cell_width = 10
const cell_height = 3

// The gutter, three rows of rooms and the ground.
const rows_below_roof = 5

// `flow` is where the last turn's rain went, and `news` is what it did to other houses.
pub data Scene {
  job: read Job,
  now: Time,
  selected: Size?,
  flow: Runoff,
  sky: Sky,
  news: Text? = none,
}

data Look { label: Text, texture: Text, style: Style }

fn Look.new(label: Str, texture: Str, color: u8, background: u8) -> Look {
  Look {
    label,
    texture,
    style: Style { color: :numbered(color), background: :numbered(background) },
  }
}

fn look_of(section: Section, now: Time) -> Look {
  label: Text = match section.visible_boards() {
    none => if section.sags { "sags" } else { "" }
    some(:sound) => if section.surface is :tarped { "tarp" } else { "bare" }
    some(:rotten) => "ROT"
    some(:ordered(due)) => if due <= now {
      "mend"
    } else {
      "rot {calendar.hours_between(now, due)}h"
    }
  }

  match section.surface {
    :worn => Look(label, if section.sags { "~-_-" } else { "╰╯╰╯╰ _╯" }, 246, 242)
    :open if section.visible_boards() == some(:sound) => Look(label, "═", 179, 136)
    :open => Look(label, "▒░═░", 100, 58)
    :tarped => Look(label, "\u{2572} ", 43, 30)
    :shingled => Look("", "╰╯", 209, 131)
  }
}

pub fn Scene.draw(self, edit frame: Frame) {
  @sky.draw(edit frame)
  left = (frame.columns - @job.ceilings.size * cell_width) / 2
  eaves = frame.rows - rows_below_roof
  top = eaves - @job.house.plan.size * cell_height

  @draw_ridge(edit frame, left, top - 1)
  @draw_walls(edit frame, left, top)
  for at, section in @job.roof.sections {
    place = section.place
    @draw_section(edit frame, at, left + place.column * cell_width, top + place.row * cell_height)
  }

  for column, ceiling in @job.ceilings {
    draw_room(edit frame, ceiling, left + column * cell_width, eaves + 1)
  }

  @draw_gutter(edit frame, left, eaves)
  @draw_ground(edit frame)

  // The lines below the picture can all be taken, so this goes across the top of the sky.
  if @news is some(text) {
    style = Style { color: palette.white, background: palette.stain, bold: true }
    frame.put(0, 0, " {text}".pad_end(frame.columns), style)
  }
}

fn Scene.draw_ridge(self, edit frame: Frame, left: Int, row: Int) {
  width = @job.ceilings.size * cell_width
  background = @sky.color()
  frame.put(left, row, "▄".repeat(width), Style { color: palette.metal, background })

  chimney = Style { color: palette.brick, background }
  frame.put(left + width - 7, row - 1, "▄▄▄▄▄", chimney)
  frame.put(left + width - 6, row, "███", chimney)
}

// The roof is drawn over these, which leaves just the gables.
fn Scene.draw_walls(self, edit frame: Frame, left: Int, top: Int) {
  plan = @job.house.plan
  for row in 0..plan.size * cell_height {
    frame.put(left, top + row, "█".repeat(plan[0].size * cell_width), Style { color: palette.wall })
  }

  glass = Style {
    color: palette.ink,
    background: if @sky.is_night { palette.sun } else { palette.raindrop },
  }

  for row in 1..plan.size {
    for column in 0..plan[row].size {
      if plan[row][column] == '.' and plan[row - 1][column] == '.' {
        frame.put(left + column * cell_width + 3, top + row * cell_height + 1, "─┼─", glass)
      }
    }
  }
}

// Returns -1 if the section drains to the left, 1 if to the right and 0 if straight down.
fn Scene.slant(self, section: Section) -> Int {
  below = section.place.downhill else return 0
  @job.roof.sections[below].place.column - section.place.column
}

fn Scene.draw_section(self, edit frame: Frame, at: Size, left: Int, top: Int) {
  section = @job.roof.sections[at]
  look = look_of(section, @now)
  @draw_texture(edit frame, look, left, top)

  lettering = Style { ..look.style, color: palette.white, bold: true }
  if not look.label.is_empty() {
    put_centered(edit frame, left, top + 1, " {look.label} ", lettering)
  }

  if @selected == some(at) {
    draw_outline(edit frame, left, top, Style { ..lettering, color: palette.sun })
  }

  slant = @slant(section)
  if slant != 0 {
    is_running = @flow.reached[at] > @flow.leaked[at]
    @draw_valley(edit frame, left, top + cell_height, slant, look.style.background, is_running)
  }

  @draw_drain(edit frame, at, left, top + cell_height - 1, lettering)
}

// After rain, trickles run down over the texture.
fn Scene.draw_texture(self, edit frame: Frame, look: Look, left: Int, top: Int) {
  texture = look.texture.char_list()
  for row in top..top + cell_height {
    frame.put(left, row, "▏", look.style)
    for column in left + 1..left + cell_width {
      if (column * column + row - @sky.tick).floor_mod(13) < min(@sky.rain, 4) {
        frame.put(column, row, "¦", Style { ..look.style, color: palette.raindrop, bold: true })
      } else {
        frame.put(column, row, "{texture[(column + row).floor_mod(texture.size)]}", look.style)
      }
    }
  }
}

fn draw_outline(edit frame: Frame, left: Int, top: Int, style: Style) {
  edge = "━".repeat(cell_width - 2)
  frame.put(left, top, "┏{edge}┓", style)
  for side in [left, left + cell_width - 1] { frame.put(side, top + 1, "┃", style) }
  frame.put(left, top + 2, "┗{edge}┛", style)
}

// An arrow shows which way a section drains. After rain, it says how much went that way, or in.
fn Scene.draw_drain(self, edit frame: Frame, at: Size, left: Int, row: Int, dry: Style) {
  slant = @slant(@job.roof.sections[at])
  arrow = ["↙", "↓", "↘"][slant + 1]
  (text, background) = if @flow.leaked[at] > 0 {
    (" {@flow.leaked[at]} in ", palette.stain)
  } else if @flow.reached[at] > 0 {
    (" {arrow}{@flow.reached[at]} ", palette.water)
  } else {
    ("{arrow}", dry.background)
  }

  put_centered(edit frame, left + 2 * slant, row, text, Style { ..dry, background })
}

// The wedge of roof beside a gable. Half blocks give its slope two steps for each row.
fn Scene.draw_valley(
  self,
  edit frame: Frame,
  left: Int,
  top: Int,
  slant: Int,
  roofing: Color,
  is_running: Bool,
) {
  for along in 0..cell_width {
    column = if slant > 0 { along } else { cell_width - 1 - along }
    depth = (2 * along + 1) * cell_height / cell_width
    has_water = is_running and (along - @sky.tick).floor_mod(4) != 0
    edge = if has_water { palette.water } else { palette.metal }
    for row in 0..=depth / 2 {
      (upper, lower) = match depth - 2 * row {
        0 => (edge, palette.wall)
        1 => (roofing, edge)
        else => (roofing, roofing)
      }

      mark = if upper == lower { " " } else { "▄" }
      frame.put(left + column, top + row, mark, Style { color: lower, background: upper })
    }
  }
}

fn draw_room(edit frame: Frame, ceiling: Ceiling, left: Int, top: Int) {
  style = if ceiling.is_ruined() {
    Style { color: palette.white, background: palette.stain }
  } else {
    Style { color: palette.ink, background: palette.wall }
  }

  for row in 0..3 {
    frame.put(left, top + row, "▏{" ".repeat(cell_width - 1)}", style)
  }

  if ceiling.is_ruined() {
    put_centered(edit frame, left, top, "RUINED", Style { ..style, bold: true })
  } else {
    gauge = "●".repeat(ceiling.water) + "○".repeat(ceiling_limit - ceiling.water)
    put_centered(edit frame, left, top, gauge, Style { ..style, color: palette.water })
  }

  put_centered(edit frame, left, top + 1, ceiling.room.name, style)
  put_centered(edit frame, left, top + 2, "${ceiling.room.ceiling_cost.with_commas()}", style)
}

fn Scene.draw_gutter(self, edit frame: Frame, left: Int, row: Int) {
  width = @job.ceilings.size * cell_width
  is_running = @flow.gutter > 0
  style = Style {
    color: palette.white,
    background: if is_running { palette.water } else { palette.metal },
  }

  // The gutter runs to the right, and then turns down the spout.
  for along in -1..width + rows_below_roof - 1 {
    dry = if along < width { "─" } else if along == width { "┐" } else { "│" }
    mark = if is_running and (along - @sky.tick).floor_mod(3) == 0 { "≈" } else { dry }
    frame.put(left + min(along, width), row + max(along - width, 0), mark, style)
  }
}

fn Scene.draw_ground(self, edit frame: Frame) {
  leaked = @job.ceilings.sum(ceiling => ceiling.water)
  tally = "  Rain on this roof: {@job.fallen} = {@job.gutter} gutter + {leaked} inside"
  style = Style { color: palette.white, background: palette.grass }
  frame.put(0, frame.rows - 1, tally.pad_end(frame.columns), style)
}

fn put_centered(edit frame: Frame, left: Int, row: Int, text: Str, style: Style) {
  frame.put(left + (cell_width + 1 - text.char_count()) / 2, row, text, style)
}
