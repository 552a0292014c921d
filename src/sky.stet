// Draws the forecast, and the sky behind the house.
import random
import extra/tui { Color, Frame, Style }
import ./calendar { Turn }
import ./palette
import ./weather { Odds, Percent, Rain }
import ./week { Week }

// Enough to see the coming night from any hour of the day.
const forecast_turns = 13
const slot_width = 6

pub fn draw_forecast(edit frame: Frame, week: Week) {
  for turn in week.now..min(week.now + forecast_turns, calendar.turns_per_week) {
    odds = week.odds(turn)
    left = 1 + (turn - week.now) * slot_width
    heading = Style { reverse: turn == week.now, bold: calendar.is_night(turn) }
    frame.put(left, 0, slot(calendar.hour_name(turn)), heading)
    frame.put(left, 1, slot("{odds.chance}%"), odds_style(odds.chance))
    frame.put(left, 2, slot(drops(odds)), odds_style(odds.chance))
  }
}

fn slot(text: Str) -> Text { "{" ".repeat(slot_width - 1 - text.char_count())}{text} " }

fn drops(odds: Odds) -> Text {
  if odds.chance == 0 {
    ""
  } else if odds.rain <= 3 {
    "•".repeat(odds.rain)
  } else {
    "•x{odds.rain}"
  }
}

table odds_style(chance: Percent) -> Style {
  0..=15  => Style { color: palette.ink, background: :numbered(153) }
  16..=35 => Style { color: palette.ink, background: :numbered(249) }
  36..=60 => Style { color: palette.white, background: :numbered(241) }
  else    => Style { color: palette.white, background: :numbered(54), bold: true }
}

// `tick` counts the frames of the animation.
pub data Sky { is_night: Bool, gloom: Percent, rain: Rain, tick: Size }

// Clouds gather an hour or two before the odds rise. `rain` is what has just fallen.
pub fn Sky.new(week: Week, rain: Rain, tick: Size) -> Sky {
  var gloom: Percent = if rain > 0 { 70 } else { 0 }
  for turn in week.now..min(week.now + 3, calendar.turns_per_week) {
    gloom = max(gloom, week.odds(turn).chance / (1 + turn - week.now))
  }

  Sky { is_night: calendar.is_night(week.now), gloom, rain, tick }
}

pub fn Sky.color(self) -> Color {
  if @is_night { return :numbered(17) }
  match @gloom {
    0..=19 => :numbered(75)
    20..=39 => :numbered(67)
    40..=59 => :numbered(60)
    else => :numbered(236)
  }
}

const cloud_shapes = [["▄▄███▄▄", "▀▀███████▀▀"], ["▄██▄▄▄██▄", "▀██████████▀▀"]]

pub fn Sky.draw(self, edit frame: Frame) {
  background = @color()
  for row in 0..frame.rows {
    frame.put(0, row, " ".repeat(frame.columns), Style { background })
  }

  // A fixed seed scatters things the same way in every frame.
  var rng = random.new(7)
  light = Style { color: if @is_night { palette.white } else { palette.sun }, background }
  disc = if @is_night { ["▄█▀", "▀█▄"] } else { ["▄██▄", "▀██▀"] }
  if @gloom < 60 {
    for row, line in disc { frame.put(3, row, line, light) }
  }

  cloud = Style { color: :numbered(u8(255 - @gloom / 7)), background }
  span = frame.columns + 14
  for index in 0..(@gloom + 5) / 10 {
    left = (index * 26 + 40 + @tick / (8 + index)) % span - 14
    [top, bottom] = cloud_shapes[index % 2]
    frame.put(left + 2, index / 3 % 2, top, cloud)
    frame.put(left, index / 3 % 2 + 1, bottom, cloud)
  }

  for _ in 0..35 * min(@rain, 4) {
    row = 2 + (rng.below(100) + @tick) % (frame.rows + 1)
    frame.put(rng.below(span) - row / 2, row, "/", Style { color: palette.raindrop, background })
  }
}
