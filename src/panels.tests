import random
import extra/tui { Color, Frame }
import ./app { App }
import ./calendar
import ./clock
import ./crews { is_on_job, states_of_each_week, states_of_week }
import ./houses
import ./player { down, hour_shown, left, one_line, press, right, screen_of, up }
import ./roof { Section }
import ./runoff

const tarp_warning = "Mending takes tarp off"

// The words in the panels to the right of the picture, on one line, without their borders.
fn panel_words(screen: Str) -> Text {
  var text = ""
  for line in screen.lines()[4..20] {
    for cell in line.pad_end(80).char_list()[55..79] {
      text.push_char(if cell == '─' { ' ' } else { cell })
    }
  }

  one_line(text)
}

fn expected_condition(section: Section, now: Int) -> Text {
  boards: Text = match section.visible_boards() {
    none if section.sags => return "Old shingles, sagging 70% chance of rot"
    none => return "Old shingles 15% chance of rot"
    some(:sound) => "Sound boards"
    some(:rotten) => "Rot: needs lumber"
    some(:ordered(due)) if now < due => "Rot: lumber by {calendar.hour_name(due)}"
    some(:ordered(_)) => "Rot: lumber is here"
  }

  match section.surface {
    :open => "Open to the sky {boards}"
    :tarped => "Under a tarp {boards}"
    else => "New shingles {boards}"
  }
}

fn has_tarp_and_lumber(section: Section, now: Int) -> Bool {
  section.surface is :tarped and section.visible_boards() is some(:ordered(due)) and due <= now
}

// What this rain would put in the room under a section, by every leak, if that section were open.
fn drops_in_room(job: Job, at: Size, rain: Int) -> Int {
  sections = job.roof.sections
  var total = 0
  for other, amount in runoff.follow_drops(roof.with_opening(job.roof, at), rain).leaked {
    if sections[other].place.column == sections[at].place.column { total += amount }
  }

  total
}

// All that the upper panel should say.
fn expected_panel(week: Week, job: Job, at: Size) -> Text {
  section = job.roof.sections[at]
  ceiling = job.ceilings[section.place.column]
  var text = "Over the {ceiling.room.name.lower_ascii()} {expected_condition(section, week.now)}"
  if section.surface is :shingled { return text }

  if section.visible_boards() == some(:sound) {
    is_supported =
      section.place.downhill.map(below => job.roof.sections[below].surface is :shingled) else true
    text.add(if is_supported { " Ready to shingle" } else { " Finish below it first" })
  }

  if has_tarp_and_lumber(section, week.now) { text.add(" {tarp_warning}") }

  odds = week.odds(week.now)
  if odds.chance == 0 { return text }

  reached = runoff.follow_drops(job.roof, odds.rain).reached[at]
  in_room = drops_in_room(job, at, odds.rain)
  units = reached.with_noun("unit", "units")
  text.add(" {odds.chance}% chance that {units} of rain will reach it this turn.")
  text
    + if ceiling.water >= 6 {
      " Ceiling already lost"
    } else if in_room != reached {
      " Room gets {in_room}, holds {5 - ceiling.water}"
    } else {
      " The ceiling can take {5 - ceiling.water}"
    }
}

test "the panel tells the truth about each section, all week" {
  set_time_limit(120s)
  var panels = List<Text>()
  for state in states_of_week(1) + states_of_week(2) {
    if not is_on_job(state) { continue }
    job = state.week.job() else panic("the crew is on a job")
    for at in 0..job.roof.sections.size {
      shown = panel_words(screen_of(App { ..state, selected: at })).cut_text(" This job").0
      expect shown == expected_panel(state.week, job, at)
      panels.push(shown)
    }
  }

  // These weeks have every kind of panel.
  for part in [
    "70% chance of rot", "15% chance of rot", "Under a tarp", "needs lumber", "lumber by",
    "lumber is here", "Ready", "Finish below", "can take 5", "can take 1", "already lost",
  ] {
    expect panels.any(panel => panel.contains(part))
  }
}

fn panel_alone(week: Week, job: Job, at: Size) -> Frame {
  var session = ui.Session.new((60, 12))
  session.render((edit provider) => with ui.View = edit provider { section(week, job, at) })
}

// The number that follows `label` in the panel.
fn number_after(label: Str, week: Week, job: Job, at: Size) -> Int {
  text = panel_alone(week, job, at).text()
  text.cut_text(label).1?.words().first()?.to_int() else panic("there's no {label}")
}

test "a closed section lets in just what the panel warned of, if it's stripped and the rain comes" {
  week = Week(1)
  var job = Job(houses.all[each(0..houses.all.size)], 1)
  at = each(0..job.roof.sections.size)
  warned = number_after("chance that ", week, job, at)
  job.work(:strip, at, 0)
  expect job.rain_on(week.odds(0).rain).leaked.sum() == warned and warned > 0
}

test "a ceiling can take just what the panel says, and not one unit more" {
  var cottage = Job(houses.all[0], 1)
  cottage.work(:strip, 0, 0)
  _ = cottage.rain_on(each(0..6))
  _ = cottage.rain_on(number_after("can take ", Week(1), cottage, 0))
  expect cottage.bill().ceilings == 0
  _ = cottage.rain_on(1)
  expect cottage.bill().ceilings == 200
}

test "the ceiling's line turns red only if this turn's rain would ruin it, or yellow under a tarp" {
  (water, is_tarped) = (each(0..6), each(false, true))
  var cottage = Job(houses.all[0], 1)
  cottage.work(:strip, 0, 0)
  _ = cottage.rain_on(water)
  if is_tarped { cottage.work(:tarp, 0, 0) }

  // One unit may fall in the first hour of this week.
  runs = panel_alone(Week(1), cottage, 0).runs().flat_map(line => line)
  line = runs.first_where(run => run.text.contains("can take")) else panic("there's no such line")
  expect line.style.color == if water < 5 { :usual } else if is_tarped { :yellow } else { :red }
}

// The color of the last words in the panel, which are about the ceiling.
fn warning_color(week: Week, job: Job, at: Size) -> Color {
  runs = panel_alone(week, job, at).runs().flat_map(line => line)
  runs.last_where(run => run.text.bytes.any(byte => byte.is_letter()))?.style.color
    else panic("the panel is empty")
}

test "two small leaks that would ruin a ceiling together turn its line red" {
  var cottage = Job(houses.all[0], 1)
  for at in [0, 2] { cottage.work(:strip, at, 0) }
  _ = cottage.rain_on(2)
  expect warning_color(Week(1), cottage, each(0, 2)) == :red
  _ = cottage.rain_on(Week(1).odds(0).rain)
  expect cottage.ceilings[0].water == 6
}

test "on any roof, the panel warns just when this turn would ruin the ceiling with the section open" {
  set_time_limit(120s)
  for state in states_of_week(u32(each(0..8))) {
    job = state.week.job() else continue
    odds = state.week.odds(state.week.now)
    for at, section in job.roof.sections {
      water = job.ceilings[section.place.column].water
      if section.surface is :shingled or odds.chance == 0 { continue }

      is_at_risk = water < 6 <= water + drops_in_room(job, at, odds.rain)
      alarm: Color = if section.surface is :open { :red } else { :yellow }
      expect warning_color(state.week, job, at) == if is_at_risk { alarm } else { :usual }
    }
  }
}

fn expected_money(job: Job, is_settled: Bool) -> Text {
  sections = job.roof.sections
  shingled = sections.count(each => each.surface is :shingled)
  ruined = job.ceilings.filter(ceiling => ceiling.water >= 6).map(ceiling => ceiling.room)
  damage = ruined.sum(room => room.ceiling_cost)
  so_far = 200 * shingled - job.lumber_cost - damage
  shingling = "Shingled {shingled}/{sections.size} {words.money(200 * shingled)}"
  lumber = "Lumber {words.money(-job.lumber_cost)}"
  if not is_settled {
    costs = "{lumber} Ceilings {words.money(-damage)}"
    return "This job {shingling} {costs} So far {words.money(so_far)} Bonus if done ${job.house.bonus}"
  }

  (title, bonus) = if shingled == sections.size {
    ("Job done", job.house.bonus)
  } else {
    ("Out of time", 0)
  }

  rooms = ruined.map(room => "{room.name} {words.money(-room.ceiling_cost)}").join(" ")
  ceilings: Text = if ruined.is_empty() { "No ceilings ruined" } else { "Ceilings ruined: {rooms}" }
  "{title} {shingling} Bonus ${bonus} {lumber} {ceilings} Your pay {words.money(so_far + bonus)}"
}

test "the running total and the bill show each sum, and the header adds up the bills so far" {
  var earned = 0
  for state in states_of_each_week() {
    job = state.shown_job() else continue
    screen = screen_of(state)
    expect panel_words(screen).ends_with(expected_money(job, state.is_showing_bill()))

    if state.is_showing_bill() { earned += job.bill().total() }
    expect screen.lines()[0].trim().ends_with("Earned {words.money(earned)}")
  }
}

test "at 6pm I'm told that a mend takes the tarp off, and it still does" {
  var state = App(25)
  before = press(edit state, "sot{"w".repeat(9)}")
  expect hour_shown(before) == "6pm" and before.contains(tarp_warning)
  expect before.contains("with 0 sections open. Chance of rain tonight: 30%.")

  after = press(edit state, "m")
  expect after.contains("Dad fits new boards. Rain! 4 units leak in.")
  expect after.contains("Open to the sky") and not after.contains(tarp_warning)
}

test "the word about the tarp comes with the tarp, and only while that section is up" {
  var state = App(25)
  open = press(edit state, "sowwww")
  expect hour_shown(open) == "noon" and not open.contains(tarp_warning)
  expect panel_words(open).contains("Open to the sky Rot: lumber is here")
  expect press(edit state, "t").contains(tarp_warning)
  expect not press(edit state, left).contains(tarp_warning)
  expect press(edit state, right).contains(tarp_warning)
}

// The house and the number of each section that was under a tarp, and now lies open.
fn uncovered(before: Week, after: Week) -> List<(Int, Int)> {
  var found = List<(Int, Int)>()
  for house, site in before.sites {
    for at, was in site.job.roof.sections {
      is_open = after.sites[house].job.roof.sections[at].surface is :open
      if was.surface is :tarped and is_open { found.push((house, at)) }
    }
  }

  found
}

test "on any house, no key uncovers a section unless the screen has said so of that section" {
  set_time_limit(120s)
  house = each(0..houses.all.size)
  keys = "s s t t o m n w dd \r {up} {down} {right} {left}".split(' ').list()
  var losses = 0, warnings_at_night = 0
  for seed in 0..6 {
    var state = App(u32(seed)), rng = random.new(seed)
    var screen = press(edit state, "d{house + 1}")
    while state.shown_job() is some(job) {
      is_due =
        is_on_job(state) and has_tarp_and_lumber(job.roof.sections[state.selected], state.week.now)
      expect screen.contains(tarp_warning) == is_due and not screen.contains("…")
      if is_due and clock.is_night(state.week.now) { warnings_at_night += 1 }

      before = copy state
      next = press(edit state, keys[rng.below(keys.size)])
      for (site, at) in uncovered(before.week, state.week) {
        expect screen.contains(tarp_warning)
        expect before.shown_house() == some(site) and before.selected == at
        losses += 1
      }

      screen = next
    }
  }

  expect losses > 0 and warnings_at_night > 0
}
