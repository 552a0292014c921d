// Puts the state of the game into sentences.
import extra/tui { Run }
import ./app { App, Notice }
import ./calendar { Time, Turn }
import ./houses { Dollars }
import ./job { Job, delivery_time, is_yard_open, last_order, rot_chance }
import ./palette
import ./roof { Refusal, Roof, Section }
import ./runoff { Runoff }
import ./threat { Threat }
import ./weather { Percent }
import ./week { DriveRefusal, Move, Report, Week }

pub fn money(amount: Dollars) -> Text {
  "{if amount < 0 { "-" } else { "" }}${amount.abs().with_commas()}"
}

pub fn last_order_time() -> Text {
  "{calendar.hour_name(last_order)} on {calendar.day_name(last_order)}"
}

table refusal_text(reason: Refusal) -> Str {
  :already_finished   => "That section is finished."
  :already_stripped   => "That section is already stripped."
  :already_tarped     => "That section is already under a tarp."
  :not_stripped       => "The old shingles are still on, and still shed rain. Strip them first."
  :nothing_to_mend    => "Those boards are sound."
  :lumber_not_ordered => "There's no lumber for it. Press o to order some."
  :lumber_not_here    => "Its lumber hasn't come yet."
  :still_rotten       => "Nails won't hold in rot. Mend it first."
  :unfinished_below   => "Shingles overlap from below. Finish the section that the arrow points to."
}

pub table drive_refusal_text(reason: DriveRefusal) -> Str {
  :already_settled => "That house is settled, so there's nothing to drive there for."
  :already_there   => "The crew is already at that house."
  :too_dark        => "It's night, and too dark to drive."
  :last_hour       => "It's too late to drive. This is the week's last hour."
}

fn night_hint(now: Time) -> Str {
  if calendar.working_hours_left(now) > 0 {
    "Press w to wait for morning."
  } else {
    "Press w to end the week."
  }
}

fn notice_line(notice: Notice, now: Time) -> Run {
  text: Text = match notice {
    :refused(:lumber_not_ordered) if not is_yard_open(now) =>
      "There's no lumber for it, and it's too late to order any."
    :refused(reason) => refusal_text(reason)
    :too_dark => "It's too dark to work. {night_hint(now)}"
    :ordered => "The yard will have it here by {calendar.hour_name(delivery_time(now))}."
    :not_ordered(:no_rot_in_sight) => "Lumber is cut to fit, and you've uncovered no new rot."
    :not_ordered(:too_late) => "The yard has closed. It takes no orders after {last_order_time()}."
    :not_driven(reason) => drive_refusal_text(reason)
  }

  Run { text, style: if notice is :ordered { palette.good } else { palette.caution } }
}

fn deed(move: Move, job: Job) -> Str {
  match move {
    :wait => "The crew waits."
    // This line stays up through an order, so rot with lumber coming has to count as rot.
    :work(:strip, at) => if job.roof.sections[at].visible_boards() == some(:sound) {
      "Jo strips it: sound."
    } else {
      "Jo strips it: rot!"
    }
    :work(:mend, _) => "Dad fits new boards."
    :work(:shingle, _) => "Mom nails it down."
    :work(:tarp, _) => "You lash the tarp."
  }
}

// The rooms whose ceilings gave way in this turn.
fn newly_ruined(flow: Runoff, job: Job) -> List<Text> {
  var before = copy job.ceilings, names = List<Text>()
  for at, amount in flow.leaked { before[job.roof.sections[at].place.column].water -= amount }

  for column, ceiling in job.ceilings {
    if ceiling.is_ruined() and not before[column].is_ruined() {
      names.push(ceiling.room.name.lower_ascii())
    }
  }

  names
}

fn report_line(report: Report, job: Job, here: Size) -> Run {
  opening = if calendar.is_night(report.turn) {
    "The night passes."
  } else if report.move is some(move) {
    deed(move, job)
  } else {
    "Dad drives you over."
  }

  if report.rain == 0 { return Run { text: "{opening} It stays dry." } }
  dry_inside = Run { text: "{opening} It rains, but none gets in here." }
  flow = report.runoffs[here] else return dry_inside
  leaked = flow.leaked.sum()
  if leaked == 0 {
    if units_leaked_elsewhere(report, here) > 0 { return dry_inside }
    return Run { text: "{opening} It rains, and the gutters take it all.", style: palette.good }
  }

  damage: Text = match newly_ruined(flow, job) {
    [] => ""
    [name] => " Down comes the {name} ceiling."
    names => " Down come {names.size} ceilings."
  }

  Run {
    text: "{opening} Rain! {leaked.with_noun("unit leaks", "units leak")} in.{damage}",
    style: palette.danger,
  }
}

fn units_leaked_elsewhere(report: Report, here: Size) -> Int {
  var leaked = 0
  for at, flow in report.runoffs {
    if at != here and flow is some(water) { leaked += water.leaked.sum() }
  }

  leaked
}

// What that turn did to the houses that aren't on the screen, or none if nothing leaked there.
pub fn leaks_elsewhere(report: Report, week: Week, here: Size) -> Text? {
  leaked = units_leaked_elsewhere(report, here)
  if leaked == 0 { return none }

  var fallen = 0
  for at, site in week.sites {
    if at != here and report.runoffs[at] is some(flow) {
      fallen += newly_ruined(flow, site.job).size
    }
  }

  units = leaked.with_noun("unit", "units")
  "{units} leaked in elsewhere, and {fallen.with_noun("ceiling", "ceilings")} fell."
}

// A tarp takes an hour, and the drive to another house takes one more.
const hours_to_tarp_here = 1
const hours_to_tarp_elsewhere = 2

// Each of the two warnings comes when there's just time to act on it.
pub fn night_warning(week: Week, here: Size) -> Run? {
  tonight = calendar.next_morning(week.now) - 1
  hours_of_light = calendar.hours_between(week.now, tonight)
  chance = week.odds(tonight).chance

  // A house that's settled by now is finished, so it has nothing open.
  open = week.sites.sum(site => site.job.roof.count(:open))
  elsewhere = open - week.sites[here].job.roof.count(:open)
  text = if hours_of_light == hours_to_tarp_here {
    last_warning(open, elsewhere, chance)
  } else if hours_of_light == hours_to_tarp_elsewhere and elsewhere > 0 {
    early_warning(elsewhere, chance)
  } else {
    return none
  }

  Run { text, style: palette.caution }
}

fn early_warning(elsewhere: Int, chance: Percent) -> Text {
  sections = elsewhere.with_noun("section", "sections")
  "Two hours of light: {sections} open elsewhere. Rain chance tonight: {chance}%."
}

fn last_warning(open: Int, elsewhere: Int, chance: Percent) -> Text {
  sections = open.with_noun("section", "sections")
  if elsewhere == 0 {
    "Last hour of light, with {sections} open. Chance of rain tonight: {chance}%."
  } else {
    "Last hour of light: {sections} open ({elsewhere} elsewhere). Rain chance tonight: {chance}%."
  }
}

fn quote_line(cost: Dollars, due: Turn) -> Run {
  // The forecast calls that turn night, which alone wouldn't give the hour.
  clock: Text = if calendar.is_night(due) { " ({calendar.clock_time(due)})" } else { "" }
  terms = "{money(cost)}, by {calendar.hour_name(due)}{clock}"
  Run {
    text: "Press o to order lumber for {terms}. The call takes no time.",
    style: palette.caution,
  }
}

// The rows that are kept for sentences, below the picture or the job board.
pub const narration_rows = 3

// The lines below the picture. A house's story is left out if they wouldn't all fit.
pub fn narration(app: App, here: Size) -> List<Run> {
  site = app.week.sites[here]
  headline = app.report.map(report => report_line(report, site.job, here))
  advice = if app.is_showing_bill() { List<Run>() } else { advice_lines(app, here) }
  if site.stage is :unstarted {
    var lines = site.job.house.story.lines().map(line => Run { text: line }) + advice
    if headline is some(line) { lines.insert(0, line) }
    if lines.size <= narration_rows { return lines }
  }

  [headline else Run { text: "" }] + advice
}

// The warning or the night's hint, and then an answer or a quote.
fn advice_lines(app: App, here: Size) -> List<Run> {
  week = app.week
  var lines = List<Run>()
  if night_warning(week, here) is some(warning) { lines.push(warning) }

  // The answer to work at night has the hint in it already.
  if calendar.is_night(week.now) and app.notice != some(:too_dark) {
    lines.push(Run { text: "Night falls. {night_hint(week.now)}" })
  }

  if app.notice is some(notice) {
    lines.push(notice_line(notice, week.now))
  } else if week.sites[here].job.lumber_quote() is some(cost) and is_yard_open(week.now) {
    lines.push(quote_line(cost, delivery_time(week.now)))
  }

  lines
}

pub fn lumber_status(due: Time, now: Time) -> Text {
  if due <= now { "lumber is here" } else { "lumber by {calendar.hour_name(due)}" }
}

// What a section is like, and what it needs.
pub fn condition(section: Section, now: Time) -> (Text, Text) {
  surface = match section.surface {
    :worn => if section.sags { "Old shingles, sagging" } else { "Old shingles" }
    :open => "Open to the sky"
    :tarped => "Under a tarp"
    :shingled => "New shingles"
  }

  boards: Text = match section.visible_boards() {
    none => "{rot_chance(section.sags)}% chance of rot"
    some(:sound) => "Sound boards"
    some(:rotten) => "Rot: needs lumber"
    some(:ordered(due)) => "Rot: {lumber_status(due, now)}"
  }

  (surface, boards)
}

// What to know before working on a section. It's blank if there's nothing to say.
pub fn section_hint(roof: Roof, at: Size, now: Time) -> Run {
  if roof.sections[at].surface is :tarped and roof.refusal(:mend, at, now) is none {
    return Run { text: "Mending takes tarp off", style: palette.caution }
  }

  match roof.refusal(:shingle, at, now) {
    none => Run { text: "Ready to shingle", style: palette.good }
    some(:unfinished_below) => Run { text: "Finish below it first", style: palette.caution }
    else => Run { text: "" }
  }
}

pub fn threat_text(threat: Threat) -> Text {
  units = threat.on_section.with_noun("unit", "units")
  "{threat.chance}% chance that {units} of rain will reach it this turn."
}

// It's red if the rain would ruin the ceiling, or yellow if it would once the section was opened.
pub fn ceiling_line(threat: Threat) -> Run {
  spare = threat.spare else return Run { text: "Ceiling already lost" }
  text = if threat.in_room > threat.on_section {
    "Room gets {threat.in_room}, holds {spare}"
  } else {
    "The ceiling can take {spare}"
  }

  if threat.in_room <= spare { return Run { text } }
  Run { text, style: if threat.is_open { palette.danger } else { palette.caution } }
}

expect money(1200) == "$1,200" and money(-80) == "-$80"
