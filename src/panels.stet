// The panels beside the picture.
import extra/term_ui as ui
import extra/tui { Style }
import ./houses { Dollars }
import ./job { Job, ceiling_limit }
import ./palette
import ./roof { Section }
import ./runoff { Runoff }
import ./week { Week }
import ./words

pub fn section(week: Week, job: Job, at: Size) {
  selected = job.roof.sections[at]
  ceiling = job.ceilings[selected.place.column]
  odds = week.odds(week.now)
  flow = runoff.pour(job.roof, odds.rain)
  threat = flow.reached[at]
  in_room = room_intake(job.roof.sections, flow, at)
  can_mend = job.roof.refusal(:mend, at, week.now) is none
  ui.panel("Over the {ceiling.room.name.lower_ascii()}", height: :fill, padding: (1, 0), () => {
    (surface, boards) = words.condition(selected, week.now)
    ui.label(surface, style: palette.strong)
    ui.label(boards)
    match job.roof.refusal(:shingle, at, week.now) {
      none => ui.label("Ready to shingle", style: palette.good)
      some(:unfinished_below) => ui.label("Finish below it first", style: palette.caution)
      some(:still_rotten) if selected.surface is :tarped and can_mend =>
        ui.label("Mending takes tarp off", style: palette.caution)
      else => ui.label("")
    }

    if selected.surface is :shingled or odds.chance == 0 { return }
    ui.spacer()
    ui.text(
      "{odds.chance}% chance that {threat.with_noun("unit", "units")} of rain will reach it this turn."
    )
    if ceiling.is_ruined() { return ui.label("Ceiling already lost") }
    spare = ceiling_limit - 1 - ceiling.water
    warning = if selected.surface is :open { palette.danger } else { palette.caution }
    ui.label(
      if in_room > threat {
        "Room gets {in_room}, holds {spare}"
      } else {
        "The ceiling can take {spare}"
      },
      style: if in_room > spare { warning } else { palette.plain },
    )
  })
}

// What the room under a section would take by all its leaks, if that section were open.
fn room_intake(sections: [Section], flow: Runoff, at: Size) -> Int {
  room = sections[at].place.column
  var leaks = 0
  for other, section in sections {
    if section.place.column == room { leaks += flow.leaked[other] }
  }

  // Water that already leaks into this room, here or farther down, mustn't count twice.
  var last = at
  while sections[last].surface is not :open { last = sections[last].place.downhill else break }
  is_counted = sections[last].surface is :open and sections[last].place.column == room
  if is_counted { leaks } else { leaks + flow.reached[at] }
}

pub fn amount_row(title: Str, amount: Dollars, style: Style = palette.plain) {
  ui.row(style: style, () => {
    ui.label(title, width: :fill)
    ui.label(words.money(amount))
  })
}

pub fn total_row(title: Str, amount: Dollars) {
  amount_row(title, amount, if amount > 0 { palette.good } else { palette.danger })
}

pub fn running_total(job: Job) {
  so_far = job.bill()
  ui.panel("This job", padding: (1, 0), () => {
    shingling_row(job)
    amount_row("Lumber", -so_far.lumber)
    amount_row("Ceilings", -so_far.ceilings)
    amount_row("So far", so_far.total(), palette.strong)
    amount_row("Bonus if done", job.house.bonus, palette.faint)
  })
}

fn shingling_row(job: Job) {
  progress = "{job.roof.count(:shingled)}/{job.roof.sections.size}"
  amount_row("Shingled {progress}", job.bill().shingling)
}

pub fn bill(job: Job) {
  final = job.bill()
  title = if job.roof.is_finished() { "Job done" } else { "Out of time" }
  ui.panel(title, height: :fill, padding: (1, 1), border_style: palette.caution, () => {
    shingling_row(job)
    amount_row("Bonus", final.bonus)
    amount_row("Lumber", -final.lumber)
    ui.label("")

    ruined = job.ruined_ceilings()
    ui.label(if ruined.is_empty() { "No ceilings ruined" } else { "Ceilings ruined:" })
    for ceiling in ruined {
      amount_row(" {ceiling.room.name}", -ceiling.room.ceiling_cost, palette.danger)
    }

    ui.separator()
    total_row("Your pay", final.total())
  })
}
