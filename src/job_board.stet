// The page where the player compares the houses, and picks one to drive to.
import extra/term_ui as ui
import ./calendar { Time }
import ./palette
import ./roof { Roof }
import ./week { Week }
import ./words

pub fn show(week: Week, here: Size) {
  title = "The job board (hours leave out hidden rot)"
  ui.panel(title, height: :fill, gap: 1, padding: (2, 0), () => {
    for at in 0..week.sites.size { entry(week, at, at == here) }
  })

  ui.column(height: :fixed(words.narration_rows), () => {
    ui.label("The crew is at house {here + 1}: {week.sites[here].job.house.name}.")
    ui.label(fare(week))
    if words.night_warning(week, here) is some(warning) {
      ui.label(warning.text, style: warning.style)
    }
  })
}

fn entry(week: Week, at: Size, has_crew: Bool) {
  site = week.sites[at]
  (house, roof) = (site.job.house, site.job.roof)
  is_settled = site.stage is :settled
  pay = words.money(site.job.bill().total())
  var facts: List<Text> = [
    "{words.money(house.bonus)} bonus",
    "{roof.count(:shingled)} of {roof.sections.size} shingled",
    "{roof.count(:open)} open",
  ]

  if first_delivery(roof) is some(due) { facts.push(words.lumber_status(due, week.now)) }
  ui.column(() => {
    ui.row(style: if is_settled { palette.faint } else { palette.strong }, () => {
      ui.label("{at + 1}  {house.name}{if has_crew { "  ← the crew" } else { "" }}", width: :fill)
      if week.is_too_late_for(at) { ui.label("** TOO LATE **", style: palette.danger) }
      standing = if is_settled { "settled for {pay}" } else { "{pay} so far" }
      ui.label(standing, align: :right, width: :fixed(20))
    })

    ui.row(style: if is_settled { palette.faint } else { palette.plain }, () => {
      ui.label("   {facts.join(", ")}", width: :fill)
      if not is_settled {
        ui.label("{roof.hours_of_work().with_noun("hour", "hours")} of work")
      }
    })
  })
}

// When the earliest lumber for unmended rot comes, or came.
fn first_delivery(roof: Roof) -> Time? {
  roof.sections
    .filter_map(section => if section.visible_boards() is some(:ordered(due)) {
      some(due)
    } else {
      none
    })
    .min()
}

fn fare(week: Week) -> Str {
  if week.curfew() is some(reason) { return words.drive_refusal_text(reason) }
  if week.is_drive_free {
    "Driving is free until you take a turn."
  } else {
    "Driving takes 1 hour, and that hour's rain falls."
  }
}
