// The panels beside the picture.
import extra/term_ui as ui
import extra/tui { Style }
import ./houses { Dollars }
import ./job { Job }
import ./palette
import ./threat { threat_to }
import ./week { Week }
import ./words

pub fn section(week: Week, job: Job, at: Size) {
  selected = job.roof.sections[at]
  room = job.ceilings[selected.place.column].room
  ui.panel("Over the {room.name.lower_ascii()}", height: :fill, padding: (1, 0), () => {
    (surface, boards) = words.condition(selected, week.now)
    ui.label(surface, style: palette.strong)
    ui.label(boards)
    hint = words.section_hint(job.roof, at, week.now)
    ui.label(hint.text, style: hint.style)

    threat = threat_to(job, at, week.odds(week.now)) else return
    ui.spacer()
    ui.text(words.threat_text(threat))
    outlook = words.ceiling_line(threat)
    ui.label(outlook.text, style: outlook.style)
  })
}

pub fn amount_row(title: Str, amount: Dollars, style: Style = palette.plain) {
  ui.row(style: style, () => {
    ui.label(title, width: :fill)
    ui.label(words.money(amount))
  })
}

pub fn total_row(title: Str, amount: Dollars) {
  amount_row(title, amount, if amount > 0 { palette.good } else { palette.danger })
}

pub fn running_total(job: Job) {
  so_far = job.bill()
  ui.panel("This job", padding: (1, 0), () => {
    shingling_row(job)
    amount_row("Lumber", -so_far.lumber)
    amount_row("Ceilings", -so_far.ceilings)
    amount_row("So far", so_far.total(), palette.strong)
    amount_row("Bonus if done", job.house.bonus, palette.faint)
  })
}

fn shingling_row(job: Job) {
  progress = "{job.roof.count(:shingled)}/{job.roof.sections.size}"
  amount_row("Shingled {progress}", job.bill().shingling)
}

pub fn bill(job: Job) {
  final = job.bill()
  title = if job.roof.is_finished() { "Job done" } else { "Out of time" }
  ui.panel(title, height: :fill, padding: (1, 1), border_style: palette.caution, () => {
    shingling_row(job)
    amount_row("Bonus", final.bonus)
    amount_row("Lumber", -final.lumber)
    ui.label("")

    ruined = job.ruined_ceilings()
    ui.label(if ruined.is_empty() { "No ceilings ruined" } else { "Ceilings ruined:" })
    for ceiling in ruined {
      amount_row(" {ceiling.room.name}", -ceiling.room.ceiling_cost, palette.danger)
    }

    ui.separator()
    total_row("Your pay", final.total())
  })
}
