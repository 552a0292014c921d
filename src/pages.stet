// The pages that fill the screen: the rules, and the books.
import extra/term_ui as ui
import ./houses { Dollars }
import ./job { board_cost, ceiling_limit, delivery_fee, delivery_hours, section_pay }
import ./palette
import ./panels { amount_row }
import ./week { Week }
import ./words

pub fn rules() {
  ui.panel("Open Roof, Gathering Clouds", height: :fill, gap: 1, padding: (2, 0), () => {
    ui.text("""
      Mom, Dad, your sister Jo and you have one week to redo five roofs. Each
      hour brings up a section. Work on it, or pick another with the arrows.
      """)
    ui.column(() => {
      key_row("s strip", "Opens the section, and shows any rot. Sags often hide it.")
      key_row("m mend", "Replaces rot once its lumber has come, and takes the tarp off.")
      key_row("n shingle", "Only at the gutter, or above a finished section.")
      key_row("t tarp", "Covers an open section, and the one on each side of it.")
      key_row("w wait", "Lets an hour, or the night, go by.")
      key_row("o order", "Buys lumber for all the rot in sight. The call takes no")
      key_row(
        "",
        "time, and the truck takes {delivery_hours} hours: ${delivery_fee}, plus ${board_cost} a section.",
      )
      key_row("", "A late order, even at night, comes by morning.")
      key_row("", "The yard takes its last order at {words.last_order_time()}.")
      key_row("d drive", "Opens the job board. Drives take an hour, and aren't allowed")
      key_row("", "at night or 6pm on Sunday. At the start or just after a bill,")
      key_row("", "they're free at any hour. It still rains on roofs you've left.")
    })

    ui.text("""
      You work, and then the sky rolls its dice. A forecast of 40% •• is a 40%
      chance of 2 units of rain on every section. It runs down the arrows to
      the gutter, unless it meets an opening. {ceiling_limit} units ruin the ceiling below.
      A job pays ${section_pay} a section and a bonus, less lumber and ruined ceilings.
      Strip ahead while it's fair, or you'll spend the week waiting for wood.
      """)
  })
}

fn key_row(key: Str, meaning: Str) {
  ui.row(() => {
    ui.label(key, style: palette.caution, width: :fixed(12))
    ui.label(meaning)
  })
}

// The best crew in balance.tests averages about $5,900. All five houses, with no lumber bought and
// no ceiling ruined, would pay $9,400.
table verdict(earnings: Dollars, has_ruined_ceiling: Bool) -> Str {
  ..=0        | _     => "Mom has left the help-wanted page by your plate."
  1..=2999    | true  => "The plasterer sends a fruit basket, with his thanks."
  1..=2999    | false => "A lean week. Every ceiling held, but it's beans for dinner."
  3000..=4499 | _     => "The bills are paid. Nobody mentions the weather at dinner."
  4500..=5799 | _     => "A good week. Dad is pricing a new ladder."
  5800..=6499 | _     => "The phone hasn't stopped ringing. You're booked until fall."
  _           | _     => "Grandpa nods, once. They're painting your name on the truck."
}

pub fn books(week: Week) {
  ui.panel("The books for week {week.seed}", height: :fill, gap: 1, padding: (7, 1), () => {
    for site in week.sites {
      ui.column(() => {
        job = site.job
        if site.stage is :unstarted {
          amount_row(job.house.name, 0)
          return ui.label("  never started", style: palette.faint)
        }

        amount_row(job.house.name, job.bill().total(), palette.strong)
        shingled = "{job.roof.count(:shingled)} of {job.roof.sections.size} shingled"
        ruined = job.ruined_ceilings().size.with_noun("ceiling", "ceilings")
        ui.label("  {shingled}, {ruined} ruined", style: palette.faint)
      })
    }

    ui.column(() => {
      ui.separator()
      panels.total_row("The week's pay", week.earnings())
    })

    has_ruined_ceiling = week.settled().any(job => not job.ruined_ceilings().is_empty())
    ui.label(verdict(week.earnings(), has_ruined_ceiling))
  })
}
