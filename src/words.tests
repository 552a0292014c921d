import ./view

test "the warning at dusk gives tonight's chance and the open sections, and no other hour has it" {
  var telling_dusks = 0
  for state in view.states_of_week(each(1, 2, 3)) {
    current = state.week.job else continue
    if state.is_showing_bill or state.report is none or state.notice is not none { continue }

    now = state.week.now
    screen = view.screen_of(state)
    expect screen.contains("Last hour of light") == (now % 13 == 11)
    if now % 13 != 11 { continue }

    open = current.roof.sections.count(section => section.surface is :open)
    tonight = state.week.odds(now + 1).chance
    expect screen.contains(
      "with {open.with_noun("section", "sections")} open and a {tonight}% chance of rain tonight."
    )
    if tonight != state.week.odds(now).chance { telling_dusks += 1 }
  }

  expect telling_dusks > 0
}
