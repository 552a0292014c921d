// What the screen shows, and what each key does.
import extra/term_ui as ui
import extra/tui { Run, Style }
import ./app { App }
import ./calendar
import ./houses
import ./job_board
import ./pages
import ./panels
import ./runoff
import ./scene { Scene }
import ./sky { Sky }
import ./words

const board_width = 80
const min_board_height = 24
const max_board_height = 28
const frame_time = 150ms

// It's kept short, so that a player can pass it on.
pub fn random_seed() -> u32 { u32(Random.below(100_000)) }

// This runs again after every key or timer, so the state changes only inside a handler.
pub fn show(edit state: App) {
  ui.with_size((columns, rows) => {
    if columns < board_width or rows < min_board_height {
      ui.text("Make the terminal at least {board_width} by {min_board_height}, or press q to quit.")
      return quit_key(edit state)
    }

    ui.row(height: :fixed(min(rows, max_board_height)), () => {
      ui.spacer()
      ui.column(width: :fixed(board_width), () => board(edit state))
      ui.spacer()
    })
  })

  if state.is_confirming_quit { quit_dialog(edit state) }
}

fn board(edit state: App) {
  if state.is_showing_rules {
    pages.rules()
    if ui.is_pressed(:enter, help: "up the ladder")
        or ui.is_pressed(:escape)
        or ui.is_pressed(:char('?')) {
      state.is_showing_rules = false
    }
  } else if state.shown_house() is some(here) {
    header(state, here)
    ui.canvas(height: :fixed(3), (edit frame) => sky.draw_forecast(edit frame, state.week))
    if state.is_showing_board { job_board.show(state.week, here) } else { job_site(state, here) }

    if state.is_showing_board {
      driving_keys(edit state)
    } else if not state.is_showing_bill() {
      roofing_keys(edit state)
    } else if ui.is_pressed(:enter, help: "pack up the truck") {
      state.close_bill()
    }
  } else {
    pages.takings(state.week)
    if ui.is_pressed(:char('p'), help: "play a new week") { state = App(random_seed()) }
    if ui.is_pressed(:char('r'), help: "replay this one") { state = App(state.week.seed) }
  }

  quit_key(edit state)
  key_line(state)
}

// `key_help` would list each arrow and number by itself, and there's no room for that.
fn key_line(state: App) {
  is_paused = state.is_showing_rules or state.is_showing_bill() or state.is_confirming_quit
  ui.row(gap: 2, () => {
    if state.week.job() is not none and not is_paused {
      (keys, help) = if state.is_showing_board {
        ("1-5 ", "drive there")
      } else {
        ("←↑↓→ ", "pick")
      }

      ui.styled_text([Run { text: keys }, Run { text: help, style: ui.theme().muted }])
    }

    ui.key_help()
  })
}

// A week isn't saved, and q is next to w, so this asks from its first turn until its books are up.
fn quit_key(edit state: App) {
  if not ui.is_pressed(:char('q'), help: "quit") { return }
  if state.week.now > 0 and state.shown_house() is not none {
    state.is_confirming_quit = true
  } else {
    ui.quit()
  }
}

fn quit_dialog(edit state: App) {
  ui.dialog("quit", "Give up on week {state.week.seed}?", () => {
    if ui.is_pressed(:char('y'), help: "quit") { ui.quit() }
    staying = if state.week.job() is none { "go back" } else { "keep roofing" }
    if ui.is_pressed(:char('n'), help: staying) or ui.is_pressed(:escape) {
      state.is_confirming_quit = false
    }

    ui.key_help()
  })
}

fn job_site(state: App, here: Size) {
  current = state.week.sites[here].job
  ui.row(() => {
    picture(state, here)
    ui.column(width: :fixed(26), () => {
      if state.is_showing_bill() { return panels.bill(current) }
      panels.section(state.week, current, state.selected)
      panels.running_total(current)
    })
  })

  ui.column(height: :fixed(3), () => {
    for line in words.narration(state, here) { ui.label(line.text, style: line.style) }
  })
}

fn header(state: App, here: Size) {
  week = state.week
  day = if calendar.Turn.of(week.now) is some(turn) {
    calendar.day_name(turn)
  } else {
    "Week's end"
  }

  ui.row(gap: 3, padding: (1, 0), style: Style { reverse: true }, () => {
    ui.label("{day}, {calendar.working_hours_left(week.now).with_noun("hour", "hours")} left")
    ui.label(
      "Job {here + 1}/{houses.all.size}: {houses.all[here].name}",
      align: :center,
      width: :fill,
    )
    ui.label("Earned {words.money(state.earnings_shown())}")
  })
}

fn picture(state: App, here: Size) {
  current = state.week.sites[here].job

  // The timer's only job is to make the view run again.
  _ = ui.every("animation", frame_time)
  shown = Scene {
    job: current,
    now: state.week.now,
    selected: if state.is_showing_bill() { none } else { state.selected },
    flow: state.runoff_at(here) else runoff.pour(current.roof, 0),
    sky: Sky(state.week, state.report?.rain else 0, ui.elapsed().ms() / frame_time.ms()),
    news: if state.report is some(report) {
      words.leaks_elsewhere(report, state.week, here)
    } else {
      none
    },
  }

  ui.canvas((edit frame) => shown.draw(edit frame))
}

fn roofing_keys(edit state: App) {
  if ui.is_pressed(:up) { state.move_selection(:up) }
  if ui.is_pressed(:down) { state.move_selection(:down) }
  if ui.is_pressed(:left) { state.move_selection(:left) }
  if ui.is_pressed(:right) { state.move_selection(:right) }
  if ui.is_pressed(:char('s'), help: "strip") { state.work(:strip) }
  if ui.is_pressed(:char('m'), help: "mend") { state.work(:mend) }
  if ui.is_pressed(:char('n'), help: "nail") { state.work(:shingle) }
  if ui.is_pressed(:char('t'), help: "tarp") { state.work(:tarp) }
  if ui.is_pressed(:char('o'), help: "buy") { state.order_lumber() }
  if ui.is_pressed(:char('w'), help: "wait") { state.take_turn(:wait) }
  if ui.is_pressed(:char('d'), help: "go") { state.is_showing_board = true }
  if ui.is_pressed(:char('?'), help: "rules") { state.is_showing_rules = true }
}

fn driving_keys(edit state: App) {
  for at, digit in "12345".char_list() {
    if ui.is_pressed(:char(digit)) { state.drive(at) }
  }

  if ui.is_pressed(:char('d'), help: "close the board") or ui.is_pressed(:escape) {
    state.is_showing_board = false
  }
}
