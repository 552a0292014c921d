// What the screen shows, and what each key does.
import extra/term_ui as ui
import extra/tui { Run, Style }
import ./app { App, Page }
import ./calendar
import ./houses
import ./job_board
import ./pages
import ./panels
import ./runoff
import ./scene { Scene }
import ./sky { Sky }
import ./words

const screen_width = 80
const min_screen_height = 24
const max_screen_height = 28
const frame_time = 150ms

// It's kept short, so that a player can pass it on.
pub fn random_seed() -> u32 { u32(Random.below(100_000)) }

// This runs again after every key or timer, so the state changes only inside a handler.
pub fn show(edit app: App) {
  page = app.page()
  ui.with_size((columns, rows) => {
    if columns < screen_width or rows < min_screen_height {
      ui.text(
        "Make the terminal at least {screen_width} by {min_screen_height}, or press q to quit."
      )
      return quit_key(edit app, page)
    }

    ui.row(height: :fixed(min(rows, max_screen_height)), () => {
      ui.spacer()
      ui.column(width: :fixed(screen_width), () => {
        show_page(edit app, page)
        quit_key(edit app, page)
        key_line(page, app.is_confirming_quit)
      })

      ui.spacer()
    })
  })

  if app.is_confirming_quit { quit_dialog(edit app, page) }
}

fn show_page(edit app: App, page: Page) {
  match page {
    :rules => {
      pages.rules()
      rules_keys(edit app)
    }
    :job_site(here) => {
      job_site(app, here)
      roofing_keys(edit app)
    }
    :job_board(here) => {
      header(app, here)
      job_board.show(app.week, here)
      driving_keys(edit app)
    }
    :bill(here) | :final_bill(here) => {
      bill(app, here)
      if ui.is_pressed(:enter, help: "pack up the truck") { app.close_bill() }
    }
    :books => {
      pages.books(app.week)
      if ui.is_pressed(:char('p'), help: "play a new week") { app = App(random_seed()) }
      if ui.is_pressed(:char('r'), help: "replay this one") { app = App(app.week.seed) }
    }
  }
}

// `key_help` would list each arrow and number by itself, and there's no room for that.
fn key_line(page: Page, is_confirming_quit: Bool) {
  ui.row(gap: 2, () => {
    match page {
      _ if is_confirming_quit => {}
      :job_site(_) => key_group("←↑↓→", "pick")
      :job_board(_) => key_group("1-{houses.all.size}", "drive there")
      :rules | :bill(_) | :final_bill(_) | :books => {}
    }

    ui.key_help()
  })
}

fn key_group(keys: Str, help: Str) {
  ui.styled_text([Run { text: "{keys} " }, Run { text: help, style: ui.theme().muted }])
}

// A week isn't saved, and q is next to w, so this asks from its first turn until its books are up.
fn quit_key(edit app: App, page: Page) {
  if not ui.is_pressed(:char('q'), help: "quit") { return }
  if app.week.now > 0 and page is not :books { app.is_confirming_quit = true } else { ui.quit() }
}

fn quit_dialog(edit app: App, page: Page) {
  ui.dialog("quit", "Give up on week {app.week.seed}?", () => {
    if ui.is_pressed(:char('y'), help: "quit") { ui.quit() }
    staying = if page is :final_bill(_) { "go back" } else { "keep roofing" }
    if ui.is_pressed(:char('n'), help: staying) or ui.is_pressed(:escape) {
      app.is_confirming_quit = false
    }

    ui.key_help()
  })
}

fn job_site(app: App, here: Size) {
  job = app.week.sites[here].job
  house_page(app, here, app.selected, () => {
    panels.section(app.week, job, app.selected)
    panels.running_total(job)
  })
}

fn bill(app: App, here: Size) {
  house_page(app, here, none, () => panels.bill(app.week.sites[here].job))
}

// The picture of a house, with panels beside it and the narration below.
fn house_page(app: App, here: Size, selected: Size?, side_panels: fn()) {
  header(app, here)
  ui.row(() => {
    picture(app, here, selected)
    ui.column(width: :fixed(26), side_panels)
  })

  ui.column(height: :fixed(words.narration_rows), () => {
    for line in words.narration(app, here) { ui.label(line.text, style: line.style) }
  })
}

// The bar across the top, and the forecast under it.
fn header(app: App, here: Size) {
  week = app.week
  day = if calendar.Turn.of(week.now) is some(turn) {
    calendar.day_name(turn)
  } else {
    "Week's end"
  }

  ui.row(gap: 3, padding: (1, 0), style: Style { reverse: true }, () => {
    ui.label("{day}, {calendar.working_hours_left(week.now).with_noun("hour", "hours")} left")
    ui.label(
      "Job {here + 1}/{houses.all.size}: {houses.all[here].name}",
      align: :center,
      width: :fill,
    )
    ui.label("Earned {words.money(app.earnings_shown())}")
  })

  ui.canvas(height: :fixed(3), (edit frame) => sky.draw_forecast(edit frame, week))
}

fn picture(app: App, here: Size, selected: Size?) {
  job = app.week.sites[here].job

  // The timer's only job is to make the view run again.
  _ = ui.every("animation", frame_time)
  shown = Scene {
    job,
    now: app.week.now,
    selected,
    flow: app.runoff_at(here) else runoff.pour(job.roof, 0),
    sky: Sky(app.week, app.report?.rain else 0, ui.elapsed().ms() / frame_time.ms()),
    news: if app.report is some(report) {
      words.leaks_elsewhere(report, app.week, here)
    } else {
      none
    },
  }

  ui.canvas((edit frame) => shown.draw(edit frame))
}

fn rules_keys(edit app: App) {
  if ui.is_pressed(:enter, help: "up the ladder")
      or ui.is_pressed(:escape)
      or ui.is_pressed(:char('?')) {
    app.is_showing_rules = false
  }
}

fn roofing_keys(edit app: App) {
  if ui.is_pressed(:up) { app.move_selection(:up) }
  if ui.is_pressed(:down) { app.move_selection(:down) }
  if ui.is_pressed(:left) { app.move_selection(:left) }
  if ui.is_pressed(:right) { app.move_selection(:right) }
  if ui.is_pressed(:char('s'), help: "strip") { app.work(:strip) }
  if ui.is_pressed(:char('m'), help: "mend") { app.work(:mend) }
  if ui.is_pressed(:char('n'), help: "nail") { app.work(:shingle) }
  if ui.is_pressed(:char('t'), help: "tarp") { app.work(:tarp) }
  if ui.is_pressed(:char('o'), help: "buy") { app.order_lumber() }
  if ui.is_pressed(:char('w'), help: "wait") { app.take_turn(:wait) }
  if ui.is_pressed(:char('d'), help: "go") { app.is_showing_job_board = true }
  if ui.is_pressed(:char('?'), help: "rules") { app.is_showing_rules = true }
}

fn driving_keys(edit app: App) {
  for at in 0..houses.all.size {
    if ui.is_pressed(:char(Char('1' + u8(at)))) { app.drive(at) }
  }

  if ui.is_pressed(:char('d'), help: "close the board") or ui.is_pressed(:escape) {
    app.is_showing_job_board = false
  }
}
