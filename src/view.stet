// The frame around every page: the headline, the legend and the keys.
import extra/term_ui as ui
import extra/tui { Style }
import ./alerts_page
import ./app { App, Notice, Page }
import ./forecast { Forecast }
import ./machines_page
import ./mosaic
import ./replay { Replay }
import ./shot_page
import ./strip
import ./trial_page
import ./words

// In reverse video a full cell would look like an empty one, so the selection is underlined.
pub const theme = ui.Theme { selection: Style { bold: true, underline: true } }

const warning = Style { color: :red, bold: true }

pub fn show(edit app: App) {
  ui.intercept_keys(event => {
    // Ctrl-L only asks for the same screen again.
    if event is :key(_, _) and event != :key(:char('l'), :ctrl) { app.notice = none }
    false
  })

  if app.page is :trial { app.forecast_trial() }
  ui.with_size((screen_width, screen_height) => ui.column(height: :fill, padding: (1, 0), () => {
    show_headline(app)
    if edit app.replay is some(replay) { show_replay(edit replay) }
    show_warnings(app)
    ui.separator()
    show_page(edit app, screen_width, screen_height)
    ui.separator()
    if app.notice is some(notice) { show_notice(notice) }
    strip.show_legend()
    ui.label("{page_keys(app.page, app.forecast.has_late_shot())}  +/- review  q quit", Style {
      dim: true,
    })
  }))

  if ui.is_pressed(:char('+')) or ui.is_pressed(:char('=')) { app.move_review(1) }
  if ui.is_pressed(:char('-')) { app.move_review(-1) }
  if ui.is_pressed(:char('a')) { app.page = :alerts }
  if ui.is_pressed(:char('m')) { app.page = :machines }
  if ui.is_pressed(:char('t')) { app.open_trial() }
  if ui.is_pressed(:escape) { app.page = :mosaic }
  if ui.is_pressed(:char('q')) { ui.quit() }
}

table page_keys(page: Page, has_late_shot: Bool) -> Str {
  :mosaic     | false => "Enter open  w worst first  a alerts  m machines"
  :mosaic     | true  => "t trial  Enter open  w worst first  a alerts  m machines"
  :machines   | _     => "Esc back"
  :alerts     | _     => "Enter open  r write redo list  Esc back"
  :trial      | _     => "f to front  b to back  s suggest  c clear  Esc leave"
  :shot(_, _) | _     => "←/→ frame  [/] by ten  n next bad frame  Esc back"
}

fn show_page(edit app: App, screen_width: Size, screen_height: Size) {
  match app.page {
    :mosaic => {
      mosaic.show(edit app, screen_width)
      alerts_page.show_summary(app)
    }
    :alerts => alerts_page.show(edit app)
    :machines => machines_page.show(edit app)
    :trial => trial_page.show(edit app, screen_width, screen_height)
    :shot(name, frame) => {
      shot = app.shot(name) else panic("a shot is never removed")
      app.page = :shot(name, shot_page.show(app, shot, frame))
    }
  }
}

fn show_headline(app: App) {
  forecast = app.forecast
  now = "now {app.clock(forecast.now)}"
  if app.page is :trial {
    // This headline leaves no room for the clock in 80 columns.
    tried = app.trial_forecast()
    headline = "Trial: {watchable_text(app, tried)}, against {forecast.watchable_shots()} as queued"
    ui.text(headline, headline_style(tried))
    return show_progress(app, lead: "{now} · ")
  }

  since = forecast.shots.count(
    shot => shot.verdict is :ready and not shot.is_watchable_at(forecast.review)
  )
  tight = forecast.shots.count(shot => shot.verdict is :tight)
  ui.row(gap: 2, () => {
    var headline = watchable_text(app, forecast)
    if tight > 0 { headline.add(", {tight} of them tight") }
    if since > 0 { headline.add(", {since} ready since") }
    ui.label(headline, headline_style(forecast), width: :fill)
    ui.label(now, Style { bold: true })
  })

  show_progress(app)
}

fn watchable_text(app: App, forecast: Forecast) -> Text {
  shots = forecast.shots.size.with_noun("shot", "shots")
  "{forecast.watchable_shots()} of {shots} watchable at the {app.clock(forecast.review)} review"
}

fn headline_style(forecast: Forecast) -> Style {
  is_all_watchable = forecast.watchable_shots() == forecast.shots.size
  Style { color: if is_all_watchable { :green } else { :yellow }, bold: true }
}

// `lead` goes before the time that's left.
fn show_progress(app: App, lead: Str = "") {
  forecast = app.forecast
  complete = forecast.shots.sum(shot => Int(shot.complete_frames))
  frames = forecast.shots.sum(shot => shot.frames.size)
  machines = "{forecast.working_machines} of {app.farm.machines.size} machines working"
  left = forecast.review - forecast.now
  time = if left > 0s {
    "{words.duration(left)} to go"
  } else {
    "began {words.duration(-left)} ago"
  }

  ui.row(gap: 2, () => {
    ui.label("{complete.with_commas()} of {frames.with_commas()} frames · {machines}", width: :fill)
    ui.label("{lead}{time}")
  })
}

fn show_replay(edit replay: Replay) {
  status = if replay.has_ended() {
    "The replay has ended"
  } else if replay.is_paused {
    "Paused · Space plays"
  } else {
    "Replaying at {replay.pace()}× · Space pauses · < slower · > faster"
  }

  ui.label(status, Style { dim: true })

  if ui.is_pressed(:char(' ')) { replay.is_paused = not replay.is_paused }
  if ui.is_pressed(:char('<')) { replay.change_pace(-1) }
  if ui.is_pressed(:char('>')) { replay.change_pace(1) }
}

// It wraps, so that a long path can't hide the reason.
fn show_notice(notice: Notice) {
  match notice {
    :done(text) => ui.text(text, Style { color: :green, bold: true })
    :problem(text) => ui.text(text, warning)
  }
}

// Says when the forecast may be wrong because some of the log is missing from it.
fn show_warnings(app: App) {
  if app.log_problem is some(problem) { ui.label("Can't read the log: {problem}", warning) }
  if app.last_bad_line is some(bad) {
    skipped = app.bad_lines.with_noun("line", "lines")
    ui.label("Skipped {skipped}. Line {bad.number}: {bad.reason}", warning)
  }
}
