// The mosaic as it would be with the trial's priorities, and the changes that would bring it about.
import extra/term_ui as ui
import extra/tui { Style }
import ./app { App }
import ./forecast { ShotForecast }
import ./mosaic

pub fn show(edit app: App, screen_width: Size, screen_height: Size) {
  shots = app.trial_forecast().shots
  queued = Map.of(app.forecast.shots, shot => (shot.plan.shot, shot.verdict))
  order = List.filled_by(shots.size, index => index)
  before = app.selected_in_trial else app.selected_shot
  selected = mosaic.show_rows(app, "trial", shots, order, before, screen_width, shot => {
    verdict = queued[shot.plan.shot]
    if verdict == shot.verdict { "" } else { "was {mosaic.look(verdict).0}" }
  })

  name = selected.map(index => shots[index].plan.shot)
  ui.separator()
  show_changes(app, shots, name, max_rows: max(screen_height / 4, 1))

  app.selected_in_trial = name
  if name is some(shot) {
    if ui.is_pressed(:char('f')) { app.send_in_trial(shot, :front) }
    if ui.is_pressed(:char('b')) { app.send_in_trial(shot, :back) }
  }

  if ui.is_pressed(:char('s')) { app.suggest() }
  if ui.is_pressed(:char('c')) { app.clear_trial() }
}

fn show_changes(app: App, shots: [ShotForecast], selected: Text?, max_rows: Size) {
  if app.trial_state.is_suggestion_empty {
    has_late_shot = app.forecast.has_late_shot()
    return ui.label(
      if has_late_shot { "No safe change saves a late shot" } else { "No shot is late" }
    )
  }

  trial = app.trial_state.trial
  plans = shots.filter_map(shot => if trial.changes.has(shot.plan.shot) { shot.plan } else { none })
  if plans.is_empty() {
    return ui.label("No changes to the queue", Style { dim: true })
  }

  count = plans.size.with_noun("change", "changes")
  hint = if ui.has_focus("changes") {
    "↑/↓ scroll, Tab returns to the shots"
  } else {
    "Tab to scroll"
  }

  ui.label("{count} to make on the farm · {hint}", Style { dim: true })
  ui.scroll_list("changes", plans.size, height: :at_most(max_rows), index => {
    plan = plans[index]
    ui.text("Set {plan.shot} to priority {trial.priority(plan)} (now {plan.priority})")
  })

  position = plans.find_where(plan => selected == plan.shot)
  if ui.has_changed("selected change", "{position else -1}") and position is some(index) {
    ui.scroll_to("changes", index)
  }
}
