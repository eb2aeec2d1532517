// The operator's trial, with the two things that are kept about it, and how long each of those
// lasts.
import ./entry { Plan }
import ./forecast { Forecast }
import ./trial { End, Trial }

pub type TrialState {
  pub readonly trial: Trial = Trial.new(),
  // The trial's forecast. It's only made on request, so that the other pages never wait for it.
  pub readonly forecast: Forecast? = none,
  // The last suggestion saved nothing, and the operator is still to be told so.
  pub readonly is_suggestion_empty: Bool = false,
}

// What ends the trial's forecast, and what ends the word that a suggestion was empty. Clearing the
// trial or asking for a suggestion ends both, since that starts a new TrialState.
pub table Event          | ends_forecast: Bool | ends_word: Bool {
  line_applied           | true                | false
  forecast_renewed       | true                | false
  late_shots_changed     | false               | true
  review_moved           | true                | true
  trial_changed          | true                | true
  sent_leaving_no_change | true                | false
  trial_opened           | false               | true
}

pub fn TrialState.new() -> TrialState { TrialState {} }

pub fn TrialState.suggested(take trial: Trial) -> TrialState {
  TrialState { is_suggestion_empty: trial.changes.is_empty(), trial }
}

pub fn TrialState.note(edit self, event: Event) {
  if event.ends_forecast { @forecast = none }
  if event.ends_word { @is_suggestion_empty = false }
}

pub fn TrialState.keep_forecast(edit self, take forecast: Forecast) { @forecast = forecast }

pub fn TrialState.send(edit self, plan: Plan, end: End, plans: Map<Text, Plan>) {
  @trial.send(plan, end, plans)
  @note(if @trial.changes.is_empty() { :sent_leaving_no_change } else { :trial_changed })
}

pub fn TrialState.undo(edit self, shot: Str) {
  if not @trial.changes.has(shot) { return }
  @trial.undo(shot)
  @note(:trial_changed)
}
