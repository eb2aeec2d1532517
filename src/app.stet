// The state of the screen. There are no ports here, so the caller says what time it is.
import time { TimeOfDay }
import zone { LocalTime, Zone }
import ./entry { Entry, Plan }
import ./farm { Farm }
import ./follow { BadLine, Line }
import ./forecast { Forecast, ShotForecast }
import ./queue { Policy }
import ./replay { Replay }
import ./suggestion
import ./trial { End, Trial }
import ./trial_state { TrialState }
import ./words

// With nothing new in the log, the forecast is made again this often.
const forecast_life = 5s

const review_step = 15m

pub type Page = mosaic | shot(name: Text, frame: Int) | alerts | machines | trial

pub type Notice = done(Text) | problem(Text)

pub type App {
  pub readonly local: Zone,
  policy: Policy,
  pub readonly farm: Farm,
  pub readonly forecast: Forecast,
  has_news: Bool = false,
  pub readonly trial_state: TrialState = TrialState.new(),
  // It's none while a live log is followed.
  pub replay: Replay? = none,
  pub readonly bad_lines: Size = 0,
  pub readonly last_bad_line: BadLine? = none,
  // Why the log can't be read just now.
  pub log_problem: Text? = none,
  // What came of the last key, to be shown until the next.
  pub notice: Notice? = none,
  pub page: Page = :mosaic,
  // It's a name, so that the selection stays with its shot when the order changes.
  pub selected_shot: Text? = none,
  pub selected_in_trial: Text? = none,
  pub selected_alert: Size = 0,
  pub selected_machine: Size = 0,
  pub readonly is_worst_first: Bool = false,
}
  // The forecast that's kept is never behind the log without the app knowing.
  claim @has_news or is_forecast_of(@farm, @policy, @forecast)
  claim @has_news
    or every shot in @forecast.shots { @farm.ledger.plans.get(shot.plan.shot) == shot.plan }
  // Nor is the trial's ever behind the log, the clock, the review or the trial.
  claim if @trial_state.forecast is some(tried) {
    identical(
      tried,
      Forecast.of(@farm, @forecast.now, @forecast.review, @policy, @trial_state.trial),
    )
  }
  // Each change is to a shot that was announced, and differs from the log.
  claim every shot, priority in @trial_state.trial.changes {
    @farm.ledger.plans.get(shot) is some(plan) and plan.priority != priority
  }

spec fn is_forecast_of(farm: Farm, policy: Policy, forecast: Forecast) -> Bool {
  identical(forecast, Forecast.of(farm, forecast.now, forecast.review, policy))
}

pub fn App.new(
  local: Zone,
  now: Moment,
  review_time: TimeOfDay,
  policy: Policy = :oldest_first,
) -> App {
  farm = Farm.new()
  review = next_review(local, now, review_time)
  App { local, policy, farm, forecast: Forecast.of(farm, now, review, policy) }
}

// The first time after `now` that the local clock shows `review_time`.
pub fn next_review(local: Zone, now: Moment, review_time: TimeOfDay) -> Moment {
  today = local.to_local(now).date
  review_today = moment_of(local, LocalTime { date: today, time: review_time })
  if review_today > now { return review_today }

  // The calendar ends with the year 9999, which a log can reach.
  tomorrow = today.plus_days(1) else return review_today + 24h
  moment_of(local, LocalTime { date: tomorrow, time: review_time })
}

fn moment_of(local: Zone, wall: LocalTime) -> Moment {
  match local.to_moment(wall) {
    :unique(moment) | :ambiguous(moment, _) | :skipped(_, moment) => moment
  }
}

// The screen shows the line after the next `advance_to`.
pub fn App.receive(edit self, line: Line) {
  // A line is applied or reported, unless it's a good one that has been read before. That changes
  // nothing that any page or the redo list is made from.
  claim match line {
    :good(entry) if (old @farm.log).has(entry) => identical(self, old self)
    :good(entry) => @farm.log == old @farm.log + [entry]
    :bad(bad) => @bad_lines == old @bad_lines + 1 and @last_bad_line == bad
  }

  match line {
    :good(entry) => @apply(entry)
    :bad(bad) => {
      @bad_lines += 1
      @last_bad_line = bad
    }
  }
}

fn App.apply(edit self, entry: Entry) {
  claim if (old @farm.log).has(entry) {
    identical(self, old self)
  } else {
    @farm.log == old @farm.log + [entry]
  }

  // A change is dropped just when its shot gets another version or priority.
  claim every shot, priority in old @trial_state.trial.changes {
    is_same = (old @farm.ledger.plans).get(shot) is some(before)
      and @farm.ledger.plans.get(shot) is some(after)
      and (before.version, before.priority) == (after.version, after.priority)
    @trial_state.trial.changes.get(shot) == if is_same { some(priority) } else { none }
  }

  before = if entry is :shot(line) {
    version_and_priority(@farm.ledger.plans, line.shot)
  } else {
    none
  }

  is_new = @farm.apply(entry)
  if not is_new { return }

  @has_news = true
  @trial_state.note(:line_applied)

  // A change was tried for the shot as it was queued then.
  if entry is :shot(line) and version_and_priority(@farm.ledger.plans, line.shot) != before {
    @trial_state.undo(line.shot)
  }
}

fn version_and_priority(plans: Map<Text, Plan>, shot: Str) -> (Int, Int)? {
  plan = try plans.get(shot)
  (plan.version, plan.priority)
}

pub fn App.advance_to(edit self, now: Moment) {
  claim is_forecast_of(@farm, @policy, @forecast) and (now - @forecast.now).abs() < 5s
  claim not @has_news

  if not @has_news and (now - @forecast.now).abs() < forecast_life { return }
  late_before = @forecast.late_shots()
  @trial_state.note(:forecast_renewed)
  @forecast = Forecast.of(@farm, now, @forecast.review, @policy)
  if @forecast.late_shots() != late_before { @trial_state.note(:late_shots_changed) }
  @has_news = false
}

// Lets this much time pass on the wall, if a night is being replayed.
pub fn App.play(edit self, wall_time: Duration) {
  edit replay = @replay else return
  var due = List<Line>()
  replay.play(wall_time, entry => due.push(:good(entry)))
  now = replay.now
  for line in due { @receive(line) }
  @advance_to(now)
}

pub fn App.move_review(edit self, steps: Int) {
  @trial_state.note(:review_moved)
  @forecast = Forecast.of(@farm, @forecast.now, @forecast.review + review_step * steps, @policy)
}

pub fn App.open_trial(edit self) {
  @page = :trial
  @trial_state.note(:trial_opened)
}

pub fn App.send_in_trial(edit self, shot: Str, end: End) {
  plans = @farm.ledger.plans
  @trial_state.send(plans.get(shot) else panic("a shot is never removed"), end, plans)
}

pub fn App.clear_trial(edit self) { @trial_state = TrialState.new() }

pub fn App.suggest(edit self) {
  claim @is_trial_forecast_made()

  // No shot is late in the suggestion unless it's late as queued.
  claim every shot in @trial_forecast().shots {
    if shot.verdict is :late {
      any queued in @forecast.shots {
        queued.plan.shot == shot.plan.shot and queued.verdict is :late
      }
    }
  }

  @advance_to(@forecast.now)
  @trial_state = TrialState.suggested(suggestion.suggest(@forecast))

  // The search takes short cuts, so its answer is checked against the whole forecast.
  @forecast_trial()
  late = @forecast.late_shots()
  if @trial_forecast().shots.any(shot => shot.verdict is :late and not late.has(shot.plan.shot)) {
    panic("a suggestion never turns a shot late")
  }
}

// With no changes, the real forecast serves.
spec fn App.is_trial_forecast_made(self) -> Bool {
  @trial_state.forecast is not none or @trial_state.trial.changes.is_empty()
}

// Brings `trial_forecast` up to date.
pub fn App.forecast_trial(edit self) {
  claim is_forecast_of(@farm, @policy, @forecast)
  claim @is_trial_forecast_made()

  @advance_to(@forecast.now)
  if @trial_state.forecast is not none or @trial_state.trial.changes.is_empty() { return }
  @trial_state.keep_forecast(
    Forecast.of(@farm, @forecast.now, @forecast.review, @policy, @trial_state.trial)
  )
}

pub fn App.trial_forecast(self) -> read Forecast {
  if @trial_state.forecast is some(tried) { tried } else { @forecast }
}

pub fn App.toggle_order(edit self) {
  @is_worst_first = not @is_worst_first
  @selected_shot = none
}

// Positions in the forecast's shots, in the order that they're listed.
pub fn App.listed_shots(self) -> List<Int> {
  var order = List.filled_by(@forecast.shots.size, index => index)
  if @is_worst_first { order.sort_by(index => -Int(@forecast.shots[index].verdict)) }
  order
}

pub fn App.shot(self, name: Str) -> read ShotForecast? {
  @forecast.shots.first_where(shot => shot.plan.shot == name)
}

pub fn App.clock(self, time: Moment) -> Text { words.clock(time, @forecast.now, @local) }
