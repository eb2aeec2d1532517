// The state of the screen. There are no ports here, so the caller says what time it is.
import time { TimeOfDay }
import zone { LocalTime, Zone }
import ./farm { Farm }
import ./follow { BadLine, Line }
import ./forecast { Forecast, ShotForecast }
import ./queue { Policy }
import ./replay { Replay }
import ./words

// With nothing new in the log, the forecast is made again this often.
const forecast_life = 5s

const review_step = 15m

pub type Page = mosaic | shot(name: Text, frame: Int) | alerts | machines

pub type App {
  pub readonly local: Zone,
  policy: Policy,
  pub readonly farm: Farm,
  pub readonly forecast: Forecast,
  has_news: Bool = false,
  // It's none while a live log is followed.
  pub replay: Replay? = none,
  pub readonly bad_lines: Size = 0,
  pub readonly last_bad_line: BadLine? = none,
  // Why the log can't be read just now.
  pub log_problem: Text? = none,
  pub page: Page = :mosaic,
  // It's a name, so that the selection stays with its shot when the order changes.
  pub selected_shot: Text? = none,
  pub selected_alert: Size = 0,
  pub selected_machine: Size = 0,
  pub readonly is_worst_first: Bool = false,
}
  // The forecast that's kept is never behind the log without the app knowing.
  claim @has_news or is_forecast_of(@farm, @policy, @forecast)

spec fn is_forecast_of(farm: Farm, policy: Policy, forecast: Forecast) -> Bool {
  identical(forecast, Forecast.of(farm, forecast.now, forecast.review, policy))
}

pub fn App.new(
  local: Zone,
  now: Moment,
  review_time: TimeOfDay,
  policy: Policy = :oldest_first,
) -> App {
  farm = Farm.new()
  review = next_review(local, now, review_time)
  App { local, policy, farm, forecast: Forecast.of(farm, now, review, policy) }
}

// The first time after `now` that the local clock shows `review_time`.
pub fn next_review(local: Zone, now: Moment, review_time: TimeOfDay) -> Moment {
  today = local.to_local(now).date
  review_today = moment_of(local, LocalTime { date: today, time: review_time })
  if review_today > now { return review_today }

  // The calendar ends with the year 9999, which a log can reach.
  tomorrow = today.plus_days(1) else return review_today + 24h
  moment_of(local, LocalTime { date: tomorrow, time: review_time })
}

fn moment_of(local: Zone, wall: LocalTime) -> Moment {
  match local.to_moment(wall) {
    :unique(moment) | :ambiguous(moment, _) | :skipped(_, moment) => moment
  }
}

// The screen shows the line after the next `advance_to`.
pub fn App.receive(edit self, line: Line) {
  // A line is either applied or reported.
  claim match line {
    :good(entry) => @farm.log == old @farm.log + [entry]
    :bad(bad) => @bad_lines == old @bad_lines + 1 and @last_bad_line == bad
  }

  match line {
    :good(entry) => {
      @farm.apply(entry)
      @has_news = true
    }
    :bad(bad) => {
      @bad_lines += 1
      @last_bad_line = bad
    }
  }
}

pub fn App.advance_to(edit self, now: Moment) {
  claim is_forecast_of(@farm, @policy, @forecast) and (now - @forecast.now).abs() < 5s

  if not @has_news and (now - @forecast.now).abs() < forecast_life { return }
  @forecast = Forecast.of(@farm, now, @forecast.review, @policy)
  @has_news = false
}

// Lets this much time pass on the wall, if a night is being replayed.
pub fn App.play(edit self, wall_time: Duration) {
  edit replay = @replay else return
  var due = List<Line>()
  replay.play(wall_time, entry => due.push(:good(entry)))
  now = replay.now
  for line in due { @receive(line) }
  @advance_to(now)
}

pub fn App.move_review(edit self, steps: Int) {
  @forecast = Forecast.of(@farm, @forecast.now, @forecast.review + review_step * steps, @policy)
}

pub fn App.toggle_order(edit self) {
  @is_worst_first = not @is_worst_first
  @selected_shot = none
}

// Positions in the forecast's shots, in the order that they're listed.
pub fn App.listed_shots(self) -> List<Int> {
  var order = List.filled_by(@forecast.shots.size, index => index)
  if @is_worst_first { order.sort_by(index => -Int(@forecast.shots[index].verdict)) }
  order
}

pub fn App.shot(self, name: Str) -> read ShotForecast? {
  @forecast.shots.first_where(shot => shot.plan.shot == name)
}

pub fn App.clock(self, time: Moment) -> Text { words.clock(time, @forecast.now, @local) }
