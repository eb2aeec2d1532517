import sim
import ./entry { Entry }
import ./farm { Farm }
import ./helpers/nights { farm_after }
import ./helpers/samples { attempt_of, done_of, minute, plan_of, shot_begun }
import ./queue { Policy }

type Night { farm: Farm, policy: Policy, review: Moment = minute(75) }

fn Night.forecast(self, trial: Trial = Trial.new()) -> Forecast {
  Forecast.of(@farm, minute(0), @review, @policy, trial)
}

fn Night.suggestion(self) -> Trial { suggest(@forecast()) }

fn Night.watchable(self, trial: Trial) -> List<Text> {
  shots = @forecast(trial).shots.filter(shot => shot.verdict.is_watchable)
  shots.map(shot => shot.plan.shot).sorted()
}

fn Night.late(self, trial: Trial) -> List<Text> {
  @forecast(trial).shots.filter(shot => shot.verdict is :late).map(shot => shot.plan.shot)
}

fn watchable_as_suggested(entries: [Entry], policy: Policy) -> Text {
  night = Night { farm: farm_after(entries), policy }
  night.watchable(night.suggestion()).join(" ")
}

test "a late shot is saved with one change, and the one that was on time stays so" {
  log = shot_begun("a", 6) + shot_begun("b", 12) + shot_begun("c", 4)
  night = Night { farm: farm_after(log), policy: each(Policy.all) }
  trial = night.suggestion()
  expect trial.changes.size == 1 and night.watchable(trial) == ["a", "c"]
}

test "the shots are taken by priority, and then by the least work" {
  (a, d, saved) = each((i32(0), i32(0), "b c"), (2, 1, "c d"))
  log = shot_begun("a", 16, a) + shot_begun("b", 8) + shot_begun("c", 6) + shot_begun("d", 8, d)
  night = Night { farm: farm_after(log), policy: each(Policy.all) }
  expect night.late(Trial.new()).size == 4

  trial = night.suggestion()
  expect night.watchable(trial).join(" ") == saved
  expect night.forecast(trial).shots
      .count(shot => shot.verdict is :tight and shot.ready_at == minute(70))
    == 1
}

test "work is measured in time, and not in renders" {
  log = shot_begun("a", 16) + shot_begun("b", 2, took: 60m) + shot_begun("c", 10)
  expect watchable_as_suggested(log, each(Policy.all)) == "c"
}

test "a shot can be saved whatever priorities the log has used up" {
  (lowest, highest) = (i32.min_value(), i32.max_value())
  log = shot_begun("a", 2, highest)
    + shot_begun("b", 16, each(lowest, highest))
    + shot_begun("c", 2, lowest + 1)
    + shot_begun("d", 4, lowest)
  expect watchable_as_suggested(log, each(Policy.all)) == "a c d"
}

test "a shot whose job will end after the review can't be saved" {
  // Frame 2 of b lies between a dear frame and a quick one, and the waiting frame 5 is quick.
  log = shot_begun("a", 30)
    + shot_begun("b", 4, took: 200m)
    + [3, 4].map(frame => Entry.done(done_of("b", frame, took: 1m, bytes: 40_000_000)))
    + [Entry.start(attempt_of("b", 2, "cy"))]
  night = Night { farm: farm_after(log), policy: :oldest_first }
  expect night.late(Trial.new()) == ["a", "b"] and night.suggestion().changes.is_empty()
}

// The rest draws whole nights, and holds the suggestion up against a slow reading of its rules.

fn draw_night(policy: Policy) -> Night {
  var log = List<Entry>()
  machines: List<Text> = ["ada", "bea", "slug"]
  for index in 0..2 + Sim.below(5) {
    (shot, frames, took) = ("shot{index}", 3 + Sim.below(8), 1m * (5 + 5 * Sim.below(3)))
    priority = sim.one_of([0, 0, 0, 1, 2, i32.min_value(), i32.max_value()])
    log.push(:shot(Plan { ..plan_of(shot, frames), priority, at: minute(-Sim.below(2)) }))
    if Sim.below(6) > 0 {
      log.extend([
        :done(done_of(shot, 1, machines[Sim.below(2)], took)),
        :done(done_of(shot, 2, "slug", took * 3)),
      ])
    }

    match Sim.below(8) {
      0 => log.push(:done(done_of(shot, 3, bytes: 0)))
      1 => for count in 1..=3 { log.push(:failed(attempt_of(shot, 3, at: minute(-count)))) }
      2 | 3 => log.push(:start(attempt_of(shot, 3, "node{index}", at: minute(-20 * Sim.below(4)))))
      else => {}
    }
  }

  Night { farm: farm_after(log), policy, review: minute(Sim.below(20) * 5 - 5) }
}

// The cost of the renders that are neither finished nor under way.
fn Night.work_waiting(self, name: Text) -> Duration {
  forecast = @forecast()
  shot = forecast.shots.first_where(shot => shot.plan.shot == name) else panic("it's a shot")
  var total = 0s
  for index, frame in shot.frames {
    is_under_way = forecast.jobs.by_machine.any((_, job) => {
      job.attempt.shot == name and job.attempt.frame == index + 1 and not job.is_hung
    })

    if not is_under_way and frame.state is not :complete | :suspect { total += frame.cost else 0s }
  }

  total
}

// It numbers the priorities afresh, so that there's always room at the back.
fn Night.with_these_at_the_back(self, back: [Text]) -> Trial {
  plans = @farm.ledger.plans.values()
  var trial = Trial.new()
  for plan in plans {
    rank = plans.count(other => other.priority < plan.priority)
    trial.set(plan, if back.has(plan.shot) { -1 } else { i32(rank) })
  }

  trial
}

fn Night.shots_that_fit(self) -> List<Text> {
  late = @late(Trial.new())
  var saved = List<Text>()
  for shot in late.sorted_by(
    shot => (-Int(@farm.ledger.plans[shot].priority), @work_waiting(shot))
  ) {
    back = late.filter(other => other != shot and not saved.has(other))
    trial = @with_these_at_the_back(back)
    if @watchable(trial).has(shot) and @late(trial).all(other => back.has(other)) {
      saved.push(shot)
    }
  }

  saved
}

fn Night.is_safe_and_saves(self, trial: Trial, saved: [Text]) -> Bool {
  (watchable, late_before) = (@watchable(trial), @late(Trial.new()))
  saved.all(shot => watchable.has(shot)) and @late(trial).all(shot => late_before.has(shot))
}

test "a suggestion saves each shot that fits, makes none late, and has no needless change" (
  _seed: u64,
) {
  night = draw_night(each(Policy.all))
  (trial, saved) = (night.suggestion(), night.shots_that_fit())
  expect night.is_safe_and_saves(trial, saved)
  for shot, _ in trial.changes {
    var without = copy trial
    without.undo(shot)
    expect not night.is_safe_and_saves(without, saved)
  }
}
