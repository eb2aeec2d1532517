import sim
import ./helpers/nights { app_after }
import ./helpers/samples { attempt_of, done_of, minute, plan_of, shot_begun }

fn review_after(now: Str, local: Zone, review_time: Str) -> Text {
  start = time.parse(now) else panic("it's a valid time")
  app = App.new(local, start, TimeOfDay.parse(review_time) else panic("it's a valid time"))
  zone.format("%d %H:%M", app.forecast.review)
}

test "the review is the next time that the clock shows its hour" {
  utc = Zone.new_utc()
  expect review_after("2027-01-08T22:00:00Z", utc, "09:00") == "09 09:00"
  expect review_after("2027-01-09T03:00:00Z", utc, "09:00") == "09 09:00"
  expect review_after("2027-01-09T09:00:00Z", utc, "09:00") == "10 09:00"
}

test "the night is an hour shorter when the clocks go forward" {
  paris = zone.parse_posix("CET-1CEST,M3.5.0,M10.5.0/3") else panic("it's a valid zone")
  expect review_after("2027-03-26T21:00:00Z", paris, "09:00") == "27 08:00"
  expect review_after("2027-03-27T21:00:00Z", paris, "09:00") == "28 07:00"
}

test "the review doesn't move on to tomorrow once it has begun" {
  var app = app_after([], review: minute(660))
  app.advance_to(minute(700))
  expect app.forecast.review == minute(660)
}

test "a replay loses no line, however many fall due at once" {
  done = List.filled_by(100, index => Entry.done(done_of("chase", index + 1, at: minute(index))))
  var app = app_after([], review: minute(660))
  app.replay = Replay.new([Entry.shot(plan_of("chase", 100))] + done)
  app.play(10s)
  expect app.forecast.shots[0].complete_frames == 51
  app.play(10s)
  expect app.forecast.shots[0].verdict == :ready
}

test "a change lasts until a shot line changes that shot's priority or version" {
  c = plan_of("c", 5)
  (lines, stays) = each(
    ([c, Plan { ..c, last: 9 }], true),
    ([c, Plan { ..c, version: 0, priority: 4 }], true),
    ([c, Plan { ..plan_of("a", 7), priority: 1 }], true),
    ([c, Plan { ..c, priority: 1 }], false),
    ([c, Plan { ..c, priority: -5 }], false),
    ([c, Plan { ..c, version: 2 }], false),
    ([Plan { ..c, priority: 3 }, c], false),
  )
  var app = app_after(shot_begun("a", 6) + shot_begun("c", 4))
  app.send_in_trial("c", :front)
  for line in lines { app.receive(:good(:shot(line))) }
  expect app.trial_state.trial.changes.get("c") == if stays { 1 } else { none }
}

fn draw_entry(now: Moment) -> Entry {
  (shot, machine, frame) = ("shot{Sim.below(4)}", "node{Sim.below(3)}", Sim.below(4) + 1)
  version = 1 + Sim.below(8) / 7
  match Sim.below(6) {
    0 | 1 => :shot(Plan {
      ..plan_of(shot, 1 + Sim.below(9), version),
      at: minute(-Sim.below(2)),
      priority: i32(Sim.below(2)),
    })
    2 => :start(attempt_of(shot, frame, machine, version, at: now - 20m * Sim.below(4)))
    3 => :failed(attempt_of(shot, frame, machine, version, at: now))
    else => :done(done_of(shot, frame, machine, 5m * Sim.below(5), Sim.below(9), version, at: now))
  }
}

test "a trial is forecast as if the log gave its priorities, and leaves the real one alone" (
  _seed: u64,
) {
  policy = each(Policy.all)
  var app = app_after([], policy: policy), untried = copy app
  for _ in 0..40 {
    now = app.forecast.now
    names = app.farm.ledger.plans.keys()
    match Sim.below(10) {
      0 => {
        app.advance_to(now + 3m)
        untried.advance_to(now + 3m)
      }
      1 => {
        steps = Sim.below(3) - 1
        app.move_review(steps)
        untried.move_review(steps)
      }
      2 | 3 | 4 if not names.is_empty() => {
        app.send_in_trial(names[Sim.below(names.size)], End.all[Sim.below(2)])
      }
      else => {
        entry = draw_entry(now)
        app.receive(:good(entry))
        untried.receive(:good(entry))
      }
    }

    app.forecast_trial()
    untried.advance_to(untried.forecast.now)
    expect app.forecast.shots == untried.forecast.shots

    var changed = copy untried
    for shot, priority in app.trial_state.trial.changes {
      // It has a new time, since the log may have given this priority before.
      changed.receive(:good(:shot(Plan { ..app.farm.ledger.plans[shot], at: minute(1), priority })))
    }

    changed.advance_to(changed.forecast.now)
    expect app.trial_forecast().shots == changed.forecast.shots.map(shot => {
      ShotForecast { ..shot, plan: app.farm.ledger.plans[shot.plan.shot] }
    })
  }
}

fn app_at_end(entries: [Entry], is_replay: Bool) -> App {
  if not is_replay { return app_after(entries) }
  var app = app_after([])
  app.replay = Replay.new(entries)
  app.play(1h)
  app
}

test "repeats change nothing, live or in a replay, wherever they come" (_seed: u64) {
  var once = List<Entry>(), repeated = List<Entry>()
  for _ in 0..Sim.below(40) {
    entry = draw_entry(minute(Sim.below(3)))
    if not once.has(entry) { once.push(entry) }
    repeated.push(entry)
    for _ in 0..Sim.below(3) { repeated.push(sim.one_of(once)) }
  }

  is_replay = each(false, true)
  (expected, found) = (app_at_end(once, is_replay), app_at_end(repeated, is_replay))
  expect found.forecast.shots == expected.forecast.shots
  expect found.farm.ledger == expected.farm.ledger and found.farm.machines == expected.farm.machines
}
