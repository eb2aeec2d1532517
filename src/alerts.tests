import sim
import ./entry { Entry }
import ./helpers/nights { app_after }
import ./helpers/samples { attempt_of, done_of, minute, plan_of }

const now = minute(200)
const review = minute(660)

// The entries that follow if the machine goes on to finish its job, and does it well.
fn finish(app: App, machine: Str) -> List<Entry> {
  Attempt { shot, version, frame, layer, .. } = app.forecast.jobs.by_machine[machine].attempt
  [:done(done_of(shot, frame, machine, version: version, layer: layer, at: now))]
}

type Past = missing | failing | sound | empty | tiny_and_fast
type Rival = absent | working | hung

test "a hung job is needed exactly when its shot would be ready with it, and not without" {
  var entries: List<Entry> = [
    :shot(plan_of("chase", 3)),
    :done(done_of("chase", 1)),
    :done(done_of("chase", 3, "bea")),
  ]
  match each(Past.all) {
    :missing => {}
    :failing => for machine in ["x", "y", "z"] {
      entries.push(:failed(attempt_of("chase", 2, machine)))
    }
    :sound => entries.push(:done(done_of("chase", 2)))
    :empty => entries.push(:done(done_of("chase", 2, "dud", bytes: 0)))
    :tiny_and_fast => entries.push(:done(done_of("chase", 2, "dud", 4s, 900)))
  }

  rival = each(Rival.all)
  if rival is not :absent {
    began = if rival is :hung { minute(1) } else { minute(199) }
    entries.push(:start(attempt_of("chase", 2, "rival", at: began)))
  }

  job = attempt_of("chase", each(2, 4), "stuck", each(0, 1), each("beauty", "fx"), minute(1))
  entries.push(:start(job))
  app = app_after(entries, now, review)

  if rival is :working { entries.extend(finish(app, "rival")) }
  is_needed = app_after(entries, now, review).forecast.shots[0].verdict is not :ready
    and app_after(entries + finish(app, "stuck"), now, review).forecast.shots[0].verdict is :ready
  alert = find(app).first_where(found => found.text.contains("on stuck")) else panic("it's hung")
  expect alert.text.contains("not needed") == not is_needed
}

// A few machines try a few renders over the last few minutes, and mostly fail. A line may repeat.
fn draw_tries() -> List<Entry> {
  var lines = List<Entry>()
  for _ in 0..Sim.below(40) {
    (frame, version, layer) = (1 + Sim.below(2), 1 + Sim.below(2), sim.one_of(["fx", "beauty"]))
    (machine, at) = (sim.one_of(["ada", "bea"]), minute(198 + Sim.below(2)))
    attempt = attempt_of("chase", frame, machine, version, layer, at)
    lines.push(match Sim.below(10) {
      0 => :done(done_of("chase", frame, machine, version: version, layer: layer, at: at))
      1 | 2 => :start(attempt)
      else => :failed(attempt)
    })
  }

  lines
}

// The number of different failed lines for a render of version 1, or 0 if it has been finished.
fn failures_while_missing(lines: [Entry], frame: Int, layer: Str) -> Int {
  var failed = Set<(Text, Moment)>()
  for line in lines {
    if line is :done(it) and (it.version, it.frame) == (1, frame) and it.layer == layer { return 0 }
    if line is :failed(it) and (it.version, it.frame) == (1, frame) and it.layer == layer {
      failed.add((it.machine, it.at))
    }
  }

  failed.size
}

test "a shot is held up, with one alert, by just the missing renders that failed three times" (
  _seed: u64,
) {
  plan = plan_of("chase", 2, layers: ["fx", "beauty"])
  lines = draw_tries()
  app = app_after([Entry.shot(plan)] + lines, now, review)
  shot = app.forecast.shots[0]
  var failing = List<(Int, Text, Int)>()
  for frame in 1..=2 {
    for index, layer in plan.layers {
      failures = failures_while_missing(lines, frame, layer)
      expect (shot.layers[index][frame - 1].state is :hung) == (failures >= 3)
      if failures >= 3 { failing.push((frame, layer, failures)) }
    }
  }

  alerts = find(app).filter(alert => alert.kind is :failing and alert.frame is not none)
  expect alerts.size == min(failing.size, 1)
  (frame, layer, failures) = failing.first() else return
  more = if failing.size > 1 { " +{failing.size - 1}" } else { "" }
  expect alerts[0].frame == frame and alerts[0].text == "{frame} {layer}{more}: {failures} failures"
  expect not shot.verdict.is_watchable
}

// Reads back from the last line, and passes over any that repeats an earlier one.
fn is_failing(lines: [Entry], machine: Str) -> Bool {
  var failed = Set<(Int, Text, Int)>()
  for index, line in reverse lines {
    if lines[..index].has(line) { continue }
    if line is :done(done) and done.machine == machine { break }
    :failed(attempt) = line else continue
    has_finished_frame = lines.any(other => {
      other is :done(done) and done.version == attempt.version and done.layer == attempt.layer
    })

    if attempt.machine == machine and has_finished_frame {
      failed.add((attempt.version, attempt.layer, attempt.frame))
    }
  }

  failed.size >= 3
}

test "a failing machine is reported, and the work is shared among just the others" (_seed: u64) {
  var lines = draw_tries()

  // A log that's rewritten repeats all its lines.
  if Sim.below(4) == 3 { lines = lines + lines }
  begun: List<Entry> = [
    :shot(plan_of("chase", 12, layers: ["fx", "beauty"])),
    :done(done_of("calm", 1, "good", at: minute(199))),
  ]
  app = app_after(begun + lines, now, review)
  machines = app.farm.machines.keys()
  failing = machines.filter(machine => is_failing(lines, machine))
  working = machines.size - failing.size
  expect app.forecast.working_machines == working
  reported = find(app).filter(alert => alert.kind is :failing and alert.frame is none)
  expect reported.map(alert => alert.subject) == failing

  // Each render takes ten minutes, so the time is plain to see if none is under way.
  if not app.forecast.jobs.by_machine.is_empty() { return }
  shot = app.forecast.shots[0]
  missing = shot.layers.sum(layer => layer.count(render => render.state is not :complete))
  expect shot.ready_at == now + 10m * missing.ceil_div(working)
}
