import time { TimeOfDay }
import zone { Zone }
import ./entry { Entry }
import ./samples { attempt_of, done_of, minute, plan_of }

fn app_after(entries: [Entry]) -> App {
  var app = App.new(Zone.new_utc(), minute(0), TimeOfDay { hour: 9, minute: 0, second: 0, ms: 0 })
  for entry in entries { app.receive(:good(entry)) }
  app.advance_to(minute(200))
  app
}

// The entries that follow if the machine goes on to finish its job, and does it well.
fn finish(app: App, machine: Str) -> List<Entry> {
  Attempt { shot, version, frame, layer, .. } = app.forecast.jobs[machine].attempt
  [:done(done_of(shot, frame, machine, version: version, layer: layer, at: minute(200)))]
}

type Past = missing | sound | empty | tiny_and_fast
type Rival = absent | working | hung

test "a hung job is needed exactly when its shot would be ready with it, and not without" {
  var entries: List<Entry> = [
    :shot(plan_of("chase", 3)),
    :done(done_of("chase", 1)),
    :done(done_of("chase", 3, "bea")),
  ]
  match each(Past.all) {
    :missing => {}
    :sound => entries.push(:done(done_of("chase", 2)))
    :empty => entries.push(:done(done_of("chase", 2, "dud", bytes: 0)))
    :tiny_and_fast => entries.push(:done(done_of("chase", 2, "dud", 4s, 900)))
  }

  rival = each(Rival.all)
  if rival is not :absent {
    began = if rival is :hung { minute(1) } else { minute(199) }
    entries.push(:start(attempt_of("chase", 2, "rival", at: began)))
  }

  job = attempt_of("chase", each(2, 4), "stuck", each(0, 1), each("beauty", "fx"), minute(1))
  entries.push(:start(job))
  app = app_after(entries)

  if rival is :working { entries.extend(finish(app, "rival")) }
  is_needed = app_after(entries).forecast.shots[0].verdict is not :ready
    and app_after(entries + finish(app, "stuck")).forecast.shots[0].verdict is :ready
  alert = find(app).first_where(found => found.text.contains("on stuck")) else panic("it's hung")
  expect alert.text.contains("not needed") == not is_needed
}
