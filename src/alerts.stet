// What the operator should look at, the most urgent first.
import ./app { App }
import ./entry { Attempt }
import ./explain
import ./forecast { ShotForecast }
import ./ledger { Render, Track, track_of, track_of_attempt }
import ./suspects { Suspicion }
import ./words

pub type Kind = hung | failing | suspect | late | unplanned

// `subject` is a shot or a machine. `frame` is where to look, in a shot that has a plan.
pub data Alert { kind: Kind, subject: Text, frame: Int?, text: Text }

pub fn find(app: App) -> List<Alert> {
  hung_jobs(app)
    + app.forecast.shots.filter_map(shot => failing_renders(app, shot))
    + failing_machines(app)
    + app.forecast.shots.flat_map(shot => suspect_renders(app, shot))
    + app.forecast.shots.filter_map(shot => lateness(app, shot))
    + unplanned_work(app)
}

// A job stays here after its frame is retried, since its machine is still stuck.
fn hung_jobs(app: App) -> List<Alert> {
  var alerts = List<Alert>()
  for machine, job in app.forecast.jobs.by_machine {
    if not job.is_hung { continue }
    attempt = job.attempt
    remark = if holds_up_its_shot(app, attempt) { "" } else { " (not needed now)" }
    text = "{attempt.frame} {attempt.layer} on {machine} {explain.job(job)}{remark}"
    alerts.push(Alert { kind: :hung, subject: attempt.shot, frame: attempt.frame, text })
  }

  alerts
}

fn holds_up_its_shot(app: App, attempt: Attempt) -> Bool {
  shot = app.shot(attempt.shot) else return true
  if attempt.version != shot.plan.version { return attempt.version > shot.plan.version }
  layer = shot.plan.layers.find(attempt.layer) else return false
  outlook = shot.layers[layer].get(attempt.frame - shot.plan.first) else return false

  // A render that's suspect or keeps failing has that state however its retry is going.
  outlook.state is :hung | :suspect
    and not app.forecast.jobs.frames_under_way(track_of_attempt(attempt)).has(attempt.frame)
}

// A broken shot fails in many renders, so it gets one alert, with the first of them.
fn failing_renders(app: App, shot: ShotForecast) -> Alert? {
  tracks = shot.plan.layers.map(layer => track_of(shot.plan, layer))
  var found = List<(Int, read Track)>()
  for index, outlook in shot.frames {
    if outlook.state is not :hung { continue }
    frame = shot.plan.first + index
    for track in tracks {
      if app.farm.ledger.keeps_failing(track, frame) { found.push((frame, track)) }
    }
  }

  (frame, track) = try found.first()
  text = "{frame} {track.layer}{more_than_one(found.size)}: {explain.failures(app, track, frame)}"
  Alert { kind: :failing, subject: shot.plan.shot, frame, text }
}

fn failing_machines(app: App) -> List<Alert> {
  ledger = app.farm.ledger
  app.farm.machines.filter_map((name, machine) => {
    if not machine.is_failing(ledger) { return none }
    text = "has failed {machine.failures(ledger)} renders in a row"
    Alert { kind: :failing, subject: name, frame: none, text }
  })
}

fn more_than_one(count: Size) -> Text {
  if count > 1 { " +{count - 1}" } else { "" }
}

// A broken machine spoils many renders, so it gets one alert in each shot, with the first of them.
fn suspect_renders(app: App, shot: ShotForecast) -> List<Alert> {
  if shot.frames.all(frame => frame.state is not :suspect and frame.state is not :hung) {
    return []
  }

  var found = List<(Render, Text, Suspicion)>()
  for frame in shot.plan.first..=shot.plan.last {
    for layer in shot.plan.layers {
      track = track_of(shot.plan, layer)
      suspicion = app.forecast.costs.suspicion(track, frame) else continue
      render = app.farm.ledger.render(track, frame) else panic("only a render can be suspect")
      found.push((render, layer, suspicion))
    }
  }

  found.group_by(((render, _, _)) => render.machine).map((machine, group) => {
    (render, layer, suspicion) = group[0]
    more = more_than_one(group.size)
    text = "{render.frame} {layer}{more}: {machine} {explain.suspect_result(render, suspicion)}"
    Alert { kind: :suspect, subject: shot.plan.shot, frame: render.frame, text }
  })
}

fn lateness(app: App, shot: ShotForecast) -> Alert? {
  if shot.verdict is not :late { return none }

  review = app.forecast.review
  is_short = shot.frames.map(frame => not (frame.ready_at is some(time) and time <= review))
  first = is_short.find(true).map(index => shot.plan.first + index)
  var text = "will be {is_short.count(it => it).with_noun("frame", "frames")} short"
  if shot.ready_at is some(time) { text.add(", and needs {words.duration(time - review)} more") }
  Alert { kind: :late, subject: shot.plan.shot, frame: first, text }
}

// Otherwise a lost `shot` line would leave a shot off the screen, or an old version on it as ready.
fn unplanned_work(app: App) -> List<Alert> {
  ledger = app.farm.ledger
  var versions = Set<(Text, Int)>()
  for track, _ in ledger.tracks {
    if ledger.plans.get(track.shot) is some(plan) and plan.version >= track.version { continue }
    versions.add((track.shot, track.version))
  }

  versions.map(((shot, version)) => {
    text = "has renders of v{version}, which no shot line has announced"
    Alert { kind: :unplanned, subject: shot, frame: none, text }
  })
}
