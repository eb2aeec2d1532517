// Puts what's known of a render into words.
import ./app { App }
import ./jobs { Job }
import ./ledger { Render, Track, is_try_of }
import ./outlook { Outlook }
import ./suspects { Suspicion }
import ./words

pub fn render(app: App, track: Track, frame: Int, outlook: Outlook) -> Text {
  costs = app.forecast.costs
  var parts = List<Text>()
  if app.farm.ledger.render(track, frame) is some(finished) {
    parts.push(match costs.suspicion(track, frame) {
      some(suspicion) => "Suspect: {finished.machine} {suspect_result(finished, suspicion)}"
      none => "Done at {app.clock(finished.at)}: {finished.machine} {result(finished)}"
    })
  }

  for machine, running in app.forecast.jobs.by_machine {
    if not is_try_of(running.attempt, track, frame) { continue }
    parts.push(
      "{if running.is_hung { "Looks hung" } else { "Rendering" }} on {machine} {job(running)}"
    )
  }

  if parts.is_empty() {
    parts.push(match costs.estimate(track, frame) {
      some(known) => "Waiting. About {words.duration(known.cost)}, going by {known.basis.title}"
      none => "Waiting, with nothing yet to estimate from"
    })
  }

  if app.farm.ledger.keeps_failing(track, frame) { parts.insert(0, failures(app, track, frame)) }

  if outlook.state is not :complete
      and outlook.state is not :suspect
      and outlook.ready_at is some(time) {
    needs_restart =
      outlook.state is :hung and not app.forecast.jobs.frames_under_way(track).has(frame)
    parts.push("Due {app.clock(time)}{if needs_restart { " if restarted" } else { "" }}")
  }

  parts.join(". ") + "."
}

pub fn failures(app: App, track: Track, frame: Int) -> Text {
  app.farm.ledger.failure_count(track, frame).with_noun("failure", "failures")
}

fn result(finished: Render) -> Text {
  "wrote {words.size(finished.bytes)} in {words.duration(finished.took)}"
}

pub fn suspect_result(finished: Render, suspicion: Suspicion) -> Text {
  match suspicion {
    :empty => "wrote nothing"
    :far_below(time, bytes) => {
      "{result(finished)}, not {words.size(bytes)} in {words.duration(time)}"
    }
  }
}

pub fn job(running: Job) -> Text {
  elapsed = "for {words.duration(running.elapsed)}"
  expected = running.expected else return elapsed
  "{elapsed}, expected {words.duration(expected)}"
}
