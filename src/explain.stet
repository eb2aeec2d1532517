// Puts what's known of a render into words.
import ./app { App }
import ./farm { track_of_attempt }
import ./jobs { Job }
import ./ledger { Render, Track }
import ./outlook { Outlook }
import ./suspects { Suspicion }
import ./words

pub fn render(app: App, track: Track, frame: Int, outlook: Outlook) -> Text {
  costs = app.forecast.costs
  var parts = List<Text>()
  if app.farm.ledger.render(track, frame) is some(finished) {
    parts.push(match costs.suspicion(track, frame) {
      some(suspicion) => "Suspect: {finished.machine} {suspect_result(finished, suspicion)}"
      none => "Done at {app.clock(finished.at)}: {finished.machine} {result(finished)}"
    })
  }

  for machine, running in app.forecast.jobs {
    if track_of_attempt(running.attempt) != track or running.attempt.frame != frame { continue }
    parts.push(
      "{if running.is_hung { "Looks hung" } else { "Rendering" }} on {machine} {job(running)}"
    )
  }

  if parts.is_empty() {
    estimate =
      costs.estimate(track, frame) else return "Waiting, with nothing yet to estimate from."
    parts.push("Waiting. About {words.duration(estimate.cost)}, going by {estimate.basis.title}")
  }

  if outlook.state is not :complete
      and outlook.state is not :suspect
      and outlook.ready_at is some(time) {
    parts.push("Due {app.clock(time)}{if outlook.state is :hung { " if restarted" } else { "" }}")
  }

  parts.join(". ") + "."
}

fn result(finished: Render) -> Text {
  "wrote {words.size(finished.bytes)} in {words.duration(finished.took)}"
}

pub fn suspect_result(finished: Render, suspicion: Suspicion) -> Text {
  match suspicion {
    :empty => "wrote nothing"
    :tiny_and_fast(time, bytes) => {
      "{result(finished)}, not {words.size(bytes)} in {words.duration(time)}"
    }
  }
}

pub fn job(running: Job) -> Text {
  elapsed = "for {words.duration(running.elapsed)}"
  expected = running.expected else return elapsed
  "{elapsed}, expected {words.duration(expected)}"
}
