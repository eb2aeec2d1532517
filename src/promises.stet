// The harm that the forecast must never do, stated from the log to the verdict.
part of forecast

// This is about any one layer of any one frame of a shot on the screen, on either kind of farm and
// in any trial.
pub proof fn no_false_promise(
  farm: Farm,
  now: Moment,
  review: Moment,
  policy: Policy,
  trial: Trial,
  index: Int,
  layer: Name,
  frame: Int,
) {
  spec forecast = Forecast.of(farm, now, review, policy, trial)

  require 0 <= index < forecast.shots.size

  spec shot = forecast.shots[index]
  spec track = track_of(shot.plan, layer)

  require shot.plan.layers.has(layer), shot.plan.first <= frame <= shot.plan.last

  // The shot isn't called ready unless the log has this render.
  claim if shot.verdict is :ready { last_done(farm.log, track, frame) is not none }

  // It isn't called watchable if this render is suspect, or is missing and stuck.
  claim if shot.verdict.is_watchable {
    if last_done(farm.log, track, frame) is none {
      not is_stuck(forecast.jobs.by_machine, track, frame)
    } else {
      not forecast.costs.is_suspect(track, frame)
    }
  }

  // Nor if this render looks spoiled, however many frames and machines are involved.
  claim if shot.verdict.is_watchable { not forecast.costs.has_spoiled(farm.ledger, track, frame) }

  // Nor if it's far below any `done` line for it, however many retries ago that was.
  claim if shot.verdict.is_watchable and farm.ledger.render(track, frame) is some(render) {
    every done: Done {
      if farm.log.has(:done(done)) and is_for(done, track, frame) {
        earlier = Render {
          frame,
          at: done.at,
          machine: done.machine,
          took: done.seconds,
          bytes: done.bytes,
        }

        not falls_far_below(render, earlier, forecast.costs.speeds)
      }
    }
  }

  // Nor if it's missing, and the log has three different lines that say that it failed.
  claim if shot.verdict.is_watchable and last_done(farm.log, track, frame) is none {
    every a: Attempt, b: Attempt, c: Attempt {
      if has_failed(farm, track, frame, a)
          and has_failed(farm, track, frame, b)
          and has_failed(farm, track, frame, c) {
        a == b or b == c or a == c
      }
    }
  }

  spec facts = Facts { ledger: farm.ledger, costs: forecast.costs, jobs: forecast.jobs.by_machine }
  prove shot.is_true_to(facts, review)
  prove range_list(shot.plan.first, shot.plan.last + 1)[frame - shot.plan.first] == frame
  prove if shot.verdict.is_watchable { facts.standing(track, frame) is :sound | :to_come }
}

spec fn has_failed(farm: Farm, track: Track, frame: Int, attempt: Attempt) -> Bool {
  is_attempt_at(attempt, track, frame) and farm.log.has(:failed(attempt))
}
