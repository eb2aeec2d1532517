// The harm that the forecast must never do, from the log to the verdict, and the terms that its
// claims use.
part of forecast

// This is about any one layer of any one frame of a shot on the screen, on either kind of farm and
// in any trial.
pub proof fn no_false_promise(
  farm: Farm,
  now: Moment,
  review: Moment,
  policy: Policy,
  trial: Trial,
  index: Int,
  layer: Name,
  frame: Int,
) {
  spec forecast = Forecast.of(farm, now, review, policy, trial)

  require 0 <= index < forecast.shots.size

  spec shot = forecast.shots[index]
  spec track = track_of(shot.plan, layer)

  require shot.plan.layers.has(layer), shot.plan.first <= frame <= shot.plan.last

  // The shot isn't called ready unless the log has this render.
  claim if shot.verdict is :ready { last_done(farm.log, track, frame) is not none }

  // It isn't called watchable if this render is suspect, or is missing and stuck.
  claim if shot.verdict.is_watchable {
    if last_done(farm.log, track, frame) is none {
      not is_stuck(forecast.jobs.by_machine, track, frame)
    } else {
      not forecast.costs.is_suspect(track, frame)
    }
  }

  // Nor if this render looks spoiled, however many frames and machines are involved.
  claim if shot.verdict.is_watchable { not forecast.costs.has_spoiled(farm.ledger, track, frame) }

  // Nor if it's far below any `done` line for it, however many retries ago that was.
  claim if shot.verdict.is_watchable and farm.ledger.render(track, frame) is some(render) {
    every done: Done {
      if farm.log.has(:done(done)) and is_for(done, track, frame) {
        earlier = Render {
          frame,
          at: done.at,
          machine: done.machine,
          took: done.seconds,
          bytes: done.bytes,
        }

        not falls_far_below(render, earlier, forecast.costs.speeds)
      }
    }
  }

  // Nor if it's missing, and the log has three different lines that say that it failed.
  claim if shot.verdict.is_watchable and last_done(farm.log, track, frame) is none {
    every a: Attempt, b: Attempt, c: Attempt {
      if has_failed(farm, track, frame, a)
          and has_failed(farm, track, frame, b)
          and has_failed(farm, track, frame, c) {
        a == b or b == c or a == c
      }
    }
  }

  spec facts = Facts { ledger: farm.ledger, costs: forecast.costs, jobs: forecast.jobs.by_machine }
  prove shot.is_true_to(facts, review)
  prove range_list(shot.plan.first, shot.plan.last + 1)[frame - shot.plan.first] == frame
  prove if shot.verdict.is_watchable { facts.standing(track, frame) is :sound | :to_come }
}

spec fn has_failed(farm: Farm, track: Track, frame: Int, attempt: Attempt) -> Bool {
  is_attempt_at(attempt, track, frame) and farm.log.has(:failed(attempt))
}

// A shot is ready exactly when every frame is clean. Otherwise it's watchable exactly when it's
// expected by the review, and no frame has a layer that's suspect or stuck.
spec fn ShotForecast.is_true_to(self, facts: Facts, review: Moment) -> Bool {
  frames = range_list(@plan.first, @plan.last + 1)
  @frames.size == frames.size
    and (every frame in frames {
      facts.is_shown_by(@plan, frame, @frames[frame - @plan.first])
    })
    and @is_due_with_its_last_frame()
    and @complete_frames == facts.ledger.progress(@plan)
    and (@verdict is :ready) == (every frame in frames { facts.is_clean(@plan, frame) })
    and @verdict.is_watchable
      == (@verdict is :ready
        or (@ready_at is some(time)
          and time <= review
          and not any frame in frames { facts.is_bad(@plan, frame) }))
}

spec fn ShotForecast.is_due_with_its_last_frame(self) -> Bool {
  (any outlook in @frames { outlook.ready_at == @ready_at })
    and if @ready_at is some(whole) {
      every outlook in @frames { outlook.ready_at is some(time) and time <= whole }
    }
}

spec fn count_working(
  machines: [MapEntry<Text, Machine>],
  ledger: Ledger,
  costs: Costs,
  now: Moment,
) -> Int {
  machines.count(entry => {
    not entry.value.is_away(now)
      and not entry.value.is_failing(ledger)
      and not (entry.value.job is some(attempt) and Job.of(attempt, costs, now).is_hung)
  })
}

spec fn Planner.facts(self) -> Facts {
  Facts { ledger: @ledger, costs: @costs, jobs: @jobs.by_machine }
}

spec fn Draft.is_true_to(self, facts: Facts) -> Bool { facts.are_layers_shown_by(@plan, @layers) }

spec fn stand_alike(layers: [List<Outlook>], others: [List<Outlook>]) -> Bool {
  layers.size == others.size and every index, layer in layers {
    layer.size == others[index].size
      and every at, render in layer { standing_shown(render) == standing_shown(others[index][at]) }
  }
}
