// Looks for priorities that save late shots, and cost no other shot its place at the review.
import ./entry { Plan }
import ./forecast { Forecast }
import ./trial { Trial }

// Returns a trial with no changes if no late shot fits.
pub fn suggest(forecast: Forecast) -> Trial {
  claim result.differs_from(forecast.shots.map(shot => shot.plan))

  plans = forecast.shots.map(shot => shot.plan)

  // These have to be in time: the shots that aren't late, and those that have been saved.
  var kept = Set<Text>()
  for shot in forecast.shots {
    if shot.verdict is not :late { kept.add(shot.plan.shot) }
  }

  var trial = Trial.new()
  for shot in candidates(forecast) {
    kept.add(shot)
    tried = send_back_all_but(kept, plans)
    if forecast.queue.finishes(kept, tried, forecast.review) {
      trial = tried
    } else {
      _ = kept.swap_remove(shot)
    }
  }

  undo_needless(edit trial, plans, tried => forecast.queue.finishes(kept, tried, forecast.review))
  trial
}

// The late shots that would be watchable if their waiting renders were in time, in the order that
// they're to be tried.
fn candidates(forecast: Forecast) -> List<Text> {
  backlogs = Map.of(forecast.queue.backlogs, backlog => (backlog.plan.shot, backlog))
  var found = List<(Int, Duration, Text)>()
  for shot in forecast.shots {
    backlog = backlogs[shot.plan.shot]
    if shot.verdict is not :late or backlog.waiting.is_empty() { continue }
    if backlog.under_way_until is some(end) and end > forecast.review { continue }
    if shot.frames.any(frame => frame.state is :hung | :suspect) { continue }
    found.push((-Int(shot.plan.priority), backlog.work_waiting(), shot.plan.shot))
  }

  found.sorted_by(((rank, work, _)) => (rank, work)).map(((_, _, shot)) => shot)
}

// The kept shots stay in their order, with their ties, and all the others go behind them.
fn send_back_all_but(kept: Set<Text>, plans: [Plan]) -> Trial {
  claim result.differs_from(plans)

  ahead = plans.filter(plan => kept.has(plan.shot)).sorted_by(plan => plan.priority)

  // If the log has no number below the lowest, the kept shots move up as far as they need to.
  back = max(Int(ahead[0].priority) - 1, i32.min_value())
  var trial = Trial.new(), level = back
  for equals in ahead.chunks_by(plan => plan.priority) {
    level = max(equals[0].priority, level + 1)
    for plan in equals { trial.set(plan, i32(level)) }
  }

  for plan in plans {
    if not kept.has(plan.shot) and plan.priority > back { trial.set(plan, i32(back)) }
  }

  trial
}

// Undoing one change can make another needless, so this goes on until a whole round undoes none.
fn undo_needless(edit trial: Trial, plans: [Plan], works: fn(Trial) -> Bool) {
  proved require trial.differs_from(plans)
  claim trial.differs_from(plans)

  loop {
    count = trial.changes.size
    for plan in plans {
      priority = trial.changes.get(plan.shot) else continue
      trial.undo(plan.shot)
      if not works(trial) { trial.set(plan, priority) }
    }

    if trial.changes.size == count { return }
  }
}
