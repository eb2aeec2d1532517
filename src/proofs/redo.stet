// What the redo list is proved to hold, and the terms that its claims use.
part of redo

spec fn is_listed(batches: [Batch], track: Track, frame: Int) -> Bool {
  any batch in batches { batch.track == track and batch.frames.has(frame) }
}

spec fn ascends(frames: [Int]) -> Bool {
  every i in 0..frames.size {
    every j in 0..i { frames[j] < frames[i] }
  }
}

spec fn is_covered(found: [Range], frame: Int) -> Bool {
  any range in found { range.first <= frame <= range.last }
}

spec fn is_planned(plan: Plan, track: Track, frame: Int) -> Bool {
  (plan.shot, plan.version) == (track.shot, track.version)
    and (any layer in plan.layers { layer == track.layer })
    and plan.first <= frame <= plan.last
}

spec fn is_shown_bad(outlooks: [Outlook], at: Int) -> Bool {
  0 <= at < outlooks.size and outlooks[at].state is :suspect | :hung
}

spec fn shows_bad(shot: ShotForecast, layer_count: Int, track: Track, frame: Int) -> Bool {
  any index in 0..layer_count {
    index < shot.plan.layers.size
      and index < shot.layers.size
      and track == track_of(shot.plan, shot.plan.layers[index])
      and is_shown_bad(shot.layers[index], frame - shot.plan.first)
  }
}

// The list has each render that needs sending again once, and no other.
pub proof fn lists_just_what_is_needed(
  farm: Farm,
  now: Moment,
  review: Moment,
  policy: Policy,
  forecast: Forecast,
  batches: [Batch],
  track: Track,
  frame: Int,
) {
  require identical(forecast, Forecast.of(farm, now, review, policy)), batches == find(forecast)

  spec facts = Facts { ledger: farm.ledger, costs: forecast.costs, jobs: forecast.jobs.by_machine }

  claim is_listed(batches, track, frame)
    == (farm.ledger.plans.get(track.shot) is some(plan)
      and is_planned(plan, track, frame)
      and facts.standing(track, frame) is :suspect | :stuck
      and not is_being_tried(forecast.jobs.by_machine, track, frame))

  claim every batch in batches { ascends(batch.frames) }
  claim batches.all_distinct(batch => batch.track)

  // The farm's time is never spent on a shot that the screen calls watchable.
  claim every shot in forecast.shots {
    if shot.verdict.is_watchable and shot.plan.shot == track.shot {
      not is_listed(batches, track, frame)
    }
  }

  prove every shot in forecast.shots {
    shows_bad(shot, shot.plan.layers.size, track, frame)
      == (is_planned(shot.plan, track, frame) and facts.standing(track, frame) is :suspect | :stuck)
  } by {
    shows_what_is_bad(shot, facts, track, frame)
  }

  prove every shot in forecast.shots {
    if shot.verdict.is_watchable and is_planned(shot.plan, track, frame) {
      facts.standing(track, frame) is :sound | :to_come
    }
  } by {
    prove if shot.plan.first <= frame <= shot.plan.last {
      range_list(shot.plan.first, shot.plan.last + 1)[frame - shot.plan.first] == frame
    }
  }
}

proof fn shows_what_is_bad(shot: ShotForecast, facts: Facts, track: Track, frame: Int) {
  require facts.are_layers_shown_by(shot.plan, shot.layers)
  claim shows_bad(shot, shot.plan.layers.size, track, frame)
    == (is_planned(shot.plan, track, frame) and facts.standing(track, frame) is :suspect | :stuck)
}
