// What every estimate is proved to be, and the terms that the claims about curves use.
part of costs

// Whether the track's curve has a point for each render that isn't suspect, and no other.
spec fn Costs.plots(self, ledger: Ledger, track: Track) -> Bool {
  every point: Point {
    is_plotted(@curves, track, point) == (@trusted_cost(ledger, track, point.frame) == point.cost)
  }
}

spec fn is_plotted(curves: Map<Track, Curve>, track: Track, point: Point) -> Bool {
  curves.get(track) is some(curve) and curve.has(point)
}

spec fn is_on_a_curve(curves: Map<Track, Curve>, cost: Duration) -> Bool {
  any _, curve in curves {
    any point in curve { point.cost == cost }
  }
}

spec fn Costs.has_usual_costs_from_curves(self) -> Bool {
  (every _, cost in @usual_by_layer { is_on_a_curve(@curves, cost) })
    and if @usual is some(cost) { is_on_a_curve(@curves, cost) }
}

spec fn cost_in(history: History, frame: Int, version: Int) -> Duration? {
  (try history.get(frame)).get(version)
}

spec fn is_scaled_by(
  version: Int,
  point: Point,
  frame: Int,
  history: History,
  cost: Duration,
) -> Bool {
  cost_in(history, frame, version) is some(times)
    and cost_in(history, point.frame, version) is some(per)
    and cost == scale(point.cost, times, per)
}

spec fn are_from_curves(histories: Map<(Text, Text), History>, curves: Map<Track, Curve>) -> Bool {
  every track: Track, frame: Int {
    if histories.get((track.shot, track.layer)) is some(history)
        and cost_in(history, frame, track.version) is some(cost) {
      cost > 0s and is_plotted(curves, track, Point { frame, cost })
    }
  }
}

spec fn is_sound_point(point: Point, lineup: Lineup, suspects: Suspects, speeds: Speeds) -> Bool {
  not suspects.has(point.frame) and any render in lineup.renders {
    render.frame == point.frame and speeds.cost(render) == point.cost
  }
}

// A frame is estimated between the nearest renders on either side that aren't suspect.
pub proof fn estimate_is_between_neighbors(
  costs: Costs,
  ledger: Ledger,
  track: Track,
  before: Int,
  frame: Int,
  after: Int,
) {
  require costs.is_drawn_from(ledger), before < frame < after
  require every between in before + 1..after { costs.trusted_cost(ledger, track, between) is none }
  claim if costs.trusted_cost(ledger, track, before) is some(one)
      and costs.trusted_cost(ledger, track, after) is some(other) {
    if costs.estimate(track, frame) returns found {
      found is some(estimate)
        and estimate.basis is :neighbors
        and min(one, other) <= estimate.cost <= max(one, other)
    }
  }

  if costs.trusted_cost(ledger, track, before) is some(one)
      and costs.trusted_cost(ledger, track, after) is some(other) {
    prove costs.plots(ledger, track)
    prove is_plotted(costs.curves, track, Point { frame: before, cost: one })
    prove is_plotted(costs.curves, track, Point { frame: after, cost: other })
    spec curve = costs.curves[track]
    if curve.find(Point { frame: before, cost: one }) is some(i)
        and curve.find(Point { frame: after, cost: other }) is some(j) {
      prove i < j
      prove is_plotted(costs.curves, track, curve[i + 1])
    }
  }
}

// Whether the cost is that of a trusted render of the track's layer, scaled from its frame to this
// one by two trusted renders of an earlier version.
spec fn Costs.is_scaled(self, ledger: Ledger, track: Track, frame: Int, cost: Duration) -> Bool {
  any source: Track, earlier: Track, near: Int {
    source.is_same_layer(track)
      and earlier.precedes(source)
      and @trusted_cost(ledger, source, near) is some(own)
      and @trusted_cost(ledger, earlier, frame) is some(times)
      and @trusted_cost(ledger, earlier, near) is some(per)
      and min(times, per) > 0s
      and cost == scale(own, times, per)
  }
}

proof fn scaling_is_trusted(
  costs: Costs,
  ledger: Ledger,
  track: Track,
  source: Track,
  point: Point,
  frame: Int,
) {
  require costs.is_drawn_from(ledger),
    source.is_same_layer(track),
    is_plotted(costs.curves, source, point)
  claim if costs.histories.get((source.shot, source.layer)) is some(history)
      and scaled_cost(point, frame, source.version, history) is some(cost) {
    costs.is_scaled(ledger, track, frame, cost)
  }

  if costs.histories.get((source.shot, source.layer)) is some(history)
      and scaled_cost(point, frame, source.version, history) is some(cost) {
    prove every version: Int {
      if version < source.version and is_scaled_by(version, point, frame, history, cost) {
        costs.is_scaled(ledger, track, frame, cost)
      }
    } by {
      spec earlier = Track { ..source, version }
      prove costs.plots(ledger, earlier) and costs.plots(ledger, source)
      prove costs.trusted_cost(ledger, source, point.frame) == point.cost
      prove costs.trusted_cost(ledger, earlier, frame) == cost_in(history, frame, earlier.version)
      prove costs.trusted_cost(ledger, earlier, point.frame)
        == cost_in(history, point.frame, earlier.version)
    }
  }
}

// Whatever an estimate rests on, a suspect has no part in it.
pub proof fn estimate_is_from_trusted_costs(
  costs: Costs,
  ledger: Ledger,
  track: Track,
  frame: Int,
) {
  require costs.is_drawn_from(ledger)
  claim if costs.estimate(track, frame) is some(estimate)
      and not costs.is_scaled(ledger, track, frame, estimate.cost) {
    (any source: Track, low: Int {
      costs.trusted_cost(ledger, source, low) is some(cost) and cost <= estimate.cost
    })
      and any source: Track, high: Int {
        costs.trusted_cost(ledger, source, high) is some(cost) and cost >= estimate.cost
      }
  }

  prove every source, curve in costs.curves, point in curve {
    if source.is_same_layer(track)
        and costs.histories.get((source.shot, source.layer)) is some(history)
        and scaled_cost(point, frame, source.version, history) is some(cost) {
      costs.is_scaled(ledger, track, frame, cost)
    }
  } by {
    scaling_is_trusted(costs, ledger, track, source, point, frame)
  }

  prove every source, curve in costs.curves {
    every point in curve {
      costs.trusted_cost(ledger, source, point.frame) == point.cost
    }
  }
}

spec fn is_in_order(curve: [Point]) -> Bool {
  every i in 0..curve.size, j in 0..i { curve[j].frame < curve[i].frame }
}
