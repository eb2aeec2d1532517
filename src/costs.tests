import sim
import ./entry { Done, Entry }
import ./helpers/chase { chase_frame, chase_row, chase_screen }
import ./helpers/nights { costs_after }
import ./helpers/samples { beauty, done_of, minute, plan_of }

fn Costs.minutes(self, frames: [Int]) -> List<Int> {
  frames.filter_map(frame => @estimate(beauty, frame).map(estimate => estimate.cost / 1m))
}

test "a gap is filled by a line between its neighbors, in whatever order they finished" {
  costs = costs_after([done_of("chase", 5, took: 18m), done_of("chase", 1, took: 10m)])
  expect costs.minutes([1, 2, 3, 4, 5]) == [10, 12, 14, 16, 18]
}

test "one odd frame at the edge doesn't set the cost of all the rest" {
  times = [1m, 7m, 8m, 9m, 10m, 90m]
  costs = costs_after(List.filled_by(6, i => done_of("chase", 10 + i, took: times[i])))
  expect costs.minutes([1, 100]) == [7, 10]
}

test "past two frames, the estimate is the dearer" {
  costs = costs_after([done_of("chase", 2, took: 12m), done_of("chase", 3, took: 8m)])
  expect costs.minutes([1, 4]) == [12, 12]
}

test "a neighbor from a slow machine is corrected" {
  var finished = List<Done>()
  for shot in ["chase", "calm"] {
    for frame in [1, 3] { finished.push(done_of(shot, frame)) }
    for frame in [2, 4, 6] { finished.push(done_of(shot, frame, "slug", 30m)) }
  }

  expect costs_after(finished).minutes([5, 7]) == [10, 10]
}

test "a slow stretch on one machine stays in the estimate" {
  var finished = List<Done>()
  for frame in 1..=4 {
    finished.push(done_of("chase", frame, if frame % 2 == 0 { "ada" } else { "bea" }))
  }

  for frame in 5..=9 { finished.push(done_of("chase", frame, "cy", 40m)) }
  expect costs_after(finished).minutes([10]) == [40]
}

test "a suspect frame is no neighbor" {
  costs =
    costs_after([done_of("chase", 1), done_of("chase", 2, "dud", 4s, 900), done_of("chase", 4)])
  expect costs.suspicion(beauty, 2) == :far_below(10m, 5_000_000)
  expect costs.minutes([2, 3]) == [10, 10]
}

test "with no neighbors, the estimate comes from the nearest thing that's known" {
  costs = costs_after([
    done_of("chase", 1, took: 20m),
    done_of("chase", 1, took: 30m, version: 2),
    done_of("calm", 1, took: 2m, layer: "fx"),
  ])
  expect costs.estimate(Track { ..beauty, version: 3 }, 1)
    == Estimate { cost: 30m, basis: :other_version }
  expect costs.estimate(Track { ..beauty, layer: "fx" }, 1)
    == Estimate { cost: 2m, basis: :other_shots }
  expect costs.estimate(Track { ..beauty, layer: "fur" }, 1)
    == Estimate { cost: 20m, basis: :other_shots }
  expect costs_after([]).estimate(beauty, 1) is none
}

test "one quick frame doesn't outweigh the last version's other frames" {
  (first_before, took, due, verdict) =
    each((1, 1m, 18h, "late"), (1, 30s, 9h, "late"), (2, 1m, 18m, "on_time"))
  var log: List<Entry> = [:shot(plan_of("chase", 19))]
  for frame in first_before..=19 {
    time: Duration = if frame == 1 { 1m } else { 1h }
    log.push(:done(done_of("chase", frame, took: time, at: minute(-1440))))
  }

  log.push(:shot(plan_of("chase", 19, version: 2)))
  log.push(:done(done_of("chase", 1, took: took, version: 2, at: minute(5))))
  shot = chase_screen(log).app.forecast.shots[0]
  expect shot.ready_at == minute(5) + due and shot.verdict.name == verdict
}

test "a frame that scales to longer than any time can be shown, and is late" {
  year = 24h * 365
  screen = chase_screen([
    :shot(plan_of("chase", 3, version: 2)),
    :done(done_of("chase", 1, took: each(1us, 1s))),
    :done(done_of("chase", 3, took: year)),
    :done(done_of("chase", 1, took: year, version: 2)),
  ])
  expect chase_row(screen).ends_with("LATE") and chase_frame(screen, 3).contains("days")
}

const drawn_frames = 7

// Some frames of some versions, in any order. A few are empty or took no time.
fn draw_versions() -> List<Done> {
  List.filled_by(Sim.below(60), _ => {
    done_of(
      sim.one_of(["chase", "chase", "chase", "calm"]),
      1 + Sim.below(drawn_frames),
      sim.one_of(["ada", "bea"]),
      sim.one_of([10m, 1m, 7s, 0s, 1h]),
      if Sim.below(6) == 5 { 0 } else { 5_000_000 },
      Sim.below(4),
      sim.one_of(["beauty", "beauty", "beauty", "fx"]),
    )
  })
}

// The cost of each frame from 0 in a version of the chase, unless it's missing or suspect.
fn sound_costs(ledger: Ledger, costs: Costs, version: Int) -> List<Duration?> {
  track = Track { ..beauty, version }
  List.filled_by(drawn_frames + 2, frame => {
    render = try ledger.render(track, frame)
    if costs.suspicion(track, frame) is none { costs.speeds.cost(render) } else { none }
  })
}

// What a frame beyond the finished ones costs in the last of these versions. It's none for a frame
// that isn't beyond them.
fn slow_estimate(versions: [List<Duration?>], missing: Int) -> Duration? {
  own = versions[versions.size - 1]
  finished = List.filled_by(own.size, frame => frame).filter(frame => own[frame] is not none)
  if (try finished.first()) <= missing <= (try finished.last()) { return none }

  var scaled = List<Duration>()
  for near in finished.sorted_by(frame => (frame - missing).abs()).first_items(3) {
    var cost = try own[near]
    for earlier in reverse versions[..versions.size - 1] {
      if earlier[missing] is some(wanted)
          and earlier[near] is some(known)
          and min(wanted, known) > 0s {
        cost = 1us * Int(i128(cost.micros()) * wanted.micros() / known.micros())
        break
      }
    }

    scaled.push(cost)
  }

  scaled.sort()
  if scaled.size == 3 { scaled[1] } else { scaled.last() }
}

test "an estimate beyond the finished frames is as a slow reading of the versions says" (
  _seed: u64,
) {
  var ledger = Ledger.new()
  for done in draw_versions() { ledger.record(done) }
  costs = Costs.of(ledger)
  versions = List.filled_by(5, version => sound_costs(ledger, costs, version))
  newest = versions.find_last_where(frames => frames.any(cost => cost is not none)) else return
  for version, frames in versions {
    // A version with nothing to go by has the estimates of the newest that has something.
    source = if frames.any(cost => cost is not none) { version } else { newest }
    for frame in 0..frames.size {
      expected = slow_estimate(versions[..source + 1], frame) else continue
      expect costs.estimate(Track { ..beauty, version }, frame)?.cost == expected
    }
  }
}
