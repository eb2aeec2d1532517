import sim
import ./entry { Entry, Plan }
import ./helpers/nights { farm_after, forecast_after }
import ./helpers/samples {
  attempt_of, done_in_turn, done_of, minute, plan_of, spoiled_shot, stuck_shot,
}
import ./ledger { track_of_attempt }
import ./queue { Policy }

fn batches_after(entries: [Entry]) -> List<Batch> {
  find(forecast_after(entries, review: minute(600)))
}

fn batch(shot: Str, layer: Str, frames: [Int]) -> Batch {
  Batch { track: Track { shot, version: 1, layer }, frames }
}

test "suspect renders are listed, by the layers' order in the shot line" {
  expect batches_after(spoiled_shot())
    == [batch("a", "fx", [10, 11, 12, 13, 20]), batch("a", "beauty", [5])]
}

test "a suspect render is left out while it's retried, unless that looks hung" {
  retry = attempt_of("a", 11, "node0", layer: "fx", at: minute(-1))
  rest = [batch("a", "fx", [10, 12, 13, 20]), batch("a", "beauty", [5])]
  expect batches_after(spoiled_shot() + [:start(retry)]) == rest

  mended = done_of("a", 11, "node0", 10m, 40_000_000, layer: "fx")
  expect batches_after(spoiled_shot() + [:start(retry), :done(mended)]) == rest

  hung = attempt_of("a", 11, "node1", layer: "fx", at: minute(-120))
  expect batches_after(spoiled_shot() + [:start(hung)]) == batches_after(spoiled_shot())
  expect batches_after(spoiled_shot() + [:start(hung), :start(retry)]) == rest
}

test "a missing render is listed if it looks hung or has failed three times, until it's retried" {
  expect batches_after(stuck_shot()) == [batch("b", "beauty", [2, 3])]
  retries: List<Entry> = [:start(attempt_of("b", 2, "node0")), :start(attempt_of("b", 3, "node1"))]
  expect batches_after(stuck_shot() + retries) == []
}

test "shots are in the queue's order" {
  expect batches_after(spoiled_shot() + stuck_shot()).map(found => found.track.shot)
    == ["b", "a", "a"]
}

test "only a shot's current version, frames and layers count" {
  both = spoiled_shot() + stuck_shot() + [:shot(plan_of("b", 6, version: 2))]
  cut = Plan { ..plan_of("a", 11, layers: ["fx", "beauty"]), first: 6 }
  expect batches_after(both + [:shot(cut)]) == [batch("a", "fx", [10, 11])]
  expect batches_after(both + [:shot(plan_of("a", 24))]) == [batch("a", "beauty", [5])]
}

fn draw_entry() -> Entry {
  (shot, machine, frame) = ("shot{Sim.below(2)}", "node{Sim.below(8)}", Sim.below(4))
  (version, layer) = (1 + Sim.below(12) / 11, ["fx", "beauty"][Sim.below(2)])
  at = minute(-Sim.below(4) * 25)
  match Sim.below(10) {
    0 => :shot(Plan {
      ..plan_of(shot, 1 + Sim.below(4), version, [layer]),
      at,
      first: Sim.below(2),
      layers: if Sim.below(2) == 0 { [layer] } else { ["fx", "beauty"] },
      priority: i32(Sim.below(2)),
    })
    1 => :done(done_of(shot, frame, machine, 10m, 40_000_000, version, layer, at))
    2 => :done(done_of(shot, frame, machine, 4s, Sim.below(2), version, layer, at))
    3 | 4 | 5 => :start(attempt_of(shot, frame, machine, version, layer, at))
    else => :failed(attempt_of(shot, frame, machine, version, layer, at))
  }
}

// A slow reading of the rule. It takes from the forecast only what's suspect and what looks hung.
fn needs_redo(log: [Entry], forecast: Forecast, track: Track, frame: Int) -> Bool {
  tries = forecast.jobs.by_machine.values().filter(job => {
    track_of_attempt(job.attempt) == track and job.attempt.frame == frame
  })

  if tries.any(job => not job.is_hung) { return false }
  is_finished = log.any(entry => {
    entry is :done(done)
      and Track { shot: done.shot, version: done.version, layer: done.layer } == track
      and done.frame == frame
  })

  if is_finished { return forecast.costs.suspicion(track, frame) is not none }
  failures = log.filter_map(entry => if entry is :failed(attempt) { attempt } else { none })
  not tries.is_empty()
    or Set.of(failures).count(it => track_of_attempt(it) == track and it.frame == frame) >= 3
}

test "the list agrees with a slow reading, on drawn nights" (_seed: u64) {
  log = List.filled_by(Sim.below(120), _ => draw_entry())
  night = farm_after(log)
  forecast = Forecast.of(night, minute(0), minute(Sim.below(60)), each(Policy.all))
  var expected = List<Batch>()
  for plan in night.ledger.plans.values().sorted_by(plan => (-Int(plan.priority), plan.at)) {
    for layer in plan.layers {
      track = Track { shot: plan.shot, version: plan.version, layer }
      frames = List
        .filled_by(plan.frame_count(), at => plan.first + at)
        .filter(frame => needs_redo(log, forecast, track, frame))
      if not frames.is_empty() { expected.push(Batch { track, frames }) }
    }
  }

  expect find(forecast) == expected
}

test "each batch is a line, on which two or more frames in a row make a range" {
  expect lines(batches_after(spoiled_shot() + stuck_shot()))
    == "b v1 beauty 2-3\na v1 fx 10-13,20\na v1 beauty 5\n"
  expect lines([batch("a", "fx", [10, 12, 13, 20])]) == "a v1 fx 10,12-13,20\n"
  expect lines([Batch { track: Track { shot: "c", version: 1200, layer: "fx" }, frames: [1004] }])
    == "c v1200 fx 1004\n"
  expect lines([]) == ""
}

test "frames can be negative" {
  var entries: List<Entry> = [:shot(Plan { ..plan_of("big chase", 3), first: -3 })]
  for frame in -3..=3 {
    bytes = if frame is -2 | -1 | 2 { 0 } else { 40_000_000 }
    entries.push(done_in_turn("big chase", frame, "beauty", 10m, bytes))
  }

  expect lines(batches_after(entries)) == "\"big chase\" v1 beauty -2--1,2\n"
  expect lines([batch("a", "fx", [-1, 0, 1])]) == "a v1 fx -1-1\n"
}

test "a name with a space, a double quote or a control character is a JSON string" {
  (name, written) = each(
    ("key light", `"key light"`),
    (`6"`, `"6\""`),
    ("a\nb\\", `"a\nb\\"`),
    ("\x1b[0m", `"\u001b[0m"`),
    ("a\x7f", "\"a\x7f\""),
    ("a\u{a0}b", "\"a\u{a0}b\""),
    (`café/it's\1,2`, `café/it's\1,2`),
  )
  expect lines([batch(name, name, [1])]) == "{written} v1 {written} 1\n"
}
