// Short ways for tests to write the entries of a log.
import ../entry { Attempt, Done, Entry, Name, Plan }
import ../ledger { Track }

// The track that the chase's renders are in, unless a test says otherwise.
pub const beauty = Track { shot: "chase", version: 1, layer: "beauty" }

// It's a hundredth of the usual size, so a render's time decides whether it's suspect.
pub const tiny = 50_000

// A time in the night, which starts at 22:00 UTC.
pub fn minute(count: Int) -> Moment { Moment.from_seconds(1_799_445_600) + 1m * count }

pub fn plan_of(shot: Str, frames: Int, version: Int = 1, layers: [Name] = ["beauty"]) -> Plan {
  Plan { at: minute(0), shot, version, first: 1, last: frames, layers }
}

pub fn done_of(
  shot: Str,
  frame: Int,
  machine: Str = "ada",
  took: Duration = 10m,
  bytes: Size = 5_000_000,
  version: Int = 1,
  layer: Str = "beauty",
  at: Moment = minute(0),
) -> Done {
  Done { at, shot, version, frame, layer, machine, seconds: took, bytes }
}

pub fn attempt_of(
  shot: Str,
  frame: Int,
  machine: Str = "ada",
  version: Int = 1,
  layer: Str = "beauty",
  at: Moment = minute(0),
) -> Attempt {
  Attempt { at, shot, version, frame, layer, machine }
}

// Announces a shot whose first frame has just been finished, with `waiting` more to come. Each
// machine that's named has finished that frame, and so is free.
pub fn shot_begun(
  shot: Str,
  waiting: Int,
  priority: i32 = 0,
  took: Duration = 10m,
  machines: [Text] = ["ada", "bea"],
) -> List<Entry> {
  [Entry.shot(Plan { ..plan_of(shot, waiting + 1), priority })]
    + machines.map(machine => Entry.done(done_of(shot, 1, machine, took, 40_000_000)))
}

// A version of two shots. Its odd frames go to `machine`, and its even ones to a typical one.
pub fn version_of(version: Int, machine: Str, took: Duration, bytes: Size) -> List<Done> {
  var finished = List<Done>()
  for shot in ["chase", "calm"] {
    for frame in 1..=6 {
      (name, time) = if frame % 2 == 1 { (machine, took) } else { ("ada", 10m) }
      finished.push(done_of(shot, frame, name, time, bytes, version))
    }
  }

  finished
}

// A frame of a shot that six machines took in turn, and finished three hours before the night.
pub fn done_in_turn(shot: Str, frame: Int, layer: Str, took: Duration, bytes: Size) -> Entry {
  :done(done_of(shot, frame, "node{frame.floor_mod(6)}", took, bytes, 1, layer, minute(-180)))
}

// Shot a is finished, but its fx 10 to 13 are tiny, and fx 20 and beauty 5 are empty.
pub fn spoiled_shot() -> List<Entry> {
  var entries: List<Entry> = [:shot(plan_of("a", 24, layers: ["fx", "beauty"]))]
  for frame in 1..=24 {
    for layer in ["fx", "beauty"] {
      entries.push(match (layer, frame) {
        ("fx", 10..=13) => done_in_turn("a", frame, layer, 4s, 2000)
        ("fx", 20) | ("beauty", 5) => done_in_turn("a", frame, layer, 10m, 0)
        else => done_in_turn("a", frame, layer, 10m, 40_000_000)
      })
    }
  }

  entries
}

// Shot b has priority 1. Its frames 1 and 6 are finished, 2 has been on a machine for an hour, 3
// has failed three times, 4 has failed twice, and 5 is waiting.
pub fn stuck_shot() -> List<Entry> {
  var entries: List<Entry> = [
    :shot(Plan { ..plan_of("b", 6), priority: 1 }),
    done_in_turn("b", 1, "beauty", 10m, 40_000_000),
    done_in_turn("b", 6, "beauty", 10m, 40_000_000),
    :start(attempt_of("b", 2, "node2", at: minute(-60))),
  ]
  for (frame, machine) in [(3, 3), (3, 4), (3, 5), (4, 4), (4, 5)] {
    entries.push(:failed(attempt_of("b", frame, "node{machine}", at: minute(-30))))
  }

  entries
}
