// Short ways for tests to write the entries of a log.
import ./entry { Attempt, Done, Entry, Name, Plan }

// A time in the night, which starts at 22:00 UTC.
pub fn minute(count: Int) -> Moment { Moment.from_seconds(1_799_445_600) + 1m * count }

pub fn plan_of(shot: Str, frames: Int, version: Int = 1, layers: [Name] = ["beauty"]) -> Plan {
  Plan { at: minute(0), shot, version, first: 1, last: frames, layers }
}

pub fn done_of(
  shot: Str,
  frame: Int,
  machine: Str = "ada",
  took: Duration = 10m,
  bytes: Size = 5_000_000,
  version: Int = 1,
  layer: Str = "beauty",
  at: Moment = minute(0),
) -> Done {
  Done { at, shot, version, frame, layer, machine, seconds: took, bytes }
}

pub fn attempt_of(
  shot: Str,
  frame: Int,
  machine: Str = "ada",
  version: Int = 1,
  layer: Str = "beauty",
  at: Moment = minute(0),
) -> Attempt {
  Attempt { at, shot, version, frame, layer, machine }
}

// Announces a shot whose first frame has just been finished, with `waiting` more to come. Each
// machine that's named has finished that frame, and so is free.
pub fn shot_begun(
  shot: Str,
  waiting: Int,
  priority: i32 = 0,
  took: Duration = 10m,
  machines: [Text] = ["ada", "bea"],
) -> List<Entry> {
  [Entry.shot(Plan { ..plan_of(shot, waiting + 1), priority })]
    + machines.map(machine => Entry.done(done_of(shot, 1, machine, took, 40_000_000)))
}
