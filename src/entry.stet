// One line of the farm's log, which is a JSON object whose "event" says what happened.
import json { Json }
import time

// Every layer of every frame is forecast, so a slip in a frame range mustn't be able to use up the
// memory. This is over an hour of film, in ten layers.
const max_renders_in_shot = 1_000_000

const year = 24h * 365

pub type Name = Text where not it.is_empty(), "can't be empty"
pub type Version = Int where it >= 0
pub type FrameNumber = Int where -1_000_000_000 <= it <= 1_000_000_000
pub type RenderTime = time.Seconds where 0s <= it <= year, "must be from 0 to a year"

// What a version of a shot consists of. The farm takes a higher priority first.
pub data Plan {
  at: Moment,
  shot: Name,
  version: Version,
  first: FrameNumber,
  last: FrameNumber,
  layers: List<Name>,
  priority: i32 = 0,
}
  where first <= last, "the first frame is after the last",
    not layers.is_empty(), "a shot needs a layer",
    not has_repeats(layers), "a layer is listed twice",
    layers.size <= max_renders_in_shot / (last - first + 1), "it has over a million renders"

// One machine's try at one layer of one frame.
pub data Attempt {
  at: Moment,
  shot: Name,
  version: Version,
  frame: FrameNumber,
  layer: Name,
  machine: Name,
}

// An attempt that succeeded, with how long it took and the size of what it wrote.
pub data Done {
  at: Moment,
  shot: Name,
  version: Version,
  frame: FrameNumber,
  layer: Name,
  machine: Name,
  seconds: RenderTime,
  bytes: Size,
}

pub type Entry = shot(Plan) | start(Attempt) | done(Done) | failed(Attempt)

pub Entry is Json { tag = :member("event") }

fn has_repeats(names: [Name]) -> Bool { Set.of(names).size < names.size }

pub fn parse(line: [u8]) -> Entry { json.decode<Entry>(line) }

pub fn Entry.time(self) -> Moment {
  match self {
    :shot(plan) => plan.at
    :start(attempt) | :failed(attempt) => attempt.at
    :done(done) => done.at
  }
}

pub fn Plan.frame_count(self) -> Size { @last - @first + 1 }
