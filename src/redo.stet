// The renders that the operator should send to the farm again.
import json
import ./farm { track_of_attempt }
import ./forecast { Forecast }
import ./jobs { Job }
import ./ledger { Track, track_of }
import ./outlook { Outlook }

// The frames of one layer of a shot, from the lowest.
pub data Batch { track: Track, frames: List<Int> }

// The shots are in the forecast's order, and the layers in their plan's.
pub fn find(forecast: Forecast) -> List<Batch> {
  under_way = renders_under_way(forecast.jobs)
  var batches = List<Batch>()
  for shot in forecast.shots {
    for index, layer in shot.plan.layers {
      track = track_of(shot.plan, layer)
      frames = bad_frames(track, shot.plan.first, shot.layers[index], under_way)
      if not frames.is_empty() { batches.push(Batch { track, frames }) }
    }
  }

  batches
}

// Those with a try that doesn't look hung.
fn renders_under_way(jobs: Map<Text, Job>) -> Map<Track, Set<Int>> {
  var under_way = Map<Track, Set<Int>>()
  for _, job in jobs {
    if job.is_hung { continue }
    under_way.get_or_insert(track_of_attempt(job.attempt), Set()).add(job.attempt.frame)
  }

  under_way
}

// A render that's suspect or keeps failing has that state however its retry is going.
fn bad_frames(
  track: Track,
  first: Int,
  outlooks: [Outlook],
  under_way: Map<Track, Set<Int>>,
) -> List<Int> {
  retried = under_way.get(track)
  var frames = List<Int>()
  for at, outlook in outlooks {
    if outlook.state is :suspect | :hung and retried?.has(first + at) != true {
      frames.push(first + at)
    }
  }

  frames
}

// A line for each batch, as in "chase_010 v2 fx 1004-1007,1012".
pub fn lines(batches: [Batch]) -> Text {
  var text = ""
  for batch in batches {
    track = batch.track
    frames = ranges(batch.frames).map(range => range.text()).join(",")
    text.add("{quoted_if_needed(track.shot)} v{track.version} {quoted_if_needed(track.layer)} ")
    text.add("{frames}\n")
  }

  text
}

fn quoted_if_needed(name: Str) -> Text {
  needs_quotes = name.has_controls() or name.char_list().any(c => c.is_space() or c == '"')
  if needs_quotes { json.quote(name) } else { name }
}

type Range { first: Int, last: Int }

fn Range.text(self) -> Text {
  if @first == @last { "{@first}" } else { "{@first}-{@last}" }
}

fn ranges(frames: [Int]) -> List<Range> {
  var found = List<Range>()
  for frame in frames {
    if edit found.last() is some(range) and range.last + 1 == frame {
      range.last = frame
    } else {
      found.push(Range { first: frame, last: frame })
    }
  }

  found
}
