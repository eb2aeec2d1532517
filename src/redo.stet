// The renders that the operator should send to the farm again.
part proofs/redo

import json
import ./entry { Plan }
import ./facts { Facts, is_being_tried, standing_shown }
import ./farm { Farm }
import ./forecast { Forecast, ShotForecast }
import ./jobs { Jobs }
import ./ledger { Track, track_of }
import ./outlook { Outlook }
import ./queue { Policy }

// The frames of one layer of a shot, from the lowest.
pub data Batch { track: Track, frames: List<Int> }

// The shots are in the forecast's order, and the layers in their plan's.
pub fn find(forecast: Forecast) -> List<Batch> {
  claim every track: Track, frame: Int {
    is_listed(result, track, frame)
      == (not is_being_tried(forecast.jobs.by_machine, track, frame)
        and any shot in forecast.shots { shows_bad(shot, shot.plan.layers.size, track, frame) })
  }

  claim every batch in result { ascends(batch.frames) }
  claim if forecast.shots.all_distinct(shot => shot.plan.shot) {
    result.all_distinct(batch => batch.track)
  }

  var batches = List<Batch>()
  for at, shot in forecast.shots {
    invariant every batch in batches {
      ascends(batch.frames)
        and any done in forecast.shots[..at] { done.plan.shot == batch.track.shot }
    }

    batches.append(find_in_shot(shot, forecast.jobs))
  }

  batches
}

fn find_in_shot(shot: ShotForecast, jobs: Jobs) -> List<Batch> {
  claim every track: Track, frame: Int {
    is_listed(result, track, frame)
      == (not is_being_tried(jobs.by_machine, track, frame)
        and shows_bad(shot, shot.plan.layers.size, track, frame))
  }

  claim every batch in result { ascends(batch.frames) and batch.track.shot == shot.plan.shot }
  claim result.all_distinct(batch => batch.track)

  var batches = List<Batch>()
  for index, layer in shot.plan.layers {
    invariant every batch in batches {
      ascends(batch.frames)
        and any done in 0..index { batch.track == track_of(shot.plan, shot.plan.layers[done]) }
    }

    track = track_of(shot.plan, layer)
    frames = bad_frames(shot.plan.first, shot.layers[index], jobs.frames_under_way(track))
    if not frames.is_empty() { batches.push(Batch { track, frames }) }
  }

  batches
}

// A render that's suspect or keeps failing has that state however its retry is going.
fn bad_frames(first: Int, outlooks: [Outlook], under_way: Set<Int>) -> List<Int> {
  claim every frame: Int {
    result.has(frame) == (is_shown_bad(outlooks, frame - first) and not under_way.has(frame))
  }

  claim ascends(result)

  var frames = List<Int>()
  for at, outlook in outlooks {
    if outlook.state is :suspect | :hung and not under_way.has(first + at) {
      frames.push(first + at)
    }
  }

  frames
}

// A line for each batch, as in "chase_010 v2 fx 1004-1007,1012".
pub fn lines(batches: [Batch]) -> Text {
  var text = ""
  for batch in batches {
    track = batch.track
    frames = ranges(batch.frames).map(range => range.text()).join(",")
    text.add("{quoted_if_needed(track.shot)} v{track.version} {quoted_if_needed(track.layer)} ")
    text.add("{frames}\n")
  }

  text
}

fn quoted_if_needed(name: Str) -> Text {
  needs_quotes = name.has_controls() or name.char_list().any(c => c.is_space() or c == '"')
  if needs_quotes { json.quote(name) } else { name }
}

type Range { first: Int, last: Int }

fn Range.text(self) -> Text {
  if @first == @last { "{@first}" } else { "{@first}-{@last}" }
}

fn ranges(frames: [Int]) -> List<Range> {
  claim every frame: Int { frames.has(frame) == is_covered(result, frame) }

  // No two ranges overlap, or even touch.
  claim if ascends(frames) {
    every i in 1..result.size { result[i - 1].last + 1 < result[i].first }
  }

  var found = List<Range>()
  for at, frame in frames {
    invariant every range in found { range.first <= range.last }
    invariant if at == 0 { found.is_empty() } else { found.last()?.last == frames[at - 1] }

    if edit found.last() is some(range) and range.last + 1 == frame {
      range.last = frame
    } else {
      found.push(Range { first: frame, last: frame })
    }
  }

  found
}
