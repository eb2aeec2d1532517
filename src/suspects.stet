// Finds renders that are tiny and fast, or nearly blank, as when a texture is missing.
//
// The rules differ only in what they hold a render against, and each has a part of its own.
part suspects/lineup, suspects/witnesses, suspects/dips, suspects/retries, suspects/versions
part suspects/rounds, proofs/suspects

import ./ledger { Ledger, Render, Track }
import ./speeds { Series, Speeds }
import ./spoiled {
  falls_below_overwritten, falls_between, falls_far_below, falls_far_below_both, falls_in_a_dip,
  falls_since_earlier, is_newest_trusted, is_passed_over, looks_spoiled,
}

// A render is suspect if what's usual is this many times larger, and this many times slower.
const tiny_factor = 5
const fast_factor = 4

// Or if it's this many times larger, since a cheap layer takes little longer than a spoiled one.
const blank_factor = 100

pub type Suspicion = empty | far_below(usual_time: Duration, usual_bytes: Size)

// What a render is held against. `cost` is on a typical machine.
type Usual { cost: Duration, bytes: Size }

fn Usual.of(render: Render, speeds: Speeds) -> Usual {
  Usual { cost: speeds.cost(render), bytes: render.bytes }
}

// A track's suspect renders, by frame.
pub type Suspects = Map<Int, Suspicion>

pub spec fn is_among(suspects: Map<Track, Suspects>, track: Track, frame: Int) -> Bool {
  suspects.get(track) is some(found) and found.has(frame)
}

// A suspect from an earlier round stays one, even if no rule fits it by these speeds.
fn Lineup.find_suspects(self, edit suspects: Suspects, precedents: Precedents, speeds: Speeds) {
  claim @flags_dips(suspects, speeds) and @flags_retries(suspects, speeds)
  claim @flags_precedents(precedents, suspects, speeds)
  claim every render in @renders {
    if render.bytes == 0 { suspects.has(render.frame) }
  }

  claim keeps(old suspects, suspects)

  for index, render in @renders {
    invariant every done in 0..index {
      if @must_suspect(done, precedents, speeds) { suspects.has(@renders[done].frame) }
    }

    if @suspicion(index, precedents, speeds) is some(found) { suspects[render.frame] = found }
  }
}

// Where several rules fit, the first one here says what's usual.
fn Lineup.suspicion(self, index: Int, precedents: Precedents, speeds: Speeds) -> Suspicion? {
  claim if @must_suspect(index, precedents, speeds) { result is not none }

  @by_witnesses(index, speeds)
    else @by_dips(index, speeds)
    else @by_sound_version(index, precedents, speeds)
    else @by_retries(index, speeds)
    else @by_overwritten(index, precedents, speeds)
}

// Goes by the largest that the render is far below, and of two that are as large, by the first.
fn compare_with_largest(render: Render, usuals: [Usual], speeds: Speeds) -> Suspicion? {
  claim (result is not none) == any usual in usuals { falls_below_usual(render, usual, speeds) }

  for usual in usuals.sorted_by(it => -it.bytes) {
    if compare(render, usual, speeds) is some(found) { return found }
  }

  none
}

fn compare(render: Render, usual: Usual, speeds: Speeds) -> Suspicion? {
  if not is_tiny_beside(render.bytes, usual.bytes) { return none }
  is_fast = speeds.cost(render) * fast_factor < usual.cost
  is_nearly_blank = render.bytes * blank_factor < usual.bytes
  if not is_fast and not is_nearly_blank { return none }
  :far_below(speeds.rating(render.machine).time_for(usual.cost), usual.bytes)
}

fn is_tiny_beside(bytes: Size, usual: Size) -> Bool { bytes * tiny_factor < usual }
