// Finds renders that are tiny and fast, or nearly blank, as when a texture is missing.
//
// The rules differ only in what they hold a render against, and each has a part of its own.
part suspects/lineup, suspects/witnesses, suspects/dips, suspects/retries, suspects/versions
part suspects/rounds, proofs/suspects

import ./ledger { Ledger, Render, Track }
import ./speeds { Series, Speeds }
import ./spoiled {
  falls_below_overwritten, falls_between, falls_far_below, falls_far_below_both, falls_in_a_dip,
  falls_since_earlier, is_newest_trusted, is_passed_over, looks_spoiled,
}

// A render is suspect if what's usual is this many times larger, and this many times slower.
const tiny_factor = 5
const fast_factor = 4

// Or if it's this many times larger, since a cheap layer takes little longer than a spoiled one.
const blank_factor = 100

pub type Suspicion = empty | far_below(usual_time: Duration, usual_bytes: Size)

// What a render is held against. `cost` is on a typical machine.
type Usual { cost: Duration, bytes: Size }

fn Usual.of(render: Render, speeds: Speeds) -> Usual {
  Usual { cost: speeds.cost(render), bytes: render.bytes }
}

// A track's suspect renders, by frame.
pub type Suspects = Map<Int, Suspicion>

pub spec fn is_among(suspects: Map<Track, Suspects>, track: Track, frame: Int) -> Bool {
  suspects.get(track) is some(found) and found.has(frame)
}

fn find_all_suspects(
  edit suspects: Map<Track, Suspects>,
  lineups: Map<Track, Lineup>,
  histories: [List<Track>],
  speeds: Speeds,
) {
  proved require are_histories(histories, lineups)
  claim every track, _ in lineups { is_judged(track, lineups, suspects, speeds) }
  claim keeps_all(old suspects, suspects)

  for at, history in histories {
    invariant keeps_all(old suspects, suspects)
    invariant every done in histories[..at], track in done {
      is_judged(track, lineups, suspects, speeds)
    }

    spec before = suspects
    find_suspects_in(edit suspects, lineups, history, speeds)
    prove every done in histories[..at], track in done {
      is_judged(track, lineups, suspects, speeds)
    } by {
      if not history.has(track) { stays_judged(track, lineups, before, suspects, speeds) }
    }
  }
}

fn find_suspects_in(
  edit suspects: Map<Track, Suspects>,
  lineups: Map<Track, Lineup>,
  history: [Track],
  speeds: Speeds,
) {
  proved require is_history(history, lineups)
  claim every track in history { is_judged(track, lineups, suspects, speeds) }
  claim every track: Track {
    history.has(track) or identical(suspects.get(track), (old suspects).get(track))
  }

  claim keeps_all(old suspects, suspects)

  var precedents = Precedents()
  for at, track in history {
    invariant every done in history[..at] { is_judged(done, lineups, suspects, speeds) }
    invariant keeps_all(old suspects, suspects)
    invariant at == history.size
      or has_precedents(history[at], precedents, lineups, suspects, speeds)

    lineup = lineups[track]
    spec before = suspects
    spec inherited = precedents
    lineup.find_suspects(edit suspects.get_or_insert(track, Map()), precedents, speeds)
    prove every other: Track {
      other == track or identical(suspects.get(other), before.get(other))
    }

    prove every done in history[..at] { is_judged(done, lineups, suspects, speeds) } by {
      stays_judged(done, lineups, before, suspects, speeds)
    }

    proof keeps_precedents(track, precedents, lineups, before, suspects, speeds)
    proof is_now_judged(track, precedents, lineups, suspects, speeds)

    // Nothing is held against the last version, so handing that on would only waste time.
    if at < history.size - 1 {
      lineup.hand_on(edit precedents, suspects[track], speeds)
      proof next_has_precedents(history, at, inherited, precedents, lineups, suspects, speeds)
    }
  }
}

// Where several rules fit, the last one here says what's usual.
fn Lineup.find_suspects(self, edit suspects: Suspects, precedents: Precedents, speeds: Speeds) {
  claim @flags_dips(suspects, speeds) and @flags_retries(suspects, speeds)
  claim @flags_precedents(precedents, suspects, speeds)
  claim every render in @renders {
    if render.bytes == 0 { suspects.has(render.frame) }
  }

  claim keeps(old suspects, suspects)

  for index, render in @renders {
    if @by_overwritten(index, precedents, speeds) is some(found) { suspects[render.frame] = found }
  }

  for index, render in @renders {
    if @by_retries(index, speeds) is some(found) { suspects[render.frame] = found }
  }

  for index, render in @renders {
    if @by_sound_version(index, precedents, speeds) is some(found) {
      suspects[render.frame] = found
    }
  }

  dips = @dips.sorted_by(dip => dip.after - dip.before)
  for at, dip in dips {
    invariant every done in dips[..at] { @flags_dip(done, suspects, speeds) }

    @find_suspects_in_dip(edit suspects, dip, speeds)
  }

  prove every dip: Dip { dips.has(dip) == is_dip(@renders, dip.before, dip.after) }
  prove @flags_dips(suspects, speeds)
  for index, render in @renders {
    if @suspicion(index, speeds) is some(found) { suspects[render.frame] = found }
  }
}

// Goes by the largest that the render is far below, and of two that are as large, by the first.
fn compare_with_largest(render: Render, usuals: [Usual], speeds: Speeds) -> Suspicion? {
  claim (result is not none) == any usual in usuals { falls_below_usual(render, usual, speeds) }

  for usual in usuals.sorted_by(it => -it.bytes) {
    if compare(render, usual, speeds) is some(found) { return found }
  }

  none
}

fn compare(render: Render, usual: Usual, speeds: Speeds) -> Suspicion? {
  if not is_tiny_beside(render.bytes, usual.bytes) { return none }
  is_fast = speeds.cost(render) * fast_factor < usual.cost
  is_nearly_blank = render.bytes * blank_factor < usual.bytes
  if not is_fast and not is_nearly_blank { return none }
  :far_below(speeds.rating(render.machine).time_for(usual.cost), usual.bytes)
}

fn is_tiny_beside(bytes: Size, usual: Size) -> Bool { bytes * tiny_factor < usual }
