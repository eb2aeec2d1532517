// Finds renders that are tiny and fast, or nearly blank, as when a texture is missing.
//
// A broken machine fails quickly, so it takes many frames in a row, and those would vouch for each
// other. So a render's witnesses are the nearest renders of other machines, one from each.
//
// A missing file spoils frames on every machine, witnesses included. So a run of tiny renders is
// also held against the two on either side of it, and each render against its frame in an earlier
// version, against those that it replaced, and against those that an earlier suspect replaced.
part proofs/suspects

import ./ledger { Ledger, Render, Track }
import ./speeds { Series, Speeds }
import ./spoiled {
  falls_below_overwritten, falls_between, falls_far_below, falls_far_below_both, falls_in_a_dip,
  falls_since_earlier, is_newest_trusted, is_passed_over, looks_spoiled,
}

const witnesses_on_each_side = 3

// A render is suspect if what's usual is this many times larger, and this many times slower.
const tiny_factor = 5
const fast_factor = 4

// Or if it's this many times larger, since a cheap layer takes little longer than a spoiled one.
const blank_factor = 100

pub type Suspicion = empty | far_below(usual_time: Duration, usual_bytes: Size)

// What a render is held against. `cost` is on a typical machine.
type Usual { cost: Duration, bytes: Size }

// The positions of two renders, where all those between are tiny beside both. Dips can nest.
type Dip { before: Int, after: Int }

// The renders of one track in the order of their frames, each with its witnesses' positions.
pub type Lineup {
  pub readonly renders: List<Render>,
  witnesses: List<List<Int>>,
  // A render from another track, which each of these is held against as well.
  outside_witness: Render? = none,
  dips: List<Dip>,
  // The renders that these have taken the place of, from the smallest.
  replaced: List<Render>,
}
  claim is_in_frame_order(@renders)
  claim every dip: Dip { @dips.has(dip) == is_dip(@renders, dip.before, dip.after) }

// Whether it has each of these renders, and no other.
pub spec fn Lineup.has_just(self, renders: Map<Int, Render>) -> Bool {
  (every render in @renders { renders.get(render.frame) == render })
    and every _, render in renders { @renders.has(render) }
}

// Whether each of the ledger's tracks has a lineup of just its renders, which has all that they
// replaced too, and nothing else has one.
pub spec fn lines_up(lineups: Map<Track, Lineup>, ledger: Ledger) -> Bool {
  (every track, _ in lineups { ledger.tracks.has(track) })
    and every track, renders in ledger.tracks {
      lineups.get(track) is some(lineup) and lineup.has_just(renders) and every earlier: Render {
        if ledger.has_replaced(track, earlier) { lineup.replaced.has(earlier) }
      }
    }
}

// A track's suspect renders, by frame.
pub type Suspects = Map<Int, Suspicion>

pub data Findings { speeds: Speeds, suspects: Map<Track, Suspects> }

// The positions in each track that machines aren't rated on, besides those that the witnesses find
// tiny.
type Withheld = Map<Track, Set<Int>>

// By frame, the renders that suspects have replaced since the last version where it wasn't suspect.
type Overwritten = Map<Int, List<Render>>

pub fn line_up(ledger: Ledger) -> Map<Track, Lineup> {
  claim lines_up(result, ledger)

  var lineups = Map<Track, Lineup>()
  for track, renders in ledger.tracks {
    lineups[track] = Lineup.of(renders, ledger.replaced_in(track))
  }

  find_outside_witnesses(edit lineups)
  lineups
}

// A broken machine can take a whole track, and leave no witness in it. So if it has written tiny
// files elsewhere, such a track is also held against a usual render of the same layer.
fn find_outside_witnesses(edit lineups: Map<Track, Lineup>) {
  claim every track: Track {
    lineups.get(track)?.renders == (old lineups).get(track)?.renders
      and lineups.get(track)?.replaced == (old lineups).get(track)?.replaced
  }

  var doubted = Set<Text>(), examples = Map<Text, List<Render>>()
  for track, lineup in lineups {
    var example: Render? = none
    for index, render in lineup.renders {
      if lineup.is_tiny(index) {
        doubted.add(render.machine)
      } else if example is none {
        example = render
      }
    }

    for earlier in lineup.replaced {
      if lineup.would_be_tiny(lineup.position_of(earlier.frame), earlier.bytes) {
        doubted.add(earlier.machine)
      }
    }

    if lineup.sole_machine() is none and example is some(render) {
      examples.get_or_insert(track.layer, []).push(render)
    }
  }

  for track, edit lineup in lineups {
    machine = lineup.sole_machine() else continue
    if not doubted.has(machine) { continue }
    renders = examples.get(track.layer) else continue
    lineup.outside_witness = renders.sorted_by(render => render.bytes)[(renders.size - 1) / 2]
  }
}

fn Lineup.position_of(self, frame: Int) -> Size {
  @renders.partition_point(render => render.frame < frame)
}

fn Lineup.sole_machine(self) -> Text? {
  first = try @renders.first()
  if @renders.all(render => render.machine == first.machine) { first.machine } else { none }
}

fn Lineup.of(renders: Map<Int, Render>, take replaced: List<Render>) -> Lineup {
  proved require every frame, render in renders { render.frame == frame }
  claim result.has_just(renders)
  claim every earlier in old replaced { result.replaced.has(earlier) }

  Lineup.new(renders.values().sorted_by(render => render.frame), replaced)
}

fn Lineup.new(take renders: List<Render>, take replaced: List<Render> = []) -> Lineup {
  proved require is_in_frame_order(renders)
  claim result.renders == old renders
  claim every earlier in old replaced { result.replaced.has(earlier) }

  var witnesses = List.filled(renders.size, List<Int>())
  var earlier = List<Int>(), later = List<Int>()
  for index in 0..renders.size { pass(renders, index, edit earlier, edit witnesses[index]) }
  for index in reverse 0..renders.size { pass(renders, index, edit later, edit witnesses[index]) }

  // If one machine has rendered them all, its own frames are the only witnesses that there are.
  for index in 0..renders.size {
    if not witnesses[index].is_empty() { continue }
    for other in index - witnesses_on_each_side..=index + witnesses_on_each_side {
      if other != index and 0 <= other < renders.size { witnesses[index].push(other) }
    }
  }

  dips = find_dips(renders)
  replaced.sort_by_int(render => render.bytes)
  Lineup { renders, witnesses, dips, replaced }
}

// One step of a sweep along the track. `recent` has the last render of each of the last few
// machines, the nearest first.
fn pass(renders: [Render], index: Int, edit recent: List<Int>, edit witnesses: List<Int>) {
  recent.retain(other => renders[other].machine != renders[index].machine)
  recent.truncate(witnesses_on_each_side)
  witnesses.extend(recent)
  recent.insert(0, index)
}

// It's the lower median, so that the last empty frame before an effect begins isn't flagged.
fn Lineup.usual<T: Copy + Ordered>(self, index: Int, measure: fn(Render) -> T) -> T? {
  var values = @witnesses[index].map(other => measure(@renders[other]))
  if values.is_empty() { return none }
  values.sort()
  values[(values.size - 1) / 2]
}

fn Lineup.is_tiny(self, index: Int) -> Bool { @would_be_tiny(index, @renders[index].bytes) }

fn Lineup.would_be_tiny(self, index: Int, bytes: Size) -> Bool {
  bytes == 0
    or (@usual(index, other => other.bytes) is some(usual) and is_tiny_beside(bytes, usual))
    or (@outside_witness is some(witness) and is_tiny_beside(bytes, witness.bytes))
}

spec fn is_dip(renders: [Render], before: Int, after: Int) -> Bool {
  0 <= before and before + 1 < after < renders.size and every index in before + 1..after {
    renders[index].bytes * 5 < min(renders[before].bytes, renders[after].bytes)
  }
}

// A render is only passed by one scan for each factor of five in the sizes, so this is quick.
fn find_dips(renders: [Render]) -> List<Dip> {
  // Every dip is found, however long it is, and nothing else is.
  claim every dip: Dip { result.has(dip) == is_dip(renders, dip.before, dip.after) }

  var dips = List<Dip>()
  for before in 0..renders.size {
    var largest: Size = 0
    for after in before + 2..renders.size {
      invariant every index in before + 1..after - 1 { renders[index].bytes <= largest }
      invariant largest == 0
        or any index in before + 1..after - 1 { renders[index].bytes == largest }
      invariant every dip: Dip {
        dips.has(dip)
          == ((dip.before < before or (dip.before == before and dip.after < after))
            and is_dip(renders, dip.before, dip.after))
      }

      largest = max(largest, renders[after - 1].bytes)
      if not is_tiny_beside(largest, renders[before].bytes) { break }
      if is_tiny_beside(largest, renders[after].bytes) { dips.push(Dip { before, after }) }
    }
  }

  dips
}

// Finds every lineup's suspects, and returns the machines' speeds without them.
//
// Each depends on the other, since a machine that was rated on its spoiled frames would look very
// fast, and its times would then look normal. So a render that's small enough to be suspect is
// withheld from the ratings until its time has cleared it. The ratings may then change and turn up
// more suspects. None is ever taken back, so the rounds come to an end.
pub fn judge(lineups: Map<Track, Lineup>) -> Findings {
  claim terminates

  // The rules hold by the final speeds, and not just by those of an earlier round.
  claim every track, _ in lineups { is_judged(track, lineups, result.suspects, result.speeds) }

  // No suspect counts toward any machine's speed.
  claim any all_series: List<Series> {
    identical(result.speeds, Speeds.of(all_series))
      and has_no_suspects(all_series, lineups, result.suspects)
  }

  histories = find_histories(lineups)
  var withheld = Withheld(), suspects = Map<Track, Suspects>()
  for history in histories { withhold_small_renders(edit withheld, lineups, history) }

  spec var is_first_round = true
  loop {
    invariant is_first_round or withholds(withheld, lineups, suspects)
    decreases (Int(is_first_round), unsuspected(lineups.entry_list(), suspects))

    spec before = suspects
    all_series = rated_series(lineups, withheld)
    speeds = Speeds.of(all_series)
    find_all_suspects(edit suspects, lineups, histories, speeds)

    still_withheld = withhold_suspects(lineups, suspects)
    if still_withheld == withheld {
      proof settled_series_have_no_suspects(all_series, lineups, withheld, still_withheld, suspects)
      return Findings { speeds, suspects }
    }

    prove is_first_round
        or unsuspected(lineups.entry_list(), suspects)
          < unsuspected(lineups.entry_list(), before) by {
      if not is_first_round {
        unsettled_round_found_more(lineups, withheld, still_withheld, before, suspects)
      }
    }

    spec is_first_round = false
    withheld = still_withheld
  }
}

pub spec fn is_among(suspects: Map<Track, Suspects>, track: Track, frame: Int) -> Bool {
  suspects.get(track) is some(found) and found.has(frame)
}

// For each layer of each shot, its tracks from the oldest version to the newest.
fn find_histories(lineups: Map<Track, Lineup>) -> List<List<Track>> {
  claim are_histories(result, lineups)

  tracks = lineups.keys().sorted_by(track => track.version)
  by_layer = tracks.group_by(track => (track.shot, track.layer))
  prove every track: Track { tracks.has(track) == lineups.has(track) }
  prove every i in 0..tracks.size, j in 0..i {
    tracks[j] != tracks[i] and tracks[j].version <= tracks[i].version
  }

  prove every track in tracks {
    by_layer.get((track.shot, track.layer)) is some(history) and history.has(track)
  }

  prove every key, history in by_layer { is_history(history, lineups) } by {
    prove identical(history, tracks.filter(track => (track.shot, track.layer) == key))
  }

  by_layer.values()
}

// It isn't yet known which of the earlier versions' renders a render will be held against, so this
// takes the largest.
fn withhold_small_renders(edit withheld: Withheld, lineups: Map<Track, Lineup>, history: [Track]) {
  var largest = Map<Int, Size>()
  for at, track in history {
    lineup = lineups[track]
    var small = List<Int>()
    for dip in lineup.dips {
      for index in dip.before + 1..dip.after { small.push(index) }
    }

    for earlier in lineup.replaced {
      index = lineup.position_of(earlier.frame)
      if is_tiny_beside(lineup.renders[index].bytes, earlier.bytes) { small.push(index) }
    }

    for index, render in lineup.renders {
      earlier_bytes = largest.get(render.frame) else 0
      if is_tiny_beside(render.bytes, earlier_bytes) { small.push(index) }
      if at < history.size - 1 { largest[render.frame] = max(earlier_bytes, render.bytes) }
    }

    withheld[track] = Set.of(small.filter(index => not lineup.is_tiny(index)))
    if at == history.size - 1 { break }
    for earlier in lineup.replaced {
      largest[earlier.frame] = max(largest[earlier.frame], earlier.bytes)
    }
  }
}

fn withhold_suspects(lineups: Map<Track, Lineup>, suspects: Map<Track, Suspects>) -> Withheld {
  claim withholds(result, lineups, suspects)

  var withheld = Withheld()
  for track, lineup in lineups { withheld[track] = lineup.full_sized_among(suspects[track]) }
  withheld
}

fn Lineup.full_sized_among(self, suspects: Suspects) -> Set<Int> {
  claim @is_withholding(result, suspects)

  var positions = Set<Int>()
  for index, render in @renders {
    if suspects.has(render.frame) and not @is_tiny(index) { positions.add(index) }
  }

  positions
}

// Machines are rated on these alone.
fn rated_series(lineups: Map<Track, Lineup>, withheld: Withheld) -> List<Series> {
  claim leave_out(result, lineups, withheld)

  lineups.map((track, lineup) => Series {
    shot: track.shot,
    renders: lineup.rated(withheld[track]),
  })
}

fn Lineup.rated(self, withheld: Set<Int>) -> List<Render> {
  claim @may_rate(result, withheld)

  var kept = List<Render>()
  for index, render in @renders {
    if not withheld.has(index) and not @is_tiny(index) { kept.push(render) }
  }

  kept
}

fn find_all_suspects(
  edit suspects: Map<Track, Suspects>,
  lineups: Map<Track, Lineup>,
  histories: [List<Track>],
  speeds: Speeds,
) {
  proved require are_histories(histories, lineups)
  claim every track, _ in lineups { is_judged(track, lineups, suspects, speeds) }
  claim keeps_all(old suspects, suspects)

  for at, history in histories {
    invariant keeps_all(old suspects, suspects)
    invariant every done in histories[..at], track in done {
      is_judged(track, lineups, suspects, speeds)
    }

    spec before = suspects
    find_suspects_in(edit suspects, lineups, history, speeds)
    prove every done in histories[..at], track in done {
      is_judged(track, lineups, suspects, speeds)
    } by {
      if not history.has(track) { stays_judged(track, lineups, before, suspects, speeds) }
    }
  }
}

fn find_suspects_in(
  edit suspects: Map<Track, Suspects>,
  lineups: Map<Track, Lineup>,
  history: [Track],
  speeds: Speeds,
) {
  proved require is_history(history, lineups)
  claim every track in history { is_judged(track, lineups, suspects, speeds) }
  claim every track: Track {
    history.has(track) or identical(suspects.get(track), (old suspects).get(track))
  }

  claim keeps_all(old suspects, suspects)

  // This has each frame as it was in the newest earlier version where it isn't suspect.
  var earlier = Map<Int, Usual>(), overwritten = Overwritten()
  for at, track in history {
    invariant every done in history[..at] { is_judged(done, lineups, suspects, speeds) }
    invariant keeps_all(old suspects, suspects)
    invariant at == history.size or is_usual_for(history[at], earlier, lineups, suspects, speeds)
    invariant at == history.size or is_overwritten_for(history[at], overwritten, lineups, suspects)

    lineup = lineups[track]
    spec before = suspects
    spec remembered = earlier
    spec was_overwritten = overwritten
    lineup.find_suspects(edit suspects.get_or_insert(track, Map()), earlier, overwritten, speeds)
    prove every other: Track {
      other == track or identical(suspects.get(other), before.get(other))
    }

    prove every done in history[..at] { is_judged(done, lineups, suspects, speeds) } by {
      stays_judged(done, lineups, before, suspects, speeds)
    }

    proof stays_usual(track, earlier, lineups, before, suspects, speeds)
    proof is_now_judged(track, earlier, lineups, suspects, speeds)
    proof stays_overwritten(track, overwritten, lineups, before, suspects)
    proof is_now_held_against(track, overwritten, lineups, suspects, speeds)
    if at < history.size - 1 {
      lineup.note_sound_renders(edit earlier, suspects[track], speeds)
      proof is_usual_for_next(history, at, remembered, earlier, lineups, suspects, speeds)
      lineup.note_overwritten(edit overwritten, suspects[track])
      proof is_overwritten_for_next(history, at, was_overwritten, overwritten, lineups, suspects)
    }
  }
}

fn Lineup.note_sound_renders(
  self,
  edit earlier: Map<Int, Usual>,
  suspects: Suspects,
  speeds: Speeds,
) {
  claim @is_noted(old earlier, earlier, suspects, speeds)

  for render in @renders {
    if suspects.has(render.frame) { continue }
    earlier[render.frame] = Usual { cost: speeds.cost(render), bytes: render.bytes }
  }
}

fn Lineup.note_overwritten(self, edit overwritten: Overwritten, suspects: Suspects) {
  claim @carries_over(old overwritten, overwritten, suspects)

  for render in @renders {
    if not suspects.has(render.frame) { _ = overwritten.swap_remove(render.frame) }
  }

  for earlier in @replaced {
    if suspects.has(earlier.frame) { overwritten.get_or_insert(earlier.frame, []).push(earlier) }
  }
}

// Where several rules fit, the last one here says what's usual.
fn Lineup.find_suspects(
  self,
  edit suspects: Suspects,
  earlier: Map<Int, Usual>,
  overwritten: Overwritten,
  speeds: Speeds,
) {
  claim @flags_dips(suspects, speeds) and @flags_retries(suspects, speeds)
  claim @flags_falls(earlier, suspects, speeds)
  claim @flags_overwritten(overwritten, suspects, speeds)
  claim every render in @renders {
    if render.bytes == 0 { suspects.has(render.frame) }
  }

  claim keeps(old suspects, suspects)

  @find_suspect_successors(edit suspects, overwritten, speeds)
  @find_suspect_retries(edit suspects, speeds)
  for render in @renders {
    usual = earlier.get(render.frame) else continue
    if compare(render, usual, speeds) is some(found) { suspects[render.frame] = found }
  }

  dips = @dips.sorted_by(dip => dip.after - dip.before)
  for at, dip in dips {
    invariant every done in dips[..at] { @flags_dip(done, suspects, speeds) }

    @find_suspects_in_dip(edit suspects, dip, speeds)
  }

  prove every dip: Dip { dips.has(dip) == is_dip(@renders, dip.before, dip.after) }
  prove @flags_dips(suspects, speeds)
  for index, render in @renders {
    if @suspicion(index, speeds) is some(found) { suspects[render.frame] = found }
  }
}

fn Lineup.find_suspect_successors(
  self,
  edit suspects: Suspects,
  overwritten: Overwritten,
  speeds: Speeds,
) {
  claim @flags_overwritten(overwritten, suspects, speeds)
  claim keeps(old suspects, suspects)

  for render in @renders {
    others = overwritten.get(render.frame) else continue
    if compare_with_largest(render, others, speeds) is some(found) {
      suspects[render.frame] = found
    }
  }
}

// Goes by the largest of the others that the render is far below.
fn compare_with_largest(render: Render, others: [Render], speeds: Speeds) -> Suspicion? {
  claim (result is not none) == any other in others { falls_far_below(render, other, speeds) }

  for other in others.sorted_by(it => -it.bytes) {
    usual = Usual { cost: speeds.cost(other), bytes: other.bytes }
    if compare(render, usual, speeds) is some(found) { return found }
  }

  none
}

// The largest render that a retry is far below comes last, so that one says what's usual.
fn Lineup.find_suspect_retries(self, edit suspects: Suspects, speeds: Speeds) {
  claim @flags_retries(suspects, speeds)
  claim keeps(old suspects, suspects)

  for earlier in @replaced {
    render = @renders[@position_of(earlier.frame)]
    usual = Usual { cost: speeds.cost(earlier), bytes: earlier.bytes }
    if compare(render, usual, speeds) is some(found) { suspects[render.frame] = found }
  }
}

fn Lineup.find_suspects_in_dip(self, edit suspects: Suspects, dip: Dip, speeds: Speeds) {
  proved require is_dip(@renders, dip.before, dip.after)
  claim @flags_dip(dip, suspects, speeds)
  claim keeps(old suspects, suspects)

  (before, after) = (@renders[dip.before], @renders[dip.after])
  cost = min(speeds.cost(before), speeds.cost(after))
  usual = Usual { cost, bytes: min(before.bytes, after.bytes) }
  for index in dip.before + 1..dip.after {
    render = @renders[index]
    if compare(render, usual, speeds) is some(found) { suspects[render.frame] = found }
  }
}

// What the render's witnesses make of it.
fn Lineup.suspicion(self, index: Int, speeds: Speeds) -> Suspicion? {
  render = @renders[index]
  if render.bytes == 0 { return :empty }
  if not @is_tiny(index) { return none }

  if @usual(index, other => speeds.cost(other)) is some(cost)
      and @usual(index, other => other.bytes) is some(bytes)
      and compare(render, Usual { cost, bytes }, speeds) is some(found) {
    return found
  }

  witness = try @outside_witness
  compare(render, Usual { cost: speeds.cost(witness), bytes: witness.bytes }, speeds)
}

fn compare(render: Render, usual: Usual, speeds: Speeds) -> Suspicion? {
  if not is_tiny_beside(render.bytes, usual.bytes) { return none }
  is_fast = speeds.cost(render) * fast_factor < usual.cost
  is_nearly_blank = render.bytes * blank_factor < usual.bytes
  if not is_fast and not is_nearly_blank { return none }
  :far_below(speeds.rating(render.machine).time_for(usual.cost), usual.bytes)
}

fn is_tiny_beside(bytes: Size, usual: Size) -> Bool { bytes * tiny_factor < usual }
