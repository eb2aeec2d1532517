// The terms that the claims about suspects use, and their lemmas.
part of suspects

spec fn is_in_frame_order(renders: [Render]) -> Bool {
  every i in 0..renders.size, j in 0..i { renders[j].frame < renders[i].frame }
}

// Whether each series has only renders of one track of its shot, none of them suspect.
spec fn has_no_suspects(
  all_series: [Series],
  lineups: Map<Track, Lineup>,
  suspects: Map<Track, Suspects>,
) -> Bool {
  every series in all_series {
    any track, lineup in lineups {
      track.shot == series.shot and every render in series.renders {
        lineup.renders.has(render) and not is_among(suspects, track, render.frame)
      }
    }
  }
}

// Whether the positions are those of the suspects that the witnesses don't find tiny.
spec fn Lineup.is_withholding(self, positions: Set<Int>, suspects: Suspects) -> Bool {
  every index: Int {
    positions.has(index)
      == (0 <= index < @renders.size
        and suspects.has(@renders[index].frame)
        and not @is_tiny(index))
  }
}

spec fn withholds(
  withheld: Withheld,
  lineups: Map<Track, Lineup>,
  suspects: Map<Track, Suspects>,
) -> Bool {
  (every track, _ in withheld { lineups.has(track) }) and every track, lineup in lineups {
    withheld.get(track) is some(positions)
      and suspects.get(track) is some(found)
      and lineup.is_withholding(positions, found)
  }
}

spec fn Lineup.may_rate(self, renders: [Render], withheld: Set<Int>) -> Bool {
  every render in renders {
    any index in 0..@renders.size {
      @renders[index] == render and not withheld.has(index) and not @is_tiny(index)
    }
  }
}

// Whether these are all the versions of one layer of one shot, from the oldest.
spec fn is_history(history: [Track], lineups: Map<Track, Lineup>) -> Bool {
  (every track in history { lineups.has(track) })
    and (every i in 0..history.size, j in 0..i { history[j].precedes(history[i]) })
    and every track in history, other, _ in lineups {
      if other.is_same_layer(track) { history.has(other) }
    }
}

spec fn are_histories(histories: [List<Track>], lineups: Map<Track, Lineup>) -> Bool {
  (every history in histories { is_history(history, lineups) }) and every track, _ in lineups {
    any history in histories { history.has(track) }
  }
}

// Whether no suspect was taken back.
spec fn keeps(before: Suspects, after: Suspects) -> Bool {
  every frame: Int {
    if before.has(frame) { after.has(frame) }
  }
}

spec fn keeps_all(before: Map<Track, Suspects>, after: Map<Track, Suspects>) -> Bool {
  every track: Track, frame: Int {
    if is_among(before, track, frame) { is_among(after, track, frame) }
  }
}

// Whether each render has just the dips that it's in.
spec fn are_dips_around(around: [List<Dip>], renders: [Render]) -> Bool {
  around.size == renders.size and every index in 0..renders.size, dip: Dip {
    around[index].has(dip)
      == (is_dip(renders, dip.before, dip.after) and dip.before < index < dip.after)
  }
}

spec fn Lineup.falls_below_a_dip(self, index: Int, speeds: Speeds) -> Bool {
  any dip: Dip {
    is_dip(@renders, dip.before, dip.after)
      and dip.before < index < dip.after
      and falls_far_below_both(@renders[index], @renders[dip.before], @renders[dip.after], speeds)
  }
}

spec fn Lineup.flags_dips(self, suspects: Suspects, speeds: Speeds) -> Bool {
  every index, render in @renders {
    if @falls_below_a_dip(index, speeds) { suspects.has(render.frame) }
  }
}

spec fn falls_below_usual(render: Render, usual: Usual, speeds: Speeds) -> Bool {
  render.bytes * 100 < usual.bytes
    or (render.bytes * 5 < usual.bytes and speeds.cost(render) * 4 < usual.cost)
}

spec fn Lineup.falls_below_replaced(self, render: Render, speeds: Speeds) -> Bool {
  any other in @replaced {
    other.frame == render.frame and falls_far_below(render, other, speeds)
  }
}

spec fn Lineup.flags_retries(self, suspects: Suspects, speeds: Speeds) -> Bool {
  every render in @renders {
    if @falls_below_replaced(render, speeds) { suspects.has(render.frame) }
  }
}

// Whether each of the track's renders is suspect if it's empty, or far below both ends of a dip
// that it's in, a render that it replaced, its frame in the newest sound version, or a render that
// a suspect has replaced since that version. That's every rule but the one for witnesses.
spec fn is_judged(
  track: Track,
  lineups: Map<Track, Lineup>,
  suspects: Map<Track, Suspects>,
  speeds: Speeds,
) -> Bool {
  lineups.get(track) is some(lineup)
    and suspects.get(track) is some(found)
    and lineup.flags_dips(found, speeds)
    and lineup.flags_retries(found, speeds)
    and flags_falls_below_precedents(track, lineups, suspects, speeds)
    and every render in lineup.renders {
      if render.bytes == 0 { found.has(render.frame) }
    }
}

spec fn leave_out(all_series: [Series], lineups: Map<Track, Lineup>, withheld: Withheld) -> Bool {
  every series in all_series {
    any track, lineup in lineups {
      track.shot == series.shot
        and withheld.get(track) is some(positions)
        and lineup.may_rate(series.renders, positions)
    }
  }
}

proof fn settled_series_have_no_suspects(
  all_series: [Series],
  lineups: Map<Track, Lineup>,
  withheld: Withheld,
  still_withheld: Withheld,
  suspects: Map<Track, Suspects>,
) {
  require leave_out(all_series, lineups, withheld),
    withholds(still_withheld, lineups, suspects),
    still_withheld == withheld
  claim has_no_suspects(all_series, lineups, suspects)

  prove withholds(withheld, lineups, suspects)
}

proof fn dip_is_flagged(
  lineup: Lineup,
  renders: Map<Int, Render>,
  found: Suspects,
  speeds: Speeds,
  render: Render,
) {
  require lineup.has_just(renders), lineup.flags_dips(found, speeds), lineup.renders.has(render)
  claim if falls_in_a_dip(render, renders, speeds) { found.has(render.frame) }

  prove every first, before in lineup.renders, last, after in lineup.renders, index, inside in lineup.renders {
    if falls_between(inside, before, after, renders, speeds) { found.has(inside.frame) }
  } by {
    prove first < index < last
    prove is_dip(lineup.renders, first, last)
  }
}

// What `judge` claims of the lineups holds of the ledger that they were made from.
pub proof fn spoiled_renders_are_found(
  ledger: Ledger,
  lineups: Map<Track, Lineup>,
  suspects: Map<Track, Suspects>,
  speeds: Speeds,
  track: Track,
  frame: Int,
) {
  require lines_up(lineups, ledger),
    every judged, _ in lineups { is_judged(judged, lineups, suspects, speeds) }
  claim if looks_spoiled(ledger, track, frame, suspects, speeds) {
    is_among(suspects, track, frame)
  }

  if ledger.tracks.get(track) is some(renders) and renders.get(frame) is some(render) {
    dip_is_flagged(lineups[track], renders, suspects[track], speeds, render)
    fall_is_flagged(ledger, lineups, suspects, speeds, track, render)
  }
}

spec fn Lineup.has_frame(self, frame: Int) -> Bool {
  any render in @renders { render.frame == frame }
}

spec fn has_no_sound_between(
  source: Track,
  frame: Int,
  track: Track,
  lineups: Map<Track, Lineup>,
  suspects: Map<Track, Suspects>,
) -> Bool {
  every between, lineup in lineups {
    if source.precedes(between) and between.precedes(track) and lineup.has_frame(frame) {
      is_among(suspects, between, frame)
    }
  }
}

// Whether the render is one that `track` should be held against. `source` is an earlier version
// with no sound render of that frame after it. It hands on its own render, or if that's suspect,
// those that it replaced.
spec fn is_precedent(
  render: Render,
  source: Track,
  track: Track,
  lineups: Map<Track, Lineup>,
  suspects: Map<Track, Suspects>,
) -> Bool {
  source.precedes(track)
    and has_no_sound_between(source, render.frame, track, lineups, suspects)
    and lineups.get(source) is some(lineup)
    and lineup.hands_on(render, is_among(suspects, source, render.frame))
}

spec fn Lineup.hands_on(self, render: Render, is_suspect: Bool) -> Bool {
  if is_suspect { @replaced.has(render) } else { @renders.has(render) }
}

spec fn is_in(precedents: Precedents, frame: Int, usual: Usual) -> Bool {
  precedents.get(frame) is some(precedent)
    and (precedent.sound == usual or precedent.overwritten.has(usual))
}

// Whether `precedents` has all that the track's renders should be held against.
spec fn has_precedents(
  track: Track,
  precedents: Precedents,
  lineups: Map<Track, Lineup>,
  suspects: Map<Track, Suspects>,
  speeds: Speeds,
) -> Bool {
  every source: Track, render: Render {
    if is_precedent(render, source, track, lineups, suspects) {
      is_in(precedents, render.frame, Usual.of(render, speeds))
    }
  }
}

// Whether `after` has all that the lineup hands on, and all of `before` but the frames that are
// sound here.
spec fn Lineup.is_handed_on(
  self,
  before: Precedents,
  after: Precedents,
  suspects: Suspects,
  speeds: Speeds,
) -> Bool {
  (every render: Render {
    if @hands_on(render, suspects.has(render.frame)) {
      is_in(after, render.frame, Usual.of(render, speeds))
    }
  })
    and every frame: Int, usual: Usual {
      if is_in(before, frame, usual) and (suspects.has(frame) or not @has_frame(frame)) {
        is_in(after, frame, usual)
      }
    }
}

spec fn falls_below_precedent(render: Render, precedents: Precedents, speeds: Speeds) -> Bool {
  any usual: Usual {
    is_in(precedents, render.frame, usual) and falls_below_usual(render, usual, speeds)
  }
}

spec fn Lineup.must_suspect(self, index: Int, precedents: Precedents, speeds: Speeds) -> Bool {
  render = @renders.get(index) else return false
  render.bytes == 0
    or @falls_below_a_dip(index, speeds)
    or @falls_below_replaced(render, speeds)
    or falls_below_precedent(render, precedents, speeds)
}

spec fn Lineup.flags_precedents(
  self,
  precedents: Precedents,
  suspects: Suspects,
  speeds: Speeds,
) -> Bool {
  every render in @renders {
    if falls_below_precedent(render, precedents, speeds) { suspects.has(render.frame) }
  }
}

spec fn flags_falls_below_precedents(
  track: Track,
  lineups: Map<Track, Lineup>,
  suspects: Map<Track, Suspects>,
  speeds: Speeds,
) -> Bool {
  lineups.get(track) is some(own) and every render in own.renders, source: Track, other: Render {
    if render.frame == other.frame
        and is_precedent(other, source, track, lineups, suspects)
        and falls_far_below(render, other, speeds) {
      is_among(suspects, track, render.frame)
    }
  }
}

// Whether the two have the same suspects in each earlier version of the track.
spec fn agree_before(
  track: Track,
  before: Map<Track, Suspects>,
  after: Map<Track, Suspects>,
) -> Bool {
  every other: Track {
    if other.precedes(track) { identical(before.get(other), after.get(other)) }
  }
}

proof fn stays_precedent(
  track: Track,
  lineups: Map<Track, Lineup>,
  before: Map<Track, Suspects>,
  after: Map<Track, Suspects>,
) {
  require agree_before(track, before, after)
  claim every source: Track, render: Render {
    if is_precedent(render, source, track, lineups, after) {
      is_precedent(render, source, track, lineups, before)
    }
  }
}

// Judging a later version, or another layer, can't change what's been found of this track.
proof fn stays_judged(
  track: Track,
  lineups: Map<Track, Lineup>,
  before: Map<Track, Suspects>,
  after: Map<Track, Suspects>,
  speeds: Speeds,
) {
  require is_judged(track, lineups, before, speeds),
    agree_before(track, before, after),
    identical(before.get(track), after.get(track))
  claim is_judged(track, lineups, after, speeds)

  stays_precedent(track, lineups, before, after)
}

proof fn keeps_precedents(
  track: Track,
  precedents: Precedents,
  lineups: Map<Track, Lineup>,
  before: Map<Track, Suspects>,
  after: Map<Track, Suspects>,
  speeds: Speeds,
) {
  require has_precedents(track, precedents, lineups, before, speeds),
    agree_before(track, before, after)
  claim has_precedents(track, precedents, lineups, after, speeds)
}

proof fn is_now_judged(
  track: Track,
  precedents: Precedents,
  lineups: Map<Track, Lineup>,
  suspects: Map<Track, Suspects>,
  speeds: Speeds,
) {
  require has_precedents(track, precedents, lineups, suspects, speeds)
  require lineups.get(track) is some(lineup)
    and suspects.get(track) is some(found)
    and lineup.flags_precedents(precedents, found, speeds)
  claim flags_falls_below_precedents(track, lineups, suspects, speeds)
}

proof fn next_has_precedents(
  history: [Track],
  at: Int,
  before: Precedents,
  after: Precedents,
  lineups: Map<Track, Lineup>,
  suspects: Map<Track, Suspects>,
  speeds: Speeds,
) {
  require is_history(history, lineups), 0 <= at < history.size - 1
  require has_precedents(history[at], before, lineups, suspects, speeds)
  require lineups.get(history[at]) is some(lineup)
    and suspects.get(history[at]) is some(found)
    and lineup.is_handed_on(before, after, found, speeds)
  claim has_precedents(history[at + 1], after, lineups, suspects, speeds)
}

proof fn fall_is_flagged(
  ledger: Ledger,
  lineups: Map<Track, Lineup>,
  suspects: Map<Track, Suspects>,
  speeds: Speeds,
  track: Track,
  render: Render,
) {
  require lines_up(lineups, ledger), flags_falls_below_precedents(track, lineups, suspects, speeds)
  require lineups.get(track) is some(lineup) and lineup.renders.has(render)
  claim if falls_since_earlier(render, track, ledger, suspects, speeds) {
    is_among(suspects, track, render.frame)
  }

  claim if falls_below_overwritten(render, track, ledger, suspects, speeds) {
    is_among(suspects, track, render.frame)
  }

  prove every source, renders in ledger.tracks {
    if is_newest_trusted(source, render.frame, track, ledger, suspects)
        and renders.get(render.frame) is some(other) {
      is_precedent(other, source, track, lineups, suspects)
    }
  }

  prove every source, _ in ledger.tracks, other: Render {
    if is_passed_over(source, other.frame, track, ledger, suspects)
        and ledger.has_replaced(source, other) {
      is_precedent(other, source, track, lineups, suspects)
    }
  }
}

spec fn unsuspected_in(track: Track, lineup: Lineup, suspects: Map<Track, Suspects>) -> Int {
  lineup.renders.count(render => not is_among(suspects, track, render.frame))
}

// The number of renders that aren't suspect, which each of `judge`'s further rounds brings down.
spec fn unsuspected(lineups: [MapEntry<Track, Lineup>], suspects: Map<Track, Suspects>) -> Int {
  lineups.sum(entry => unsuspected_in(entry.key, entry.value, suspects))
}

proof fn fewer_unsuspected_in(
  track: Track,
  renders: [Render],
  before: Map<Track, Suspects>,
  after: Map<Track, Suspects>,
) {
  require keeps_all(before, after)

  spec was = renders.count(render => not is_among(before, track, render.frame))
  spec now = renders.count(render => not is_among(after, track, render.frame))
  claim now <= was
  claim if now == was {
    every render in renders {
      is_among(after, track, render.frame) == is_among(before, track, render.frame)
    }
  }

  if renders.size > 0 {
    fewer_unsuspected_in(track, renders[..renders.size - 1], before, after)
  }
}

proof fn fewer_unsuspected(
  lineups: [MapEntry<Track, Lineup>],
  before: Map<Track, Suspects>,
  after: Map<Track, Suspects>,
) {
  require keeps_all(before, after)
  claim unsuspected(lineups, after) <= unsuspected(lineups, before)
  claim if unsuspected(lineups, after) == unsuspected(lineups, before) {
    every entry in lineups, render in entry.value.renders {
      is_among(after, entry.key, render.frame) == is_among(before, entry.key, render.frame)
    }
  }

  if lineups.last() is some(last) {
    fewer_unsuspected_in(last.key, last.value.renders, before, after)
    fewer_unsuspected(lineups[..lineups.size - 1], before, after)
  }
}

proof fn unsettled_round_found_more(
  lineups: Map<Track, Lineup>,
  withheld: Withheld,
  still_withheld: Withheld,
  before: Map<Track, Suspects>,
  after: Map<Track, Suspects>,
) {
  require withholds(withheld, lineups, before),
    withholds(still_withheld, lineups, after),
    keeps_all(before, after),
    still_withheld != withheld
  claim unsuspected(lineups.entry_list(), after) < unsuspected(lineups.entry_list(), before)

  fewer_unsuspected(lineups.entry_list(), before, after)
  if unsuspected(lineups.entry_list(), after) == unsuspected(lineups.entry_list(), before) {
    prove every track, _ in lineups { still_withheld[track] == withheld[track] }
    prove still_withheld == withheld
  }
}
