// The terms that the claims about suspects use, and their lemmas.
part of suspects

spec fn is_in_frame_order(renders: [Render]) -> Bool {
  every i in 0..renders.size, j in 0..i { renders[j].frame < renders[i].frame }
}

// Whether each series has only renders of one track of its shot, none of them suspect.
spec fn has_no_suspects(
  all_series: [Series],
  lineups: Map<Track, Lineup>,
  suspects: Map<Track, Suspects>,
) -> Bool {
  every series in all_series {
    any track, lineup in lineups {
      track.shot == series.shot and every render in series.renders {
        lineup.renders.has(render) and not is_among(suspects, track, render.frame)
      }
    }
  }
}

spec fn Lineup.is_withholding(self, positions: Set<Int>, suspects: Suspects) -> Bool {
  every index: Int {
    positions.has(index)
      == (0 <= index < @renders.size
        and suspects.has(@renders[index].frame)
        and not @is_tiny(index))
  }
}

spec fn withholds(
  withheld: Withheld,
  lineups: Map<Track, Lineup>,
  suspects: Map<Track, Suspects>,
) -> Bool {
  (every track, _ in withheld { lineups.has(track) }) and every track, lineup in lineups {
    withheld.get(track) is some(positions)
      and suspects.get(track) is some(found)
      and lineup.is_withholding(positions, found)
  }
}

spec fn Lineup.may_rate(self, renders: [Render], withheld: Set<Int>) -> Bool {
  every render in renders {
    any index in 0..@renders.size {
      @renders[index] == render and not withheld.has(index) and not @is_tiny(index)
    }
  }
}

spec fn are_histories(histories: [List<Track>], lineups: Map<Track, Lineup>) -> Bool {
  every track, _ in lineups {
    any history in histories { history.has(track) }
  }
}

// Whether no suspect was taken back.
spec fn keeps(before: Suspects, after: Suspects) -> Bool {
  every frame: Int {
    if before.has(frame) { after.has(frame) }
  }
}

spec fn keeps_all(before: Map<Track, Suspects>, after: Map<Track, Suspects>) -> Bool {
  every track: Track, frame: Int {
    if is_among(before, track, frame) { is_among(after, track, frame) }
  }
}

spec fn Lineup.flags_dip(self, dip: Dip, suspects: Suspects, speeds: Speeds) -> Bool {
  if is_dip(@renders, dip.before, dip.after) {
    every index in dip.before + 1..dip.after {
      if speeds.cost(@renders[index]) * 4
          < min(speeds.cost(@renders[dip.before]), speeds.cost(@renders[dip.after])) {
        suspects.has(@renders[index].frame)
      }
    }
  }
}

spec fn Lineup.flags_dips(self, suspects: Suspects, speeds: Speeds) -> Bool {
  every dip: Dip { @flags_dip(dip, suspects, speeds) }
}

spec fn is_judged(
  track: Track,
  lineups: Map<Track, Lineup>,
  suspects: Map<Track, Suspects>,
  speeds: Speeds,
) -> Bool {
  lineups.get(track) is some(lineup)
    and suspects.get(track) is some(found)
    and lineup.flags_dips(found, speeds)
    and every render in lineup.renders {
      if render.bytes == 0 { found.has(render.frame) }
    }
}

spec fn leave_out(all_series: [Series], lineups: Map<Track, Lineup>, withheld: Withheld) -> Bool {
  every series in all_series {
    any track, lineup in lineups {
      track.shot == series.shot
        and withheld.get(track) is some(positions)
        and lineup.may_rate(series.renders, positions)
    }
  }
}

proof fn settled_series_have_no_suspects(
  all_series: [Series],
  lineups: Map<Track, Lineup>,
  withheld: Withheld,
  still_withheld: Withheld,
  suspects: Map<Track, Suspects>,
) {
  require leave_out(all_series, lineups, withheld),
    withholds(still_withheld, lineups, suspects),
    still_withheld == withheld
  claim has_no_suspects(all_series, lineups, suspects)

  prove withholds(withheld, lineups, suspects)
}

proof fn dip_is_flagged(
  lineup: Lineup,
  renders: Map<Int, Render>,
  found: Suspects,
  speeds: Speeds,
  render: Render,
) {
  require lineup.has_just(renders), lineup.flags_dips(found, speeds), lineup.renders.has(render)
  claim if falls_in_a_dip(render, renders, speeds) { found.has(render.frame) }

  prove every first, before in lineup.renders, last, after in lineup.renders, index, inside in lineup.renders {
    if falls_between(inside, before, after, renders, speeds) { found.has(inside.frame) }
  } by {
    prove first < index < last
    prove is_dip(lineup.renders, first, last)
    prove lineup.flags_dip(Dip { before: first, after: last }, found, speeds)
  }
}

// What `judge` claims of the lineups holds of the ledger that they were made from.
pub proof fn spoiled_renders_are_found(
  ledger: Ledger,
  lineups: Map<Track, Lineup>,
  suspects: Map<Track, Suspects>,
  speeds: Speeds,
  track: Track,
  frame: Int,
) {
  require lines_up(lineups, ledger),
    every judged, _ in lineups { is_judged(judged, lineups, suspects, speeds) }
  claim if looks_spoiled(ledger, track, frame, speeds) { is_among(suspects, track, frame) }

  if ledger.tracks.get(track) is some(renders) and renders.get(frame) is some(render) {
    prove is_judged(track, lineups, suspects, speeds)
    dip_is_flagged(lineups[track], renders, suspects[track], speeds, render)
  }
}
