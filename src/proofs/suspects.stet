// The terms that the claims about suspects use, and their lemmas.
part of suspects

spec fn is_in_frame_order(renders: [Render]) -> Bool {
  every i in 0..renders.size, j in 0..i { renders[j].frame < renders[i].frame }
}

// Whether each series has only renders of one track of its shot, none of them suspect.
spec fn has_no_suspects(
  all_series: [Series],
  lineups: Map<Track, Lineup>,
  suspects: Map<Track, Suspects>,
) -> Bool {
  every series in all_series {
    any track, lineup in lineups {
      track.shot == series.shot and every render in series.renders {
        lineup.renders.has(render) and not is_among(suspects, track, render.frame)
      }
    }
  }
}

spec fn Lineup.is_withholding(self, positions: Set<Int>, suspects: Suspects) -> Bool {
  every index: Int {
    positions.has(index)
      == (0 <= index < @renders.size
        and suspects.has(@renders[index].frame)
        and not @is_tiny(index))
  }
}

spec fn withholds(
  withheld: Withheld,
  lineups: Map<Track, Lineup>,
  suspects: Map<Track, Suspects>,
) -> Bool {
  (every track, _ in withheld { lineups.has(track) }) and every track, lineup in lineups {
    withheld.get(track) is some(positions)
      and suspects.get(track) is some(found)
      and lineup.is_withholding(positions, found)
  }
}

spec fn Lineup.may_rate(self, renders: [Render], withheld: Set<Int>) -> Bool {
  every render in renders {
    any index in 0..@renders.size {
      @renders[index] == render and not withheld.has(index) and not @is_tiny(index)
    }
  }
}
