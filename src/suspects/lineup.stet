// Lays each track's renders out in order, with all that the rules need that doesn't depend on
// speeds.
part of suspects

// The renders of one track in the order of their frames, each with its witnesses' positions.
pub type Lineup {
  pub readonly renders: List<Render>,
  witnesses: List<List<Int>>,
  // What's usual among each render's witnesses. Every round asks for it several times.
  usual_sizes: List<Size?>,
  // A render from another track, which each of these is held against as well.
  outside_witness: Render? = none,
  // The dips that each render is in, from the widest.
  dips: List<List<Dip>>,
  // The renders that these have taken the place of, by frame and then in the log's order.
  replaced: List<Render>,
}
  claim is_in_frame_order(@renders)
  claim every i in 0..@replaced.size, j in 0..i { @replaced[j].frame <= @replaced[i].frame }
  claim @witnesses.size == @renders.size and @usual_sizes.size == @renders.size
  claim are_dips_around(@dips, @renders)

// Whether it has each of these renders, and no other.
pub spec fn Lineup.has_just(self, renders: Map<Int, Render>) -> Bool {
  (every render in @renders { renders.get(render.frame) == render })
    and every _, render in renders { @renders.has(render) }
}

// Whether each of the ledger's tracks has a lineup of just its renders, which has all that they
// replaced too, and nothing else has one.
pub spec fn lines_up(lineups: Map<Track, Lineup>, ledger: Ledger) -> Bool {
  (every track, _ in lineups { ledger.tracks.has(track) })
    and every track, renders in ledger.tracks {
      lineups.get(track) is some(lineup) and lineup.has_just(renders) and every render: Render {
        if ledger.has_replaced(track, render) { lineup.replaced.has(render) }
      }
    }
}

pub fn line_up(ledger: Ledger) -> Map<Track, Lineup> {
  claim lines_up(result, ledger)

  var lineups = Map<Track, Lineup>()
  for track, renders in ledger.tracks {
    lineups[track] = Lineup.of(renders, ledger.replaced_in(track))
  }

  find_outside_witnesses(edit lineups)
  lineups
}

fn Lineup.of(renders: Map<Int, Render>, take replaced: List<Render>) -> Lineup {
  proved require every frame, render in renders { render.frame == frame }
  claim result.has_just(renders)
  claim every render in old replaced { result.replaced.has(render) }

  Lineup.new(renders.values().sorted_by(render => render.frame), replaced)
}

fn Lineup.new(take renders: List<Render>, take replaced: List<Render> = []) -> Lineup {
  proved require is_in_frame_order(renders)
  claim result.renders == old renders
  claim every render in old replaced { result.replaced.has(render) }

  witnesses = find_witnesses(renders)
  usual_sizes = witnesses.map(others => usual_among(others, other => renders[other].bytes))
  dips = find_dips_around(renders)
  replaced.sort_by_int(render => render.frame)
  Lineup { renders, witnesses, usual_sizes, dips, replaced }
}

fn Lineup.position_of(self, frame: Int) -> Size {
  @renders.partition_point(render => render.frame < frame)
}
