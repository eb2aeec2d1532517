// Works out the suspects and the machines' speeds from each other, in rounds.
part of suspects

pub data Findings { speeds: Speeds, suspects: Map<Track, Suspects> }

// The positions in each track that machines aren't rated on, besides those that the witnesses find
// tiny.
type Withheld = Map<Track, Set<Int>>

// Finds every lineup's suspects, and returns the machines' speeds without them.
//
// Each depends on the other, since a machine that was rated on its spoiled frames would look very
// fast, and its times would then look normal. So a render that's small enough to be suspect is
// withheld from the ratings until its time has cleared it. The ratings may then change and turn up
// more suspects. None is ever taken back, so the rounds come to an end.
pub fn judge(lineups: Map<Track, Lineup>) -> Findings {
  claim terminates

  // The rules hold by the final speeds, and not just by those of an earlier round.
  claim every track, _ in lineups { is_judged(track, lineups, result.suspects, result.speeds) }

  // No suspect counts toward any machine's speed.
  claim any all_series: List<Series> {
    identical(result.speeds, Speeds.of(all_series))
      and has_no_suspects(all_series, lineups, result.suspects)
  }

  histories = find_histories(lineups)
  var withheld = Withheld(), suspects = Map<Track, Suspects>()
  for history in histories { withhold_small_renders(edit withheld, lineups, history) }

  spec var is_first_round = true
  loop {
    invariant is_first_round or withholds(withheld, lineups, suspects)
    decreases (Int(is_first_round), unsuspected(lineups.entry_list(), suspects))

    spec before = suspects
    all_series = rated_series(lineups, withheld)
    speeds = Speeds.of(all_series)
    find_all_suspects(edit suspects, lineups, histories, speeds)

    still_withheld = withhold_suspects(lineups, suspects)
    if still_withheld == withheld {
      proof settled_series_have_no_suspects(all_series, lineups, withheld, still_withheld, suspects)
      return Findings { speeds, suspects }
    }

    prove is_first_round
        or unsuspected(lineups.entry_list(), suspects)
          < unsuspected(lineups.entry_list(), before) by {
      if not is_first_round {
        unsettled_round_found_more(lineups, withheld, still_withheld, before, suspects)
      }
    }

    spec is_first_round = false
    withheld = still_withheld
  }
}

// It isn't yet known which of the earlier versions' renders a render will be held against, so this
// takes the largest.
fn withhold_small_renders(edit withheld: Withheld, lineups: Map<Track, Lineup>, history: [Track]) {
  var largest = Map<Int, Size>()
  for at, track in history {
    lineup = lineups[track]
    var small = Set<Int>()
    for index in 0..lineup.renders.size {
      if lineup.is_small(index, largest) and not lineup.is_tiny(index) { small.add(index) }
    }

    withheld[track] = small

    // Nothing is held against the last version, so noting its sizes would only waste time.
    if at < history.size - 1 { lineup.note_sizes(edit largest) }
  }
}

// Whether a rule for dips, retries or versions could make the render suspect, at some speeds.
// `largest` has the size of each frame's largest render in the earlier versions.
fn Lineup.is_small(self, index: Int, largest: Map<Int, Size>) -> Bool {
  render = @renders[index]
  not @dips[index].is_empty()
    or @replaced_at(render.frame).any(replaced => is_tiny_beside(render.bytes, replaced.bytes))
    or (largest.get(render.frame) is some(bytes) and is_tiny_beside(render.bytes, bytes))
}

fn Lineup.note_sizes(self, edit largest: Map<Int, Size>) {
  for render in @renders {
    largest[render.frame] = max(largest.get(render.frame) else 0, render.bytes)
  }

  for render in @replaced {
    largest[render.frame] = max(largest[render.frame], render.bytes)
  }
}

fn withhold_suspects(lineups: Map<Track, Lineup>, suspects: Map<Track, Suspects>) -> Withheld {
  claim withholds(result, lineups, suspects)

  var withheld = Withheld()
  for track, lineup in lineups { withheld[track] = lineup.full_sized_among(suspects[track]) }
  withheld
}

fn Lineup.full_sized_among(self, suspects: Suspects) -> Set<Int> {
  claim @is_withholding(result, suspects)

  var positions = Set<Int>()
  for index, render in @renders {
    if suspects.has(render.frame) and not @is_tiny(index) { positions.add(index) }
  }

  positions
}

// Machines are rated on these alone.
fn rated_series(lineups: Map<Track, Lineup>, withheld: Withheld) -> List<Series> {
  claim leave_out(result, lineups, withheld)

  lineups.map((track, lineup) => Series {
    shot: track.shot,
    renders: lineup.rated(withheld[track]),
  })
}

fn Lineup.rated(self, withheld: Set<Int>) -> List<Render> {
  claim @may_rate(result, withheld)

  var kept = List<Render>()
  for index, render in @renders {
    if not withheld.has(index) and not @is_tiny(index) { kept.push(render) }
  }

  kept
}
