// Holds a render against its frame in earlier versions.
part of suspects

// What a layer's earlier versions say of one frame.
type Precedent {
  // Its render in the newest version where that isn't suspect.
  sound: Usual? = none,
  // What its suspects have replaced in the versions since, from the oldest.
  overwritten: List<Usual> = [],
}

// By frame.
type Precedents = Map<Int, Precedent>

fn Lineup.by_sound_version(self, index: Int, precedents: Precedents, speeds: Speeds) -> Suspicion? {
  render = @renders[index]
  precedent = try precedents.get(render.frame)
  compare(render, try precedent.sound, speeds)
}

fn Lineup.by_overwritten(self, index: Int, precedents: Precedents, speeds: Speeds) -> Suspicion? {
  render = @renders[index]
  precedent = try precedents.get(render.frame)
  compare_with_largest(render, precedent.overwritten, speeds)
}

// Adds this version to the precedents, once it has been judged. A sound render starts afresh.
fn Lineup.hand_on(self, edit precedents: Precedents, suspects: Suspects, speeds: Speeds) {
  claim @is_handed_on(old precedents, precedents, suspects, speeds)

  for render in @renders {
    if suspects.has(render.frame) { continue }
    precedents[render.frame] = Precedent { sound: Usual.of(render, speeds) }
  }

  for render in @replaced {
    if not suspects.has(render.frame) { continue }
    precedents.get_or_insert(render.frame, Precedent {}).overwritten.push(Usual.of(render, speeds))
  }
}

// For each layer of each shot, its tracks from the oldest version to the newest.
fn find_histories(lineups: Map<Track, Lineup>) -> List<List<Track>> {
  claim are_histories(result, lineups)

  tracks = lineups.keys().sorted_by(track => track.version)
  by_layer = tracks.group_by(track => (track.shot, track.layer))
  prove every track: Track { tracks.has(track) == lineups.has(track) }
  prove every i in 0..tracks.size, j in 0..i {
    tracks[j] != tracks[i] and tracks[j].version <= tracks[i].version
  }

  prove every track in tracks {
    by_layer.get((track.shot, track.layer)) is some(history) and history.has(track)
  }

  prove every key, history in by_layer { is_history(history, lineups) } by {
    prove identical(history, tracks.filter(track => (track.shot, track.layer) == key))
  }

  by_layer.values()
}

fn find_all_suspects(
  edit suspects: Map<Track, Suspects>,
  lineups: Map<Track, Lineup>,
  histories: [List<Track>],
  speeds: Speeds,
) {
  proved require are_histories(histories, lineups)
  claim every track, _ in lineups { is_judged(track, lineups, suspects, speeds) }
  claim keeps_all(old suspects, suspects)

  for at, history in histories {
    invariant keeps_all(old suspects, suspects)
    invariant every done in histories[..at], track in done {
      is_judged(track, lineups, suspects, speeds)
    }

    spec before = suspects
    find_suspects_in(edit suspects, lineups, history, speeds)
    prove every done in histories[..at], track in done {
      is_judged(track, lineups, suspects, speeds)
    } by {
      if not history.has(track) { stays_judged(track, lineups, before, suspects, speeds) }
    }
  }
}

fn find_suspects_in(
  edit suspects: Map<Track, Suspects>,
  lineups: Map<Track, Lineup>,
  history: [Track],
  speeds: Speeds,
) {
  proved require is_history(history, lineups)
  claim every track in history { is_judged(track, lineups, suspects, speeds) }
  claim every track: Track {
    history.has(track) or identical(suspects.get(track), (old suspects).get(track))
  }

  claim keeps_all(old suspects, suspects)

  var precedents = Precedents()
  for at, track in history {
    invariant every done in history[..at] { is_judged(done, lineups, suspects, speeds) }
    invariant keeps_all(old suspects, suspects)
    invariant at == history.size
      or has_precedents(history[at], precedents, lineups, suspects, speeds)

    lineup = lineups[track]
    spec before = suspects
    spec inherited = precedents
    lineup.find_suspects(edit suspects.get_or_insert(track, Map()), precedents, speeds)
    prove every other: Track {
      other == track or identical(suspects.get(other), before.get(other))
    }

    prove every done in history[..at] { is_judged(done, lineups, suspects, speeds) } by {
      stays_judged(done, lineups, before, suspects, speeds)
    }

    proof keeps_precedents(track, precedents, lineups, before, suspects, speeds)
    proof is_now_judged(track, precedents, lineups, suspects, speeds)

    // Nothing is held against the last version, so handing that on would only waste time.
    if at < history.size - 1 {
      lineup.hand_on(edit precedents, suspects[track], speeds)
      proof next_has_precedents(history, at, inherited, precedents, lineups, suspects, speeds)
    }
  }
}
