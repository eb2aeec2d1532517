// Holds a render against its frame in earlier versions.
part of suspects

// What a layer's earlier versions say of one frame.
type Precedent {
  // Its render in the newest version where that isn't suspect.
  sound: Usual? = none,
  // What its suspects have replaced in the versions since, from the oldest.
  overwritten: List<Usual> = [],
}

// By frame.
type Precedents = Map<Int, Precedent>

fn Lineup.by_sound_version(self, index: Int, precedents: Precedents, speeds: Speeds) -> Suspicion? {
  render = @renders[index]
  precedent = try precedents.get(render.frame)
  compare(render, try precedent.sound, speeds)
}

fn Lineup.by_overwritten(self, index: Int, precedents: Precedents, speeds: Speeds) -> Suspicion? {
  render = @renders[index]
  precedent = try precedents.get(render.frame)
  compare_with_largest(render, precedent.overwritten, speeds)
}

// Adds this version to the precedents, once it has been judged. A sound render starts afresh.
fn Lineup.hand_on(self, edit precedents: Precedents, suspects: Suspects, speeds: Speeds) {
  claim @is_handed_on(old precedents, precedents, suspects, speeds)

  for render in @renders {
    if suspects.has(render.frame) { continue }
    precedents[render.frame] = Precedent { sound: Usual.of(render, speeds) }
  }

  for render in @replaced {
    if not suspects.has(render.frame) { continue }
    precedents.get_or_insert(render.frame, Precedent {}).overwritten.push(Usual.of(render, speeds))
  }
}

// For each layer of each shot, its tracks from the oldest version to the newest.
fn find_histories(lineups: Map<Track, Lineup>) -> List<List<Track>> {
  claim are_histories(result, lineups)

  tracks = lineups.keys().sorted_by(track => track.version)
  by_layer = tracks.group_by(track => (track.shot, track.layer))
  prove every track: Track { tracks.has(track) == lineups.has(track) }
  prove every i in 0..tracks.size, j in 0..i {
    tracks[j] != tracks[i] and tracks[j].version <= tracks[i].version
  }

  prove every track in tracks {
    by_layer.get((track.shot, track.layer)) is some(history) and history.has(track)
  }

  prove every key, history in by_layer { is_history(history, lineups) } by {
    prove identical(history, tracks.filter(track => (track.shot, track.layer) == key))
  }

  by_layer.values()
}
