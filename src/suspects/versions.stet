// Holds a render against its frame in earlier versions.
part of suspects

// By frame, the renders that suspects have replaced since the last version where it wasn't suspect.
type Overwritten = Map<Int, List<Render>>

fn Lineup.find_suspect_successors(
  self,
  edit suspects: Suspects,
  overwritten: Overwritten,
  speeds: Speeds,
) {
  claim @flags_overwritten(overwritten, suspects, speeds)
  claim keeps(old suspects, suspects)

  for render in @renders {
    others = overwritten.get(render.frame) else continue
    usuals = others.map(other => Usual.of(other, speeds))
    if compare_with_largest(render, usuals, speeds) is some(found) {
      suspects[render.frame] = found
    }
  }
}

fn Lineup.note_sound_renders(
  self,
  edit earlier: Map<Int, Usual>,
  suspects: Suspects,
  speeds: Speeds,
) {
  claim @is_noted(old earlier, earlier, suspects, speeds)

  for render in @renders {
    if suspects.has(render.frame) { continue }
    earlier[render.frame] = Usual.of(render, speeds)
  }
}

fn Lineup.note_overwritten(self, edit overwritten: Overwritten, suspects: Suspects) {
  claim @carries_over(old overwritten, overwritten, suspects)

  for render in @renders {
    if not suspects.has(render.frame) { _ = overwritten.swap_remove(render.frame) }
  }

  for earlier in @replaced {
    if suspects.has(earlier.frame) { overwritten.get_or_insert(earlier.frame, []).push(earlier) }
  }
}

// For each layer of each shot, its tracks from the oldest version to the newest.
fn find_histories(lineups: Map<Track, Lineup>) -> List<List<Track>> {
  claim are_histories(result, lineups)

  tracks = lineups.keys().sorted_by(track => track.version)
  by_layer = tracks.group_by(track => (track.shot, track.layer))
  prove every track: Track { tracks.has(track) == lineups.has(track) }
  prove every i in 0..tracks.size, j in 0..i {
    tracks[j] != tracks[i] and tracks[j].version <= tracks[i].version
  }

  prove every track in tracks {
    by_layer.get((track.shot, track.layer)) is some(history) and history.has(track)
  }

  prove every key, history in by_layer { is_history(history, lineups) } by {
    prove identical(history, tracks.filter(track => (track.shot, track.layer) == key))
  }

  by_layer.values()
}
