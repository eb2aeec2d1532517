// Holds a render against its witnesses, which are the nearest renders of other machines, one from
// each. A broken machine fails quickly, so it takes many frames in a row, and those would vouch for
// each other.
part of suspects

const witnesses_on_each_side = 3

// An empty render needs no witnesses.
fn Lineup.by_witnesses(self, index: Int, speeds: Speeds) -> Suspicion? {
  render = @renders[index]
  if render.bytes == 0 { return :empty }
  if not @is_tiny(index) { return none }

  if usual_among(@witnesses[index], other => speeds.cost(@renders[other])) is some(cost)
      and @usual_sizes[index] is some(bytes)
      and compare(render, Usual { cost, bytes }, speeds) is some(found) {
    return found
  }

  witness = try @outside_witness
  compare(render, Usual.of(witness, speeds), speeds)
}

// It's the lower median, so that the last empty frame before an effect begins isn't flagged.
fn usual_among<T: Copy + Ordered>(witnesses: [Int], measure: fn(Int) -> T) -> T? {
  var values = witnesses.map(measure)
  if values.is_empty() { return none }
  values.sort()
  values[(values.size - 1) / 2]
}

fn Lineup.is_tiny(self, index: Int) -> Bool { @would_be_tiny(index, @renders[index].bytes) }

fn Lineup.would_be_tiny(self, index: Int, bytes: Size) -> Bool {
  bytes == 0
    or (@usual_sizes[index] is some(usual) and is_tiny_beside(bytes, usual))
    or (@outside_witness is some(witness) and is_tiny_beside(bytes, witness.bytes))
}

// The positions of each render's witnesses.
fn find_witnesses(renders: [Render]) -> List<List<Int>> {
  var witnesses = List.filled(renders.size, List<Int>())
  var before = List<Int>(), after = List<Int>()
  for index in 0..renders.size { pass(renders, index, edit before, edit witnesses[index]) }
  for index in reverse 0..renders.size { pass(renders, index, edit after, edit witnesses[index]) }

  // If one machine has rendered them all, its own frames are the only witnesses that there are.
  for index in 0..renders.size {
    if not witnesses[index].is_empty() { continue }
    for other in index - witnesses_on_each_side..=index + witnesses_on_each_side {
      if other != index and 0 <= other < renders.size { witnesses[index].push(other) }
    }
  }

  witnesses
}

// One step of a sweep along the track. `recent` has the last render of each of the last few
// machines, the nearest first.
fn pass(renders: [Render], index: Int, edit recent: List<Int>, edit witnesses: List<Int>) {
  recent.retain(other => renders[other].machine != renders[index].machine)
  recent.truncate(witnesses_on_each_side)
  witnesses.extend(recent)
  recent.insert(0, index)
}

// A broken machine can take a whole track, and leave no witness in it. So if it has written tiny
// files elsewhere, such a track is also held against a usual render of the same layer.
fn find_outside_witnesses(edit lineups: Map<Track, Lineup>) {
  claim every track: Track {
    lineups.get(track)?.renders == (old lineups).get(track)?.renders
      and lineups.get(track)?.replaced == (old lineups).get(track)?.replaced
  }

  var doubted = Set<Text>(), examples = Map<Text, List<Render>>()
  for track, lineup in lineups {
    var example: Render? = none
    for index, render in lineup.renders {
      if lineup.is_tiny(index) {
        doubted.add(render.machine)
      } else if example is none {
        example = render
      }
    }

    for replaced in lineup.replaced {
      if lineup.would_be_tiny(lineup.position_of(replaced.frame), replaced.bytes) {
        doubted.add(replaced.machine)
      }
    }

    if lineup.sole_machine() is none and example is some(render) {
      examples.get_or_insert(track.layer, []).push(render)
    }
  }

  for track, edit lineup in lineups {
    machine = lineup.sole_machine() else continue
    if not doubted.has(machine) { continue }
    renders = examples.get(track.layer) else continue
    lineup.outside_witness = renders.sorted_by(render => render.bytes)[(renders.size - 1) / 2]
  }
}

fn Lineup.sole_machine(self) -> Text? {
  first = try @renders.first()
  if @renders.all(render => render.machine == first.machine) { first.machine } else { none }
}
