// Finds renders that finished suspiciously fast with tiny outputs, as when a texture is missing.
//
// A broken machine fails quickly, so it takes many frames in a row, and those would vouch for each
// other. So a render's witnesses are the nearest renders of other machines, one from each.
import ./ledger { Ledger, Render, Track }
import ./speeds { Speeds }

const witnesses_on_each_side = 3

// A render is suspect if its witnesses are this many times larger, and this many times slower.
const tiny_factor = 5
const fast_factor = 4

pub type Suspicion = empty | tiny_and_fast(usual_time: Duration, usual_bytes: Size)

// The renders of one track in the order of their frames, each with its witnesses' positions.
pub type Lineup {
  pub readonly renders: List<Render>,
  witnesses: List<List<Int>>,
  // A render from another track, which takes the place of all the witnesses.
  outside_witness: Render? = none,
}

// A broken machine can take a whole track, and leave no witness in it. So if it has written tiny
// files elsewhere, such a track is held up against a usual render of the same layer.
pub fn line_up(ledger: Ledger) -> List<(Track, Lineup)> {
  var lineups = ledger.tracks.map((track, renders) => {
    (track, Lineup.new(renders.values().sorted_by(render => render.frame)))
  })

  var doubted = Set<Text>(), examples = Map<Text, List<Render>>()
  for (track, lineup) in lineups {
    var example: Render? = none
    for index, render in lineup.renders {
      if lineup.is_tiny(index) {
        doubted.add(render.machine)
      } else if example is none {
        example = render
      }
    }

    if lineup.sole_machine() is none and example is some(render) {
      examples.get_or_insert(track.layer, []).push(render)
    }
  }

  for edit pair in lineups {
    machine = pair.1.sole_machine() else continue
    if not doubted.has(machine) { continue }
    renders = examples.get(pair.0.layer) else continue
    pair.1.outside_witness = renders.sorted_by(render => render.bytes)[(renders.size - 1) / 2]
  }

  lineups
}

fn Lineup.sole_machine(self) -> Text? {
  first = try @renders.first()
  if @renders.all(render => render.machine == first.machine) { first.machine } else { none }
}

fn Lineup.new(take renders: List<Render>) -> Lineup {
  var witnesses = List.filled(renders.size, List<Int>())
  var earlier = List<Int>(), later = List<Int>()
  for index in 0..renders.size { pass(renders, index, edit earlier, edit witnesses[index]) }
  for index in reverse 0..renders.size { pass(renders, index, edit later, edit witnesses[index]) }

  // If one machine has rendered them all, its own frames are the only witnesses that there are.
  for index in 0..renders.size {
    if not witnesses[index].is_empty() { continue }
    for other in index - witnesses_on_each_side..=index + witnesses_on_each_side {
      if other != index and 0 <= other < renders.size { witnesses[index].push(other) }
    }
  }

  Lineup { renders, witnesses }
}

// One step of a sweep along the track. `recent` has the last render of each of the last few
// machines, the nearest first.
fn pass(renders: [Render], index: Int, edit recent: List<Int>, edit witnesses: List<Int>) {
  recent.retain(other => renders[other].machine != renders[index].machine)
  recent.truncate(witnesses_on_each_side)
  witnesses.extend(recent)
  recent.insert(0, index)
}

// It's the lower median, so that the last empty frame before an effect begins isn't flagged.
fn Lineup.usual<T: Copy + Ordered>(self, index: Int, measure: fn(Render) -> T) -> T? {
  if @outside_witness is some(witness) { return measure(witness) }
  var values = @witnesses[index].map(other => measure(@renders[other]))
  if values.is_empty() { return none }
  values.sort()
  values[(values.size - 1) / 2]
}

fn Lineup.is_tiny(self, index: Int) -> Bool {
  bytes = @renders[index].bytes
  bytes == 0 or (@usual(index, other => other.bytes) is some(usual) and bytes * tiny_factor < usual)
}

// Machines are rated on these alone. Otherwise one that fails every frame would be rated as very
// fast, and its times would then look normal.
pub fn Lineup.full_sized(self) -> List<Render> {
  var kept = List<Render>()
  for index, render in @renders {
    if not @is_tiny(index) { kept.push(render) }
  }

  kept
}

pub fn Lineup.suspicion(self, index: Int, speeds: Speeds) -> Suspicion? {
  render = @renders[index]
  if render.bytes == 0 { return :empty }
  if not @is_tiny(index) { return none }

  usual_cost = try @usual(index, other => speeds.cost(other))
  if speeds.cost(render) * fast_factor >= usual_cost { return none }
  usual_time = speeds.rating(render.machine).time_for(usual_cost)
  :tiny_and_fast(usual_time, try @usual(index, other => other.bytes))
}
