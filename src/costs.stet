// Estimates what a frame's layer will cost, which is the time that a typical machine takes for it.
import ./ledger { Ledger, Track }
import ./speeds { Speeds }
import ./suspects { Findings, Lineup, Suspects, Suspicion, judge, line_up }

// Past the last finished frame, this many decide the estimate, so that one odd frame doesn't.
const edge_neighbors = 3

// What an estimate rests on, from the best to the roughest.
pub table Basis | title: Str {
  neighbors     | "its neighbors"
  other_version | "another version"
  other_shots   | "other shots"
}

pub data Estimate { cost: Duration, basis: Basis }

type Point { frame: Int, cost: Duration }

// The costs of a track's trusted renders, in the order of their frames.
type Curve = List<Point> where not it.is_empty()

pub type Costs {
  pub readonly speeds: Speeds,
  suspects: Map<Track, Suspects>,
  curves: Map<Track, Curve> = Map(),
  // The highest version that has a curve, for each shot and layer.
  newest: Map<(Text, Text), Int> = Map(),
  usual_by_layer: Map<Text, Duration> = Map(),
  usual: Duration? = none,
}
  claim every _, curve in @curves { is_in_order(curve) }

pub fn Costs.of(ledger: Ledger) -> Costs {
  lineups = line_up(ledger)
  Findings { speeds, suspects } = take judge(lineups)
  var costs = Costs { speeds, suspects }
  for track, lineup in lineups { costs.add_track(track, lineup) }
  costs.find_usual_costs()
  costs
}

fn Costs.add_track(edit self, track: Track, lineup: Lineup) {
  points = sound_points(lineup, @suspects[track], @speeds)
  if points.is_empty() { return }
  @curves[track] = points
  edit newest = @newest.get_or_insert((track.shot, track.layer), track.version)
  newest = max(newest, track.version)
}

fn sound_points(lineup: Lineup, suspects: Suspects, speeds: Speeds) -> List<Point> {
  claim is_in_order(result)

  var points = List<Point>()
  for at, render in lineup.renders {
    invariant is_in_order(points)
    invariant every point in points, later in lineup.renders[at..] { point.frame < later.frame }

    if suspects.has(render.frame) { continue }
    points.push(Point { frame: render.frame, cost: speeds.cost(render) })
  }

  points
}

fn Costs.find_usual_costs(edit self) {
  usual_by_track =
    @curves.map((track, curve) => (track.layer, median(curve.map(point => point.cost))))
  for layer, tracks in usual_by_track.group_by(((layer, _)) => layer) {
    @usual_by_layer[layer] = median(tracks.map(((_, cost)) => cost))
  }

  if not usual_by_track.is_empty() { @usual = median(usual_by_track.map(((_, cost)) => cost)) }
}

// Of two middle values it's the higher, since a forecast had better be late than early.
fn median(costs: [Duration]) -> Duration {
  require not costs.is_empty()

  costs.sorted()[costs.size / 2]
}

pub spec fn Costs.is_suspect(self, track: Track, frame: Int) -> Bool {
  @suspects.get(track) is some(found) and found.has(frame)
}

pub fn Costs.suspicion(self, track: Track, frame: Int) -> Suspicion? {
  claim (result is not none) == @is_suspect(track, frame)

  (try @suspects.get(track)).get(frame)
}

// Returns none only if nothing at all has been rendered that can be trusted.
pub fn Costs.estimate(self, track: Track, frame: Int) -> Estimate? {
  if @curves.get(track) is some(curve) {
    return Estimate { cost: cost_at(curve, frame), basis: :neighbors }
  }

  if @newest.get((track.shot, track.layer)) is some(version) {
    curve = @curves[Track { ..track, version }]
    return Estimate { cost: cost_at(curve, frame), basis: :other_version }
  }

  Estimate { cost: try (@usual_by_layer.get(track.layer) else @usual), basis: :other_shots }
}

spec fn is_in_order(curve: [Point]) -> Bool {
  every i in 0..curve.size, j in 0..i { curve[j].frame < curve[i].frame }
}

fn cost_at(curve: Curve, frame: Int) -> Duration {
  proved require is_in_order(curve)

  // A frame between two finished ones costs no less than the cheaper, and no more than the dearer.
  claim every i in 1..curve.size {
    if curve[i - 1].frame < frame < curve[i].frame {
      min(curve[i - 1].cost, curve[i].cost) <= result <= max(curve[i - 1].cost, curve[i].cost)
    }
  }

  next = curve.partition_point(point => point.frame < frame)
  if next == curve.size {
    return median(curve.last_items(edge_neighbors).map(point => point.cost))
  }

  after = curve[next]
  if after.frame == frame { return after.cost }
  if next == 0 {
    return median(curve.first_items(edge_neighbors).map(point => point.cost))
  }

  interpolate(curve[next - 1], after, frame)
}

fn interpolate(before: Point, after: Point, frame: Int) -> Duration {
  require before.frame < frame < after.frame
  claim min(before.cost, after.cost) <= result <= max(before.cost, after.cost)

  before.cost + (after.cost - before.cost) * (frame - before.frame) / (after.frame - before.frame)
}
