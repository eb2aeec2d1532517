// Estimates what a frame's layer will cost, which is the time that a typical machine takes for it.
part proofs/costs

import ./ledger { Ledger, Track }
import ./speeds { Series, Speeds }
import ./spoiled { looks_spoiled }
import ./suspects {
  Findings, Lineup, Suspects, Suspicion, is_among, judge, line_up, spoiled_renders_are_found,
}

// Past the last finished frame, this many decide the estimate, so that one odd frame doesn't.
const edge_neighbors = 3

// What an estimate rests on, from the best to the roughest.
pub table Basis | title: Str {
  neighbors     | "its neighbors"
  other_version | "another version"
  other_shots   | "other shots"
}

pub data Estimate { cost: Duration, basis: Basis }

type Point { frame: Int, cost: Duration }

// The costs of a track's trusted renders, in the order of their frames.
type Curve = List<Point> where not it.is_empty()

// What a layer of a shot cost in its earlier versions, by frame and then by version. It has only
// the trusted renders that took some time.
type History = Map<Int, Map<Int, Duration>>

pub type Costs {
  pub readonly speeds: Speeds,
  suspects: Map<Track, Suspects>,
  curves: Map<Track, Curve>,
  // The highest version that has a curve, for each shot and layer.
  newest: Map<(Text, Text), Int>,
  histories: Map<(Text, Text), History>,
  usual_by_layer: Map<Text, Duration>,
  usual: Duration?,
}
  claim every _, curve in @curves { is_in_order(curve) }
  claim every key, version in @newest { @curves.has(Track { shot: key.0, version, layer: key.1 }) }

// What the render cost, unless it's missing or suspect.
pub spec fn Costs.trusted_cost(self, ledger: Ledger, track: Track, frame: Int) -> Duration? {
  render = try ledger.render(track, frame)
  if @is_suspect(track, frame) { none } else { @speeds.cost(render) }
}

// Whether all that estimates are made from comes from renders that aren't suspect.
pub spec fn Costs.is_drawn_from(self, ledger: Ledger) -> Bool {
  @has_usual_costs_from_curves()
    and are_from_curves(@histories, @curves)
    and every track: Track { @plots(ledger, track) }
}

pub spec fn Costs.has_spoiled(self, ledger: Ledger, track: Track, frame: Int) -> Bool {
  looks_spoiled(ledger, track, frame, @suspects, @speeds)
}

pub spec fn Costs.suspects_all_spoiled(self, ledger: Ledger) -> Bool {
  every track: Track, frame: Int {
    if @has_spoiled(ledger, track, frame) { @is_suspect(track, frame) }
  }
}

// Whether the series has only renders from one track of its shot, none of them suspect.
pub spec fn Costs.trusts(self, ledger: Ledger, series: Series) -> Bool {
  any track, _ in ledger.tracks {
    track.shot == series.shot and every render in series.renders {
      ledger.render(track, render.frame) == render and not @is_suspect(track, render.frame)
    }
  }
}

pub fn Costs.of(ledger: Ledger) -> Costs {
  claim result.is_drawn_from(ledger)
  claim result.suspects_all_spoiled(ledger)

  // No suspect makes its machine look fast.
  claim any all_series: List<Series> {
    identical(result.speeds, Speeds.of(all_series))
      and every series in all_series { result.trusts(ledger, series) }
  }

  lineups = line_up(ledger)
  Findings { speeds, suspects } = take judge(lineups)
  prove every track: Track, frame: Int {
    if looks_spoiled(ledger, track, frame, suspects, speeds) { is_among(suspects, track, frame) }
  } by {
    spoiled_renders_are_found(ledger, lineups, suspects, speeds, track, frame)
  }

  curves = plot(lineups, suspects, speeds)
  newest = newest_versions(curves)
  tracks = usual_by_track(curves)
  usual = if tracks.is_empty() { none } else { some(median(tracks.map(((_, cost)) => cost))) }
  Costs {
    speeds,
    suspects,
    curves,
    newest,
    histories: histories_of(curves, newest),
    usual_by_layer: median_by_layer(tracks),
    usual,
  }
}

fn plot(
  lineups: Map<Track, Lineup>,
  suspects: Map<Track, Suspects>,
  speeds: Speeds,
) -> Map<Track, Curve> {
  proved require every track, _ in lineups { suspects.has(track) }
  claim every _, curve in result { is_in_order(curve) }
  claim every track: Track, point: Point {
    is_plotted(result, track, point)
      == (lineups.get(track) is some(lineup)
        and suspects.get(track) is some(found)
        and is_sound_point(point, lineup, found, speeds))
  }

  var curves = Map<Track, Curve>()
  for track, lineup in lineups {
    points = sound_points(lineup, suspects[track], speeds)
    if not points.is_empty() { curves[track] = points }
  }

  curves
}

fn newest_versions(curves: Map<Track, Curve>) -> Map<(Text, Text), Int> {
  claim every key, version in result { curves.has(Track { shot: key.0, version, layer: key.1 }) }

  var versions = Map<(Text, Text), Int>()
  for track, _ in curves {
    edit newest = versions.get_or_insert((track.shot, track.layer), track.version)
    newest = max(newest, track.version)
  }

  versions
}

fn histories_of(
  curves: Map<Track, Curve>,
  newest: Map<(Text, Text), Int>,
) -> Map<(Text, Text), History> {
  claim are_from_curves(result, curves)

  var histories = Map<(Text, Text), History>()
  for track, curve in curves {
    if track.version == newest[(track.shot, track.layer)] { continue }
    edit history = histories.get_or_insert((track.shot, track.layer), Map())
    for point in curve {
      if point.cost > 0s {
        history.get_or_insert(point.frame, Map())[track.version] = point.cost
      }
    }
  }

  histories
}

fn sound_points(lineup: Lineup, suspects: Suspects, speeds: Speeds) -> List<Point> {
  claim is_in_order(result)
  claim every point: Point {
    result.has(point) == is_sound_point(point, lineup, suspects, speeds)
  }

  var points = List<Point>()
  for at, render in lineup.renders {
    invariant every point in points, later in lineup.renders[at..] { point.frame < later.frame }

    if suspects.has(render.frame) { continue }
    points.push(Point { frame: render.frame, cost: speeds.cost(render) })
  }

  points
}

// The median cost of each track, with its layer.
fn usual_by_track(curves: Map<Track, Curve>) -> List<(Text, Duration)> {
  claim every pair in result { is_on_a_curve(curves, pair.1) }

  var usual = List<(Text, Duration)>()
  for track, curve in curves {
    usual.push((track.layer, median(curve.map(point => point.cost))))
  }

  usual
}

fn median_by_layer(tracks: [(Text, Duration)]) -> Map<Text, Duration> {
  claim every _, cost in result {
    any pair in tracks { pair.1 == cost }
  }

  var medians = Map<Text, Duration>()
  for layer, group in tracks.group_by(((layer, _)) => layer) {
    medians[layer] = median(group.map(((_, cost)) => cost))
  }

  medians
}

// Of two middle values it's the higher, since a forecast had better be late than early.
fn median(costs: [Duration]) -> Duration {
  require not costs.is_empty()
  claim costs.has(result)

  costs.sorted()[costs.size / 2]
}

pub spec fn Costs.is_suspect(self, track: Track, frame: Int) -> Bool {
  @suspects.get(track) is some(found) and found.has(frame)
}

pub fn Costs.suspicion(self, track: Track, frame: Int) -> Suspicion? {
  claim (result is not none) == @is_suspect(track, frame)

  (try @suspects.get(track)).get(frame)
}

// Returns none only if nothing at all has been rendered that can be trusted.
pub fn Costs.estimate(self, track: Track, frame: Int) -> Estimate? {
  if @curves.get(track) is some(curve) {
    return Estimate { cost: @cost_at(track, curve, frame), basis: :neighbors }
  }

  if @newest.get((track.shot, track.layer)) is some(version) {
    source = Track { ..track, version }
    return Estimate { cost: @cost_at(source, @curves[source], frame), basis: :other_version }
  }

  Estimate { cost: try (@usual_by_layer.get(track.layer) else @usual), basis: :other_shots }
}

fn Costs.cost_at(self, track: Track, curve: Curve, frame: Int) -> Duration {
  proved require is_in_order(curve)

  // A frame between two finished ones costs no less than the cheaper, and no more than the dearer.
  claim every i in 1..curve.size {
    if curve[i - 1].frame < frame < curve[i].frame {
      min(curve[i - 1].cost, curve[i].cost) <= result <= max(curve[i - 1].cost, curve[i].cost)
    }
  }

  // Wherever the frame is, its cost is one on the curve that's been scaled, or else within those.
  claim (@histories.get((track.shot, track.layer)) is some(history)
      and any point in curve { scaled_cost(point, frame, track.version, history) == result })
    or ((any point in curve { point.cost <= result })
      and any point in curve { point.cost >= result })

  next = curve.partition_point(point => point.frame < frame)
  if next == curve.size {
    return @extrapolate(track, curve.last_items(edge_neighbors), frame)
  }

  after = curve[next]
  if after.frame == frame { return after.cost }
  if next == 0 {
    return @extrapolate(track, curve.first_items(edge_neighbors), frame)
  }

  interpolate(curve[next - 1], after, frame)
}

// The nearest frames may be far from this one, so earlier versions say how they compare with it.
fn Costs.extrapolate(self, track: Track, nearest: [Point], frame: Int) -> Duration {
  history =
    @histories.get((track.shot, track.layer)) else return median(nearest.map(point => point.cost))
  median(nearest.map(point => scaled_cost(point, frame, track.version, history) else point.cost))
}

// Goes by the newest earlier version that has both frames, and returns none if there's none.
fn scaled_cost(point: Point, frame: Int, version: Int, history: History) -> Duration? {
  claim if result is some(cost) {
    any earlier: Int {
      earlier < version and is_scaled_by(earlier, point, frame, history, cost)
    }
  }

  missing = try history.get(frame)
  finished = try history.get(point.frame)
  earlier = try missing.keys().filter(other => other < version and finished.has(other)).max()
  scale(point.cost, missing[earlier], finished[earlier])
}

// A result that's too long for a Duration is the longest one, as in any arithmetic on them.
fn scale(cost: Duration, times: Duration, per: Duration) -> Duration {
  // The claims about estimates use this too.
  claim if cost >= 0s and min(times, per) > 0s {
    result.micros() == min(cost.micros() * times.micros() / per.micros(), 1 << 60)
  }

  1us * (cost.micros().mul_div(times.micros(), per.micros(), :floor) else Int.max_value())
}

fn interpolate(before: Point, after: Point, frame: Int) -> Duration {
  require before.frame < frame < after.frame
  claim min(before.cost, after.cost) <= result <= max(before.cost, after.cost)

  before.cost + (after.cost - before.cost) * (frame - before.frame) / (after.frame - before.frame)
}
