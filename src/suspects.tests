import sim
import ./costs { Costs }
import ./entry { Done, Entry }
import ./forecast { Forecast }
import ./helpers/nights { costs_after, farm_after }
import ./helpers/samples { beauty, done_of, minute, plan_of }

table time_and_size(kind: u8) -> (Duration, Size) {
  'x'  => (5s, 900)
  'f'  => (5s, 5_000_000)
  't'  => (10m, 50_000)
  'b'  => (10m, 49_999)
  '0'  => (10m, 0)
  else => (10m, 5_000_000)
}

test "what's usual comes from the witnesses, or else the dip, or else the earlier version" {
  var finished = List<Done>()
  for frame in 1..=18 {
    (took, bytes) = match frame {
      4 | 9..=13 | 16..=18 => (4s, 900)
      5 | 8 => (8m, 4_000_000)
      else => (10m, 5_000_000)
    }

    finished.push(done_of("chase", frame, "node{frame}", took, bytes))
    finished.push(done_of("chase", frame, "node{frame}", 20m, 9_000_000, version: 0))
  }

  costs = costs_after(finished)
  expect costs.suspicion(beauty, 4) == :far_below(10m, 5_000_000)
  expect costs.suspicion(beauty, 11) == :far_below(8m, 4_000_000)
  expect costs.suspicion(beauty, 18) == :far_below(20m, 9_000_000)
}

test "what a retry replaced says what's usual only if no other rule applies" {
  retried = [done_of("chase", 1, took: 20m, bytes: 9_000_000), done_of("chase", 1, "dud", 4s, 900)]
  expect costs_after(retried).suspicion(beauty, 1) == :far_below(20m, 9_000_000)
  other = each(done_of("chase", 2), done_of("chase", 1, version: 0))
  expect costs_after(retried + [other]).suspicion(beauty, 1) == :far_below(10m, 5_000_000)
}

// The rest draws whole nights, and holds the forecast up against a slow reading of the rules.

const frames_in_shot = 16

// These lie on both sides of a hundredth, a fifth and a quarter of each other.
const drawn_sizes = [
  0, 2000, 2000, 100_000, 399_999, 400_000, 7_999_999, 8_000_000, 40_000_000, 300_000_000,
]

const drawn_times = [0s, 4s, 4s, 30s, 60s, 149s, 150s, 600s, 3000s]

// How long each machine takes, in halves of the drawn time.
const drawn_paces = [2, 2, 6, 1, 2, 2, 2, 2]

// Each track is rendered in full, but for a few gaps, by some of the machines. Then stretches of it
// are rendered again, and may come out as anything, on those machines or on others.
fn draw_night(shots: Int) -> List<Done> {
  var night = List<Done>()
  for shot in ["chase", "calm", "blast"][..shots] {
    for version in sim.one_of([[1, 2, 4], [4, 1, 2], [2, 4, 1]])[..1 + Sim.below(3)] {
      for layer in ["beauty", "fx"] {
        full = done_of(shot, 1, took: 600s, bytes: 40_000_000, version: version, layer: layer)
        draw_stretch(edit night, full, frames_in_shot, first_machine: 0)
        for _ in 0..Sim.below(4) {
          frame = 1 + Sim.below(frames_in_shot)
          odd = Done {
            ..full,
            frame,
            seconds: sim.one_of(drawn_times),
            bytes: sim.one_of(drawn_sizes),
          }

          last = frame + Sim.below(frames_in_shot - frame + 1)
          draw_stretch(edit night, odd, last, first_machine: sim.one_of([0, 4]))
        }
      }
    }
  }

  night
}

fn draw_stretch(edit night: List<Done>, first: Done, last: Int, first_machine: Int) {
  machines = 1 + Sim.below(drawn_paces.size - first_machine)
  for frame in first.frame..=last {
    if Sim.below(8) == 7 { continue }
    machine = first_machine + frame % machines
    seconds = first.seconds * drawn_paces[machine] / 2
    night.push(Done { ..first, frame, machine: "node{machine}", seconds })
  }
}

// Announces each render's version just before it.
fn log_of(night: [Done]) -> List<Entry> {
  night.flat_map(done => {
    plan = plan_of(done.shot, frames_in_shot, done.version, ["beauty", "fx"])
    [Entry.shot(plan), :done(done)]
  })
}

fn is_far_below(render: Render, others: [Render], speeds: Speeds) -> Bool {
  others.all(other => render.bytes * 100 < other.bytes) or others.all(other => {
    render.bytes * 5 < other.bytes and speeds.cost(render) * 4 < speeds.cost(other)
  })
}

fn lower_median<T: Copy + Ordered>(values: [T]) -> T { values.sorted()[(values.size - 1) / 2] }

fn is_from_one_machine(renders: [Render]) -> Bool {
  Set.of(renders.map(render => render.machine)).size == 1
}

// Walks away from the render in each direction, and takes the first from each of three machines.
fn nearest_in_track(renders: [Render], render: Render) -> List<Render> {
  is_alone = is_from_one_machine(renders)
  var nearest = List<Render>()
  for is_after in [false, true] {
    side = renders
      .filter(other => other.frame != render.frame and (other.frame > render.frame) == is_after)
      .sorted_by(other => (other.frame - render.frame).abs())
    var picked = List<Render>()
    for other in side {
      is_new = (picked + [render]).all(seen => seen.machine != other.machine)
      if is_new or is_alone { picked.push(other) }
    }

    nearest.extend(picked.first_items(3))
  }

  nearest
}

fn is_tiny_among(render: Render, nearest: [Render]) -> Bool {
  render.bytes == 0
    or (not nearest.is_empty() and render.bytes * 5 < lower_median(nearest.map(it => it.bytes)))
}

fn is_tiny_in_track(renders: [Render], render: Render) -> Bool {
  is_tiny_among(render, nearest_in_track(renders, render))
}

// Each of its lines counts, and is judged in the place of the render that the frame has now.
fn has_written_tiny_files(night: [Done], ledger: Ledger, machine: Str) -> Bool {
  night.filter(done => done.machine == machine).any(done => {
    track = ledger.tracks[Track { shot: done.shot, version: done.version, layer: done.layer }]
    is_tiny_in_track(track.values(), Render { ..track[done.frame], bytes: done.bytes })
  })
}

// A render of the layer from elsewhere, if the track has to be held against one too.
fn stand_in_for(night: [Done], ledger: Ledger, track: Track) -> Render? {
  own = ledger.tracks[track].values()
  if not is_from_one_machine(own) or not has_written_tiny_files(night, ledger, own[0].machine) {
    return none
  }

  var examples = List<Render>()
  for other, by_frame in ledger.tracks {
    renders = by_frame.values().sorted_by(render => render.frame)
    if other.layer != track.layer or is_from_one_machine(renders) { continue }
    examples.push(renders.first_where(it => not is_tiny_in_track(renders, it)) else continue)
  }

  if examples.is_empty() { return none }
  examples.sorted_by(example => example.bytes)[(examples.size - 1) / 2]
}

// The groups that count as a render's nearest: those in its track, and then any stand-in.
type Nearest = List<List<Render>>

// Each of the track's renders in order, with its nearest.
fn with_nearest(night: [Done], ledger: Ledger, track: Track) -> List<(Render, Nearest)> {
  renders = ledger.tracks[track].values().sorted_by(render => render.frame)
  stand_in = stand_in_for(night, ledger, track)
  renders.map(render => {
    var nearest: Nearest = [nearest_in_track(renders, render)]
    if stand_in is some(other) { nearest.push([other]) }
    (render, nearest)
  })
}

// What the alert should say, if the render is empty or far below its nearest.
fn suspicion_among(render: Render, nearest: [Render], speeds: Speeds) -> Suspicion? {
  if render.bytes == 0 { return :empty }
  if not is_tiny_among(render, nearest) { return none }
  cost = lower_median(nearest.map(other => speeds.cost(other)))
  bytes = lower_median(nearest.map(other => other.bytes))
  if speeds.cost(render) * 4 >= cost and render.bytes * 100 >= bytes { return none }
  :far_below(speeds.rating(render.machine).time_for(cost), bytes)
}

fn first_suspicion(render: Render, nearest: Nearest, speeds: Speeds) -> Suspicion? {
  nearest.filter_map(group => suspicion_among(render, group, speeds)).first()
}

// Tries every run that the render is part of.
fn is_spoiled_in_dip(track: Map<Int, Render>, render: Render, speeds: Speeds) -> Bool {
  renders = track.values()
  bounds = renders.filter(other => is_far_below(render, [other], speeds))
  bounds.any(before => bounds.any(after => {
    run = renders.filter(other => before.frame < other.frame < after.frame)
    run.has(render)
      and run.all(other => other.bytes * 5 < min(before.bytes, after.bytes))
      and is_far_below(render, [before, after], speeds)
  }))
}

// Counts down through the earlier versions.
fn newest_sound_before(ledger: Ledger, track: Track, frame: Int, costs: Costs) -> Render? {
  for version in reverse 0..track.version {
    earlier = Track { ..track, version }
    other = ledger.render(earlier, frame) else continue
    if costs.suspicion(earlier, frame) is none { return other }
  }

  none
}

fn is_spoiled_since_earlier(ledger: Ledger, track: Track, render: Render, costs: Costs) -> Bool {
  newest_sound_before(ledger, track, render.frame, costs) is some(other)
    and is_far_below(render, [other], costs.speeds)
}

// Reads the whole night again for the frame's other tries that the render is far below.
fn far_better_tries(night: [Done], track: Track, render: Render, speeds: Speeds) -> List<Render> {
  night
    .filter(done => Track { shot: done.shot, version: done.version, layer: done.layer } == track)
    .filter(done => done.frame == render.frame)
    .map(done => Render {
      frame: done.frame,
      at: done.at,
      machine: done.machine,
      took: done.seconds,
      bytes: done.bytes,
    })
    .filter(other => is_far_below(render, [other], speeds))
}

// Counts down through the earlier versions, for as long as the frame is missing or suspect.
fn far_better_overwritten(
  night: [Done],
  ledger: Ledger,
  track: Track,
  render: Render,
  costs: Costs,
) -> List<Render> {
  var better = List<Render>()
  for version in reverse 0..track.version {
    earlier = Track { ..track, version }
    last = ledger.render(earlier, render.frame) else continue
    if costs.suspicion(earlier, render.frame) is none { break }
    better.extend(far_better_tries(night, earlier, render, costs.speeds).filter(it => it != last))
  }

  better
}

fn is_spoiled(night: [Done], ledger: Ledger, track: Track, render: Render, costs: Costs) -> Bool {
  is_spoiled_in_dip(ledger.tracks[track], render, costs.speeds)
    or is_spoiled_since_earlier(ledger, track, render, costs)
    or not far_better_tries(night, track, render, costs.speeds).is_empty()
    or not far_better_overwritten(night, ledger, track, render, costs).is_empty()
}

test "no shot with a spoiled render is watchable" (_seed: u64) {
  night = draw_night(1 + Sim.below(3))
  farm = farm_after(log_of(night))
  forecast = Forecast.of(farm, minute(5), minute(6000))
  for track, renders in farm.ledger.tracks {
    for frame, render in renders {
      if not is_spoiled(night, farm.ledger, track, render, forecast.costs) { continue }
      expect forecast.costs.suspicion(track, frame) is not none
      for shot in forecast.shots {
        if (shot.plan.shot, shot.plan.version) != (track.shot, track.version) { continue }
        expect not shot.verdict.is_watchable
      }
    }
  }
}

test "a render that's far below its nearest is suspect, and they say what's usual" (_seed: u64) {
  night = draw_night(1 + Sim.below(3))
  farm = farm_after(log_of(night))
  costs = Costs.of(farm.ledger)
  for track, _ in farm.ledger.tracks {
    for (render, nearest) in with_nearest(night, farm.ledger, track) {
      expected = first_suspicion(render, nearest, costs.speeds) else continue
      expect costs.suspicion(track, render.frame) == expected
    }
  }
}

// A shot of one frame, in one version, has nothing else that a render could be held against.
test "after any run of retries, the largest that the last is far below says what's usual" (
  _seed: u64,
) {
  night = List.filled_by(1 + Sim.below(8), _ => {
    (took, bytes) = (sim.one_of(drawn_times), sim.one_of(drawn_sizes[1..]))
    done_of("chase", 1, sim.one_of(["ada", "bea"]), took, bytes)
  })

  ledger = farm_after(log_of(night)).ledger
  costs = Costs.of(ledger)
  track = Track { shot: "chase", version: 1, layer: "beauty" }
  better = far_better_tries(night, track, ledger.tracks[track][1], costs.speeds)
  match costs.suspicion(track, 1) {
    some(:far_below(time, bytes)) => {
      expect better.map(other => other.bytes).max() == bytes
      expect better.any(other => (other.took, other.bytes) == (time, bytes))
    }
    found => expect found is none and better.is_empty()
  }
}

// The shot has one frame, so only its versions and retries count.
test "if no other rule applies, the largest that a suspect overwrote says what's usual" (
  _seed: u64,
) {
  night = List.filled_by(1 + Sim.below(12), count => {
    (took, bytes) = (sim.one_of(drawn_times), sim.one_of(drawn_sizes))
    done_of("chase", 1, "ada", took, bytes, version: 1 + Sim.below(4), at: minute(count))
  })

  ledger = farm_after(log_of(night)).ledger
  costs = Costs.of(ledger)
  for track, renders in ledger.tracks {
    render = renders[1]
    if render.bytes == 0 { continue }
    var better = far_better_tries(night, track, render, costs.speeds)
    if is_spoiled_since_earlier(ledger, track, render, costs) {
      better = [newest_sound_before(ledger, track, 1, costs) else panic("it's spoiled since one")]
    }

    if better.is_empty() {
      better = far_better_overwritten(night, ledger, track, render, costs)
    }

    match costs.suspicion(track, 1) {
      some(:far_below(time, bytes)) => {
        expect better.map(other => other.bytes).max() == bytes
        expect better.any(other => (other.took, other.bytes) == (time, bytes))
      }
      found => expect found is none and better.is_empty()
    }
  }
}

// A drawn night seldom has odd frames in a track that one machine rendered alone.
test "each pattern of spoiled frames on a lone machine is judged as the slow reading says" {
  pattern = each(0..128)
  renders = List.filled_by(7, frame => {
    (took, bytes) = time_and_size(if ((pattern >> frame) & 1) == 1 { 'x' } else { '.' })
    Render { frame, at: minute(0), machine: "ada", took, bytes }
  })

  lineup = Lineup.new(renders)
  speeds = Speeds.of([])
  for index, render in renders {
    expect lineup.by_witnesses(index, speeds)
      == suspicion_among(render, nearest_in_track(renders, render), speeds)
  }
}

// Each machine works on just one of the shots, so all of them are typical.
test "what other machines make of another shot never clears a suspect" (_seed: u64) {
  var own = List<Done>(), other = List<Done>()
  for frame in 1..=2 + Sim.below(5) {
    machine = sim.one_of(["ada", "ada", "ada", "bea"])
    own.push(done_of("chase", frame, machine, sim.one_of(drawn_times), sim.one_of(drawn_sizes)))
  }

  for frame, machine in ["cy", "di"] {
    other.push(done_of("calm", frame, machine, sim.one_of(drawn_times), sim.one_of(drawn_sizes)))
  }

  track = Track { shot: "chase", version: 1, layer: "beauty" }
  before = Costs.of(farm_after(log_of(own)).ledger)
  after = Costs.of(farm_after(log_of(own + other)).ledger)
  for done in own {
    if before.suspicion(track, done.frame) is none { continue }
    expect after.suspicion(track, done.frame) is not none
  }
}

// The middle frames of the calm are tried any number of times, and each try may be spoiled.
test "a layer that one machine spoiled is suspect if it ever spoiled another frame" (_seed: u64) {
  var night = List.filled_by(9, index => done_of("calm", index + 1, "node{index}"))
  night.push(done_of("chase", 1, "dud", 4s, 900))
  var has_spoiled_another = false
  for _ in 0..Sim.below(8) {
    machine = sim.one_of(["dud", "ada", "node0"])
    (took, bytes) = time_and_size("..x0"[Sim.below(4)])
    night.push(done_of("calm", 4 + Sim.below(3), machine, took, bytes))
    if machine == "dud" and bytes <= 900 { has_spoiled_another = true }
  }

  costs = Costs.of(farm_after(log_of(night)).ledger)
  track = Track { shot: "chase", version: 1, layer: "beauty" }
  expect (costs.suspicion(track, 1) is not none) == has_spoiled_another
}

// With one shot every machine is typical, so there's just one answer.
test "nothing is suspect but by a rule" (_seed: u64) {
  night = draw_night(1)
  farm = farm_after(log_of(night))
  costs = Costs.of(farm.ledger)
  for track, _ in farm.ledger.tracks {
    for (render, nearest) in with_nearest(night, farm.ledger, track) {
      fits_a_rule = first_suspicion(render, nearest, costs.speeds) is not none
        or is_spoiled(night, farm.ledger, track, render, costs)
      expect (costs.suspicion(track, render.frame) is not none) == fits_a_rule
    }
  }
}

test "suspects are left out of ratings and estimates, and full-sized others aren't" (_seed: u64) {
  night = draw_night(2 + Sim.below(2))
  farm = farm_after(log_of(night))
  costs = Costs.of(farm.ledger)
  var series = List<Series>()
  for track, _ in farm.ledger.tracks {
    var sound = List<Render>(), full_sized = List<Render>()
    for (render, nearest) in with_nearest(night, farm.ledger, track) {
      if costs.suspicion(track, render.frame) is not none { continue }
      sound.push(render)
      if not nearest.any(group => is_tiny_among(render, group)) { full_sized.push(render) }
    }

    series.push(Series { shot: track.shot, renders: full_sized })
    sound_costs = sound.map(render => costs.speeds.cost(render))
    for frame in 1..=frames_in_shot {
      estimate = costs.estimate(track, frame) else continue
      expect (estimate.basis is :neighbors) == not sound.is_empty()
      if sound.is_empty() { continue }

      // These are scaled, and costs.tests has their exact values.
      is_beyond = frame < sound[0].frame or frame > sound[sound.size - 1].frame
      if is_beyond and newest_sound_before(farm.ledger, track, frame, costs) is not none {
        continue
      }

      expect sound_costs.any(cost => cost <= estimate.cost)
      expect sound_costs.any(cost => cost >= estimate.cost)
    }
  }

  expect costs.speeds == Speeds.of(series)
}
