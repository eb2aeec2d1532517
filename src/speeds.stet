// Rates each machine by comparing its frames with neighbors that other machines rendered.
//
// Slow frames prove nothing by themselves, since that part of the shot may just be heavy. So each
// shot casts one vote on a machine, however many frames and layers it has, and one vote is never
// enough.
part proofs/speeds

import ./ledger { Render }

// How long a machine takes, in thousandths of what a typical one does. It's held within a factor of
// twenty, beyond which a ratio is about the frames and not the machines.
pub type Slowness = Int where 50 <= it <= 20_000

pub const typical = 1000

// Frames that are further apart than this are too unlike to compare machines by.
const max_gap = 4

// A neighbor's time depends on its own machine's rating, so the ratings are refined in rounds.
const rounds = 6

// `shots` is the number of shots in which the machine could be compared with another.
pub type Rating { pub readonly slowness: Slowness = typical, pub readonly shots: Size = 0 }
  claim @slowness == typical or @shots >= 2

pub type Speeds { ratings: Map<Text, Rating> }

// The renders of one track of a shot, in the order of their frames.
pub data Series { shot: Text, renders: List<Render> }

type Comparison { took: Duration, neighbor_took: Duration, neighbor: Text }
  where took > 0s and neighbor_took > 0s

// A machine's comparisons, by shot.
type Evidence = Map<Text, List<Comparison>>

pub fn Speeds.of(all_series: [Series]) -> Speeds {
  // A machine is rated slow only on its own comparisons, with one vote for each shot.
  claim every machine: Text {
    if result.rating(machine).slowness > typical {
      gather_evidence(all_series).get(machine) is some(by_shot)
        and any known: Map<Text, Slowness> { result.rating(machine).is_borne_out(by_shot, known) }
    }
  }

  // However many frames, layers and versions one shot has, it can't get a machine blamed.
  claim every machine: Text {
    result.rating(machine).slowness == typical or was_compared_in_two_shots(all_series, machine)
  }

  evidence = gather_evidence(all_series)
  var known = first_guess(evidence), ratings = Map<Text, Rating>()
  for _ in 0..rounds {
    invariant is_fair(ratings, evidence)

    for machine, by_shot in evidence {
      rating = rate(by_shot, known)
      known[machine] = rating.slowness
      ratings[machine] = rating
    }
  }

  prove every machine, rating in ratings {
    rating.slowness == typical or was_compared_in_two_shots(all_series, machine)
  } by {
    two_entries_are_two_shots(evidence, all_series, machine)
  }

  Speeds { ratings }
}

fn gather_evidence(all_series: [Series]) -> Map<Text, Evidence> {
  // Each comparison is there, under the shot that it was made in, and nothing else is.
  claim is_filed_right(result, all_series) and has_no_empty_shot(result)

  var evidence = Map<Text, Evidence>()
  for at, series in all_series {
    invariant is_filed_right(evidence, all_series[..at])

    add_series(edit evidence, series)
  }

  evidence
}

fn add_series(edit evidence: Map<Text, Evidence>, series: Series) {
  claim if has_no_empty_shot(old evidence) { has_no_empty_shot(evidence) }
  claim every machine: Text, shot: Text, pair: Comparison {
    is_filed(evidence, machine, shot, pair)
      == (is_filed(old evidence, machine, shot, pair)
        or (shot == series.shot and pair.is_within(series.renders, machine)))
  }

  for index in 1..series.renders.size {
    invariant every machine: Text, shot: Text, pair: Comparison {
      is_filed(evidence, machine, shot, pair)
        == (is_filed(old evidence, machine, shot, pair)
          or (shot == series.shot and pair.is_within(series.renders.first_items(index), machine)))
    }

    before = series.renders[index - 1]
    after = series.renders[index]
    if not are_comparable(before, after) { continue }
    add_comparison(edit evidence, series.shot, before, after)
    add_comparison(edit evidence, series.shot, after, before)
  }
}

fn are_comparable(before: Render, after: Render) -> Bool {
  before.machine != after.machine
    and after.frame - before.frame <= max_gap
    and min(before.took, after.took) > 0s
}

fn add_comparison(edit evidence: Map<Text, Evidence>, shot: Str, own: Render, neighbor: Render) {
  proved require own.machine != neighbor.machine
  claim every machine: Text, other: Text, pair: Comparison {
    is_filed(evidence, machine, other, pair)
      == (is_filed(old evidence, machine, other, pair)
        or (other == shot and pair.is_of(machine, own, neighbor)))
  }

  edit by_shot = evidence.get_or_insert(own.machine, Map())
  comparison = Comparison {
    took: own.took,
    neighbor_took: neighbor.took,
    neighbor: neighbor.machine,
  }

  by_shot.get_or_insert(shot, []).push(comparison)
}

// Machines of one speed come free together, so they mostly have each other for neighbors. If all
// began as typical, a group of slow ones would keep each other so. The rounds therefore begin from
// ratings that spread out from one machine, or from one in each pool if the pools never meet.
fn first_guess(evidence: Map<Text, Evidence>) -> Map<Text, Slowness> {
  var known = Map<Text, Slowness>()
  for first in evidence.keys().sorted_by(machine => -evidence[machine].size) {
    if known.has(first) or evidence[first].size < 2 { continue }
    for machine, slowness in relative_to_median(spread_from(first, evidence, known)) {
      known[machine] = slowness
    }
  }

  known
}

// Rates one machine after another, each against just those that were reached before it. It passes
// over the machines in `taken`.
fn spread_from(
  first: Text,
  evidence: Map<Text, Evidence>,
  taken: Map<Text, Slowness>,
) -> Map<Text, Slowness> {
  var reached = Map<Text, Slowness>(), meetings = Map<Text, Evidence>()
  var newest: List<Text> = [first]
  reached[first] = typical
  for _ in 0..evidence.size {
    var met = Set<Text>()
    for machine in newest {
      for shot, comparisons in evidence[machine] {
        for pair in comparisons {
          if reached.has(pair.neighbor) or taken.has(pair.neighbor) { continue }
          edit by_shot = meetings.get_or_insert(pair.neighbor, Map())
          by_shot.get_or_insert(shot, []).push(pair.as_seen_by_neighbor(machine))
          met.add(pair.neighbor)
        }
      }
    }

    if met.is_empty() { break }
    newest.clear()
    for machine in met {
      reached[machine] = agreed_slowness(meetings[machine], reached) else continue
      newest.push(machine)
    }
  }

  reached
}

fn Comparison.as_seen_by_neighbor(self, machine: Text) -> Comparison {
  Comparison { took: @neighbor_took, neighbor_took: @took, neighbor: machine }
}

// The median vote, if two shots give it to within a tenth. Others will be rated against this
// machine, so one shot's slow stretch mustn't decide it.
fn agreed_slowness(by_shot: Evidence, known: Map<Text, Slowness>) -> Slowness? {
  votes = by_shot.map((_, comparisons) => vote(comparisons, known))
  median = cautious_median(votes)
  if votes.count(vote => (vote - median).abs() * 10 <= median) >= 2 { median } else { none }
}

// Comparisons give only ratios, so "typical" is pinned to the median machine. This is only for
// machines that were all rated against each other, since it would drag any others along.
fn relative_to_median(take known: Map<Text, Slowness>) -> Map<Text, Slowness> {
  require not known.is_empty()

  median = known.values().sorted()[(known.size - 1) / 2]
  for _, edit slowness in known { slowness = within_range(slowness * typical / median) }
  known
}

// `known` has what's believed so far of the other machines.
fn rate(by_shot: Evidence, known: Map<Text, Slowness>) -> Rating {
  claim result.is_borne_out(by_shot, known)

  votes = by_shot.map((_, comparisons) => vote(comparisons, known))
  rating = Rating.of(votes)
  prove rating.is_borne_out(by_shot, known) by {
    if rating.slowness > typical {
      votes_are_shots(votes, by_shot.entry_list(), known, rating.slowness)
    }
  }

  rating
}

// What one shot says of a machine's slowness.
fn vote(comparisons: [Comparison], known: Map<Text, Slowness>) -> Slowness {
  claim every slowness in typical + 1..result + 1 { shows_slowness(comparisons, known, slowness) }

  ratios = comparisons.map(pair => ratio(pair, known))
  prove every at in 0..ratios.size {
    if ratios[at] > typical { comparisons[at].slowness(known) >= ratios[at] }
  }

  cautious_median(ratios)
}

fn ratio(pair: Comparison, known: Map<Text, Slowness>) -> Slowness {
  claim if result > typical { pair.slowness(known) >= result }

  within_range(pair.took * (known.get(pair.neighbor) else typical) / pair.neighbor_took)
}

fn within_range(ratio: Int) -> Slowness { ratio.clamp(50, 20_000) }

// The median, or of two middle values, whatever between them is nearest to typical.
fn cautious_median(values: [Slowness]) -> Slowness {
  require not values.is_empty()
  claim if result > typical { 2 * values.count(value => value >= result) > values.size }
  claim if result < typical { 2 * values.count(value => value <= result) > values.size }

  in_order = values.sorted()
  low = in_order[(values.size - 1) / 2]
  high = in_order[values.size / 2]
  if low > typical { low } else if high < typical { high } else { typical }
}

// `votes` has one for each shot.
fn Rating.of(votes: [Slowness]) -> Rating {
  // A machine is rated no slower than it was found to be in two different shots, and in most.
  claim if result.slowness > typical {
    agreeing = votes.count(vote => vote >= result.slowness)
    agreeing >= 2 and 2 * agreeing > votes.size
  }

  claim result.shots == votes.size

  if votes.size < 2 { return Rating { shots: votes.size } }
  Rating { slowness: cautious_median(votes), shots: votes.size }
}

pub fn Rating.is_known(self) -> Bool { @shots >= 2 }

pub fn Speeds.rating(self, machine: Str) -> Rating { @ratings.get(machine) else Rating {} }

// How long a typical machine would have taken for this render.
pub fn Speeds.cost(self, render: Render) -> Duration {
  // The claims about estimates and suspects use this too.
  claim result.micros() == render.took.micros() * 1000 / @rating(render.machine).slowness

  render.took * typical / @rating(render.machine).slowness
}

// How long this machine takes for work of this cost.
pub fn Rating.time_for(self, cost: Duration) -> Duration { cost * @slowness / typical }
