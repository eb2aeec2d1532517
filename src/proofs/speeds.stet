// The terms that the claims about ratings use, and their lemmas.
part of speeds

// Whether the comparison is of this machine's render with another machine's.
spec fn Comparison.is_of(self, machine: Text, own: Render, neighbor: Render) -> Bool {
  own.machine == machine
    and neighbor.machine != machine
    and (@took, @neighbor_took, @neighbor) == (own.took, neighbor.took, neighbor.machine)
}

// Whether it's of two of these renders that are side by side, and at most four frames apart.
spec fn Comparison.is_within(self, renders: [Render], machine: Text) -> Bool {
  any index in 1..renders.size {
    (before, after) = (renders[index - 1], renders[index])
    after.frame - before.frame <= 4
      and (@is_of(machine, before, after) or @is_of(machine, after, before))
  }
}

spec fn Comparison.is_from(self, all_series: [Series], machine: Text, shot: Text) -> Bool {
  any series in all_series { series.shot == shot and @is_within(series.renders, machine) }
}

spec fn is_filed(
  evidence: Map<Text, Evidence>,
  machine: Text,
  shot: Text,
  pair: Comparison,
) -> Bool {
  evidence.get(machine) is some(by_shot)
    and by_shot.get(shot) is some(comparisons)
    and comparisons.has(pair)
}

// Whether most of a shot's comparisons make the machine at least this slow.
spec fn shows_slowness(
  comparisons: [Comparison],
  known: Map<Text, Slowness>,
  slowness: Int,
) -> Bool {
  2 * comparisons.count(pair => pair.slowness(known) >= slowness) > comparisons.size
}

spec fn Comparison.slowness(self, known: Map<Text, Slowness>) -> Int {
  @took.micros() * (known.get(@neighbor) else 1000) / @neighbor_took.micros()
}

// Whether the rating is no slower than two different shots show, and most.
spec fn Rating.is_borne_out(self, by_shot: Evidence, known: Map<Text, Slowness>) -> Bool {
  agreeing = by_shot.entry_list().count(shot => shows_slowness(shot.value, known, @slowness))
  @shots == by_shot.size
    and (@slowness <= typical or (agreeing >= 2 and 2 * agreeing > by_shot.size))
}

spec fn is_fair(ratings: Map<Text, Rating>, evidence: Map<Text, Evidence>) -> Bool {
  every machine, rating in ratings {
    evidence.get(machine) is some(by_shot)
      and any known: Map<Text, Slowness> { rating.is_borne_out(by_shot, known) }
  }
}

spec fn is_filed_right(evidence: Map<Text, Evidence>, all_series: [Series]) -> Bool {
  every machine: Text, shot: Text, pair: Comparison {
    is_filed(evidence, machine, shot, pair) == pair.is_from(all_series, machine, shot)
  }
}

proof fn two_entries_are_two_shots(
  evidence: Map<Text, Evidence>,
  all_series: [Series],
  machine: Text,
) {
  require is_filed_right(evidence, all_series), has_no_empty_shot(evidence)
  claim if evidence.get(machine) is some(by_shot) and by_shot.size >= 2 {
    was_compared_in_two_shots(all_series, machine)
  }

  if evidence.get(machine) is some(by_shot) and by_shot.size >= 2 {
    spec one = by_shot.entry_list()[0]
    spec other = by_shot.entry_list()[1]
    prove is_filed(evidence, machine, one.key, one.value[0])
      and is_filed(evidence, machine, other.key, other.value[0])
  }
}

spec fn was_compared_in_two_shots(all_series: [Series], machine: Text) -> Bool {
  any one: Text, other: Text {
    one != other
      and was_compared(all_series, machine, one)
      and was_compared(all_series, machine, other)
  }
}

spec fn was_compared(all_series: [Series], machine: Text, shot: Text) -> Bool {
  any pair: Comparison { pair.is_from(all_series, machine, shot) }
}

spec fn has_no_empty_shot(evidence: Map<Text, Evidence>) -> Bool {
  every _, by_shot in evidence {
    every _, comparisons in by_shot { comparisons.size > 0 }
  }
}

proof fn votes_are_shots(
  votes: [Slowness],
  shots: [MapEntry<Text, List<Comparison>>],
  known: Map<Text, Slowness>,
  slowness: Int,
) {
  require votes.size == shots.size
  require every at, vote in votes {
    if vote >= slowness { shows_slowness(shots[at].value, known, slowness) }
  }

  claim votes.count(vote => vote >= slowness)
    <= shots.count(shot => shows_slowness(shot.value, known, slowness))

  if votes.size > 0 {
    votes_are_shots(votes[..votes.size - 1], shots[..shots.size - 1], known, slowness)
  }
}
