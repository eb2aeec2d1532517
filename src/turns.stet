// Says whose turn it is, among shots that share the machines: the one with the fewest renders under
// way. Shots are numbered from the oldest, which wins a tie.

type Ending { at: Moment, shot: Int }

// A shot that has no work waiting ranks behind every other.
const out_of_the_running = Int.max_value()

pub type Turns {
  // How many renders each shot needs, how many it has been given, and how many are under way.
  needed: List<Int>,
  given: List<Int>,
  under_way: List<Int>,
  endings: Heap<Ending>,
  // A knockout tournament of (renders under way, shot). The shots are its second half, each place
  // before them has the lesser of places 2n and 2n + 1, and the winner is in place 1.
  bracket: List<(Int, Int)>,
}

fn is_sooner(a: Ending, b: Ending) -> Bool { a.at < b.at }

pub fn Turns.new(take needed: List<Int>) -> Turns {
  count = needed.size
  var turns = Turns {
    needed,
    given: List.filled(count, 0),
    under_way: List.filled(count, 0),
    endings: Heap.of(List<Ending>(), is_sooner),
    bracket: List.filled(count * 2, (out_of_the_running, 0)),
  }

  for shot in 0..count { turns.rank(shot) }
  turns
}

// Counts a render of the shot as under way until then.
pub fn Turns.add_job(edit self, shot: Int, ends_at: Moment) {
  @endings.push(Ending { at: ends_at, shot }, is_sooner)
  @under_way[shot] += 1
  @rank(shot)
}

// Returns the shot that gets a machine that's free at this time, and which of its renders. Time
// mustn't go back from one turn to the next, and the caller adds the job.
pub fn Turns.next(edit self, time: Moment) -> (Int, Int) {
  while @endings.peek()?.at is some(end) and end <= time {
    decreases @endings.size

    ended = @endings.pop(is_sooner) else panic("it was just seen")
    @under_way[ended.shot] -= 1
    @rank(ended.shot)
  }

  (_, shot) = @bracket[1]
  @given[shot] += 1
  (shot, @given[shot] - 1)
}

fn Turns.rank(edit self, shot: Int) {
  is_waiting = @given[shot] < @needed[shot]
  var place = @needed.size + shot
  @bracket[place] = (if is_waiting { @under_way[shot] } else { out_of_the_running }, shot)
  while place > 1 {
    place /= 2
    @bracket[place] = min(@bracket[place * 2], @bracket[place * 2 + 1])
  }
}
