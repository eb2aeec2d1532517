// Judges the renders that are under way: when each should end, and whether it looks hung.
import ./costs { Basis, Costs }
import ./entry { Attempt }
import ./ledger { Track, track_of_attempt }

// A quick frame can take several times as long just by waiting for its files.
const min_overrun = 5m

// How many times its estimate a render may take. A rough estimate earns it more patience.
table patience(basis: Basis) -> Int {
  :neighbors                     => 3
  :other_version or :other_shots => 10
}

// `expected` is for the machine that has the job. It and `ends_at` are none if there's nothing to
// estimate from.
pub data Job {
  attempt: Attempt,
  elapsed: Duration,
  expected: Duration? = none,
  ends_at: Moment? = none,
  is_hung: Bool = false,
}

pub spec fn Job.is_for(self, track: Track, frame: Int) -> Bool {
  (@attempt.shot, @attempt.version, @attempt.layer, @attempt.frame)
    == (track.shot, track.version, track.layer, frame)
}

pub fn Job.of(attempt: Attempt, costs: Costs, now: Moment) -> Job {
  claim result.attempt == attempt

  // A machine whose clock is ahead has still started by now.
  elapsed = max(now - attempt.at, 0s)
  estimate = costs.estimate(track_of_attempt(attempt), attempt.frame)
    else return Job { attempt, elapsed }
  expected = costs.speeds.rating(attempt.machine).time_for(estimate.cost)

  // A render that's overdue isn't about to end, and the longer it has run the more it has left.
  remaining = max(expected - elapsed, elapsed / 10)
  is_hung = elapsed > max(expected * patience(estimate.basis), expected + min_overrun)
  Job { attempt, elapsed, expected, ends_at: now + remaining, is_hung }
}

// Compares two jobs for the same render.
pub fn Job.is_better_hope_than(self, other: Job) -> Bool {
  if @is_hung != other.is_hung { return other.is_hung }
  @ends_at is some(own) and other.ends_at is some(others) and own < others
}
