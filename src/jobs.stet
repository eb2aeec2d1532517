// Judges the renders that are under way: when each should end, and whether it looks hung.
import ./costs { Basis, Costs }
import ./entry { Attempt }
import ./facts { is_being_tried, is_stuck }
import ./farm { Farm }
import ./ledger { Track, track_of_attempt }

// A quick frame can take several times as long just by waiting for its files.
const min_overrun = 5m

// How many times its estimate a render may take. A rough estimate earns it more patience.
table patience(basis: Basis) -> Int {
  :neighbors                     => 3
  :other_version or :other_shots => 10
}

// `expected` is for the machine that has the job. It and `ends_at` are none if there's nothing to
// estimate from.
pub data Job {
  attempt: Attempt,
  elapsed: Duration,
  expected: Duration? = none,
  ends_at: Moment? = none,
  is_hung: Bool = false,
}

pub spec fn Job.is_for(self, track: Track, frame: Int) -> Bool {
  (@attempt.shot, @attempt.version, @attempt.layer, @attempt.frame)
    == (track.shot, track.version, track.layer, frame)
}

pub fn Job.of(attempt: Attempt, costs: Costs, now: Moment) -> Job {
  claim result.attempt == attempt

  // A machine whose clock is ahead has still started by now.
  elapsed = max(now - attempt.at, 0s)
  estimate = costs.estimate(track_of_attempt(attempt), attempt.frame)
    else return Job { attempt, elapsed }
  expected = costs.speeds.rating(attempt.machine).time_for(estimate.cost)

  // A render that's overdue isn't about to end, and the longer it has run the more it has left.
  remaining = max(expected - elapsed, elapsed / 10)
  is_hung = elapsed > max(expected * patience(estimate.basis), expected + min_overrun)
  Job { attempt, elapsed, expected, ends_at: now + remaining, is_hung }
}

// Compares two jobs for the same render.
fn Job.is_better_hope_than(self, other: Job) -> Bool {
  if @is_hung != other.is_hung { return other.is_hung }
  @ends_at is some(own) and other.ends_at is some(others) and own < others
}

// What the busy machines are doing.
pub type Jobs {
  pub readonly by_machine: Map<Text, Job>,
  // The best hope for each render, by track and then by frame. A render can be on two machines at
  // once, as when a hung one is retried.
  leading: Map<Track, Map<Int, Job>>,
}
  claim leads(@leading, @by_machine)

spec fn leads(leading: Map<Track, Map<Int, Job>>, jobs: Map<Text, Job>) -> Bool {
  every track: Track, frame: Int {
    (job_in(leading, track, frame)?.is_hung == true) == is_stuck(jobs, track, frame)
      and (job_in(leading, track, frame)?.is_hung == false) == is_being_tried(jobs, track, frame)
  }
}

spec fn job_in(leading: Map<Track, Map<Int, Job>>, track: Track, frame: Int) -> Job? {
  (try leading.get(track)).get(frame)
}

pub fn Jobs.of(farm: Farm, costs: Costs, now: Moment) -> Jobs {
  claim every name, job in result.by_machine { farm.machines.get(name)?.job == job.attempt }
  claim every name, machine in farm.machines {
    result.by_machine.get(name) == machine.job.map(attempt => Job.of(attempt, costs, now))
  }

  var by_machine = Map<Text, Job>()
  for name, machine in farm.machines {
    if machine.job is some(attempt) { by_machine[name] = Job.of(attempt, costs, now) }
  }

  leading = leading_jobs(by_machine)
  Jobs { by_machine, leading }
}

fn leading_jobs(jobs: Map<Text, Job>) -> Map<Track, Map<Int, Job>> {
  claim leads(result, jobs)

  var leading = Map<Track, Map<Int, Job>>()
  for _, job in jobs {
    invariant every track: Track, frame: Int {
      if job_in(leading, track, frame) is some(best) {
        best.is_for(track, frame) and any _, other in jobs { other == best }
      }
    }

    invariant every name, other in jobs {
      if not _rest.has(name) {
        job_in(leading, track_of_attempt(other.attempt), other.attempt.frame) is some(best)
          and (other.is_hung or not best.is_hung)
      }
    }

    edit by_frame = leading.get_or_insert(track_of_attempt(job.attempt), Map())
    edit best = by_frame.get_or_insert(job.attempt.frame, job)
    if job.is_better_hope_than(best) { best = job }
  }

  leading
}

// The render's best hope, if any machine has it.
pub fn Jobs.leading_job(self, track: Track, frame: Int) -> Job? {
  claim (result?.is_hung == true) == is_stuck(@by_machine, track, frame)

  (try @leading.get(track)).get(frame)
}

// The track's frames that have a try that doesn't look hung.
pub fn Jobs.frames_under_way(self, track: Track) -> Set<Int> {
  claim every frame: Int {
    result.has(frame) == is_being_tried(@by_machine, track, frame)
  }

  by_frame = @leading.get(track) else return Set()
  var frames = Set<Int>()
  for frame, job in by_frame {
    if not job.is_hung { frames.add(frame) }
  }

  frames
}

// When each shot's jobs should end, leaving out those that look hung.
pub fn Jobs.ends_by_shot(self) -> Map<Text, List<Moment>> {
  var ends = Map<Text, List<Moment>>()
  for _, job in @by_machine {
    if not job.is_hung and job.ends_at is some(end) {
      ends.get_or_insert(job.attempt.shot, []).push(end)
    }
  }

  ends
}
