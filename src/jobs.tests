import ./entry { Done }
import ./helpers/nights { costs_after }
import ./helpers/samples { attempt_of, done_of, minute }

// The job of a machine that started frame 9 of the chase at minute 0.
fn job_at(count: Int, finished: [Done], machine: Str = "ada") -> Job {
  Job.of(attempt_of("chase", 9, machine), costs_after(finished), minute(count))
}

test "a render looks hung after three times its neighbors' time" {
  finished = [done_of("chase", 8)]
  expect not job_at(30, finished).is_hung and job_at(31, finished).is_hung
}

test "a quick frame gets five minutes more" {
  finished = [done_of("chase", 8, took: 1s)]
  expect not job_at(5, finished).is_hung and job_at(6, finished).is_hung
}

test "with only other shots or versions to go by, it gets ten times as long" {
  finished = [each(done_of("calm", 8), done_of("chase", 8, version: 0))]
  expect not job_at(100, finished).is_hung and job_at(101, finished).is_hung
}

test "a slow machine isn't hung for being slow" {
  var finished = List<Done>()
  for shot in ["chase", "calm"] {
    finished.extend([done_of(shot, 1), done_of(shot, 2, "slug", 40m), done_of(shot, 3, "bea")])
  }

  expect job_at(45, finished).is_hung and not job_at(45, finished, "slug").is_hung
}

test "an overdue render is never expected in the past" {
  finished = [done_of("chase", 8)]
  expect job_at(4, finished).ends_at == minute(10) and job_at(20, finished).ends_at == minute(22)
}

test "a start in the future counts as now" {
  expect job_at(-600, [done_of("chase", 8)]).ends_at == minute(-590)
}

test "with nothing finished, nothing is guessed" {
  job = job_at(600, [])
  expect job.ends_at is none and not job.is_hung
}
