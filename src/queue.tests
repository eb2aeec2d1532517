import ./entry { Entry }
import ./helpers/nights { forecast_after }
import ./helpers/samples { attempt_of, done_of, minute, plan_of, shot_begun }

// Each shot's name, minute and verdict. The review is at minute 75.
fn due(entries: [Entry], policy: Policy = :share) -> Text {
  rows = forecast_after(entries, policy: policy).shots.map(shot => {
    time = shot.ready_at else return "{shot.plan.shot} {shot.verdict.name}"
    "{shot.plan.shot} {if shot.is_rough { "~" } else { "" }}{(time - minute(0)) / 1m} {shot.verdict.name}"
  })

  rows.join(", ")
}

test "shots of equal priority share the machines, and a higher one has them all" {
  equal = shot_begun("a", 12) + shot_begun("b", 12)
  expect due(equal, :oldest_first) == "a 60 on_time, b 120 late"
  expect due(equal) == "a 120 late, b 120 late"
  expect due(shot_begun("a", 12) + shot_begun("b", 12, priority: 1)) == "b 60 on_time, a 120 late"
}

test "it's the machines that are shared, and not the turns" {
  expect due(shot_begun("a", 2, took: 30m) + shot_begun("b", 6)) == "a 60 on_time, b 60 on_time"
}

test "a real job counts as under way, whatever its version" {
  log = shot_begun("a", 3) + shot_begun("b", 2)
  expect due(log + [:start(attempt_of("a", 2))]) == "a 30 on_time, b 20 on_time"
  old_job = Entry.start(attempt_of("a", 2, version: 0))
  expect due(shot_begun("a", 2) + shot_begun("b", 1) + [old_job]) == "a 20 on_time, b 10 on_time"
}

test "a job that looks hung doesn't count as under way" {
  hung = Entry.start(attempt_of("a", 2, "cy", at: minute(-60)))
  expect due(shot_begun("a", 1) + shot_begun("b", 2) + [hung]) == "a 10 stuck, b 20 on_time"
}

test "a shared shot is rough by all the work that's handed out up to its last render" {
  log = shot_begun("a", 4) + [:shot(plan_of("b", 4))]
  expect due(log, :oldest_first) == "a 20 on_time, b ~40 on_time"
  expect due(log) == "a ~40 on_time, b ~40 on_time"

  // The guess is a quarter of the work up to b's last render, but half of that up to its own.
  expect due([Entry.shot(plan_of("a", 1))] + shot_begun("b", 3)) == "a ~10 on_time, b 20 on_time"
}

test "a guess that's under way has been handed out before any waiting render" {
  log = shot_begun("a", 2, priority: 1) + [:shot(plan_of("b", 1)), :start(attempt_of("b", 1))]
  expect due(log, :oldest_first) == "a 20 on_time, b ~10 on_time"
  expect due(log) == "a ~20 on_time, b ~10 on_time"
}

test "nothing is promised on a farm that shares no machines" {
  quiet: List<Entry> = [
    :done(done_of("a", 1, at: minute(-60))),
    :shot(plan_of("a", 2)),
    :shot(plan_of("b", 2)),
  ]
  expect due(quiet) == "a unknown, b unknown"
}

// A slow reading of the rule for sharing, in whole minutes.

type Minutes = Int where 0 <= it <= 4
type Level = Int where 0 <= it <= 2
data AnyShot { priority: Level, waiting: List<Minutes>, job_ends: List<Minutes> }

fn ends_when_sharing(shots: [AnyShot], take free_at: List<Int>) -> List<List<Int>> {
  var ends = List.filled(shots.size, List<Int>())
  loop {
    machine = free_at.find_min_by(time => time) else return ends
    now = free_at[machine]
    waiting = List
      .filled_by(shots.size, shot => shot)
      .filter(shot => ends[shot].size < shots[shot].waiting.size)
    next = waiting.min_by(shot => {
      under_way = shots[shot].job_ends.count(end => end > now) + ends[shot].count(end => end > now)
      (-shots[shot].priority, under_way, shot)
    }) else return ends

    free_at[machine] = now + shots[next].waiting[ends[next].size]
    ends[next].push(free_at[machine])
  }
}

test "sharing agrees with a slow reading of its rule" (
  shots: List<AnyShot>,
  machines: List<Minutes>,
) {
  var pool = Pool.new()
  typical = forecast_after([]).costs.speeds.rating("any")
  for free_at in machines { pool.add(minute(free_at), typical) }
  backlogs = shots.map(shot => Backlog {
    plan: Plan { ..plan_of("any", 1), priority: i32(shot.priority) },
    waiting: shot.waiting.map(cost => Estimate { cost: 1m * cost, basis: :neighbors }),
    job_ends: shot.job_ends.map(end => minute(end)),
  })

  bookings = Queue { policy: :share, pool, backlogs }.book(Trial.new())
  expect bookings.map(booking => booking.ends.map(end => (end - minute(0)) / 1m))
    == ends_when_sharing(shots, machines.map(time => Int(time)))
}
