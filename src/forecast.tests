import ./entry { Entry }
import ./helpers/nights { forecast_after }
import ./helpers/samples { attempt_of, done_of, minute, plan_of }

const review = minute(60)

fn ShotForecast.states(self) -> Text { @frames.map(frame => frame.state.name).join(" ") }

fn ShotForecast.minutes(self) -> List<Int> {
  @frames.filter_map(frame => frame.ready_at.map(time => (time - minute(0)) / 1m))
}

// Ada and Bea have each just finished a frame of the chase, in ten minutes.
fn chase_begun(frames: Int) -> List<Entry> {
  [:shot(plan_of("chase", frames)), :done(done_of("chase", 1)), :done(done_of("chase", 2, "bea"))]
}

test "waiting frames are shared among the machines as they come free" {
  shot =
    forecast_after(chase_begun(6) + [:start(attempt_of("chase", 3))], minute(4), review).shots[0]
  expect shot.states() == "complete complete rendering waiting waiting waiting"
  expect shot.minutes() == [0, 0, 10, 14, 20, 24]
  expect (shot.complete_frames, shot.ready_at, shot.verdict) == (2, minute(24), :on_time)
}

test "a shot waits for those before it, unless its priority is higher" {
  calm = plan_of("calm", 4)
  in_turn = forecast_after(chase_begun(12) + [:shot(calm)], minute(0), review).shots
  expect in_turn.map(shot => shot.verdict) == [:on_time, :late]
  expect in_turn[1].states() == "waiting waiting late late"

  hurried =
    forecast_after(chase_begun(12) + [:shot(Plan { ..calm, priority: 1 })], minute(0), review).shots
  expect hurried.map(shot => "{shot.plan.shot} {shot.verdict.name}")
    == ["calm on_time", "chase late"]
}

test "of two shots with the same priority the older goes first, wherever its line is" {
  older = Plan { ..plan_of("calm", 4), at: minute(-1) }
  expect forecast_after(chase_begun(4) + [:shot(older)], minute(0), review).shots
      .map(shot => shot.plan.shot)
    == ["calm", "chase"]
}

test "a time is rough once over a quarter of the work up to it has no neighbors" {
  (frames, is_rough) = each((2, false), (3, true))
  finished: List<Entry> = [:shot(plan_of("dawn", 1)), :done(done_of("dawn", 1))]
  shots = forecast_after(
    chase_begun(8) + [:shot(plan_of("calm", frames))] + finished,
    minute(0),
    review,
  ).shots
  expect shots.map(shot => shot.is_rough) == [false, is_rough, false]
}

test "a guess is still rough once its renders are under way" {
  starts: List<Entry> = [
    :start(attempt_of("calm", 1, at: minute(47))),
    :start(attempt_of("calm", 2, "bea", at: minute(47))),
  ]
  calm = forecast_after(
    chase_begun(2) + [:shot(plan_of("calm", 2))] + starts,
    minute(47),
    review,
  ).shots[1]
  expect (calm.is_rough, calm.ready_at, calm.verdict) == (true, minute(57), :tight)
}

type Few = Int where 1 <= it <= 6

// Each shot has this many frames, and its first one may be finished.
test "starting renders that have no neighbors makes no time firmer" (
  shots: List<(Few, Bool)>,
  starts: List<(u8, Few)>,
) {
  var waiting = chase_begun(2), started = List<Entry>()
  for index, (frames, has_begun) in shots {
    waiting.push(:shot(plan_of("shot{index}", frames)))
    if has_begun { waiting.push(:done(done_of("shot{index}", 1))) }
  }

  for machine, (choice, frame) in starts {
    if shots.is_empty() or shots[choice % shots.size].1 { continue }
    started.push(:start(attempt_of("shot{choice % shots.size}", frame, "node{machine}")))
  }

  expect forecast_after(waiting + started, minute(1), review).shots.map(shot => shot.is_rough)
    == forecast_after(waiting, minute(1), review).shots.map(shot => shot.is_rough)
}

test "a render that's under way is late if it should end after the review" {
  (began, states) = each((50, "complete complete rendering"), (51, "complete complete late"))
  entries = chase_begun(3) + [:start(attempt_of("chase", 3, at: minute(began)))]
  expect forecast_after(entries, minute(52), review).shots[0].states() == states
}

test "a render on two machines is due when the first should finish" {
  (ada, bea) = each((0, 3), (3, 0))
  starts: List<Entry> = [
    :start(attempt_of("chase", 3, at: minute(ada))),
    :start(attempt_of("chase", 3, "bea", at: minute(bea))),
  ]
  expect forecast_after(chase_begun(3) + starts, minute(4), review).shots[0].ready_at == minute(10)
}

test "a slow machine takes longer over its share" {
  var entries = List<Entry>()
  for shot in ["chase", "calm"] {
    entries.extend([:done(done_of(shot, 1)), :done(done_of(shot, 2, "slug", 25m))])
  }

  entries.push(:shot(plan_of("chase", 6)))
  expect forecast_after(entries, minute(0), review).shots[0].minutes().sorted()
    == [0, 0, 10, 20, 25, 30]
}

test "a hung frame holds up its shot until it's retried, and its machine isn't counted on" {
  hung = chase_begun(3)
    + [:start(attempt_of("chase", 3)), :done(done_of("calm", 1, "bea", at: minute(30)))]
  before = forecast_after(hung, minute(35), review)
  expect before.shots[0].states() == "complete complete hung" and before.working_machines == 1
  expect (before.shots[0].verdict, before.shots[0].ready_at) == (:stuck, minute(45))

  after = forecast_after(
    hung + [:start(attempt_of("chase", 3, "bea", at: minute(33)))],
    minute(35),
    review,
  )
  expect (after.shots[0].verdict, after.shots[0].ready_at) == (:on_time, minute(43))
}

test "a suspect frame counts as complete, but its shot needs a look until it's rendered again" {
  spoiled = chase_begun(3) + [:done(done_of("chase", 3, "dud", 3s, 800))]
  before = forecast_after(spoiled, minute(0), review).shots[0]
  expect (before.complete_frames, before.verdict) == (3, :check)
  after = forecast_after(spoiled + [:done(done_of("chase", 3))], minute(0), review).shots[0]
  expect (after.complete_frames, after.verdict) == (3, :ready)
}

test "work on an old version keeps its machine busy, and finishes nothing" {
  entries =
    chase_begun(2) + [:start(attempt_of("chase", 1)), :shot(plan_of("chase", 2, version: 2))]
  shot = forecast_after(entries, minute(2), review).shots[0]
  expect shot.states() == "waiting waiting" and shot.minutes() == [12, 20]
}

test "nothing is promised when every machine has gone quiet, or nothing has finished" {
  expect forecast_after(chase_begun(3), minute(31), review).shots[0].verdict == :unknown
  just_begun = forecast_after(
    [:shot(plan_of("chase", 2)), :start(attempt_of("chase", 1))],
    minute(1),
    review,
  ).shots[0]
  expect just_begun.states() == "rendering unknown" and just_begun.verdict == :unknown
}

test "a frame that's dated in the future is still finished" {
  entries = chase_begun(4) + [:done(done_of("chase", 3, at: minute(9_000_000)))]
  expect forecast_after(entries, minute(0), review).shots[0].verdict == :on_time
}
