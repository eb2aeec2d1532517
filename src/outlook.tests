import ./helpers/samples { minute }

fn part(state: State, count: Int) -> Outlook {
  Outlook { state, ready_at: minute(count), cost: 5m }
}

// It's minute 0, and the review is at minute 110.
fn verdict(frames: [Outlook]) -> Verdict { verdict_on(frames, minute(0), minute(110)) }

test "a whole has its worst state, its last time and its total cost" {
  expect combine([part(:complete, 0), part(:hung, 20), part(:waiting, 30)])
    == Outlook { state: :hung, ready_at: minute(30), cost: 15m }
  expect combine([part(:complete, 0), Outlook { state: :unknown }]) == Outlook { state: :unknown }
}

test "a shot is on time, tight or late by its last frame" {
  (count, expected) = each((100, Verdict.on_time), (101, :tight), (110, :tight), (111, :late))
  expect verdict([part(:waiting, count), part(:complete, 0)]) == expected
}

test "a rough forecast needs more to spare" {
  (count, expected) = each((73, Verdict.on_time), (74, :tight), (111, :late))
  expect verdict_on([part(:waiting, count)], minute(0), minute(110), is_rough: true) == expected
}

test "a hung or suspect frame needs attention, unless the shot is late anyway" {
  expect verdict([part(:hung, 10), part(:suspect, 0)]) == :stuck
  expect verdict([part(:complete, 0), part(:suspect, 0)]) == :check
  expect verdict([part(each(State.hung, :suspect), 0), part(:late, 200)]) == :late
}

test "a shot with no estimate isn't promised, and is late once the review begins" {
  frames = [Outlook { state: :unknown }]
  expect verdict(frames) == :unknown and verdict_on(frames, minute(110), minute(110)) == :late
}

test "a finished shot is ready, even after the review began" {
  expect verdict_on([part(:complete, 120)], minute(130), minute(110)) == :ready
}
