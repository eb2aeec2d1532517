import ./helpers/samples { done_of, minute }

// Each frame is finished at the minute of its own number.
fn replay_of(frames: [Int]) -> Replay {
  entries = frames.map(frame => Entry.done(done_of("chase", frame, at: minute(frame))))
  Replay.new(entries) else panic("there are entries")
}

fn Replay.frames_in(edit self, wall_time: Duration) -> List<Int> {
  var frames = List<Int>()
  @play(wall_time, entry => if entry is :done(done) { frames.push(done.frame) })
  frames
}

test "entries come in the order of their times, five minutes to the second, and then it stops" {
  var replay = replay_of([0, 6, 5, 12])
  expect replay.frames_in(0s) == [0]
  expect replay.frames_in(1s) == [5]
  expect replay.frames_in(1h) == [6, 12]
  expect replay.has_ended() and replay.now == minute(12)
}

test "it can be paused, and its pace changed" {
  var replay = replay_of([0, 20, 40])
  replay.is_paused = true
  expect replay.frames_in(1h).is_empty()
  replay.is_paused = false
  replay.change_pace(9)
  expect replay.frames_in(1s) == [0, 20]
}

test "a line from a machine with a wrong clock doesn't start the night years early" {
  expect replay_of([0, -9_000_000, 5]).now == minute(0)
}
