// Plays a finished night on a clock of its own.
import ./entry { Entry }

// Seconds of the night for each second on the wall.
const paces = [1, 30, 120, 300, 900, 1800]

pub type Replay {
  entries: List<Entry>,
  played: Size = 0,
  pub readonly now: Moment,
  pace_index: Int = 3,
  pub is_paused: Bool = false,
}

// Starts at the time of the log's first line. Returns none if there are no lines.
pub fn Replay.new(take entries: List<Entry>) -> Replay? {
  now = (try entries.first()).time()
  entries.sort_by(entry => entry.time())
  Replay { entries, now }
}

pub fn Replay.pace(self) -> Int { paces[@pace_index] }

pub fn Replay.change_pace(edit self, steps: Int) {
  @pace_index = (@pace_index + steps).clamp(0, paces.size - 1)
}

pub fn Replay.has_ended(self) -> Bool { @played == @entries.size }

// Lets this much time pass on the wall, and passes on the entries that fall due. The clock stops at
// the last one, so that the machines don't all seem to go quiet.
pub fn Replay.play(edit self, wall_time: Duration, handle: fn(Entry)) {
  if @is_paused or @has_ended() { return }

  @now = min(@now + wall_time * @pace(), @entries[@entries.size - 1].time())
  while @entries.get(@played) is some(entry) and entry.time() <= @now {
    handle(entry)
    @played += 1
  }
}
