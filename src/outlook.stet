// How the outlooks of layers add up to a frame's, and those of frames to a verdict on a shot.

// These go from the least in need of attention to the most.
pub type State = complete | waiting | rendering | unknown | late | suspect | hung

// What's known or expected of a layer, a frame or several frames. `cost` is on a typical machine.
// It and `ready_at` are none if they can't be estimated.
pub data Outlook { state: State, ready_at: Moment? = none, cost: Duration? = none }

// These are in the same kind of order.
pub table Verdict | is_watchable: Bool {
  ready           | true
  on_time         | true
  tight           | true
  unknown         | false
  check           | false
  stuck           | false
  late            | false
}

// A shot is tight if it would be late with this much more than its expected time.
fn margin(remaining: Duration, is_rough: Bool) -> Duration {
  if is_rough { remaining / 2 } else { remaining / 10 }
}

// The outlook of the whole, which is ready when its last part is and as bad as its worst.
pub fn combine(parts: [Outlook]) -> Outlook {
  require not parts.is_empty()
  claim every part in parts { Int(part.state) <= Int(result.state) }
  claim any part in parts { part.state == result.state }
  claim (result.state is :complete) == every part in parts { part.state is :complete }
  claim (result.ready_at is none) == any part in parts { part.ready_at is none }
  claim if result.ready_at is some(whole) {
    (every part in parts { part.ready_at is some(time) and time <= whole })
      and any part in parts { part.ready_at == whole }
  }

  var whole = parts[0]
  for part in parts[1..] {
    if Int(part.state) > Int(whole.state) { whole.state = part.state }
    whole.ready_at = later(whole.ready_at, part.ready_at)
    whole.cost = total(whole.cost, part.cost)
  }

  whole
}

fn later(a: Moment?, b: Moment?) -> Moment? { max(try a, try b) }

fn total(a: Duration?, b: Duration?) -> Duration? { (try a) + (try b) }

pub fn verdict_on(
  frames: [Outlook],
  now: Moment,
  review: Moment,
  is_rough: Bool = false,
) -> Verdict {
  require not frames.is_empty()
  claim (result is :ready) == every frame in frames { frame.state is :complete }

  // Nobody comes to the review for a shot with a frame that's hung, suspect or still to come, and
  // no other shot is written off.
  claim result.is_watchable
    == (result is :ready or every frame in frames {
      frame.state is not :hung
        and frame.state is not :suspect
        and frame.ready_at is some(time)
        and time <= review
    })

  shot = combine(frames)
  if shot.state is :complete { return :ready }
  if shot.ready_at is some(time) and time > review { return :late }
  if shot.state is :hung { return :stuck }
  if shot.state is :suspect { return :check }

  ready_at = shot.ready_at else return if now < review { :unknown } else { :late }
  if ready_at + margin(ready_at - now, is_rough) > review { :tight } else { :on_time }
}
