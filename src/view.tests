import time { TimeOfDay }
import zone
import ./entry { Entry, RenderTime }
import ./follow { BadLine }
import ./helpers/busy_night { busy_screen }
import ./helpers/nights { app_after }
import ./helpers/samples { attempt_of, done_of, minute, plan_of }
import ./helpers/screen { Screen }

test "the whole legend fits in 80 columns" {
  var screen = busy_screen()
  expect screen.lines()[22] == "■ complete □ in time ◆ rendering · no ETA × late ? suspect H hung"
}

test "a later review lets more shots in" {
  var screen = busy_screen()
  expect screen.text("+++-").starts_with("2 of 4 shots watchable at the 23:45 review")
}

test "lines that were skipped are reported" {
  var screen = busy_screen()
  for number in [4, 7] {
    screen.app.receive(:bad(BadLine { number, reason: "it's torn" }))
  }

  expect screen.text().contains("Skipped 2 lines. Line 7: it's torn")
}

test "any keys can be pressed on a screen of any size" (columns: u8, rows: u8, choices: List<u8>) {
  var screen = Screen.new(busy_screen().app, columns, rows)
  _ = screen.frame()
  for choice in choices {
    events = screen.session.active_events()
    screen.session.send_event(events[choice % events.size])
    _ = screen.frame()
  }
}

type Few = Int where 1 <= it <= 3
type Which = one | two
type Event = plan | start | failed | done(RenderTime, Size)

// The names are few so that lines meet, but times and sizes may be anything.
data AnyLine {
  event: Event,
  at: Moment,
  shot: Which,
  version: Few,
  frame: Few,
  layer: Which,
  machine: Few,
}

fn AnyLine.entry(self) -> Entry {
  (shot, layer, machine) = (@shot.name, @layer.name, "node{@machine}")
  attempt = attempt_of(shot, @frame, machine, @version, layer, @at)
  match @event {
    :plan => :shot(entry.Plan { ..plan_of(shot, @frame, @version, ["one", "two"]), at: @at })
    :start => :start(attempt)
    :failed => :failed(attempt)
    :done(took, bytes) => :done(done_of(shot, @frame, machine, took, bytes, @version, layer, @at))
  }
}

fn is_in_log(lines: [AnyLine], plan: entry.Plan, frame: Int, layer: Which) -> Bool {
  lines.any(
    line => line.event is :done(_, _)
      and line.shot.name == plan.shot
      and line.version == plan.version
      and line.frame == frame
      and line.layer == layer
  )
}

test "any log can be shown, and no shot is ready without all its renders" (lines: List<AnyLine>) {
  var screen =
    Screen.new(app_after(lines.map(line => line.entry()), now: minute(40), review: minute(660)))

  for shot in screen.app.forecast.shots {
    frames = List.filled_by(shot.plan.last, index => index + 1)
    complete =
      frames.count(frame => Which.all.all(layer => is_in_log(lines, shot.plan, frame, layer)))
    expect shot.complete_frames == complete
    if shot.verdict is :ready { expect complete == frames.size }
  }

  for keys in ["", "\r", "a", "m", "t", "b", "f", "s"] { screen.press(keys) }
}

test "a night at either end of the calendar can be shown" {
  now = time.parse(each("0000-01-01T00:00:00Z", "9999-12-31T23:59:59Z")) else panic("it's valid")
  local = zone.parse_posix(each("UTC0", "HST10", "JST-9")) else panic("it's valid")
  var screen = Screen.new(App.new(local, now, TimeOfDay { hour: 9, minute: 0, second: 0, ms: 0 }))
  screen.app.receive(:good(:shot(plan_of("chase", 2))))
  screen.app.receive(:good(:done(done_of("chase", 1, at: now))))
  screen.app.advance_to(now)
  expect screen.text("+").contains("1/2")
}

test "a shot that finishes after the review began is ready, but wasn't watchable at it" {
  var screen = Screen.new(app_after([], review: minute(660)))
  screen.app.replay = Replay.new([
    :shot(plan_of("chase", 1)),
    :shot(plan_of("calm", 1)),
    :done(done_of("chase", 1, at: minute(660))),
    :done(done_of("calm", 1, at: minute(665))),
  ])
  screen.app.play(1h)

  text = screen.text()
  expect text.lines()[0] == "1 of 2 shots watchable at the 09:00 review, 1 ready since now 09:05"
  expect text.lines()[4..6] == ["chase v1 ■ 1/1 09:00 ready", "calm v1 ■ 1/1 09:05 ready"]
  expect screen.text("+").starts_with("2 of 2 shots watchable at the 09:15 review now")
}

type Soon = Int where 0 <= it <= 60

// Each shot has one frame, which may be finished at that minute. The review is at 22:30, until
// it's moved.
test "the headline counts just the rows that are watchable and no later than the review" (
  shots: [(Soon?, Bool); 4],
  now: Soon,
) {
  var log = List<Entry>()
  for index, (done_at, is_empty) in shots {
    log.push(:shot(plan_of("shot{index}", 1)))
    at = minute(done_at else continue)
    log.push(:done(done_of("shot{index}", 1, bytes: Int(not is_empty), at: at)))
  }

  var screen = Screen.new(app_after(log, minute(now), review: minute(30)))
  (keys, review) = each(("", "22:30"), ("-", "22:15"), ("+", "22:45"))
  text = screen.text(keys)
  var in_time = 0, since = 0
  for row in text.lines()[3..7] {
    [_, _, _, _, time, verdict, ..] = row.words().list() else panic("a row has these columns")
    is_later = time.trim_prefix("~") > review
    if verdict is "ready" | "on" | "tight" and not is_later { in_time += 1 }
    if verdict == "ready" and is_later { since += 1 }
  }

  expect text.starts_with("{in_time} of 4 shots watchable at the {review} review")
  expect text.contains("ready since") == (since > 0)
  expect since == 0 or text.contains(", {since} ready since")
}
