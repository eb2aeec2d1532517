import time { TimeOfDay }
import zone
import ./entry { Entry, RenderTime }
import ./follow { BadLine }
import ./helpers/nights { app_after }
import ./helpers/screen { Screen, down, escape, right }
import ./helpers/samples { attempt_of, done_of, minute, plan_of }

// It's 22:40 and the review is at 23:15. There's a shot that's ready, one with a suspect frame, one
// with a hung frame, and one that's late.
fn busy_night() -> App {
  entries: List<Entry> = [
    :shot(plan_of("dawn", 2)),
    :shot(plan_of("calm", 3)),
    :shot(plan_of("chase", 4, version: 2, layers: ["beauty", "fx"])),
    :shot(plan_of("blast", 8)),
    :done(done_of("dawn", 1)),
    :done(done_of("dawn", 2, "bea")),
    :done(done_of("calm", 1)),
    :done(done_of("calm", 2, "dud", 3s, 800)),
    :done(done_of("calm", 3, "bea")),
    :done(done_of("chase", 1, version: 2)),
    :done(done_of("chase", 1, "bea", 2m, version: 2, layer: "fx")),
    :done(done_of("chase", 2, "bea", 2m, layer: "fx")),
    :done(done_of("chase", 4, "bea", 4m, version: 2, at: minute(38))),
    :start(attempt_of("chase", 2, "cy", version: 2)),
    :start(attempt_of("chase", 3, version: 2, at: minute(39))),
  ]
  app_after(entries, now: minute(40))
}

test "the mosaic has a strip and a verdict for each shot" {
  var screen = Screen.new(busy_night())
  expect screen.lines()[..7] == [
    "1 of 4 shots watchable at the 23:15 review now 22:40",
    "6 of 17 frames · 2 of 4 machines working 35m to go",
    "─".repeat(78),
    "dawn v1 ■■ 2/2 22:00 ready",
    "calm v1 ■?■ 3/3 22:00 CHECK",
    "chase v2 ■H◆□ 1/4 22:50 STUCK",
    "blast v1 □□□□×××× 0/8 ~23:30 LATE",
  ]
}

test "each verdict has its own word, and only the first three count as watchable" {
  (frames, now, third, word, watchable) = each(
    (2, 0, Entry.failed(attempt_of("chase", 3)), "ready", 1),
    (4, 0, :failed(attempt_of("chase", 3)), "on time", 1),
    (14, 0, :failed(attempt_of("chase", 3)), "tight", 1),
    (15, 0, :failed(attempt_of("chase", 3)), "LATE", 0),
    (3, 31, :failed(attempt_of("chase", 3)), "no ETA", 0),
    (3, 31, :start(attempt_of("chase", 3)), "STUCK", 0),
    (3, 0, :done(done_of("chase", 3, "dud", 3s, 800)), "CHECK", 0),
  )
  begun: List<Entry> = [
    :shot(plan_of("chase", frames)),
    :done(done_of("chase", 1)),
    :done(done_of("chase", 2, "bea")),
  ]
  var screen = Screen.new(app_after(begun + [third], minute(now), review: minute(60)))

  lines = screen.lines()
  remark = if word == "tight" { ", 1 of them tight" } else { "" }
  expect lines[0].starts_with("{watchable} of 1 shot watchable at the 23:00 review{remark} now")
  expect lines[3].ends_with(" {word}")
}

test "the whole legend fits in 80 columns" {
  var screen = Screen.new(busy_night())
  expect screen.lines()[22] == "■ complete □ in time ◆ rendering · no ETA × late ? suspect H hung"
}

test "the selected shot's name is in reverse video, and its cells aren't" {
  var screen = Screen.new(busy_night())
  expect ui.highlighted_text(screen.frame(down)).trim() == "calm v1"
}

test "a later review lets more shots in" {
  var screen = Screen.new(busy_night())
  expect screen.text("+++-").starts_with("2 of 4 shots watchable at the 23:45 review")
}

test "w lists the worst shots first" {
  var screen = Screen.new(busy_night())
  names = screen.lines("w")[3..7].map(line => line.cut(' ').0)
  expect names == ["blast", "chase", "calm", "dawn"]
}

test "the selection stays with its shot when another is put ahead of it" {
  var screen = Screen.new(busy_night())
  screen.press(down)
  screen.log([:shot(entry.Plan { ..plan_of("rush", 1), priority: 9 })])
  expect screen.lines()[3].starts_with("rush") and screen.app.selected_shot == "calm"
}

test "Enter opens a shot on its worst frame" {
  var screen = Screen.new(busy_night())
  expect screen.lines(down + down + "\r")[3..15] == [
    "chase v2 · 1 of 4 frames · 22:50 · STUCK",
    "12m █▁",
    "a frame ██▂",
    "███▄",
    "████",
    "████",
    "all ■H◆□",
    "▲ frame 2",
    "beauty ■H◆■",
    "Looks hung on cy for 40m, expected 8m. Due 22:48 if restarted.",
    "fx ■□□□",
    "Waiting. About 2m, going by its neighbors. Due 22:47.",
  ]
}

test "the keys move along a shot, and Esc goes back" {
  var screen = Screen.new(busy_night())
  expect screen.text(down + "\r[").contains("Done at 22:00: ada wrote 5.0 MB in 10m.")
  expect screen.text("]" + right).contains("frame 3")
  expect screen.text("n").contains("Suspect: dud wrote 800 B in 3s, not 5.0 MB in 10m.")
  expect screen.text(escape).contains("blast v1")
}

test "the cursor stays in a shot that's cut shorter while it's open" {
  var screen = Screen.new(busy_night())
  screen.app.page = :shot("blast", 8)
  screen.log([:shot(plan_of("blast", 2, version: 2))])
  expect screen.text().contains("frame 2")
}

const busy_alerts: List<Text> = [
  "hung chase 2 beauty on cy for 40m, expected 8m",
  "suspect calm 2 beauty: dud wrote 800 B in 3s, not 5.0 MB in 10m",
  "late blast will be 4 frames short, and needs 15m more",
]

test "hung frames, suspect frames and late shots are listed below the mosaic" {
  var screen = Screen.new(busy_night())
  expect screen.lines()[18..21].join("\n") == busy_alerts.join("\n")
}

test "a suspect layer is still reported when another layer of its frame is hung" {
  entries: List<Entry> = [
    :shot(plan_of("chase", 2, layers: ["beauty", "fx"])),
    :done(done_of("chase", 1, layer: "fx")),
    :done(done_of("chase", 2, "dud", bytes: 0)),
    :start(attempt_of("chase", 2, layer: "fx")),
  ]
  var screen = Screen.new(app_after(entries, now: minute(40), review: minute(660)))

  text = screen.text("a")
  expect text.contains("hung chase 2 fx on ada") and text.contains("suspect chase 2 beauty: dud")
}

test "an alert opens on its frame" {
  var screen = Screen.new(busy_night())
  expect screen.lines("a")[3..6].join("\n") == busy_alerts.join("\n")
  screen.press(down + down + "\r")
  expect screen.app.page == :shot("blast", 5)
}

test "a machine is still reported as hung once its frame is retried" {
  var screen = Screen.new(busy_night())
  screen.log([:start(attempt_of("chase", 2, "bea", version: 2, at: minute(40)))])
  text = screen.text()
  expect text.contains("expected 8m (not needed now)") and not text.contains("STUCK")
}

test "a hung retry of a suspect frame is still needed" {
  var screen = Screen.new(busy_night())
  screen.log([:start(attempt_of("calm", 2, "di", at: minute(5)))])
  expect screen.lines("a").has("hung calm 2 beauty on di for 35m, expected 10m")
}

test "renders of a version or a shot that was never announced are reported" {
  var screen = Screen.new(busy_night())
  screen.log(["dawn", "stray"].map(shot => Entry.done(done_of(shot, 1, version: 2))))
  expect screen.text().contains("and 2 more")
  text = screen.text("a")
  expect text.contains("unplanned dawn has renders of v2") and text.contains("unplanned stray")
}

test "m lists the machines, and rates only those that were compared in two shots" {
  var screen = Screen.new(busy_night())
  expect screen.lines("m")[3..8] == [
    "Machine Takes Judged on Now",
    "ada 1.0× 3 shots chase 3 beauty for 1m, expected 6m",
    "bea 1.0× 3 shots free, last heard at 22:38",
    "cy unrated 0 shots hung: chase 2 beauty for 40m, expected 8m",
    "dud unrated 0 shots away, last heard at 22:00",
  ]
}

test "lines that were skipped are reported" {
  var screen = Screen.new(busy_night())
  for number in [4, 7] {
    screen.app.receive(:bad(BadLine { number, reason: "it's torn" }))
  }

  expect screen.text().contains("Skipped 2 lines. Line 7: it's torn")
}

test "any keys can be pressed on a screen of any size" (columns: u8, rows: u8, choices: List<u8>) {
  var screen = Screen.new(busy_night(), columns, rows)
  _ = screen.frame()
  for choice in choices {
    events = screen.session.active_events()
    screen.session.send_event(events[choice % events.size])
    _ = screen.frame()
  }
}

type Few = Int where 1 <= it <= 3
type Which = one | two
type Event = plan | start | failed | done(RenderTime, Size)

// The names are few so that lines meet, but times and sizes may be anything.
data AnyLine {
  event: Event,
  at: Moment,
  shot: Which,
  version: Few,
  frame: Few,
  layer: Which,
  machine: Few,
}

fn AnyLine.entry(self) -> Entry {
  (shot, layer, machine) = (@shot.name, @layer.name, "node{@machine}")
  attempt = attempt_of(shot, @frame, machine, @version, layer, @at)
  match @event {
    :plan => :shot(entry.Plan { ..plan_of(shot, @frame, @version, ["one", "two"]), at: @at })
    :start => :start(attempt)
    :failed => :failed(attempt)
    :done(took, bytes) => :done(done_of(shot, @frame, machine, took, bytes, @version, layer, @at))
  }
}

fn is_in_log(lines: [AnyLine], plan: entry.Plan, frame: Int, layer: Which) -> Bool {
  lines.any(
    line => line.event is :done(_, _)
      and line.shot.name == plan.shot
      and line.version == plan.version
      and line.frame == frame
      and line.layer == layer
  )
}

test "any log can be shown, and no shot is ready without all its renders" (lines: List<AnyLine>) {
  var screen =
    Screen.new(app_after(lines.map(line => line.entry()), now: minute(40), review: minute(660)))

  for shot in screen.app.forecast.shots {
    frames = List.filled_by(shot.plan.last, index => index + 1)
    complete =
      frames.count(frame => Which.all.all(layer => is_in_log(lines, shot.plan, frame, layer)))
    expect shot.complete_frames == complete
    if shot.verdict is :ready { expect complete == frames.size }
  }

  for keys in ["", "\r", "a", "m", "t", "b", "f", "s"] { screen.press(keys) }
}

test "a night at either end of the calendar can be shown" {
  now = time.parse(each("0000-01-01T00:00:00Z", "9999-12-31T23:59:59Z")) else panic("it's valid")
  local = zone.parse_posix(each("UTC0", "HST10", "JST-9")) else panic("it's valid")
  var screen = Screen.new(App.new(local, now, TimeOfDay { hour: 9, minute: 0, second: 0, ms: 0 }))
  screen.app.receive(:good(:shot(plan_of("chase", 2))))
  screen.app.receive(:good(:done(done_of("chase", 1, at: now))))
  screen.app.advance_to(now)
  expect screen.text("+").contains("1/2")
}

test "a shot that finishes after the review began is ready, but wasn't watchable at it" {
  var screen = Screen.new(app_after([], review: minute(660)))
  screen.app.replay = Replay.new([
    :shot(plan_of("chase", 1)),
    :shot(plan_of("calm", 1)),
    :done(done_of("chase", 1, at: minute(660))),
    :done(done_of("calm", 1, at: minute(665))),
  ])
  screen.app.play(1h)

  text = screen.text()
  expect text.lines()[0] == "1 of 2 shots watchable at the 09:00 review, 1 ready since now 09:05"
  expect text.lines()[4..6] == ["chase v1 ■ 1/1 09:00 ready", "calm v1 ■ 1/1 09:05 ready"]
  expect screen.text("+").starts_with("2 of 2 shots watchable at the 09:15 review now")
}

type Soon = Int where 0 <= it <= 60

// Each shot has one frame, which may be finished at that minute. The review is at 22:30, until
// it's moved.
test "the headline counts just the rows that are watchable and no later than the review" (
  shots: [(Soon?, Bool); 4],
  now: Soon,
) {
  var log = List<Entry>()
  for index, (done_at, is_empty) in shots {
    log.push(:shot(plan_of("shot{index}", 1)))
    at = minute(done_at else continue)
    log.push(:done(done_of("shot{index}", 1, bytes: Int(not is_empty), at: at)))
  }

  var screen = Screen.new(app_after(log, minute(now), review: minute(30)))
  (keys, review) = each(("", "22:30"), ("-", "22:15"), ("+", "22:45"))
  text = screen.text(keys)
  var in_time = 0, since = 0
  for row in text.lines()[3..7] {
    [_, _, _, _, time, verdict, ..] = row.words().list() else panic("a row has these columns")
    is_later = time.trim_prefix("~") > review
    if verdict is "ready" | "on" | "tight" and not is_later { in_time += 1 }
    if verdict == "ready" and is_later { since += 1 }
  }

  expect text.starts_with("{in_time} of 4 shots watchable at the {review} review")
  expect text.contains("ready since") == (since > 0)
  expect since == 0 or text.contains(", {since} ready since")
}

// The lines of the mosaic for shots with these names, on a screen that's this wide.
fn rows_of(names: [Text], columns: Int) -> List<Text> {
  var screen = Screen.new(app_after(names.map(name => Entry.shot(plan_of(name, 2)))), columns)
  text = screen.frame().text()
  text.lines()[3..3 + names.size].map(line => "{line.trim()}")
}

test "long names keep their ends and their versions" {
  names: List<Text> = ["bigshow_ep101_seq0200_shot_0010", "bigshow_ep101_seq0200_shot_0020"]
  for index, row in rows_of(names, 120) { expect row.starts_with("{names[index]} v1 ··") }
  expect rows_of(names, 80)[0].starts_with("…p101_seq0200_shot_0010 v1 ··")
}

type Columns = Int where 50 <= it <= 200
type Letters = Int where 1 <= it <= 70

test "a title keeps as much of its end as fits in a third of the screen, or in 24 columns" (
  columns: Columns,
  letters: Letters,
) {
  // The last two are a wide letter, and one with an accent of its own.
  (letter, width) = each(("a", 1), ("夜", 2), ("e\u{301}", 1))
  room = max(columns / 3, 24)
  expected = if letters * width + " v1".size <= room {
    "{letter.repeat(letters)} v1"
  } else {
    "…{letter.repeat((room - 1 - " v1".size) / width)} v1"
  }

  expect rows_of([letter.repeat(letters)], columns)[0].starts_with("{expected} ")
}

test "control characters in a name don't push its version out" {
  row = rows_of([each("a\t", "a\x01").repeat(30)], 80)[0]
  expect row.starts_with("…") and row.contains(" v1 ")
}
