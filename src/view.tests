import time { TimeOfDay }
import zone
import ./entry { Entry, RenderTime }
import ./follow { BadLine }
import ./helpers/nights { app_after }
import ./helpers/screen { Screen, down, escape, right }
import ./redo
import ./helpers/samples { attempt_of, done_of, minute, plan_of }

// It's 22:40 and the review is at 23:15. There's a shot that's ready, one with a suspect frame, one
// with a hung frame, and one that's late.
fn busy_night() -> App {
  entries: List<Entry> = [
    :shot(plan_of("dawn", 2)),
    :shot(plan_of("calm", 3)),
    :shot(plan_of("chase", 4, version: 2, layers: ["beauty", "fx"])),
    :shot(plan_of("blast", 8)),
    :done(done_of("dawn", 1)),
    :done(done_of("dawn", 2, "bea")),
    :done(done_of("calm", 1)),
    :done(done_of("calm", 2, "dud", 3s, 800)),
    :done(done_of("calm", 3, "bea")),
    :done(done_of("chase", 1, version: 2)),
    :done(done_of("chase", 1, "bea", 2m, version: 2, layer: "fx")),
    :done(done_of("chase", 2, "bea", 2m, layer: "fx")),
    :done(done_of("chase", 4, "bea", 4m, version: 2, at: minute(38))),
    :start(attempt_of("chase", 2, "cy", version: 2)),
    :start(attempt_of("chase", 3, version: 2, at: minute(39))),
  ]
  app_after(entries, now: minute(40))
}

test "the mosaic has a strip and a verdict for each shot" {
  var screen = Screen.new(busy_night())
  expect screen.lines()[..7] == [
    "1 of 4 shots watchable at the 23:15 review now 22:40",
    "6 of 17 frames · 2 of 4 machines working 35m to go",
    "─".repeat(78),
    "dawn v1 ■■ 2/2 22:00 ready",
    "calm v1 ■?■ 3/3 22:00 CHECK",
    "chase v2 ■H◆□ 1/4 22:50 STUCK",
    "blast v1 □□□□×××× 0/8 ~23:30 LATE",
  ]
}

test "each verdict has its own word, and only the first three count as watchable" {
  (frames, now, third, word, watchable) = each(
    (2, 0, Entry.failed(attempt_of("chase", 3)), "ready", 1),
    (4, 0, :failed(attempt_of("chase", 3)), "on time", 1),
    (14, 0, :failed(attempt_of("chase", 3)), "tight", 1),
    (15, 0, :failed(attempt_of("chase", 3)), "LATE", 0),
    (3, 31, :failed(attempt_of("chase", 3)), "no ETA", 0),
    (3, 31, :start(attempt_of("chase", 3)), "STUCK", 0),
    (3, 0, :done(done_of("chase", 3, "dud", 3s, 800)), "CHECK", 0),
  )
  begun: List<Entry> = [
    :shot(plan_of("chase", frames)),
    :done(done_of("chase", 1)),
    :done(done_of("chase", 2, "bea")),
  ]
  var screen = Screen.new(app_after(begun + [third], minute(now), review: minute(60)))

  lines = screen.lines()
  remark = if word == "tight" { ", 1 of them tight" } else { "" }
  expect lines[0].starts_with("{watchable} of 1 shot watchable at the 23:00 review{remark} now")
  expect lines[3].ends_with(" {word}")
}

test "the whole legend fits in 80 columns" {
  var screen = Screen.new(busy_night())
  expect screen.lines()[22] == "■ complete □ in time ◆ rendering · no ETA × late ? suspect H hung"
}

test "the selected shot's name is in reverse video, and its cells aren't" {
  var screen = Screen.new(busy_night())
  expect ui.highlighted_text(screen.frame(down)).trim() == "calm v1"
}

test "a later review lets more shots in" {
  var screen = Screen.new(busy_night())
  expect screen.text("+++-").starts_with("2 of 4 shots watchable at the 23:45 review")
}

test "w lists the worst shots first" {
  var screen = Screen.new(busy_night())
  names = screen.lines("w")[3..7].map(line => line.cut(' ').0)
  expect names == ["blast", "chase", "calm", "dawn"]
}

test "the selection stays with its shot when another is put ahead of it" {
  var screen = Screen.new(busy_night())
  screen.press(down)
  screen.log([:shot(entry.Plan { ..plan_of("rush", 1), priority: 9 })])
  expect screen.lines()[3].starts_with("rush") and screen.app.selected_shot == "calm"
}

test "Enter opens a shot on its worst frame" {
  var screen = Screen.new(busy_night())
  expect screen.lines(down + down + "\r")[3..15] == [
    "chase v2 · 1 of 4 frames · 22:50 · STUCK",
    "12m █▁",
    "a frame ██▂",
    "███▄",
    "████",
    "████",
    "all ■H◆□",
    "▲ frame 2",
    "beauty ■H◆■",
    "Looks hung on cy for 40m, expected 8m. Due 22:48 if restarted.",
    "fx ■□□□",
    "Waiting. About 2m, going by its neighbors. Due 22:47.",
  ]
}

test "the keys move along a shot, and Esc goes back" {
  var screen = Screen.new(busy_night())
  expect screen.text(down + "\r[").contains("Done at 22:00: ada wrote 5.0 MB in 10m.")
  expect screen.text("]" + right).contains("frame 3")
  expect screen.text("n").contains("Suspect: dud wrote 800 B in 3s, not 5.0 MB in 10m.")
  expect screen.text(escape).contains("blast v1")
}

test "the cursor stays in a shot that's cut shorter while it's open" {
  var screen = Screen.new(busy_night())
  screen.app.page = :shot("blast", 8)
  screen.log([:shot(plan_of("blast", 2, version: 2))])
  expect screen.text().contains("frame 2")
}

const busy_alerts: List<Text> = [
  "hung chase 2 beauty on cy for 40m, expected 8m",
  "suspect calm 2 beauty: dud wrote 800 B in 3s, not 5.0 MB in 10m",
  "late blast will be 4 frames short, and needs 15m more",
]

test "hung frames, suspect frames and late shots are listed below the mosaic" {
  var screen = Screen.new(busy_night())
  expect screen.lines()[18..21].join("\n") == busy_alerts.join("\n")
}

test "a suspect layer is still reported when another layer of its frame is hung" {
  entries: List<Entry> = [
    :shot(plan_of("chase", 2, layers: ["beauty", "fx"])),
    :done(done_of("chase", 1, layer: "fx")),
    :done(done_of("chase", 2, "dud", bytes: 0)),
    :start(attempt_of("chase", 2, layer: "fx")),
  ]
  var screen = Screen.new(app_after(entries, now: minute(40), review: minute(660)))

  text = screen.text("a")
  expect text.contains("hung chase 2 fx on ada") and text.contains("suspect chase 2 beauty: dud")
}

test "an alert opens on its frame" {
  var screen = Screen.new(busy_night())
  expect screen.lines("a")[3..6].join("\n") == busy_alerts.join("\n")
  screen.press(down + down + "\r")
  expect screen.app.page == :shot("blast", 5)
}

test "a machine is still reported as hung once its frame is retried" {
  var screen = Screen.new(busy_night())
  screen.log([:start(attempt_of("chase", 2, "bea", version: 2, at: minute(40)))])
  text = screen.text()
  expect text.contains("expected 8m (not needed now)") and not text.contains("STUCK")
}

test "a hung retry of a suspect frame is still needed" {
  var screen = Screen.new(busy_night())
  screen.log([:start(attempt_of("calm", 2, "di", at: minute(5)))])
  expect screen.lines("a").has("hung calm 2 beauty on di for 35m, expected 10m")
}

test "renders of a version or a shot that was never announced are reported" {
  var screen = Screen.new(busy_night())
  screen.log(["dawn", "stray"].map(shot => Entry.done(done_of(shot, 1, version: 2))))
  expect screen.text().contains("and 2 more")
  text = screen.text("a")
  expect text.contains("unplanned dawn has renders of v2") and text.contains("unplanned stray")
}

test "m lists the machines, and rates only those that were compared in two shots" {
  var screen = Screen.new(busy_night())
  expect screen.lines("m")[3..8] == [
    "Machine Takes Judged on Now",
    "ada 1.0× 3 shots chase 3 beauty for 1m, expected 6m",
    "bea 1.0× 3 shots free, last heard at 22:38",
    "cy unrated 0 shots hung: chase 2 beauty for 40m, expected 8m",
    "dud unrated 0 shots away, last heard at 22:00",
  ]
}

test "lines that were skipped are reported" {
  var screen = Screen.new(busy_night())
  for number in [4, 7] {
    screen.app.receive(:bad(BadLine { number, reason: "it's torn" }))
  }

  expect screen.text().contains("Skipped 2 lines. Line 7: it's torn")
}

test "any keys can be pressed on a screen of any size" (columns: u8, rows: u8, choices: List<u8>) {
  var screen = Screen.new(busy_night(), columns, rows)
  _ = screen.frame()
  for choice in choices {
    events = screen.session.active_events()
    screen.session.send_event(events[choice % events.size])
    _ = screen.frame()
  }
}

type Few = Int where 1 <= it <= 3
type Which = one | two
type Event = plan | start | failed | done(RenderTime, Size)

// The names are few so that lines meet, but times and sizes may be anything.
data AnyLine {
  event: Event,
  at: Moment,
  shot: Which,
  version: Few,
  frame: Few,
  layer: Which,
  machine: Few,
}

fn AnyLine.entry(self) -> Entry {
  (shot, layer, machine) = (@shot.name, @layer.name, "node{@machine}")
  attempt = attempt_of(shot, @frame, machine, @version, layer, @at)
  match @event {
    :plan => :shot(entry.Plan { ..plan_of(shot, @frame, @version, ["one", "two"]), at: @at })
    :start => :start(attempt)
    :failed => :failed(attempt)
    :done(took, bytes) => :done(done_of(shot, @frame, machine, took, bytes, @version, layer, @at))
  }
}

fn is_in_log(lines: [AnyLine], plan: entry.Plan, frame: Int, layer: Which) -> Bool {
  lines.any(
    line => line.event is :done(_, _)
      and line.shot.name == plan.shot
      and line.version == plan.version
      and line.frame == frame
      and line.layer == layer
  )
}

test "any log can be shown, and no shot is ready without all its renders" (lines: List<AnyLine>) {
  var screen =
    Screen.new(app_after(lines.map(line => line.entry()), now: minute(40), review: minute(660)))

  for shot in screen.app.forecast.shots {
    frames = List.filled_by(shot.plan.last, index => index + 1)
    complete =
      frames.count(frame => Which.all.all(layer => is_in_log(lines, shot.plan, frame, layer)))
    expect shot.complete_frames == complete
    if shot.verdict is :ready { expect complete == frames.size }
  }

  for keys in ["", "\r", "a", "m", "t", "b", "f", "s"] { screen.press(keys) }
}

test "a night at either end of the calendar can be shown" {
  now = time.parse(each("0000-01-01T00:00:00Z", "9999-12-31T23:59:59Z")) else panic("it's valid")
  local = zone.parse_posix(each("UTC0", "HST10", "JST-9")) else panic("it's valid")
  var screen = Screen.new(App.new(local, now, TimeOfDay { hour: 9, minute: 0, second: 0, ms: 0 }))
  screen.app.receive(:good(:shot(plan_of("chase", 2))))
  screen.app.receive(:good(:done(done_of("chase", 1, at: now))))
  screen.app.advance_to(now)
  expect screen.text("+").contains("1/2")
}

// What a frame comes out as. A space is one that hasn't begun.
table time_and_size(kind: u8) -> (Duration, Size)? {
  '.'  => (600s, 40_000_000)
  'x'  => (4s, 2000)
  'L'  => (4s, 8_000_000)
  'l'  => (149s, 7_999_999)
  's'  => (150s, 400_000)
  'b'  => (150s, 2000)
  'S'  => (600s, 2000)
  else => none
}

// Announces a version of the chase, and has the machines render it in turn, a letter to a frame.
fn chase_version(kinds: Str, version: Int = 1, machines: Str = "abcdef") -> List<Entry> {
  var entries: List<Entry> = [:shot(plan_of("chase", kinds.size, version))]
  for index, kind in kinds.bytes {
    (took, bytes) = time_and_size(kind) else continue
    machine = "{Char(machines[(index + 1) % machines.size])}"
    entries.push(:done(done_of("chase", index + 1, machine, took, bytes, version)))
  }

  entries
}

// It's 22:05, and the review is four hours off.
fn chase_screen(entries: [Entry]) -> Screen {
  Screen.new(app_after(entries, now: minute(5), review: minute(245)))
}

// The chase is the only shot.
fn chase_night(kinds: Str, machines: Str = "abcdef") -> Screen {
  chase_screen(chase_version(kinds, machines: machines))
}

// The chase's strip, progress and verdict, as the mosaic shows them.
fn chase_row(screen: Screen) -> Text {
  var mosaic = Screen.new(screen.app)
  lines = mosaic.lines()
  row = lines[3].words().list()
  "{row[2]} {row[3]} {row[5..].join(" ")}"
}

// The chase's own page, on this frame.
fn chase_frame(screen: Screen, frame: Int) -> Text {
  var page = Screen.new(screen.app)
  page.app.page = :shot("chase", frame)
  page.text()
}

test "a run of spoiled frames holds its shot back until it's rendered again" {
  var screen = chase_night(".........xxxx...........")
  expect chase_row(screen) == "■■■■■■■■■????■■■■■■■■■■■ 24/24 CHECK"
  text = screen.text()
  expect text.starts_with("0 of 1 shot")
  expect text.contains("suspect chase 10 beauty: e wrote 2 kB in 4s, not 40.0 MB in 10m")

  screen.log(chase_version(".".repeat(24)))
  expect chase_row(screen) == "■■■■■■■■■■■■■■■■■■■■■■■■ 24/24 ready"
}

test "a run is found however long it is" {
  expect chase_row(chase_night(".xxxxxxxxxxxxxxxxxxxxxx."))
    == "■??????????????????????■ 24/24 CHECK"
}

test "a run is found however many broken machines share it" {
  machines = "abcdefa" + each("xyzxyzxyzxyz", "wxyzwxyzwxyz") + "abcdef"
  expect chase_row(chase_night("......xxxxxxxxxxxx......", machines))
    == "■■■■■■????????????■■■■■■ 24/24 CHECK"
}

test "a run is suspect only if it's tiny and fast, or nearly blank" {
  expect chase_row(chase_night(".........LLLL..........."))
    == "■■■■■■■■■■■■■■■■■■■■■■■■ 24/24 ready"
  expect chase_row(chase_night(".........llll..........."))
    == "■■■■■■■■■????■■■■■■■■■■■ 24/24 CHECK"
  expect chase_row(chase_night(".........xsxx..........."))
    == "■■■■■■■■■?■??■■■■■■■■■■■ 24/24 CHECK"
  expect chase_row(chase_night(".........xbxx..........."))
    == "■■■■■■■■■????■■■■■■■■■■■ 24/24 CHECK"
}

test "a run reaches over unfinished frames, and isn't used to estimate them" {
  screen = chase_night("........xxxx       .....")
  expect chase_row(screen) == "■■■■■■■■????□□□□□□□■■■■■ 17/24 CHECK"
  expect chase_frame(screen, 13).contains("About 10m, going by its neighbors")
}

test "a tiny run at the start or the end may be where an effect begins or ends" {
  expect chase_row(chase_night(each("xxxxxxxxxxxx............", "............xxxxxxxxxxxx")))
    == "■■■■■■■■■■■■■■■■■■■■■■■■ 24/24 ready"
}

test "a version that's all spoiled is suspect, and doesn't vouch for the next" {
  var screen = chase_night(".".repeat(24))
  for version in [2, 3] {
    screen.log(chase_version("x".repeat(24), version))
    expect chase_row(screen) == "???????????????????????? 24/24 CHECK"
    expect chase_frame(screen, 1).contains("Suspect: b wrote 2 kB in 4s, not 40.0 MB in 10m.")
  }

  screen.log(chase_version(".".repeat(24), 4))
  expect chase_row(screen) == "■■■■■■■■■■■■■■■■■■■■■■■■ 24/24 ready"
}

test "a spoiled version isn't used to estimate the rest of itself" {
  var screen = chase_night(".".repeat(24))
  screen.log(chase_version("xxxxxxxxxxxx            ", 2))
  expect chase_row(screen) == "????????????□□□□□□□□□□□□ 12/24 CHECK"
  expect chase_frame(screen, 13).contains("About 10m, going by another version")
}

test "a tiny run at the end is suspect if it wasn't tiny before, until it's rendered again" {
  var screen = chase_night(".".repeat(24))
  screen.log(chase_version("............xxxxxxxxxxxx", 2))
  expect chase_row(screen) == "■■■■■■■■■■■■???????????? 24/24 CHECK"
  screen.log(chase_version("            ............", 2))
  expect chase_row(screen) == "■■■■■■■■■■■■■■■■■■■■■■■■ 24/24 ready"
}

test "a run that was just as tiny in the version before is a light part of the shot" {
  var screen = chase_night("xxxxxxxxxxxx............")
  screen.log(chase_version("xxxxxxxxxxxx............", 2))
  expect chase_row(screen) == "■■■■■■■■■■■■■■■■■■■■■■■■ 24/24 ready"
}

test "a version that isn't nearly blank is suspect only if it's tiny and fast" {
  var screen = chase_night(".".repeat(24))
  screen.log(chase_version("ssssssssllllllllLLLLLLLL", 2))
  expect chase_row(screen) == "■■■■■■■■????????■■■■■■■■ 24/24 CHECK"
}

fn finished(frame: Int, machine: Str, at: Moment = minute(0)) -> Entry {
  :done(done_of("chase", frame, machine, bytes: 40_000_000, at: at))
}

fn failure(frame: Int, machine: Str, at: Moment = minute(1)) -> Entry {
  :failed(attempt_of("chase", frame, machine, at: at))
}

// The mosaic's first row, and then each alert.
fn row_and_alerts(entries: [Entry]) -> List<Text> {
  var screen = chase_screen(entries)
  row = screen.lines()[3]
  listed = screen.lines("a")
  alerts = listed[3..21].filter(line => not line.is_empty() and line != "Nothing needs attention.")
  [row] + alerts
}

test "from its third failure a render holds up its shot, until it's finished or isn't wanted" {
  var log = [Entry.shot(plan_of("chase", 6))] + [1, 2, 4, 5, 6].map(frame => finished(frame, "m1"))
  log.extend([failure(3, "m1"), failure(3, "m2"), failure(3, "m2")])
  expect row_and_alerts(log) == ["chase v1 ■■□■■■ 5/6 22:15 on time"]

  log.push(failure(3, "m3"))
  alert = "failing chase 3 beauty: 3 failures"
  expect row_and_alerts(log) == ["chase v1 ■■H■■■ 5/6 22:15 STUCK", alert]
  expect chase_frame(chase_screen(log), 3)
    .replace("\n", " ")
    .contains("3 failures. Waiting. About 10m, going by its neighbors. Due 22:15 if restarted.")
  var screen = chase_screen(log)
  expect not screen.text("m").contains("failing")

  log.push(:start(attempt_of("chase", 3, "m4", at: minute(2))))
  expect row_and_alerts(log) == ["chase v1 ■■H■■■ 5/6 22:12 STUCK", alert]
  expect chase_frame(chase_screen(log), 3)
    .contains("3 failures. Rendering on m4 for 3m, expected 10m. Due 22:12.")

  expect row_and_alerts(log + [finished(3, "m4", minute(4))]) == ["chase v1 ■■■■■■ 6/6 22:04 ready"]
  expect row_and_alerts(log + [:shot(plan_of("chase", 6, version: 2))])
    == ["chase v2 □□□□□□ 0/6 ~22:25 on time"]
}

test "a start that's dated before its own failure isn't a new try" {
  (earlier_by, expected) = each(
    (5s, "chase v1 ■■■□ 3/4 22:15 on time"),
    (0s, "chase v1 ■■■H 3/4 22:15 STUCK; hung chase 4 beauty on m2 for 50m, expected 10m"),
  )
  log = [Entry.shot(plan_of("chase", 4))]
    + [1, 2, 3].map(frame => finished(frame, "m1"))
    + [failure(4, "m2", minute(-45))]
    + [Entry.start(attempt_of("chase", 4, "m2", at: minute(-45) - earlier_by))]
  expect row_and_alerts(log).join("; ") == expected
}

// Has six machines render the chase in turn, from this frame to its 24th.
fn chase_renders(first: Int, took: Duration, bytes: Size, at: Moment) -> List<Entry> {
  var entries = List<Entry>()
  for frame in first..=24 {
    entries.push(:done(done_of("chase", frame, "m{frame % 6}", took, bytes, at: at)))
  }

  entries
}

test "good frames that are overwritten by tiny ones are suspect until they're rendered in full" {
  var screen = chase_screen([:shot(plan_of("chase", 24))])
  screen.log(chase_renders(1, 10m, 40_000_000, minute(0)))
  for count in [1, 2] {
    screen.log(chase_renders(15, 4s, 2000, minute(count)))
    expect chase_row(screen) == "■■■■■■■■■■■■■■?????????? 24/24 CHECK"
    expect chase_frame(screen, 24).contains("Suspect: m0 wrote 2 kB in 4s, not 40.0 MB in 10m.")
  }

  screen.log(chase_renders(15, 10m, 40_000_000, minute(3)))
  expect chase_row(screen) == "■■■■■■■■■■■■■■■■■■■■■■■■ 24/24 ready"
}

test "a retry is suspect only if it's tiny and fast, or nearly blank" {
  (took, bytes, row) = each(
    (4s, 2000, "???????????????????????? 24/24 CHECK"),
    (149s, 7_999_999, "???????????????????????? 24/24 CHECK"),
    (4s, 8_000_000, "■■■■■■■■■■■■■■■■■■■■■■■■ 24/24 ready"),
    (150s, 399_999, "???????????????????????? 24/24 CHECK"),
    (150s, 400_000, "■■■■■■■■■■■■■■■■■■■■■■■■ 24/24 ready"),
  )
  var screen = chase_screen([:shot(plan_of("chase", 24))])
  screen.log(chase_renders(1, 10m, 40_000_000, minute(0)))
  screen.log(chase_renders(1, took, bytes, minute(1)))
  expect chase_row(screen) == row
}

// What r would write.
fn redo_list(screen: Screen) -> Text { redo.lines(redo.find(screen.app.forecast)) }

test "a render of a cheap layer is suspect under a hundredth of the size, however long it took" {
  (took, bytes, is_suspect) =
    each((30s, 2000, true), (110s, 49_999, true), (30s, 50_000, false), (27s, 50_000, true))
  var log: List<Entry> = [:shot(plan_of("chase", 24))]
  for frame in 1..=24 {
    (time, size) = if frame == 10 { (took, bytes) } else { (110s, 5_000_000) }
    log.push(:done(done_of("chase", frame, "m{frame % 6}", time, size)))
  }

  screen = chase_screen(log)
  expect chase_row(screen).ends_with(if is_suspect { "24/24 CHECK" } else { "24/24 ready" })
  expect redo_list(screen) == if is_suspect { "chase v1 beauty 10\n" } else { "" }
}

test "a run that's nearly blank is suspect though it took its time, unless it begins the shot" {
  expect redo_list(chase_night(".........SSSSSSSS.......")) == "chase v1 beauty 10-17\n"
  expect chase_row(chase_night("SSSSSSSSSSSS............")).ends_with("24/24 ready")
}

test "so is a whole shot that's nearly blank, as a retry or as a new version" {
  var screen = chase_night(".".repeat(24))
  screen.log(chase_version("S".repeat(24), version: each(1, 2)))
  expect chase_row(screen) == "???????????????????????? 24/24 CHECK"
}

test "a version is held against the full renders that tiny retries overwrote in an earlier one" {
  var screen = chase_night(".".repeat(24))
  screen.log(chase_renders(1, 4s, 2000, minute(1)))

  var lighter = Screen.new(screen.app)
  lighter.log(chase_version("L".repeat(24), 2))
  expect chase_row(lighter).ends_with("24/24 ready")

  for version in 2..=each(2, 3) {
    screen.log(chase_version("x".repeat(24), version))
    expect chase_row(screen) == "???????????????????????? 24/24 CHECK"
    expect screen.text().contains("1 beauty +3: b wrote 2 kB in 4s, not 40.0 MB in 10m")
    expect redo_list(screen) == "chase v{version} beauty 1-24\n"
  }

  screen.log(chase_version(".".repeat(24), screen.app.forecast.shots[0].plan.version + 1))
  expect chase_row(screen).ends_with("24/24 ready")
}

fn started(frame: Int, machine: Str, at: Moment) -> Entry {
  :start(attempt_of("chase", frame, machine, at: at))
}

// The chase's progress and verdict, and then the redo list.
fn verdict_and_redo(entries: [Entry]) -> Text {
  screen = chase_screen(entries)
  "{chase_row(screen).cut(' ').1 else panic("it follows the strip")}; {redo_list(screen).trim()}"
}

test "a line that comes again neither hides a hung try nor ends one that's under way" {
  begun: List<Entry> = [:shot(plan_of("chase", 3)), finished(1, "m1"), finished(3, "m2")]
  tries = [
    started(2, "m3", minute(-125)),
    failure(2, "m3", minute(-120)),
    started(2, "m3", minute(-115)),
  ]
  expect verdict_and_redo(begun + tries) == "2/3 STUCK; chase v1 beauty 2"
  expect verdict_and_redo(begun + tries + [tries[each(1, 0)]]) == "2/3 STUCK; chase v1 beauty 2"

  empty = Entry.done(done_of("chase", 2, "m3", bytes: 0, at: minute(-5)))
  retried = begun + [empty, started(2, "m3", minute(4))]
  expect verdict_and_redo(retried) == "3/3 CHECK; "
  expect verdict_and_redo(retried + [empty]) == "3/3 CHECK; "
}

fn first_frame_finished() -> List<Entry> { [:shot(plan_of("chase", 3)), finished(1, "m1")] }

test "a failure that comes late doesn't end the try after it" {
  tries: List<Entry> = [
    started(2, "m3", minute(-125)),
    started(2, "m3", minute(-115)),
    failure(2, "m3", minute(-120)),
  ]
  expect verdict_and_redo(first_frame_finished() + tries) == "1/3 STUCK; chase v1 beauty 2"
}

test "a start that comes late doesn't hide a hang, though another machine has redone its render" {
  own = finished(2, "m3", minute(-125))
  rest: List<Entry> = [
    finished(2, "m2", minute(-120)),
    started(3, "m3", minute(-115)),
    started(2, "m3", minute(-135)),
  ]
  log = first_frame_finished() + if each(false, true) { rest + [own] } else { [own] + rest }
  expect verdict_and_redo(log) == "2/3 STUCK; chase v1 beauty 3"
  expect row_and_alerts(log)[1..] == ["hung chase 3 beauty on m3 for 2h 00m, expected 10m"]
}

test "nor does it get an idle machine called hung" {
  log = first_frame_finished()
    + [finished(3, "m2", minute(3)), finished(3, "m1", minute(4)), started(3, "m2", minute(-55))]
  expect working_and_due(log) == "2 of 2 22:15 on time" and row_and_alerts(log).size == 1
}

// The number of machines that are working, and then the first shot's time and verdict.
fn working_and_due(entries: [Entry]) -> Text {
  var screen = chase_screen(entries)
  lines = screen.lines()
  counts = lines[1].words().list()
  row = lines[3].words().list()
  "{counts[5..8].join(" ")} {row[4..].join(" ")}"
}

test "a machine that has failed three renders isn't counted on until it finishes one" {
  var log: List<Entry> = [
    :shot(plan_of("chase", 40)),
    finished(1, "good"),
    failure(2, "bad"),
    failure(3, "bad"),
  ]
  expect working_and_due(log) == "2 of 2 01:25 on time"

  log.push(failure(4, "bad"))
  expect working_and_due(log) == "1 of 2 04:35 LATE"
  expect row_and_alerts(log)[1] == "failing bad has failed 3 renders in a row"
  var screen = chase_screen(log)
  expect screen.text("m").contains("bad unrated 0 shots failing, last heard at")

  log.push(finished(2, "bad", minute(2)))
  expect working_and_due(log) == "2 of 2 01:15 on time" and row_and_alerts(log).size == 1
}

test "a failing machine keeps the job that it has, and gets no more" {
  log = [Entry.shot(plan_of("chase", 5)), finished(1, "good")]
    + [2, 3, 4].map(frame => failure(frame, "bad"))
    + [Entry.start(attempt_of("chase", 5, "bad", at: minute(2)))]
  expect row_and_alerts(log)[0] == "chase v1 ■□□□◆ 1/5 22:35 on time"
  var screen = chase_screen(log)
  expect screen.text("m").contains("failing: chase 5 beauty for 3m, expected 10m")
}

test "a shot that's wholly broken blames no machine" {
  log = [Entry.shot(plan_of("chase", 40)), :shot(plan_of("calm", 3)), finished(1, "good")]
    + [1, 2, 3].map(frame => Entry.failed(attempt_of("calm", frame, "bad")))
  expect working_and_due(log) == "2 of 2 01:25 on time"
}

test "one quick frame doesn't outweigh the last version's other frames" {
  (first_before, took, due, verdict) =
    each((1, 1m, 18h, "late"), (1, 30s, 9h, "late"), (2, 1m, 18m, "on_time"))
  var log: List<Entry> = [:shot(plan_of("chase", 19))]
  for frame in first_before..=19 {
    time: Duration = if frame == 1 { 1m } else { 1h }
    log.push(:done(done_of("chase", frame, took: time, at: minute(-1440))))
  }

  log.push(:shot(plan_of("chase", 19, version: 2)))
  log.push(:done(done_of("chase", 1, took: took, version: 2, at: minute(5))))
  shot = chase_screen(log).app.forecast.shots[0]
  expect shot.ready_at == minute(5) + due and shot.verdict.name == verdict
}

test "a frame that scales to longer than any time can be shown, and is late" {
  year = 24h * 365
  screen = chase_screen([
    :shot(plan_of("chase", 3, version: 2)),
    :done(done_of("chase", 1, took: each(1us, 1s))),
    :done(done_of("chase", 3, took: year)),
    :done(done_of("chase", 1, took: year, version: 2)),
  ])
  expect chase_row(screen).ends_with("LATE") and chase_frame(screen, 3).contains("days")
}

test "a shot that finishes after the review began is ready, but wasn't watchable at it" {
  var screen = Screen.new(app_after([], review: minute(660)))
  screen.app.replay = Replay.new([
    :shot(plan_of("chase", 1)),
    :shot(plan_of("calm", 1)),
    :done(done_of("chase", 1, at: minute(660))),
    :done(done_of("calm", 1, at: minute(665))),
  ])
  screen.app.play(1h)

  text = screen.text()
  expect text.lines()[0] == "1 of 2 shots watchable at the 09:00 review, 1 ready since now 09:05"
  expect text.lines()[4..6] == ["chase v1 ■ 1/1 09:00 ready", "calm v1 ■ 1/1 09:05 ready"]
  expect screen.text("+").starts_with("2 of 2 shots watchable at the 09:15 review now")
}

type Soon = Int where 0 <= it <= 60

// Each shot has one frame, which may be finished at that minute. The review is at 22:30, until
// it's moved.
test "the headline counts just the rows that are watchable and no later than the review" (
  shots: [(Soon?, Bool); 4],
  now: Soon,
) {
  var log = List<Entry>()
  for index, (done_at, is_empty) in shots {
    log.push(:shot(plan_of("shot{index}", 1)))
    at = minute(done_at else continue)
    log.push(:done(done_of("shot{index}", 1, bytes: Int(not is_empty), at: at)))
  }

  var screen = Screen.new(app_after(log, minute(now), review: minute(30)))
  (keys, review) = each(("", "22:30"), ("-", "22:15"), ("+", "22:45"))
  text = screen.text(keys)
  var in_time = 0, since = 0
  for row in text.lines()[3..7] {
    [_, _, _, _, time, verdict, ..] = row.words().list() else panic("a row has these columns")
    is_later = time.trim_prefix("~") > review
    if verdict is "ready" | "on" | "tight" and not is_later { in_time += 1 }
    if verdict == "ready" and is_later { since += 1 }
  }

  expect text.starts_with("{in_time} of 4 shots watchable at the {review} review")
  expect text.contains("ready since") == (since > 0)
  expect since == 0 or text.contains(", {since} ready since")
}

// The lines of the mosaic for shots with these names, on a screen that's this wide.
fn rows_of(names: [Text], columns: Int) -> List<Text> {
  var screen = Screen.new(app_after(names.map(name => Entry.shot(plan_of(name, 2)))), columns)
  text = screen.frame().text()
  text.lines()[3..3 + names.size].map(line => "{line.trim()}")
}

test "long names keep their ends and their versions" {
  names: List<Text> = ["bigshow_ep101_seq0200_shot_0010", "bigshow_ep101_seq0200_shot_0020"]
  for index, row in rows_of(names, 120) { expect row.starts_with("{names[index]} v1 ··") }
  expect rows_of(names, 80)[0].starts_with("…p101_seq0200_shot_0010 v1 ··")
}

type Columns = Int where 50 <= it <= 200
type Letters = Int where 1 <= it <= 70

test "a title keeps as much of its end as fits in a third of the screen, or in 24 columns" (
  columns: Columns,
  letters: Letters,
) {
  // The last two are a wide letter, and one with an accent of its own.
  (letter, width) = each(("a", 1), ("夜", 2), ("e\u{301}", 1))
  room = max(columns / 3, 24)
  expected = if letters * width + " v1".size <= room {
    "{letter.repeat(letters)} v1"
  } else {
    "…{letter.repeat((room - 1 - " v1".size) / width)} v1"
  }

  expect rows_of([letter.repeat(letters)], columns)[0].starts_with("{expected} ")
}

test "control characters in a name don't push its version out" {
  row = rows_of([each("a\t", "a\x01").repeat(30)], 80)[0]
  expect row.starts_with("…") and row.contains(" v1 ")
}
