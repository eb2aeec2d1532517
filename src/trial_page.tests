// These run the whole view, at 80 columns by 24 rows.
import ./entry { Entry, Plan }
import ./helpers/nights { add_to_log, app_after }
import ./queue { Policy }
import ./helpers/samples { attempt_of, done_of, minute, plan_of, shot_begun }
import ./view

const up = "\x1b[A"
const down = "\x1b[B"
const escape = "\x1b"

type Screen { app: App, session: ui.Session }

// It's 22:00, and the review is 75 minutes off.
fn Screen.new(entries: [Entry], policy: Policy = :oldest_first) -> Screen {
  Screen { app: app_after(entries, policy: policy), session: ui.Session.new((80, 24), view.theme) }
}

fn Screen.frame(edit self, keys: Str = "") -> tui.Frame {
  @session.send_keys(keys, uses_alt: false)
  @session.render((edit provider) => with ui.View = edit provider { view.show(edit @app) })
}

// The text after these keys, and the part of it that's selected.
fn Screen.look(edit self, keys: Str) -> (Text, Text) {
  frame = @frame(keys)
  (frame.text(), ui.highlighted_text(frame))
}

// The lines after these keys, with each run of spaces as one.
fn Screen.press(edit self, keys: Str = "") -> List<Text> {
  @frame(keys).text().lines().map(line => line.words().list().join(" "))
}

// The rows, without their strips and counts, and then the changes.
fn Screen.summary(edit self, keys: Str = "") -> Text {
  parts = @press(keys).filter_map(line => {
    if line.starts_with("Set ") { return line }
    words = line.words().list()
    if words.get(1) is some("v1" | "v2") { "{words[0]} {words[4..].join(" ")}" } else { none }
  })

  parts.join("; ")
}

fn headline(watchable: Int, shots: Int, queued: Int) -> Text {
  "Trial: {watchable} of {shots} shots watchable at the 23:15 review, against {queued} as queued"
}

fn three_shots() -> List<Entry> {
  shot_begun("a", 6) + shot_begun("b", 12) + shot_begun("c", 4)
}

test "f puts a shot in front, and the page says what that changes" {
  var screen = Screen.new(three_shots())
  expect screen.summary() == "a 22:30 on time; b 23:30 LATE; c 23:50 LATE"
  lines = screen.press("t" + down + down + "f")
  expect lines[..6] == [
    headline(2, 3, 1),
    "3 of 25 frames · 2 of 2 machines working now 22:00 · 1h 15m to go",
    "─".repeat(78),
    "c v1 ■□□□□ 1/5 22:20 on time was LATE",
    "a v1 ■□□□□□□ 1/7 22:50 on time",
    "b v1 ■□□□□×××××××× 1/13 23:50 LATE",
  ]
  expect lines[19..21]
    == ["1 change to make on the farm · Tab to scroll", "Set c to priority 1 (now 0)"]
  expect screen.press("f") == lines
  expect ui.highlighted_text(screen.frame()).trim() == "c v1"

  expect screen.summary(down + down + "f")
    == "b 23:00 on time was LATE; c 23:20 LATE; a 23:50 LATE was on time; "
      + "Set b to priority 2 (now 0); Set c to priority 1 (now 0)"
}

test "the other pages stay as they were, and the trial is kept until it's cleared" {
  var screen = Screen.new(three_shots())
  pages = [escape, "a", "m", escape + "\r"]
  at_first = pages.map(keys => screen.look(keys))
  tried = screen.look("t" + down + down + "f" + down + down + "f")
  expect pages.map(keys => screen.look(keys)) == at_first
  expect screen.look("t") == tried

  expect screen.summary("c") == "a 22:30 on time; b 23:30 LATE; c 23:50 LATE"
  expect screen.summary("b")
    == "a 22:30 on time; c 22:50 on time was LATE; b 23:50 LATE; Set b to priority -1 (now 0)"
}

test "the trial is in the queue's order, and opens on the mosaic's shot" {
  var screen = Screen.new(three_shots())
  expect screen.summary("w").starts_with("b ")
  expect screen.summary("t").starts_with("a ")
  expect ui.highlighted_text(screen.frame()).trim() == "b v1"
}

test "the trial follows the log" {
  c = plan_of("c", 5)
  (line, expected, stays) = each(
    (c, headline(2, 3, 1), true),
    (Plan { ..c, priority: 1 }, headline(2, 3, 2), false),
    (Plan { ..c, priority: -5 }, headline(1, 3, 1), false),
    (Plan { ..c, version: 2 }, headline(1, 3, 1), false),
  )
  var screen = Screen.new(three_shots())
  _ = screen.press("t" + down + down + "f")
  add_to_log(edit screen.app, [:shot(line)])
  expect screen.press()[0] == expected and screen.summary().contains("Set c") == stays
}

test "the trial follows the clock and the review" {
  var screen = Screen.new(three_shots())
  _ = screen.press("t" + down + down + "f")
  screen.app.advance_to(minute(5))
  expect screen.summary().starts_with("c 22:25 on time was LATE; a 22:55 on time")
  expect screen.press("--")[0]
    == "Trial: 1 of 3 shots watchable at the 22:45 review, against 1 as queued"
}

test "on a farm that shares, one shot in front can cost another" {
  var screen = Screen.new(three_shots(), :share)
  expect screen.summary() == "a 23:00 on time; b 23:50 LATE; c 23:40 LATE"
  expect screen.summary("t" + down + down + "f")
    .starts_with("c 22:20 on time was LATE; a 23:20 LATE was on time")
}

// A render of a has failed three times.
fn stuck_and_late() -> List<Entry> {
  shot_begun("a", 12)
    + shot_begun("b", 4)
    + [1, 2, 3].map(count => { Entry.failed(attempt_of("a", 2, at: minute(-count))) })
}

// A finished frame of c is empty.
fn late_and_suspect() -> List<Entry> {
  three_shots() + [:shot(plan_of("c", 6)), :done(done_of("c", 6, bytes: 0))]
}

test "a trial promises no shot that's stuck or suspect" {
  var stuck = Screen.new(stuck_and_late()), suspect = Screen.new(late_and_suspect())
  expect stuck.summary() == "a 23:00 STUCK; b 23:20 LATE"
  expect stuck.summary("t" + down + "f")
    .starts_with("b 22:20 on time was LATE; a 23:20 LATE was STUCK")
  expect suspect.summary("t" + down + down + "f").starts_with("c 22:20 CHECK was LATE")
  expect suspect.press()[0] == headline(1, 3, 1)
}

test "s replaces the trial with one that saves a late shot" {
  var screen = Screen.new(three_shots())
  _ = screen.press("t" + each("", "b", down + "f"))
  expect screen.summary("s")
    == "a 22:30 on time; c 22:50 on time was LATE; b 23:50 LATE; Set b to priority -1 (now 0)"
  expect screen.press()[0] == headline(2, 3, 1)

  var sharing = Screen.new(three_shots(), :share)
  expect sharing.summary("ts")
    == "a 22:50 on time; c 22:40 on time was LATE; b 23:50 LATE; Set b to priority -1 (now 0)"
}

test "s saves no shot that's suspect, or at the cost of one that's stuck, and says so" {
  var screen = Screen.new(each(stuck_and_late(), late_and_suspect()))
  as_queued = screen.summary()
  expect screen.summary("tbs") == as_queued
  expect screen.press().has("No safe change saves a late shot")
}

test "s says when no shot is late, for as long as that's so" {
  var screen = Screen.new(shot_begun("a", 2) + shot_begun("b", 2))
  expect screen.press("tbs").has("No shot is late") and screen.app.trial.changes.is_empty()
  screen.app.advance_to(minute(1))
  add_to_log(edit screen.app, shot_begun("c", 2))
  expect screen.press().has("No shot is late")
  add_to_log(edit screen.app, shot_begun("d", 12))
  expect screen.press().has("No changes to the queue")
}

test "word of an empty suggestion goes when the trial or the review changes" {
  var screen = Screen.new(stuck_and_late())
  expect screen.press("ts").has("No safe change saves a late shot")
  expect not screen.press(each("b", "c", "-", escape + "t")).join("").contains("No safe change")
}

test "the mosaic's keys point to t just when a shot is late" {
  var screen = Screen.new(shot_begun("a", 16))
  expect screen.press()[23].starts_with("t trial") and screen.press()[23].ends_with("q quit")
  expect not screen.press("+")[23].contains("trial")
}

test "a trial can be opened before any shot is announced" {
  var screen = Screen.new([])
  expect screen.press("tfbsc")[0] == headline(0, 0, 0)
}

test "a long list of changes can be read in full, by its own keys or by the shots'" {
  prefix = each("shot", "long_".repeat(20))
  var screen = Screen.new(range_of(40).flat_map(index => shot_begun("{prefix}{index}", 1)))
  _ = screen.press("t")
  for index in 0..39 { screen.app.send_in_trial("{prefix}{index}", :back) }

  var seen = screen.press(each("\t", up)).join("")
  for _ in 0..120 { seen.add(screen.press(down).join("")) }
  for index in 0..39 {
    expect seen.contains("{index} to priority {-1 - index} (now 0)")
  }
}

fn range_of(count: Int) -> List<Int> { List.filled_by(count, index => index) }
