// It's 22:00, and the review is 75 minutes off.
import ./entry { Entry, Plan }
import ./helpers/nights { app_after }
import ./helpers/samples { attempt_of, done_of, minute, plan_of, shot_begun }
import ./helpers/screen { Screen, down, escape, up }

// The text after these keys, and the part of it that's selected.
fn Screen.look(edit self, keys: Str) -> (Text, Text) {
  frame = @frame(keys)
  (frame.text(), ui.highlighted_text(frame))
}

// The rows, without their strips and counts, and then the changes.
fn Screen.summary(edit self, keys: Str = "") -> Text {
  parts = @lines(keys).filter_map(line => {
    if line.starts_with("Set ") { return line }
    words = line.words().list()
    if words.get(1) is some("v1" | "v2") { "{words[0]} {words[4..].join(" ")}" } else { none }
  })

  parts.join("; ")
}

fn headline(watchable: Int, shots: Int, queued: Int) -> Text {
  "Trial: {watchable} of {shots} shots watchable at the 23:15 review, against {queued} as queued"
}

fn three_shots() -> List<Entry> {
  shot_begun("a", 6) + shot_begun("b", 12) + shot_begun("c", 4)
}

test "f puts a shot in front, and the page says what that changes" {
  var screen = Screen.new(app_after(three_shots()))
  expect screen.summary() == "a 22:30 on time; b 23:30 LATE; c 23:50 LATE"
  lines = screen.lines("t" + down + down + "f")
  expect lines[..6] == [
    headline(2, 3, 1),
    "3 of 25 frames · 2 of 2 machines working now 22:00 · 1h 15m to go",
    "─".repeat(78),
    "c v1 ■□□□□ 1/5 22:20 on time was LATE",
    "a v1 ■□□□□□□ 1/7 22:50 on time",
    "b v1 ■□□□□×××××××× 1/13 23:50 LATE",
  ]
  expect lines[19..21]
    == ["1 change to make on the farm · Tab to scroll", "Set c to priority 1 (now 0)"]
  expect screen.lines("f") == lines
  expect ui.highlighted_text(screen.frame()).trim() == "c v1"

  expect screen.summary(down + down + "f")
    == "b 23:00 on time was LATE; c 23:20 LATE; a 23:50 LATE was on time; "
      + "Set b to priority 2 (now 0); Set c to priority 1 (now 0)"
}

test "the other pages stay as they were, and the trial is kept until it's cleared" {
  var screen = Screen.new(app_after(three_shots()))
  pages = [escape, "a", "m", escape + "\r"]
  at_first = pages.map(keys => screen.look(keys))
  tried = screen.look("t" + down + down + "f" + down + down + "f")
  expect pages.map(keys => screen.look(keys)) == at_first
  expect screen.look("t") == tried

  expect screen.summary("c") == "a 22:30 on time; b 23:30 LATE; c 23:50 LATE"
  expect screen.summary("b")
    == "a 22:30 on time; c 22:50 on time was LATE; b 23:50 LATE; Set b to priority -1 (now 0)"
}

test "the trial is in the queue's order, and opens on the mosaic's shot" {
  var screen = Screen.new(app_after(three_shots()))
  expect screen.summary("w").starts_with("b ")
  expect screen.summary("t").starts_with("a ")
  expect ui.highlighted_text(screen.frame()).trim() == "b v1"
}

test "the trial follows the log" {
  c = plan_of("c", 5)
  (line, expected, stays) = each(
    (c, headline(2, 3, 1), true),
    (Plan { ..c, priority: 1 }, headline(2, 3, 2), false),
    (Plan { ..c, priority: -5 }, headline(1, 3, 1), false),
    (Plan { ..c, version: 2 }, headline(1, 3, 1), false),
  )
  var screen = Screen.new(app_after(three_shots()))
  screen.press("t" + down + down + "f")
  screen.log([:shot(line)])
  expect screen.lines()[0] == expected and screen.summary().contains("Set c") == stays
}

test "the trial follows the clock and the review" {
  var screen = Screen.new(app_after(three_shots()))
  screen.press("t" + down + down + "f")
  screen.app.advance_to(minute(5))
  expect screen.summary().starts_with("c 22:25 on time was LATE; a 22:55 on time")
  expect screen.lines("--")[0]
    == "Trial: 1 of 3 shots watchable at the 22:45 review, against 1 as queued"
}

test "on a farm that shares, one shot in front can cost another" {
  var screen = Screen.new(app_after(three_shots(), policy: :share))
  expect screen.summary() == "a 23:00 on time; b 23:50 LATE; c 23:40 LATE"
  expect screen.summary("t" + down + down + "f")
    .starts_with("c 22:20 on time was LATE; a 23:20 LATE was on time")
}

// A render of a has failed three times.
fn stuck_and_late() -> List<Entry> {
  shot_begun("a", 12)
    + shot_begun("b", 4)
    + [1, 2, 3].map(count => { Entry.failed(attempt_of("a", 2, at: minute(-count))) })
}

// A finished frame of c is empty.
fn late_and_suspect() -> List<Entry> {
  three_shots() + [:shot(plan_of("c", 6)), :done(done_of("c", 6, bytes: 0))]
}

test "a trial promises no shot that's stuck or suspect" {
  var stuck = Screen.new(app_after(stuck_and_late()))
  var suspect = Screen.new(app_after(late_and_suspect()))
  expect stuck.summary() == "a 23:00 STUCK; b 23:20 LATE"
  expect stuck.summary("t" + down + "f")
    .starts_with("b 22:20 on time was LATE; a 23:20 LATE was STUCK")
  expect suspect.summary("t" + down + down + "f").starts_with("c 22:20 CHECK was LATE")
  expect suspect.lines()[0] == headline(1, 3, 1)
}

test "s replaces the trial with one that saves a late shot" {
  var screen = Screen.new(app_after(three_shots()))
  screen.press("t" + each("", "b", down + "f"))
  expect screen.summary("s")
    == "a 22:30 on time; c 22:50 on time was LATE; b 23:50 LATE; Set b to priority -1 (now 0)"
  expect screen.lines()[0] == headline(2, 3, 1)

  var sharing = Screen.new(app_after(three_shots(), policy: :share))
  expect sharing.summary("ts")
    == "a 22:50 on time; c 22:40 on time was LATE; b 23:50 LATE; Set b to priority -1 (now 0)"
}

test "s saves no shot that's suspect, or at the cost of one that's stuck, and says so" {
  var screen = Screen.new(app_after(each(stuck_and_late(), late_and_suspect())))
  as_queued = screen.summary()
  expect screen.summary("tbs") == as_queued
  expect screen.lines().has("No safe change saves a late shot")
}

test "s says when no shot is late, for as long as that's so" {
  var screen = Screen.new(app_after(shot_begun("a", 2) + shot_begun("b", 2)))
  expect screen.lines("tbs").has("No shot is late")
    and screen.app.trial_state.trial.changes.is_empty()
  screen.app.advance_to(minute(1))
  screen.log(shot_begun("c", 2))
  expect screen.lines().has("No shot is late")
  screen.log(shot_begun("d", 12))
  expect screen.lines().has("No changes to the queue")
}

test "word of an empty suggestion goes when the trial or the review changes" {
  var screen = Screen.new(app_after(stuck_and_late()))
  expect screen.lines("ts").has("No safe change saves a late shot")
  expect not screen.lines(each("b", "c", "-", escape + "t")).join("").contains("No safe change")
}

test "word that no shot is late outlasts an idle f and a new line, but not a move of the review" {
  begun: List<Entry> = [
    :shot(plan_of("a", 3)),
    :done(done_of("a", 1)),
    :done(done_of("a", 3, "bea")),
  ]
  var screen = Screen.new(app_after(begun))
  expect screen.lines("ts").has("No shot is late")
  expect screen.lines("f").has("No shot is late")
  screen.log([:done(done_of("a", 2))])
  expect screen.lines().has("No shot is late")
  lines = screen.lines(each("=", "+"))
  expect lines[0].contains("23:30 review") and lines.has("No changes to the queue")
}

test "the mosaic's keys point to t just when a shot is late" {
  var screen = Screen.new(app_after(shot_begun("a", 16)))
  expect screen.lines()[23].starts_with("t trial") and screen.lines()[23].ends_with("q quit")
  expect not screen.lines("+")[23].contains("trial")
}

test "a trial can be opened before any shot is announced" {
  var screen = Screen.new(app_after([]))
  expect screen.lines("tfbsc")[0] == headline(0, 0, 0)
}

test "a long list of changes can be read in full, by its own keys or by the shots'" {
  prefix = each("shot", "long_".repeat(20))
  var screen =
    Screen.new(app_after(range_of(40).flat_map(index => shot_begun("{prefix}{index}", 1))))
  screen.press("t")
  for index in 0..39 { screen.app.send_in_trial("{prefix}{index}", :back) }

  var seen = screen.lines(each("\t", up)).join("")
  for _ in 0..120 { seen.add(screen.lines(down).join("")) }
  for index in 0..39 {
    expect seen.contains("{index} to priority {-1 - index} (now 0)")
  }
}

fn range_of(count: Int) -> List<Int> { List.filled_by(count, index => index) }
