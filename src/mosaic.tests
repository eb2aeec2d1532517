import ./entry { Entry, Plan }
import ./helpers/busy_night { busy_screen }
import ./helpers/nights { app_after }
import ./helpers/samples { attempt_of, done_of, minute, plan_of }
import ./helpers/screen { Screen, down }

test "the mosaic has a strip and a verdict for each shot" {
  var screen = busy_screen()
  expect screen.lines()[..7] == [
    "1 of 4 shots watchable at the 23:15 review now 22:40",
    "6 of 17 frames · 2 of 4 machines working 35m to go",
    "─".repeat(78),
    "dawn v1 ■■ 2/2 22:00 ready",
    "calm v1 ■?■ 3/3 22:00 CHECK",
    "chase v2 ■H◆□ 1/4 22:50 STUCK",
    "blast v1 □□□□×××× 0/8 ~23:30 LATE",
  ]
}

test "each verdict has its own word, and only the first three count as watchable" {
  (frames, now, third, word, watchable) = each(
    (2, 0, Entry.failed(attempt_of("chase", 3)), "ready", 1),
    (4, 0, :failed(attempt_of("chase", 3)), "on time", 1),
    (14, 0, :failed(attempt_of("chase", 3)), "tight", 1),
    (15, 0, :failed(attempt_of("chase", 3)), "LATE", 0),
    (3, 31, :failed(attempt_of("chase", 3)), "no ETA", 0),
    (3, 31, :start(attempt_of("chase", 3)), "STUCK", 0),
    (3, 0, :done(done_of("chase", 3, "dud", 3s, 800)), "CHECK", 0),
  )
  begun: List<Entry> = [
    :shot(plan_of("chase", frames)),
    :done(done_of("chase", 1)),
    :done(done_of("chase", 2, "bea")),
  ]
  var screen = Screen.new(app_after(begun + [third], minute(now), review: minute(60)))

  lines = screen.lines()
  remark = if word == "tight" { ", 1 of them tight" } else { "" }
  expect lines[0].starts_with("{watchable} of 1 shot watchable at the 23:00 review{remark} now")
  expect lines[3].ends_with(" {word}")
}

test "the selected shot's name is in reverse video, and its cells aren't" {
  var screen = busy_screen()
  expect ui.highlighted_text(screen.frame(down)).trim() == "calm v1"
}

test "w lists the worst shots first" {
  var screen = busy_screen()
  names = screen.lines("w")[3..7].map(line => line.cut(' ').0)
  expect names == ["blast", "chase", "calm", "dawn"]
}

test "the selection stays with its shot when another is put ahead of it" {
  var screen = busy_screen()
  screen.press(down)
  screen.log([:shot(Plan { ..plan_of("rush", 1), priority: 9 })])
  expect screen.lines()[3].starts_with("rush") and screen.app.selected_shot == "calm"
}

// The lines of the mosaic for shots with these names, on a screen that's this wide.
fn rows_of(names: [Text], columns: Int) -> List<Text> {
  var screen = Screen.new(app_after(names.map(name => Entry.shot(plan_of(name, 2)))), columns)
  text = screen.frame().text()
  text.lines()[3..3 + names.size].map(line => "{line.trim()}")
}

test "long names keep their ends and their versions" {
  names: List<Text> = ["bigshow_ep101_seq0200_shot_0010", "bigshow_ep101_seq0200_shot_0020"]
  for index, row in rows_of(names, 120) { expect row.starts_with("{names[index]} v1 ··") }
  expect rows_of(names, 80)[0].starts_with("…p101_seq0200_shot_0010 v1 ··")
}

type Columns = Int where 50 <= it <= 200
type Letters = Int where 1 <= it <= 70

test "a title keeps as much of its end as fits in a third of the screen, or in 24 columns" (
  columns: Columns,
  letters: Letters,
) {
  // The last two are a wide letter, and one with an accent of its own.
  (letter, width) = each(("a", 1), ("夜", 2), ("e\u{301}", 1))
  room = max(columns / 3, 24)
  expected = if letters * width + " v1".size <= room {
    "{letter.repeat(letters)} v1"
  } else {
    "…{letter.repeat((room - 1 - " v1".size) / width)} v1"
  }

  expect rows_of([letter.repeat(letters)], columns)[0].starts_with("{expected} ")
}

test "control characters in a name don't push its version out" {
  row = rows_of([each("a\t", "a\x01").repeat(30)], 80)[0]
  expect row.starts_with("…") and row.contains(" v1 ")
}
