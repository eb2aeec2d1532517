import ./helpers/busy_night { busy_screen }
import ./helpers/samples { plan_of }
import ./helpers/screen { down, escape, right }

test "Enter opens a shot on its worst frame" {
  var screen = busy_screen()
  expect screen.lines(down + down + "\r")[3..15] == [
    "chase v2 · 1 of 4 frames · 22:50 · STUCK",
    "12m █▁",
    "a frame ██▂",
    "███▄",
    "████",
    "████",
    "all ■H◆□",
    "▲ frame 2",
    "beauty ■H◆■",
    "Looks hung on cy for 40m, expected 8m. Due 22:48 if restarted.",
    "fx ■□□□",
    "Waiting. About 2m, going by its neighbors. Due 22:47.",
  ]
}

test "the keys move along a shot, and Esc goes back" {
  var screen = busy_screen()
  expect screen.text(down + "\r[").contains("Done at 22:00: ada wrote 5.0 MB in 10m.")
  expect screen.text("]" + right).contains("frame 3")
  expect screen.text("n").contains("Suspect: dud wrote 800 B in 3s, not 5.0 MB in 10m.")
  expect screen.text(escape).contains("blast v1")
}

test "the cursor stays in a shot that's cut shorter while it's open" {
  var screen = busy_screen()
  screen.app.page = :shot("blast", 8)
  screen.log([:shot(plan_of("blast", 2, version: 2))])
  expect screen.text().contains("frame 2")
}
