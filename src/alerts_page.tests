import ./entry { Entry }
import ./helpers/busy_night { busy_screen }
import ./helpers/nights { app_after }
import ./helpers/samples { attempt_of, done_of, minute, plan_of }
import ./helpers/screen { Screen, down }

const busy_alerts: List<Text> = [
  "hung chase 2 beauty on cy for 40m, expected 8m",
  "suspect calm 2 beauty: dud wrote 800 B in 3s, not 5.0 MB in 10m",
  "late blast will be 4 frames short, and needs 15m more",
]

test "hung frames, suspect frames and late shots are listed below the mosaic" {
  var screen = busy_screen()
  expect screen.lines()[18..21].join("\n") == busy_alerts.join("\n")
}

test "an alert opens on its frame" {
  var screen = busy_screen()
  expect screen.lines("a")[3..6].join("\n") == busy_alerts.join("\n")
  screen.press(down + down + "\r")
  expect screen.app.page == :shot("blast", 5)
}

test "a suspect layer is still reported when another layer of its frame is hung" {
  entries: List<Entry> = [
    :shot(plan_of("chase", 2, layers: ["beauty", "fx"])),
    :done(done_of("chase", 1, layer: "fx")),
    :done(done_of("chase", 2, "dud", bytes: 0)),
    :start(attempt_of("chase", 2, layer: "fx")),
  ]
  var screen = Screen.new(app_after(entries, now: minute(40), review: minute(660)))

  text = screen.text("a")
  expect text.contains("hung chase 2 fx on ada") and text.contains("suspect chase 2 beauty: dud")
}

test "a machine is still reported as hung once its frame is retried" {
  var screen = busy_screen()
  screen.log([:start(attempt_of("chase", 2, "bea", version: 2, at: minute(40)))])
  text = screen.text()
  expect text.contains("expected 8m (not needed now)") and not text.contains("STUCK")
}

test "a hung retry of a suspect frame is still needed" {
  var screen = busy_screen()
  screen.log([:start(attempt_of("calm", 2, "di", at: minute(5)))])
  expect screen.lines("a").has("hung calm 2 beauty on di for 35m, expected 10m")
}

test "renders of a version or a shot that was never announced are reported" {
  var screen = busy_screen()
  screen.log(["dawn", "stray"].map(shot => Entry.done(done_of(shot, 1, version: 2))))
  expect screen.text().contains("and 2 more")
  text = screen.text("a")
  expect text.contains("unplanned dawn has renders of v2") and text.contains("unplanned stray")
}
