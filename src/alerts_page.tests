import ./entry { Entry }
import ./helpers/busy_night { busy_screen }
import ./helpers/chase { chase_frame, chase_screen, finished, redo_list, row_and_alerts, started }
import ./helpers/nights { app_after }
import ./helpers/samples { attempt_of, done_of, minute, plan_of }
import ./helpers/screen { Screen, down }

const busy_alerts: List<Text> = [
  "hung chase 2 beauty on cy for 40m, expected 8m",
  "suspect calm 2 beauty: dud wrote 800 B in 3s, not 5.0 MB in 10m",
  "late blast will be 4 frames short, and needs 15m more",
]

test "hung frames, suspect frames and late shots are listed below the mosaic" {
  var screen = busy_screen()
  expect screen.lines()[18..21].join("\n") == busy_alerts.join("\n")
}

test "an alert opens on its frame" {
  var screen = busy_screen()
  expect screen.lines("a")[3..6].join("\n") == busy_alerts.join("\n")
  screen.press(down + down + "\r")
  expect screen.app.page == :shot("blast", 5)
}

test "a suspect layer is still reported when another layer of its frame is hung" {
  entries: List<Entry> = [
    :shot(plan_of("chase", 2, layers: ["beauty", "fx"])),
    :done(done_of("chase", 1, layer: "fx")),
    :done(done_of("chase", 2, "dud", bytes: 0)),
    :start(attempt_of("chase", 2, layer: "fx")),
  ]
  var screen = Screen.new(app_after(entries, now: minute(40), review: minute(660)))

  text = screen.text("a")
  expect text.contains("hung chase 2 fx on ada") and text.contains("suspect chase 2 beauty: dud")
}

test "a machine is still reported as hung once its frame is retried" {
  var screen = busy_screen()
  screen.log([:start(attempt_of("chase", 2, "bea", version: 2, at: minute(40)))])
  text = screen.text()
  expect text.contains("expected 8m (not needed now)") and not text.contains("STUCK")
}

test "a hung retry of a suspect frame is still needed" {
  var screen = busy_screen()
  screen.log([:start(attempt_of("calm", 2, "di", at: minute(5)))])
  expect screen.lines("a").has("hung calm 2 beauty on di for 35m, expected 10m")
}

test "renders of a version or a shot that was never announced are reported" {
  var screen = busy_screen()
  screen.log(["dawn", "stray"].map(shot => Entry.done(done_of(shot, 1, version: 2))))
  expect screen.text().contains("and 2 more")
  text = screen.text("a")
  expect text.contains("unplanned dawn has renders of v2") and text.contains("unplanned stray")
}

test "a hung try isn't needed once the same render is under way, though another version may be" {
  hung: List<Entry> = [
    :shot(plan_of("chase", 3)),
    finished(1, "m1"),
    finished(3, "m2"),
    started(2, "m3", minute(-115)),
  ]
  alert = "hung chase 2 beauty on m3 for 2h 00m, expected 10m"

  retried = hung + [started(2, "m4", minute(3))]
  expect row_and_alerts(retried) == ["chase v1 ■◆■ 2/3 22:13 on time", "{alert} (not needed now)"]
  expect redo_list(chase_screen(retried)) == ""
  expect chase_frame(chase_screen(retried), 2)
    .replace("\n", " ")
    .contains(
      "Looks hung on m3 for 2h 00m, expected 10m. Rendering on m4 for 2m, expected 10m. Due 22:13."
    )

  moved_on = hung + [:start(attempt_of("chase", 2, "m4", version: 2, at: minute(3)))]
  expect row_and_alerts(moved_on) == ["chase v1 ■H■ 2/3 22:15 STUCK", alert]
  expect redo_list(chase_screen(moved_on)) == "chase v1 beauty 2\n"
}

test "four alerts fit below the mosaic, and of five the last two are only counted" {
  empty = [1, 2, 3, 4, 5].map(frame => Entry.done(done_of("chase", frame, "m{frame}", bytes: 0)))
  alerts = [1, 2, 3, 4].map(frame => "suspect chase {frame} beauty: m{frame} wrote nothing")
  var screen = chase_screen([Entry.shot(plan_of("chase", 5))] + empty[..4])
  expect screen.lines()[17..21] == alerts
  screen.log([empty[4]])
  expect screen.lines()[17..21] == alerts[..3] + ["and 2 more (a)"]
}
