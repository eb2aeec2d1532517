// What the screen makes of renders and machines that keep failing.
import ./entry { Entry }
import ./helpers/chase {
  chase_frame, chase_screen, failure, finished, row_and_alerts, working_and_due,
}
import ./helpers/samples { attempt_of, minute, plan_of }

test "from its third failure a render holds up its shot, until it's finished or isn't wanted" {
  var log = [Entry.shot(plan_of("chase", 6))] + [1, 2, 4, 5, 6].map(frame => finished(frame, "m1"))
  log.extend([failure(3, "m1"), failure(3, "m2"), failure(3, "m2")])
  expect row_and_alerts(log) == ["chase v1 ■■□■■■ 5/6 22:15 on time"]

  log.push(failure(3, "m3"))
  alert = "failing chase 3 beauty: 3 failures"
  expect row_and_alerts(log) == ["chase v1 ■■H■■■ 5/6 22:15 STUCK", alert]
  expect chase_frame(chase_screen(log), 3)
    .replace("\n", " ")
    .contains("3 failures. Waiting. About 10m, going by its neighbors. Due 22:15 if restarted.")
  var screen = chase_screen(log)
  expect not screen.text("m").contains("failing")

  log.push(:start(attempt_of("chase", 3, "m4", at: minute(2))))
  expect row_and_alerts(log) == ["chase v1 ■■H■■■ 5/6 22:12 STUCK", alert]
  expect chase_frame(chase_screen(log), 3)
    .contains("3 failures. Rendering on m4 for 3m, expected 10m. Due 22:12.")

  expect row_and_alerts(log + [finished(3, "m4", minute(4))]) == ["chase v1 ■■■■■■ 6/6 22:04 ready"]
  expect row_and_alerts(log + [:shot(plan_of("chase", 6, version: 2))])
    == ["chase v2 □□□□□□ 0/6 ~22:25 on time"]
}

test "a machine that has failed three renders isn't counted on until it finishes one" {
  var log: List<Entry> = [
    :shot(plan_of("chase", 40)),
    finished(1, "good"),
    failure(2, "bad"),
    failure(3, "bad"),
  ]
  expect working_and_due(log) == "2 of 2 01:25 on time"

  log.push(failure(4, "bad"))
  expect working_and_due(log) == "1 of 2 04:35 LATE"
  expect row_and_alerts(log)[1] == "failing bad has failed 3 renders in a row"
  var screen = chase_screen(log)
  expect screen.text("m").contains("bad unrated 0 shots failing, last heard at")

  log.push(finished(2, "bad", minute(2)))
  expect working_and_due(log) == "2 of 2 01:15 on time" and row_and_alerts(log).size == 1
}

test "a failing machine keeps the job that it has, and gets no more" {
  log = [Entry.shot(plan_of("chase", 5)), finished(1, "good")]
    + [2, 3, 4].map(frame => failure(frame, "bad"))
    + [Entry.start(attempt_of("chase", 5, "bad", at: minute(2)))]
  expect row_and_alerts(log)[0] == "chase v1 ■□□□◆ 1/5 22:35 on time"
  var screen = chase_screen(log)
  expect screen.text("m").contains("failing: chase 5 beauty for 3m, expected 10m")
}

test "a shot that's wholly broken blames no machine" {
  log = [Entry.shot(plan_of("chase", 40)), :shot(plan_of("calm", 3)), finished(1, "good")]
    + [1, 2, 3].map(frame => Entry.failed(attempt_of("calm", frame, "bad")))
  expect working_and_due(log) == "2 of 2 01:25 on time"
}
