// What the screen makes of lines that come late, or twice.
import ./entry { Entry }
import ./helpers/chase {
  chase_row, chase_screen, failure, finished, redo_list, row_and_alerts, started, working_and_due,
}
import ./helpers/samples { attempt_of, done_of, minute, plan_of }

fn first_frame_finished() -> List<Entry> { [:shot(plan_of("chase", 3)), finished(1, "m1")] }

// The chase's progress and verdict, and then the redo list.
fn verdict_and_redo(entries: [Entry]) -> Text {
  screen = chase_screen(entries)
  "{chase_row(screen).cut(' ').1 else panic("it follows the strip")}; {redo_list(screen).trim()}"
}

test "a line that comes again neither hides a hung try nor ends one that's under way" {
  begun: List<Entry> = [:shot(plan_of("chase", 3)), finished(1, "m1"), finished(3, "m2")]
  tries = [
    started(2, "m3", minute(-125)),
    failure(2, "m3", minute(-120)),
    started(2, "m3", minute(-115)),
  ]
  expect verdict_and_redo(begun + tries) == "2/3 STUCK; chase v1 beauty 2"
  expect verdict_and_redo(begun + tries + [tries[each(1, 0)]]) == "2/3 STUCK; chase v1 beauty 2"

  empty = Entry.done(done_of("chase", 2, "m3", bytes: 0, at: minute(-5)))
  retried = begun + [empty, started(2, "m3", minute(4))]
  expect verdict_and_redo(retried) == "3/3 CHECK; "
  expect verdict_and_redo(retried + [empty]) == "3/3 CHECK; "
}

test "a start that's dated before its own failure isn't a new try" {
  (earlier_by, expected) = each(
    (5s, "chase v1 ■■■□ 3/4 22:15 on time"),
    (0s, "chase v1 ■■■H 3/4 22:15 STUCK; hung chase 4 beauty on m2 for 50m, expected 10m"),
  )
  log = [Entry.shot(plan_of("chase", 4))]
    + [1, 2, 3].map(frame => finished(frame, "m1"))
    + [failure(4, "m2", minute(-45))]
    + [Entry.start(attempt_of("chase", 4, "m2", at: minute(-45) - earlier_by))]
  expect row_and_alerts(log).join("; ") == expected
}

test "a failure that comes late doesn't end the try after it" {
  tries: List<Entry> = [
    started(2, "m3", minute(-125)),
    started(2, "m3", minute(-115)),
    failure(2, "m3", minute(-120)),
  ]
  expect verdict_and_redo(first_frame_finished() + tries) == "1/3 STUCK; chase v1 beauty 2"
}

test "a start that comes late doesn't hide a hang, though another machine has redone its render" {
  own = finished(2, "m3", minute(-125))
  rest: List<Entry> = [
    finished(2, "m2", minute(-120)),
    started(3, "m3", minute(-115)),
    started(2, "m3", minute(-135)),
  ]
  log = first_frame_finished() + if each(false, true) { rest + [own] } else { [own] + rest }
  expect verdict_and_redo(log) == "2/3 STUCK; chase v1 beauty 3"
  expect row_and_alerts(log)[1..] == ["hung chase 3 beauty on m3 for 2h 00m, expected 10m"]
}

test "a start that comes late doesn't get an idle machine called hung" {
  log = first_frame_finished()
    + [finished(3, "m2", minute(3)), finished(3, "m1", minute(4)), started(3, "m2", minute(-55))]
  expect working_and_due(log) == "2 of 2 22:15 on time" and row_and_alerts(log).size == 1
}

test "a failure that's dated just as a try began ends it only if it's for the same render" {
  began = minute(-115)
  (version, layer, later_by, expected) = each(
    (2, "beauty", 0s, "2/3 STUCK; chase v1 beauty 2"),
    (1, "fx", 0s, "2/3 STUCK; chase v1 beauty 2"),
    (2, "beauty", 1s, "2/3 on time; "),
    (1, "fx", 1s, "2/3 on time; "),
    (1, "beauty", 0s, "2/3 on time; "),
  )
  failed = Entry.failed(attempt_of("chase", 2, "m3", version, layer, began + later_by))
  log = first_frame_finished() + [finished(3, "m2"), started(2, "m3", began), failed]
  expect verdict_and_redo(log) == expected
}

test "a shot line is a repeat by its values, however they're written" {
  (time, progress) = each(("11:40:00+01:00", "0/9"), ("10:40:01Z", "0/3"))
  shot = `"event":"shot","shot":"chase","version":1,"layers":["fx"],"first":1`
  lines = [
    `{"at":"2027-01-08T10:40:00Z",` + shot + `,"last":3}`,
    `{"at":"2027-01-08T12:20:00Z",` + shot + `,"last":9}`,
    `{"last":3,"priority":0,"note":"again",` + shot + `,"at":"2027-01-08T` + time + `"}`,
  ]
  expect chase_row(chase_screen(lines.map(line => entry.parse(line)))).contains(" {progress} ")
}
