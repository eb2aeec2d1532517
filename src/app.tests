import ./entry { Entry }
import ./samples { done_of, minute, plan_of }

fn review_after(now: Str, local: Zone, review_time: Str) -> Text {
  start = time.parse(now) else panic("it's a valid time")
  app = App.new(local, start, TimeOfDay.parse(review_time) else panic("it's a valid time"))
  zone.format("%d %H:%M", app.forecast.review)
}

test "the review is the next time that the clock shows its hour" {
  utc = Zone.new_utc()
  expect review_after("2027-01-08T22:00:00Z", utc, "09:00") == "09 09:00"
  expect review_after("2027-01-09T03:00:00Z", utc, "09:00") == "09 09:00"
  expect review_after("2027-01-09T09:00:00Z", utc, "09:00") == "10 09:00"
}

test "the night is an hour shorter when the clocks go forward" {
  paris = zone.parse_posix("CET-1CEST,M3.5.0,M10.5.0/3") else panic("it's a valid zone")
  expect review_after("2027-03-26T21:00:00Z", paris, "09:00") == "27 08:00"
  expect review_after("2027-03-27T21:00:00Z", paris, "09:00") == "28 07:00"
}

test "the review doesn't move on to tomorrow once it has begun" {
  var app = App.new(Zone.new_utc(), minute(0), TimeOfDay { hour: 9, minute: 0, second: 0, ms: 0 })
  app.advance_to(minute(700))
  expect app.forecast.review == minute(660)
}

test "a replay loses no line, however many fall due at once" {
  done = List.filled_by(100, index => Entry.done(done_of("chase", index + 1, at: minute(index))))
  var app = App.new(Zone.new_utc(), minute(0), TimeOfDay { hour: 9, minute: 0, second: 0, ms: 0 })
  app.replay = Replay.new([Entry.shot(plan_of("chase", 100))] + done)
  app.play(10s)
  expect app.forecast.shots[0].complete_frames == 51
  app.play(10s)
  expect app.forecast.shots[0].verdict == :ready
}
