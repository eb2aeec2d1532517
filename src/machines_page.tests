import ./helpers/busy_night { busy_screen }

test "m lists the machines, and rates only those that were compared in two shots" {
  var screen = busy_screen()
  expect screen.lines("m")[3..8] == [
    "Machine Takes Judged on Now",
    "ada 1.0× 3 shots chase 3 beauty for 1m, expected 6m",
    "bea 1.0× 3 shots free, last heard at 22:38",
    "cy unrated 0 shots hung: chase 2 beauty for 40m, expected 8m",
    "dud unrated 0 shots away, last heard at 22:00",
  ]
}
