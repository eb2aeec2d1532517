import ./helpers/samples { minute }

test "lengths of time" {
  expect [0s, 59s, 1m, 59m, 61m, 47h, 72h].map(length => duration(length))
    == ["0s", "59s", "1m", "59m", "1h 01m", "47h 00m", "3 days"]
}

expect size(999) == "999 B" and size(4096) == "4 kB" and size(48_290_000) == "48.2 MB"

test "tomorrow's 08:00 isn't mistaken for this morning's" {
  (count, text) =
    each((600, "08:00"), (2040, "Sun 08:00"), (14_400, "10 days"), (-14_400, "long ago"))
  expect clock(minute(count), minute(0), Zone.new_utc()) == text
}
