const stamp = `"at":"2027-01-08T22:00:00Z","shot":"chase"`
const work = `"version":2,"frame":1001,"layer":"fx","machine":"ada"`

fn line(event: Str, fields: Str) -> Text { "\{\"event\":\"{event}\",{stamp},{fields}}" }

fn problem(text: Str) -> Text {
  _ = parse(text) catch e { return "{e}" }
  "none"
}

test "each kind of line is read" {
  at = time.parse("2027-01-08T23:00:00+01:00") else panic("it's a valid time")
  attempt = Attempt { at, shot: "chase", version: 2, frame: 1001, layer: "fx", machine: "ada" }

  expect parse(line("shot", `"version":2,"first":-1,"last":8,"layers":["fx"]`))
    == :shot(Plan { at, shot: "chase", version: 2, first: -1, last: 8, layers: ["fx"] })
  expect parse(line("start", work)) == :start(attempt)
  expect parse(line("failed", work + `,"reason":"out of memory"`)) == :failed(attempt)
  expect parse(line("done", work + `,"seconds":12.5,"bytes":4096`)) is :done(done)
    and (done.at, done.seconds, done.bytes) == (at, 12500ms, 4096)
}

test "a shot that makes no sense is refused, with the reason" {
  (fields, reason) = each(
    (`"first":9,"last":8,"layers":["fx"]`, "the first frame is after the last"),
    (`"first":1,"last":8,"layers":[]`, "a shot needs a layer"),
    (`"first":1,"last":8,"layers":["fx","fx"]`, "a layer is listed twice"),
    (`"first":1,"last":8,"layers":[""]`, "can't be empty"),
    (`"first":1,"last":500001,"layers":["fx","fur"]`, "over a million renders"),
    (`"first":1,"last":500000,"layers":["fx","fur"]`, "none"),
  )
  expect problem(line("shot", `"version":1,` + fields)).contains(reason)
}

test "a result that makes no sense is refused, with its field" {
  (fields, field) = each(
    (`"seconds":-1,"bytes":1`, "seconds"),
    (`"seconds":1e9,"bytes":1`, "seconds"),
    (`"seconds":1,"bytes":-1`, "bytes"),
    (`"seconds":1`, "bytes"),
  )
  expect problem(line("done", "{work},{fields}")).contains(field)
}

test "other text is refused" {
  expect problem(each("", "hello", "[]", line("paused", work))) != "none"
}
