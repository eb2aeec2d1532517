import ./samples { minute }

table time_and_size(kind: u8) -> (Duration, Size) {
  'x'  => (5s, 900)
  'f'  => (5s, 5_000_000)
  't'  => (10m, 900)
  '0'  => (10m, 0)
  else => (10m, 5_000_000)
}

// Each letter of `machines` renders one frame, of the kind below it: x is fast and tiny, f only
// fast, t only tiny, 0 empty and . normal. Returns a ? for each frame that's suspect.
fn flags(machines: Str, kinds: Str) -> Text {
  lineup = Lineup.new(List.filled_by(machines.size, frame => {
    (took, bytes) = time_and_size(kinds[frame])
    Render { frame, at: minute(0), machine: "{Char(machines[frame])}", took, bytes }
  }))

  speeds = Speeds.of([])
  marks =
    List.filled_by(machines.size, i => if lineup.suspicion(i, speeds) is none { "." } else { "?" })
  marks.join("")
}

test "a suspect render is both fast and tiny, or else empty" {
  expect flags("abcdabcdabcdabcd", "..x...f...t...0.") == "..?...........?."
}

test "a broken machine's frames don't vouch for each other" {
  expect flags("abzzzzzzzzzzzzzz", "..xxxxxxxxxxxxxx") == "..??????????????"
}

test "nor do those of two broken machines" {
  expect flags("abcyzyzyzyzyzabc", "...xxxxxxxxxx...") == "...??????????..."
}

test "a stretch that's tiny on every machine is just a light part of the shot" {
  expect flags("abcdabcdabcdabcd", "xxxxxxxx........") == "................"
}

test "a lone machine is compared with itself" {
  expect flags("aaaaaaa", "...x...") == "...?..."
  expect flags("a", "x") == "." and flags("", "") == ""
}
