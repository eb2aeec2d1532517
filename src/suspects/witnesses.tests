import ../entry { Done, Entry }
import ../helpers/chase { chase_row, chase_screen, finished, redo_list }
import ../helpers/nights { costs_after }
import ../helpers/samples { beauty, done_of, minute, plan_of, tiny }

// Each letter of `machines` renders one frame, of the kind below it: x is fast and tiny, f only
// fast, t only tiny, b nearly blank, 0 empty and . normal. Returns a ? for each frame that's
// suspect.
fn flags(machines: Str, kinds: Str) -> Text {
  lineup = Lineup.new(List.filled_by(machines.size, frame => {
    (took, bytes) = time_and_size(kinds[frame])
    Render { frame, at: minute(0), machine: "{Char(machines[frame])}", took, bytes }
  }))

  speeds = Speeds.of([])
  marks = List.filled_by(machines.size, i => if lineup.by_witnesses(i, speeds) is none {
    "."
  } else {
    "?"
  })

  marks.join("")
}

test "a suspect render is both fast and tiny, or else nearly blank or empty" {
  expect flags("abcdabcd", "...b....") == "...?...."
  expect flags("abcdabcdabcdabcd", "..x...f...t...0.") == "..?...........?."
}

test "a broken machine's frames don't vouch for each other" {
  expect flags("abzzzzzzzzzzzzzz", "..xxxxxxxxxxxxxx") == "..??????????????"
}

test "the frames of two broken machines don't vouch for each other" {
  expect flags("abcyzyzyzyzyzabc", "...xxxxxxxxxx...") == "...??????????..."
}

test "witnesses take a stretch that's tiny on every machine for a light part of the shot" {
  expect flags("abcdabcdabcdabcd", "xxxxxxxx........") == "................"
}

test "a lone machine is compared with itself" {
  expect flags("aaaaaaa", "...x...") == "...?..."
  expect flags("a", "x") == "." and flags("", "") == ""
}

test "a render of a cheap layer is suspect under a hundredth of the size, however long it took" {
  (took, bytes, is_suspect) =
    each((30s, 2000, true), (110s, 49_999, true), (30s, 50_000, false), (27s, 50_000, true))
  var log: List<Entry> = [:shot(plan_of("chase", 24))]
  for frame in 1..=24 {
    (time, size) = if frame == 10 { (took, bytes) } else { (110s, 5_000_000) }
    log.push(:done(done_of("chase", frame, "m{frame % 6}", time, size)))
  }

  screen = chase_screen(log)
  expect chase_row(screen).ends_with(if is_suspect { "24/24 CHECK" } else { "24/24 ready" })
  expect redo_list(screen) == if is_suspect { "chase v1 beauty 10\n" } else { "" }
}

test "a machine that spoils frames in every shot isn't taken for a fast one" {
  var finished = List<Done>()
  for shot in ["chase", "calm", "blast"] {
    finished.extend([done_of(shot, 1), done_of(shot, 2, "dud", 1m, tiny), done_of(shot, 3, "bea")])
  }

  costs = costs_after(finished)
  expect costs.suspicion(beauty, 2) is not none and not costs.speeds.rating("dud").is_known()
}

test "a whole track from one machine is suspect if that machine spoiled a frame elsewhere" {
  machine = each("dud", "cy")
  costs = costs_after([
    done_of("calm", 1),
    done_of("calm", 2, "dud", 4s, 900),
    done_of("calm", 3, "bea"),
    done_of("chase", 1, machine, 4s, 900),
    done_of("chase", 2, machine, 4s, 900),
  ])
  expect (costs.suspicion(beauty, each(1, 2)) is not none) == (machine == "dud")
}

test "a track that one machine spoiled stays suspect when its frame elsewhere is rendered again" {
  costs = costs_after([
    done_of("calm", 1),
    done_of("calm", 2, "dud", 4s, 900),
    done_of("calm", 3, "bea"),
    done_of("chase", 1, "dud", 4s, 900),
    done_of("chase", 2, "dud", 4s, 900),
    done_of("calm", 2),
  ])
  expect costs.suspicion(beauty, each(1, 2)) == :far_below(10m, 5_000_000)
}

test "a lone machine's spoiled frame isn't cleared by a cheap shot elsewhere" {
  costs = costs_after([
    done_of("chase", 1),
    done_of("chase", 2),
    done_of("chase", 3, took: 4s, bytes: 2000),
    done_of("title", 1, "bea", 12s, 300_000),
    done_of("title", 2, "cy", 12s, 300_000),
  ])
  expect costs.suspicion(beauty, 3) == :far_below(10m, 5_000_000)
}
