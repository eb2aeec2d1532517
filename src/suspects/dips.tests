import ../entry { Done }
import ../helpers/chase { chase_frame, chase_night, chase_row, chase_version, finished, redo_list }
import ../helpers/nights { costs_after }
import ../helpers/samples { beauty, done_of, tiny }

test "a run of spoiled frames holds its shot back until it's rendered again" {
  var screen = chase_night(".........xxxx...........")
  expect chase_row(screen) == "■■■■■■■■■????■■■■■■■■■■■ 24/24 CHECK"
  text = screen.text()
  expect text.starts_with("0 of 1 shot")
  expect text.contains("suspect chase 10 beauty: e wrote 2 kB in 4s, not 40.0 MB in 10m")

  screen.log(chase_version(".".repeat(24)))
  expect chase_row(screen) == "■■■■■■■■■■■■■■■■■■■■■■■■ 24/24 ready"
}

test "a run of spoiled frames is found however long it is" {
  expect chase_row(chase_night(".xxxxxxxxxxxxxxxxxxxxxx."))
    == "■??????????????????????■ 24/24 CHECK"
}

test "a run of spoiled frames is found however many broken machines share it" {
  machines = "abcdefa" + each("xyzxyzxyzxyz", "wxyzwxyzwxyz") + "abcdef"
  expect chase_row(chase_night("......xxxxxxxxxxxx......", machines))
    == "■■■■■■????????????■■■■■■ 24/24 CHECK"
}

test "a run in a dip is suspect only if it's tiny and fast, or nearly blank" {
  expect chase_row(chase_night(".........LLLL..........."))
    == "■■■■■■■■■■■■■■■■■■■■■■■■ 24/24 ready"
  expect chase_row(chase_night(".........llll..........."))
    == "■■■■■■■■■????■■■■■■■■■■■ 24/24 CHECK"
  expect chase_row(chase_night(".........xsxx..........."))
    == "■■■■■■■■■?■??■■■■■■■■■■■ 24/24 CHECK"
  expect chase_row(chase_night(".........xbxx..........."))
    == "■■■■■■■■■????■■■■■■■■■■■ 24/24 CHECK"
}

test "a run that's nearly blank is suspect though it took its time, unless it begins the shot" {
  expect redo_list(chase_night(".........SSSSSSSS.......")) == "chase v1 beauty 10-17\n"
  expect chase_row(chase_night("SSSSSSSSSSSS............")).ends_with("24/24 ready")
}

test "a dip reaches over unfinished frames, and its suspects aren't used to estimate them" {
  screen = chase_night("........xxxx       .....")
  expect chase_row(screen) == "■■■■■■■■????□□□□□□□■■■■■ 17/24 CHECK"
  expect chase_frame(screen, 13).contains("About 10m, going by its neighbors")
}

test "a tiny run at the start or the end may be where an effect begins or ends" {
  expect chase_row(chase_night(each("xxxxxxxxxxxx............", "............xxxxxxxxxxxx")))
    == "■■■■■■■■■■■■■■■■■■■■■■■■ 24/24 ready"
}

// Two shots, whose frames 4 to 11 go in turn to four machines that render nothing else.
fn two_dips(took: Duration, bytes: Size = tiny) -> List<Done> {
  var finished = List<Done>()
  for shot in ["chase", "calm"] {
    for frame in 1..=14 {
      finished.push(
        if 4 <= frame <= 11 {
          done_of(shot, frame, "dud{frame % 4}", took, bytes)
        } else {
          done_of(shot, frame, "node{frame % 3}")
        }
      )
    }
  }

  finished
}

test "machines that share a dip in every shot aren't taken for fast ones" {
  costs = costs_after(two_dips(2m))
  expect costs.suspicion(beauty, each(4..12)) == :far_below(10m, 5_000_000)
  expect costs.speeds.rating("dud{each(0..4)}").shots == 0
}

test "a machine that rushes through a dip while others take their time isn't taken for a fast one" {
  finished = two_dips(10m).map(done => {
    if done.machine == "dud0" { Done { ..done, seconds: 2m } } else { done }
  })

  costs = costs_after(finished)
  expect costs.suspicion(beauty, each(4, 8)) == :far_below(10m, 5_000_000)
  expect costs.speeds.rating("dud0").shots == 0
}

test "a dip that took its time isn't suspect, and still counts toward the ratings" {
  costs = costs_after(two_dips(10m))
  expect costs.suspicion(beauty, each(4..12)) is none
  expect costs.speeds.rating("dud{each(0..4)}").shots == 2
}

test "a dip that's nearly blank is suspect though it took its time, and rates no machine" {
  costs = costs_after(two_dips(10m, tiny - 1))
  expect costs.suspicion(beauty, each(4..12)) == :far_below(10m, 5_000_000)
  expect costs.speeds.rating("dud{each(0..4)}").shots == 0
}

test "times in a dip are corrected for machine speed" {
  var finished = two_dips(6m)
  for shot in ["dawn", "blast", "storm"] {
    for frame in 1..=8 {
      (machine, took) = if frame == 4 { ("dud3", 30m) } else { ("node{frame % 3}", 10m) }
      finished.push(done_of(shot, frame, machine, took))
    }
  }

  costs = costs_after(finished)
  expect costs.suspicion(beauty, 7) == :far_below(30m, 5_000_000)
  expect costs.suspicion(beauty, 8) is none
}

test "what's usual for a dip is the least of the two around it, and of dips the widest" {
  finished = two_dips(4s, 900) + [
    done_of("chase", 3, "node0", 8m, 9_000_000),
    done_of("chase", 12, "node0", 12m, 4_000_000),
    done_of("chase", 6, "dud2", 1m, 90_000),
    done_of("chase", 9, "dud1", 1m, 90_000),
  ]
  expect costs_after(finished.filter(done => done.shot == "chase")).suspicion(beauty, each(6..10))
    == :far_below(8m, 4_000_000)
}
