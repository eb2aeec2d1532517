import ../helpers/chase {
  chase_frame, chase_night, chase_renders, chase_row, chase_version, finished, redo_list,
}
import ../helpers/nights { costs_after }
import ../helpers/samples { beauty, done_of, minute, tiny, version_of }
import ../helpers/screen { Screen }
import ../ledger { Track }

test "a version that's all spoiled is suspect, and doesn't vouch for the next" {
  var screen = chase_night(".".repeat(24))
  for version in [2, 3] {
    screen.log(chase_version("x".repeat(24), version))
    expect chase_row(screen) == "???????????????????????? 24/24 CHECK"
    expect chase_frame(screen, 1).contains("Suspect: b wrote 2 kB in 4s, not 40.0 MB in 10m.")
  }

  screen.log(chase_version(".".repeat(24), 4))
  expect chase_row(screen) == "■■■■■■■■■■■■■■■■■■■■■■■■ 24/24 ready"
}

test "a spoiled version isn't used to estimate the rest of itself" {
  var screen = chase_night(".".repeat(24))
  screen.log(chase_version("xxxxxxxxxxxx            ", 2))
  expect chase_row(screen) == "????????????□□□□□□□□□□□□ 12/24 CHECK"
  expect chase_frame(screen, 13).contains("About 10m, going by another version")
}

test "a tiny run at the end is suspect if it wasn't tiny before, until it's rendered again" {
  var screen = chase_night(".".repeat(24))
  screen.log(chase_version("............xxxxxxxxxxxx", 2))
  expect chase_row(screen) == "■■■■■■■■■■■■???????????? 24/24 CHECK"
  screen.log(chase_version("            ............", 2))
  expect chase_row(screen) == "■■■■■■■■■■■■■■■■■■■■■■■■ 24/24 ready"
}

test "a run that was just as tiny in the version before is a light part of the shot" {
  var screen = chase_night("xxxxxxxxxxxx............")
  screen.log(chase_version("xxxxxxxxxxxx............", 2))
  expect chase_row(screen) == "■■■■■■■■■■■■■■■■■■■■■■■■ 24/24 ready"
}

test "a version that isn't nearly blank is suspect only if it's tiny and fast" {
  var screen = chase_night(".".repeat(24))
  screen.log(chase_version("ssssssssllllllllLLLLLLLL", 2))
  expect chase_row(screen) == "■■■■■■■■????????■■■■■■■■ 24/24 CHECK"
}

test "a version is held against the full renders that tiny retries overwrote in an earlier one" {
  var screen = chase_night(".".repeat(24))
  screen.log(chase_renders(1, 4s, 2000, minute(1)))

  var lighter = Screen.new(screen.app)
  lighter.log(chase_version("L".repeat(24), 2))
  expect chase_row(lighter).ends_with("24/24 ready")

  for version in 2..=each(2, 3) {
    screen.log(chase_version("x".repeat(24), version))
    expect chase_row(screen) == "???????????????????????? 24/24 CHECK"
    expect screen.text().contains("1 beauty +3: b wrote 2 kB in 4s, not 40.0 MB in 10m")
    expect redo_list(screen) == "chase v{version} beauty 1-24\n"
  }

  screen.log(chase_version(".".repeat(24), screen.app.forecast.shots[0].plan.version + 1))
  expect chase_row(screen).ends_with("24/24 ready")
}

test "a machine that spoils a version of every shot isn't taken for a fast one" {
  costs = costs_after(version_of(1, "bea", 10m, 5_000_000) + version_of(2, "dud", 2m, tiny))
  expect costs.suspicion(Track { ..beauty, version: 2 }, each(1, 3, 5))
    == :far_below(10m, 5_000_000)
  expect costs.speeds.rating("dud").shots == 0
}

test "a machine that spoils the version after a spoiled one isn't taken for a fast one" {
  costs = costs_after(
    version_of(1, "bea", 10m, 5_000_000)
      + version_of(2, "cy", 2m, tiny)
      + version_of(3, "dud", 2m, tiny)
  )
  expect costs.suspicion(Track { ..beauty, version: 3 }, each(1, 3, 5))
    == :far_below(10m, 5_000_000)
  expect costs.speeds.rating("dud").shots == 0
}

test "a machine that spoils the version after an overwritten one isn't taken for a fast one" {
  costs = costs_after(
    version_of(1, "bea", 10m, 5_000_000)
      + version_of(1, "cy", 2m, tiny)
      + version_of(2, "dud", 2m, tiny)
  )
  expect costs.suspicion(Track { ..beauty, version: 2 }, each(1, 3, 5))
    == :far_below(10m, 5_000_000)
  expect costs.speeds.rating("dud").shots == 0
}

test "a version that's only smaller still rates its machines, and is what the next is held against" {
  costs = costs_after(
    version_of(1, "bea", 10m, 5_000_000)
      + version_of(2, "slug", 30m, 500_000)
      + version_of(3, "dud", 2m, tiny)
  )
  expect costs.speeds.rating("slug").slowness == 3000
  expect costs.suspicion(Track { ..beauty, version: 2 }, 1) is none
  expect costs.suspicion(Track { ..beauty, version: 3 }, 1) == :far_below(10m, 500_000)
}

test "a render that's only found once its machine is rated slow is left out of the ratings too" {
  finished = version_of(1, "bea", 10m, 5_000_000)
    + version_of(2, "slug", 30m, 500_000)
    + [done_of("dawn", 1), done_of("dawn", 2)]
    + [done_of("dawn", 1, "slug", 6m, tiny, 2), done_of("dawn", 2, "ada", 10m, tiny, 2)]
  costs = costs_after(finished)
  expect costs.suspicion(Track { ..beauty, shot: "dawn", version: 2 }, 1)
    == :far_below(30m, 5_000_000)
  expect costs.speeds.rating("slug").shots == 2
}
