import ../helpers/chase {
  chase_frame, chase_night, chase_renders, chase_row, chase_version, redo_list,
}
import ../helpers/samples { minute }
import ../helpers/screen { Screen }

test "a version that's all spoiled is suspect, and doesn't vouch for the next" {
  var screen = chase_night(".".repeat(24))
  for version in [2, 3] {
    screen.log(chase_version("x".repeat(24), version))
    expect chase_row(screen) == "???????????????????????? 24/24 CHECK"
    expect chase_frame(screen, 1).contains("Suspect: b wrote 2 kB in 4s, not 40.0 MB in 10m.")
  }

  screen.log(chase_version(".".repeat(24), 4))
  expect chase_row(screen) == "■■■■■■■■■■■■■■■■■■■■■■■■ 24/24 ready"
}

test "a spoiled version isn't used to estimate the rest of itself" {
  var screen = chase_night(".".repeat(24))
  screen.log(chase_version("xxxxxxxxxxxx            ", 2))
  expect chase_row(screen) == "????????????□□□□□□□□□□□□ 12/24 CHECK"
  expect chase_frame(screen, 13).contains("About 10m, going by another version")
}

test "a tiny run at the end is suspect if it wasn't tiny before, until it's rendered again" {
  var screen = chase_night(".".repeat(24))
  screen.log(chase_version("............xxxxxxxxxxxx", 2))
  expect chase_row(screen) == "■■■■■■■■■■■■???????????? 24/24 CHECK"
  screen.log(chase_version("            ............", 2))
  expect chase_row(screen) == "■■■■■■■■■■■■■■■■■■■■■■■■ 24/24 ready"
}

test "a run that was just as tiny in the version before is a light part of the shot" {
  var screen = chase_night("xxxxxxxxxxxx............")
  screen.log(chase_version("xxxxxxxxxxxx............", 2))
  expect chase_row(screen) == "■■■■■■■■■■■■■■■■■■■■■■■■ 24/24 ready"
}

test "a version that isn't nearly blank is suspect only if it's tiny and fast" {
  var screen = chase_night(".".repeat(24))
  screen.log(chase_version("ssssssssllllllllLLLLLLLL", 2))
  expect chase_row(screen) == "■■■■■■■■????????■■■■■■■■ 24/24 CHECK"
}

test "a version is held against the full renders that tiny retries overwrote in an earlier one" {
  var screen = chase_night(".".repeat(24))
  screen.log(chase_renders(1, 4s, 2000, minute(1)))

  var lighter = Screen.new(screen.app)
  lighter.log(chase_version("L".repeat(24), 2))
  expect chase_row(lighter).ends_with("24/24 ready")

  for version in 2..=each(2, 3) {
    screen.log(chase_version("x".repeat(24), version))
    expect chase_row(screen) == "???????????????????????? 24/24 CHECK"
    expect screen.text().contains("1 beauty +3: b wrote 2 kB in 4s, not 40.0 MB in 10m")
    expect redo_list(screen) == "chase v{version} beauty 1-24\n"
  }

  screen.log(chase_version(".".repeat(24), screen.app.forecast.shots[0].plan.version + 1))
  expect chase_row(screen).ends_with("24/24 ready")
}
