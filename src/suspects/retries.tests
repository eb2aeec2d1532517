import ../entry { Entry }
import ../helpers/chase {
  chase_frame, chase_night, chase_renders, chase_row, chase_screen, chase_version, row_and_alerts,
}
import ../helpers/nights { costs_after }
import ../helpers/samples { beauty, done_of, minute, plan_of, tiny, version_of }
import ../ledger { Track }

test "good frames that are overwritten by tiny ones are suspect until they're rendered in full" {
  var screen = chase_screen([:shot(plan_of("chase", 24))])
  screen.log(chase_renders(1, 10m, 40_000_000, minute(0)))
  for count in [1, 2] {
    screen.log(chase_renders(15, 4s, 2000, minute(count)))
    expect chase_row(screen) == "■■■■■■■■■■■■■■?????????? 24/24 CHECK"
    expect chase_frame(screen, 24).contains("Suspect: m0 wrote 2 kB in 4s, not 40.0 MB in 10m.")
  }

  screen.log(chase_renders(15, 10m, 40_000_000, minute(3)))
  expect chase_row(screen) == "■■■■■■■■■■■■■■■■■■■■■■■■ 24/24 ready"
}

test "a retry is suspect only if it's tiny and fast, or nearly blank" {
  (took, bytes, row) = each(
    (4s, 2000, "???????????????????????? 24/24 CHECK"),
    (149s, 7_999_999, "???????????????????????? 24/24 CHECK"),
    (4s, 8_000_000, "■■■■■■■■■■■■■■■■■■■■■■■■ 24/24 ready"),
    (150s, 399_999, "???????????????????????? 24/24 CHECK"),
    (150s, 400_000, "■■■■■■■■■■■■■■■■■■■■■■■■ 24/24 ready"),
  )
  var screen = chase_screen([:shot(plan_of("chase", 24))])
  screen.log(chase_renders(1, 10m, 40_000_000, minute(0)))
  screen.log(chase_renders(1, took, bytes, minute(1)))
  expect chase_row(screen) == row
}

test "a whole shot that's nearly blank is suspect though it took its time, as a retry or a version" {
  var screen = chase_night(".".repeat(24))
  screen.log(chase_version("S".repeat(24), version: each(1, 2)))
  expect chase_row(screen) == "???????????????????????? 24/24 CHECK"
}

test "a machine that spoils retries in every shot isn't taken for a fast one" {
  costs = costs_after(version_of(1, "bea", 10m, 5_000_000) + version_of(1, "dud", 2m, tiny))
  expect costs.suspicion(beauty, each(1, 3, 5)) == :far_below(10m, 5_000_000)
  expect costs.speeds.rating("dud").shots == 0
}

test "the times of a retry and of what it replaced are both corrected for machine speed" {
  rated = version_of(2, "slug", 30m, 5_000_000)
  dawn = Track { ..beauty, shot: "dawn" }
  on_slug = costs_after(rated + [done_of("dawn", 1), done_of("dawn", 1, "slug", 6m, tiny)])
  expect on_slug.suspicion(dawn, 1) == :far_below(30m, 5_000_000)
  after_slug =
    costs_after(rated + [done_of("dawn", 1, "slug", 30m), done_of("dawn", 1, "ada", 6m, tiny)])
  expect after_slug.suspicion(dawn, 1) is none
}

// A version of a one-frame shot, which m1 renders with each of these times and sizes in turn.
fn tries_at(version: Int, results: [(Duration, Size)]) -> List<Entry> {
  [Entry.shot(plan_of("chase", 1, version))]
    + results.map(((took, bytes)) => Entry.done(done_of("chase", 1, "m1", took, bytes, version)))
}

test "of equally large renders, a retry goes by the last that it replaced, and a version by the first" {
  first = tries_at(1, [(10m, 40_000_000), (20m, 40_000_000), (4s, 2000)])
  expect row_and_alerts(first)[1].ends_with("not 40.0 MB in 20m")
  expect row_and_alerts(first + tries_at(2, [(4s, 2000)]))[1].ends_with("not 40.0 MB in 10m")
}

test "a replaced render of its own version comes before a larger one of an earlier version" {
  log = tries_at(1, [(10m, 40_000_000), (20m, 40_000_000), (4s, 2000)])
    + tries_at(2, [(5m, 1_000_000), (4s, 2000)])
  expect row_and_alerts(log)[1].ends_with("not 1.0 MB in 5m")
}
