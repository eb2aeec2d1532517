import ../entry { Entry }
import ../helpers/chase { chase_row, chase_screen, redo_list }
import ../helpers/samples { done_of, plan_of }

test "a render of a cheap layer is suspect under a hundredth of the size, however long it took" {
  (took, bytes, is_suspect) =
    each((30s, 2000, true), (110s, 49_999, true), (30s, 50_000, false), (27s, 50_000, true))
  var log: List<Entry> = [:shot(plan_of("chase", 24))]
  for frame in 1..=24 {
    (time, size) = if frame == 10 { (took, bytes) } else { (110s, 5_000_000) }
    log.push(:done(done_of("chase", frame, "m{frame % 6}", time, size)))
  }

  screen = chase_screen(log)
  expect chase_row(screen).ends_with(if is_suspect { "24/24 CHECK" } else { "24/24 ready" })
  expect redo_list(screen) == if is_suspect { "chase v1 beauty 10\n" } else { "" }
}
