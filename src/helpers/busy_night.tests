// A small night with something of every kind on it, for the tests of the pages.
import ../entry { Entry }
import ./nights { app_after }
import ./samples { attempt_of, done_of, minute, plan_of }
import ./screen { Screen }

// It's 22:40 and the review is at 23:15. There's a shot that's ready, one with a suspect frame, one
// with a hung frame, and one that's late.
pub fn busy_screen() -> Screen {
  entries: List<Entry> = [
    :shot(plan_of("dawn", 2)),
    :shot(plan_of("calm", 3)),
    :shot(plan_of("chase", 4, version: 2, layers: ["beauty", "fx"])),
    :shot(plan_of("blast", 8)),
    :done(done_of("dawn", 1)),
    :done(done_of("dawn", 2, "bea")),
    :done(done_of("calm", 1)),
    :done(done_of("calm", 2, "dud", 3s, 800)),
    :done(done_of("calm", 3, "bea")),
    :done(done_of("chase", 1, version: 2)),
    :done(done_of("chase", 1, "bea", 2m, version: 2, layer: "fx")),
    :done(done_of("chase", 2, "bea", 2m, layer: "fx")),
    :done(done_of("chase", 4, "bea", 4m, version: 2, at: minute(38))),
    :start(attempt_of("chase", 2, "cy", version: 2)),
    :start(attempt_of("chase", 3, version: 2, at: minute(39))),
  ]
  Screen.new(app_after(entries, now: minute(40)))
}
