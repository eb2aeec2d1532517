import ./helpers/samples { done_of, minute, plan_of }

fn Ledger.progress_of(self, shot: Str) -> Int? { @progress(try @plans.get(shot)) }

test "layers from two versions don't make a frame" {
  var ledger = Ledger.new()
  ledger.announce(plan_of("chase", 3, layers: ["beauty", "fx"]))
  ledger.record(done_of("chase", 1))
  expect ledger.progress_of("chase") == 0
  ledger.record(done_of("chase", 1, layer: "fx"))
  expect ledger.progress_of("chase") == 1

  ledger.announce(plan_of("chase", 3, version: 2, layers: ["beauty", "fx"]))
  ledger.record(done_of("chase", 1, version: 2))
  expect ledger.progress_of("chase") == 0
  ledger.record(done_of("chase", 1, version: 2, layer: "fx"))
  expect ledger.progress_of("chase") == 1
}

test "a retried frame counts once, and its last render is kept" {
  var ledger = Ledger.new()
  plan = plan_of("chase", 3)
  ledger.announce(plan)
  for machine in ["ada", "ada", "bea"] { ledger.record(done_of("chase", 2, machine)) }
  expect ledger.progress(plan) == 1
  expect ledger.render(track_of(plan, "beauty"), 2)?.machine == "bea"
}

test "a version keeps its place in the queue when its frames change" {
  var ledger = Ledger.new()
  ledger.announce(plan_of("chase", 3))
  ledger.announce(Plan { ..plan_of("chase", 5), at: minute(9) })
  expect ledger.plans.get("chase") == plan_of("chase", 5)
}

type Few = Int where 1 <= it <= 3
type Layer = beauty | fx
type Step = announce(version: Few, frames: Few, has_fx: Bool) | finish(Few, Few, Layer)

// Reads the whole history again for each frame.
fn model_progress(steps: [Step]) -> Int? {
  var current: (Int, Int, Bool)? = none
  for step in steps {
    if step is :announce(version, frames, has_fx) and version >= (current?.0 else 0) {
      current = (version, frames, has_fx)
    }
  }

  (version, frames, has_fx) = try current
  every_frame: [Few; 3] = [1, 2, 3]
  every_frame.count(
    frame => frame <= frames
      and steps.has(:finish(Few(version), frame, :beauty))
      and (not has_fx or steps.has(:finish(Few(version), frame, :fx)))
  )
}

test "progress agrees with a plain model, in any order" (steps: List<Step>) {
  var ledger = Ledger.new()
  for index, step in steps {
    match step {
      :announce(version, frames, has_fx) => {
        layers: List<entry.Name> = if has_fx { ["beauty", "fx"] } else { ["beauty"] }
        ledger.announce(plan_of("chase", frames, version, layers))
      }
      :finish(version, frame, layer) => {
        ledger.record(done_of("chase", frame, version: version, layer: layer.name))
      }
    }

    expect ledger.progress_of("chase") == model_progress(steps[..index + 1])
  }
}
