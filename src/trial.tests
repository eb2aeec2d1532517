import ./helpers/samples { plan_of }

// Returns the trial's changes, after each of these moves of shots that have these priorities.
fn changes_after(priorities: [i32], moves: [(Int, End)]) -> Text {
  var plans = Map<Text, Plan>(), trial = Trial.new()
  for index, priority in priorities {
    plans["{index}"] = Plan { ..plan_of("{index}", 1), priority }
  }

  for (index, end) in moves { trial.send(plans["{index}"], end, plans) }
  trial.changes.map((shot, priority) => "{shot} at {priority}").sorted().join(", ")
}

test "a shot goes one past the trial priorities of the others" {
  expect changes_after([0, 5, -3], [(0, :front)]) == "0 at 6"
  expect changes_after([0, 5, -3], [(0, :back)]) == "0 at -4"
  expect changes_after([0, 0, 0], [(2, :front), (1, :front), (2, :front)]) == "1 at 2, 2 at 3"
}

test "a shot that's already there alone stays where it is, but one that's tied moves" {
  expect changes_after([9, 0, -9], [(0, :front), (2, :back)]) == ""
  expect changes_after([7], [(0, each(End.front, :back))]) == ""
  expect changes_after([9, 9], [(0, :front), (0, :front)]) == "0 at 10"
}

test "a change that comes back to the log's priority is dropped" {
  expect changes_after([1, 0], [(0, :back), (0, :front)]) == ""
}

test "no shot gets a priority that the log couldn't hold" {
  (highest, lowest) = (i32.max_value(), i32.min_value())
  expect changes_after([0, highest, lowest], [(0, each(End.front, :back))]) == ""
  expect changes_after([0, highest - 1], [(0, :front)]) == "0 at {highest}"
  expect changes_after([0, lowest + 1], [(0, :back)]) == "0 at {lowest}"
}
