// Priorities that the operator is trying out, in place of the log's.
import ./entry { Plan }

pub type End = front | back

// `changes` has only the shots whose priority differs from the log's.
pub type Trial { pub readonly changes: Map<Text, i32> = Map() }

pub fn Trial.new() -> Trial { Trial {} }

pub fn Trial.priority(self, plan: Plan) -> Int { @changes.get(plan.shot) else plan.priority }

pub fn Trial.set(edit self, plan: Plan, priority: i32) {
  if priority == plan.priority { @undo(plan.shot) } else { @changes[plan.shot] = priority }
}

pub fn Trial.undo(edit self, shot: Str) { _ = @changes.swap_remove(shot) }

// Puts the shot alone at that end of the queue, unless it's there or the log couldn't say so.
pub fn Trial.send(edit self, plan: Plan, end: End, plans: Map<Text, Plan>) {
  others =
    plans.filter_map((shot, other) => if shot == plan.shot { none } else { @priority(other) })
  priority = match end {
    :front => max((others.max() else return) + 1, @priority(plan))
    :back => min((others.min() else return) - 1, @priority(plan))
  }

  @set(plan, i32.of(priority) else return)
}
