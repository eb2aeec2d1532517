// Priorities that the operator is trying out, in place of the log's.
import ./entry { Plan }

pub type End = front | back

spec fn End.is_past(self, priority: Int, other: Int) -> Bool {
  if self is :front { priority > other } else { priority < other }
}

spec fn End.limit(self) -> Int {
  if self is :front { i32.max_value() } else { i32.min_value() }
}

// `changes` has only the shots whose priority differs from the log's.
pub type Trial { pub readonly changes: Map<Text, i32> = Map() }

pub fn Trial.new() -> Trial { Trial {} }

pub fn Trial.priority(self, plan: Plan) -> Int { @changes.get(plan.shot) else plan.priority }

// Whether each change is to one of these shots, and differs from its own priority.
pub spec fn Trial.differs_from(self, plans: [Plan]) -> Bool {
  every shot, priority in @changes {
    any plan in plans { plan.shot == shot and plan.priority != priority }
  }
}

pub fn Trial.set(edit self, plan: Plan, priority: i32) {
  claim every shot: Text {
    @changes.get(shot)
      == if shot != plan.shot {
        (old @changes).get(shot)
      } else if priority == plan.priority {
        none
      } else {
        some(priority)
      }
  }

  if priority == plan.priority { @undo(plan.shot) } else { @changes[plan.shot] = priority }
}

pub fn Trial.undo(edit self, shot: Str) { _ = @changes.swap_remove(shot) }

// Puts the shot alone at that end of the queue, unless it's there or the log couldn't say so.
pub fn Trial.send(edit self, plan: Plan, end: End, plans: Map<Text, Plan>) {
  claim every shot: Text {
    shot == plan.shot or @changes.get(shot) == (old @changes).get(shot)
  }

  // The shot ends up alone at that end, unless another has the last number that the log can hold.
  claim (every shot, other in plans {
    shot == plan.shot or end.is_past(@priority(plan), (old self).priority(other))
  })
    or any shot, other in plans {
      shot != plan.shot and (old self).priority(other) == end.limit()
    }

  others =
    plans.filter_map((shot, other) => if shot == plan.shot { none } else { @priority(other) })
  priority = match end {
    :front => max((others.max() else return) + 1, @priority(plan))
    :back => min((others.min() else return) - 1, @priority(plan))
  }

  @set(plan, i32.of(priority) else return)
}
