// Hands the waiting renders out to the machines, in the order that the farm would.
import ./costs { Estimate }
import ./entry { Plan }
import ./pool { Pool }
import ./trial { Trial }
import ./turns { Turns }

// What a farm does with shots of equal priority.
pub type Policy = oldest_first | share

// What a shot has left to render.
pub data Backlog {
  plan: Plan,
  // The renders that need a machine, in the order that they'll get one.
  waiting: List<Estimate> = [],
  // The cost of the renders that are under way and weren't estimated from neighbors. A guess is no
  // better for being under way.
  guessed_under_way: Duration = 0s,
  // When the last of its missing renders that are under way should end.
  under_way_until: Moment? = none,
  // When each of the shot's jobs should end, leaving out those that look hung.
  job_ends: List<Moment> = [],
}

// When each of a shot's waiting renders should end. There are no times if there are no machines.
pub data Booking { ends: List<Moment>, is_rough: Bool }

// The backlogs go from the oldest shot to the newest.
pub data Queue { policy: Policy, pool: Pool, backlogs: List<Backlog> }

// The cost of the work so far, and of the part that wasn't estimated from neighbors.
type Tally { total: Duration = 0s, guessed: Duration = 0s }

fn Tally.add(edit self, cost: Duration, is_guess: Bool) {
  @total += cost
  if is_guess { @guessed += cost }
}

fn Tally.is_rough(self) -> Bool { @guessed * 4 > @total }

pub fn Backlog.work_waiting(self) -> Duration {
  var total = 0s
  for estimate in @waiting { total += estimate.cost }
  total
}

// Returns a booking for each backlog.
pub fn Queue.book(self, trial: Trial) -> List<Booking> {
  claim result.size == @backlogs.size

  // Each shot keeps the tally as it stood at its last render.
  var pool = copy @pool, tally = Tally {}, tallies = List.filled(@backlogs.size, Tally {})
  var ends = List.filled(@backlogs.size, List<Moment>())

  // On a farm that shares, work counts from when it's handed out, and this has been already.
  if @policy is :share {
    for backlog in @backlogs { tally.add(backlog.guessed_under_way, is_guess: true) }
  }

  for group in @groups(trial) {
    for shot in group {
      if @policy is :oldest_first { tally.add(@backlogs[shot].guessed_under_way, is_guess: true) }
      tallies[shot] = tally
    }

    _ = @hand_out(group, edit pool, (shot, estimate, ends_at) => {
      tally.add(estimate.cost, is_guess: estimate.basis is not :neighbors)
      tallies[shot] = tally
      if ends_at is some(end) { ends[shot].push(end) }
      true
    })
  }

  List.filled_by(@backlogs.size, shot => {
    has_work = @backlogs[shot].guessed_under_way + @backlogs[shot].work_waiting() > 0s
    Booking { ends: replace(edit ends[shot], []), is_rough: has_work and tallies[shot].is_rough() }
  })
}

// Whether `book` would end every waiting render of these shots by the deadline. A suggestion asks
// this hundreds of times, so it stops as soon as it knows.
pub fn Queue.finishes(self, shots: Set<Text>, trial: Trial, deadline: Moment) -> Bool {
  is_wanted = @backlogs.map(backlog => shots.has(backlog.plan.shot))
  var pool = copy @pool
  var left =
    @backlogs.sum(backlog => if shots.has(backlog.plan.shot) { backlog.waiting.size } else { 0 })
  for group in @groups(trial) {
    goes_on = @hand_out(group, edit pool, (shot, _, ends_at) => {
      if is_wanted[shot] {
        if not (ends_at is some(end) and end <= deadline) { return false }
        left -= 1
      }

      left > 0
    })

    if not goes_on { break }
  }

  left == 0
}

// Positions in the backlogs, by priority and then by age, in groups that share the machines.
fn Queue.groups(self, trial: Trial) -> List<List<Int>> {
  priorities = @backlogs.map(backlog => trial.priority(backlog.plan))
  order = List.filled_by(@backlogs.size, shot => shot).sorted_by(shot => -priorities[shot])
  runs = match @policy {
    :oldest_first => order.chunks(1).list()
    :share => order.chunks_by(shot => priorities[shot])
  }

  runs.map(run => copy run)
}

// Books the group's renders, and passes on each one's shot, its estimate and when it should end.
// If `handle` returns false, this stops and does so too.
fn Queue.hand_out(
  self,
  group: [Int],
  edit pool: Pool,
  handle: fn(Int, Estimate, Moment?) -> Bool,
) -> Bool {
  if group is [shot] {
    for estimate in @backlogs[shot].waiting {
      if not handle(shot, estimate, pool.book(estimate.cost)) { return false }
    }

    return true
  }

  counts = group.map(shot => @backlogs[shot].waiting.size)
  var turns = Turns.new(counts)
  for member, shot in group {
    for end in @backlogs[shot].job_ends { turns.add_job(member, end) }
  }

  for _ in 0..counts.sum() {
    (member, render) = turns.next(pool.next_free_at() else break)
    estimate = @backlogs[group[member]].waiting[render]
    ends_at = pool.book(estimate.cost) else panic("a machine is free")
    turns.add_job(member, ends_at)
    if not handle(group[member], estimate, ends_at) { return false }
  }

  true
}
