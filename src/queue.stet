// Hands the waiting renders out to the machines, in the order that the farm would.
import ./costs { Estimate }
import ./entry { Plan }
import ./pool { Pool }

// What a shot has left to render.
pub data Backlog {
  plan: Plan,
  // The renders that need a machine, in the order that they'll get one.
  waiting: List<Estimate> = [],
  // The cost of the renders that are under way and weren't estimated from neighbors. A guess is no
  // better for being under way.
  guessed_under_way: Duration = 0s,
}

// When each of a shot's waiting renders should end. There are no times if there are no machines.
pub data Booking { ends: List<Moment> = [], is_rough: Bool = false }

// The backlogs go from the oldest shot to the newest.
pub data Queue { pool: Pool, backlogs: List<Backlog> }

// The cost of the work so far, and of the part that wasn't estimated from neighbors.
type Tally { total: Duration = 0s, guessed: Duration = 0s }

fn Tally.add(edit self, cost: Duration, is_guess: Bool) {
  @total += cost
  if is_guess { @guessed += cost }
}

fn Tally.is_rough(self) -> Bool { @guessed * 4 > @total }

pub fn Backlog.work_waiting(self) -> Duration {
  var total = 0s
  for estimate in @waiting { total += estimate.cost }
  total
}

// Returns a booking for each backlog.
pub fn Queue.book(self) -> List<Booking> {
  claim result.size == @backlogs.size

  var pool = copy @pool, tally = Tally {}, bookings = List.filled(@backlogs.size, Booking {})
  for shot in @order() {
    backlog = @backlogs[shot]
    tally.add(backlog.guessed_under_way, is_guess: true)
    for estimate in backlog.waiting {
      tally.add(estimate.cost, is_guess: estimate.basis is not :neighbors)
      if pool.book(estimate.cost) is some(end) { bookings[shot].ends.push(end) }
    }

    has_work = backlog.guessed_under_way + backlog.work_waiting() > 0s
    bookings[shot].is_rough = has_work and tally.is_rough()
  }

  bookings
}

// Positions in the backlogs, by priority and then by age.
fn Queue.order(self) -> List<Int> {
  range = List.filled_by(@backlogs.size, shot => shot)
  range.sorted_by(shot => -Int(@backlogs[shot].plan.priority))
}
