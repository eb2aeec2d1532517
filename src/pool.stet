// Plays the rest of the night forward: each render goes to the machine that's free first.
import ./speeds { Rating }

type Worker { free_at: Moment, rating: Rating }

pub type Pool { workers: Heap<Worker> }

fn is_free_sooner(a: Worker, b: Worker) -> Bool { a.free_at < b.free_at }

pub fn Pool.new() -> Pool { Pool { workers: Heap.of(List<Worker>(), is_free_sooner) } }

pub fn Pool.add(edit self, free_at: Moment, rating: Rating) {
  @workers.push(Worker { free_at, rating }, is_free_sooner)
}

pub fn Pool.size(self) -> Size { @workers.size }

pub fn Pool.next_free_at(self) -> Moment? { @workers.peek()?.free_at }

// Books a render, and returns when it will end, or none if there are no machines.
pub fn Pool.book(edit self, cost: Duration) -> Moment? {
  worker = try @workers.pop(is_free_sooner)
  ends_at = worker.free_at + worker.rating.time_for(cost)
  @add(ends_at, worker.rating)
  ends_at
}
