import sim
import ./helpers/nights { farm_after }
import ./helpers/samples { done_of, minute }

fn start_at(count: Int, frame: Int) -> Entry {
  :start(samples.attempt_of("chase", frame, at: minute(count)))
}

fn done_at(count: Int, frame: Int) -> Entry { :done(done_of("chase", frame, at: minute(count))) }

fn ada_after(entries: [Entry]) -> Machine { farm_after(entries).machines["ada"] }

test "a machine has a job from its start until it's done or fails" {
  failure = Entry.failed(samples.attempt_of("chase", 1, at: minute(5)))
  expect ada_after([start_at(0, 1)]).job?.frame == 1
  expect ada_after([start_at(0, 1), each(done_at(10, 1), failure)]).job is none
}

test "lines that arrive out of order leave the right job" {
  expect ada_after([done_at(10, 1), start_at(0, 1)]).job is none
  expect ada_after([start_at(0, 1), start_at(10, 2), done_at(10, 1)]).job?.frame == 2
}

test "another machine's later completion doesn't hide a start" {
  other = Entry.done(done_of("chase", 1, "bea", at: minute(10)))
  expect ada_after([other, start_at(0, 1)]).job?.frame == 1
}

test "a finished frame can be started again" {
  expect ada_after([done_at(10, 1), start_at(10, 1)]).job?.frame == 1
}

test "a job whose ending was never logged ends with the machine's next work" {
  expect ada_after([start_at(0, 1), done_at(20, 2)]).job is none
  expect ada_after([start_at(0, 1), start_at(20, 2)]).job?.frame == 2
}

test "a line from the far future doesn't outrank later ones, unless it's a start" {
  expect ada_after([done_at(9_000_000, 2), start_at(0, 1)]).job?.frame == 1
  expect ada_after([done_at(9_000_000, 1), done_at(10, 1)]).last_heard == minute(10)
  expect ada_after([start_at(9_000_000, 1), done_at(10, 1)]).job?.at == minute(9_000_000)
}

test "an idle machine is away after three of its renders, or a quarter of an hour" {
  usual = ada_after([done_at(0, 1)])
  expect not usual.is_away(minute(30)) and usual.is_away(minute(31))
  quick = ada_after([:done(done_of("chase", 1, took: 1s))])
  expect not quick.is_away(minute(15)) and quick.is_away(minute(16))
  expect not ada_after([start_at(0, 1)]).is_away(minute(600))
}

type Few = Int where 1 <= it <= 3

// These differ from the first in one thing each.
fn try_at(count: Few, choice: u8) -> Attempt {
  first = samples.attempt_of("chase", 1, at: minute(count))
  match choice % 8 {
    1 => Attempt { ..first, shot: "calm" }
    2 => Attempt { ..first, version: 2 }
    3 => Attempt { ..first, frame: 2 }
    4 => Attempt { ..first, layer: "fx" }
    5 => Attempt { ..first, machine: "bea" }
    else => first
  }
}

type Event = start | failed | done

fn is_same_work(a: Attempt, b: Attempt) -> Bool { Attempt { ..a, at: b.at } == b }

test "a line starts or ends a try exactly when the rules say, and ties go by the log's order" (
  lines: List<(Event, Few, u8)>,
) {
  var farm = Farm.new(), seen = Set<Entry>(), endings = List<Attempt>()
  for (event, count, choice) in lines {
    attempt = try_at(count, choice)
    Attempt { at, shot, version, frame, layer, machine } = attempt
    entry: Entry = match event {
      :start => :start(attempt)
      :failed => :failed(attempt)
      :done => :done(done_of(shot, frame, machine, version: version, layer: layer, at: at))
    }

    before = farm.machines
    job = before.get(machine)?.job
    _ = farm.apply(entry)
    is_late = (job is some(it) and at < it.at)
      or endings.any(it => at < it.at and is_same_work(it, attempt))
    if not seen.add(entry) or (event is :start and is_late) {
      expect farm.machines == before
    } else if event is :start {
      expect farm.machines[machine].job == attempt
    } else {
      endings.push(attempt)
      is_over = job is some(it) and (at > it.at or it == attempt)
      expect farm.machines[machine].job == if is_over { none } else { job }
    }
  }
}

// Two machines take turns at the same few renders. Each try ends, but for a last one that may not.
test "whatever order its lines come in, a machine is left with just the try it's really on" (
  _seed: u64,
) {
  var lines = List<Entry>(), truth = Map<Text, Attempt?>()
  for machine in ["ada", "bea"] {
    tries = 1 + Sim.below(5)
    for count in 0..tries {
      start = samples.attempt_of("chase", 1 + Sim.below(2), machine, at: minute(count * 2))
      lines.push(:start(start))
      truth[machine] = start
      if count == tries - 1 and Sim.below(2) == 0 { break }
      at = start.at + 1m
      lines.push(sim.one_of([
        Entry.failed(Attempt { ..start, at }),
        :done(done_of("chase", start.frame, machine, at: at)),
      ]))
      truth[machine] = none
    }
  }

  var farm = Farm.new()
  while not lines.is_empty() { _ = farm.apply(lines.remove(Sim.below(lines.size))) }
  for machine, job in truth { expect farm.machines[machine].job == job }
}
