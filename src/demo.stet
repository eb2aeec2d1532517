// Makes up a night on a render farm, to try the screen on and to test the forecast against.
import random { Rng }
import ./entry { Attempt, Done, Entry, Name, Plan }

pub const night_length = 11h

// A shot's frames take `minutes` for their main layer, rising by `surge` times that in the middle.
table Shot   | frames: Int | minutes: F64 | surge: F64 | has_fx: Bool {
  harbor_010 | 48          | 9.0          | 0.2        | false
  harbor_020 | 72          | 11.0         | 0.0        | false
  harbor_030 | 36          | 14.0         | 0.5        | true
  market_010 | 96          | 8.0          | 0.3        | false
  market_020 | 60          | 10.0         | 0.0        | true
  chase_010  | 120         | 7.0          | 2.5        | true
  chase_020  | 44          | 12.0         | 0.4        | true
  chase_030  | 84          | 10.0         | 0.6        | false
  storm_010  | 66          | 13.0         | 1.5        | true
  storm_020  | 52          | 15.0         | 0.3        | true
  dawn_010   | 90          | 11.0         | 0.0        | false
  dawn_020   | 72          | 12.0         | 0.2        | false
}

table Layer | share: F64 | bytes: F64 {
  beauty    | 1.0        | 4.0e7
  shadow    | 0.3        | 6.0e6
  fx        | 0.5        | 1.5e7
}

const machine_count = 24
const first_frame = 1001

// What goes wrong on a troubled night, and when. The operator is slow to retry anything.
const hanging_machine = "ray07"
const hangs_after = 90m
const broken_machine = "ray13"
const breaks_after = 150m
const spoiled_renders = 9
const revised_shot = Shot.harbor_020
const revised_after = 4h
const retry_delay = 3h

pub table true_slowness(machine: Str) -> F64 {
  "ray03" or "ray18"            => 2.0
  "ray11"                       => 1.4
  "ray21" or "ray22" or "ray23" => 0.6
  else                          => 1.0
}

type Task { shot: Shot, version: Int, index: Int, layer: Layer, not_before: Moment }
type Machine { name: Name, free_at: Moment }

type Night {
  start: Moment,
  is_troubled: Bool,
  rng: Rng,
  log: List<Entry> = [],
  queue: List<Task> = [],
  spoiled: Int = 0,
}

// Returns the night's log, in the order of its times.
pub fn night(start: Moment, seed: u64 = 1, is_troubled: Bool = true) -> List<Entry> {
  var night = Night { start, is_troubled, rng: random.new(seed) }
  for shot in Shot.all { night.submit(shot, 1, start) }
  if is_troubled { night.submit(revised_shot, 2, start + revised_after) }

  var machines = List.filled_by(machine_count, index => {
    Machine { name: "ray{(index + 1).zero_pad(2)}", free_at: start }
  })

  while machines.find_min_by(machine => machine.free_at) is some(index) {
    if night.give_work(machines[index]) is some(free_at) {
      machines[index].free_at = free_at
    } else {
      _ = machines.remove(index)
    }
  }

  night.log.sorted_by(entry => entry.time())
}

// A revision goes to the front of the queue.
fn Night.submit(edit self, shot: Shot, version: Int, at: Moment) {
  layers = Layer.all.filter(layer => layer is not :fx or shot.has_fx)
  @log.push(:shot(Plan {
    at,
    shot: shot.name,
    version,
    first: first_frame,
    last: first_frame + shot.frames - 1,
    layers: layers.map(layer => Name(layer.name)),
    priority: i32(version - 1),
  }))

  var tasks = List<Task>()
  for index in 0..shot.frames {
    for layer in layers {
      tasks.push(Task { shot, version, index, layer, not_before: at })
    }
  }

  @queue = if version > 1 { tasks + @queue } else { @queue + tasks }
}

// Returns when the machine is next free, or none if it's finished for the night.
fn Night.give_work(edit self, machine: Machine) -> Moment? {
  now = machine.free_at
  task = @queue.remove(try @queue.find_where(task => task.not_before <= now))
  frame = first_frame + task.index
  attempt = Attempt {
    at: now,
    shot: task.shot.name,
    version: task.version,
    frame,
    layer: task.layer.name,
    machine: machine.name,
  }

  @log.push(:start(attempt))

  if @is_troubled and machine.name == hanging_machine and now - @start > hangs_after {
    @retry(task, now + retry_delay)
    return none
  }

  if @is_troubled
      and machine.name == broken_machine
      and now - @start > breaks_after
      and @spoiled < spoiled_renders {
    @spoiled += 1
    @retry(task, now + retry_delay)
    return @finish(attempt, 4s, 2048)
  }

  took = @render_time(task, machine.name)
  if @is_troubled and @rng.chance(0.01) {
    @log.push(:failed(Attempt { ..attempt, at: now + took / 2 }))
    @retry(task, now + took / 2)
    return now + took / 2
  }

  @finish(attempt, took, @vary(task.layer.bytes))
}

fn Night.retry(edit self, task: Task, at: Moment) {
  @queue.insert(0, Task { ..task, not_before: at })
}

fn Night.finish(edit self, attempt: Attempt, took: Duration, bytes: Int) -> Moment {
  Attempt { at, shot, version, frame, layer, machine } = attempt
  @log.push(:done(Done {
    at: at + took,
    shot,
    version,
    frame,
    layer,
    machine,
    seconds: took,
    bytes,
  }))

  at + took
}

fn Night.render_time(edit self, task: Task, machine: Str) -> Duration {
  from_middle = F64(task.index) / F64(task.shot.frames) - 0.5
  weight = 1.0 + task.shot.surge * (-40.0 * from_middle * from_middle).exp()
  1s * @vary(60.0 * task.shot.minutes * task.layer.share * weight * true_slowness(machine))
}

// Returns a whole number within a tenth of this one.
fn Night.vary(edit self, usual: F64) -> Int {
  (usual * (0.9 + 0.2 * @rng.float())).to_int() else panic("the demo's numbers are finite")
}
