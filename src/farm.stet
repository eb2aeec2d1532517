// All that the log has said so far: the ledger, and what each machine is doing.
import ./entry { Attempt, Done, Entry, Plan }
import ./ledger { Ledger, Track, is_attempt_at, is_for, is_try_of, track_of_attempt }

// A machine that reports only its completions is silent for a whole render, so its silence is
// measured against its last one.
const silent_renders = 3
const min_silence = 15m

// A machine is failing once it has failed this many different renders and finished none.
const failing_renders = 3

// A machine works on one render at a time.
pub data Machine {
  last_heard: Moment,
  last_took: Duration = 0s,
  job: Attempt? = none,
  // The latest time that it has finished or failed each render, by track and then by frame.
  ended_at: Map<Track, Map<Int, Moment>> = Map(),
  // The renders that it has failed since its last `done` line.
  failed_lately: Set<(Track, Int)> = Set(),
}

pub type Farm {
  pub readonly ledger: Ledger = Ledger.new(),
  pub readonly machines: Map<Text, Machine> = Map(),
  // The `shot` and `start` lines, to know them if they come again. The ledger has the other kinds.
  shots_and_starts: Set<Entry> = Set(),
  // Every entry that has been applied, in order. A repeat never is.
  pub readonly log: ProofOnly<List<Entry>> = proof_only([]),
}
  // The ledger has a render exactly when the log does, and it's the one from the last such line.
  claim every track: Track, frame: Int {
    match last_done(@log, track, frame) {
      some(done) => @ledger.render(track, frame) is some(render) and render.is_from(done)
      none => not @ledger.holds(track, frame)
    }
  }
  // It has every other `done` line as a render that was replaced.
  claim every done: Done { @ledger.has_recorded(done) == @log.has(:done(done)) }
  // A render's failures are just its `failed` lines.
  claim every track: Track, frame: Int, attempt: Attempt {
    @ledger.has_failure(track, frame, attempt)
      == (is_attempt_at(attempt, track, frame) and @log.has(:failed(attempt)))
  }
  // No other line is forgotten either.
  claim every entry: Entry {
    @shots_and_starts.has(entry) == (entry is :shot(_) | :start(_) and @log.has(entry))
  }
  // A machine is held to just the renders that the log says it has failed since it finished one.
  claim every name: Text, track: Track, frame: Int {
    (@machines.get(name) is some(machine) and machine.failed_lately.has((track, frame)))
      == has_failed_lately(@log, name, track, frame)
  }
  // A machine's try is one that it started, and never one that the log says it has ended since.
  claim every name, machine in @machines {
    if machine.job is some(job) {
      job.machine == name and @log.has(:start(job)) and not has_later_ending(@log, job)
    }
  }
  claim every start: Attempt {
    (@machines.get(start.machine) is some(machine) and machine.has_ended_since(start))
      == has_later_ending(@log, start)
  }
  // A shot has a plan exactly when it was announced, with the frames and layers of its current
  // line.
  claim every shot: Text {
    match current_line(@log, shot) {
      some(line) => @ledger.plans.get(shot) is some(plan) and Plan { ..plan, at: line.at } == line
      none => not @ledger.plans.has(shot)
    }
  }

pub spec fn last_done(log: [Entry], track: Track, frame: Int) -> Done? {
  last = try log.last()
  if last is :done(done) and is_for(done, track, frame) { return done }
  last_done(log[..log.size - 1], track, frame)
}

// Whether the machine has failed the render since its last `done` line.
pub spec fn has_failed_lately(log: [Entry], name: Text, track: Track, frame: Int) -> Bool {
  last = log.last() else return false
  if last is :done(done) and done.machine == name { return false }
  if last is :failed(attempt) and attempt.machine == name and is_attempt_at(attempt, track, frame) {
    return true
  }

  has_failed_lately(log[..log.size - 1], name, track, frame)
}

// Whether the log has a `done` or `failed` line for the same render and machine, dated after it.
spec fn has_later_ending(log: [Entry], start: Attempt) -> Bool {
  any entry in log {
    ending_in(entry) is some(ended)
      and ended.at > start.at
      and Attempt { ..ended, at: start.at } == start
  }
}

spec fn ending_in(entry: Entry) -> Attempt? {
  match entry {
    :done(done) => attempt_of(done)
    :failed(attempt) => attempt
    :shot(_) | :start(_) => none
  }
}

spec fn is_from(entry: Entry, name: Text) -> Bool {
  (entry is :start(attempt) and attempt.machine == name) or ending_in(entry)?.machine == name
}

// The last of the lines that announce the shot's highest version.
pub spec fn current_line(log: [Entry], shot: Text) -> Plan? {
  last = try log.last()
  before = current_line(log[..log.size - 1], shot)
  if last is :shot(line) and line.shot == shot and line.version >= (before?.version else 0) {
    return line
  }

  before
}

pub fn Farm.new() -> Farm { Farm {} }

fn Farm.has_read(self, entry: Entry) -> Bool {
  claim result == @log.has(entry)

  match entry {
    :shot(_) | :start(_) => @shots_and_starts.has(entry)
    :done(done) => @ledger.has_recorded(done)
    :failed(attempt) => @ledger.has_failure(track_of_attempt(attempt), attempt.frame, attempt)
  }
}

// Entries count in the log's order, so that one wrong clock can't outrank every later line. Times
// only say which of a machine's own tries a line is about. Returns false for a repeat.
pub fn Farm.apply(edit self, entry: Entry) -> Bool {
  claim result == not (old @log).has(entry)

  // A line that has been read before changes nothing.
  claim if (old @log).has(entry) { identical(self, old self) } else { @log == old @log + [entry] }

  claim every shot: Text {
    (entry is :shot(line) and line.shot == shot)
      or @ledger.plans.get(shot) == (old @ledger.plans).get(shot)
  }

  // Only a line from its own machine, dated no earlier than it began, can end or replace a try.
  claim every name, machine in old @machines {
    if machine.job is some(job) and (entry.time() < job.at or not is_from(entry, name)) {
      @machines.get(name)?.job == job
    }
  }

  // A new start is its machine's try, unless the log has overtaken it.
  claim if entry is :start(start) and not (old @log).has(entry) {
    (@machines.get(start.machine)?.job == start)
      == not (has_later_ending(old @log, start)
        or ((old @machines).get(start.machine)?.job is some(job) and job.at > start.at))
  }

  if @has_read(entry) { return false }

  @log = proof_only(@log + [entry])
  if entry is :shot(_) | :start(_) { _ = @shots_and_starts.add(entry) }
  match entry {
    :shot(plan) => @ledger.announce(plan)
    :start(attempt) => @start(attempt)
    :failed(attempt) => {
      @ledger.record_failure(attempt)
      edit machine = @machines.get_or_insert(attempt.machine, Machine { last_heard: attempt.at })
      machine.record_failure(attempt)
    }
    :done(done) => {
      @ledger.record(done)
      edit machine = @machines.get_or_insert(done.machine, Machine { last_heard: done.at })
      machine.record(done)
    }
  }

  true
}

fn attempt_of(done: Done) -> Attempt {
  Done { at, shot, version, frame, layer, machine, .. } = done
  Attempt { at, shot, version, frame, layer, machine }
}

fn Farm.start(edit self, attempt: Attempt) {
  proved require @log.has(:start(attempt))

  edit machine = @machines.get_or_insert(attempt.machine, Machine { last_heard: attempt.at })

  // A start that reaches the log after its own ending would look hung for the rest of the night,
  // and one that comes after the next start would hide that try.
  if machine.has_ended_since(attempt) or machine.has_started_since(attempt.at) { return }
  machine.last_heard = attempt.at
  machine.job = attempt
}

fn Machine.has_ended_since(self, start: Attempt) -> Bool {
  by_frame = @ended_at.get(track_of_attempt(start)) else return false
  by_frame.get(start.frame) is some(time) and time > start.at
}

fn Machine.has_started_since(self, time: Moment) -> Bool { @job is some(job) and job.at > time }

fn Machine.record(edit self, done: Done) {
  @end(attempt_of(done))
  @last_took = done.seconds
  @failed_lately.clear()
}

fn Machine.record_failure(edit self, attempt: Attempt) {
  @end(attempt)
  @failed_lately.add((track_of_attempt(attempt), Int(attempt.frame)))
}

fn Machine.end(edit self, ended: Attempt) {
  @last_heard = ended.at
  edit by_frame = @ended_at.get_or_insert(track_of_attempt(ended), Map())
  edit latest = by_frame.get_or_insert(ended.frame, ended.at)
  latest = max(latest, ended.at)
  if @has_started_since(ended.at) { return }

  // Other work that ended after the job began shows that the job's own ending was never logged.
  job = @job else return
  if ended.at > job.at or is_try_of(job, track_of_attempt(ended), ended.frame) { @job = none }
}

// Returns whether the machine has no job and has been silent for too long to count on.
pub fn Machine.is_away(self, now: Moment) -> Bool {
  @job is none and now - @last_heard > max(min_silence, @last_took * silent_renders)
}

// The number of renders that count against the machine. A layer with no finished frame may be
// broken for every machine, so that blames nobody.
pub fn Machine.failures(self, ledger: Ledger) -> Size {
  @failed_lately.count(((track, _)) => ledger.tracks.has(track))
}

pub fn Machine.is_failing(self, ledger: Ledger) -> Bool {
  claim result == (@failed_lately.keys().count(work => ledger.tracks.has(work.0)) >= 3)

  @failures(ledger) >= failing_renders
}
