// Works out, for one moment, when every frame should be ready and which shots make the review.
part proofs/forecast

import ./costs { Costs }
import ./entry { Attempt, Done, Name, Plan }
import ./facts { Facts, is_stuck, standing_shown }
import ./farm { Farm, Machine, current_line, last_done }
import ./jobs { Job, Jobs }
import ./ledger { Ledger, Render, Track, is_attempt_at, is_for, track_of }
import ./outlook { Outlook, State, Verdict, combine, verdict_on }
import ./pool { Pool }
import ./queue { Backlog, Booking, Policy, Queue }
import ./spoiled { falls_far_below }
import ./trial { Trial }

pub data ShotForecast {
  plan: Plan,
  // For each of the plan's layers, the outlook of each frame from the first.
  layers: List<List<Outlook>>,
  frames: List<Outlook>,
  complete_frames: Size,
  ready_at: Moment?,
  // Much of the work that it waits for has no finished neighbors to be estimated from.
  is_rough: Bool,
  verdict: Verdict,
}

pub data Forecast {
  now: Moment,
  review: Moment,
  costs: Costs,
  // These are in the order that the farm is expected to take them.
  shots: List<ShotForecast>,
  jobs: Jobs,
  // The number of machines that aren't hung, failing or away.
  working_machines: Size,
  // The work that's waiting, and the machines that it's for.
  queue: Queue,
}

// What the forecast of each shot draws on.
type Planner {
  now: Moment,
  review: Moment,
  ledger: read Ledger,
  costs: read Costs,
  jobs: read Jobs,
}

// A shot's forecast, before the renders that wait for a machine have their times.
type Draft { plan: Plan, layers: List<List<Outlook>> }

// A shot that was finished after the review began is watchable now, but wasn't then.
pub fn ShotForecast.is_watchable_at(self, review: Moment) -> Bool {
  @verdict.is_watchable and @ready_at is some(time) and time <= review
}

pub fn Forecast.watchable_shots(self) -> Size {
  @shots.count(shot => shot.is_watchable_at(@review))
}

pub fn Forecast.has_late_shot(self) -> Bool { @shots.any(shot => shot.verdict is :late) }

pub fn Forecast.late_shots(self) -> Set<Text> {
  claim every name: Text {
    result.has(name) == any shot in @shots { shot.plan.shot == name and shot.verdict is :late }
  }

  var late = Set<Text>()
  for shot in @shots {
    if shot.verdict is :late { late.add(shot.plan.shot) }
  }

  late
}

// The shots are taken by the trial's priorities, but their plans are still the log's.
pub fn Forecast.of(
  farm: Farm,
  now: Moment,
  review: Moment,
  policy: Policy = :oldest_first,
  trial: Trial = Trial.new(),
) -> Forecast {
  // The screen waits for this, whatever the log has said.
  claim terminates

  claim result.now == now and result.review == review
  claim identical(result.costs, Costs.of(farm.ledger))
  claim result.costs.suspects_all_spoiled(farm.ledger)

  // Each shot that was announced is there once, at its current version.
  claim result.shots.size == farm.ledger.plans.size
  claim every _, plan in farm.ledger.plans {
    any shot in result.shots { shot.plan == plan }
  }

  claim result.shots.all_distinct(shot => shot.plan.shot)

  claim every shot in result.shots {
    current_line(farm.log, shot.plan.shot) is some(line)
      and Plan { ..shot.plan, at: line.at } == line
  }

  claim every shot in result.shots { farm.ledger.plans.get(shot.plan.shot) == shot.plan }

  // They're listed from the highest priority to the lowest.
  claim every index in 1..result.shots.size {
    trial.priority(result.shots[index - 1].plan) >= trial.priority(result.shots[index].plan)
  }

  // No machine's job is overlooked, and none is made up, which could hide that a render is stuck.
  claim every name, job in result.jobs.by_machine { farm.machines.get(name)?.job == job.attempt }
  claim every name, machine in farm.machines {
    if machine.job is some(attempt) {
      result.jobs.by_machine.get(name) == Job.of(attempt, result.costs, now)
    }
  }

  // The machines that share the waiting work are as many as aren't away, hung or failing.
  claim result.working_machines
    == count_working(farm.machines.entry_list(), farm.ledger, result.costs, now)

  claim every shot in result.shots {
    shot.is_true_to(
      Facts { ledger: farm.ledger, costs: result.costs, jobs: result.jobs.by_machine },
      review,
    )
  }

  claim every shot in result.shots {
    Facts {
      ledger: farm.ledger,
      costs: result.costs,
      jobs: result.jobs.by_machine,
    }.are_layers_shown_by(shot.plan, shot.layers)
  }

  costs = Costs.of(farm.ledger)
  jobs = Jobs.of(farm, costs, now)
  pool = working_pool(farm, jobs, costs, now)
  working_machines = pool.size()

  planner = Planner { now, review, ledger: farm.ledger, costs, jobs }
  var queue = Queue { policy, pool, backlogs: [] }
  drafts = planner.draft_shots(edit queue.backlogs)
  var shots = planner.forecast_shots(drafts, queue.book(trial))
  shots.sort_by(shot => -trial.priority(shot.plan))
  Forecast { now, review, costs, shots, jobs, working_machines, queue }
}

// The machines that can be given new work, each from when it should be free.
fn working_pool(farm: Farm, jobs: Jobs, costs: Costs, now: Moment) -> Pool {
  proved require every name, machine in farm.machines {
    jobs.by_machine.get(name) == machine.job.map(attempt => Job.of(attempt, costs, now))
  }

  claim result.size() == count_working(farm.machines.entry_list(), farm.ledger, costs, now)

  var pool = Pool.new()
  for name, machine in farm.machines {
    invariant pool.size() + count_working(_rest.entry_list(), farm.ledger, costs, now)
      == count_working(farm.machines.entry_list(), farm.ledger, costs, now)

    job = jobs.by_machine.get(name)
    if machine.is_away(now) or job?.is_hung == true or machine.is_failing(farm.ledger) { continue }
    pool.add(job?.ends_at else now, costs.speeds.rating(name))
  }

  pool
}

// Drafts each shot, from the oldest, and adds a backlog for it.
fn Planner.draft_shots(self, edit backlogs: List<Backlog>) -> List<Draft> {
  job_ends = @jobs.ends_by_shot()
  var drafts = List<Draft>()
  for plan in @ledger.plans.values().sorted_by(plan => plan.at) {
    var backlog = Backlog { plan, job_ends: job_ends.get(plan.shot) else [] }
    drafts.push(@draft_shot(plan, edit backlog))
    backlogs.push(backlog)
  }

  drafts
}

fn Planner.draft_shot(self, plan: Plan, edit backlog: Backlog) -> Draft {
  claim result.plan == plan
  claim result.is_true_to(@facts())

  spec facts = @facts()
  tracks = plan.layers.map(layer => track_of(plan, layer))
  var layers = List.filled(tracks.size, List<Outlook>())
  for frame in plan.first..plan.last + 1 {
    invariant layers.size == tracks.size
    invariant every other, layer in layers {
      layer.size == frame - plan.first and facts.is_layer_shown_by(tracks[other], plan.first, layer)
    }

    for index, track in tracks {
      invariant layers.size == tracks.size
      invariant every other, layer in layers {
        layer.size == frame - plan.first + Int(other < index)
          and facts.is_layer_shown_by(tracks[other], plan.first, layer)
      }

      layers[index].push(@draft_render(track, frame, edit backlog))
    }
  }

  Draft { plan, layers }
}

// Adds the render to the backlog, unless it's finished.
fn Planner.draft_render(self, track: Track, frame: Int, edit backlog: Backlog) -> Outlook {
  // Nothing is shown as finished unless the log says so for this very version, layer and frame.
  claim (result.state is :complete | :suspect) == (@ledger.render(track, frame) is not none)
  claim standing_shown(result) == @facts().standing(track, frame)

  if @ledger.render(track, frame) is some(render) {
    state: State = if @costs.suspicion(track, frame) is none { :complete } else { :suspect }

    // It's finished by now, whatever its machine's clock said.
    return Outlook { state, ready_at: min(render.at, @now), cost: @costs.speeds.cost(render) }
  }

  estimate = @costs.estimate(track, frame)
  cost = estimate?.cost
  keeps_failing = @ledger.keeps_failing(track, frame)
  job = @jobs.leading_job(track, frame)
  if job is some(running) and not running.is_hung {
    if estimate is some(known) and known.basis is not :neighbors {
      backlog.guessed_under_way += known.cost
    }

    if running.ends_at is some(end) {
      backlog.under_way_until = max(end, backlog.under_way_until else end)
    }

    state: State = if keeps_failing {
      :hung
    } else if @is_late(running.ends_at) {
      :late
    } else {
      :rendering
    }

    return Outlook { state, ready_at: running.ends_at, cost }
  }

  // A hung render is booked as if it were restarted, to say whether that would save its shot.
  if estimate is some(known) { backlog.waiting.push(known) }
  Outlook { state: if job is not none or keeps_failing { :hung } else { :unknown }, cost }
}

// Finishes each draft with its booking.
fn Planner.forecast_shots(
  self,
  take drafts: List<Draft>,
  bookings: [Booking],
) -> List<ShotForecast> {
  proved require every draft in drafts { draft.is_true_to(@facts()) }
  claim result.size == (old drafts).size
  claim every index, draft in old drafts { result[index].plan == draft.plan }
  claim every shot in result {
    shot.is_true_to(@facts(), @review) and @facts().are_layers_shown_by(shot.plan, shot.layers)
  }

  var shots = List<ShotForecast>()
  for index, draft in take drafts { shots.push(@forecast_shot(draft, bookings[index])) }
  shots
}

fn Planner.forecast_shot(self, take draft: Draft, booking: Booking) -> ShotForecast {
  spec facts = @facts()

  proved require draft.is_true_to(facts)
  claim result.plan == draft.plan
  claim result.is_true_to(facts, @review)
  claim facts.are_layers_shown_by(result.plan, result.layers)

  @fill_in_times(edit draft, booking.ends)
  prove draft.is_true_to(facts)
  Draft { plan, layers } = take draft
  var frames = List<Outlook>()
  for frame in plan.first..plan.last + 1 {
    invariant frames.size == frame - plan.first
    invariant every done in plan.first..frame {
      facts.is_shown_by(plan, done, frames[done - plan.first])
    }

    parts = layers.map(layer => layer[frame - plan.first])
    prove every index, layer in plan.layers {
      standing_shown(parts[index]) == facts.standing(track_of(plan, layer), frame)
    }

    frames.push(combine(parts))
  }

  complete_frames = @ledger.progress(plan)
  ready_at = combine(frames).ready_at
  is_rough = booking.is_rough
  verdict = verdict_on(frames, @now, @review, is_rough)
  ShotForecast { plan, layers, frames, complete_frames, ready_at, is_rough, verdict }
}

// Gives the waiting renders their times, in the order that they were added to the backlog.
fn Planner.fill_in_times(self, edit draft: Draft, ends: [Moment]) {
  claim draft.plan == old draft.plan and stand_alike(draft.layers, old draft.layers)

  var booked = 0
  for at in 0..draft.plan.frame_count() {
    for index in 0..draft.layers.size {
      edit render = draft.layers[index][at]
      if render.ready_at is not none or render.cost is none { continue }
      end = ends.get(booked) else return
      booked += 1
      render.ready_at = end
      if render.state is :unknown {
        render.state = if @is_late(end) { :late } else { :waiting }
      }
    }
  }
}

fn Planner.is_late(self, ready_at: Moment?) -> Bool { ready_at is some(time) and time > @review }
