// What has been asked for and what has been rendered, which together say what's complete.
import ./entry { Attempt, Done, Plan, RenderTime }

// A render that has failed this often can't be expected to work the next time.
const hopeless_failures = 3

// One layer of one version of a shot. Frames are only neighbors within a track.
pub data Track { shot: Text, version: Int, layer: Text }

pub spec fn Track.is_same_layer(self, other: Track) -> Bool {
  @shot == other.shot and @layer == other.layer
}

pub spec fn Track.precedes(self, other: Track) -> Bool {
  @is_same_layer(other) and @version < other.version
}

// A finished layer of a frame.
pub data Render { frame: Int, at: Moment, machine: Text, took: RenderTime, bytes: Size }

// Renders of every version are kept, since one can reach the log before its shot's line does, and
// an old one still says something about costs.
pub type Ledger {
  pub readonly plans: Map<Text, Plan> = Map(),
  pub readonly tracks: Map<Track, Map<Int, Render>> = Map(),
  // The renders that retries have taken the place of. They show what a frame should come to, and a
  // retry mends a frame but not the machine that spoiled it.
  pub readonly replaced: Map<Track, Set<Render>> = Map(),
  // Each render's `failed` lines.
  pub readonly failures: Map<Track, Map<Int, Set<Attempt>>> = Map(),
}
  claim every shot, plan in @plans { plan.shot == shot }
  claim every _, renders in @tracks {
    every frame, render in renders { render.frame == frame }
  }
  // So having a track means having a finished frame of it.
  claim every _, renders in @tracks { not renders.is_empty() }

pub fn Ledger.new() -> Ledger { Ledger {} }

pub fn track_of(plan: Plan, layer: Str) -> Track {
  // The claims about verdicts use this too.
  claim result.shot == plan.shot and result.version == plan.version and result.layer == layer

  Track { shot: plan.shot, version: plan.version, layer }
}

pub fn track_of_attempt(attempt: Attempt) -> Track {
  Track { shot: attempt.shot, version: attempt.version, layer: attempt.layer }
}

fn track_of_done(done: Done) -> Track {
  Track { shot: done.shot, version: done.version, layer: done.layer }
}

// A render is a frame of a track, whichever machine tries it and when.
pub fn is_try_of(attempt: Attempt, track: Track, frame: Int) -> Bool {
  claim result == is_attempt_at(attempt, track, frame)

  attempt.frame == frame and track_of_attempt(attempt) == track
}

pub spec fn Ledger.holds(self, track: Track, frame: Int) -> Bool {
  @tracks.get(track) is some(renders) and renders.has(frame)
}

pub spec fn Ledger.has_replaced(self, track: Track, render: Render) -> Bool {
  @replaced.get(track) is some(renders) and renders.has(render)
}

pub fn Ledger.has_failure(self, track: Track, frame: Int, attempt: Attempt) -> Bool {
  @failures.get(track) is some(by_frame)
    and by_frame.get(frame) is some(lines)
    and lines.has(attempt)
}

pub spec fn is_attempt_at(attempt: Attempt, track: Track, frame: Int) -> Bool {
  (attempt.shot, attempt.version, attempt.layer, attempt.frame)
    == (track.shot, track.version, track.layer, frame)
}

pub spec fn is_for(done: Done, track: Track, frame: Int) -> Bool {
  (done.shot, done.version, done.layer, done.frame)
    == (track.shot, track.version, track.layer, frame)
}

pub spec fn Render.is_from(self, done: Done) -> Bool {
  (@at, @machine, @took, @bytes) == (done.at, done.machine, done.seconds, done.bytes)
}

// Makes this the shot's current plan, unless a later version has been announced.
pub fn Ledger.announce(edit self, plan: Plan) {
  // The current version is the highest so far, and announcing it renders nothing.
  claim @plans.get(plan.shot)?.version
    == max(plan.version, (old @plans).get(plan.shot)?.version else 0)

  // Its frames and layers are those of the last line for that version.
  claim @plans.get(plan.shot) is some(current)
    and if current.version == plan.version {
      Plan { ..current, at: plan.at } == plan
    } else {
      (old @plans).get(plan.shot) == current
    }

  claim every other: Text {
    other == plan.shot or @plans.get(other) == (old @plans).get(other)
  }

  claim identical(@tracks, old @tracks)

  @plans[plan.shot] = match @plans.get(plan.shot) {
    some(current) if current.version > plan.version => return
    // A change of frames or layers doesn't send a version to the back of the queue.
    some(current) if current.version == plan.version => Plan { ..plan, at: current.at }
    else => plan
  }
}

// A retry takes the place of the render before it.
pub fn Ledger.record(edit self, done: Done) {
  // Just that layer of that frame is added, at the version that it was rendered for.
  claim every track: Track, frame: Int {
    @holds(track, frame)
      == ((old self).holds(track, frame)
        or (frame == done.frame
          and track == Track { shot: done.shot, version: done.version, layer: done.layer }))
  }

  // It has the line's machine, time and size, and every other render stays as it was.
  claim every track: Track, frame: Int {
    if is_for(done, track, frame) {
      @render(track, frame) is some(render) and render.is_from(done)
    } else {
      @render(track, frame) == (old self).render(track, frame)
    }
  }

  // No line is forgotten.
  claim every other: Done {
    @has_recorded(other) == (other == done or (old self).has_recorded(other))
  }

  claim identical(@plans, old @plans)

  track = track_of_done(done)
  edit renders = @tracks.get_or_insert(track, Map())
  if renders.get(done.frame) is some(last) { @replaced.get_or_insert(track, Set()).add(last) }

  renders[done.frame] = render_of(done)
}

fn render_of(done: Done) -> Render {
  Done { frame, at, machine, seconds, bytes, .. } = done
  Render { frame, at, machine, took: seconds, bytes }
}

pub fn Ledger.has_recorded(self, done: Done) -> Bool {
  track = track_of_done(done)
  render = render_of(done)
  @render(track, done.frame) == render
    or (@replaced.get(track) is some(renders) and renders.has(render))
}

pub fn Ledger.record_failure(edit self, attempt: Attempt) {
  claim every track: Track, frame: Int, other: Attempt {
    @has_failure(track, frame, other)
      == ((old self).has_failure(track, frame, other)
        or (other == attempt and is_attempt_at(attempt, track, frame)))
  }

  track = track_of_attempt(attempt)
  @failures.get_or_insert(track, Map()).get_or_insert(attempt.frame, Set()).add(attempt)
}

pub fn Ledger.failure_count(self, track: Track, frame: Int) -> Size {
  by_frame = @failures.get(track) else return 0
  by_frame.get(frame)?.size else 0
}

pub fn Ledger.keeps_failing(self, track: Track, frame: Int) -> Bool {
  @failure_count(track, frame) >= hopeless_failures and @render(track, frame) is none
}

pub fn Ledger.render(self, track: Track, frame: Int) -> read Render? {
  claim (result is not none) == @holds(track, frame)

  (try @tracks.get(track)).get(frame)
}

pub fn Ledger.replaced_in(self, track: Track) -> List<Render> {
  claim every render: Render { result.has(render) == @has_replaced(track, render) }

  renders = @replaced.get(track) else return []
  renders.keys()
}

pub fn Ledger.is_complete(self, plan: Plan, frame: Int) -> Bool {
  claim result == every layer in plan.layers {
    @holds(Track { shot: plan.shot, version: plan.version, layer }, frame)
  }

  plan.layers.all(layer => @render(track_of(plan, layer), frame) is not none)
}

// The number of the shot's frames that are complete.
pub fn Ledger.progress(self, plan: Plan) -> Size {
  // Each frame counts once or not at all, however often it was rendered.
  claim result == range_list(plan.first, plan.last + 1).count(frame => @is_complete(plan, frame))
  claim result <= plan.last - plan.first + 1

  var complete: Size = 0
  for frame in plan.first..plan.last + 1 {
    if @is_complete(plan, frame) { complete += 1 }
  }

  complete
}
