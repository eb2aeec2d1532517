// What a forecast has to agree with. Only claims use this.
import ./costs { Costs }
import ./entry { Plan }
import ./jobs { Job }
import ./ledger { Ledger, Track, track_of }
import ./outlook { Outlook }

pub spec data Facts { ledger: Ledger, costs: Costs, jobs: Map<Text, Job> }

pub spec type Standing = sound | suspect | stuck | to_come

// Whether the render is under way, and looks hung on every machine that has it.
pub spec fn is_stuck(jobs: Map<Text, Job>, track: Track, frame: Int) -> Bool {
  (any _, job in jobs { job.is_for(track, frame) }) and every _, job in jobs {
    if job.is_for(track, frame) { job.is_hung }
  }
}

// Whether some machine has a try of the render that doesn't look hung.
pub spec fn is_being_tried(jobs: Map<Text, Job>, track: Track, frame: Int) -> Bool {
  any _, job in jobs { job.is_for(track, frame) and not job.is_hung }
}

pub spec fn Facts.standing(self, track: Track, frame: Int) -> Standing {
  if @ledger.holds(track, frame) {
    if @costs.is_suspect(track, frame) { :suspect } else { :sound }
  } else if is_stuck(@jobs, track, frame) or @ledger.failure_count(track, frame) >= 3 {
    :stuck
  } else {
    :to_come
  }
}

pub spec fn standing_shown(outlook: Outlook) -> Standing {
  match outlook.state {
    :complete => :sound
    :suspect => :suspect
    :hung => :stuck
    :waiting | :rendering | :unknown | :late => :to_come
  }
}

// Whether each of the frame's layers is rendered at the plan's version, and none is suspect.
pub spec fn Facts.is_clean(self, plan: Plan, frame: Int) -> Bool {
  every layer in plan.layers { @standing(track_of(plan, layer), frame) is :sound }
}

pub spec fn Facts.is_bad(self, plan: Plan, frame: Int) -> Bool {
  any layer in plan.layers { @standing(track_of(plan, layer), frame) is :suspect | :stuck }
}

// Whether the outlook is a true summary of the frame's layers.
pub spec fn Facts.is_shown_by(self, plan: Plan, frame: Int, outlook: Outlook) -> Bool {
  (outlook.state is :complete) == @is_clean(plan, frame)
    and (outlook.state is :suspect | :hung) == @is_bad(plan, frame)
}

// Whether the outlooks are true to the track's frames, starting from `first`.
pub spec fn Facts.is_layer_shown_by(self, track: Track, first: Int, outlooks: [Outlook]) -> Bool {
  every at, outlook in outlooks { standing_shown(outlook) == @standing(track, first + at) }
}

// Whether there's a true outlook for each of the plan's layers and frames.
pub spec fn Facts.are_layers_shown_by(self, plan: Plan, layers: [List<Outlook>]) -> Bool {
  layers.size == plan.layers.size and every index, layer in layers {
    layer.size == plan.last + 1 - plan.first
      and @is_layer_shown_by(track_of(plan, plan.layers[index]), plan.first, layer)
  }
}
