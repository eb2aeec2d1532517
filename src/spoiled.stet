// The renders that must be suspect, in terms of the ledger alone. Only claims use this.
import ./ledger { Ledger, Render, Track }
import ./speeds { Speeds }
import ./suspects { Suspects, is_among }

// Under a fifth of the size and a quarter of the time, corrected for machine speed.
spec fn is_tiny_and_fast(render: Render, other: Render, speeds: Speeds) -> Bool {
  render.bytes * 5 < other.bytes and speeds.cost(render) * 4 < speeds.cost(other)
}

// Under a hundredth of the size, however long it took.
spec fn is_nearly_blank(render: Render, other: Render) -> Bool { render.bytes * 100 < other.bytes }

pub spec fn falls_far_below(render: Render, other: Render, speeds: Speeds) -> Bool {
  is_tiny_and_fast(render, other, speeds) or is_nearly_blank(render, other)
}

pub spec fn falls_far_below_both(render: Render, a: Render, b: Render, speeds: Speeds) -> Bool {
  (is_tiny_and_fast(render, a, speeds) and is_tiny_and_fast(render, b, speeds))
    or (is_nearly_blank(render, a) and is_nearly_blank(render, b))
}

// Whether these two are around a dip, and the render is in it and far below both.
pub spec fn falls_between(
  render: Render,
  before: Render,
  after: Render,
  renders: Map<Int, Render>,
  speeds: Speeds,
) -> Bool {
  before.frame < render.frame < after.frame
    and falls_far_below_both(render, before, after, speeds)
    and every frame, other in renders {
      if before.frame < frame < after.frame { other.bytes * 5 < min(before.bytes, after.bytes) }
    }
}

pub spec fn falls_in_a_dip(render: Render, renders: Map<Int, Render>, speeds: Speeds) -> Bool {
  any _, before in renders, _, after in renders {
    falls_between(render, before, after, renders, speeds)
  }
}

// Whether `source` is the newest version before `track` that has the frame and isn't suspect there.
pub spec fn is_newest_trusted(
  source: Track,
  frame: Int,
  track: Track,
  ledger: Ledger,
  suspects: Map<Track, Suspects>,
) -> Bool {
  source.precedes(track)
    and ledger.holds(source, frame)
    and not is_among(suspects, source, frame)
    and is_suspect_between(source, frame, track, ledger, suspects)
}

spec fn is_suspect_between(
  source: Track,
  frame: Int,
  track: Track,
  ledger: Ledger,
  suspects: Map<Track, Suspects>,
) -> Bool {
  every between, renders in ledger.tracks {
    if source.precedes(between) and between.precedes(track) and renders.has(frame) {
      is_among(suspects, between, frame)
    }
  }
}

pub spec fn falls_since_earlier(
  render: Render,
  track: Track,
  ledger: Ledger,
  suspects: Map<Track, Suspects>,
  speeds: Speeds,
) -> Bool {
  any source, renders in ledger.tracks {
    is_newest_trusted(source, render.frame, track, ledger, suspects)
      and renders.get(render.frame) is some(other)
      and falls_far_below(render, other, speeds)
  }
}

// Whether `source` is before `track`, and the frame is suspect there and in each version between
// that has it.
pub spec fn is_passed_over(
  source: Track,
  frame: Int,
  track: Track,
  ledger: Ledger,
  suspects: Map<Track, Suspects>,
) -> Bool {
  source.precedes(track)
    and is_among(suspects, source, frame)
    and is_suspect_between(source, frame, track, ledger, suspects)
}

// Whether it's far below a render that a suspect replaced, in a version that's passed over.
pub spec fn falls_below_overwritten(
  render: Render,
  track: Track,
  ledger: Ledger,
  suspects: Map<Track, Suspects>,
  speeds: Speeds,
) -> Bool {
  any source, _ in ledger.tracks {
    is_passed_over(source, render.frame, track, ledger, suspects)
      and falls_on_retry(render, source, ledger, speeds)
  }
}

pub spec fn falls_on_retry(render: Render, track: Track, ledger: Ledger, speeds: Speeds) -> Bool {
  any earlier: Render {
    ledger.has_replaced(track, earlier)
      and earlier.frame == render.frame
      and falls_far_below(render, earlier, speeds)
  }
}

pub spec fn looks_spoiled(
  ledger: Ledger,
  track: Track,
  frame: Int,
  suspects: Map<Track, Suspects>,
  speeds: Speeds,
) -> Bool {
  renders = ledger.tracks.get(track) else return false
  render = renders.get(frame) else return false
  render.bytes == 0
    or falls_in_a_dip(render, renders, speeds)
    or falls_since_earlier(render, track, ledger, suspects, speeds)
    or falls_below_overwritten(render, track, ledger, suspects, speeds)
    or falls_on_retry(render, track, ledger, speeds)
}
