// Holds a render against those that it replaced, of the same frame, layer and version.
part of suspects

// Of two that are as large, the one that was replaced last says what's usual.
fn Lineup.by_retries(self, index: Int, speeds: Speeds) -> Suspicion? {
  claim if @falls_below_replaced(@renders[index], speeds) { result is not none }

  render = @renders[index]
  usuals = @replaced_at(render.frame).map(replaced => Usual.of(replaced, speeds))
  compare_with_largest(render, usuals.reversed(), speeds)
}

fn Lineup.replaced_at(self, frame: Int) -> [Render] {
  claim every render: Render {
    result.has(render) == (@replaced.has(render) and render.frame == frame)
  }

  rest = @replaced[@replaced.partition_point(render => render.frame < frame)..]
  rest[..rest.find_where(render => render.frame > frame) else rest.size]
}
