// Holds a render against those that it replaced, of the same frame, layer and version.
part of suspects

// The largest render that a retry is far below comes last, so that one says what's usual.
fn Lineup.find_suspect_retries(self, edit suspects: Suspects, speeds: Speeds) {
  claim @flags_retries(suspects, speeds)
  claim keeps(old suspects, suspects)

  for earlier in @replaced {
    render = @renders[@position_of(earlier.frame)]
    usual = Usual { cost: speeds.cost(earlier), bytes: earlier.bytes }
    if compare(render, usual, speeds) is some(found) { suspects[render.frame] = found }
  }
}
