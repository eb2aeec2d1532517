// Holds a run of tiny renders against the two on either side of it. A missing file spoils frames on
// every machine, witnesses included.
part of suspects

// The positions of two renders, where all those between are tiny beside both. Dips can nest.
type Dip { before: Int, after: Int }

// Where dips nest, the widest one that makes the render suspect says what's usual.
fn Lineup.by_dips(self, index: Int, speeds: Speeds) -> Suspicion? {
  claim if @falls_below_a_dip(index, speeds) { result is not none }

  for dip in @dips[index] {
    (before, after) = (@renders[dip.before], @renders[dip.after])
    cost = min(speeds.cost(before), speeds.cost(after))
    usual = Usual { cost, bytes: min(before.bytes, after.bytes) }
    if compare(@renders[index], usual, speeds) is some(found) { return found }
  }

  none
}

fn find_dips_around(renders: [Render]) -> List<List<Dip>> {
  claim are_dips_around(result, renders)

  dips = find_dips(renders).sorted_by(dip => dip.before - dip.after)
  var around = List.filled(renders.size, List<Dip>())
  for at, dip in dips {
    invariant every index in 0..renders.size, other: Dip {
      around[index].has(other) == (dips[..at].has(other) and other.before < index < other.after)
    }

    for index in dip.before + 1..dip.after { around[index].push(dip) }
  }

  around
}

spec fn is_dip(renders: [Render], before: Int, after: Int) -> Bool {
  0 <= before and before + 1 < after < renders.size and every index in before + 1..after {
    renders[index].bytes * 5 < min(renders[before].bytes, renders[after].bytes)
  }
}

// A render is only passed by one scan for each factor of five in the sizes, so this is quick.
fn find_dips(renders: [Render]) -> List<Dip> {
  // Every dip is found, however long it is, and nothing else is.
  claim every dip: Dip { result.has(dip) == is_dip(renders, dip.before, dip.after) }

  var dips = List<Dip>()
  for before in 0..renders.size {
    var largest: Size = 0
    for after in before + 2..renders.size {
      invariant every index in before + 1..after - 1 { renders[index].bytes <= largest }
      invariant largest == 0
        or any index in before + 1..after - 1 { renders[index].bytes == largest }
      invariant every dip: Dip {
        dips.has(dip)
          == ((dip.before < before or (dip.before == before and dip.after < after))
            and is_dip(renders, dip.before, dip.after))
      }

      largest = max(largest, renders[after - 1].bytes)
      if not is_tiny_beside(largest, renders[before].bytes) { break }
      if is_tiny_beside(largest, renders[after].bytes) { dips.push(Dip { before, after }) }
    }
  }

  dips
}
