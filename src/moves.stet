// Finds the expected lines that have only moved, so that their wildcards stay with them.
import ./expectation { Expected }
import ./inner
import ./likeness
import ./lookup
import ./pairing { Pairing }
import ./pattern

// Finds the lines that still match, but out of order. Maps the position of each in the output to
// its position in the expectation. A plain line is written the same whether or not it's found, but
// then no wildcard can take its place.
pub fn moved_lines(expected: [Expected], output: [List<u8>], paired: Pairing) -> Map<Size, Size> {
  var homeless = List<Size>(), maybe_reworded = List<Size>(), unclaimed = List<Size>()
  for step in paired.steps {
    match step {
      :gap(_) => {}
      :dropped(i) => homeless.push(i)
      :inserted(j) => unclaimed.push(j)
      :pair(i, j) => if not expected[i].matches_line(output[j]) {
        if not paired.reserved.has(j) { unclaimed.push(j) }
        is_alike = likeness.is_alike(expected[i].pieces(), output[j])
        if is_alike { maybe_reworded.push(i) } else { homeless.push(i) }
      }
    }
  }

  failing = homeless + maybe_reworded
  var moved = Map<Size, Size>()
  if not failing.any(i => expected[i].has_star()) { return moved }

  // A line of nothing but wildcards would match lines that have nothing to do with it.
  var movers = failing.filter(i => pattern.has_text(expected[i].pieces()))

  // The line with the fewest places chooses first. Then comes one with a wildcard to keep, and one
  // that can't have been reworded. Each list is reversed, so that its next place is the last.
  var places = lookup.matches_of(movers.map(i => expected[i]), output, unclaimed.reversed())
  movers.sort_by(i => (places[expected[i]].size, not expected[i].has_star()))
  for i in movers {
    edit left = places[expected[i]]
    while left.last() is some(j) and moved.has(j) { _ = left.pop() }
    if left.pop() is some(j) { moved[j] = i }
  }

  moved
}

// Finds the other wildcard lines that have moved. They get no place, since a broader line has taken
// their output, or a gap has and a broader line matches it.
pub fn absorbed_lines(
  expected: [Expected],
  output: [List<u8>],
  paired: Pairing,
  moved: Map<Size, Size>,
) -> Set<Size> {
  has_moved = Set.of(moved.values())

  // `holders` has the expected line that matches each line of the output.
  var holders = copy moved, failing = List<Size>()
  for step in paired.steps {
    :pair(i, j) = step else continue
    if expected[i].matches_line(output[j]) {
      holders[j] = i
    } else if expected[i].has_star()
        and pattern.has_text(expected[i].pieces())
        and not has_moved.has(i) {
      failing.push(i)
    }
  }

  everywhere = List.filled_by(output.size, j => Size(j))
  var absorbed = lookup.matches_of(failing.map(i => expected[i]), output, everywhere)
  absorbed.retain((line, places) => {
    places.any(j => holders.get(j) is some(i) and is_broader(expected[i], line))
      or (places.any(j => not holders.has(j)) and expected.any(other => is_broader(other, line)))
  })

  Set.of(failing.filter(i => absorbed.has(expected[i])))
}

// Whether a line matches all that the other does, and isn't the same.
fn is_broader(line: Expected, other: Expected) -> Bool {
  line != other and line.matches_line(inner.stand_in(other.pieces()))
}
