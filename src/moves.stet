// Finds the expected lines that have only moved, so that their wildcards stay with them.
//
// A line can have "moved" in five senses. Each has its own name and answers its own question, and
// the answers can differ for one line:
// - `relocated_lines`: in one run, which failing lines get a new place that they match?
// - `absorbed_lines`: which lines with a star get none, since a broader line covers their output?
// - `edges.printed_elsewhere`: which failing lines does every run print, even under a gap? This
//   is asked before any line gets a new place, and only matters beside a gap.
// - `unchecked.first_line`: once the runs agree, which line would only a gap cover? That refuses
//   the update, as `Refusal.left_unchecked`.
// - `changes.removed_and_added`: which lines does the finished update take out of one place and
//   write in another, for whatever reason? This is only for --only.
import ./expectation { Expected }
import ./likeness
import ./lookup
import ./pairing { Pairing }
import ./pattern

pub data Moves {
  // Maps a position in the output to the expected line that's relocated there.
  relocated: Map<Size, Size>,
  // The expected lines that are relocated or absorbed, and have stars. No other line may get those.
  took_stars_along: Set<Size>,
}

pub fn find(expected: [Expected], output: [List<u8>], paired: Pairing) -> Moves {
  relocated = relocated_lines(expected, output, paired)
  took_stars_along = Set.of(relocated.values().filter(i => expected[i].has_star()))
    .union(absorbed_lines(expected, output, paired, relocated))
  Moves { relocated, took_stars_along }
}

// Finds the lines that still match, but out of order. A plain line is written the same whether or
// not it's found, but then no wildcard can take its place.
fn relocated_lines(expected: [Expected], output: [List<u8>], paired: Pairing) -> Map<Size, Size> {
  var homeless = List<Size>(), maybe_reworded = List<Size>(), unclaimed = List<Size>()
  for step in paired.steps {
    match step {
      :gap(_) => {}
      :dropped(i) => homeless.push(i)
      :inserted(j) => unclaimed.push(j)
      :pair(i, j) => if not expected[i].matches_line(output[j]) {
        if not paired.reserved.has(j) { unclaimed.push(j) }
        is_alike = likeness.is_alike(expected[i].pieces(), output[j])
        if is_alike { maybe_reworded.push(i) } else { homeless.push(i) }
      }
    }
  }

  failing = homeless + maybe_reworded
  var relocated = Map<Size, Size>()
  if not failing.any(i => expected[i].has_star()) { return relocated }

  // A line of nothing but wildcards would match lines that have nothing to do with it.
  var movers = failing.filter(i => pattern.has_text(expected[i].pieces()))

  // The line with the fewest places chooses first. Then comes one with a wildcard to keep, and one
  // that can't have been reworded. Each list is reversed, so that its next place is the last.
  var places = lookup.matches_of(movers.map(i => expected[i]), output, unclaimed.reversed())
  movers.sort_by(i => (places[expected[i]].size, not expected[i].has_star()))
  for i in movers {
    edit left = places[expected[i]]
    while left.last() is some(j) and relocated.has(j) { _ = left.pop() }
    if left.pop() is some(j) { relocated[j] = i }
  }

  relocated
}

// Finds the other wildcard lines that have moved. They get no place, since a broader line has taken
// their output, or a gap has and a broader line matches it.
fn absorbed_lines(
  expected: [Expected],
  output: [List<u8>],
  paired: Pairing,
  relocated: Map<Size, Size>,
) -> Set<Size> {
  with_new_place = Set.of(relocated.values())

  // `holders` has the expected line that matches each line of the output.
  var holders = copy relocated, failing = List<Size>()
  for step in paired.steps {
    :pair(i, j) = step else continue
    if expected[i].matches_line(output[j]) {
      holders[j] = i
    } else if expected[i].has_star()
        and pattern.has_text(expected[i].pieces())
        and not with_new_place.has(i) {
      failing.push(i)
    }
  }

  everywhere = List.filled_by(output.size, j => Size(j))
  var absorbed = lookup.matches_of(failing.map(i => expected[i]), output, everywhere)
  absorbed.retain((line, places) => {
    places.any(j => holders.get(j) is some(i) and is_broader(expected[i], line))
      or (places.any(j => not holders.has(j)) and expected.any(other => is_broader(other, line)))
  })

  Set.of(failing.filter(i => absorbed.has(expected[i])))
}

// Whether a line matches all that the other does, and isn't the same.
fn is_broader(line: Expected, other: Expected) -> Bool {
  line != other and line.matches_line(pattern.stand_in(other.pieces()))
}
