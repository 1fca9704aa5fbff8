// Places the loose lines: those between two gaps, when no line between those gaps still matches.
// Likeness alone can't do it, since every line of a listing is like the others.
import ./align { Step }
import ./expectation { Expected }
import ./likeness
import ./pattern
import ./terms

// Maps each loose line to the line of the output that replaces it, if exactly one qualifies.
pub type Replacements = Map<Size, Size?>

// The steps of an alignment, cut before and after the gaps.
data Block { steps: [Step], is_loose: Bool }

fn blocks_of(expected: [Expected], output: [List<u8>], steps: [Step]) -> List<Block> {
  claim if align.has_no_gap(steps) {
    every block in result { not block.is_loose and align.has_no_gap(block.steps) }
  }

  chunks = steps.chunks_by(step => step is :gap(_))
  List.filled_by(chunks.size, n => Block {
    steps: chunks[n],
    is_loose: 0 < n < chunks.size - 1
      and not chunks[n].any(step => is_settled(step, expected, output)),
  })
}

// Whether the step is a gap, or a line that still matches.
pub fn is_settled(step: Step, expected: [Expected], output: [List<u8>]) -> Bool {
  step is :gap(_) or (step is :pair(i, j) and expected[i].matches_line(output[j]))
}

// The positions of the block's lines in the expectation.
fn Block.lines(self) -> List<Size> { @steps.filter_map(step => step.old_item()) }

// A loose line can stand wherever it leaves room for the lines that `steps` has outside the loose
// blocks. That may be more than its gaps take in `steps`, if those lines match in several places.
pub fn find_replacements(expected: [Expected], output: [List<u8>], steps: [Step]) -> Replacements {
  // `others` is the new expectation without its loose lines, and `slot` is where one goes in it.
  var others = List<Expected>(), loose = List<(Size, Size)>()
  for block in blocks_of(expected, output, steps) {
    if block.is_loose {
      loose.append(block.lines().map(i => (i, others.size)))
    } else {
      others.append(block.steps.filter_map(step => line_for(step, expected, output)))
    }
  }

  var replacements = Replacements()
  if loose.is_empty() { return replacements }

  candidates = qualifying_lines(expected, loose.map(((i, _)) => i), output)
  for n, (i, slot) in loose {
    qualifying = candidates[n].filter(j => {
      expectation.matches(others[..slot], output[..j])
        and expectation.matches(others[slot..], output[j + 1..])
    })

    replacements[i] = if qualifying is [only] { only } else { none }
  }

  replacements
}

// For each failing line, the lines of the output that are like it, and that its terms single out.
pub fn qualifying_lines(
  expected: [Expected],
  failing: [Size],
  output: [List<u8>],
) -> List<List<Size>> {
  patterns = failing.map(i => expected[i].pieces())
  singled_out = terms.singled_out(patterns, output)
  List.filled_by(failing.size, n => {
    singled_out[n].keys().filter(j => likeness.is_alike(patterns[n], output[j]))
  })
}

fn line_for(step: Step, expected: [Expected], output: [List<u8>]) -> Expected? {
  match step {
    :gap(_) => Expected.gap
    :dropped(_) => none
    :pair(i, j) if expected[i].matches_line(output[j]) => expected[i]
    :pair(_, j) | :inserted(j) => Expected.line(pattern.exactly(output[j]))
  }
}

// Drops the lines of each loose block that can't be placed, and also returns the first of them.
pub fn drop_unplaced(
  expected: [Expected],
  output: [List<u8>],
  steps: [Step],
  replacements: Replacements,
) -> (List<Step>, Size?) {
  claim if align.has_no_gap(steps) { align.has_no_gap(result.0) and result.1 is none }

  var placed = List<Step>(), unplaced: Size? = none
  for block in blocks_of(expected, output, steps) {
    if block.is_loose and not block.is_placed(replacements) {
      unplaced = unplaced else block.lines()[0]
      placed.append(block.lines().map(i => Step.dropped(i)))
    } else {
      placed.extend(block.steps)
    }
  }

  (placed, unplaced)
}

// One replacement is enough to give the block's other lines a position. But if the replacements
// were printed in another order, one is left out, and a check would be swapped for another.
fn Block.is_placed(self, replacements: Replacements) -> Bool {
  needed = @lines().filter_map(i => replacements.get(i) else none)
  paired = Set.of(@steps.filter_map(step => if step is :pair(_, j) { j } else { none }))
  not needed.is_empty() and needed.all(j => paired.has(j))
}
