// Decides which line of a run's output goes with each expected line.
import ./align { Step }
import ./expectation { Expected, Output }
import ./likeness { Sketch }
import ./pattern { Piece }

// Among equally good lines, a wildcard goes with one that varies and plain text with one that
// doesn't. It's less than an insertion costs, so it never draws a line into a gap's territory.
const suits_variation = align.insertion_cost / 2

// `lost` is the first expected line that's between two gaps, with nothing to show which line of
// the output replaces it. Such lines are dropped in `steps`.
pub data Pairing { steps: List<Step>, lost: Size? }

pub fn pair_runs(expected: [Expected], runs: [Output]) -> List<Pairing> {
  varying = if expected.has(:gap) { varying_anywhere(runs) } else { varying_in_place(runs) }
  alignments = List.filled_by(runs.size, run => align_lines(expected, runs[run], varying[run]))
  var in_gaps = List<Sketch>()
  for run, steps in alignments { in_gaps.append(taken_by_gaps(runs[run], steps)) }

  List.filled_by(runs.size, run => {
    output = runs[run]
    var paired = drop_unanchored(alignments[run], (i, j) => is_anchor(expected[i], output[j]))
    return_to_gaps(edit paired.steps, (i, j) => {
      varying[run][j]
        and not is_anchor(expected[i], output[j])
        and resembles_any(output[j], in_gaps)
    })

    paired
  })
}

// For each line of each run, whether some other run has something else at its position.
fn varying_in_place(runs: [Output]) -> List<List<Bool>> {
  runs.map(run => List.filled_by(run.size, at => runs.any(other => other.get(at) != run[at])))
}

// Gaps shift the positions, so there a line only counts as varying if some run lacks it.
fn varying_anywhere(runs: [Output]) -> List<List<Bool>> {
  line_sets = runs.map(run => Set.of(run))
  runs.map(run => run.map(line => line_sets.any(lines => not lines.has(line))))
}

fn align_lines(expected: [Expected], output: [List<u8>], varies: [Bool]) -> List<Step> {
  patterns = expected.map(item => item.pieces())
  wanted = patterns.map(pieces => likeness.sketch(pieces))
  printed = output.map(line => likeness.sketch(pattern.exactly(line)))
  align.align(expected.map(item => item is :gap), output.size, (i, j) => {
    bonus = if (wanted[i].wildcards > 0) == varies[j] { suits_variation } else { 0 }
    if pattern.matches(patterns[i], output[j]) { return align.unchanged + bonus }

    // Even an unrelated line scores, so a failing line is replaced and not swallowed by a gap.
    1 + likeness.likeness(wanted[i], printed[j]) + bonus
  })
}

// Whether there's more to go by than the line's position.
fn is_anchor(expected: Expected, line: [u8]) -> Bool {
  expected.matches_line(line) or likeness.is_alike(expected.pieces(), line)
}

fn taken_by_gaps(output: [List<u8>], steps: [Step]) -> List<Sketch> {
  var is_taken = List.filled(output.size, true)
  for step in steps {
    if step is :pair(_, j) | :inserted(j) { is_taken[j] = false }
  }

  var taken = List<Sketch>()
  for j, line in output {
    if is_taken[j] { taken.push(likeness.sketch(pattern.exactly(line))) }
  }

  taken
}

fn resembles_any(line: [u8], others: [Sketch]) -> Bool {
  sketch = likeness.sketch(pattern.exactly(line))
  others.any(other => likeness.likeness(sketch, other) > 0)
}

// When a line beside a gap is no longer printed, it's paired with one of the gap's own lines. This
// gives such lines back, working outward from each gap.
fn return_to_gaps(edit steps: List<Step>, belongs_in_gap: fn(Size, Size) -> Bool) {
  // The second pass sees the steps reversed, so it covers the lines before each gap.
  for _ in 0..2 {
    var is_beside_gap = false
    for edit step in steps {
      match step {
        :gap(_) => is_beside_gap = true
        :dropped(_) => {}
        :pair(i, j) if is_beside_gap and belongs_in_gap(i, j) => step = :dropped(i)
        :pair(_, _) | :inserted(_) => is_beside_gap = false
      }
    }

    steps.reverse()
  }
}

// Lines between two gaps could be anywhere, unless one of them matches or resembles its partner.
fn drop_unanchored(take steps: List<Step>, is_anchor: fn(Size, Size) -> Bool) -> Pairing {
  gaps = List.filled_by(steps.size, at => at).filter(at => steps[at] is :gap(_))
  var lost: Size? = none
  for n in 1..gaps.size {
    edit between = steps[gaps[n - 1]..gaps[n]]
    if between.any(step => step is :pair(i, j) and is_anchor(i, j)) { continue }
    for edit step in between {
      if step is :pair(i, _) {
        lost = lost else i
        step = :dropped(i)
      }
    }
  }

  Pairing { steps, lost }
}

// Finds the wildcard lines that still match, but out of order. Maps the position of each in the
// output to its position in the expectation.
pub fn moved_lines(expected: [Expected], output: [List<u8>], steps: [Step]) -> Map<Size, Size> {
  var homeless = List<Size>(), unclaimed = List<Size>()
  for step in steps {
    match step {
      :gap(_) => {}
      :dropped(i) => homeless.push(i)
      :inserted(j) => unclaimed.push(j)
      :pair(i, j) => if not expected[i].matches_line(output[j]) {
        unclaimed.push(j)
        if not likeness.is_alike(expected[i].pieces(), output[j]) { homeless.push(i) }
      }
    }
  }

  var moved = Map<Size, Size>()
  for i in homeless.filter(i => can_move(expected[i].pieces())) {
    if unclaimed.find_where(j => expected[i].matches_line(output[j])) is some(at) {
      moved[unclaimed.remove(at)] = i
    }
  }

  moved
}

// A line of nothing but wildcards would match lines that have nothing to do with it.
fn can_move(pieces: [Piece]) -> Bool {
  pieces.has(:any_word) and pieces.any(piece => piece is :byte(_) and not piece.is_blank())
}
