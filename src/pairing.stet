// Decides which line of a run's output goes with each expected line.
import ./align { Step }
import ./expectation { Expected, Output }
import ./likeness
import ./pattern { Piece }

// Among equally good lines, a wildcard goes with one that varies and plain text with one that
// doesn't. It's less than an insertion costs, so it never draws a line into a gap's territory.
const suits_variation = align.insertion_cost / 2

// `lost` is the first expected line that's between two gaps, with nothing to show which line of
// the output replaces it. Such lines are dropped in `steps`.
pub data Pairing { steps: List<Step>, lost: Size? }

pub fn pair_runs(expected: [Expected], runs: [Output]) -> List<Pairing> {
  varying = if expected.has(:gap) { varying_anywhere(runs) } else { varying_in_place(runs) }
  List.filled_by(runs.size, run => pair_lines(expected, runs[run], varying[run]))
}

// For each line of each run, whether some other run has something else at its position.
fn varying_in_place(runs: [Output]) -> List<List<Bool>> {
  runs.map(run => List.filled_by(run.size, at => runs.any(other => other.get(at) != run[at])))
}

// Gaps shift the positions, so there a line only counts as varying if some run lacks it.
fn varying_anywhere(runs: [Output]) -> List<List<Bool>> {
  line_sets = runs.map(run => Set.of(run))
  runs.map(run => run.map(line => line_sets.any(lines => not lines.has(line))))
}

fn pair_lines(expected: [Expected], output: [List<u8>], varies: [Bool]) -> Pairing {
  patterns = expected.map(item => item.pieces())
  wanted = patterns.map(pieces => likeness.sketch(pieces))
  printed = output.map(line => likeness.sketch(pattern.exactly(line)))
  steps = align.align(expected.map(item => item is :gap), output.size, (i, j) => {
    bonus = if (wanted[i].wildcards > 0) == varies[j] { suits_variation } else { 0 }
    if pattern.matches(patterns[i], output[j]) { return align.unchanged + bonus }

    // Even an unrelated line scores, so a failing line is replaced and not swallowed by a gap.
    1 + likeness.likeness(wanted[i], printed[j]) + bonus
  })

  drop_unanchored(steps, (i, j) => {
    pattern.matches(patterns[i], output[j]) or likeness.likeness(wanted[i], printed[j]) > 0
  })
}

// Lines between two gaps could be anywhere, unless one of them matches or resembles its partner.
fn drop_unanchored(take steps: List<Step>, is_anchor: fn(Size, Size) -> Bool) -> Pairing {
  gaps = List.filled_by(steps.size, at => at).filter(at => steps[at] is :gap(_))
  var lost: Size? = none
  for n in 1..gaps.size {
    edit between = steps[gaps[n - 1]..gaps[n]]
    if between.any(step => step is :pair(i, j) and is_anchor(i, j)) { continue }
    for edit step in between {
      if step is :pair(i, _) {
        lost = lost else i
        step = :dropped(i)
      }
    }
  }

  Pairing { steps, lost }
}

// Finds the wildcard lines that still match, but out of order. Maps the position of each in the
// output to its position in the expectation.
pub fn moved_lines(expected: [Expected], output: [List<u8>], steps: [Step]) -> Map<Size, Size> {
  var homeless = List<Size>(), unclaimed = List<Size>()
  for step in steps {
    match step {
      :gap(_) => {}
      :dropped(i) => homeless.push(i)
      :inserted(j) => unclaimed.push(j)
      :pair(i, j) => if not expected[i].matches_line(output[j]) {
        unclaimed.push(j)
        if not likeness.is_alike(expected[i].pieces(), output[j]) { homeless.push(i) }
      }
    }
  }

  var moved = Map<Size, Size>()
  for i in homeless.filter(i => can_move(expected[i].pieces())) {
    if unclaimed.find_where(j => expected[i].matches_line(output[j])) is some(at) {
      moved[unclaimed.remove(at)] = i
    }
  }

  moved
}

// A line of nothing but wildcards would match lines that have nothing to do with it.
fn can_move(pieces: [Piece]) -> Bool {
  pieces.has(:any_word) and pieces.any(piece => piece is :byte(_) and not piece.is_blank())
}
