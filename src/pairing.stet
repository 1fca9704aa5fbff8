// Decides which line of a run's output goes with each expected line. The rules for a failing line
// beside a gap are in edges.stet, and those for one between two gaps are in placing.stet.
import ./align { Step }
import ./edges
import ./expectation { Expected, Output }
import ./likeness
import ./pattern
import ./placing { Replacements }

// Among equally good lines, a wildcard goes with one that varies and plain text with one that
// doesn't. It's less than an insertion costs, so it never draws a line into a gap's territory.
const suits_variation = align.insertion_cost / 2

// A loose line goes with its replacement however far off that is, but not at the cost of a match.
const replaces_loose_line = align.unchanged >> 8

pub data Pairing {
  steps: List<Step>,
  // The first expected line that's between two gaps, with nothing to show which line of the output
  // replaces it. Such lines are dropped in `steps`.
  unplaced: Size?,
  // The lines of the output that replace loose lines.
  reserved: Set<Size> = Set(),
  // The lines of the output that a gap takes, but that the runs must agree on all the same.
  must_agree: List<Size> = [],
}

pub fn Pairing.dropped_lines(self) -> Set<Size> {
  Set.of(@steps.filter_map(step => if step is :dropped(i) { i } else { none }))
}

pub fn pair_runs(expected: [Expected], runs: [Output]) -> List<Pairing> {
  claim result.size == runs.size
  claim every run in 0..runs.size {
    if runs[run] == runs[0] { identical(result[run], result[0]) }
  }

  claim if not expected.has(:gap) {
    every paired in result { paired.unplaced is none and align.has_no_gap(paired.steps) }
  }

  varying = if expected.has(:gap) { varying_anywhere(runs) } else { varying_in_place(runs) }
  alignments = List.filled_by(runs.size, run => align_run(expected, runs[run], varying[run]))
  survey = edges.survey(expected, runs, alignments.map(aligned => aligned.steps[..]))
  List.filled_by(runs.size, run => pair_run(expected, runs[run], alignments[run], survey))
}

// What can be learned from one run, before its gaps are compared with the other runs'. `varies` has
// an entry for each line of its output.
data Alignment { steps: List<Step>, replacements: Replacements, varies: [Bool] }

fn pair_run(
  expected: [Expected],
  output: [List<u8>],
  aligned: Alignment,
  survey: edges.Survey,
) -> Pairing {
  claim if align.has_no_gap(aligned.steps) {
    result.unplaced is none and align.has_no_gap(result.steps)
  }

  (placed, unplaced) = placing.drop_unplaced(expected, output, aligned.steps, aligned.replacements)
  steps = survey.release_places(expected, output, aligned.varies, placed)
  Pairing {
    unplaced,
    reserved: Set.of(aligned.replacements.filter_map((_, j) => j)),
    must_agree: if unplaced is none {
      survey.output_in_gone_places(steps, output.size)
    } else {
      []
    },
    steps,
  }
}

// For each line of each run, whether some other run has something else at its position.
fn varying_in_place(runs: [Output]) -> List<List<Bool>> {
  runs.map(run => List.filled_by(run.size, at => runs.any(other => other.get(at) != run[at])))
}

// Gaps shift the positions, so there a line only counts as varying if some run lacks it.
fn varying_anywhere(runs: [Output]) -> List<List<Bool>> {
  line_sets = runs.map(run => Set.of(run))
  runs.map(run => run.map(line => line_sets.any(lines => not lines.has(line))))
}

// It takes one alignment to learn which lines are loose, and another to put them in their places.
fn align_run(expected: [Expected], output: [List<u8>], varies: [Bool]) -> Alignment {
  claim if not expected.has(:gap) { align.has_no_gap(result.steps) }

  steps = align_lines(expected, output, varies, Replacements())

  // A line that only has its position to go by doesn't keep a loose line from its replacement.
  anchored = edges.only_anchors(expected, output, steps)
  replacements = placing.find_replacements(expected, output, anchored)
  if replacements.all((_, j) => j is none) { return Alignment { steps, replacements, varies } }

  Alignment { steps: align_lines(expected, output, varies, replacements), replacements, varies }
}

fn align_lines(
  expected: [Expected],
  output: [List<u8>],
  varies: [Bool],
  replacements: Replacements,
) -> List<Step> {
  claim if not expected.has(:gap) { align.has_no_gap(result) }

  patterns = expected.map(item => item.pieces())
  wanted = patterns.map(pieces => likeness.sketch(pieces))
  printed = output.map(line => likeness.sketch(pattern.exactly(line)))
  loose = List.filled_by(expected.size, i => replacements.get(i))
  steps = align.align(expected.map(item => item is :gap), output.size, (i, j) => {
    // If two loose lines have the same replacement, the closer one gets it.
    if loose[i] is some(replacement) {
      if replacement != j { return 1 }
      return replaces_loose_line + likeness.likeness(wanted[i], printed[j])
    }

    bonus = if (wanted[i].wildcards > 0) == varies[j] { suits_variation } else { 0 }
    if pattern.matches(patterns[i], output[j]) { return align.unchanged + bonus }

    // Even an unrelated line scores, so a failing line is replaced and not swallowed by a gap.
    1 + likeness.likeness(wanted[i], printed[j]) + bonus
  })

  edges.trim(expected, output, steps)
}
