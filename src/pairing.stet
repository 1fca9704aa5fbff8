// Decides which line of a run's output goes with each expected line.
import ./align { Step }
import ./edges
import ./expectation { Expected, Output }
import ./inner
import ./likeness { Sketch }
import ./lookup
import ./pattern
import ./placing { Replacements }

// Among equally good lines, a wildcard goes with one that varies and plain text with one that
// doesn't. It's less than an insertion costs, so it never draws a line into a gap's territory.
const suits_variation = align.insertion_cost / 2

// A loose line goes with its replacement however far off that is, but not at the cost of a match.
const replaces_loose_line = align.unchanged >> 8

// `lost` is the first expected line that's between two gaps, with nothing to show which line of
// the output replaces it. Such lines are dropped in `steps`. `reserved` has the lines of the output
// that replace loose lines. `passed_over` has those that a gap takes, though they're in the place
// of a line that has gone.
pub data Pairing {
  steps: List<Step>,
  lost: Size?,
  reserved: Set<Size> = Set(),
  passed_over: List<Size> = [],
}

pub fn Pairing.dropped_lines(self) -> Set<Size> {
  Set.of(@steps.filter_map(step => if step is :dropped(i) { i } else { none }))
}

pub fn pair_runs(expected: [Expected], runs: [Output]) -> List<Pairing> {
  claim result.size == runs.size
  claim every run in 0..runs.size {
    if runs[run] == runs[0] { identical(result[run], result[0]) }
  }

  claim if not expected.has(:gap) {
    every paired in result { paired.lost is none and align.has_no_gap(paired.steps) }
  }

  varying = if expected.has(:gap) { varying_anywhere(runs) } else { varying_in_place(runs) }
  alignments = List.filled_by(runs.size, run => align_run(expected, runs[run], varying[run]))
  var in_gaps = List<Sketch>()
  for run, (steps, _) in alignments { in_gaps.append(taken_by_gaps(runs[run], steps)) }

  elsewhere = printed_elsewhere(expected, runs, alignments.map(((steps, _)) => steps[..]))
  List.filled_by(runs.size, run => {
    (steps, replacements) = alignments[run]
    pair_run(expected, runs[run], varying[run], steps, replacements, in_gaps, elsewhere)
  })
}

// Finds the failing lines that every run prints, other than where a kept line has matched. They
// only matter beside a gap.
fn printed_elsewhere(expected: [Expected], runs: [Output], alignments: [[Step]]) -> Set<Size> {
  if not expected.has(:gap) { return Set() }

  var lines = List.filled_by(expected.size, i => Size(i))
  for run, steps in alignments {
    var is_failing = List.filled(expected.size, true), is_free = List.filled(runs[run].size, true)
    for step in steps {
      if step is :pair(i, j) and expected[i].matches_line(runs[run][j]) {
        is_failing[i] = false
        is_free[j] = false
      }
    }

    lines.retain(i => is_failing[i] and expected[i] is not :gap)
    found = lookup.matches_of(lines.map(i => expected[i]), runs[run], positions_of(is_free))
    lines.retain(i => not found[expected[i]].is_empty())
  }

  Set.of(lines)
}

fn positions_of(flags: [Bool]) -> List<Size> {
  List.filled_by(flags.size, at => Size(at)).filter(at => flags[at])
}

// `in_gaps` is what the gaps took, in all the runs.
fn pair_run(
  expected: [Expected],
  output: [List<u8>],
  varies: [Bool],
  steps: [Step],
  replacements: Replacements,
  in_gaps: [Sketch],
  elsewhere: Set<Size>,
) -> Pairing {
  claim if align.has_no_gap(steps) { result.lost is none and align.has_no_gap(result.steps) }

  var paired = drop_unplaced(placing.blocks_of(expected, output, steps), replacements)

  // A line that has moved needs no replacement. Any other keeps its own, even if that varies.
  return_to_gaps(edit paired.steps, (i, j) => {
    elsewhere.has(i)
      and varies[j]
      and not is_anchor(expected[i], output[j])
      and resembles_any(output[j], in_gaps)
  })

  if paired.lost is none {
    paired.passed_over = passed_over(paired.steps, output.size, elsewhere)
  }

  paired
}

// A failing line is only dropped if the gap beside it has nothing to give, but the gap may get
// lines back afterwards. Returns those that are then in the dropped lines' places.
fn passed_over(steps: [Step], output_size: Size, elsewhere: Set<Size>) -> List<Size> {
  var found = List<Size>(), start = 0, above = 0, below = 0, is_past_gap = false
  for step in steps + [Step.inserted(output_size)] {
    match step {
      :gap(_) => is_past_gap = true
      :dropped(i) if elsewhere.has(i) => {}
      :dropped(_) => if is_past_gap { below += 1 } else { above += 1 }
      :pair(_, end) | :inserted(end) => {
        for j in start..end {
          if j < start + above or j >= end - below { found.push(j) }
        }

        (start, above, below, is_past_gap) = (end + 1, 0, 0, false)
      }
    }
  }

  found
}

// For each line of each run, whether some other run has something else at its position.
fn varying_in_place(runs: [Output]) -> List<List<Bool>> {
  runs.map(run => List.filled_by(run.size, at => runs.any(other => other.get(at) != run[at])))
}

// Gaps shift the positions, so there a line only counts as varying if some run lacks it.
fn varying_anywhere(runs: [Output]) -> List<List<Bool>> {
  line_sets = runs.map(run => Set.of(run))
  runs.map(run => run.map(line => line_sets.any(lines => not lines.has(line))))
}

// It takes one alignment to learn which lines are loose, and another to put them in their places.
fn align_run(
  expected: [Expected],
  output: [List<u8>],
  varies: [Bool],
) -> (List<Step>, Replacements) {
  claim if not expected.has(:gap) { align.has_no_gap(result.0) }

  steps = align_lines(expected, output, varies, Replacements())

  // A line that only has its position to go by doesn't keep a loose line from its replacement.
  var anchored = copy steps
  return_to_gaps(edit anchored, (i, j) => not is_anchor(expected[i], output[j]))
  replacements = placing.find_replacements(expected, output, anchored)
  if replacements.all((_, j) => j is none) { return (steps, replacements) }

  (align_lines(expected, output, varies, replacements), replacements)
}

fn align_lines(
  expected: [Expected],
  output: [List<u8>],
  varies: [Bool],
  replacements: Replacements,
) -> List<Step> {
  claim if not expected.has(:gap) { align.has_no_gap(result) }

  patterns = expected.map(item => item.pieces())
  wanted = patterns.map(pieces => likeness.sketch(pieces))
  printed = output.map(line => likeness.sketch(pattern.exactly(line)))
  loose = List.filled_by(expected.size, i => replacements.get(i))
  steps = align.align(expected.map(item => item is :gap), output.size, (i, j) => {
    // If two loose lines have the same replacement, the closer one gets it.
    if loose[i] is some(replacement) {
      if replacement != j { return 1 }
      return replaces_loose_line + likeness.likeness(wanted[i], printed[j])
    }

    bonus = if (wanted[i].wildcards > 0) == varies[j] { suits_variation } else { 0 }
    if pattern.matches(patterns[i], output[j]) { return align.unchanged + bonus }

    // Even an unrelated line scores, so a failing line is replaced and not swallowed by a gap.
    1 + likeness.likeness(wanted[i], printed[j]) + bonus
  })

  edges.trim(expected, output, steps)
}

// Whether there's more to go by than the line's position.
fn is_anchor(expected: Expected, line: [u8]) -> Bool {
  expected.matches_line(line) or likeness.is_alike(expected.pieces(), line)
}

fn taken_by_gaps(output: [List<u8>], steps: [Step]) -> List<Sketch> {
  var is_taken = List.filled(output.size, true)
  for step in steps {
    if step is :pair(_, j) | :inserted(j) { is_taken[j] = false }
  }

  var taken = List<Sketch>()
  for j, line in output {
    if is_taken[j] { taken.push(likeness.sketch(pattern.exactly(line))) }
  }

  taken
}

fn resembles_any(line: [u8], others: [Sketch]) -> Bool {
  sketch = likeness.sketch(pattern.exactly(line))
  others.any(other => likeness.likeness(sketch, other) > 0)
}

// When a line beside a gap is no longer printed there, it's paired with one of the gap's own lines.
// This gives such lines back, working outward from each gap.
fn return_to_gaps(edit steps: List<Step>, belongs_in_gap: fn(Size, Size) -> Bool) {
  claim if align.has_no_gap(old steps) { align.has_no_gap(steps) }

  // The second pass sees the steps reversed, so it covers the lines before each gap.
  for _ in 0..2 {
    var is_beside_gap = false
    for edit step in steps {
      match step {
        :gap(_) => is_beside_gap = true
        :dropped(_) => {}
        :pair(i, j) if is_beside_gap and belongs_in_gap(i, j) => step = :dropped(i)
        :pair(_, _) | :inserted(_) => is_beside_gap = false
      }
    }

    steps.reverse()
  }
}

fn drop_unplaced(blocks: [placing.Block], replacements: Replacements) -> Pairing {
  claim if every block in blocks { not block.is_loose and align.has_no_gap(block.steps) } {
    result.lost is none and align.has_no_gap(result.steps)
  }

  var steps = List<Step>(), lost: Size? = none
  for block in blocks {
    if block.is_loose and not block.is_placed(replacements) {
      lost = lost else block.lines()[0]
      steps.append(block.lines().map(i => Step.dropped(i)))
    } else {
      steps.extend(block.steps)
    }
  }

  Pairing { steps, lost, reserved: Set.of(replacements.filter_map((_, j) => j)) }
}
