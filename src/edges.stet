// The rules for a failing line beside a gap. The alignment pairs such a line with one of the gap's
// own lines if it has nothing better, so these decide what the gap gets back. They apply in order:
// - `trim`: the line doesn't reach past the one that stands out to replace it.
// - `Survey.release_places`: a line that every run prints elsewhere leaves its place to the gap, if
//   the output there looks like the gap's. Any other keeps its replacement, even if that varies.
// - `Survey.output_in_gone_places`: if a line has gone all the same, the runs must agree on the
//   output in its place.
import ./align { Step }
import ./expectation { Expected, Output }
import ./likeness { Sketch }
import ./lookup
import ./pattern
import ./placing

// Steps that all change something, or of which none does. An edge is a stretch that adds lines, and
// has a gap on just one side.
data Stretch { steps: [Step], edge: Side? }

type Side = before_gap | after_gap

// Gives each gap back the lines that come after the replacements at its edges. The alignment pairs
// a failing line with the one that's most like it, which in a listing may be any of them, and all
// the lines on the way there would be written out.
pub fn trim(expected: [Expected], output: [List<u8>], steps: [Step]) -> List<Step> {
  claim if align.has_no_gap(steps) { result == steps }

  stretches = stretches_of(expected, output, steps)
  failing = stretches
    .filter(stretch => stretch.edge is not none)
    .flat_map(stretch => stretch.steps.filter_map(step => step.old_item()))
  if failing.is_empty() { return steps }

  var replacements = Map<Size, Size>()
  for n, lines in placing.qualifying_lines(expected, failing, output) {
    if lines is [only] { replacements[failing[n]] = only }
  }

  stretches.flat_map(stretch => match stretch.edge {
    none => copy stretch.steps
    some(:before_gap) => shorten(stretch.steps, replacements)
    some(:after_gap) => shorten(stretch.steps.reversed(), replacements).reversed()
  })
}

fn stretches_of(expected: [Expected], output: [List<u8>], steps: [Step]) -> List<Stretch> {
  claim if align.has_no_gap(steps) {
    every stretch in result { stretch.edge is none }
  }

  chunks = steps.chunks_by(step => placing.is_settled(step, expected, output))
  List.filled_by(chunks.size, n => {
    follows_gap = n > 0 and chunks[n - 1].last() is some(:gap(_))
    precedes_gap = n + 1 < chunks.size and chunks[n + 1].first() is some(:gap(_))
    is_edge = follows_gap != precedes_gap and chunks[n].any(step => step is :inserted(_))
    side = if follows_gap { Side.after_gap } else { Side.before_gap }
    Stretch { steps: chunks[n], edge: if is_edge { side } else { none } }
  })
}

// The steps lead toward the gap. A line that was paired beyond its replacement moves back to it.
fn shorten(steps: [Step], replacements: Map<Size, Size>) -> List<Step> {
  var shortened = List<Step>(), unpaired = List<Size>()
  for step in steps {
    match step {
      :inserted(j) => unpaired.push(j)
      :pair(i, j) => {
        unpaired.push(j)
        at = unpaired.find(replacements.get(i) else j) else (unpaired.size - 1)
        shortened.append(unpaired[..at].map(line => Step.inserted(line)))
        shortened.push(:pair(i, unpaired[at]))
        unpaired.remove_range(0, at + 1)
      }
      :dropped(_) | :gap(_) => shortened.push(step)
    }
  }

  // The gap takes what's left, but mustn't hide a replacement that was printed out of order.
  needed = Set.of(steps.filter_map(step => replacements.get(try step.old_item())))
  if unpaired.find_last_where(line => needed.has(line)) is some(last) {
    shortened.append(unpaired[..last + 1].map(line => Step.inserted(line)))
  }

  shortened
}

// What all the runs together show about their gaps.
pub type Survey { printed_elsewhere: Set<Size>, in_gaps: List<Sketch> }

// `alignments` has the steps for each run.
pub fn survey(expected: [Expected], runs: [Output], alignments: [[Step]]) -> Survey {
  var in_gaps = List<Sketch>()
  for run, steps in alignments { in_gaps.append(taken_by_gaps(runs[run], steps)) }

  Survey { printed_elsewhere: printed_elsewhere(expected, runs, alignments), in_gaps }
}

fn taken_by_gaps(output: [List<u8>], steps: [Step]) -> List<Sketch> {
  var is_taken = List.filled(output.size, true)
  for step in steps {
    if step is :pair(_, j) | :inserted(j) { is_taken[j] = false }
  }

  var taken = List<Sketch>()
  for j, line in output {
    if is_taken[j] { taken.push(likeness.sketch(pattern.exactly(line))) }
  }

  taken
}

// Finds the failing lines that every run prints, other than where a kept line has matched. They
// only matter beside a gap.
fn printed_elsewhere(expected: [Expected], runs: [Output], alignments: [[Step]]) -> Set<Size> {
  if not expected.has(:gap) { return Set() }

  var lines = List.filled_by(expected.size, i => Size(i))
  for run, steps in alignments {
    var is_failing = List.filled(expected.size, true), is_free = List.filled(runs[run].size, true)
    for step in steps {
      if step is :pair(i, j) and expected[i].matches_line(runs[run][j]) {
        is_failing[i] = false
        is_free[j] = false
      }
    }

    lines.retain(i => is_failing[i] and expected[i] is not :gap)
    found = lookup.matches_of(lines.map(i => expected[i]), runs[run], positions_of(is_free))
    lines.retain(i => not found[expected[i]].is_empty())
  }

  Set.of(lines)
}

fn positions_of(flags: [Bool]) -> List<Size> {
  List.filled_by(flags.size, at => Size(at)).filter(at => flags[at])
}

// A line that's printed elsewhere needs no replacement. `varies` is about each line of the output.
pub fn Survey.release_places(
  self,
  expected: [Expected],
  output: [List<u8>],
  varies: [Bool],
  take steps: List<Step>,
) -> List<Step> {
  claim if align.has_no_gap(old steps) { align.has_no_gap(result) }

  return_to_gaps(edit steps, (i, j) => {
    @printed_elsewhere.has(i)
      and varies[j]
      and not is_anchor(expected[i], output[j])
      and resembles_any(output[j], @in_gaps)
  })

  steps
}

// Returns the steps without the pairs beside a gap that only have their position to go by.
pub fn only_anchors(expected: [Expected], output: [List<u8>], steps: [Step]) -> List<Step> {
  var anchored = copy steps
  return_to_gaps(edit anchored, (i, j) => not is_anchor(expected[i], output[j]))
  anchored
}

// Whether there's more to go by than the line's position.
fn is_anchor(expected: Expected, line: [u8]) -> Bool {
  expected.matches_line(line) or likeness.is_alike(expected.pieces(), line)
}

fn resembles_any(line: [u8], others: [Sketch]) -> Bool {
  sketch = likeness.sketch(pattern.exactly(line))
  others.any(other => likeness.likeness(sketch, other) > 0)
}

// When a line beside a gap is no longer printed there, it's paired with one of the gap's own lines.
// This gives such lines back, working outward from each gap.
fn return_to_gaps(edit steps: List<Step>, belongs_in_gap: fn(Size, Size) -> Bool) {
  claim if align.has_no_gap(old steps) { align.has_no_gap(steps) }

  // The second pass sees the steps reversed, so it covers the lines before each gap.
  for _ in 0..2 {
    var is_beside_gap = false
    for edit step in steps {
      match step {
        :gap(_) => is_beside_gap = true
        :dropped(_) => {}
        :pair(i, j) if is_beside_gap and belongs_in_gap(i, j) => step = :dropped(i)
        :pair(_, _) | :inserted(_) => is_beside_gap = false
      }
    }

    steps.reverse()
  }
}

// A failing line is only dropped if the gap beside it has nothing to give, but the gap may get
// lines back afterwards. Returns those that are then in the dropped lines' places.
pub fn Survey.output_in_gone_places(self, steps: [Step], output_size: Size) -> List<Size> {
  var found = List<Size>(), covered = Covered { start: 0 }
  for step in steps {
    match step {
      :gap(_) => covered.is_past_gap = true
      :dropped(i) => if not @printed_elsewhere.has(i) { covered.add_gone_line() }
      :pair(_, j) | :inserted(j) => {
        found.append(covered.gone_places(j))
        covered = Covered { start: j + 1 }
      }
    }
  }

  found + covered.gone_places(output_size)
}

// The output from `start` up to the next line that's paired or inserted, all of which gaps take. It
// counts the expected lines that have gone from above its first gap, and from below that.
data Covered { start: Size, above: Size = 0, below: Size = 0, is_past_gap: Bool = false }

fn Covered.add_gone_line(edit self) {
  if @is_past_gap { @below += 1 } else { @above += 1 }
}

// Lines from above had the first places, and lines from below had the last.
fn Covered.gone_places(self, end: Size) -> List<Size> {
  var places = List<Size>()
  for j in @start..end {
    if j < @start + @above or j >= end - @below { places.push(j) }
  }

  places
}
