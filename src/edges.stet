// Keeps a failing line beside a gap from reaching further into the gap's output than it has to. The
// alignment pairs it with the line that's most like it, which in a listing may be any of them, and
// all the lines on the way there would be written out.
import ./align { Step }
import ./expectation { Expected }
import ./placing

// Steps that all change something, or of which none does. An edge is a stretch that adds lines, and
// has a gap on just one side.
data Stretch { steps: [Step], edge: Side? }

type Side = before_gap | after_gap

// Gives each gap back the lines that come after the replacements at its edges.
pub fn trim(expected: [Expected], output: [List<u8>], steps: [Step]) -> List<Step> {
  claim if align.has_no_gap(steps) { result == steps }

  stretches = stretches_of(expected, output, steps)
  failing = stretches
    .filter(stretch => stretch.edge is not none)
    .flat_map(stretch => stretch.steps.filter_map(step => step.old_item()))
  if failing.is_empty() { return steps }

  var replacements = Map<Size, Size>()
  for n, lines in placing.qualifying_lines(expected, failing, output) {
    if lines is [only] { replacements[failing[n]] = only }
  }

  stretches.flat_map(stretch => match stretch.edge {
    none => copy stretch.steps
    some(:before_gap) => shorten(stretch.steps, replacements)
    some(:after_gap) => shorten(stretch.steps.reversed(), replacements).reversed()
  })
}

fn stretches_of(expected: [Expected], output: [List<u8>], steps: [Step]) -> List<Stretch> {
  claim if align.has_no_gap(steps) {
    every stretch in result { stretch.edge is none }
  }

  chunks = steps.chunks_by(step => placing.is_settled(step, expected, output))
  List.filled_by(chunks.size, n => {
    follows_gap = n > 0 and chunks[n - 1].last() is some(:gap(_))
    precedes_gap = n + 1 < chunks.size and chunks[n + 1].first() is some(:gap(_))
    is_edge = follows_gap != precedes_gap and chunks[n].any(step => step is :inserted(_))
    side = if follows_gap { Side.after_gap } else { Side.before_gap }
    Stretch { steps: chunks[n], edge: if is_edge { side } else { none } }
  })
}

// The steps lead toward the gap. A line that was paired beyond its replacement moves back to it.
fn shorten(steps: [Step], replacements: Map<Size, Size>) -> List<Step> {
  var shortened = List<Step>(), unpaired = List<Size>()
  for step in steps {
    match step {
      :inserted(j) => unpaired.push(j)
      :pair(i, j) => {
        unpaired.push(j)
        at = unpaired.find(replacements.get(i) else j) else (unpaired.size - 1)
        shortened.append(unpaired[..at].map(line => Step.inserted(line)))
        shortened.push(:pair(i, unpaired[at]))
        unpaired.remove_range(0, at + 1)
      }
      :dropped(_) | :gap(_) => shortened.push(step)
    }
  }

  // The gap takes what's left, but mustn't hide a replacement that was printed out of order.
  needed = Set.of(steps.filter_map(step => replacements.get(try step.old_item())))
  if unpaired.find_last_where(line => needed.has(line)) is some(last) {
    shortened.append(unpaired[..last + 1].map(line => Step.inserted(line)))
  }

  shortened
}
