// Decides what becomes of one test. Each run proposes the expectation that it needs, and the test
// is only updated if they all propose the same one.
import ./align
import ./expectation { Expected, Output }
import ./likeness
import ./moves { Moves }
import ./pairing { Pairing }
import ./pattern { Pattern, Piece }
import ./reword
import ./unchecked

// A line of the new expectation, and the position of the old line whose place it takes.
// `lost_star_in` is the first word of that line that has lost an inner star.
pub data Entry { expected: Expected, place: Size?, lost_star_in: Pattern? = none }

// The position of the old line, if the entry is that line, unchanged and in its own place.
pub fn Entry.kept_place(self, expected: [Expected]) -> Size? {
  place = try @place
  if expected[place] == @expected { place } else { none }
}

pub type Outcome = passes | updated(List<Entry>) | refused(Refusal)

pub type Refusal =
  | disagree(Disagreement)
  | lost(Size)            // This expected line is between gaps, and nothing like it was printed.
  | unclear(Size)         // This one is between gaps, and none of the lines like it stands out.
  | left_unchecked(Size)  // This one is still printed, but only a gap would cover it.
  | only_gaps             // The test would pass whatever is printed.

// The first line that the first run and another one need to be different. None means no more lines.
// `lost_star_in` is about the first run's line.
pub data Disagreement {
  other_run: Size,
  first_needs: Expected?,
  other_needs: Expected?,
  lost_star_in: Pattern? = none,
}

pub fn decide(expected: [Expected], runs: [Output]) -> Outcome {
  claim (result is :passes) == every run in runs { expectation.fits(expected, 0, run, 0) }
  claim if result is :updated(entries) {
    every run in runs { expectation.fits(lines_of(entries), 0, run, 0) }
  }

  // A flaky test, which passes in some runs and fails in others, is never updated.
  claim if result is :updated(_) {
    every run in runs { not expectation.fits(expected, 0, run, 0) }
  }

  // An updated test can still fail.
  claim if result is :updated(entries) {
    entries.is_empty() or any entry in entries { entry.expected is :line(_) }
  }

  // An update leaves no expected line unchecked.
  claim if result is :updated(entries) {
    every line in expected {
      not unchecked.is_left_unchecked(line, lines_of(entries), runs)
    }
  }

  // If I checked for a line, and every run still prints it, it's still checked.
  claim if result is :updated(entries) {
    every printed in runs[0] {
      if every run in runs { run.has(printed) } and any line in expected {
        unchecked.is_check(line) and unchecked.fits_line(line, printed)
      } {
        unchecked.is_checked(printed, lines_of(entries))
      }
    }
  }

  // A line that's said to be left unchecked is a check that every run still prints.
  claim if result is :refused(:left_unchecked(at)) {
    unchecked.is_check(expected[at]) and every run in runs {
      any printed in run { unchecked.fits_line(expected[at], printed) }
    }
  }

  // Each new line matches a line that was printed.
  claim if result is :updated(entries) {
    every entry in entries { has_source(entry, expected, runs[0]) }
  }

  // Output is never taken for a star, a star is never widened, and a lone one never becomes inner.
  claim if result is :updated(entries) {
    every entry in entries { widens_nothing(entry, expected) }
  }

  // No wildcard is invented, and no gap is lost.
  claim if result is :updated(entries) {
    lines_of(entries).count_of(:gap) == expected.count_of(:gap)
      and expectation.star_count(lines_of(entries)) <= expectation.star_count(expected)
  }

  // A test without wildcards is only updated if its runs all printed the same.
  claim if result is :updated(_) and every line in expected { expectation.is_plain(line) } {
    every run in runs { run == runs[0] }
  }

  // Runs that are the same never disagree, and every other refusal needs a gap. So a failing test
  // with no gap is always updated if its runs are the same.
  claim if result is :refused(:disagree(found)) { runs[found.other_run] != runs[0] }
  claim if result is :refused(:lost(_) | :unclear(_) | :left_unchecked(_) | :only_gaps) {
    expected.has(:gap)
  }

  if runs.all(run => expectation.matches(expected, run)) { return :passes }

  pairings = pairing.pair_runs(expected, runs)
  partners = partners_in_all_runs(expected.size, runs, pairings)
  proposals =
    List.filled_by(runs.size, run => propose(expected, runs[run], pairings[run], partners))
  unplaced = unplaced_line(expected, runs, pairings)

  // These are the reasons to leave a test alone, in order. Only the first that applies is reported.
  // Every run may print a replacement that only stands out in some, which is no disagreement.
  if disagreement_in_proposals(proposals) is some(found)
      and (unplaced is none or not one_suits_all(proposals, runs, pairings)) {
    return :refused(:disagree(found))
  }

  if unplaced is some(refusal) { return :refused(refusal) }
  if disagreement_in_gaps(runs, pairings) is some(found) { return :refused(:disagree(found)) }

  lines = checked_lines(proposals[0], expected, runs)
  if expectation.matches_anything(lines) { return :refused(:only_gaps) }
  if unchecked.first_line(expected, lines, runs) is some(at) {
    return :refused(:left_unchecked(at))
  }

  :updated(proposals[0])
}

// Returns the lines that every run has proposed. If these checks fail, that's a bug in the program.
fn checked_lines(agreed: [Entry], expected: [Expected], runs: [Output]) -> List<Expected> {
  // A test with no gap never gains one. That's proved, and isn't left to the check below.
  proved require if not expected.has(:gap) {
    every entry in agreed { entry.expected is :line(_) }
  }

  claim result == lines_of(agreed) and every run in runs { expectation.fits(result, 0, run, 0) }
  claim result.count_of(:gap) == expected.count_of(:gap)
  claim expectation.star_count(result) <= expectation.star_count(expected)
  claim if every line in expected { expectation.is_plain(line) } {
    every run in runs { run == runs[0] }
  }

  lines = lines_of(agreed)
  if not runs.all(run => expectation.matches(lines, run)) {
    panic("every run proposed this expectation, so each should match it")
  }

  if lines.count(line => line is :gap) != expected.count(line => line is :gap)
      or expectation.star_count(lines) > expectation.star_count(expected) {
    panic("an update should keep every gap, and invent no wildcard")
  }

  proof {
    if every line in expected { expectation.is_plain(line) } {
      // No wildcard was invented, so the new lines are plain too.
      prove every line in lines { expectation.is_plain(line) }
      prove every run in runs { run == runs[0] } by {
        expectation.plain_lines_fit_one_output(lines, run, runs[0], 0)
      }
    }
  }

  lines
}

// A line is an old one, or was written for a line of the output.
spec fn has_source(entry: Entry, expected: [Expected], output: [List<u8>]) -> Bool {
  :line(pieces) = entry.expected else return true
  expected.has(entry.expected)
    or (pattern.stars_are_apart(pieces) and any line in output { pattern.fits(pieces, 0, line, 0) })
}

// A line is an old one, or each of its stars has the sides of one in the line whose place it takes.
spec fn widens_nothing(entry: Entry, expected: [Expected]) -> Bool {
  :line(pieces) = entry.expected else return true
  expected.has(entry.expected)
    or not pieces.has(:star)
    or (entry.place is some(place)
      and expected.get(place) is some(:line(failing))
      and pattern.keeps_sides(pieces, failing))
}

pub fn lines_of(entries: [Entry]) -> List<Expected> { entries.map(entry => entry.expected) }

// With no output at all, the reason that's given is that only gaps would be left.
fn unplaced_line(expected: [Expected], runs: [Output], pairings: [Pairing]) -> Refusal? {
  at = try pairings.filter_map(each => each.unplaced).min()
  if runs.all(run => run.is_empty()) { return none }

  has_alike = runs.any(run => run.any(line => likeness.is_alike(expected[at].pieces(), line)))
  if has_alike { :unclear(at) } else { :lost(at) }
}

// Whether some run has placed all of its lines, and proposes what every run matches.
fn one_suits_all(proposals: [List<Entry>], runs: [Output], pairings: [Pairing]) -> Bool {
  for n, proposal in proposals {
    lines = lines_of(proposal)
    if pairings[n].unplaced is none and runs.all(run => expectation.matches(lines, run)) {
      return true
    }
  }

  false
}

// Returns the lines of output that go with each expected line.
fn partners_in_all_runs(size: Size, runs: [Output], pairings: [Pairing]) -> List<List<[u8]>> {
  var partners = List.filled(size, List<[u8]>())
  for run, paired in pairings {
    for step in paired.steps {
      if step is :pair(i, j) { partners[i].push(runs[run][j]) }
    }
  }

  partners
}

fn propose(
  expected: [Expected],
  output: [List<u8>],
  paired: Pairing,
  partners: [List<[u8]>],
) -> List<Entry> {
  claim if expectation.fits(expected, 0, output, 0) { lines_of(result) == expected }
  claim every entry in result { has_source(entry, expected, output) }
  claim every entry in result { widens_nothing(entry, expected) }
  claim if not expected.has(:gap) and align.has_no_gap(paired.steps) {
    every entry in result { entry.expected is :line(_) }
  }

  if expectation.matches(expected, output) {
    return List.filled_by(expected.size, i => Entry { expected: expected[i], place: i })
  }

  Moves { relocated, took_stars_along } = moves.find(expected, output, paired)
  gone = paired.dropped_lines().difference(took_stars_along)
  paired.steps.filter_map(step => match step {
    :gap(i) => Entry { expected: :gap, place: i }
    :dropped(_) => none
    :inserted(j) => Entry {
      expected: relocated_or_exact(expected, relocated.get(j), output[j]),
      place: none,
    }
    :pair(i, j) if expected[i].matches_line(output[j]) => Entry { expected: expected[i], place: i }
    :pair(i, j) if relocated.has(j) or took_stars_along.has(i) => Entry {
      expected: relocated_or_exact(expected, relocated.get(j), output[j]),
      place: i,
    }
    :pair(i, j) => {
      beside = gone_beside(expected, i, gone)
      line = reword.reword(expected[i].pieces(), output[j], partners[i], beside)
      Entry { expected: :line(line.pieces), place: i, lost_star_in: line.lost_star_in }
    }
  })
}

// Returns the lines that have gone from just above and just below the one at `at`.
fn gone_beside(expected: [Expected], at: Size, gone: Set<Size>) -> List<[Piece]> {
  var start = at, end = at + 1
  while start > 0 and gone.has(start - 1) { start -= 1 }
  while gone.has(end) { end += 1 }

  expected[start..at].map(line => line.pieces()) + expected[at + 1..end].map(line => line.pieces())
}

fn relocated_or_exact(expected: [Expected], from: Size?, line: [u8]) -> Expected {
  if from is some(i) { expected[i] } else { :line(pattern.exactly(line)) }
}

fn disagreement_in_proposals(proposals: [List<Entry>]) -> Disagreement? {
  claim (result is none) == every each in proposals { lines_of(each) == lines_of(proposals[0]) }
  claim if result is some(found) {
    found.other_run < proposals.size
      and lines_of(proposals[found.other_run]) != lines_of(proposals[0])
  }

  first = lines_of(proposals[0])
  for other_run in 1..proposals.size {
    other = lines_of(proposals[other_run])
    at = first_difference(first, other) else continue
    return Disagreement {
      other_run,
      first_needs: first.get(at),
      other_needs: other.get(at),
      lost_star_in: proposals[0].get(at)?.lost_star_in,
    }
  }

  none
}

// Compares the output that the runs must agree on, though a gap takes it and nothing proposes it.
fn disagreement_in_gaps(runs: [Output], pairings: [Pairing]) -> Disagreement? {
  first = exact_lines(runs[0], pairings[0].must_agree)
  for other_run in 1..runs.size {
    other = exact_lines(runs[other_run], pairings[other_run].must_agree)
    at = first_difference(first, other) else continue
    return Disagreement { other_run, first_needs: first.get(at), other_needs: other.get(at) }
  }

  none
}

fn exact_lines(output: [List<u8>], positions: [Size]) -> List<Expected> {
  positions.map(j => Expected.line(pattern.exactly(output[j])))
}

fn first_difference(first: [Expected], other: [Expected]) -> Size? {
  claim (result is none) == (first == other)

  for at in 0..max(first.size, other.size) {
    invariant at <= min(first.size, other.size) and every i in 0..at { first[i] == other[i] }

    if first.get(at) != other.get(at) { return at }
  }

  none
}
