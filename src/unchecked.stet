// An expected line is left unchecked if every run still prints it, but after an update only a gap
// would cover it.
import ./expectation { Expected, Output }
import ./pattern

pub spec fn is_left_unchecked(line: Expected, updated: [Expected], runs: [Output]) -> Bool {
  is_check(line) and every run in runs {
    any printed in run {
      fits_line(line, printed) and not is_checked(printed, updated)
    }
  }
}

// A gap, an empty line, and a line of nothing but wildcards and blanks don't count.
pub spec fn is_check(line: Expected) -> Bool {
  line is :line(pieces) and any piece in pieces { piece is :byte(byte) and byte is not ' ' | '\t' }
}

// Some line other than a gap matches it, wherever that stands.
pub spec fn is_checked(printed: [u8], lines: [Expected]) -> Bool {
  any line in lines { fits_line(line, printed) }
}

pub spec fn fits_line(line: Expected, printed: [u8]) -> Bool {
  line is :line(pieces) and pattern.fits(pieces, 0, printed, 0)
}

// Returns the position of the first expected line that the update would leave unchecked.
pub fn first_line(expected: [Expected], updated: [Expected], runs: [Output]) -> Size? {
  proved require not runs.is_empty(), every run in runs { expectation.fits(updated, 0, run, 0) }
  claim if result is some(at) {
    at < expected.size and is_left_unchecked(expected[at], updated, runs) and updated.has(:gap)
  }

  claim every line in expected[..result else expected.size] {
    not is_left_unchecked(line, updated, runs)
  }

  if not updated.has(:gap) {
    proof every_line_is_checked(updated, runs[0], 0)
    return none
  }

  written = Set.of(updated)
  removed = expected.filter(line => is_removed_check(line, written))
  exposed = runs.map(run => unchecked_output(removed, updated, run))
  proof {
    prove every line in expected {
      if is_left_unchecked(line, updated, runs) {
        is_removed_check(line, written) and every run in exposed {
          any printed in run { fits_line(line, printed) }
        }
      }
    } by {
      prove is_removed_check(line, written)
    }
  }

  expected.find_where(line => {
    is_removed_check(line, written)
      and exposed.all(run => run.any(printed => line.matches_line(printed)))
  })
}

fn is_removed_check(line: Expected, written: Set<Expected>) -> Bool {
  pattern.has_text(line.pieces()) and not written.has(line)
}

// Returns the printed lines that a removed line matches, and no updated one does.
fn unchecked_output(removed: [Expected], updated: [Expected], output: [List<u8>]) -> List<[u8]> {
  claim every printed in result { output.has(printed) and not is_checked(printed, updated) }
  claim every printed in output {
    if is_checked(printed, removed) and not is_checked(printed, updated) { result.has(printed) }
  }

  // An update may write out any number of plain lines, so those are looked up.
  written = Set.of(updated)
  starred = updated.filter(line => line.pieces().has(:star))
  left_to_gaps(updated, output).filter(printed => {
    proof {
      prove every line in updated {
        if expectation.is_plain(line) and fits_line(line, printed) {
          line == :line(pattern.exactly(printed))
        }
      } by {
        pattern.plain_pieces_are_exact(line.pieces(), printed, 0)
      }

      prove if written.has(:line(pattern.exactly(printed))) { is_checked(printed, updated) }
    }

    removed.any(line => line.matches_line(printed))
      and not written.has(:line(pattern.exactly(printed)))
      and not starred.any(line => line.matches_line(printed))
  })
}

// Each line but a gap takes the next printed line that it matches. Only the rest need a search,
// which keeps a long expectation from being compared with all of its own output.
fn left_to_gaps(lines: [Expected], output: [List<u8>]) -> List<[u8]> {
  claim every printed in result { output.has(printed) }
  claim every printed in output { result.has(printed) or is_checked(printed, lines) }

  var left = List<[u8]>(), next = 0
  for printed in output {
    while next < lines.size and lines[next] is :gap { next += 1 }
    if next < lines.size and lines[next].matches_line(printed) {
      next += 1
    } else {
      left.push(printed)
    }
  }

  left
}

proof fn every_line_is_checked(lines: [Expected], output: [List<u8>], at: Int) {
  require 0 <= at <= lines.size, not lines.has(:gap), expectation.fits(lines, at, output, at)
  claim every i in at..output.size { is_checked(output[i], lines) }
  decreases lines.size - at

  if at < lines.size { every_line_is_checked(lines, output, at + 1) }
}
