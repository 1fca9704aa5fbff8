// An expected line is left unchecked if every run still prints it, but after an update only a gap
// would cover it.
import ./expectation { Expected, Output }
import ./pattern

pub spec fn is_left_unchecked(line: Expected, updated: [Expected], runs: [Output]) -> Bool {
  is_check(line) and every run in runs {
    any printed in run { fits_line(line, printed) and not is_checked(printed, updated) }
  }
}

// A gap, an empty line, and a line of nothing but wildcards and blanks don't count.
pub spec fn is_check(line: Expected) -> Bool {
  line is :line(pieces) and any piece in pieces { piece is :byte(byte) and byte is not ' ' | '\t' }
}

// Some line other than a gap matches it, wherever that stands.
pub spec fn is_checked(printed: [u8], lines: [Expected]) -> Bool {
  any line in lines { fits_line(line, printed) }
}

pub spec fn fits_line(line: Expected, printed: [u8]) -> Bool {
  line is :line(pieces) and pattern.fits(pieces, 0, printed, 0)
}
