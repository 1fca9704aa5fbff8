// A test's expected lines, and whether a run's output matches them.
import ./pattern { Pattern, Piece }

// `...` is a gap, which stands for any number of lines.
pub type Expected = line(Pattern) | gap

// The lines that one run of a command printed.
pub type Output = List<List<u8>>

pub fn parse(text: [u8]) -> Expected {
  if text == "..." { :gap } else { :line(pattern.parse(text)) }
}

// A gap has none.
pub fn Expected.pieces(self) -> [Piece] {
  if self is :line(pieces) { pieces } else { [] }
}

pub fn Expected.has_star(self) -> Bool { @pieces().has(:star) }

pub fn star_count(lines: [Expected]) -> Int {
  lines.sum(line => line.pieces().count(piece => piece is :star))
}

pub spec fn is_plain(expected: Expected) -> Bool {
  expected is :line(pieces) and not pieces.has(:star)
}

pub fn Expected.spell(self) -> List<u8> {
  match self {
    :line(pieces) => pattern.spell(pieces)
    :gap => copy "...".bytes
  }
}

// What it means for the expected lines from `next` on to match the output from `at` on.
pub spec fn fits(expected: [Expected], next: Int, output: [List<u8>], at: Int) -> Bool {
  decreases expected.size - next + output.size - at

  if next < 0 or next > expected.size or at < 0 or at > output.size { return false }
  if next == expected.size { return at == output.size }
  match expected[next] {
    :gap => fits(expected, next + 1, output, at)
      or (at < output.size and fits(expected, next, output, at + 1))
    :line(pieces) => at < output.size
      and pattern.fits(pieces, 0, output[at], 0)
      and fits(expected, next + 1, output, at + 1)
  }
}

// After a mismatch, only the latest gap needs to take another line, because it can also take
// whatever an earlier one might have.
pub fn matches(expected: [Expected], output: [List<u8>]) -> Bool {
  claim result == fits(expected, 0, output, 0)

  var next = 0, at = 0
  var retry: (Size, Size)? = none  // Where both went on after the latest gap.
  while next < expected.size or at < output.size {
    invariant 0 <= next <= expected.size and 0 <= at <= output.size
    invariant if retry is some((after_gap, gap_end)) {
      follows_gap(expected, after_gap, next)
        and next - after_gap == at - gap_end
        and fits(expected, after_gap, output, gap_end) == fits(expected, next, output, at)
        and fits(expected, 0, output, 0) == fits(expected, after_gap - 1, output, gap_end)
    } else {
      fits(expected, 0, output, 0) == fits(expected, next, output, at)
    }

    proof {
      if retry is some((after_gap, gap_end)) {
        later_starts_gain_nothing(expected, after_gap, next, output, gap_end + 1)
      }
    }

    if next < expected.size and expected[next] is :gap {
      next += 1
      retry = (next, at)
    } else if next < expected.size
        and at < output.size
        and expected[next].matches_line(output[at]) {
      next += 1
      at += 1
    } else if retry is some((after_gap, gap_end)) and at < output.size {
      next = after_gap
      at = gap_end + 1
      retry = (next, at)
    } else {
      return false
    }
  }

  true
}

pub fn Expected.matches_line(self, line: [u8]) -> Bool {
  self is :line(pieces) and pattern.matches(pieces, line)
}

pub fn matches_anything(expected: [Expected]) -> Bool {
  not expected.is_empty() and expected.all(item => item is :gap)
}

// Without wildcards, only one output matches.
pub proof fn plain_lines_fit_one_output(
  expected: [Expected],
  output: [List<u8>],
  other: [List<u8>],
  at: Int,
) {
  require 0 <= at <= expected.size, every line in expected { is_plain(line) }
  require fits(expected, at, output, at), fits(expected, at, other, at)
  claim output.size == other.size and every i in at..output.size { output[i] == other[i] }
  decreases expected.size - at

  if at < expected.size {
    // Both outputs have the one line that this one matches.
    pattern.plain_pieces_are_exact(expected[at].pieces(), output[at], 0)
    pattern.plain_pieces_are_exact(expected[at].pieces(), other[at], 0)
    plain_lines_fit_one_output(expected, output, other, at + 1)
  }
}

// The items from `start` up to `end` are all lines, and there's a gap just before them.
spec fn follows_gap(expected: [Expected], start: Int, end: Int) -> Bool {
  1 <= start <= end <= expected.size
    and expected[start - 1] is :gap
    and every i in start..end { expected[i] is :line(_) }
}

// However many lines the gap takes, the lines after it need room, and a gap that comes next could
// as well begin at the earliest place.
proof fn later_starts_gain_nothing(
  expected: [Expected],
  start: Int,
  end: Int,
  output: [List<u8>],
  at: Int,
) {
  require follows_gap(expected, start, end), at >= 0
  claim if fits(expected, start - 1, output, at) {
    at + end - start <= output.size
      and if end < expected.size and expected[end] is :gap {
        fits(expected, end, output, at + end - start)
      }
  }

  decreases output.size - at

  lines_take_one_each(expected, start, end, output, at)
  if at < output.size {
    later_starts_gain_nothing(expected, start, end, output, at + 1)
  }
}

proof fn lines_take_one_each(
  expected: [Expected],
  start: Int,
  end: Int,
  output: [List<u8>],
  at: Int,
) {
  require 0 <= start <= end <= expected.size, every i in start..end { expected[i] is :line(_) }
  claim if fits(expected, start, output, at) { fits(expected, end, output, at + end - start) }
  decreases end - start

  if start < end {
    lines_take_one_each(expected, start + 1, end, output, at + 1)
  }
}
