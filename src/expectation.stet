// A test's expected lines, and whether a run's output matches them.
import ./pattern { Pattern, Piece }

// `...` is a gap, which stands for any number of lines.
pub type Expected = line(Pattern) | gap

// The lines that one run of a command printed.
pub type Output = List<List<u8>>

pub fn parse(text: [u8]) -> Expected {
  if text == "..." { :gap } else { :line(pattern.parse(text)) }
}

// A gap has none.
pub fn Expected.pieces(self) -> [Piece] {
  if self is :line(pieces) { pieces } else { [] }
}

pub fn Expected.spell(self) -> List<u8> {
  match self {
    :line(pieces) => pattern.spell(pieces)
    :gap => copy "...".bytes
  }
}

// After a mismatch, only the latest gap needs to take another line, because it can also take
// whatever an earlier one might have.
pub fn matches(expected: [Expected], output: [List<u8>]) -> Bool {
  var next = 0, at = 0
  var retry: (Size, Size)? = none  // Where both went on after the latest gap.
  while next < expected.size or at < output.size {
    if next < expected.size and expected[next] is :gap {
      next += 1
      retry = (next, at)
    } else if next < expected.size
        and at < output.size
        and expected[next].matches_line(output[at]) {
      next += 1
      at += 1
    } else if retry is some((after_gap, gap_end)) and at < output.size {
      next = after_gap
      at = gap_end + 1
      retry = (next, at)
    } else {
      return false
    }
  }

  true
}

pub fn Expected.matches_line(self, line: [u8]) -> Bool {
  self is :line(pieces) and pattern.matches(pieces, line)
}

pub fn matches_anything(expected: [Expected]) -> Bool {
  not expected.is_empty() and expected.all(item => item is :gap)
}
