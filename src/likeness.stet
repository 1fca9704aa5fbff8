// Guesses whether a line of output is a rewording of an expected line, from the pairs of
// neighboring bytes that they share. It only guides the alignment, so it may be rough.
import ./pattern { Piece }

pub type Percent = Int where 0 <= it <= 100

// Unrelated lines of English seldom share this much.
const least_likeness = 40

// How many of a line's pairs we suppose that a wildcard accounts for.
const pairs_per_wildcard = 12

// A line's pairs of bytes, hashed into a set of 512 bits so that comparing two is quick.
pub type Sketch { bits: [u64; 8], size: Size, pub readonly wildcards: Size }

pub fn sketch(pieces: [Piece]) -> Sketch {
  var bits = [u64(0); 8]
  for word in pieces.split_where(piece => piece is :star or piece.is_blank()) {
    if word.is_empty() { continue }
    var previous: u8 = ' '
    for piece in word {
      if piece is :byte(byte) {
        add_pair(edit bits, previous, byte.lower_ascii())
        previous = byte.lower_ascii()
      }
    }

    add_pair(edit bits, previous, ' ')
  }

  Sketch {
    bits,
    size: bits.sum(word => word.count_ones()),
    wildcards: pieces.count(piece => piece is :star),
  }
}

fn add_pair(edit bits: [u64; 8], first: u8, second: u8) {
  bit = ((u32(first) * 256 + second) *% 0x9e3779b1) >> 23
  bits[bit / 64] |= u64(1) << (bit % 64)
}

// Returns 0 for lines that seem unrelated.
pub fn likeness(expected: Sketch, printed: Sketch) -> Percent {
  var common = 0
  for at in 0..8 {
    common += (expected.bits[at] & printed.bits[at]).count_ones()
  }

  printed_size = max(printed.size - expected.wildcards * pairs_per_wildcard, common)
  sizes = expected.size + printed_size
  if common == 0 or 200 * common < least_likeness * sizes { 0 } else { 200 * common / sizes }
}

pub fn is_alike(expected: [Piece], printed: [u8]) -> Bool {
  likeness(sketch(expected), sketch(pattern.exactly(printed))) > 0
}
