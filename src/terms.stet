// Tells the lines of a listing apart, by the terms that just one of them has. A term is a longest
// run of letters, digits, underscores and bytes outside ASCII, ignoring ASCII case. A `*` ends one.
import ./pattern { Piece }

// Which lines of an output have a term.
type Holders = nobody | only(Size) | several

// For each pattern, finds the lines of the output that have one of its terms that no other has.
pub fn singled_out(patterns: [[Piece]], output: [List<u8>]) -> List<Set<Size>> {
  wanted = patterns.map(pieces => terms_of(pieces))
  var holders = Map<List<u8>, Holders>()
  for term in wanted.flatten() { holders[term] = :nobody }

  for at, line in output {
    text = line.lower_ascii()
    for term in split_terms(text) {
      edit holder = holders.get(term) else continue
      holder = if holder == :nobody or holder == :only(at) { :only(at) } else { :several }
    }
  }

  wanted.map(terms => {
    Set.of(terms.filter_map(term => if holders[term] is :only(at) { at } else { none }))
  })
}

pub fn shares_term(pieces: [Piece], text: [u8]) -> Bool {
  wanted = Set.of(terms_of(pieces))
  split_terms(text.lower_ascii()).any(term => wanted.has(term))
}

// Counts the terms and other bytes that two texts in lower case both begin with.
pub fn shared_start(first: [u8], second: [u8]) -> Int {
  var count = 0
  for at, byte in first.common_prefix(second) {
    if not is_in_term(byte) or (ends_term(first, at) and ends_term(second, at)) { count += 1 }
  }

  count
}

fn ends_term(text: [u8], at: Size) -> Bool { at + 1 == text.size or not is_in_term(text[at + 1]) }

// A star becomes a space, which is in no term and no word.
pub fn lowered(pieces: [Piece]) -> List<u8> {
  pieces.map(piece => if piece is :byte(byte) { byte.lower_ascii() } else { u8(' ') })
}

fn terms_of(pieces: [Piece]) -> List<List<u8>> {
  text = lowered(pieces)
  split_terms(text).map(term => copy term)
}

// Returns the terms that don't touch a star, in their own case. Any line that matches has them too.
pub fn whole_terms(pieces: [Piece]) -> List<List<u8>> {
  // A star becomes a byte that joins the terms beside it, and that no UTF-8 text has.
  text = pieces.map(piece => if piece is :byte(byte) { byte } else { u8(0xff) })
  split_terms(text).filter(term => not term.has(0xff)).map(term => copy term)
}

pub fn split_terms(text: [u8]) -> List<[u8]> {
  text.split_where(byte => not is_in_term(byte)).filter(term => not term.is_empty())
}

pub fn is_in_term(byte: u8) -> Bool {
  byte is 'a'..='z' | 'A'..='Z' | '0'..='9' | '_' | 0x80..=0xff
}
