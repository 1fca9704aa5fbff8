// The rules for carrying a word with an inner `*`, which is one that shares its word with text.
// README.md numbers them.
import ./pattern { Pattern, Piece }
import ./terms

pub fn has_inner_star(word: [Piece]) -> Bool { word.size > 1 and word.has(:star) }

// Returns a text that the word matches, and that another only matches if it matches all that this
// one does. A star becomes a line feed, which no printed line has.
pub fn stand_in(word: [Piece]) -> List<u8> {
  word.map(piece => if piece is :byte(byte) { byte } else { u8('\n') })
}

// Rule 1. Maps each printed word to the old word that's kept for it, wherever that stood.
pub fn kept_words(old_words: [[Piece]], printed: [[u8]]) -> Map<Size, Size> {
  var kept = Map<Size, Size>()
  if not old_words.any(word => has_inner_star(word)) { return kept }

  own = old_words.map(word => stand_in(word))
  for i, word in old_words {
    if not has_inner_star(word) { continue }
    j = only_match(word, printed) else continue

    // It always matches itself.
    is_distinct = own.count(text => pattern.matches(word, text)) == 1
    is_telling = printed[j].any(byte => byte.is_digit()) or terms.shares_term(word, printed[j])
    if is_distinct and is_telling and not kept.has(j) { kept[j] = i }
  }

  kept
}

fn only_match(word: [Piece], printed: [[u8]]) -> Size? {
  j = try printed.find_where(text => pattern.matches(word, text))
  if printed[j + 1..].any(text => pattern.matches(word, text)) { none } else { j }
}

// Returns the pattern for the printed word that an old word goes to.
pub fn carry(word: [Piece], text: [u8]) -> Pattern {
  if pattern.matches(word, text) { word } else { pattern.exactly(text) }
}
