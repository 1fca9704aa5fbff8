// The rules for carrying a word with an inner `*`, which is one that shares its word with text.
// README.md numbers them.
import ./pattern { Pattern, Piece }
import ./terms

pub fn has_inner_star(word: [Piece]) -> Bool { word.size > 1 and word.has(:star) }

// Rule 1. Maps each printed word to the old word that's kept for it, wherever that stood.
pub fn kept_words(written: [[Piece]], printed: [[u8]]) -> Map<Size, Size> {
  var kept = Map<Size, Size>()
  if not written.any(word => has_inner_star(word)) { return kept }

  own = written.map(word => pattern.stand_in(word))
  for i, word in written {
    if not has_inner_star(word) { continue }
    j = only_match(word, printed) else continue

    // It always matches itself.
    is_distinct = own.count(text => pattern.matches(word, text)) == 1
    is_telling = printed[j].any(byte => byte.is_digit()) or terms.shares_term(word, printed[j])
    if is_distinct and is_telling and not kept.has(j) { kept[j] = i }
  }

  kept
}

fn only_match(word: [Piece], printed: [[u8]]) -> Size? {
  j = try printed.find_where(text => pattern.matches(word, text))
  if printed[j + 1..].any(text => pattern.matches(word, text)) { none } else { j }
}

// Returns the pattern for the printed word that an old word goes to.
pub fn carry(word: [Piece], text: [u8]) -> Pattern {
  require not pattern.has_double_star(word), not text.any(byte => pattern.is_blank(byte))
  claim pattern.fits(result, 0, text, 0) and pattern.stars_are_apart(result)
  claim if pattern.fits(word, 0, text, 0) { result == word }

  // No star is widened, and none is invented.
  claim pattern.keeps_sides(result, word)
  claim result.count_of(:star) <= word.count_of(:star)

  if pattern.matches(word, text) { word } else { with_stars(text, find_places(word, text), word) }
}

// A stretch of a word, which isn't empty.
data Span { start: Size, end: Size }

fn Span.meets(self, other: Span) -> Bool { @start <= other.end and other.start <= @end }

// Whether the place has the same byte, or edge, on each side as one of the word's stars.
spec fn suits_a_star(place: Span, text: [u8], word: [Piece]) -> Bool {
  place.start < place.end <= text.size
    and pattern.has_star_between(word, piece_at(text, place.start - 1), piece_at(text, place.end))
}

// Rule 3. Returns the places that the word's stars take in a text that it doesn't match.
fn find_places(word: [Piece], text: [u8]) -> List<Span> {
  proved require not text.any(byte => pattern.is_blank(byte))
  claim result.size <= word.count_of(:star)
  claim every place in result { suits_a_star(place, text, word) }

  written = Surroundings(terms.lowered(word))
  printed = Surroundings(text.lower_ascii())
  parts = stars_and_terms(word)
  var chosen = List<Span>()
  for at, piece in word {
    invariant chosen.size <= word[..at].count_of(:star)
    invariant every place in chosen { suits_a_star(place, text, word) }

    if piece is not :star { continue }
    star = Span { start: at, end: at + 1 }
    places = places_between(word.get(at - 1), word.get(at + 1), text)
    scores = places.map(place => written.score(star, printed, place))
    best = scores.find_max_by(score => score) else continue
    is_tie = scores.count(score => score == scores[best]) > 1
    has_rival = parts.any(part => {
      part != star and written.score(part, printed, places[best]) >= scores[best]
    })

    if not is_tie and not has_rival { chosen.push(places[best]) }
  }

  // A place always meets itself.
  chosen.filter(place => chosen.count(other => place.meets(other)) == 1)
}

fn stars_and_terms(word: [Piece]) -> List<Span> {
  var parts = List<Span>(), start = 0
  for at, piece in word {
    if piece is :byte(byte) and terms.is_in_term(byte) { continue }
    if start < at { parts.push(Span { start, end: at }) }
    if piece is :star { parts.push(Span { start: at, end: at + 1 }) }
    start = at + 1
  }

  if start < word.size { parts.push(Span { start, end: word.size }) }
  parts
}

// Returns each stretch of the text that has these sides, and neither of them within. A side of none
// is the edge of the word.
fn places_between(left: Piece?, right: Piece?, text: [u8]) -> List<Span> {
  claim every place in result {
    place.start < place.end <= text.size
      and piece_at(text, place.start - 1) == left
      and piece_at(text, place.end) == right
  }

  var places = List<Span>(), start = 0
  for end in 0..text.size + 1 {
    here = piece_at(text, end)
    if here is not none and here != left and here != right { continue }
    if start < end and piece_at(text, start - 1) == left and here == right {
      places.push(Span { start, end })
    }

    start = end + 1
  }

  places
}

fn piece_at(text: [u8], at: Int) -> Piece? { text.get(at).map(byte => Piece.byte(byte)) }

// A word in lower case, which can be read outward in both directions from any part of it.
type Surroundings { forward: List<u8>, backward: List<u8> }

fn Surroundings.new(take text: List<u8>) -> Surroundings {
  Surroundings { backward: text.reversed(), forward: text }
}

fn Surroundings.before(self, span: Span) -> [u8] { @backward[@backward.size - span.start..] }

fn Surroundings.after(self, span: Span) -> [u8] { @forward[span.end..] }

fn Surroundings.score(self, part: Span, printed: Surroundings, place: Span) -> Int {
  terms.shared_start(@before(part), printed.before(place))
    + terms.shared_start(@after(part), printed.after(place))
}

// Returns the pattern for the text, with a star in each of the places, which don't meet. `word`
// is only there for the claims.
fn with_stars(text: [u8], places: [Span], word: [Piece]) -> Pattern {
  proved require not text.any(byte => pattern.is_blank(byte))
  proved require every place in places { suits_a_star(place, text, word) }
  claim pattern.fits(result, 0, text, 0) and pattern.stars_are_apart(result)
  claim pattern.keeps_sides(result, word) and result.count_of(:star) <= places.size

  var pieces = Pattern(), at = 0
  while at < text.size {
    invariant 0 <= at <= text.size and pattern.fits(pieces, 0, text[..at], 0)
    invariant at == text.size or pieces.last() == piece_at(text, at - 1)
    invariant pattern.stars_are_apart(pieces) and pattern.keeps_sides(pieces, word)
    invariant pieces.count_of(:star) <= places.count(place => place.start < at)

    if places.first_where(place => place.start == at) is some(place) {
      proof pattern.fits_in_two_parts(pieces, text[..at], [:star], text[at..place.end], 0, 0)
      pieces.push(:star)
      at = place.end
      if at == text.size { continue }
    }

    proof pattern.fits_in_two_parts(pieces, text[..at], [:byte(text[at])], [text[at]], 0, 0)
    pieces.push(:byte(text[at]))
    at += 1
  }

  pieces
}
