// Carries the wildcards of a failing line over to the line that replaces it, so that
// `took * ms` can become `done in * ms`. It never makes more wildcards than there were.
// word_sources.stet guesses where they go, and the claims here hold whatever it guesses.
import ./inner
import ./likeness
import ./pattern { Pattern, Piece }
import ./word_sources

// `lost_star_in` is the first of the old line's words that has lost an inner star.
pub data Reworded { pieces: Pattern, lost_star_in: Pattern? = none }

// `counterparts` has the lines that take the same place in all the runs. `gone` has the expected
// lines beside the failing one that nothing replaces.
pub fn reword(failing: [Piece], line: [u8], counterparts: [[u8]], gone: [[Piece]]) -> Reworded {
  claim pattern.fits(result.pieces, 0, line, 0) and pattern.stars_are_apart(result.pieces)
  claim pattern.keeps_sides(result.pieces, failing)

  if not failing.has(:star) { return Reworded { pieces: pattern.exactly(line) } }

  written = split_pattern(failing)
  gone_words = gone.map(pieces => split_pattern(pieces))
  is_alike = likeness.is_alike(failing, line)
  sources = word_sources.find(written, line, counterparts, gone_words, is_alike)
  pieces = with_wildcards(line, written, sources, failing)
  Reworded { lost_star_in: first_to_lose_star(written, sources, pieces), pieces }
}

fn first_to_lose_star(written: [[Piece]], sources: [Size?], pieces: [Piece]) -> Pattern? {
  if not written.any(word => inner.has_inner_star(word)) { return none }

  var stars_left = List.filled(written.size, 0)
  for j, word in split_pattern(pieces) {
    if sources[j] is some(i) { stars_left[i] = star_count(word) }
  }

  for i, word in written {
    if inner.has_inner_star(word) and stars_left[i] < star_count(word) { return copy word }
  }

  none
}

fn star_count(word: [Piece]) -> Int { word.count(piece => piece is :star) }

// Returns the pattern for a line. `sources` has the old word, if any, that goes to each of its
// words. `failing` is only there for the claims.
fn with_wildcards(line: [u8], written: [[Piece]], sources: [Size?], failing: [Piece]) -> Pattern {
  proved require every word in written { pattern.keeps_sides(word, failing) }
  claim pattern.fits(result, 0, line, 0) and pattern.stars_are_apart(result)
  claim pattern.keeps_sides(result, failing)
  claim result.count_of(:star) <= stars_carried(written, sources)

  var pieces = Pattern(), words = 0, at = 0
  pieces.reserve(line.size)
  while at < line.size {
    invariant 0 <= words <= sources.size
      and pieces.count_of(:star) <= stars_carried(written, sources[..words])

    // This is why what's added next doesn't change the sides of any star.
    invariant if at == 0 {
      pieces.is_empty()
    } else if pattern.is_blank(line[at - 1]) {
      pieces.last() == :byte(line[at - 1])
    } else {
      at == line.size or pattern.is_blank(line[at]) or pieces.last() == :byte(line[at - 1])
    }

    starts_word = not pattern.is_blank(line[at]) and (at == 0 or pattern.is_blank(line[at - 1]))
    if starts_word and sources[words] is some(i) {
      end = pattern.skip_word(line, at)
      word = inner.carry(written[i], line[at..end])
      proof pattern.fits_in_two_parts(pieces, line[..at], word, line[at..end], 0, 0)
      pieces.append(word)
      at = end
    } else {
      proof pattern.fits_in_two_parts(pieces, line[..at], [:byte(line[at])], [line[at]], 0, 0)
      pieces.push(:byte(line[at]))
      at += 1
    }

    if starts_word { words += 1 }
  }

  pieces
}

spec fn stars_carried(written: [[Piece]], sources: [Size?]) -> Int {
  sources.sum(source => {
    if source is some(i) and i < written.size { written[i].count_of(:star) } else { 0 }
  })
}

fn split_pattern(pieces: [Piece]) -> List<[Piece]> {
  claim every word in result { pattern.keeps_sides(word, pieces) }

  pieces.split_where(piece => piece.is_blank()).filter(word => not word.is_empty())
}
