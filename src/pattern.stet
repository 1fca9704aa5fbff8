// One expected line: text in which `*` stands for a word, or for part of one. Everything works on
// bytes, since a program's output needn't be UTF-8.

pub type Piece = byte(u8) | star
pub type Pattern = List<Piece>

pub table Mistake | message: Str {
  bad_escape      | `a backslash must begin \\, \*, \. or \x and two hex digits`
  double_star     | `** isn't a wildcard, so write * for one, or \* for a star`
}

// Blanks are what separates words.
pub fn is_blank(byte: u8) -> Bool { byte == ' ' or byte == '\t' }

pub fn Piece.is_blank(self) -> Bool { self is :byte(byte) and is_blank(byte) }

// Whether there's anything but wildcards and blanks.
pub fn has_text(pattern: [Piece]) -> Bool {
  pattern.any(piece => piece is :byte(_) and not piece.is_blank())
}

// There's no `**`.
pub spec fn stars_are_apart(pattern: [Piece]) -> Bool {
  every at in 1..pattern.size { pattern[at - 1] is :byte(_) or pattern[at] is :byte(_) }
}

pub fn has_double_star(pattern: [Piece]) -> Bool {
  claim result == not stars_are_apart(pattern)

  for at in 1..pattern.size {
    if pattern[at - 1] is :star and pattern[at] is :star { return true }
  }

  false
}

// What stands at a position beside a star. None is the edge of its word.
pub spec fn side(pattern: [Piece], at: Int) -> Piece? {
  if 0 <= at < pattern.size and pattern[at] is not :byte(' ' | '\t') { pattern[at] } else { none }
}

pub spec fn has_star_between(pattern: [Piece], left: Piece?, right: Piece?) -> Bool {
  any at in 0..pattern.size {
    pattern[at] is :star and side(pattern, at - 1) == left and side(pattern, at + 1) == right
  }
}

// Each star has the same byte, or word edge, on each side as a star of the original has.
pub spec fn keeps_sides(pattern: [Piece], original: [Piece]) -> Bool {
  every at in 0..pattern.size {
    if pattern[at] is :star {
      has_star_between(original, side(pattern, at - 1), side(pattern, at + 1))
    }
  }
}

// Reads a pattern as it's written in a test file.
pub fn parse(text: [u8]) -> Pattern {
  claim if succeeds {
    is_readable(text) and result == pieces_in(text) and stars_are_apart(result)
  }

  claim if is_readable(text) and stars_are_apart(pieces_in(text)) { succeeds }

  pattern = decode(text) else fail Mistake.bad_escape
  if has_double_star(pattern) { fail Mistake.double_star }
  pattern
}

// How many bytes spell the piece that the text starts with, or 0 if it doesn't start with one.
spec fn spelled_size(text: [u8]) -> Int {
  claim 0 <= result <= text.size

  if text.size == 0 { return 0 }
  if text[0] != '\\' { return 1 }
  if text.size >= 2 and text[1] is '\\' | '*' | '.' { return 2 }
  if text.size >= 4 and text[1] == 'x' and digit_of(text[2]) < 16 and digit_of(text[3]) < 16 {
    4
  } else {
    0
  }
}

spec fn spelled_piece(text: [u8]) -> Piece {
  match spelled_size(text) {
    1 if text[0] != '*' => :byte(text[0])
    2 => :byte(text[1])
    4 => :byte(u8(digit_of(text[2]) * 16 + digit_of(text[3])))
    else => :star
  }
}

pub spec fn is_readable(text: [u8]) -> Bool {
  decreases text.size

  if spelled_size(text) == 0 { text.size == 0 } else { is_readable(text[spelled_size(text)..]) }
}

pub spec fn pieces_in(text: [u8]) -> [Piece] {
  decreases text.size

  if spelled_size(text) == 0 {
    []
  } else {
    [spelled_piece(text)] + pieces_in(text[spelled_size(text)..])
  }
}

proof fn reads_in_two_parts(front: [u8], back: [u8]) {
  require is_readable(front)
  claim is_readable(front + back) == is_readable(back)
  claim pieces_in(front + back) == pieces_in(front) + pieces_in(back)
  decreases front.size

  if front.size > 0 {
    size = spelled_size(front)
    reads_in_two_parts(front[size..], back)
  }
}

fn decode(text: [u8]) -> Pattern? {
  claim (result is not none) == is_readable(text)
  claim if result is some(pattern) { pattern == pieces_in(text) }

  var pattern = Pattern(), at = 0
  while at < text.size {
    invariant 0 <= at <= text.size and is_readable(text) == is_readable(text[at..])

    (piece, size) = try first_piece(text[at..])
    pattern.push(piece)
    at += size
  }

  pattern
}

// Returns the piece that the text starts with, and how many bytes spell it.
fn first_piece(text: [u8]) -> (Piece, Size)? {
  claim (result is none) == (spelled_size(text) == 0)
  claim if result is some((piece, size)) {
    piece == spelled_piece(text) and size == spelled_size(text)
  }

  match text {
    ['\\', 'x', high, low, ..] =>
      (:byte(u8((try high.to_digit(16)) * 16 + (try low.to_digit(16)))), 4)
    ['\\', byte, ..] if byte is '\\' | '*' | '.' => (:byte(byte), 2)
    ['\\', ..] | [] => none
    ['*', ..] => (:star, 1)
    [byte, ..] => (:byte(byte), 1)
  }
}

// Where the word that begins at `at` ends.
pub spec fn word_end(line: [u8], at: Int) -> Int {
  claim at <= result and (result <= line.size or result == at)
  claim if 0 <= result < line.size { line[result] is ' ' | '\t' }
  claim every i in at..result { line[i] is not ' ' | '\t' }
  decreases line.size - at

  if 0 <= at < line.size and line[at] is not ' ' | '\t' { word_end(line, at + 1) } else { at }
}

pub fn skip_word(line: [u8], start: Size) -> Size {
  require start <= line.size
  claim result == word_end(line, start)

  var at = start
  while at < line.size and not is_blank(line[at]) { at += 1 }

  at
}

// What it means for the pieces from `next` on to match the line from `at` on.
pub spec fn fits(pattern: [Piece], next: Int, line: [u8], at: Int) -> Bool {
  decreases pattern.size - next

  if not (0 <= next < pattern.size) { return at == line.size }
  match pattern[next] {
    :byte(byte) => line.get(at) == byte and fits(pattern, next + 1, line, at + 1)
    :star => any end in at + 1..=word_end(line, at) { fits(pattern, next + 1, line, end) }
  }
}

// This is the program's hottest loop. Most stars take the rest of their word, so it tries that
// first, and only starts again if text follows one.
pub fn matches(pattern: [Piece], line: [u8]) -> Bool {
  claim result == fits(pattern, 0, line, 0)

  var at = 0
  for next, piece in pattern {
    // What's been compared so far matches, so the answer depends on the rest alone.
    invariant 0 <= at <= line.size
    invariant if is_after_star_in_word(pattern, next) {
      at == line.size or is_blank(line[at])
    } else {
      fits(pattern, 0, line, 0) == fits(pattern, next, line, at)
    }

    match piece {
      :byte(byte) if at < line.size and line[at] == byte => at += 1
      :star if at < line.size and not is_blank(line[at]) => at = skip_word(line, at)
      else => return is_after_star_in_word(pattern, next) and matches_within_words(pattern, line)
    }
  }

  at == line.size
}

fn is_after_star_in_word(pattern: [Piece], next: Size) -> Bool {
  0 < next < pattern.size and pattern[next - 1] is :star and not pattern[next].is_blank()
}

// Does the same as `matches`, for stars that may end anywhere in a word.
fn matches_within_words(pattern: [Piece], line: [u8]) -> Bool {
  claim result == fits(pattern, 0, line, 0)

  var at = 0
  for next, piece in pattern {
    if at == line.size { return false }
    match piece {
      :byte(byte) => if line[at] == byte { at += 1 } else { return false }
      :star => at = star_end(pattern, next, line, at) else return false
    }
  }

  at == line.size
}

// Returns the one place where it's worth trying to end the star at `next`, if it begins at `at`.
// So nothing is ever tried again, and matching takes linear time.
fn star_end(pattern: [Piece], next: Size, line: [u8], at: Size) -> Size? {
  proved require next < pattern.size, pattern[next] is :star, at < line.size
  claim if result is some(end) { end <= line.size }
  claim fits(pattern, next, line, at)
    == (result is some(end) and fits(pattern, next + 1, line, end))

  var stop = next + 1
  while stop < pattern.size and pattern[stop] is :byte(byte) and not is_blank(byte) { stop += 1 }
  text = pattern[next + 1..stop]
  proof {
    prove every end in at + 1..=word_end(line, at) {
      fits(pattern, next + 1, line, end)
        == (is_text_at(text, line, end) and fits(pattern, stop, line, end + text.size))
    }
  }

  // A word's last star leaves just enough room for the text after it.
  if stop == pattern.size or pattern[stop] is :byte(_) {
    end = skip_word(line, at) - text.size
    return if end > at { end } else { none }
  }

  // Any other takes as little as it can, since the next star can take whatever it leaves.
  end = try find_text(text, line, at + 1)
  if line[at..end].any(byte => is_blank(byte)) { return none }

  // If the text were matched later, the next star could as well begin here.
  proof {
    prove every later in at + 1..=word_end(line, at) {
      if fits(pattern, next + 1, line, later) { fits(pattern, stop, line, end + text.size) }
    } by {
      prove every i in later..later + text.size { text[i - later] == :byte(line[i]) }
      star_may_begin_earlier(pattern, stop, line, end + text.size, later + text.size)
    }
  }

  end
}

spec fn is_text_at(text: [Piece], line: [u8], at: Int) -> Bool {
  0 <= at <= line.size - text.size and every i in 0..text.size { text[i] == :byte(line[at + i]) }
}

// Returns where the text is first found, from `start` on.
fn find_text(text: [Piece], line: [u8], start: Size) -> Size? {
  proved require start <= line.size, not text.has(:star)
  claim if result is some(at) { at >= start and is_text_at(text, line, at) }
  claim every at in start..(result else (line.size + 1)) { not is_text_at(text, line, at) }

  bytes = text.map(piece => if piece is :byte(byte) { byte } else { panic("text has no star") })
  proof {
    prove every at in start..=line.size {
      is_text_at(text, line, at) == appears_at(line[start..], bytes, at - start)
    }
  }

  start + (try line[start..].find_bytes(bytes))
}

proof fn star_may_begin_earlier(pattern: [Piece], next: Int, line: [u8], earlier: Int, at: Int) {
  require 0 <= next < pattern.size, pattern[next] is :star, 0 <= earlier <= at <= line.size
  require every i in earlier..at { line[i] is not ' ' | '\t' }
  claim if fits(pattern, next, line, at) { fits(pattern, next, line, earlier) }

  // Both starts are in one word, so the star can end anywhere that it could before.
  prove word_end(line, earlier) == word_end(line, at)
}

// Returns the pattern that matches this line and no other.
pub fn exactly(line: [u8]) -> Pattern {
  claim fits(result, 0, line, 0) and stars_are_apart(result) and not result.has(:star)

  pieces = line.map(byte => Piece.byte(byte))
  proof plain_pieces_are_exact(pieces, line, 0)
  pieces
}

// Returns a text that stands for all that the pattern matches, whether that's a word or a line.
// Another pattern only matches it if it matches all that this one does. A star becomes a line feed,
// which no printed line has.
pub fn stand_in(pattern: [Piece]) -> List<u8> {
  pattern.map(piece => if piece is :byte(byte) { byte } else { u8('\n') })
}

pub proof fn exactly_matches_one_line(line: [u8], other: [u8]) {
  claim matches(exactly(line), other) == (other == line)
}

// A pattern with no star matches the line that has its bytes, and no other.
pub proof fn plain_pieces_are_exact(pattern: [Piece], line: [u8], at: Int) {
  require 0 <= at <= pattern.size
  claim if not pattern.has(:star) {
    fits(pattern, at, line, at)
      == (line.size == pattern.size and every i in at..line.size { pattern[i] == :byte(line[i]) })
  }

  decreases pattern.size - at

  if at < pattern.size { plain_pieces_are_exact(pattern, line, at + 1) }
}

pub proof fn fits_in_two_parts(
  front: [Piece],
  start: [u8],
  back: [Piece],
  rest: [u8],
  next: Int,
  at: Int,
) {
  require 0 <= next <= front.size, 0 <= at <= start.size
  require fits(front, next, start, at), fits(back, 0, rest, 0)
  claim fits(front + back, next, start + rest, at)
  decreases front.size - next

  if next == front.size {
    fits_after(front, start, back, rest, 0, 0)
  } else if front[next] is :byte(_) {
    fits_in_two_parts(front, start, back, rest, next + 1, at + 1)
  } else {
    prove every end in at + 1..=word_end(start, at) {
      if fits(front, next + 1, start, end) { fits(front + back, next + 1, start + rest, end) }
    } by {
      fits_in_two_parts(front, start, back, rest, next + 1, end)
    }
  }
}

proof fn fits_after(front: [Piece], start: [u8], back: [Piece], rest: [u8], next: Int, at: Int) {
  require 0 <= next <= back.size, 0 <= at <= rest.size, fits(back, next, rest, at)
  claim fits(front + back, front.size + next, start + rest, start.size + at)
  decreases back.size - next

  if next < back.size and back[next] is :byte(_) {
    fits_after(front, start, back, rest, next + 1, at + 1)
  } else if next < back.size {
    prove every end in at + 1..=word_end(rest, at) {
      if fits(back, next + 1, rest, end) {
        fits(front + back, front.size + next + 1, start + rest, start.size + end)
      }
    } by {
      fits_after(front, start, back, rest, next + 1, end)
    }
  }
}

// Spells a pattern for a test file. Besides what would be read as a wildcard, it escapes what an
// editor might change or a terminal might act on.
pub fn spell(pattern: [Piece]) -> List<u8> {
  claim is_readable(result) and pieces_in(result) == pattern
  claim result != "...".bytes and every byte in result { byte != '\n' and byte != '\r' }

  if pattern == exactly("...") { return copy `\...`.bytes }

  keeps_unicode = is_printable_unicode(pattern)
  var text = List<u8>()
  for at, piece in pattern {
    invariant is_readable(text) and pieces_in(text) == pattern[..at]
    invariant every byte in text { byte != '\n' and byte != '\r' }

    spelled = spell_piece(piece, at == pattern.size - 1, keeps_unicode)
    proof reads_in_two_parts(text, spelled)
    text.append(spelled)
  }

  text
}

fn spell_piece(piece: Piece, is_last: Bool, keeps_unicode: Bool) -> List<u8> {
  claim is_readable(result) and pieces_in(result) == [piece]
  claim every byte in result { byte != '\n' and byte != '\r' }

  :byte(byte) = piece else return ['*']
  is_invisible = if is_blank(byte) { is_last } else { byte < ' ' or byte == 0x7f }
  if is_invisible or (byte >= 0x80 and not keeps_unicode) {
    ['\\', 'x', hex_digit(byte / 16), hex_digit(byte % 16)]
  } else if byte is '\\' | '*' {
    ['\\', byte]
  } else {
    [byte]
  }
}

fn hex_digit(value: u8) -> u8 {
  if value < 10 { '0' + value } else { 'a' + (value - 10) }
}

// Whether the bytes outside ASCII are all parts of characters that are safe to show.
fn is_printable_unicode(pattern: [Piece]) -> Bool {
  bytes = pattern.map(piece => if piece is :byte(byte) and byte >= 0x80 { byte } else { u8(' ') })
  bytes.utf8() is some(text) and not text.chars.any(char => char.is_unsafe_to_print())
}
