// One expected line: text in which `*` stands for a word. Everything works on bytes, since a
// program's output needn't be UTF-8.

pub type Piece = byte(u8) | any_word
pub type Pattern = List<Piece>

pub table Mistake | message: Str {
  bad_escape      | `a backslash must begin \\, \*, \. or \x and two hex digits`
  star_in_word    | `* stands for a whole word, so write \* for a star`
}

// Blanks are what separates words.
pub fn is_blank(byte: u8) -> Bool { byte == ' ' or byte == '\t' }

pub fn Piece.is_blank(self) -> Bool { self is :byte(byte) and is_blank(byte) }

// Reads a pattern as it's written in a test file.
pub fn parse(text: [u8]) -> Pattern {
  pattern = decode(text) else fail Mistake.bad_escape
  for word in pattern.split_where(piece => piece.is_blank()) {
    if word.size > 1 and word.has(:any_word) { fail Mistake.star_in_word }
  }

  pattern
}

fn decode(text: [u8]) -> Pattern? {
  var pattern = Pattern(), at = 0
  while at < text.size {
    (piece, size) = try first_piece(text[at..])
    pattern.push(piece)
    at += size
  }

  pattern
}

// Returns the piece that the text starts with, and how many bytes spell it.
fn first_piece(text: [u8]) -> (Piece, Size)? {
  match text {
    ['\\', 'x', high, low, ..] =>
      (:byte(u8((try high.to_digit(16)) * 16 + (try low.to_digit(16)))), 4)
    ['\\', byte, ..] if byte is '\\' | '*' | '.' => (:byte(byte), 2)
    ['\\', ..] | [] => none
    ['*', ..] => (:any_word, 1)
    [byte, ..] => (:byte(byte), 1)
  }
}

pub fn matches(pattern: [Piece], line: [u8]) -> Bool {
  var at = 0
  for piece in pattern {
    if at == line.size { return false }
    match piece {
      :byte(byte) => {
        if line[at] != byte { return false }
        at += 1
      }
      :any_word => {
        if is_blank(line[at]) { return false }
        while at < line.size and not is_blank(line[at]) { at += 1 }
      }
    }
  }

  at == line.size
}
