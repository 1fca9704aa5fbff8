fn accepts(text: Str, line: [u8]) -> Bool { matches(parse(text), line) }

test "plain text matches only itself" {
  expect accepts("a b", "a b") and accepts("", "")
  expect not accepts("a b", each("", "a", "a c", "a  b", "a b ", "a\tb", "a bb"))
}

test "a star matches exactly one word" {
  expect accepts("took * ms", each("took 12 ms", "took 0.5e/é ms", "took * ms"))
  expect not accepts("took * ms", each("took  ms", "took ms", "took 1 2 ms", "took 1\t2 ms"))
  expect accepts("*\t*", "a\tb")
  expect not accepts("*", each("", " ", "a ", " a"))
}

test "an inner star matches one or more bytes of its word" {
  expect accepts("pid=*", each("pid=4", "pid=412", "pid=pid=", "pid=*"))
  expect not accepts("pid=*", each("pid=", "pid= 4", "pid=4 1", "pid=4\t1", "xpid=4"))
  expect accepts("*ms x", "3msms x") and not accepts("*ms x", each("ms x", "3 ms x", "3mss x"))
  expect accepts("[*:*]", each("[1:2]", "[1:2:3]", "[:::]", "[1]:2]"))
  expect not accepts("[*:*]", each("[:2]", "[1:]", "[::]", "[1 :2]", "[1: 2]", "[1] [2:3]"))
  expect accepts(`\**\*`, each("*new*", "***")) and not accepts(`\**\*`, each("**", "new"))
}

// Tries every way to fill the wildcards.
fn model_matches(pattern: [Piece], line: [u8]) -> Bool {
  if pattern.is_empty() or line.is_empty() { return pattern.is_empty() and line.is_empty() }
  if pattern[0] is :byte(byte) {
    return line[0] == byte and model_matches(pattern[1..], line[1..])
  }

  line[0] is not ' ' | '\t'
    and (model_matches(pattern[1..], line[1..]) or model_matches(pattern, line[1..]))
}

// Returns every text of up to `size` bytes from the alphabet.
fn all_texts(alphabet: Str, size: Size) -> List<List<u8>> {
  var texts: List<List<u8>> = [[]], at = 0
  while texts[at].size < size {
    for byte in alphabet.bytes { texts.push(texts[at] + [byte]) }
    at += 1
  }

  texts
}

test "a line matches if any way of filling its wildcards does" {
  lines = all_texts("ab ", 6)
  for text in all_texts("ab *", 5).filter(text => not text.contains("**")) {
    pattern = parse(text)
    for line in lines {
      expect matches(pattern, line) == model_matches(pattern, line)
    }
  }
}

test "escapes stand for single bytes" {
  expect accepts(`\* \\ \... \x1B\xff`, concat([`* \ ... `, [0x1b, 0xff]]))
  expect not accepts(`\*`, "word")
}

test "mistakes are refused" {
  expect parse(each(`C:\dir`, `a\`, `\x1`, `\xg0`)) fails :bad_escape
  expect parse(each("**", "**done**", "a ***", `\***`)) fails :double_star
}

test "what could be mistaken for a wildcard or an escape is escaped" {
  expect spell(exactly(`* 2*3 C:\x41`)) == `\* 2\*3 C:\\x41`.bytes
  expect spell(exactly("...")) == `\...`.bytes
  expect spell(exactly("wait... ....")) == "wait... ....".bytes
}

test "what can't be seen is escaped, and other text is left readable" {
  expect spell(exactly("a  ")) == `a \x20`.bytes
  expect spell(exactly("a\tb\r")) == concat(["a\tb", `\x0d`])
  expect spell(exactly("naïve ✓")) == "naïve ✓".bytes
  expect spell(exactly([0x1b, 0xff])) == `\x1b\xff`.bytes
  expect spell(exactly([0xe2, 0x80, 0xae])) == `\xe2\x80\xae`.bytes  // This reverses the text.
}

test "one byte or character that's unsafe gets all of its line's non-ASCII text escaped" {
  expect spell(exactly(concat(["café ", [0xff]]))) == `caf\xc3\xa9 \xff`.bytes

  left_to_right_mark: [u8; 3] = [0xe2, 0x80, 0x8e]
  expect spell(exactly(concat(["é", left_to_right_mark]))) == `\xc3\xa9\xe2\x80\x8e`.bytes
}

test "any output is spelled as one line of text that reads back the same" (line: List<u8>) {
  text = spell(exactly(line))
  expect parse(text) == exactly(line) and matches(parse(text), line)
  expect text.utf8() is not none and not text.has('\n') and not text.has('\r')
}
