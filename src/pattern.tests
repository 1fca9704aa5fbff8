fn accepts(text: Str, line: [u8]) -> Bool { matches(parse(text), line) }

test "plain text matches only itself" {
  expect accepts("a b", "a b") and accepts("", "")
  expect not accepts("a b", each("", "a", "a c", "a  b", "a b ", "a\tb", "a bb"))
}

test "a star matches exactly one word" {
  expect accepts("took * ms", each("took 12 ms", "took 0.5e/é ms", "took * ms"))
  expect not accepts("took * ms", each("took  ms", "took ms", "took 1 2 ms", "took 1\t2 ms"))
  expect accepts("*\t*", "a\tb")
  expect not accepts("*", each("", " ", "a ", " a"))
}

test "escapes stand for single bytes" {
  expect accepts(`\* \\ \... \x1B\xff`, concat([`* \ ... `, [0x1b, 0xff]]))
  expect not accepts(`\*`, "word")
}

test "mistakes are refused" {
  expect parse(each(`C:\dir`, `a\`, `\x1`, `\xg0`)) fails :bad_escape
  expect parse(each("*ms", "id=*", "**")) fails :star_in_word
}

test "what could be mistaken for a wildcard or an escape is escaped" {
  expect spell(exactly(`* 2*3 C:\x41`)) == `\* 2\*3 C:\\x41`.bytes
  expect spell(exactly("...")) == `\...`.bytes
  expect spell(exactly("wait... ....")) == "wait... ....".bytes
}

test "what can't be seen is escaped, and other text is left readable" {
  expect spell(exactly("a  ")) == `a \x20`.bytes
  expect spell(exactly("a\tb\r")) == concat(["a\tb", `\x0d`])
  expect spell(exactly("naïve ✓")) == "naïve ✓".bytes
  expect spell(exactly([0x1b, 0xff])) == `\x1b\xff`.bytes
  expect spell(exactly([0xe2, 0x80, 0xae])) == `\xe2\x80\xae`.bytes  // This reverses the text.
}

test "any output is spelled as one line of text that reads back the same" (line: List<u8>) {
  text = spell(exactly(line))
  expect parse(text) == exactly(line) and matches(parse(text), line)
  expect text.utf8() is not none and not text.has('\n') and not text.has('\r')
}
