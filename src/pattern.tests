fn accepts(text: Str, line: [u8]) -> Bool { matches(parse(text), line) }

test "plain text matches only itself" {
  expect accepts("a b", "a b") and accepts("", "")
  expect not accepts("a b", each("", "a", "a c", "a  b", "a b ", "a\tb", "a bb"))
}

test "a star matches exactly one word" {
  expect accepts("took * ms", each("took 12 ms", "took 0.5e/é ms", "took * ms"))
  expect not accepts("took * ms", each("took  ms", "took ms", "took 1 2 ms", "took 1\t2 ms"))
  expect accepts("*\t*", "a\tb")
  expect not accepts("*", each("", " ", "a ", " a"))
}

test "escapes stand for single bytes" {
  expect accepts(`\* \\ \... \x1B\xff`, concat([`* \ ... `, [0x1b, 0xff]]))
  expect not accepts(`\*`, "word")
}

test "mistakes are refused" {
  expect parse(each(`C:\dir`, `a\`, `\x1`, `\xg0`)) fails :bad_escape
  expect parse(each("*ms", "id=*", "**")) fails :star_in_word
}
