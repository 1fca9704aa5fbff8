import ./samples { output_of }

test "output is read exactly as it was printed" {
  recording = parse("$ a\r\n> * \\x41\n>\n> \n> $ b\n>  c\r\n$ quiet\n")
  expect recording.output("a", 0, 1) == output_of("* \\x41;;;$ b; c\r")
  expect recording.output("quiet", 0, 1) == output_of("")
  expect recording.output("b", 0, 1) is none
}

test "a repeated command is paired in order, and only if the counts agree" {
  recording = parse("$ a\n> 1\n$ b\n$ a\n> 2\n")
  expect recording.output("a", 0, 2) == output_of("1")
  expect recording.output("a", 1, 2) == output_of("2")
  expect recording.output("a", 0, each(1, 3)) is none
}

test "a damaged recording, or a test file in its place, is refused" {
  expect parse("> x\n") fails syntax.Error { line_number: 1, .. }
  expect parse(each("$ a\n> cut sh", "$ a\nx\n", "$ a\n| x\n", "$ a\n\n")) fails syntax.Error {
    line_number: 2,
    ..,
  }
}
