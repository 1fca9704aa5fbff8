import ./samples { expected_of }

test "commands and their expected lines are read, around comments" {
  expect parse("# top\n$ a\n| x *\n\n  # why\n|\n| ...\n$ b") == [
    Test { command: "a".bytes, at: 1, expected: expected_of("x *;;..."), expected_at: [2, 5, 6] },
    Test { command: "b".bytes, at: 7 },
  ]
}

test "a file from Windows reads the same" {
  expect parse(concat([byte_order_mark, "$ a\r\n| x\r\n\r\n|\r\n"])) == parse("$ a\n| x\n\n|\n")
}

test "a mistake is reported with its line" {
  expect parse("# top\n| x\n") fails syntax.Error { line_number: 2, .. }
  expect parse("$ a\n{each("x", "|x", "$b", " | x", "| 1**", `| \q`)}\n") fails syntax.Error {
    line_number: 2,
    ..,
  }
}
