import ./samples { output_of }

// Updates the file's first test.
fn rewritten(contents: Str, output: Str) -> Text {
  first = test_file.parse(contents)[0]
  :updated(entries) = update.decide(first.expected, [output_of(output)]) else panic("no update")
  var edits = Edits()
  edits.replace_expectation(first, entries)
  edits.apply(contents).utf8_lossy()
}

test "comments, other tests and the spelling of lines that match are kept" {
  expect rewritten("#  top \n$ a \n| \\x41\n# why\n| old\n| \n\n$ b\n| \\x42", "A;new;")
    == "#  top \n$ a \n| \\x41\n# why\n| new\n| \n\n$ b\n| \\x42"
}

test "a line that moves is spelled as a new one" {
  expect rewritten("$ a\n| \\x41 *\n| x\n| y\n", "x;y;A 1") == "$ a\n| x\n| y\n| A *\n"
}

test "added lines come before the next test's comments" {
  expect rewritten("$ a\n\n# next\n$ b\n", "x;") == "$ a\n| x\n|\n\n# next\n$ b\n"
  expect rewritten("$ a\n| x\n# next\n$ b\n", "w;x;y") == "$ a\n| w\n| x\n| y\n# next\n$ b\n"
}

test "a removed line leaves its comment" {
  expect rewritten("$ a\n# why\n| x\n| y\n", "y") == "$ a\n# why\n| y\n"
}

test "new lines end as the file's first line does" {
  expect rewritten("$ a\r\n| old\r\n", "new;more") == "$ a\r\n| new\r\n| more\r\n"
}

test "a last line gets an ending when a line is added after it" {
  expect rewritten("$ a", "x") == "$ a\n| x\n"
  expect rewritten("#\r\n$ a{each("", "\r")}", "x") == "#\r\n$ a\r\n| x\r\n"
}
