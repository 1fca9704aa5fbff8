import ./samples { SampleExpected, SamplePrinted }

fn accepts(expected: Str, output: Str) -> Bool {
  matches(samples.expected_of(expected), samples.output_of(output))
}

test "without a gap, the lines match one for one" {
  expect accepts("", "") and accepts("a;*", "a;b")
  expect not accepts("a;*", each("", "a", "b;a", "a;b;c"))
}

test "a gap takes any number of lines" {
  expect accepts("...", each("", "a", "a;b"))
  expect accepts("a;...;b;c", each("a;b;c", "a;b;b;c", "a;b;c;x;b;c"))
  expect not accepts("a;...;b;c", each("a;c", "a;b;c;x", "x;a;b;c"))
  expect not accepts("a;...;a", "a")
}

test "escaped dots are not a gap" {
  expect accepts(`\...`, "...") and not accepts(`\...`, each("", "a"))
}

// Marks each length of output that the expected lines so far can match.
fn model_matches(expected: [Expected], output: [List<u8>]) -> Bool {
  var reached = List.filled_by(output.size + 1, size => size == 0)
  for item in expected {
    reached = List.filled_by(output.size + 1, size => match item {
      :gap => reached[..size + 1].has(true)
      :line(pieces) => size > 0 and reached[size - 1] and pattern.matches(pieces, output[size - 1])
    })
  }

  reached[output.size]
}

test "matching agrees with a plain model" (
  lines: List<SampleExpected>,
  printed: List<SamplePrinted>,
) {
  expected = samples.expected_from(lines)
  output = samples.output_from(printed)
  expect matches(expected, output) == model_matches(expected, output)
}
