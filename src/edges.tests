import ./samples { expected_of, output_of }

test "a line moves back to its replacement, and the gap takes the rest" {
  output = output_of("hello;FAIL sort;PASS eval;PASS export")
  steps: List<Step> = [:inserted(0), :inserted(1), :inserted(2), :pair(0, 3), :gap(1)]
  expect trim(expected_of("PASS sort;..."), output, steps) == [:inserted(0), :pair(0, 1), :gap(1)]
}

test "the gap doesn't take the replacement for another failing line" {
  output = output_of("FAIL merge;FAIL sort;PASS eval;PASS merged")
  steps: List<Step> = [:dropped(0), :inserted(0), :inserted(1), :inserted(2), :pair(1, 3), :gap(2)]
  expect trim(expected_of("PASS sort;PASS merge;..."), output, steps)
    == [:dropped(0), :pair(1, 0), :inserted(1), :gap(2)]
}
