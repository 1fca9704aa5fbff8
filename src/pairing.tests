import ./samples { expected_of, output_of }

// Returns how the first run is paired.
fn paired(expected: Str, runs: [Str]) -> Pairing {
  pair_runs(expected_of(expected), runs.map(run => output_of(run)))[0]
}

test "a failing line goes with the line that it resembles" {
  expect paired("Total: 3", ["hello;Total is 3"]).steps == [:inserted(0), :pair(0, 1)]
  expect paired("...;Total: 3;...", ["a;Total is 3;b"]) == Pairing {
    steps: [:gap(0), :pair(1, 1), :gap(2)],
    unplaced: none,
    reserved: Set.of([Size(1)]),
  }
}

test "a wildcard goes with the line that varies" {
  expect paired("*", ["hello;12", "hello;15"]).steps == [:inserted(0), :pair(0, 1)]
  expect paired("*;x;...", ["a;12;x;y", "a;15;x"]).steps
    == [:inserted(0), :pair(0, 1), :pair(1, 2), :gap(2)]
}

test "a line between gaps that resembles nothing is lost" {
  expect paired("...;PASS;...", ["a;FAIL;b"])
    == Pairing { steps: [:gap(0), :dropped(1), :gap(2)], unplaced: 1 }
  expect paired("...;result;PASS;...", ["a;result;FAIL;b"]).unplaced is none
}
