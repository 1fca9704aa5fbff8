fn likeness_of(expected: Str, printed: Str) -> Percent {
  likeness(sketch(pattern.parse(expected)), sketch(pattern.exactly(printed)))
}

test "rewordings are alike" {
  expect likeness_of("Total: 3", "TOTAL: 3") == 100
  expect likeness_of("count=12", "count=13") > 0
  expect likeness_of("Build succeeded", "The build has succeeded!") > 0
  expect likeness_of("Saved to *", "Saved as /tmp/x81hq/report.txt") > 0
}

test "unrelated lines are not" {
  expect likeness_of("Build succeeded", each("", "compiling parser.c", "3 warnings")) == 0
  expect likeness_of(each("", "*"), each("", "anything")) == 0
}

test "a closer rewording scores higher" {
  expect likeness_of("worker 1 done", "worker 1 is done")
    > likeness_of("worker 1 done", "worker 2 is done")
}
