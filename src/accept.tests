import ./samples { SampleExpected, SamplePrinted }

fn accept_runs(contents: Str, runs: [Str]) -> Accepted {
  accept(contents, runs.map(run => recording.parse(run)))
}

test "each test is judged by itself" {
  accepted = accept_runs("$ a\n| 0\n$ b\n| 0\n$ a\n| 0\n$ c\n| 0\n", [
    "$ a\n> 1\n$ b\n> 2\n$ a\n> 3\n$ c\n> 4\n",
    "$ b\n> 5\n$ a\n> 1\n$ a\n> 3\n$ unknown\n",
  ])
  expect accepted.contents == "$ a\n| 1\n$ b\n| 0\n$ a\n| 3\n$ c\n| 0\n".bytes
  expect accepted.verdicts[1].1 is :decided(:refused(:disagree(_)))
  expect accepted.verdicts[3].1 == :not_recorded(1)
}

test "the last check rejects contents that differ from what was decided" {
  before = "# note\n$ a\n| old\n$ b"
  accepted = accept_runs(before, ["$ a\n> new\n$ b\n> x\n"])
  expect accepted.contents == "# note\n$ a\n| new\n$ b\n| x\n".bytes
  (from, to) =
    each(("note", "NOTE"), ("new", "old"), ("$ b", "$ c"), ("| x", "x"), ("x\n", "x\n\n"))
  expect not reads_back(before, Accepted {
    ..accepted,
    contents: accepted.contents.replace(from, to),
  })
}

data SampleTest {
  lines: List<SampleExpected?>,  // None is a comment.
  printed: List<SamplePrinted>,
  only_in_second_run: SamplePrinted?,
}

fn SampleTest.source(self, ending: Str) -> Text {
  lines =
    @lines.map(line => if line is some(each) { "| {each.text}{ending}" } else { "# *{ending}" })
  "$ run{ending}{lines.join("")}"
}

fn recorded(printed: [SamplePrinted]) -> Text {
  "$ run\n{printed.map(line => "> {line.text}\n").join("")}"
}

fn other_lines(source: Str) -> List<Text> {
  source.split('\n').filter_map(line => if line.starts_with("|") { none } else { "{line}" })
}

test "only the expectations of updated tests change, and then they pass" (
  tests: [SampleTest; 3],
  is_windows: Bool,
) {
  before = tests.map(each => each.source(if is_windows { "\r\n" } else { "\n" }))
  first = tests.map(each => recorded(each.printed)).join("")
  second = tests
    .map(each => {
      recorded(each.printed)
        + (if each.only_in_second_run is some(line) { "> {line.text}\n" } else { "" })
    })
    .join("")

  accepted = accept_runs(before.join(""), [first, second])
  contents = accepted.contents.utf8_lossy()
  expect other_lines(contents) == other_lines(before.join(""))

  after = contents.split_text("$ run").list()[1..].map(rest => "$ run{rest}")
  again = accept_runs(contents, [first, second])
  expect again.contents == accepted.contents
  for at, (_, verdict) in accepted.verdicts {
    if verdict is :decided(:updated(_)) {
      expect again.verdicts[at].1 == :decided(:passes)
    } else {
      expect after[at] == before[at]
    }
  }
}
