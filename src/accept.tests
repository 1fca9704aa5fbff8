import ./samples { SampleExpected, SamplePrinted }

fn accept_runs(contents: Str, runs: [Str]) -> Accepted {
  accept(contents, runs.map(run => recording.parse(run)), [])
}

test "each test is judged by itself" {
  accepted = accept_runs("$ a\n| 0\n$ b\n| 0\n$ a\n| 0\n$ c\n| 0\n", [
    "$ a\n> 1\n$ b\n> 2\n$ a\n> 3\n$ c\n> 4\n",
    "$ b\n> 5\n$ a\n> 1\n$ a\n> 3\n$ unknown\n",
  ])
  expect accepted.contents == "$ a\n| 1\n$ b\n| 0\n$ a\n| 3\n$ c\n| 0\n".bytes
  expect accepted.verdicts[1].1 is :decided(:refused(:disagree(_)))
  expect accepted.verdicts[3].1 == :not_recorded(1)
}

test "the last check rejects contents that differ from what was decided" {
  before = "# note\n$ a\n| old\n$ b"
  accepted = accept_runs(before, ["$ a\n> new\n$ b\n> x\n"])
  expect accepted.contents == "# note\n$ a\n| new\n$ b\n| x\n".bytes
  (from, to) = each(
    ("note", "NOTE"),
    ("new", "old"),
    ("$ b", "$ c"),
    ("| x", "x"),
    ("x\n", "x\n\n"),
    ("x\n", "x\n$ c\n"),
  )
  expect not reads_back(before, Accepted {
    ..accepted,
    contents: accepted.contents.replace(from, to),
  })
}

test "the last check rejects a change to the bytes of any line that wasn't replaced" {
  before = "$ passes\n| a\n$ varies\n| b\n$ fails\n| c\n| old\n$ unrecorded\n|\n| d"
  run = "$ passes\n> a\n$ fails\n> c\n> new\n$ varies\n"
  accepted = accept_runs(before, ["{run}> 1\n", "{run}> 2\n"])
  expect accepted.contents == before.replace("old", "new").bytes

  // Each of these reads back as the same expectation.
  (from, to) = each(
    ("| a", `| \x61`),
    ("| b", `| \x62`),
    ("| c", `| \x63`),
    ("| d", `| \x64`),
    ("| a\n", "| a\r\n"),
    ("|\n", "| \n"),
    ("| d", "| d\n"),
  )
  contents = accepted.contents.replace(from, to)
  expect test_file.parse(contents) == test_file.parse(accepted.contents)
  expect not reads_back(before, Accepted { ..accepted, contents })
}

data SampleTest {
  lines: List<SampleExpected?>,  // None is a comment.
  printed: List<SamplePrinted>,
  only_in_second_run: SamplePrinted?,
}

fn SampleTest.source(self, ending: Str) -> Text {
  lines =
    @lines.map(line => if line is some(each) { "| {each.text}{ending}" } else { "# *{ending}" })
  "$ run{ending}{lines.join("")}"
}

fn recorded(printed: [SamplePrinted]) -> Text {
  "$ run\n{printed.map(line => "> {line.text}\n").join("")}"
}

fn other_lines(source: Str) -> List<Text> {
  source.split('\n').filter_map(line => if line.starts_with("|") { none } else { "{line}" })
}

test "only the expectations of updated tests change, and then they pass" (
  tests: [SampleTest; 3],
  is_windows: Bool,
) {
  before = tests.map(each => each.source(if is_windows { "\r\n" } else { "\n" }))
  first = tests.map(each => recorded(each.printed)).join("")
  second = tests
    .map(each => {
      recorded(each.printed)
        + (if each.only_in_second_run is some(line) { "> {line.text}\n" } else { "" })
    })
    .join("")

  accepted = accept_runs(before.join(""), [first, second])
  contents = accepted.contents.utf8_lossy()
  expect other_lines(contents) == other_lines(before.join(""))

  after = contents.split_text("$ run").list()[1..].map(rest => "$ run{rest}")
  again = accept_runs(contents, [first, second])
  expect again.contents == accepted.contents
  for at, (_, verdict) in accepted.verdicts {
    if verdict is :decided(:updated(_)) {
      expect again.verdicts[at].1 == :decided(:passes)
    } else {
      expect after[at] == before[at]
    }
  }
}

const sample_texts: [Str] = ["ok", "took", "done", "*", "1", "..."]

fn lines_without(text: Str, contents: Str) -> List<Text> {
  contents.lines().filter_map(line => if line.contains(text) { none } else { "{line}" })
}

// Each line with the text can stand for at most one without it, as its old or its new form.
test "--only can only hold back an update, and does if other lines would come or go" (
  sample: SampleTest,
  text_at: Size,
) {
  text = sample_texts[text_at % sample_texts.size]
  before = sample.source("\n")
  extra = if sample.only_in_second_run is some(line) { "> {line.text}\n" } else { "" }
  runs =
    [recorded(sample.printed), recorded(sample.printed) + extra].map(run => recording.parse(run))
  usual = accept(before, runs, [])
  limited = accept(before, runs, [text.bytes])
  if limited.verdicts[0].1 is :held_back {
    expect usual.verdicts[0].1 is :decided(:updated(_)) and limited.contents == before.bytes
    return
  }

  expect limited == usual
  after = limited.contents.utf8_lossy()
  for (one, other) in [(before[..], after[..]), (after[..], before[..])] {
    var unmatched = lines_without(text, one)
    for line in lines_without(text, other) {
      if unmatched.find(line) is some(at) { _ = unmatched.remove(at) }
    }

    expect unmatched.size <= other.lines().count(line => line.contains(text))
  }
}

// This is enough for the samples, and shares nothing with the code.
fn plainly_matches(expected: SampleExpected, printed: SamplePrinted) -> Bool {
  match expected {
    :gap => false
    :word => printed is :ok | :star | :dots
    :took_any | :inner => printed is :took_1 | :took_2
    :star => printed is :star
    :ok | :took_1 | :empty => expected.text == printed.text
  }
}

fn most_matches_in_order(lines: [SampleExpected], printed: [SamplePrinted]) -> Int {
  var most = List.filled(lines.size + 1, List.filled(printed.size + 1, 0))
  for i, line in lines {
    for j, output in printed {
      with_pair = most[i][j] + (if plainly_matches(line, output) { 1 } else { 0 })
      most[i + 1][j + 1] = max(with_pair, max(most[i][j + 1], most[i + 1][j]))
    }
  }

  most[lines.size][printed.size]
}

// The old lines have a spelling and an ending that the tool wouldn't write in this file.
test "every gap, and as many lines as can still match, are kept with their bytes" (
  lines: List<SampleExpected>,
  printed: List<SamplePrinted>,
) {
  old_lines: List<Text> = lines.map(line => "| {line.text.replace("o", `\x6F`)}\r")
  source = "$ run\n{old_lines.map(line => "{line}\n").join("")}"
  accepted = accept_runs(source, [recorded(printed), recorded(printed)])
  if accepted.verdicts[0].1 is :decided(:refused(_)) {
    expect lines.has(:gap) and accepted.contents == source.bytes
    return
  }

  contents = accepted.contents.utf8_lossy()
  kept = contents.split('\n').filter(line => line.ends_with("\r"))
  expect kept.count(line => line == "| ...\r") == lines.count(line => line is :gap)
  expect kept.count(line => line != "| ...\r") == most_matches_in_order(lines, printed)

  var found = 0
  for line in old_lines {
    if found < kept.size and kept[found] == line { found += 1 }
  }

  expect found == kept.size
}

// Random bytes would seldom spell what needs care.
const awkward: [Str] = ["*", "...", `\`, `\x41`, " ", "\t", "\r", "| ", "$ ", "#"]
type Fragment = byte(u8) | awkward(Size)

fn line_of(fragments: [Fragment]) -> List<u8> {
  fragments.flat_map(fragment => match fragment {
    :byte(byte) => List.filled(if byte == '\n' { 0 } else { 1 }, byte)
    :awkward(at) => copy awkward[at % awkward.size].bytes
  })
}

fn printing(line: [u8]) -> Recording { recording.parse(concat(["$ run\n> ", line, "\n"])) }

test "once any line is accepted, the file passes on that line and no other" (
  printed: List<Fragment>,
  other: List<Fragment>,
  ending: test_file.Ending,
) {
  line = line_of(printed)
  contents = accept("$ run{ending.text}", [printing(line)], []).contents
  for later in [line, line_of(other), line.replace("*", "x"), copy line.trim_end()] {
    verdict = accept(contents, [printing(later)], []).verdicts[0].1
    expect (verdict == :decided(:passes)) == (later == line)
  }
}
