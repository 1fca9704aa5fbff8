import ./likeness
import ./samples { SampleExpected, SamplePrinted, expected_of, output_of }

fn outcome_of(expected: Str, runs: [Str]) -> Outcome {
  decide(expected_of(expected), runs.map(run => output_of(run)))
}

// Returns the new expectation, or a word for why there is none.
fn after(expected: Str, runs: [Str]) -> Text {
  match outcome_of(expected, runs) {
    :passes => "(passes)"
    :updated(entries) => entries.map(entry => entry.expected.spell().utf8_lossy()).join(";")
    :refused(:disagree(_)) => "(disagree)"
    :refused(:lost(_)) => "(lost)"
    :refused(:unclear(_)) => "(unclear)"
    :refused(:left_unchecked(_)) => "(left unchecked)"
    :refused(:only_gaps) => "(only gaps)"
  }
}

test "runs may differ inside the wildcards" {
  expect after("took *;...", ["took 1", "took 2;more"]) == "(passes)"
  expect after("a;took *;...;z", ["b;took 1;z", "b;took 2;x;y;z"]) == "b;took *;...;z"
}

test "lines are replaced, added and removed" {
  expect after("a;b;c", ["a;x;c"]) == "a;x;c"
  expect after("a;* b;c", ["new;a;1 b", "new;a;2 b"]) == "new;a;* b"
  expect after("", ["a;b"]) == "a;b"
  expect after("a;b", [""]) == ""
}

test "a reworded line keeps its wildcard" {
  expect after("took * ms", ["hi;done in 1 ms", "hi;done in 2 ms"]) == "hi;done in * ms"
  expect after("...;took * ms;...", ["a;done in 1 ms", "done in 2 ms;b"]) == "...;done in * ms;..."
  expect after("took * ms", ["done in 1 ms", "done at 2 ms"]) == "(disagree)"
}

test "a line that has moved keeps its wildcard" {
  expect after("took * ms;a;b", ["a;b;took 1 ms", "a;b;took 2 ms"]) == "a;b;took * ms"
  expect after("took *ms;a;b", ["a;b;took 1ms", "a;b;took 2ms"]) == "a;b;took *ms"
  expect after("took * ms;a;b;c", ["x;a;b;took 1 ms"]) == "x;a;b;took * ms"
  expect after("took * ms;a;b", ["a;b;took 1 ms;took 2 ms"]) == "a;b;took * ms;took 2 ms"
}

test "a line doesn't move if it has no words of its own" {
  expect after("*;a;b", ["a;b;1", "a;b;2"]) == "(disagree)"
}

test "a line moves even if it may have been reworded in place" {
  runs = ["took 1 s;a;b;took 2 ms", "took 3 s;a;b;took 4 ms"]
  expect after("took * ms;a;b;spent * ms", runs) == "(disagree)"
  expect after("took * ms;a;b;spent * ms", runs[..1]) == "took 1 s;a;b;took * ms"
}

test "of two equal lines, one can move while the other is reworded" {
  runs = ["took 1 s;a;b;c;took 2 ms", "took 3 s;a;b;c;took 4 ms"]
  expect after("took * ms;a;took * ms;b;c", runs) == "took * s;a;b;c;took * ms"
}

test "a line that moves doesn't take the place of another that has moved" {
  expect after("n: *;n: 0;a;b;c", ["a;b;c;n: 0;n: 12"]) == "a;b;c;n: 0;n: *"
  expect after("* took *;sort took *;a;b;c", ["sort tool 1;x;a;b;c;sort took 2;merge took 3"])
    == "sort tool 1;x;a;b;c;sort took *;* took *"
  expect after("n: 0;n: *;a;b;c", ["a;b;c;n: 0", "a;b;c;n: 1"]) == "a;b;c;n: *"
}

test "a plain line that has moved doesn't get the wildcard of the line whose place it takes" {
  expected = "passed: *;skipped: 2;failed: 0"
  printed = each("failed: 0;skipped: 2", "failed: 0;skipped: 2;passed: 12 tests")
  expect after(expected, [printed]) == printed
}

test "a line that has moved into a gap doesn't leave its wildcard to another" {
  runs = ["failed: 0;a;b;passed: 1;x y", "failed: 0;a;b;passed: 2;x y"]
  expect after("passed: *;a;b;...", runs) == "(left unchecked)"
  expect after("passed: *;a;b;...;* *", runs) == "failed: 0;a;b;...;* *"
}

test "nor does one that has moved to where a broader line matches it" {
  expect after("passed: *;a;*: *", ["failed: 0;a;passed: 1"]) == "failed: 0;a;*: *"
  expect after("passed: *;a;*: *", ["failed: 0;a;passed: 1", "failed: 1;a;passed: 1"])
    == "(disagree)"

  // An equal or a narrower line only matches its own output.
  other = each("* took *", "sort took *")
  runs = ["x took 1 s;a;sort took 2;p q r", "y took 3 s;a;sort took 4;p q r"]
  expect after("* took *;a;{other};* * *", runs) == "* took * s;a;{other};* * *"
}

// README.md gives this limit.
test "a line that still matches where it stands hasn't moved" {
  expect after("n: *;n: 0", ["n: 0;n: 12"]) == "n: *;n: 12"
}

test "new lines are escaped" { expect after("a", [`*;...;\`]) == `\*;\...;\\` }

test "a gap doesn't swallow the replacement for a failing line" {
  expect after("...;ok", ["x;fine", "y;z;fine"]) == "...;fine"
  expect after("...;3 passed;...", ["x;3 tests passed;y", "3 tests passed"])
    == "...;3 tests passed;..."
}

test "a line that's gone isn't removed if one of a gap's lines varies in its place" {
  runs = ["start;compiling a.c;compiling b.c;end", "start;compiling c.c;end", "start;end"]
  expect after("start;reading config;...;end", runs) == "(disagree)"
  expect after("start;reading config;...;end", runs[2..]) == "start;...;end"

  expect after("start;...;one;took * ms;end", runs) == "(disagree)"
  longer = "start;compiling d.c;compiling e.c;compiling f.c;end"
  expect after("start;...;one;took * ms;end", [runs[0], runs[1], longer]) == "(disagree)"
  expect after("...;ok", ["compiling a.c;compiling b.c;12", "compiling c.c;13"]) == "(disagree)"
}

test "the rules for a line between gaps, or one that every run prints elsewhere, come first" {
  expect after("hdr;...;OK;...", ["hdr;test a;test b", "hdr;test c"]) == "(lost)"

  runs = ["OK;a;b;test a;test b", "OK;a;b;test c;test d"]
  expect after("a;b;...;OK", runs) == "OK;a;b;..."
  expect after("...;a;b;...;OK", runs) == "(left unchecked)"

  // It isn't printed elsewhere if some run lacks it, or if that's another line's output.
  expect after("...;a;b;...;OK", [runs[0], runs[1].replace("OK", "x")]) == "(disagree)"
  expect after("OK;a;b;...;OK", runs) == "(disagree)"
}

// README.md gives this limit.
test "a steady line can take a failing line's place, and leave a varying one to the gap" {
  last = each("", "bye")
  expect after("...;OK", ["x;FAILED (1);{last}", "x;FAILED (2);{last}"]) == "...;{last}"
}

// README.md gives this limit.
test "beside a gap, a wildcard is carried to the output in its line's place" {
  expect after("...;took * ms", ["test a;test a failed", "test a;test b failed"])
    == "...;test * failed"
}

test "runs that differ outside the wildcards are refused" {
  expect after("a", ["b", "c"]) == "(disagree)"
  expect after("a", ["b", "b", "b;c"]) == "(disagree)"
  expect after("a;*", ["1;a;x", "2;a;x"]) == "(disagree)"
  expect outcome_of("a;b", ["x;b", "x;b", "x"]) == :refused(:disagree(Disagreement {
    other_run: 2,
    first_needs: expected_of("b")[0],
    other_needs: none,
  }))
}

test "a wildcard whose value has gone doesn't hide a fixed word that has begun to vary" {
  expect after("0 failed in * ms", ["1 failed", "2 failed"]) == "(disagree)"
  expect after("0 bad 0 slow in * ms", ["0 bad 0 slow", "1 bad 0 slow"]) == "(disagree)"
  expect after("in * ms 0 bad 0 slow", ["1 bad 0 slow", "2 bad 0 slow"]) == "(disagree)"
  expect after("in * ms 0 job 7", ["134 Job 7:", "139 Job 7:"]) == "(disagree)"
  expect after("sort in * ms PASS", ["sort FAIL", "sort ERROR"]) == "(disagree)"
  expect after("took * ms", ["error: ENOENT", "error: EACCES"]) == "(disagree)"
}

test "a wildcard whose line has gone doesn't hide a fixed line that has begun to vary" {
  expect after(each("took * ms;0", "0;took * ms"), ["134", "139"]) == "(disagree)"
  expect after("took * ms;PASS", ["FAIL", "ERROR"]) == "(disagree)"
}

fn word_named(expected: Str, runs: [Str]) -> Text? {
  :refused(:disagree(found)) = outcome_of(expected, runs) else panic("the runs agree")
  found.lost_star_in.map(word => pattern.spell(word).utf8_lossy())
}

test "a disagreement names the first word that lost an inner star, in the line that it quotes" {
  expect word_named("a=* *ms *kB", ["a=1 2us 3MB", "a=4 5us 6MB"]) == "*ms"
  expect word_named("a=*,b=*", ["a=1,c", "a=2,d"]) == "a=*,b=*"
  expect word_named("x;took *ms", ["y;took 1us", "y;took 2us", "y;took 3ms"]) == "*ms"

  // The star was lost from another line or another run's, or it was a lone one.
  expect word_named("n 1;took *ms", ["n 2;took 1us", "n 3;took 2us"]) is none
  expect word_named("took *ms;n 1", ["took 1us;n 2", "took 1us;n 3"]) is none
  expect word_named("took *ms", ["took 1ms", "took 2us"]) is none
  expect word_named("took *ms", ["", "took 2us"]) is none
  expect word_named("0 failed in * ms", ["1 failed", "2 failed"]) is none
}

test "a gap doesn't hide a line that varies" {
  expect after("...;count=12", ["x;count=13", "x;count=14"]) == "(disagree)"
  expect after("...;count=12;...", ["x;count=13;y", "x;count=14;y"]) == "(disagree)"
  expect after("a;...", ["1;a", "2;a"]) == "(disagree)"
  expect after("...;PASS;...", ["x;PASS;y", "x;FAIL;y"]) == "(disagree)"
}

test "a check is never given up to a gap" {
  expect after("a;...;PASS;...", ["a;x;FAIL;y"]) == "(lost)"
  expect after("a;...;PASS;...;b", ["a;b"]) == "(lost)"
  expect after(each("...;ok", "...;ok;..."), [""]) == "(only gaps)"
}

test "a check between gaps is only replaced from where it could stand" {
  expected = "...;start;...;PASS sort;...;end;..."
  expect after(expected, ["PASS eval;start;FAIL sort;end"]) == "...;start;...;FAIL sort;...;end;..."
  expect after(expected, ["FAIL sort;start;PASS eval;PASS export;end"]) == "(unclear)"
  expect after(expected, ["FAIL sort;start;end"]) == "(unclear)"
  expect after(expected, ["sort;start;PASS eval;FAIL sort;PASS export;end"]) == "(unclear)"
}

test "a check between gaps can stand anywhere that its neighbors allow" {
  expect after("...;PASS sort;...;done;...", ["PASS eval;PASS export;done;FAIL sort;done"])
    == "...;FAIL sort;...;done;..."
  expect after("...;PASS sort;...;done;...", ["PASS export;done;FAIL sort;done"]) == "(unclear)"
  expect after("hello;...;PASS sort;...", ["FAIL sort;PASS eval;PASS export"])
    == "...;FAIL sort;..."
  expect after("sort: start;...;sort: PASS;...", ["sort: started;eval: PASS;merge: PASS"])
    == "(unclear)"
}

test "a replacement between gaps has to stand out in every run" {
  run = "PASS eval;FAIL sort;PASS export"
  expect after("...;PASS sort;...", [run, "{run};retrying sort"]) == "(unclear)"
  expect after("...;PASS sort;...", ["{run};retrying sort", run]) == "(unclear)"
  expect after("...;PASS sort;...", [run, each("PASS eval;PASS export", "PASS sort", "FAIL sort!")])
    == "(disagree)"
}

test "each check between its own gaps needs its own replacement" {
  expected = "...;PASS sort;...;PASS merge;..."
  expect after(expected, ["PASS eval;FAIL sort;PASS export;FAIL merge"])
    == "...;FAIL sort;...;FAIL merge;..."
  expect outcome_of(expected, ["PASS eval;FAIL sort;PASS export"]) == :refused(:unclear(3))
  expect after(expected, ["PASS eval;FAIL merge;FAIL sort;PASS export"]) == "(unclear)"
  expect after(expected, ["PASS eval;FAIL merge sort;PASS export"]) == "(unclear)"
}

test "of the lines that fail together between gaps, one is placed and the rest go by position" {
  expected = "...;PASS sort;PASS merge;..."
  expect after(expected, ["PASS eval;FAIL sort;oops;PASS export"]) == "...;FAIL sort;oops;..."
  expect after(expected, ["PASS eval;PASS export;oops;FAIL merge;x"]) == "...;oops;FAIL merge;..."
  expect after(expected, ["PASS eval;PASS export;FAIL sort"]) == "...;FAIL sort;..."
  expect after("...;sort ok;merge ok;...", ["a;b;merge ok!;c"]) == "...;b;merge ok!;..."
  expect outcome_of("...;hello;PASS sort;...", ["PASS eval;PASS export"]) == :refused(:lost(1))
}

test "lines that fail together all get their replacements, or the test is left alone" {
  expected = "...;PASS sort;PASS merge;..."
  between = "PASS eval;".repeat(50)
  expect after(expected, ["a;FAIL sort;{between}FAIL merge;b"])
    == "...;FAIL sort;{between}FAIL merge;..."
  expect outcome_of(expected, ["PASS eval;FAIL merge;FAIL sort;PASS export"])
    == :refused(:unclear(1))
}

test "a line that has moved doesn't take the replacement for a check between gaps" {
  expected = "PASS *;a;b;...;PASS sort;..."
  expect after(expected, ["a;b;PASS eval 1;PASS Sort;PASS export 2"]) == "a;b;...;PASS Sort;..."
  expect outcome_of(expected, ["a;b;PASS eval;PASS Sort;PASS export"])
    == :refused(:left_unchecked(0))
}

test "a line that's beside a match or a single gap needs no term of its own" {
  expect after("...;tests;PASS sort;...", ["tests;PASS eval;PASS export"])
    == "...;tests;PASS eval;PASS export;..."
  expect after("...;PASS sort", ["PASS eval;PASS export"]) == "...;PASS export"
}

fn wildcard_count(lines: [Expected]) -> Int {
  lines.sum(line => if line is :line(pieces) { pieces.count(each => each is :star) } else { 0 })
}

// The runs are one output with a few lines changed, so that they often agree.
test "the rules hold for any expectation and runs" (
  lines: List<SampleExpected>,
  printed: List<SamplePrinted>,
  changes: [(u8, SamplePrinted)?; 2],
) {
  expected = samples.expected_from(lines)
  var runs = List.filled(3, samples.output_from(printed))
  for run, change in changes {
    if change is some((at, line)) and not printed.is_empty() {
      runs[run][at % printed.size] = line.text.bytes
    }
  }

  passing = runs.count(run => expectation.matches(expected, run))
  match decide(expected, runs) {
    :passes => expect passing == runs.size
    :updated(entries) => {
      updated = lines_of(entries)
      expect passing == 0 and decide(updated, runs) == :passes
      expect updated.count(line => line is :gap) == expected.count(line => line is :gap)
      expect wildcard_count(updated) <= wildcard_count(expected)
      expect entries.filter_map(entry => entry.place).is_sorted()
      expect decide(expected, runs.reversed()) is :updated(others) and lines_of(others) == updated
    }
    :refused(:disagree(_)) => expect runs.any(run => run != runs[0])
    :refused(:lost(at) | :unclear(at)) =>
      expect passing == 0 and expected[..at].has(:gap) and expected[at + 1..].has(:gap)
    :refused(:left_unchecked(at)) => {
      expect passing == 0 and expected.has(:gap)
      expect runs.all(run => run.any(line => expected[at].matches_line(line)))
    }
    :refused(:only_gaps) => {
      expect passing == 0 and expected.has(:gap)
      expect printed.is_empty() or runs.any(run => run != runs[0])
    }
  }
}

// The lines of a listing are much alike, and differ in a verdict or a name.
table ListingVerdict | text: Str {
  pass               | "PASS"
  failure            | "FAIL"
  timed              | "ok in 3 ms:"
}

table ListingName | text: Str {
  sort            | "sort"
  shouted         | "Sort!"
  longer          | "sort_2"
  accented        | "sorté"
  merge           | "merge"
  export          | "export"
}

// What comes before a listing. A line with a wildcard that isn't printed there may move.
table ListingHeading | expected: Str          | printed: Str {
  absent             | ""                     | ""
  plain              | "--;"                  | ""
  displaced          | "PASS *;FAIL *;==;==;" | "==;==;"
}

data ListingLine { verdict: ListingVerdict, name: ListingName }
type Listing = List<ListingLine> where it.size <= 5

fn ListingLine.text(self) -> Text { "{@verdict.text} {@name.text}" }

// This is written from the rule's words, and shares nothing with the code.
fn plain_terms(line: Str) -> List<Text> {
  var spaced = ""
  for char in line.lower_ascii().chars {
    spaced.push_char(
      if char is 'a'..='z' | '0'..='9' | '_' or Int(char) > 127 { char } else { ' ' }
    )
  }

  spaced.words().map(word => "{word}")
}

fn has_own_term_of(check: Str, printed: [Text], at: Size) -> Bool {
  plain_terms(check).any(term => {
    plain_terms(printed[at]).has(term) and printed.count(line => plain_terms(line).has(term)) == 1
  })
}

// Each check has a gap on both sides. None is a line of the run that no check is like.
test "a check between gaps is never lost, or moved to a line that nothing singles out" (
  checks: [ListingLine?; 3],
  lines: List<ListingLine?>,
  heading: ListingHeading,
  has_total: Bool,
) {
  wanted = checks.filter_map(check => check.map(line => line.text()))
  total = if has_total { ";--" } else { "" }
  expected =
    expected_of("{heading.expected}...{wanted.map(check => ";{check};...").join("")}{total}")
  printed: List<Text> =
    lines.first_items(6).map(line => if line is some(each) { each.text() } else { "--" })
  :updated(entries) = decide(expected, [output_of(heading.printed + printed.join(";"))]) else return

  updated = lines_of(entries)
    .split_where(line => line is :gap)
    .map(block => block.map(line => line.spell().utf8_lossy()))
  for n, check in wanted {
    expect updated[n + 1].has(check)
      or (updated[n + 1] is [line]
        and printed.find(line) is some(at)
        and has_own_term_of(check, printed, at))
  }
}

// The lines before "start" and after "end" are out of the check's reach, but their terms count.
test "a failing check between gaps is replaced just when one line in its reach qualifies" (
  check: ListingLine,
  before: ListingLine?,
  inside: Listing,
  beyond: ListingLine?,
) {
  head: List<Text> = if before is some(line) { [line.text(), "start"] } else { ["start"] }
  tail: List<Text> = if beyond is some(line) { ["end", line.text()] } else { ["end"] }
  failing = check.text()
  printed = (head + inside.map(line => line.text()) + tail).filter(line => line != failing)
  reach = printed.find("start") else panic("it was added")
  reach_end = printed.find("end") else panic("it was added")
  qualifying = List.filled_by(printed.size, at => at).filter(at => {
    reach < at < reach_end
      and likeness.is_alike(pattern.parse(failing), printed[at])
      and has_own_term_of(failing, printed, at)
  })

  expected = "...;start;...;{failing};...;end;..."
  if qualifying is [at] {
    expect after(expected, [printed.join(";")]) == "...;start;...;{printed[at]};...;end;..."
  } else {
    expect outcome_of(expected, [printed.join(";")]) is :refused(_)
  }
}

test "a failing line beside a gap doesn't reach past the line that stands out to replace it" {
  runs = ["tests;FAIL sort;PASS eval;PASS export", "tests;FAIL sort;PASS export;PASS eval"]
  expect after("tests;PASS sort;...", runs[..each(1, 2)]) == "tests;FAIL sort;..."
  expect after("...;tests;PASS sort;...", runs) == "...;tests;FAIL sort;..."
  expect after("...;PASS sort", ["PASS export;PASS eval;FAIL sort"]) == "...;FAIL sort"
}

// These are the limits that README.md gives.
test "beside a gap, the output is written out as far as the line that an expected line takes" {
  expect after("tests;PASS sort;...", ["tests;PASS eval;FAIL sort;PASS sorter;x"])
    == "tests;PASS eval;FAIL sort;..."
  expect after("tests;PASS sort;...", ["tests;PASS eval;PASS sort;x"])
    == "tests;PASS eval;PASS sort;..."
  expect after("tests;PASS sort;...", ["tests;FAIL sort;PASS export;x"])
    == "tests;FAIL sort;PASS export;..."
  expect after("tests;PASS sort;...", ["tests;PASS export;PASS eval;FAIL sort"])
    == "tests;PASS export;..."
}

// README.md gives this limit.
test "a check can be swapped beside a match" {
  expect after("...;PASS sort;PASS merge;...", ["FAIL sort;PASS eval;PASS merge"])
    == "...;PASS eval;PASS merge;..."
}

test "a check isn't lost to a gap that it has moved into" {
  expect after("took * ms;a;b;...", ["a;b;took 1 ms", "a;b;took 2 ms"]) == "(left unchecked)"
  expect outcome_of("a;...;b;total 3;...", ["a;total 3;b"]) == :refused(:left_unchecked(3))
  expect outcome_of("gone;x;y;a;b;c;...", ["a;b;c;y;x"]) == :refused(:left_unchecked(1))
}

test "a moved line only counts if it has more than wildcards and blanks" {
  (line, printed) = each(("", ""), ("*", "x"), ("* *", "x y"), (" *\t*", " x\ty"), (`\x20`, " "))
  expect after("{line};a 1 2;b 1 2;...", ["a 1 2;b 1 2;{printed}"]) == "a 1 2;b 1 2;..."
  expect after(`\*;a;b;...`, ["a;b;*"]) == "(left unchecked)"
  expect after(`\...;a;b;...`, ["a;b;..."]) == "(left unchecked)"
}

test "a moved line is only left unchecked if that's so in every run" {
  var runs = List.filled(4, "a;b;took 1 ms")
  runs[each(0..4)] = "a;b;x"
  expect after("took * ms;a;b;...", runs.map(run => run[..])) == "a;b;..."

  expected = "took * ms;a;b;...;took 1 ms"
  expect after(expected, ["a;b;took 2 ms;took 1 ms", "a;b;took 3 ms;took 1 ms"])
    == "(left unchecked)"
  expect after(expected, ["a;b;took 2 ms;took 1 ms", "a;b;took 1 ms;took 1 ms"])
    == "a;b;...;took 1 ms"
}

test "a moved line is still checked by any line that matches it, wherever that stands" {
  expect after("0 failed;a;b;...;* failed", ["a;b;0 failed;1 failed"]) == "a;b;...;* failed"
  expect after("ok;a;b;...;*", ["a;b;ok;x"]) == "a;b;...;*"
}

test "any other reason to leave a test alone comes before a moved line" {
  expect after("ok;a;b;...;n=1", ["a;b;ok;n=2", "a;b;ok;n=3"]) == "(disagree)"
  expect after("ok;a;b;...;PASS;...", ["a;b;ok;x"]) == "(lost)"
  expect after("ok;a;b;...;PASS sort;...", ["a;b;ok;PASS eval;PASS export"]) == "(unclear)"
}

// What a gap covers. Most of these are more like a check than the check's own replacement is.
table CoveredLine | text: Str {
  eval            | "PASS eval"
  export          | "PASS export"
  sorted          | "PASS sorted"
  merged          | "PASS merged"
  failure         | "FAIL sorter"
  rule            | "--"
}

// Each run has its own lines in the gap. At least two pass, so that PASS singles none of them out.
test "a listing that a gap covers isn't written out when the checks beside it fail" (
  covered: [List<CoveredLine>; 2],
  has_heading: Bool,
  has_two_checks: Bool,
  is_gap_first: Bool,
) {
  heading = if has_heading { "tests;" } else { "" }
  checks = heading + (if has_two_checks { "PASS sort;PASS merge" } else { "PASS sort" })
  failures = checks.replace("PASS", "FAIL")
  var expected = expected_of("{checks};..."), wanted = expected_of("{failures};...")
  var runs = covered.map(lines => {
    output_of("{failures}{lines.map(line => ";{line.text}").join("")};PASS import;PASS upload")
  })

  if is_gap_first {
    expected.reverse()
    wanted.reverse()
    for edit run in runs { run.reverse() }
  }

  expect decide(expected, runs) is :updated(entries) and lines_of(entries) == wanted
}

test "no line is added where a gap could cover it" (
  lines: List<SampleExpected>,
  printed: List<SamplePrinted>,
) {
  outcome = decide(samples.expected_from(lines), [samples.output_from(printed)])
  :updated(entries) = outcome else return
  for at in 1..entries.size {
    if entries[at - 1].expected is :gap { expect entries[at].place is not none }
    if entries[at].expected is :gap { expect entries[at - 1].place is not none }
  }
}

// What one run and another print in a check's place. Most are like the lines that a gap covers.
table VaryingPlace | first: Str  | other: Str {
  name             | "PASS lex"  | "PASS parse"
  verdict          | "FAIL eval" | "FAIL export"
  covered          | "PASS eval" | "PASS export"
  unlike           | "12"        | "13"
}

// What else the test has, on the side of the check that's away from the gap.
table FarSide | expected: Str | printed: Str {
  nothing     | ""            | ""
  kept        | ";end"        | ";end"
  equal       | ";end;OK"     | ";end;OK"
  second_gap  | ";end;..."    | ";end;PASS link"
  reworded    | ";Total: 3"   | ";Total: 4"
  singled_out | ";PASS sort"  | ";FAIL sort"
}

// The line that moves goes from beside the check to the other end of the output.
test "a check beside a gap is never deleted while the output in its place varies" (
  covered: [List<CoveredLine>; 2],
  place: VaryingPlace,
  far: FarSide,
  is_moved_line_first: Bool?,
  is_gap_first: Bool,
) {
  checks = match is_moved_line_first {
    none => "OK"
    some(true) => "took * ms;OK"
    some(false) => "OK;took * ms"
  }

  var expected = expected_of("a;...;b;c;...;{checks}{far.expected}")
  var runs = List.filled_by(2, run => {
    listing = covered[run].map(line => "{line.text};").join("")
    in_place = if run == 0 { place.first } else { place.other }
    timing = if is_moved_line_first is none { "" } else { "took {run} ms;" }
    output_of("{timing}a;PASS import;b;c;{listing}{in_place}{far.printed}")
  })

  if not is_gap_first {
    expected.reverse()
    for edit run in runs { run.reverse() }
  }

  expect decide(expected, runs) is :refused(:disagree(_))
}

test "nor is it deleted when its neighbor is paired far off, and then moves back" {
  runs = ["tests;FAIL sort;PASS eval;PASS sorted", "tests;FAIL sort;PASS lex;PASS sorted"]
  expect after("tests;PASS sort;OK;...", runs[..1]) == "tests;FAIL sort;..."
  expect after("tests;PASS sort;OK;...", runs) == "(disagree)"
}
