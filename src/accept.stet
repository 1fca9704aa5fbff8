// Accepts the recorded results for all the tests in one file.
import ./expectation { Output }
import ./recording { Recording }
import ./rewrite { Edits }
import ./syntax
import ./test_file { Test }
import ./update { Outcome }

pub type Verdict = decided(Outcome) | not_recorded(run: Size)

pub data Accepted { contents: List<u8>, verdicts: List<(Test, Verdict)> }

pub fn accept(contents: [u8], recordings: [Recording]) -> Accepted {
  claim if succeeds { reads_back(contents, result) }

  tests = test_file.parse(contents)
  var counts = Map<List<u8>, Int>()
  for each in tests { counts.increment(each.command) }

  var seen = Map<List<u8>, Int>(), edits = Edits(), verdicts = List<(Test, Verdict)>()
  for each in take tests {
    index = seen.get(each.command) else 0
    verdict = judge(each, index, counts[each.command], recordings)
    if verdict is :decided(:updated(entries)) { edits.replace_expectation(each, entries) }
    seen.increment(each.command)
    verdicts.push((each, verdict))
  }

  accepted = Accepted { contents: edits.apply(contents), verdicts }
  if not reads_back(contents, accepted) {
    panic("the edits should have changed just what was decided")
  }

  accepted
}

// Hand-written files are at stake, so the new contents are read again before anyone can save them.
// They must have the expectations that were decided on, and all the old commands and comments.
fn reads_back(before: [u8], accepted: Accepted) -> Bool {
  tests = test_file.parse(accepted.contents) catch _ { return false }
  decided = accepted.verdicts.map(((old_test, verdict)) => match verdict {
    :decided(:updated(entries)) => update.lines_of(entries)
    else => old_test.expected
  })

  tests.map(each => each.expected) == decided and keeps_other_lines(before, accepted.contents)
}

// A last line that had no ending may have gained one.
fn keeps_other_lines(before: [u8], after: [u8]) -> Bool {
  old_text = without_expected_lines(before)
  gained = without_expected_lines(after).strip_prefix(old_text) else return false
  gained.is_empty() or (not old_text.ends_with("\n") and (gained == "\n" or gained == "\r\n"))
}

fn without_expected_lines(contents: [u8]) -> List<u8> {
  syntax.lines_with_endings(contents)
    .filter(line => not line.starts_with("|"))
    .flat_map(line => line)
}

// A run that lacks the test may have crashed before it, so the other runs can't speak for it.
fn judge(test_case: Test, index: Size, count: Size, recordings: [Recording]) -> Verdict {
  var runs = List<Output>()
  for run, recorded in recordings {
    runs.push(recorded.output(test_case.command, index, count) else return :not_recorded(run))
  }

  :decided(update.decide(test_case.expected, runs))
}
