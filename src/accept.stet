// Accepts the recorded results for all the tests in one file.
import ./expectation { Output }
import ./recording { Recording }
import ./rewrite { Edits }
import ./test_file { Test }
import ./update { Outcome }

pub type Verdict = decided(Outcome) | not_recorded(run: Size)

pub data Accepted { contents: List<u8>, verdicts: List<(Test, Verdict)> }

pub fn accept(contents: [u8], recordings: [Recording]) -> Accepted {
  tests = test_file.parse(contents)
  var counts = Map<List<u8>, Int>()
  for each in tests { counts.increment(each.command) }

  var seen = Map<List<u8>, Int>(), edits = Edits(), verdicts = List<(Test, Verdict)>()
  for each in take tests {
    index = seen.get(each.command) else 0
    verdict = judge(each, index, counts[each.command], recordings)
    if verdict is :decided(:updated(entries)) { edits.replace_expectation(each, entries) }
    seen.increment(each.command)
    verdicts.push((each, verdict))
  }

  Accepted { contents: edits.apply(contents), verdicts }
}

// A run that lacks the test may have crashed before it, so the other runs can't speak for it.
fn judge(test_case: Test, index: Size, count: Size, recordings: [Recording]) -> Verdict {
  var runs = List<Output>()
  for run, recorded in recordings {
    runs.push(recorded.output(test_case.command, index, count) else return :not_recorded(run))
  }

  :decided(update.decide(test_case.expected, runs))
}
