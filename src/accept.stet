// Accepts the recorded results for all the tests in one file.
import ./changes { Texts }
import ./expectation { Expected, Output }
import ./recording { Recording }
import ./rewrite { Edits }
import ./syntax
import ./test_file { Test }
import ./update { Outcome }

pub type Verdict =
  | decided(Outcome)
  | not_recorded(run: Size)
  | held_back  // It would be updated, but needs a change that --only doesn't accept.

pub data Accepted { contents: List<u8>, verdicts: List<(Test, Verdict)> }

pub fn accept(contents: [u8], recordings: [Recording], only: Texts) -> Accepted {
  claim if succeeds { reads_back(contents, result) }
  claim if succeeds { keeps_to(only, result.verdicts) }

  // No recording is left out of a verdict.
  claim if succeeds {
    every (test_case, verdict) in result.verdicts {
      every recorded in recordings { is_borne_out(test_case, verdict, recorded) }
    }
  }

  tests = test_file.parse(contents)
  var counts = Map<List<u8>, Int>()
  for each in tests { counts.increment(each.command) }

  var seen = Map<List<u8>, Int>(), edits = Edits(), verdicts = List<(Test, Verdict)>()
  for each in take tests {
    invariant keeps_to(only, verdicts)

    index = seen.get(each.command) else 0
    verdict = judge(each, index, counts[each.command], recordings).limited_to(only, each.expected)
    if verdict is :decided(:updated(entries)) { edits.replace_expectation(each, entries) }
    seen.increment(each.command)
    verdicts.push((each, verdict))
  }

  accepted = Accepted { contents: edits.apply(contents), verdicts }
  if not reads_back(contents, accepted) {
    panic("the edits should have changed just what was decided")
  }

  accepted
}

// Gives each verdict with its test as that stands in the new contents, and not as it was read.
pub fn Accepted.as_saved(self) -> List<(Test, Verdict)> {
  tests = test_file.parse(@contents) catch _ { panic("the new contents were read back") }
  List.filled_by(@verdicts.size, n => (tests[n], @verdicts[n].1))
}

// With --only, a change that mentions none of its texts is never made. Without it, no test is held
// back.
pub spec fn keeps_to(only: Texts, verdicts: [(Test, Verdict)]) -> Bool {
  every (test_case, verdict) in verdicts {
    if only.is_empty() {
      verdict is not :held_back
    } else if verdict is :decided(:updated(entries)) {
      changes.all_mention(test_case.expected, entries, only)
    }
  }
}

// A test that's said to pass, or is updated, matches an output that its command has in the run.
spec fn is_borne_out(test_case: Test, verdict: Verdict, recorded: Recording) -> Bool {
  outputs = recorded.outputs_of(test_case.command)
  match verdict {
    :decided(:passes) => any output in outputs {
      expectation.fits(test_case.expected, 0, output, 0)
    }
    :decided(:updated(entries)) => any output in outputs {
      expectation.fits(update.lines_of(entries), 0, output, 0)
    }
    :decided(:refused(_)) | :not_recorded(_) | :held_back => true
  }
}

// Hand-written files are at stake, so the new contents are read again before anyone can save them.
// An updated test must have the expectation that was decided on, and all else must keep its bytes.
pub fn reads_back(before: [u8], accepted: Accepted) -> Bool {
  tests = test_file.parse(accepted.contents) catch _ { return false }
  if tests.size != accepted.verdicts.size { return false }

  // These are the only lines that may differ.
  var removed = Set<Size>(), written = Set<Size>()
  for n, (old_test, verdict) in accepted.verdicts {
    :decided(:updated(entries)) = verdict else continue
    if tests[n].expected != update.lines_of(entries) { return false }

    removed.extend(old_test.expected_at)
    for at, entry in entries {
      if entry.place is some(place) and old_test.expected[place] == entry.expected {
        _ = removed.swap_remove(old_test.expected_at[place])
      } else {
        written.add(tests[n].expected_at[at])
      }
    }
  }

  old_text = without_lines(before, removed)
  gained = without_lines(accepted.contents, written).strip_prefix(old_text) else return false
  if gained.is_empty() { return true }

  // A last line that had no ending gains one if a line is written after it.
  not old_text.ends_with("\n")
    and (gained == "\n" or gained == "\r\n")
    and written.has(syntax.lines_with_endings(accepted.contents).size - 1)
}

fn without_lines(contents: [u8], left_out: Set<Size>) -> List<u8> {
  var text = List<u8>()
  for at, line in syntax.lines_with_endings(contents) {
    if not left_out.has(at) { text.extend(line) }
  }

  text
}

// A run that lacks the test may have crashed before it, so the other runs can't speak for it.
fn judge(test_case: Test, index: Size, count: Size, recordings: [Recording]) -> Verdict {
  // No recording is left out of an update.
  claim if result is :decided(:updated(entries)) {
    every recorded in recordings {
      recorded.output(test_case.command, index, count) is some(output)
        and expectation.fits(update.lines_of(entries), 0, output, 0)
    }
  }

  claim every recorded in recordings { is_borne_out(test_case, result, recorded) }
  claim result is not :held_back

  var runs = List<Output>()
  for run, recorded in recordings {
    runs.push(recorded.output(test_case.command, index, count) else return :not_recorded(run))
  }

  :decided(update.decide(test_case.expected, runs))
}

fn Verdict.limited_to(take self, only: Texts, expected: [Expected]) -> Verdict {
  // --only can do nothing but hold back an update, and without it nothing is held back.
  claim result
    == if old self is :decided(:updated(entries))
        and not only.is_empty()
        and not changes.all_mention(expected, entries, only) {
          Verdict.held_back
        } else {
          old self
        }

  if self is :decided(:updated(entries)) and not changes.are_accepted(expected, entries, only) {
    return :held_back
  }

  self
}
