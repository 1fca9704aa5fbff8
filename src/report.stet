// What the user is told.
import diff
import printf
import ./accept { Verdict }
import ./expectation { Expected }
import ./pattern
import ./test_file { Test }
import ./update { Disagreement, Refusal }

pub type Tally { passing: Int = 0, updated: Int = 0, pub readonly left_alone: Int = 0 }

pub fn Tally.new() -> Tally { Tally {} }

pub fn Tally.add(edit self, verdict: Verdict) {
  match verdict {
    :decided(:passes) => @passing += 1
    :decided(:updated(_)) => @updated += 1
    :decided(:refused(_)) | :not_recorded(_) | :held_back => @left_alone += 1
  }
}

pub fn Tally.summary(self) -> Text {
  "{@updated} updated, {@passing} already passing, {@left_alone} left alone"
}

// Returns the lines to print about a test. `runs` has the name of each recording.
pub fn describe(file: Str, test_case: Test, verdict: Verdict, runs: [Text]) -> List<Text> {
  outcome = if verdict is :decided(:updated(_)) { "updated" } else { "left alone" }
  heading = "{file}:{test_case.at + 1}: {outcome}: $ {test_case.command.utf8_lossy()}"
  lines: List<Text> = match verdict {
    :decided(:passes) => []
    :decided(:updated(_)) => [heading]
    :decided(:refused(refusal)) => [heading] + refusal_lines(refusal, test_case.expected, runs)
    :not_recorded(run) => [
      heading,
      "  {runs[run]} doesn't have this command as often as the test file",
    ]
    :held_back => [heading, "  it needs a change that --only doesn't accept"]
  }

  lines.map(line => printf.replace_control_chars(line))
}

fn refusal_lines(refusal: Refusal, expected: [Expected], runs: [Text]) -> List<Text> {
  match refusal {
    :disagree(found) => disagreement_lines(found, runs)
    :lost(at) =>
      to_edit_by_hand(expected[at], "is between two ..., and nothing like it was printed")
    :unclear(at) => to_edit_by_hand(
      expected[at],
      "is between two ..., and no one printed line stands out to replace it",
    )
    :left_unchecked(at) =>
      to_edit_by_hand(expected[at], "has moved to where only ... would cover it")
    :only_gaps => ["  only ... would be left, and any output would pass"]
  }
}

fn to_edit_by_hand(line: Expected, problem: Str) -> List<Text> {
  ["  this line {problem}, so edit it by hand", "  {test_file.expected_line(line).utf8_lossy()}"]
}

fn disagreement_lines(found: Disagreement, runs: [Text]) -> List<Text> {
  var lines: List<Text> = [
    "  the runs disagree outside the wildcards",
    "  {runs[0]} needs {needed_line(found.first_needs)}",
    "  {runs[found.other_run]} needs {needed_line(found.other_needs)}",
  ]
  if found.lost_star_in is some(word) {
    lines.push("  no place was found for a * in {pattern.spell(word).utf8_lossy()}")
  }

  lines
}

fn needed_line(line: Expected?) -> Text {
  if line is some(expected) {
    test_file.expected_line(expected).utf8_lossy()
  } else {
    "no more lines"
  }
}

// This is for reading, and not for patch, since it's made safe to show in a terminal.
pub fn diff_lines(file: Str, before: [u8], after: [u8]) -> List<Text> {
  if before == after { return [] }

  text = "--- {file}\n+++ {file}\n{diff.unified(before, after, 3).utf8_lossy()}"
  text.lines()
    .map(line => line.split('\t').map(part => printf.replace_control_chars(part)).join("\t"))
}
