// The line numbers in the report's headings.
import server/scenarios { CommandResult, run_command }
import ../main { disagreement, file_of, tests_now, with_two_runs }
import ./saving { edit_at_each_operation, operations_after_last_look }

test "a heading gives the command's line as saved, or as it is in a dry run" with scenarios {
  tests = file_of("|", [
    ("grow", "x"),
    ("flaky", "y"),
    ("shrink", "one;two;three;four;five"),
    ("last", "z"),
  ])
  run = file_of(">", [("grow", "x;1;2;3"), ("flaky", "p"), ("shrink", "one"), ("last", "zz")])
  with_two_runs(tests, run, run.replace("> p", "> q"), () => {
    diff = """
      --- a.t
      +++ a.t
      @@ -1,12 +1,11 @@
       $ grow
       | x
      +| 1
      +| 2
      +| 3
       $ flaky
       | y
       $ shrink
       | one
      -| two
      -| three
      -| four
      -| five
       $ last
      -| z
      +| zz

      """
    summary = "3 updated, 0 already passing, 1 left alone"
    dry_report = "a.t:1: updated: $ grow\n"
      + disagreement("a.t:3", "flaky", ("run1", "p"), ("run2", "q"))
      + "a.t:5: updated: $ shrink\na.t:11: updated: $ last\n"
      + "{summary} (dry run: nothing was saved)\n"
    expect run_command("--dry-run a.t run1 run2")
      == CommandResult { exit_code: 1, stdout: diff + dry_report }

    stdout = "a.t:1: updated: $ grow\n"
      + disagreement("a.t:6", "flaky", ("run1", "p"), ("run2", "q"))
      + "a.t:8: updated: $ shrink\na.t:10: updated: $ last\n{summary}\n"
    expect run_command("a.t run1 run2") == CommandResult { exit_code: 1, stdout }
  })
}

// Returns how many headings there are.
fn expect_headings_to_be_found(stdout: Str, contents: Str) -> Int {
  headings = stdout.lines().filter(line => line.starts_with("a.t:"))
  for heading in headings {
    [_, number, _, command] = heading.split(':').list() else panic("a heading has four parts")
    at = (number.to_int() else panic("a heading has a number")) - 1
    expect contents.lines().get(at) == command.trim()
  }

  headings.size
}

type LineCount = Int where 0 <= it <= 3
type Fate = steady | flaky | unrecorded | held_back
data SizedTest { comments: LineCount, expected: LineCount, printed: LineCount, fate: Fate }

test "each heading names the line where its command is afterwards" (
  drawn: [SizedTest; 4],
  is_dry_run: Bool,
) with scenarios {
  var tests = "", first = "", second = ""
  for n, sized in drawn {
    tests.add("{"# note\n".repeat(sized.comments)}$ t{n}\n{"| was\n".repeat(sized.expected)}")
    run = "$ t{n}\n{"> is\n".repeat(sized.printed)}"
    first.add(if sized.fate is :held_back { "{run}{"> x\n".repeat(4)}" } else { run })
    second.add(match sized.fate {
      :steady => run
      :flaky => "{run}> x\n"
      :unrecorded => ""
      :held_back => "{run}{"> x\n".repeat(4)}"
    })
  }

  with_two_runs(tests, first, second, () => {
    stdout = run_command("{if is_dry_run { "-n " } else { "" }}--only s a.t run1 run2").stdout
    expect expect_headings_to_be_found(stdout, tests_now())
      == drawn.count(sized => sized.fate is not :steady or sized.expected + sized.printed > 0)
  })
}

// An edit that comes after the save isn't one that the headings could allow for.
test "if the file changes during an update, the headings are for what was saved" with scenarios {
  tests = file_of("|", [("grow", "x"), ("last", "y")])
  run = file_of(">", [("grow", "x;1;2"), ("last", "z")])
  with_two_runs(tests, run, run, () => {
    updates = edit_at_each_operation("a.t run1 run2", contents => "# new\n{contents}")
      .filter(interrupted => interrupted.before == tests)
    expect updates.size > operations_after_last_look
    for interrupted in updates {
      expect expect_headings_to_be_found(interrupted.outcome.stdout, interrupted.after) == 2
    }
  })
}
