// Which runs a test is judged by, and which one the report names.
import server/scenarios { CommandResult, read_file, run_command, write_file }
import ../main { disagreement, with_files, with_two_runs }

const count_test = "$ count\n| 0 errors\n"
const usual_count = "$ count\n> 1 error\n"
const odd_count = "$ count\n> 2 errors\n"

test "any one of many runs can stop an update, and the report names it" with scenarios {
  run_count = each(2, 3, 4, 9)
  odd_run = each(2..=run_count)
  (tests, suffix) = each(("t", ""), ("t/a.t", "/a.t.out"))
  with_files([("t/a.t", count_test)], () => {
    var arguments = "{tests}"
    for run in 1..=run_count {
      write_file("r{run}/a.t.out", if run == odd_run { odd_count } else { usual_count })
      arguments.add(" r{run}{suffix}")
    }

    odd_name = "r{odd_run}/a.t.out"
    stdout = disagreement("t/a.t:1", "count", ("r1/a.t.out", "1 error"), (odd_name, "2 errors"))
      + "0 updated, 0 already passing, 1 left alone\n"
    expect run_command(arguments) == CommandResult { exit_code: 1, stdout }
    expect read_file("t/a.t") == count_test
  })
}

pub const count_and_greet = count_test + "$ greet\n| hi\n"

// Of three runs, only the second disagrees about `count`.
pub fn with_three_runs(scene: fn()) {
  greeting = "$ greet\n> hello\n"
  with_files([("a.t", count_and_greet)], () => {
    for n, count in [usual_count, odd_count, usual_count] {
      write_file("run{n + 1}", count + greeting)
    }

    scene()
  })
}

pub fn three_run_result() -> CommandResult {
  stdout = disagreement("a.t:1", "count", ("run1", "1 error"), ("run2", "2 errors"))
    + "a.t:3: updated: $ greet\n1 updated, 0 already passing, 1 left alone\n"
  CommandResult { exit_code: 1, stdout }
}

test "the report names the run that disagrees, and the next test is updated" with scenarios {
  with_three_runs(() => {
    expect run_command("a.t run1 run2 run3") == three_run_result()
    expect read_file("a.t") == count_and_greet.replace("hi", "hello")
  })
}

test "each test gets its own outputs, even if its command is repeated" with scenarios {
  others = "$ quiet\n| ...\n| ok\n$ crash\n| old\n"
  first = "$ next\n> 1\n$ flaky\n> ok\n$ next\n> 2\n$ quiet\n$ crash\n> new\n"
  second = "$ other\n> x\n$ next\n> 1\n$ next\n> 2\n$ flaky\n> ok\n> retrying\n$ quiet\n"
  with_two_runs("$ next\n| 0\n$ flaky\n| ok\n$ next\n| 0\n{others}", first, second, () => {
    stdout = """
      a.t:1: updated: $ next
      a.t:3: left alone: $ flaky
        the runs disagree outside the wildcards
        run1 needs no more lines
        run2 needs | retrying
      a.t:5: updated: $ next
      a.t:7: left alone: $ quiet
        only ... would be left, and any output would pass
      a.t:10: left alone: $ crash
        run2 doesn't have this command as often as the test file
      2 updated, 0 already passing, 3 left alone

      """
    expect run_command("a.t run1 run2") == CommandResult { exit_code: 1, stdout }
    expect read_file("a.t") == "$ next\n| 1\n$ flaky\n| ok\n$ next\n| 2\n{others}"
  })
}
