// A line that is still printed, but in another position.
import server/scenarios { CommandResult, read_file, run_command, write_file }
import ../main { disagreement, file_of, with_two_runs }

fn counts_file(marker: Str, steady: Str, varying: Str) -> Text {
  inner = steady.replace(": ", "=")
  file_of(marker, [("steady", steady), ("varying", varying), ("inner", inner[..])])
}

const counts = "passed: *;skipped: 2;failed: 0"

test "when two similar lines change places, the * stays with its own" with scenarios {
  printed = "failed: 0;skipped: 2;passed: 12"
  first = counts_file(">", printed, printed)
  second = counts_file(">", printed, printed.replace("12", "13"))
  with_two_runs(counts_file("|", counts, counts), first, second, () => {
    report = "a.t:1: updated: $ steady\na.t:5: updated: $ varying\na.t:9: updated: $ inner\n"
      + "3 updated, 0 already passing, 0 left alone"
    expect run_command("a.t run1 run2") == CommandResult { stdout: "{report}\n" }
    saved = "failed: 0;skipped: 2;passed: *"
    expect read_file("a.t") == counts_file("|", saved, saved)

    later = "failed: 9;skipped: 2;passed: 40"
    write_file("later", counts_file(">", later, later))
    stdout = """
      --- a.t
      +++ a.t
      @@ -1,12 +1,12 @@
       $ steady
      -| failed: 0
      +| failed: 9
       | skipped: 2
       | passed: *
       $ varying
      -| failed: 0
      +| failed: 9
       | skipped: 2
       | passed: *
       $ inner
      -| failed=0
      +| failed=9
       | skipped=2
       | passed=*
      {report} (dry run: nothing was saved)

      """
    expect run_command("--dry-run a.t later") == CommandResult { stdout }
  })
}

test "a line that has moved leaves no * for a similar one that varies" with scenarios {
  tests = file_of("|", [("check", counts), ("time", "took * ms;a;b;spent * ms")])
  first =
    file_of(">", [("check", "failed: 1;skipped: 2;passed: 12"), ("time", "took 1 s;a;b;took 2 ms")])
  second =
    file_of(">", [("check", "failed: 2;skipped: 2;passed: 12"), ("time", "took 3 s;a;b;took 4 ms")])
  with_two_runs(tests, first, second, () => {
    stdout = disagreement("a.t:1", "check", ("run1", "failed: 1"), ("run2", "failed: 2"))
      + disagreement("a.t:5", "time", ("run1", "took 1 s"), ("run2", "took 3 s"))
      + "0 updated, 0 already passing, 2 left alone\n"
    expect run_command("a.t run1 run2") == CommandResult { exit_code: 1, stdout }
    expect read_file("a.t") == tests
  })
}

fn moved_report(command: Str, line: Str) -> Text {
  """
    a.t:1: left alone: $ {command}
      this line has moved to where only ... would cover it, so edit it by hand
      | {line}

    """
}

test "a check that has moved to where only a gap would cover it is left alone" with scenarios {
  check = "$ check\n| Starting\n| ...\n| 12 passed\n| 0 failed\n"
  run = file_of(">", [("check", "Starting;test a;test b;0 failed;12 passed"), ("greet", "hello")])
  with_two_runs(check + "$ greet\n| hi\n", run, run, () => {
    rest = "a.t:6: updated: $ greet\n1 updated, 0 already passing, 1 left alone\n"
    expect run_command("a.t run1 run2")
      == CommandResult { exit_code: 1, stdout: moved_report("check", "0 failed") + rest }
    expect read_file("a.t") == check + "$ greet\n| hello\n"

    write_file("old", file_of(">", [
      ("check", "Starting;test a;12 passed;0 failed"),
      ("greet", "hello"),
    ]))
    expect run_command("a.t old")
      == CommandResult { stdout: "0 updated, 2 already passing, 0 left alone\n" }
  })
}

test "the report quotes the first check that has moved, though its word varies" with scenarios {
  tests = "$ build\n| took * ms\n| version 2\n| fetch\n| compile\n| link\n| ...\n"
  run = "$ build\n> fetch\n> compile\n> link\n> version 2\n"
  with_two_runs(tests, "{run}> took 3 ms\n", "{run}> took 4 ms\n", () => {
    stdout = moved_report("build", "took * ms")
      + "0 updated, 0 already passing, 1 left alone (dry run: nothing was saved)\n"
    expect run_command("--dry-run a.t run1 run2") == CommandResult { exit_code: 1, stdout }
  })
}

test "a check that has moved within a listing isn't swapped for a sibling" with scenarios {
  tests = file_of("|", [("check", "...;PASS lex;PASS eval;PASS sort;...")])
  run = file_of(">", [("check", "PASS sort;PASS lex;PASS eval;PASS db")])
  with_two_runs(tests, run, run, () => {
    stdout = moved_report("check", "PASS sort") + "0 updated, 0 already passing, 1 left alone\n"
    expect run_command("a.t run1 run2") == CommandResult { exit_code: 1, stdout }
    expect read_file("a.t") == tests
  })
}

test "a moved line may go if it's empty, some run lacks it, or another line matches it"
    with scenarios {
  tests = "$ blank\n|\n| fetch\n| link\n| ...\n"
    + "$ once\n| retrying\n| fetch\n| link\n| ...\n"
    + "$ twice\n| ok\n| ok\n| fetch\n| link\n| ...\n"
    + "$ plain\n| ok\n| fetch\n| link\n"
  run = "$ blank\n> fetch\n> link\n> x\n> \n> y\n"
    + "$ once\n> fetch\n> link\n> retrying\n"
    + "$ twice\n> ok\n> fetch\n> link\n> x\n> ok\n"
    + "$ plain\n> fetch\n> link\n> ok\n"
  with_two_runs(tests, run, run.replace("retrying", "x"), () => {
    stdout = """
      --- a.t
      +++ a.t
      @@ -1,20 +1,17 @@
       $ blank
      -|
       | fetch
       | link
       | ...
       $ once
      -| retrying
       | fetch
       | link
       | ...
       $ twice
       | ok
      -| ok
       | fetch
       | link
       | ...
       $ plain
      -| ok
       | fetch
       | link
      +| ok
      a.t:1: updated: $ blank
      a.t:6: updated: $ once
      a.t:11: updated: $ twice
      a.t:17: updated: $ plain
      4 updated, 0 already passing, 0 left alone (dry run: nothing was saved)

      """
    expect run_command("--dry-run a.t run1 run2") == CommandResult { stdout }
  })
}
