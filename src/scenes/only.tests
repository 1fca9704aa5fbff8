// The option --only.
import server/scenarios { CommandResult, read_file, run_command }
import ../main { file_of, with_files, with_tests, with_two_runs }

fn held_back(line: Int, command: Str) -> Text {
  "a.t:{line}: left alone: $ {command}\n  it needs a change that --only doesn't accept\n"
}

test "--only saves the changes that mention its text, and leaves the rest for later"
    with scenarios {
  tests = "$ show\n| color: red\n| took * ms\n$ sum\n| total 3\n$ greet\n| hello\n"
  run = "$ show\n> colour: red\n> took 3 ms\n$ sum\n> total 4\n$ greet\n> hello\n"
  with_two_runs(tests, run, run.replace("3 ms", "5 ms"), () => {
    report =
      "a.t:1: updated: $ show\n{held_back(4, "sum")}1 updated, 1 already passing, 1 left alone\n"
    expect run_command("--only colour a.t run1 run2")
      == CommandResult { exit_code: 1, stdout: report }
    expect read_file("a.t") == tests.replace("color", "colour")

    stdout = """
      --- a.t
      +++ a.t
      @@ -2,6 +2,6 @@
       | colour: red
       | took * ms
       $ sum
      -| total 3
      +| total 4
       $ greet
       | hello
      a.t:4: updated: $ sum
      1 updated, 2 already passing, 0 left alone (dry run: nothing was saved)

      """
    expect run_command("--dry-run a.t run1 run2") == CommandResult { stdout }
  })
}

test "--only accepts a line that's replaced, added or removed" with scenarios {
  tests = "$ old\n| warning: pid=* is slow\n$ added\n| ok\n"
    + "$ removed\n| warning: no cache\n| ok\n$ other\n| 0 errors\n"
  run = "$ old\n> note: pid=41 is slow\n$ added\n> ok\n> warning: low disk\n"
    + "$ removed\n> ok\n$ other\n> 1 error\n"
  with_two_runs(tests, run, run.replace("41", "57"), () => {
    stdout = """
      --- a.t
      +++ a.t
      @@ -1,9 +1,9 @@
       $ old
      -| warning: pid=* is slow
      +| note: pid=* is slow
       $ added
       | ok
      +| warning: low disk
       $ removed
      -| warning: no cache
       | ok
       $ other
       | 0 errors
      a.t:1: updated: $ old
      a.t:3: updated: $ added
      a.t:5: updated: $ removed
      a.t:8: left alone: $ other
        it needs a change that --only doesn't accept
      3 updated, 0 already passing, 1 left alone (dry run: nothing was saved)

      """
    expect run_command("--dry-run --only warning a.t run1 run2")
      == CommandResult { exit_code: 1, stdout }
  })
}

test "a test that also needs a change that --only doesn't accept is left alone whole"
    with scenarios {
  tests = "$ show\n| color: red\n| total 3\n"
  run = "$ show\n> colour: red\n> total 4\n"
  with_two_runs(tests, run, run, () => {
    stdout = "{held_back(1, "show")}0 updated, 0 already passing, 1 left alone\n"
    expect run_command("--only colour a.t run1 run2") == CommandResult { exit_code: 1, stdout }
    expect read_file("a.t") == tests

    expect run_command("--only colour a.t run1 run2 --only total").exit_code == 0
    expect read_file("a.t") == "$ show\n| colour: red\n| total 4\n"
  })
}

test "--only ignores commands, comments and kept lines, and case matters" with scenarios {
  tests = "$ cache stats\n| 1 hit\n$ b\n# the cache is cold\n| 2 hits\n"
    + "$ c\n| cache on\n| 3 hits\n$ d\n| Cache off\n"
  run = "$ cache stats\n> 5 hits\n$ b\n> 6 hits\n$ c\n> cache on\n> 7 hits\n$ d\n> Cache disabled\n"
  with_two_runs(tests, run, run, () => {
    stdout = "{held_back(1, "cache stats")}{held_back(3, "b")}{held_back(6, "c")}"
      + "{held_back(9, "d")}0 updated, 0 already passing, 4 left alone (dry run: nothing was saved)\n"
    expect run_command("--dry-run --only cache a.t run1") == CommandResult { exit_code: 1, stdout }
  })
}

test "--only takes several texts, and looks for them in lines as they're spelled" with scenarios {
  tests: List<(Str, Str, Str, Str)> = [
    ("bold", "done", "\x1b[1mdone", "\x1b[1mdone"),
    ("timed", "took * ms", "ran in 3 ms", "ran in 5 ms"),
    ("fixed", "took 9 ms", "ran in 9 ms", "ran in 9 ms"),
    ("spelled", `\x41bort now`, "Stop now", "Stop now"),
  ]
  with_tests(tests, () => {
    stdout = """
      --- a.t
      +++ a.t
      @@ -1,8 +1,8 @@
       $ bold
      -| done
      +| \\x1b[1mdone
       $ timed
      -| took * ms
      +| ran in * ms
       $ fixed
       | took 9 ms
       $ spelled
      -| \\x41bort now
      +| Stop now
      a.t:1: updated: $ bold
      a.t:3: updated: $ timed
      a.t:5: left alone: $ fixed
        it needs a change that --only doesn't accept
      a.t:7: updated: $ spelled
      3 updated, 0 already passing, 1 left alone (dry run: nothing was saved)

      """
    expect run_command(`--dry-run --only '\x1b' --only 'in * ms' --only Abort a.t run1 run2`)
      == CommandResult { exit_code: 1, stdout }
  })
}

test "for --only, a line that has moved doesn't vouch for a similar one in its old place"
    with scenarios {
  tests =
    file_of("|", [("plain", "colour test passed;a;b"), ("timed", "colour test took * ms;a;b")])
  run = file_of(">", [
    ("plain", "size test failed;a;b;colour test passed"),
    ("timed", "size test took 900 s;a;b;colour test took 3 ms"),
  ])
  with_two_runs(tests, run, run, () => {
    stdout =
      "{held_back(1, "plain")}{held_back(5, "timed")}0 updated, 0 already passing, 2 left alone\n"
    expect run_command("--only colour a.t run1") == CommandResult { exit_code: 1, stdout }
    expect read_file("a.t") == tests
  })
}

test "--only works on a folder, and any other reason to leave a test alone comes first"
    with scenarios {
  varying = "$ pick\n| color: red\n$ count\n| 0 errors\n"
  shown = "$ show\n> colour: red\n> colour: blue\n"
  files: List<(Str, [u8])> = [
    ("t/a.t", "$ show\n| color: red\n| color: blue\n"),
    ("t/b.t", varying),
    ("r1/a.t.out", shown),
    ("r1/b.t.out", "$ pick\n> colour: red\n$ count\n> 1 error\n"),
    ("r2/a.t.out", shown),
    ("r2/b.t.out", "$ pick\n> colour: green\n$ count\n> 2 errors\n"),
  ]
  with_files(files, () => {
    stdout = """
      t/a.t:1: updated: $ show
      t/b.t:1: left alone: $ pick
        the runs disagree outside the wildcards
        r1/b.t.out needs | colour: red
        r2/b.t.out needs | colour: green
      t/b.t:3: left alone: $ count
        the runs disagree outside the wildcards
        r1/b.t.out needs | 1 error
        r2/b.t.out needs | 2 errors
      1 updated, 0 already passing, 2 left alone

      """
    expect run_command("--only colour t r1 r2") == CommandResult { exit_code: 1, stdout }
    expect read_file("t/a.t") == "$ show\n| colour: red\n| colour: blue\n"
    expect read_file("t/b.t") == varying
  })
}

test "an empty text for --only is an error, and nothing is saved" with scenarios {
  with_two_runs("$ greet\n| hi\n", "$ greet\n> hello\n", "", () => {
    outcome = run_command("{each("--only ''", "--only=", "--only hi --only ''")} a.t run1")
    expect outcome.exit_code == 2 and outcome.stdout == ""
    expect outcome.stderr.contains("--only") and outcome.stderr.contains("can't be empty")
    expect read_file("a.t") == "$ greet\n| hi\n"
  })
}

test "the text for --only may begin with a dash" with scenarios {
  with_tests([("usage", "try --color", "try --colour", "try --colour")], () => {
    expect run_command("--only --colour a.t run1 run2").exit_code == 0
    expect read_file("a.t") == "$ usage\n| try --colour\n"
  })
}
