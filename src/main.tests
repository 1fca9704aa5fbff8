// These tests run the real main on a simulated machine. So do those in scenes/, which has a file
// for each subject, and shares the helpers here.
import server/scenarios { CommandResult, read_file, run_command, write_file }

// Runs the scene on a machine that has these files, and the command.
pub fn with_files(files: [(Str, [u8])], scene: fn()) {
  scenarios.run(main, autostart: false, files: files, scene)
}

pub fn with_two_runs(tests: Str, first: Str, second: Str, scene: fn()) {
  with_files([("a.t", tests), ("run1", first), ("run2", second)], scene)
}

// Each test is a command, its expected lines, and the lines that each of two runs prints.
pub fn with_tests(tests: [(Str, Str, Str, Str)], scene: fn()) {
  with_two_runs(
    file_of("|", tests.map(((command, expected, _, _)) => (command, expected))),
    file_of(">", tests.map(((command, _, first, _)) => (command, first))),
    file_of(">", tests.map(((command, _, _, second)) => (command, second))),
    scene,
  )
}

// Returns a test file if the marker is |, or a recording if it's >. Each test is a command and its
// lines, which have semicolons between them.
pub fn file_of(marker: Str, tests: [(Str, Str)]) -> Text {
  var file = ""
  for (command, lines) in tests {
    file.add("$ {command}\n")
    for line in lines.split(';') { file.add("{marker} {line}\n") }
  }

  file
}

pub fn tests_now() -> Text { read_file("a.t") else panic("the file is never missing") }

// Returns the report on a test that two runs disagree about. Each is a name and the line it needs.
pub fn disagreement(place: Str, command: Str, first: (Str, Str), other: (Str, Str)) -> Text {
  """
    {place}: left alone: $ {command}
      the runs disagree outside the wildcards
      {first.0} needs | {first.1}
      {other.0} needs | {other.1}

    """
}

pub fn expect_error(arguments: Str, message: Str) {
  outcome = run_command(arguments)
  expect outcome.exit_code == 2 and outcome.stderr == "update-expected: {message}\n"
}

pub const greet = "# Greets.\n$ greet\n| Hello\n| took * ms\n$ version\n| 1\n"
pub const updated_greet = "# Greets.\n$ greet\n| Hi\n| took * ms\n$ version\n| 1\n"
pub const first_run = "$ greet\n> Hi\n> took 3 ms\n$ version\n> 1\n"
pub const second_run = "$ greet\n> Hi\n> took 4 ms\n$ version\n> 1\n"

pub fn with_greet(scene: fn()) {
  with_files([("a.t", greet), ("r1", first_run), ("r2", second_run)], scene)
}

test "a failing test is updated, and then it passes" with scenarios {
  with_greet(() => {
    expect run_command("a.t r1 r2") == CommandResult {
      stdout: "a.t:2: updated: $ greet\n1 updated, 1 already passing, 0 left alone\n",
    }

    expect read_file("a.t") == updated_greet
    expect run_command("a.t r1 r2")
      == CommandResult { stdout: "0 updated, 2 already passing, 0 left alone\n" }
  })
}

test "output that looks like a wildcard, or can't be seen, is escaped" with scenarios {
  tests = "# Shows a note.\n$ show\n| title\n# the body\n| 6 in dir\n\n# Counts.\n$ count\n"
  run = "$ show\n> title\n> 2*3 in C:\\dir\n> ...\n> \x1b[1mnaïve \n$ count\n> \n> 0\n"
  with_two_runs(tests, run, run, () => {
    stdout = """
      --- a.t
      +++ a.t
      @@ -2,7 +2,11 @@
       $ show
       | title
       # the body
      -| 6 in dir
      +| 2\\*3 in C:\\\\dir
      +| \\...
      +| \\x1b[1mnaïve\\x20
      \x20
       # Counts.
       $ count
      +|
      +| 0
      a.t:2: updated: $ show
      a.t:8: updated: $ count
      2 updated, 0 already passing, 0 left alone (dry run: nothing was saved)

      """
    expect run_command("-n a.t run1") == CommandResult { stdout }
  })
}

test "a file keeps its CR LF endings, and its last line gains one" with scenarios {
  run = "$ greet\n> hello\n> took 3 ms\n> bye\n"
  with_two_runs("# Greets.\r\n$ greet\r\n| hi\r\n| took * ms", run, run.replace("3", "4"), () => {
    expect run_command("a.t run1 run2") == CommandResult {
      stdout: "a.t:2: updated: $ greet\n1 updated, 0 already passing, 0 left alone\n",
    }

    expect read_file("a.t") == "# Greets.\r\n$ greet\r\n| hello\r\n| took * ms\r\n| bye\r\n"
    write_file("later", run.replace("3", "90"))
    expect run_command("a.t later")
      == CommandResult { stdout: "0 updated, 1 already passing, 0 left alone\n" }
  })
}

test "a test whose runs disagree is reported, and the others are still updated" with scenarios {
  with_greet(() => {
    write_file("r3", second_run.replace("> 1", "> 2\x1b"))
    stdout = """
      a.t:2: updated: $ greet
      a.t:5: left alone: $ version
        the runs disagree outside the wildcards
        r1 needs | 1
        r3 needs | 2\\x1b
      1 updated, 0 already passing, 1 left alone

      """
    expect run_command("a.t r1 r2 r3") == CommandResult { exit_code: 1, stdout }
    expect read_file("a.t") == updated_greet
  })
}

test "each other reason to leave a test alone is reported" with scenarios {
  with_greet(() => {
    write_file("b.t", "$ a\n| ...\n| PASS\n| ...\n$ b\n| ...\n| ok\n$ c\n")
    write_file("r", "$ a\n> FAIL\n$ b\n")
    stdout = """
      b.t:1: left alone: $ a
        this line is between two ..., and nothing like it was printed, so edit it by hand
        | PASS
      b.t:5: left alone: $ b
        only ... would be left, and any output would pass
      b.t:8: left alone: $ c
        r doesn't have this command as often as the test file
      0 updated, 0 already passing, 3 left alone

      """
    expect run_command("b.t r") == CommandResult { exit_code: 1, stdout }
  })
}

test "a dry run shows the change and saves nothing" with scenarios {
  with_greet(() => {
    stdout = """
      --- a.t
      +++ a.t
      @@ -1,6 +1,6 @@
       # Greets.
       $ greet
      -| Hello
      +| Hi
       | took * ms
       $ version
       | 1
      a.t:2: updated: $ greet
      1 updated, 1 already passing, 0 left alone (dry run: nothing was saved)

      """
    expect run_command("--dry-run a.t r1 r2") == CommandResult { stdout }
    expect read_file("a.t") == greet
  })
}

test "a dry run reports runs that all fail and differ, and shows no change" with scenarios {
  with_greet(() => {
    write_file("r3", second_run.replace("ms\n", "ms\n> bye\n"))
    stdout = """
      a.t:2: left alone: $ greet
        the runs disagree outside the wildcards
        r1 needs no more lines
        r3 needs | bye
      0 updated, 1 already passing, 1 left alone (dry run: nothing was saved)

      """
    expect run_command("--dry-run a.t r1 r2 r3") == CommandResult { exit_code: 1, stdout }
  })
}

test "input that's missing or malformed changes nothing" with scenarios {
  with_greet(() => {
    write_file("cut", "$ greet\n> H")
    expect_error("x.t r1", "x.t: no such file or folder")
    expect_error("a.t r1 r9", "r9: no such file or folder")
    expect_error("a.t r1 cut", "cut:2: the recording is cut short")
    expect_error("r1 r2", `r1:2: a line must begin with "$ ", "| " or "#"`)
    expect run_command("a.t").exit_code == 2
    expect read_file("a.t") == greet
  })
}

test "a recording that's cut short within a line changes nothing" with scenarios {
  with_two_runs("$ c\n| old\n", "$ c\n> new\n", "$ c\n> ne", () => {
    expect run_command("a.t run1 run2") == CommandResult {
      exit_code: 2,
      stdout: "0 updated, 0 already passing, 0 left alone\n",
      stderr: "update-expected: run2:2: the recording is cut short\n",
    }

    expect read_file("a.t") == "$ c\n| old\n"
  })
}
