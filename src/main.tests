// These tests run the real main on a simulated machine. So do those in scenes/, which has a file
// for each subject, and shares the helpers here.
import sim
import server/scenarios {
  CommandResult, check_all_or_nothing, check_concurrent, read_file, run_command, write_file,
}

pub const greet = "# Greets.\n$ greet\n| Hello\n| took * ms\n$ version\n| 1\n"
pub const updated_greet = "# Greets.\n$ greet\n| Hi\n| took * ms\n$ version\n| 1\n"
pub const first_run = "$ greet\n> Hi\n> took 3 ms\n$ version\n> 1\n"
pub const second_run = "$ greet\n> Hi\n> took 4 ms\n$ version\n> 1\n"

// Runs the scene on a machine that has these files, and the command.
pub fn with_files(files: [(Str, [u8])], scene: fn()) {
  scenarios.run(main, autostart: false, files: files, scene)
}

pub fn with_two_runs(tests: Str, first: Str, second: Str, scene: fn()) {
  with_files([("a.t", tests), ("run1", first), ("run2", second)], scene)
}

// Each test is a command, its expected lines, and the lines that each of two runs prints.
pub fn with_tests(tests: [(Str, Str, Str, Str)], scene: fn()) {
  with_two_runs(
    file_of("|", tests.map(((command, expected, _, _)) => (command, expected))),
    file_of(">", tests.map(((command, _, first, _)) => (command, first))),
    file_of(">", tests.map(((command, _, _, second)) => (command, second))),
    scene,
  )
}

// Returns a test file if the marker is |, or a recording if it's >. Each test is a command and its
// lines, which have semicolons between them.
pub fn file_of(marker: Str, tests: [(Str, Str)]) -> Text {
  var file = ""
  for (command, lines) in tests {
    file.add("$ {command}\n")
    for line in lines.split(';') { file.add("{marker} {line}\n") }
  }

  file
}

// Returns the report on a test that two runs disagree about. Each is a name and the line it needs.
pub fn disagreement(place: Str, command: Str, first: (Str, Str), other: (Str, Str)) -> Text {
  """
    {place}: left alone: $ {command}
      the runs disagree outside the wildcards
      {first.0} needs | {first.1}
      {other.0} needs | {other.1}

    """
}

fn with_greet(scene: fn()) {
  with_files([("a.t", greet), ("r1", first_run), ("r2", second_run)], scene)
}

test "a failing test is updated, and then it passes" with scenarios {
  with_greet(() => {
    expect run_command("a.t r1 r2") == CommandResult {
      stdout: "a.t:2: updated: $ greet\n1 updated, 1 already passing, 0 left alone\n",
    }

    expect read_file("a.t") == updated_greet
    expect run_command("a.t r1 r2")
      == CommandResult { stdout: "0 updated, 2 already passing, 0 left alone\n" }
  })
}

test "a test whose runs disagree is reported, and the others are still updated" with scenarios {
  with_greet(() => {
    write_file("r3", second_run.replace("> 1", "> 2\x1b"))
    stdout = """
      a.t:2: updated: $ greet
      a.t:5: left alone: $ version
        the runs disagree outside the wildcards
        r1 needs | 1
        r3 needs | 2\\x1b
      1 updated, 0 already passing, 1 left alone

      """
    expect run_command("a.t r1 r2 r3") == CommandResult { exit_code: 1, stdout }
    expect read_file("a.t") == updated_greet
  })
}

test "each other reason to leave a test alone is reported" with scenarios {
  with_greet(() => {
    write_file("b.t", "$ a\n| ...\n| PASS\n| ...\n$ b\n| ...\n| ok\n$ c\n")
    write_file("r", "$ a\n> FAIL\n$ b\n")
    stdout = """
      b.t:1: left alone: $ a
        this line is between two ..., and nothing like it was printed, so edit it by hand
        | PASS
      b.t:5: left alone: $ b
        only ... would be left, and any output would pass
      b.t:8: left alone: $ c
        r doesn't have this command as often as the test file
      0 updated, 0 already passing, 3 left alone

      """
    expect run_command("b.t r") == CommandResult { exit_code: 1, stdout }
  })
}

test "a dry run shows the change and saves nothing" with scenarios {
  with_greet(() => {
    stdout = """
      --- a.t
      +++ a.t
      @@ -1,6 +1,6 @@
       # Greets.
       $ greet
      -| Hello
      +| Hi
       | took * ms
       $ version
       | 1
      a.t:2: updated: $ greet
      1 updated, 1 already passing, 0 left alone (dry run: nothing was saved)

      """
    expect run_command("--dry-run a.t r1 r2") == CommandResult { stdout }
    expect read_file("a.t") == greet
  })
}

test "a dry run reports runs that all fail and differ, and shows no change" with scenarios {
  with_greet(() => {
    write_file("r3", second_run.replace("ms\n", "ms\n> bye\n"))
    stdout = """
      a.t:2: left alone: $ greet
        the runs disagree outside the wildcards
        r1 needs no more lines
        r3 needs | bye
      0 updated, 1 already passing, 1 left alone (dry run: nothing was saved)

      """
    expect run_command("--dry-run a.t r1 r2 r3") == CommandResult { exit_code: 1, stdout }
  })
}

pub fn expect_error(arguments: Str, message: Str) {
  outcome = run_command(arguments)
  expect outcome.exit_code == 2 and outcome.stderr == "update-expected: {message}\n"
}

test "input that's missing or malformed changes nothing" with scenarios {
  with_greet(() => {
    write_file("cut", "$ greet\n> H")
    expect_error("x.t r1", "x.t: no such file or folder")
    expect_error("a.t r1 r9", "r9: no such file or folder")
    expect_error("a.t r1 cut", "cut:2: the recording is cut short")
    expect_error("r1 r2", `r1:2: a line must begin with "$ ", "| " or "#"`)
    expect run_command("a.t").exit_code == 2
    expect read_file("a.t") == greet
  })
}

test "whatever fails, the file is the old one or the new one" with scenarios {
  with_greet(() => check_all_or_nothing("a.t r1 r2"))
}

test "two updates at once act as if one ran after the other" with scenarios {
  with_greet(() => {
    write_file("r3", "$ version\n> 2\n")
    write_file("r4", "$ greet\n> Hi\n")
    check_concurrent("a.t r3", "a.t r4")
  })
}

const count_test = "$ count\n| 0 errors\n"
const usual_count = "$ count\n> 1 error\n"
const odd_count = "$ count\n> 2 errors\n"

test "any one of many runs can stop an update, and the report names it" with scenarios {
  run_count = each(2, 3, 4, 9)
  odd_run = each(2..=run_count)
  (tests, suffix) = each(("t", ""), ("t/a.t", "/a.t.out"))
  with_files([("t/a.t", count_test)], () => {
    var arguments = "{tests}"
    for run in 1..=run_count {
      write_file("r{run}/a.t.out", if run == odd_run { odd_count } else { usual_count })
      arguments.add(" r{run}{suffix}")
    }

    odd_name = "r{odd_run}/a.t.out"
    stdout = disagreement("t/a.t:1", "count", ("r1/a.t.out", "1 error"), (odd_name, "2 errors"))
      + "0 updated, 0 already passing, 1 left alone\n"
    expect run_command(arguments) == CommandResult { exit_code: 1, stdout }
    expect read_file("t/a.t") == count_test
  })
}

const count_and_greet = count_test + "$ greet\n| hi\n"

// Of three runs, only the second disagrees about `count`.
fn with_three_runs(scene: fn()) {
  greeting = "$ greet\n> hello\n"
  with_files([("a.t", count_and_greet)], () => {
    for n, count in [usual_count, odd_count, usual_count] {
      write_file("run{n + 1}", count + greeting)
    }

    scene()
  })
}

fn three_run_result() -> CommandResult {
  stdout = disagreement("a.t:1", "count", ("run1", "1 error"), ("run2", "2 errors"))
    + "a.t:3: updated: $ greet\n1 updated, 0 already passing, 1 left alone\n"
  CommandResult { exit_code: 1, stdout }
}

test "the report names the run that disagrees, and the next test is updated" with scenarios {
  with_three_runs(() => {
    expect run_command("a.t run1 run2 run3") == three_run_result()
    expect read_file("a.t") == count_and_greet.replace("hi", "hello")
  })
}

// io.update makes this many file operations after its last look at the file, of which the last is
// the rename. As its docs say, another program's change in that instant is lost.
const operations_after_last_look = 5

// An update during which someone edited a.t. `before` is what the file held just before that edit,
// and `after` is what it held at the end.
data Interrupted { before: Text, outcome: CommandResult, after: Text }

// Runs an update once for each of its file operations, in order, and edits a.t just before that
// one.
fn edit_at_each_operation(arguments: Str, edited: concurrent fn(Str) -> Text) -> List<Interrupted> {
  original = tests_now()
  var updates = List<Interrupted>()
  loop {
    write_file("a.t", original)
    (outcome, seen) = sim.pause_at_file_operation(
      updates.size + 1,
      1m,
      () => run_command(arguments),
      _ => {
        contents = tests_now()
        write_file("a.t", edited(contents))
        contents
      },
    )
    before = seen else return updates
    updates.push(Interrupted { before, outcome, after: tests_now() })
  }
}

fn tests_now() -> Text { read_file("a.t") else panic("the file is never missing") }

test "if the file changes during an update, the change is kept and every run counts"
    with scenarios {
  with_three_runs(() => {
    updated = count_and_greet.replace("hi", "hello")
    updates = edit_at_each_operation("a.t run1 run2 run3", tests => "{tests}# new\n")
    rename = updates.find_last_where(each => each.before == count_and_greet)
      else panic("the update begins with the old file")
    expect rename >= operations_after_last_look
    for at, interrupted in updates {
      may_be_lost = rename - operations_after_last_look < at <= rename
      expect interrupted.outcome == three_run_result()
      expect interrupted.after == updated + "# new\n"
        or (may_be_lost and interrupted.after == updated)
    }
  })
}

const show_and_sum = "$ show\n| color: red\n$ sum\n| total 3\n$ greet\n| hi\n"
const show_and_sum_run = "$ show\n> colour: red\n$ sum\n> total 4\n$ greet\n> hello\n"

test "two updates at once, each with its own --only, act as if one ran after the other"
    with scenarios {
  with_two_runs(show_and_sum, show_and_sum_run, show_and_sum_run, () => {
    check_concurrent("--only colour a.t run1", "--only total a.t run2")
  })
}

test "if the file changes during an update, --only still holds" with scenarios {
  with_two_runs(show_and_sum, show_and_sum_run, show_and_sum_run, () => {
    updates = edit_at_each_operation("--only colour a.t run1 run2", tests => "{tests}# new\n")
    expect updates.size > operations_after_last_look
    for interrupted in updates {
      expect interrupted.outcome.stdout.ends_with("1 updated, 0 already passing, 2 left alone\n")
      expect interrupted.after.trim_suffix("# new\n") == show_and_sum.replace("color", "colour")
    }
  })
}

test "a heading gives the command's line as saved, or as it is in a dry run" with scenarios {
  tests = file_of("|", [
    ("grow", "x"),
    ("flaky", "y"),
    ("shrink", "one;two;three;four;five"),
    ("last", "z"),
  ])
  run = file_of(">", [("grow", "x;1;2;3"), ("flaky", "p"), ("shrink", "one"), ("last", "zz")])
  with_two_runs(tests, run, run.replace("> p", "> q"), () => {
    diff = """
      --- a.t
      +++ a.t
      @@ -1,12 +1,11 @@
       $ grow
       | x
      +| 1
      +| 2
      +| 3
       $ flaky
       | y
       $ shrink
       | one
      -| two
      -| three
      -| four
      -| five
       $ last
      -| z
      +| zz

      """
    summary = "3 updated, 0 already passing, 1 left alone"
    dry_report = "a.t:1: updated: $ grow\n"
      + disagreement("a.t:3", "flaky", ("run1", "p"), ("run2", "q"))
      + "a.t:5: updated: $ shrink\na.t:11: updated: $ last\n"
      + "{summary} (dry run: nothing was saved)\n"
    expect run_command("--dry-run a.t run1 run2")
      == CommandResult { exit_code: 1, stdout: diff + dry_report }

    stdout = "a.t:1: updated: $ grow\n"
      + disagreement("a.t:6", "flaky", ("run1", "p"), ("run2", "q"))
      + "a.t:8: updated: $ shrink\na.t:10: updated: $ last\n{summary}\n"
    expect run_command("a.t run1 run2") == CommandResult { exit_code: 1, stdout }
  })
}

// Returns how many headings there are.
fn expect_headings_to_be_found(stdout: Str, contents: Str) -> Int {
  headings = stdout.lines().filter(line => line.starts_with("a.t:"))
  for heading in headings {
    [_, number, _, command] = heading.split(':').list() else panic("a heading has four parts")
    at = (number.to_int() else panic("a heading has a number")) - 1
    expect contents.lines().get(at) == command.trim()
  }

  headings.size
}

type LineCount = Int where 0 <= it <= 3
type Fate = steady | flaky | unrecorded | held_back
data SizedTest { comments: LineCount, expected: LineCount, printed: LineCount, fate: Fate }

test "each heading names the line where its command is afterwards" (
  drawn: [SizedTest; 4],
  is_dry_run: Bool,
) with scenarios {
  var tests = "", first = "", second = ""
  for n, sized in drawn {
    tests.add("{"# note\n".repeat(sized.comments)}$ t{n}\n{"| was\n".repeat(sized.expected)}")
    run = "$ t{n}\n{"> is\n".repeat(sized.printed)}"
    first.add(if sized.fate is :held_back { "{run}{"> x\n".repeat(4)}" } else { run })
    second.add(match sized.fate {
      :steady => run
      :flaky => "{run}> x\n"
      :unrecorded => ""
      :held_back => "{run}{"> x\n".repeat(4)}"
    })
  }

  with_two_runs(tests, first, second, () => {
    stdout = run_command("{if is_dry_run { "-n " } else { "" }}--only s a.t run1 run2").stdout
    expect expect_headings_to_be_found(stdout, tests_now())
      == drawn.count(sized => sized.fate is not :steady or sized.expected + sized.printed > 0)
  })
}

// An edit that comes after the save isn't one that the headings could allow for.
test "if the file changes during an update, the headings are for what was saved" with scenarios {
  tests = file_of("|", [("grow", "x"), ("last", "y")])
  run = file_of(">", [("grow", "x;1;2"), ("last", "z")])
  with_two_runs(tests, run, run, () => {
    updates = edit_at_each_operation("a.t run1 run2", contents => "# new\n{contents}")
      .filter(interrupted => interrupted.before == tests)
    expect updates.size > operations_after_last_look
    for interrupted in updates {
      expect expect_headings_to_be_found(interrupted.outcome.stdout, interrupted.after) == 2
    }
  })
}

test "output that looks like a wildcard, or can't be seen, is escaped" with scenarios {
  tests = "# Shows a note.\n$ show\n| title\n# the body\n| 6 in dir\n\n# Counts.\n$ count\n"
  run = "$ show\n> title\n> 2*3 in C:\\dir\n> ...\n> \x1b[1mnaïve \n$ count\n> \n> 0\n"
  with_two_runs(tests, run, run, () => {
    stdout = """
      --- a.t
      +++ a.t
      @@ -2,7 +2,11 @@
       $ show
       | title
       # the body
      -| 6 in dir
      +| 2\\*3 in C:\\\\dir
      +| \\...
      +| \\x1b[1mnaïve\\x20
      \x20
       # Counts.
       $ count
      +|
      +| 0
      a.t:2: updated: $ show
      a.t:8: updated: $ count
      2 updated, 0 already passing, 0 left alone (dry run: nothing was saved)

      """
    expect run_command("-n a.t run1") == CommandResult { stdout }
  })
}

test "each test gets its own outputs, even if its command is repeated" with scenarios {
  others = "$ quiet\n| ...\n| ok\n$ crash\n| old\n"
  first = "$ next\n> 1\n$ flaky\n> ok\n$ next\n> 2\n$ quiet\n$ crash\n> new\n"
  second = "$ other\n> x\n$ next\n> 1\n$ next\n> 2\n$ flaky\n> ok\n> retrying\n$ quiet\n"
  with_two_runs("$ next\n| 0\n$ flaky\n| ok\n$ next\n| 0\n{others}", first, second, () => {
    stdout = """
      a.t:1: updated: $ next
      a.t:3: left alone: $ flaky
        the runs disagree outside the wildcards
        run1 needs no more lines
        run2 needs | retrying
      a.t:5: updated: $ next
      a.t:7: left alone: $ quiet
        only ... would be left, and any output would pass
      a.t:10: left alone: $ crash
        run2 doesn't have this command as often as the test file
      2 updated, 0 already passing, 3 left alone

      """
    expect run_command("a.t run1 run2") == CommandResult { exit_code: 1, stdout }
    expect read_file("a.t") == "$ next\n| 1\n$ flaky\n| ok\n$ next\n| 2\n{others}"
  })
}

test "a recording that's cut short within a line changes nothing" with scenarios {
  with_two_runs("$ c\n| old\n", "$ c\n> new\n", "$ c\n> ne", () => {
    expect run_command("a.t run1 run2") == CommandResult {
      exit_code: 2,
      stdout: "0 updated, 0 already passing, 0 left alone\n",
      stderr: "update-expected: run2:2: the recording is cut short\n",
    }

    expect read_file("a.t") == "$ c\n| old\n"
  })
}

test "a file keeps its CR LF endings, and its last line gains one" with scenarios {
  run = "$ greet\n> hello\n> took 3 ms\n> bye\n"
  with_two_runs("# Greets.\r\n$ greet\r\n| hi\r\n| took * ms", run, run.replace("3", "4"), () => {
    expect run_command("a.t run1 run2") == CommandResult {
      stdout: "a.t:2: updated: $ greet\n1 updated, 0 already passing, 0 left alone\n",
    }

    expect read_file("a.t") == "# Greets.\r\n$ greet\r\n| hello\r\n| took * ms\r\n| bye\r\n"
    write_file("later", run.replace("3", "90"))
    expect run_command("a.t later")
      == CommandResult { stdout: "0 updated, 1 already passing, 0 left alone\n" }
  })
}
