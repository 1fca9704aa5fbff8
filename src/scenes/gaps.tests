// A failing line between two gaps, and then one beside a gap.
import server/scenarios { CommandResult, read_file, run_command, write_file }
import ../main { disagreement, file_of, with_tests, with_two_runs }

fn expect_replaced(failing: Str, replacement: Str) {
  stdout = """
    --- a.t
    +++ a.t
    @@ -1,4 +1,4 @@
     $ check
     | ...
    -| {failing}
    +| {replacement}
     | ...
    a.t:1: updated: $ check
    1 updated, 0 already passing, 0 left alone (dry run: nothing was saved)

    """
  expect run_command("--dry-run a.t run1 run2") == CommandResult { stdout }
  expect run_command("a.t run1 run2").exit_code == 0
  expect read_file("a.t") == file_of("|", [("check", "...;{replacement};...")])
}

const sort_left_alone = """
  a.t:1: left alone: $ check
    this line is between two ..., and no one printed line stands out to replace it, so edit it by hand
    | PASS sort

  """

test "a check on one line of a listing stays with that line" with scenarios {
  run = "PASS eval;FAIL sort;PASS export"
  with_tests([("check", "...;PASS sort;...", run, run)], () => {
    expect_replaced("PASS sort", "FAIL sort")
  })
}

test "a check on a listing keeps its wildcard, wherever each run prints its line" with scenarios {
  first = "test parse ok in 3 ms;test sort: FAILED in 7 ms;test export ok in 4 ms"
  second = "test export ok in 5 ms;test parse ok in 2 ms;test sort: FAILED in 9 ms"
  with_tests([("check", "...;test sort ok in * ms;...", first, second)], () => {
    expect_replaced("test sort ok in * ms", "test sort: FAILED in * ms")
  })
}

test "a check on a listing follows a name whose case has changed" with scenarios {
  run = "Checked parse: clean;Checked Search: clean;Checked upload: clean"
  with_tests([("check", "...;Checking search: clean;...", run, run)], () => {
    expect_replaced("Checking search: clean", "Checked Search: clean")
  })
}

test "a check on a line that has gone from a listing is left alone" with scenarios {
  check = file_of("|", [("check", "...;PASS sort;...")])
  run = file_of(">", [("check", "PASS eval;PASS export;PASS upload"), ("greet", "hello")])
  with_two_runs(check + "$ greet\n| hi\n", run, run, () => {
    expect run_command("a.t run1 run2") == CommandResult {
      exit_code: 1,
      stdout: "{sort_left_alone}a.t:5: updated: $ greet\n1 updated, 0 already passing, 1 left alone\n",
    }

    expect read_file("a.t") == check + "$ greet\n| hello\n"
    write_file("old", file_of(">", [("check", "PASS eval;PASS sort"), ("greet", "hello")]))
    expect run_command("a.t old")
      == CommandResult { stdout: "0 updated, 2 already passing, 0 left alone\n" }
  })
}

test "a check that two lines of a listing could replace is left alone" with scenarios {
  tests = file_of("|", [("check", "...;PASS sort;...")])
  run = file_of(">", [("check", "PASS export;FAIL sort")])
  with_two_runs(tests, run, run, () => {
    stdout = "{sort_left_alone}0 updated, 0 already passing, 1 left alone\n"
    expect run_command("a.t run1 run2") == CommandResult { exit_code: 1, stdout }
    expect read_file("a.t") == tests
  })
}

test "the report on a listing quotes the first check, and says if any line is like it"
    with scenarios {
  tests = file_of("|", [("check", "...;PASS sort;PASS merge;..."), ("remote", "...;PASS sort;...")])
  run = file_of(">", [
    ("check", "PASS eval;PASS cache;PASS upload"),
    ("remote", "connecting;timed out"),
  ])
  with_two_runs(tests, run, run, () => {
    rest = """
      a.t:6: left alone: $ remote
        this line is between two ..., and nothing like it was printed, so edit it by hand
        | PASS sort
      0 updated, 0 already passing, 2 left alone

      """
    expect run_command("a.t run1 run2")
      == CommandResult { exit_code: 1, stdout: sort_left_alone + rest }
    expect read_file("a.t") == tests
  })
}

test "a check on a listing that's now empty isn't deleted" with scenarios {
  tests = "$ check\n| start\n| ...\n| PASS sort\n| ...\n| end\n"
  run = file_of(">", [("check", "start;end")])
  with_two_runs(tests, run, run, () => {
    expect run_command("a.t run1 run2").exit_code == 1
    expect read_file("a.t") == tests
  })
}

test "output that varies in a failing line's place is never left to a gap" with scenarios {
  tests = file_of("|", [
    ("check", "hdr;...;OK"),
    ("sum", "...;checksum 12;end"),
    ("build", "start;reading config;...;end"),
  ])
  first = file_of(">", [
    ("check", "hdr;test a;test b;test a failed"),
    ("sum", "file a 1;file b 2;file sum 13;end"),
    ("build", "start;compiling a.c;compiling b.c;end"),
  ])
  second = file_of(">", [
    ("check", "hdr;test a;test b;test b failed"),
    ("sum", "file a 1;file b 2;file sum 14;end"),
    ("build", "start;compiling c.c;compiling d.c;end"),
  ])
  with_two_runs(tests, first, second, () => {
    stdout = disagreement("a.t:1", "check", ("run1", "test a failed"), ("run2", "test b failed"))
      + disagreement("a.t:5", "sum", ("run1", "file sum 13"), ("run2", "file sum 14"))
      + disagreement("a.t:9", "build", ("run1", "compiling a.c"), ("run2", "compiling c.c"))
      + "0 updated, 0 already passing, 3 left alone\n"
    expect run_command("a.t run1 run2") == CommandResult { exit_code: 1, stdout }
    expect read_file("a.t") == tests
  })
}

test "a line beside a gap can still go, be reworded or move" with scenarios {
  tests = file_of("|", [
    ("gone", "start;reading config;...;end"),
    ("reworded", "hdr;...;OK in * ms"),
    ("moved", "hdr;list;...;took * ms"),
  ])
  first = file_of(">", [
    ("gone", "start;end"),
    ("reworded", "hdr;test a;test b;done in 3 ms"),
    ("moved", "took 3 ms;hdr;list;test a;test b"),
  ])
  second = file_of(">", [
    ("gone", "start;end"),
    ("reworded", "hdr;test c;done in 5 ms"),
    ("moved", "took 4 ms;hdr;list;test c;test d"),
  ])
  with_two_runs(tests, first, second, () => {
    stdout = """
      --- a.t
      +++ a.t
      @@ -1,14 +1,13 @@
       $ gone
       | start
      -| reading config
       | ...
       | end
       $ reworded
       | hdr
       | ...
      -| OK in * ms
      +| done in * ms
       $ moved
      +| took * ms
       | hdr
       | list
       | ...
      -| took * ms
      a.t:1: updated: $ gone
      a.t:6: updated: $ reworded
      a.t:10: updated: $ moved
      3 updated, 0 already passing, 0 left alone (dry run: nothing was saved)

      """
    expect run_command("--dry-run a.t run1 run2") == CommandResult { stdout }
  })
}
