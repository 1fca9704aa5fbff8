// What a `*` matches, and where it goes when its line is reworded.
import server/scenarios { CommandResult, read_file, run_command, write_file }
import ../main { with_tests, with_two_runs }

test "a * matches part of a word" with scenarios {
  many = "a".repeat(200)
  hard = "...;{"*a".repeat(29)}*b;..."
  tests: List<(Str, Str, Str, Str)> = [
    ("start", "pid=* up in *ms", "pid=412 up in 3ms", "pid=9 up in 0.5ms"),
    ("save", "/tmp/*/out.txt", "/tmp/x7/out.txt", "/tmp/a/b/out.txt"),
    ("logs", "*.log [*:*]", "a.log.log [12:03]", "b.log [1:2:3]"),
    ("bold", `\**\*`, "*new*", "***"),
  ]
  first = "{many};{"a".repeat(61)}b"
  second = "{many};{many}b"
  with_tests(tests + [("hard", hard[..], first[..], second[..])], () => {
    expect run_command("a.t run1 run2")
      == CommandResult { stdout: "0 updated, 5 already passing, 0 left alone\n" }
  })
}

test "** is an error" with scenarios {
  run = "$ start\n> pid=4\n> **done**\n"
  with_two_runs("$ start\n| pid=*\n| **done**\n", run, run, () => {
    expect run_command("a.t run1") == CommandResult {
      exit_code: 2,
      stdout: "0 updated, 0 already passing, 0 left alone\n",
      stderr: "update-expected: a.t:3: ** isn't a wildcard, so write * for one, or \\* for a star\n",
    }
  })
}

test "a word with an inner * is kept where it still matches" with scenarios {
  tests: List<(Str, Str, Str, Str)> = [
    (
      "read",
      "cat: */a.toml: No such file",
      "cat: /tmp/x7/a.toml: not found",
      "cat: /tmp/k2/a.toml: not found",
    ),
    (
      "serve",
      "* level=info pid=* started",
      "12:00:01 pid=412 level=info running",
      "12:00:09 pid=9 level=info running",
    ),
    ("quick", "ok (*s)", "PASS (0.00s)", "PASS (0.00s)"),
    ("crash", "done in *s", "found errors", "found errors"),
    ("empty", "owner id=*", "owner id=", "owner id="),
    ("lone", "took * ms", "took 12ms", "took 13ms"),
  ]
  with_tests(tests, () => {
    stdout = """
      --- a.t
      +++ a.t
      @@ -1,12 +1,12 @@
       $ read
      -| cat: */a.toml: No such file
      +| cat: */a.toml: not found
       $ serve
      -| * level=info pid=* started
      +| * pid=* level=info running
       $ quick
      -| ok (*s)
      +| PASS (*s)
       $ crash
      -| done in *s
      +| found errors
       $ empty
      -| owner id=*
      +| owner id=
       $ lone
      -| took * ms
      +| took *
      a.t:1: updated: $ read
      a.t:3: updated: $ serve
      a.t:5: updated: $ quick
      a.t:7: updated: $ crash
      a.t:9: updated: $ empty
      a.t:11: updated: $ lone
      6 updated, 0 already passing, 0 left alone (dry run: nothing was saved)

      """
    expect run_command("--dry-run a.t run1 run2") == CommandResult { stdout }
  })
}

test "an inner * finds its place in a word that has changed" with scenarios {
  tests: List<(Str, Str, Str, Str)> = [
    (
      "get",
      `{"id":*,"n":3,"status":"ok"}`,
      `{"id":17,"n":4,"state":"ok"}`,
      `{"id":18,"n":4,"state":"ok"}`,
    ),
    ("save", "wrote /tmp/*/out.txt", "wrote /tmp/x7/result.txt", "wrote /tmp/k2/result.txt"),
    ("login", "id=* n=3", "session=17 n=3", "session=18 n=3"),
    ("find", "job 1:*:all", "job 1:17:*.c", "job 1:18:*.c"),
  ]
  with_tests(tests, () => {
    report = """
      a.t:1: updated: $ get
      a.t:3: updated: $ save
      a.t:5: updated: $ login
      a.t:7: updated: $ find
      4 updated, 0 already passing, 0 left alone

      """
    expect run_command("a.t run1 run2") == CommandResult { stdout: report }

    // Later runs pass with other values, and the star that was printed only matches a star.
    later = "$ get\n> "
      + `{"id":900,"n":4,"state":"ok"}`
      + "\n$ save\n> wrote /tmp/q/result.txt\n"
      + "$ login\n> session=5 n=3\n$ find\n"
    write_file("later", "{later}> job 1:19:main.c\n")
    write_file("later2", "{later}> job 1:20:main.c\n")
    stdout = """
      --- a.t
      +++ a.t
      @@ -5,4 +5,4 @@
       $ login
       | session=* n=3
       $ find
      -| job 1:*:\\*.c
      +| job 1:*:main.c
      a.t:7: updated: $ find
      1 updated, 3 already passing, 0 left alone (dry run: nothing was saved)

      """
    expect run_command("--dry-run a.t later later2") == CommandResult { stdout }
  })
}

test "a line with an inner * is found in a listing, and isn't lost if it has moved" with scenarios {
  tests: List<(Str, Str, Str, Str)> = [
    (
      "check",
      "...;test sort ok (*ms);...",
      "test parse ok (3ms);test sort FAILED (7ms);test export ok (4ms)",
      "test export ok (5ms);test parse ok (2ms);test sort FAILED (9ms)",
    ),
    ("build", "took *ms;fetch;link;...", "fetch;link;took 3ms", "fetch;link;took 4ms"),
  ]
  with_tests(tests, () => {
    stdout = """
      --- a.t
      +++ a.t
      @@ -1,6 +1,6 @@
       $ check
       | ...
      -| test sort ok (*ms)
      +| test sort FAILED (*ms)
       | ...
       $ build
       | took *ms
      a.t:1: updated: $ check
      a.t:5: left alone: $ build
        this line has moved to where only ... would cover it, so edit it by hand
        | took *ms
      1 updated, 0 already passing, 1 left alone (dry run: nothing was saved)

      """
    expect run_command("--dry-run a.t run1 run2") == CommandResult { exit_code: 1, stdout }
  })
}

test "runs that disagree within a word are reported, with the word that lost its *" with scenarios {
  tests: List<(Str, Str, Str, Str)> = [
    ("get", `{"id":*,"status":"ok"}`, `{"id":17,"status":"failed"}`, `{"id":18,"status":"error"}`),
    ("list", `{"id":*,"n":3}`, `{"n":4,"ok":true}`, `{"n":5,"ok":true}`),
    ("count", "id=* n=3", "n=4", "n=5"),
    ("time", "pid=* took *ms", "pid=7 took 30us", "pid=8 took 76us"),
  ]
  with_tests(tests, () => {
    before = read_file("a.t")
    stdout = """
      a.t:1: left alone: $ get
        the runs disagree outside the wildcards
        run1 needs | \{"id":*,"status":"failed"}
        run2 needs | \{"id":*,"status":"error"}
      a.t:3: left alone: $ list
        the runs disagree outside the wildcards
        run1 needs | \{"n":4,"ok":true}
        run2 needs | \{"n":5,"ok":true}
        no place was found for a * in \{"id":*,"n":3}
      a.t:5: left alone: $ count
        the runs disagree outside the wildcards
        run1 needs | n=4
        run2 needs | n=5
        no place was found for a * in id=*
      a.t:7: left alone: $ time
        the runs disagree outside the wildcards
        run1 needs | pid=* took 30us
        run2 needs | pid=* took 76us
        no place was found for a * in *ms
      0 updated, 0 already passing, 4 left alone

      """
    expect run_command("a.t run1 run2") == CommandResult { exit_code: 1, stdout }
    expect read_file("a.t") == before
  })
}

test "a * can go to the wrong word, and a recording that's cut between lines looks whole"
    with scenarios {
  tests = "$ check\n| ...\n| took * ms\n$ log\n| * INFO ready\n$ cut\n| one\n| two\n"
  run = "$ check\n> test a\n> test a failed\n$ log\n> v2 2027-01-07 INFO ready\n$ cut\n> one\n"
  with_two_runs(tests, run, run.replace("a failed", "b failed"), () => {
    stdout = """
      --- a.t
      +++ a.t
      @@ -1,8 +1,7 @@
       $ check
       | ...
      -| took * ms
      +| test * failed
       $ log
      -| * INFO ready
      +| * 2027-01-07 INFO ready
       $ cut
       | one
      -| two
      a.t:1: updated: $ check
      a.t:4: updated: $ log
      a.t:6: updated: $ cut
      3 updated, 0 already passing, 0 left alone (dry run: nothing was saved)

      """
    expect run_command("--dry-run a.t run1 run2") == CommandResult { stdout }
  })
}
