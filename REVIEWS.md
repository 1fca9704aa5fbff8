# Reviews

## 2027-01-07, of commit 7ef0745

Two bugs, both of which need a very large test. None was found at ordinary sizes.

### What was tried
- 400,000 random tests, with and without `--only` and with the runs in both orders, against a
  separate matcher. None panicked, no update failed its runs, and no other test's lines changed.
- About 70 cases by hand: moved, repeated and swapped lines, odd texts for `--only`, Unicode, CR LF,
  a byte order mark, and the limits that README.md and NOTES.md name.
- Links, pipes, odd file names, recordings inside the tests' folder, a failed write, 100 kills during
  an update, and eight updates at once, each with its own `--only`. Nothing was lost.
- Long expectations, outputs and lines, and 300 runs of one test.

### Bug 1: beside a very long `...`, removing ten lines rewrites the whole test

    { echo '$ c'; seq -f '| step %g ok' 499; echo '# about step 500'
      seq -f '| step %g ok' 500 1000; echo '| ...'; } > a.t
    { echo '$ c'; seq -f '> step %g ok' 11 1000; seq -f '> log %g' 100000; } > run1
    cp run1 run2
    tmp/main a.t run1 run2

**Right:** steps 1 to 10 are removed, and nothing else changes, as happens with 90,000 `log` lines.
SPEC.md replaces "only the lines that fail", and so does rule 4 in NOTES.md. Its exception is for
thousands of changed lines, and here there are ten. README.md gives a larger size as workable.

**Seen:** `1 updated`, exit 0, and no warning. `log 1` to `log 10`, which the `...` covered, are
written out as new checks. The lines that still match are replaced, so `# about step 500` now stands
above `step 510 ok`.

At that size, these also go wrong:
- With `--only step`, the test is held back, though each change that it needs mentions `step`.
- If only steps 1 to 8 have gone, and run2's `log` lines all end in ` x`, the report says that "the
  runs disagree outside the wildcards". They differ only under the `...`.
- Take steps 0 to 999, with a `...` that covers nothing after every 50th, and change just one line
  above them. The test is left alone, and the report blames `step 401 ok`, which is still printed.

### Bug 2: one changed line in a long JSON log takes over a minute

    log() { seq -f "$1"' {"time":"'"$2"'","level":"info","logger":"com.example.server.RequestHandler","thread":"main","msg":"request %g ok"}' $3 $4; }
    { echo '$ c'; log '|' '*' 1 1000; echo '| end'; echo '| ...'; } > a.t
    for n in 1 2; do
      time=2027-01-07T10:00:0$n.123Z
      { echo '$ c'; log '>' $time 1 1000; echo '> fin'; log '>' $time 1001 200000; } > run$n
    done
    tmp/main a.t run1 run2

**Right:** `end` becomes `fin` in "a few seconds", as README.md says of 1,000 expected lines against
200,000. With short lines, that size took 3 seconds.

**Seen:** the right file, after about 70 seconds. With plain log lines of about 70 bytes, 16.

### For the owner to decide
Each of these follows README.md or NOTES.md, and is saved with exit 0 and no warning. Commas separate
lines, and `/` separates runs.

With `--only`, a real failure can still be accepted:

| `--only` | Expected | Printed | Saved |
|-|-|-|-|
| `colour` | `colour test passed`, `a`, `b` | `size test failed`, `a`, `b`, `colour test passed` | as printed |
| `warning` | `0 errors` | `warning: x` | as printed |
| `colour` | `OK`, `...` | `warning: colour`, `FAILED` | `warning: colour`, `...` |
| `colo` | `color: red`, `a`, `b` | `PANIC`, `a`, `b`, `colour: red` | as printed |

The first is the nearest to a bug. The ticket says that a line that moves is removed and added, so
`size test failed` would be a new line that doesn't mention `colour`. NOTES.md makes an exception
because the two lines are alike, which most lines of a listing are. In the other three, a line
counts as replaced by one that's nothing like it.

A check can be lost, or a result that varies can be hidden:

| Expected | Printed | Saved |
|-|-|-|
| `hdr`, `...`, `OK` | `hdr`, `test a`, `test b`, `test a failed` / the same with `test b failed` | `hdr`, `...` |
| `sort * PASS` | `sort FAIL` / `sort ERROR` | `sort *` |
| `took * ms` | `error 5` / `error 6` | `error *` |
| `id=*` | `pid=1,ok` / `pid=2,bad` | `pid=*` |
| `job id=* n=3` | `job n=4` / `job n=5` | `job n=*` |
| `tests`, `PASS sort`, `...` | `tests`, `PASS export`, `PASS eval`, `FAIL sort` | `tests`, `PASS export`, `...` |
| `...`, `PASS sort`, `...` | `PASS export`, `x` | `...`, `PASS export`, `...` |
| `ok`, `a`, `b`, `...`, `*` | `a`, `b`, `ok`, `x` | `a`, `b`, `...`, `*` |

A recording that's cut short at the end of a line looks whole. If it's the only run, or all are cut
at the same place, the rest of that test's expected lines are deleted.

## 2027-01-07, second review, of commit 129e00f

Three more bugs, numbered on from the first review's. Bug 3 is a wrong answer on a three-line test,
and the other two are slow cases on very large ones. The code hasn't changed since the first review,
and its two bugs weren't tried again.

### What was tried
- 110,000 tests built from a known answer: lines that are reworded, added, removed or reordered,
  with and without a `...`, and words that change or begin to vary. Reordering found bug 3.
- 150,000 small random tests with three runs each. Reordering or repeating the runs never changed
  what was saved, as many lines as could match in order were kept, and rule 8 in NOTES.md held.
- 4,000 random files with mixed endings, and output that looks like a test file or a diff. A dry run
  exited as the real one did, and a second update changed nothing. For 1,900 plain ones, the diff
  gave the saved file when it was applied.
- Forms of the options, odd paths to a folder, 5,000 files in one, permissions, a 255-byte name, and
  a full or closed output. Nothing was lost.
- Lines with very many words, and long tests in which every line changes.

### Bug 3: when two similar lines change places, a `*` goes to the wrong one

    printf '$ c\n| passed: *\n| skipped: 2\n| failed: 0\n' > a.t
    printf '$ c\n> failed: 0\n> skipped: 2\n> passed: 12\n' | tee run1 > run2
    tmp/main a.t run1 run2

**Right:** `failed: 0`, `skipped: 2`, `passed: *`. Every expected line is still printed, and only
the order has changed. SPEC.md keeps "wildcards that still match", as does rule 4 in NOTES.md, which
also says that a line with a `*` and some text of its own "follows its output to a new position".

**Seen:** `failed: *`, `skipped: 2`, `passed: 12`, with exit 0 and no warning. The check on failures
is gone, so a later run with `failed: 9` passes. The number that was free to vary is now fixed.

With the same test:
- If the runs print `failed: 1` and `failed: 2`, it's saved the same way. They disagree where the
  test had no wildcard, so by rule 2 it should be left alone.
- If they print `passed: 12` and `passed: 13`, the report says that "the runs disagree outside the
  wildcards". They differ only under the `*`.

An inner `*` goes wrong too, as with `passed=*` and `failed=0`. README.md says that a similar line
in a moved line's old place counts as its replacement, but only for counting changes for `--only`.
And here that similar line isn't a rewording: it's another of the test's own lines, unchanged.

### Bug 4: one long line with a `*` takes minutes and 7 GB

    rows() { seq -s ', ' -f '{"id": %g, "name": "x"'"$1"'}' 30000; }
    printf '$ c\n| {"time": "*", "rows": [%s]}\n' "$(rows)" > a.t
    for n in 1 2; do
      printf '$ c\n> {"time": "10:0%s", "rows": [%s]}\n' $n "$(rows ', "ok": true')" > run$n
    done
    tmp/main a.t run1 run2

**Right:** the line gains its new field in a few seconds at most. It's 830 KB of JSON, and with a
fixed time in place of the `*` it takes 0.2 seconds and 17 MB. README.md puts a test's cost down to
its number of lines, and only warns of a word that has thousands of `*` or repeats.

**Seen:** it's updated and keeps its `*`, after 140 seconds and 7 GB. A similar line of 300 KB took
15 seconds and 800 MB.

### Bug 5: replacing every line of a long test with wildcards takes minutes

    { echo '$ c'; seq -f '| * step %g' 50000; } > a.t
    { echo '$ c'; seq -f '> 2027-01-07T10:00:00.%gZ wholly different' 50000; } | tee run1 > run2
    tmp/main a.t run1 run2

**Right:** seconds. README.md says that the time is in proportion to the lines, "times how many more
or fewer were printed", and here the counts are equal. Rewording 30,000 lines takes 6 seconds.

**Seen:** it's updated after about 160 seconds.

### For the owner to decide
The report gives line numbers from before the update. If an earlier test has grown or shrunk, a test
that's left for you to edit by hand is no longer on the line that's named.

These are saved with exit 0 and no warning, and no rule clearly forbids them. Commas separate lines,
and `/` separates runs.

| Expected | Printed | Saved |
|-|-|-|
| `...`, `OK` | `x`, `FAILED (1)`, an empty line / the same with `(2)` | `...`, an empty line |
| `user * logged in`, `...` | `Downloading d2a97b4` / `Downloading e8dd2e0` | `Downloading *`, `...` |
| `* logged in` | `user ann logged in`, in both runs | `user ann logged in` |
| `* INFO ready` | `v2 2027-01-07 INFO ready`, in both runs | `* 2027-01-07 INFO ready` |
| `old` | `café`, a space and the byte 0xff | `caf\xc3\xa9 \xff` |

- In the first, a result that varies is hidden. Without the empty line, the test is left alone.
- In the third and fourth, a message gains a word in front, and the `*` leaves its value, though the
  words after it show where it belongs. The test then fails for another user, or on the next day.
- In the last, one bad byte gets the line's valid characters escaped too, so `--only café` holds the
  test back. A left-to-right mark gets them escaped as well.
