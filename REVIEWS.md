# Reviews

## 2027-01-07, of commit 7ef0745

Two bugs, both of which need a very large test. None was found at ordinary sizes.

### What was tried
- 400,000 random tests, with and without `--only` and with the runs in both orders, against a
  separate matcher. None panicked, no update failed its runs, and no other test's lines changed.
- About 70 cases by hand: moved, repeated and swapped lines, odd texts for `--only`, Unicode, CR LF,
  a byte order mark, and the limits that README.md and NOTES.md name.
- Links, pipes, odd file names, recordings inside the tests' folder, a failed write, 100 kills during
  an update, and eight updates at once, each with its own `--only`. Nothing was lost.
- Long expectations, outputs and lines, and 300 runs of one test.

### Bug 1: beside a very long `...`, removing ten lines rewrites the whole test

    { echo '$ c'; seq -f '| step %g ok' 499; echo '# about step 500'
      seq -f '| step %g ok' 500 1000; echo '| ...'; } > a.t
    { echo '$ c'; seq -f '> step %g ok' 11 1000; seq -f '> log %g' 100000; } > run1
    cp run1 run2
    tmp/main a.t run1 run2

**Right:** steps 1 to 10 are removed, and nothing else changes, as happens with 90,000 `log` lines.
SPEC.md replaces "only the lines that fail", and so does rule 4 in NOTES.md. Its exception is for
thousands of changed lines, and here there are ten. README.md gives a larger size as workable.

**Seen:** `1 updated`, exit 0, and no warning. `log 1` to `log 10`, which the `...` covered, are
written out as new checks. The lines that still match are replaced, so `# about step 500` now stands
above `step 510 ok`.

At that size, these also go wrong:
- With `--only step`, the test is held back, though each change that it needs mentions `step`.
- If only steps 1 to 8 have gone, and run2's `log` lines all end in ` x`, the report says that "the
  runs disagree outside the wildcards". They differ only under the `...`.
- Take steps 0 to 999, with a `...` that covers nothing after every 50th, and change just one line
  above them. The test is left alone, and the report blames `step 401 ok`, which is still printed.

### Bug 2: one changed line in a long JSON log takes over a minute

    log() { seq -f "$1"' {"time":"'"$2"'","level":"info","logger":"com.example.server.RequestHandler","thread":"main","msg":"request %g ok"}' $3 $4; }
    { echo '$ c'; log '|' '*' 1 1000; echo '| end'; echo '| ...'; } > a.t
    for n in 1 2; do
      time=2027-01-07T10:00:0$n.123Z
      { echo '$ c'; log '>' $time 1 1000; echo '> fin'; log '>' $time 1001 200000; } > run$n
    done
    tmp/main a.t run1 run2

**Right:** `end` becomes `fin` in "a few seconds", as README.md says of 1,000 expected lines against
200,000. With short lines, that size took 3 seconds.

**Seen:** the right file, after about 70 seconds. With plain log lines of about 70 bytes, 16.

### For the owner to decide
Each of these follows README.md or NOTES.md, and is saved with exit 0 and no warning. Commas separate
lines, and `/` separates runs.

With `--only`, a real failure can still be accepted:

| `--only` | Expected | Printed | Saved |
|-|-|-|-|
| `colour` | `colour test passed`, `a`, `b` | `size test failed`, `a`, `b`, `colour test passed` | as printed |
| `warning` | `0 errors` | `warning: x` | as printed |
| `colour` | `OK`, `...` | `warning: colour`, `FAILED` | `warning: colour`, `...` |
| `colo` | `color: red`, `a`, `b` | `PANIC`, `a`, `b`, `colour: red` | as printed |

The first is the nearest to a bug. The ticket says that a line that moves is removed and added, so
`size test failed` would be a new line that doesn't mention `colour`. NOTES.md makes an exception
because the two lines are alike, which most lines of a listing are. In the other three, a line
counts as replaced by one that's nothing like it.

A check can be lost, or a result that varies can be hidden:

| Expected | Printed | Saved |
|-|-|-|
| `hdr`, `...`, `OK` | `hdr`, `test a`, `test b`, `test a failed` / the same with `test b failed` | `hdr`, `...` |
| `sort * PASS` | `sort FAIL` / `sort ERROR` | `sort *` |
| `took * ms` | `error 5` / `error 6` | `error *` |
| `id=*` | `pid=1,ok` / `pid=2,bad` | `pid=*` |
| `job id=* n=3` | `job n=4` / `job n=5` | `job n=*` |
| `tests`, `PASS sort`, `...` | `tests`, `PASS export`, `PASS eval`, `FAIL sort` | `tests`, `PASS export`, `...` |
| `...`, `PASS sort`, `...` | `PASS export`, `x` | `...`, `PASS export`, `...` |
| `ok`, `a`, `b`, `...`, `*` | `a`, `b`, `ok`, `x` | `a`, `b`, `...`, `*` |

A recording that's cut short at the end of a line looks whole. If it's the only run, or all are cut
at the same place, the rest of that test's expected lines are deleted.
