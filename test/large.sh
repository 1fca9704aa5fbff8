#!/bin/sh
# Runs inputs that are far larger than hand-written tests through the built program.
set -eu

# Prints the format, for each number from 1 to the count.
repeat() { awk -v count="$1" -v format="$2" 'BEGIN { for (i = 1; i <= count; i++) printf format, i, i }'; }

check() {
  "$PROGRAM" "$@" a.t run1 run2 > report
  cmp expected a.t
}

# Many tests, all reworded.
repeat 20000 '# test %d\n$ run %d\n| took * ms\n' > a.t
repeat 20000 '# test %d\n$ run %d\n| done in * ms\n' > expected
repeat 20000 '$ run %d\n> done in 1%d ms\n' > run1
repeat 20000 '$ run %d\n> done in 2%d ms\n' > run2
check

# The same, where --only accepts one test in ten and holds back the others.
repeat 20000 '$ run %d\n| took * ms for %d.\n' > a.t
repeat 20000 '$ run %d\n> done in 1 ms for %d.\n' > run1
repeat 20000 '$ run %d\n> done in 2 ms for %d.\n' > run2
sed '/0\.$/s/took/done in/' a.t > expected
code=0
"$PROGRAM" --only 0. a.t run1 run2 > report || code=$?
test "$code" = 1
grep -qx '2000 updated, 0 already passing, 18000 left alone' report
cmp expected a.t

# Many new lines, each of which mentions only the last of many texts.
printf '$ run\n| first\n' > a.t
{ cat a.t; repeat 100000 '| line %d\n'; } > expected
{ printf '$ run\n> first\n'; repeat 100000 '> line %d\n'; } | tee run1 > run2
check $(repeat 100 ' --only unused%d') --only line

# A long expectation, with a change at each end.
{ echo '$ run'; echo '| first'; repeat 100000 '| line %d took *\n'; } > a.t
{ echo '$ run'; repeat 100000 '| line %d took *\n'; echo '| last'; } > expected
for run in 1 2; do
  { echo '$ run'; repeat 100000 "> line %d took $run%d\n"; echo '> last'; } > run$run
done
check

# A long expectation, with every line reworded.
{ echo '$ run'; repeat 3000 '| step %d took * ms\n'; } > a.t
{ echo '$ run'; repeat 3000 '| step %d done in * ms\n'; } > expected
for run in 1 2; do { echo '$ run'; repeat 3000 "> step %d done in $run%d ms\n"; } > run$run; done
check

# A reworded line in the middle of a long output that varies.
printf '$ run\n| ...\n| Total: * files\n| ...\n' > a.t
printf '$ run\n| ...\n| In total, * files\n| ...\n' > expected
for run in 1 2; do
  { echo '$ run'; repeat ${run}00000 "> noise $run%d\n"; echo "> In total, $run files"
    repeat 200000 '> more %d\n'; } > run$run
done
check

# Many checks on a long listing, each between its own gaps, and then all together.
listing() { repeat 50000 "> PASS a$1_%d\n"; repeat 100 '> FAIL sort_%d\n'; repeat 50000 '> PASS b%d\n'; }
for run in 1 2; do { echo '$ run'; listing $run; } > run$run; done
{ printf '$ run\n| ...\n'; repeat 100 '| PASS sort_%d\n| ...\n'; } > a.t
sed s/PASS/FAIL/ a.t > expected
check
{ printf '$ run\n| ...\n'; repeat 100 '| PASS sort_%d\n'; echo '| ...'; } > a.t
sed s/PASS/FAIL/ a.t > expected
check

# A check that has moved into a long listing, past many lines that are kept and many that are new.
{ printf '$ run\n| PASS *\n| a\n| b\n'; repeat 100 '| line %d took *\n'; echo '| ...'; } > a.t
cp a.t expected
for run in 1 2; do
  { echo '$ run'; repeat 100000 '> new line %d\n'; printf '> a\n> b\n'
    repeat 100 "> line %d took $run\n"; repeat 100000 '> PASS %d\n'; } > run$run
done
code=0
"$PROGRAM" a.t run1 run2 > report || code=$?
test "$code" = 1
grep -qxF '  | PASS *' report
cmp expected a.t

# Thirty inner wildcards, against long words that nearly match them. They get a second of CPU time.
long=$(repeat 100000 a)
short=$(repeat 30000 a)
printf '$ run\n| ...\n| %s\n| %s\n' "$(repeat 29 '*a')*b" "*${short}b$(repeat 29 '*a')" > a.t
cp a.t expected
printf '$ run\n> %s\n> %s\n> %s\n' "$long" "${long}b" "${long}b$(repeat 58 a)" | tee run1 > run2
(ulimit -t 1; check)
grep -qx '0 updated, 1 already passing, 0 left alone' report

# Thirty inner wildcards, each of which finds its place in a long word that has changed.
fields=$(repeat 30 '"k%d":*,')
rest=$(repeat 10000 '"n%d":0,')
printf '$ run\n| {%s"status":"ok"}\n' "$fields" > a.t
printf '$ run\n| {%s%s"state":"ok"}\n' "$fields" "$rest" > expected
for run in 1 2; do
  printf '$ run\n> {%s%s"state":"ok"}\n' "$(repeat 30 "\"k%d\":$run%d,")" "$rest" > run$run
done
check
