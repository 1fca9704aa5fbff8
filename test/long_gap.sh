#!/bin/sh
# With few changed lines, the answer is the same however much a `...` covers.
set -eu

steps() { seq -f "$1 step %g ok" "$2" "$3"; }

check() {
  cp before a.t
  "$PROGRAM" "$@" a.t run1 run2 > report
  cmp expected a.t
}

# The first ten steps have gone, and then the first eight, while the logs differ.
{ echo '$ c'; steps '|' 1 499; echo '# about step 500'; steps '|' 500 1000; echo '| ...'; } > before
sed 2,11d before > expected
{ echo '$ c'; steps '>' 11 1000; seq -f '> log %g' 100000; } | tee run1 > run2
check
check --only step

sed 2,9d before > expected
{ echo '$ c'; steps '>' 9 1000; seq -f '> log %g' 200000; } > run1
sed '/^> log/s/$/ x/' run1 > run2
check

# One line has changed, above many gaps that cover nothing.
{ printf '$ c\n| old\n'; steps '|' 0 999 | awk '{ print } NR % 50 == 0 { print "| ..." }'; } > before
sed s/old/new/ before > expected
{ printf '$ c\n> new\n'; steps '>' 0 999; seq -f '> log %g' 100000; } | tee run1 > run2
check
