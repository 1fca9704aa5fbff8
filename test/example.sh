#!/bin/sh
# Runs README.md's example through the built program, with real commands and real files.
set -eu
example=$(dirname "$0")/../example

cp "$example/demo.t" demo.t
chmod 640 demo.t
sh "$example/record.sh" demo.t > run1
sh "$example/record.sh" demo.t > run2
sed -e 's/^| Running with pid \*/| Started as process */' -e 's/^| done/| \\* all done \\*/' \
  demo.t > expected

code=0
"$PROGRAM" demo.t run1 run2 > report || code=$?
test "$code" = 1
diff expected demo.t
grep -qx '1 updated, 1 already passing, 1 left alone' report
ls -l demo.t | grep -q '^-rw-r-----'

# With nothing more to accept, the file isn't touched.
touch -t 200001010000 demo.t
code=0
"$PROGRAM" demo.t run1 run2 > report || code=$?
test "$code" = 1
test expected -nt demo.t
grep -qx '0 updated, 2 already passing, 1 left alone' report

# The recorder finds the commands that the tool does, and keeps every byte that they print.
printf '\357\273\277$ printf "a\\0b"\n' > odd.t
sh "$example/record.sh" odd.t > run
"$PROGRAM" odd.t run > report
grep -qxF '| a\x00b' odd.t

# --only compares bytes, even if its text is just a part of a character.
printf '$ a\n| cafe\n$ b\n| tea\n' > a.t
printf '$ a\n> caf\303\251\n$ b\n> milk\n' > run
code=0
"$PROGRAM" --only "$(printf 'f\303')" a.t run > report || code=$?
test "$code" = 1
printf '$ a\n| caf\303\251\n$ b\n| tea\n' | cmp - a.t
