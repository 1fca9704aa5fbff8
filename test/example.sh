#!/bin/sh
# Runs README.md's example through the built program, with real commands and real files.
set -eu
example=$(dirname "$0")/../example

cp "$example/demo.t" demo.t
chmod 640 demo.t
sh "$example/record.sh" demo.t > run1
sh "$example/record.sh" demo.t > run2
sed -e 's/^| Running with pid \*/| Started as process */' -e 's/^| done/| \\* all done \\*/' \
  demo.t > expected

code=0
"$PROGRAM" demo.t run1 run2 > report || code=$?
test "$code" = 1
diff expected demo.t
grep -qx '1 updated, 1 already passing, 1 left alone' report
ls -l demo.t | grep -q '^-rw-r-----'

# With nothing more to accept, the file isn't touched.
touch -t 200001010000 demo.t
code=0
"$PROGRAM" demo.t run1 run2 > report || code=$?
test "$code" = 1
test expected -nt demo.t
grep -qx '0 updated, 2 already passing, 1 left alone' report
