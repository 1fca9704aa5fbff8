#!/bin/sh
# Checks that --only compares bytes, even if its text is just a part of a character.
set -eu

printf '$ a\n| cafe\n$ b\n| tea\n' > a.t
printf '$ a\n> caf\303\251\n$ b\n> milk\n' > run
code=0
"$PROGRAM" --only "$(printf 'f\303')" a.t run > report || code=$?
test "$code" = 1
printf '$ a\n| caf\303\251\n$ b\n| tea\n' | cmp - a.t
