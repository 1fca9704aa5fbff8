#!/bin/sh
# Usage: record.sh TEST-FILE > RECORDING
#
# Runs each command of a test file in a new shell, and prints a recording of its output.
set -e

byte_order_mark=$(printf '\357\273\277')
carriage_return=$(printf '\r')
commands=$(LC_ALL=C sed -n -e "1s/^$byte_order_mark//" -e "s/$carriage_return\$//" \
  -e 's/^\$$/$ /' -e '/^\$ /p' < "$1")
[ -n "$commands" ] || exit 0

# The shell's read would drop zero bytes, so sed marks the output. The echo ends its last line, and
# is deleted again if that had ended already.
printf '%s\n' "$commands" | while IFS= read -r line; do
  printf '%s\n' "$line"
  { sh -c "${line#??}" < /dev/null 2>&1 || true; echo; } | LC_ALL=C sed -e '${/^$/d;}' -e 's/^/> /'
done
