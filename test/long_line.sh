#!/bin/sh
# Updates single lines of about a megabyte, each within ten seconds of CPU time.
set -eu

# Prints the row as often as the count says, with its number in place of %d.
rows() { awk -v count="$1" -v row="$2" 'BEGIN { for (i = 1; i <= count; i++) printf "{" row "}, ", i }'; }

# Takes the old line and the new one. The runs print the two values in place of the `*`.
check() {
  printf '$ c\n| %s\n' "$1" > a.t
  printf '$ c\n| %s\n' "$2" > expected
  printf '$ c\n> %s\n' "$2" | sed "s/\*/$3/g" > run1
  printf '$ c\n> %s\n' "$2" | sed "s/\*/$4/g" > run2
  (ulimit -t 10; "$PROGRAM" a.t run1 run2 > report)
  cmp expected a.t
}

short='"id": %d, "name": "x"'
long='"id": %d, "name": "x", "ok": true'

# Every row gains a field.
check "{\"time\": \"*\", \"rows\": [$(rows 30000 "$short")]}" \
  "{\"time\": \"*\", \"rows\": [$(rows 30000 "$long")]}" 10:01 10:02

# The rows gain a field or lose one, and have ids or are all the same. The value doesn't vary, so the
# `*` is only kept if the words around it are lined up.
for id in %d 1; do
  few=$(rows 15000 "\"id\": $id, \"name\": \"x\"")
  more=$(rows 15000 "\"id\": $id, \"name\": \"x\", \"ok\": true")
  check "$few$few took * ms" "$more$more took * ms" 3 3
  check "$more took * ms $more." "$few took * ms $few." 3 3
  check "$few{\"id\": * \"name\": \"x\"}, $few." "$more{\"id\": * \"name\": \"x\"}, $few." 3 3
done

# Many words are added in one place, and then every word changes but those beside the `*`.
check "took * ms $(rows 30000 "$short")." "$(rows 30000 'a%d b c') took * ms $(rows 30000 "$short")." 3 3
check "took * ms $(rows 30000 'a%d b c')." "took * ms $(rows 30000 'd%d e f g h')." 3 3
