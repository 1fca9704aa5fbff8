#!/bin/sh
# Checks that example/record.sh agrees with the tool on what a command is, and changes no output.
set -eu
record=$(dirname "$0")/../example/record.sh

# Each of these is the format of a whole test file, whose one test passes.
for file in '$ echo a\n| a\n' '$ echo a\r\n| a\r\n' '\357\273\277$ echo a\n| a\n' '$\n' '$ \n' \
  '$ true' '$ echo "a\rb"\n| a\\x0db\n' '$ echo \377\n| \\xff\n' '$  echo a \n| a\n' \
  '$ echo a; exit 3\n| a\n' '$ echo; echo\n|\n|\n' '$ printf a\n| a\n' '# $ echo a\n$ cat\n'; do
  printf "$file" > a.t
  sh "$record" a.t > run
  "$PROGRAM" a.t run | grep -qx '0 updated, 1 already passing, 0 left alone' ||
    { printf 'not recorded faithfully: %s\n' "$file"; exit 1; }
done

# Every byte but a line feed, at the start, in the middle and at the end of a line.
: > printed
echo '$ cat printed' > a.t
for byte in $(seq 0 9) $(seq 11 255); do
  octal=$(printf '\\%03o' "$byte")
  printf "${octal}a${octal}b${octal}\n" >> printed
  printf '| \\x%02xa\\x%02xb\\x%02x\n' "$byte" "$byte" "$byte" >> a.t
done
sh "$record" a.t > run
"$PROGRAM" a.t run | grep -qx '0 updated, 1 already passing, 0 left alone'

# The recorder finds the commands that the tool does, and keeps every byte that they print.
printf '\357\273\277$ printf "a\\0b"\n' > odd.t
sh "$record" odd.t > run
"$PROGRAM" odd.t run > report
grep -qxF '| a\x00b' odd.t
