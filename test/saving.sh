#!/bin/sh
# Checks what README.md says about saving, on real files and a real pipe.
set -eu

# Saving a file breaks its hard links.
printf '$ greet\n| hi\n' > old
printf '$ greet\n| hello\n' > new
printf '$ greet\n> hello\n' > run
cp old a.t
ln a.t link
"$PROGRAM" a.t run > report
cmp new a.t
cmp old link

# Closing the output stops a folder's update between files. The report is more than a pipe holds.
mkdir tests runs
padding=$(printf '%020000d' 0)
for n in $(seq 10 49); do
  printf '$ greet %s\n| hi\n' "$padding" > "tests/$n.t"
  printf '$ greet %s\n> hello\n' "$padding" > "runs/$n.t.out"
done
cp tests/10.t old
sed 's/hi$/hello/' old > new
{ code=0; "$PROGRAM" tests runs || code=$?; echo "$code" > code; } | head -n 1 > report
test "$(cat code)" = 141
cmp new tests/10.t
cmp old tests/49.t
test "$(ls -A tests | wc -l)" -eq 40
for file in tests/*; do cmp -s old "$file" || cmp new "$file"; done
