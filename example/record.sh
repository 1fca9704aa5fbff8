#!/bin/sh
# Usage: record.sh TEST-FILE > RECORDING
#
# Runs each command of a test file in a new shell, and prints a recording of its output.
set -e

tr -d '\r' < "$1" | sed -n 's/^\$ //p' | while IFS= read -r command || [ -n "$command" ]; do
  printf '$ %s\n' "$command"
  sh -c "$command" < /dev/null 2>&1 | while IFS= read -r line || [ -n "$line" ]; do
    printf '> %s\n' "$line"
  done
done
