# Notes

## Open questions
- **SPEC.md gives no formats.** Those of test files, recordings and wildcards are our own.
- **What if a failing line is next to a `...`, and the output in its place varies?** The line may
  have gone, or it may have begun to vary, and the runs can't show which. We take it as a
  disagreement, since deleting the line would hide a flaky test. But if that output is unlike the
  failing line, and like other lines that a `...` covers, the line has gone and is deleted.
- **What if a failing line is between two `...`, and nothing like it was printed?** No line of the
  output is known to replace it, so the test is left alone and reported, even if the runs agree.

## Rules that must always hold
1. An updated expectation matches every supplied run of its test.
2. If my runs disagree outside the wildcards, the test is left alone and I'm told. No wildcard is
   invented to cover the difference.
3. My passing tests, commands and comments stay the same byte for byte.
4. Only the lines that fail are replaced, and my wildcards stay where they still match.
5. Output is never mistaken for a wildcard: a line that's written for me matches just that text.
6. An update never leaves me with a test that passes whatever is printed.
7. A test file is never left half written, and a dry run writes nothing.
