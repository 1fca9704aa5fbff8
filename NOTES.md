# Notes

## Rules that must always hold
1. An updated expectation matches every supplied run of its test, however many there are.
2. If my runs disagree outside the wildcards, even within one word, the test is left alone and I'm
   told. No wildcard is invented to cover the difference.
3. My commands, my comments, my passing tests and the tests that are left alone stay the same byte
   for byte.
4. Only the lines that fail are replaced. My wildcards stay where they still match, and a `...` is
   always kept.
5. Output is never mistaken for a wildcard, even right beside one: text that's written for me
   matches just that text.
6. An update never leaves me with a test that passes whatever is printed. If only `...` would be
   left, the test is left alone.
7. A test file is never left half written, and a dry run writes nothing.
8. A check that stands alone between two `...` is never moved to a line that shares with it only
   what other printed lines have too.
9. An update never leaves only a `...` to match a line that I checked for and that every run still
   prints. README.md says which lines count.
10. An update never widens an inner `*`: it keeps the byte or word edge that it had on each side, or
    it's dropped. A lone `*` never becomes an inner one.
11. With `--only`, a change that mentions none of my texts is never made, and leaving such a test
    alone is all that the option does. README.md says what a change is, and when it mentions a text.
12. A `*` whose line has only moved never goes to another line. A line that still matches where it
    stands hasn't moved, by rule 4.
13. A line that has gone from beside a `...` is never deleted while the output in its place varies.
14. Each heading in the report names the line where I'll find that command.

## Other rules

### Files and recordings
- Tests are found in a recording by their command. A repeated command is paired in order. If any
  run lacks a test's command, or has it a different number of times, the test is left alone.
  Commands that only a recording has are ignored.
- A recording that doesn't end with a newline is refused as cut short. Exit codes aren't recorded,
  nor is whether an output ended with a newline. A carriage return in output is part of it.
- In a folder, a test file that no run recorded is skipped with a note. It's an error if only some
  runs recorded it, or if no file was recorded at all. Hidden folders are passed over.
- A link that's named on the command line is followed. Inside a folder, a linked subfolder of tests
  is passed over, a linked test file can't be saved, and a link that leads out can't be read.
- A bad file or subfolder doesn't stop the others from being updated. Each file is saved by itself.

### What's written
- New lines also escape control characters, invalid UTF-8 and a space or tab at the end.
- New lines end as the file's first line does, with LF or CR LF. A last line that has no ending gets
  one only if it's replaced or a line is added after it.
- A line that moves is spelled as new text would be, and so is a word that's kept as written in a
  reworded line. So `\x41*` becomes `A*`.
- A comment above a line that moves stays where it was.
- With over 2,000 changed lines in one test, more lines than necessary may be replaced. In a test of
  tens of thousands of lines it can take fewer: 500 for 100,000, where each `...` counts as one.

### Beside a `...`, or between two
- New output that a `...` can cover isn't written out, unless it replaces a failing line, or is on
  the way to a replacement or a match.
- A failing line beside a `...` isn't printed elsewhere if all that it matches is a kept line's
  output. If every run does print it elsewhere, varying output in its place is left to the `...`,
  so long as that's unlike the line, and like other lines that a `...` covers.
- Between two `...`, rule 13 holds for a line that's beside a match, or that goes by position.
- A failing line between two `...` could stand wherever it leaves room for the lines outside them
  that still match, or that are like their replacements.
- If its replacement stands out in only some runs, the report says that the runs disagree, unless
  they all printed it.
- If lines that fail together between two `...` have the same replacement, the one that's more like
  it gets it. If they have replacements in another order, the test is left alone, and the report
  quotes the first of them.
- "Nothing like it was printed" means nothing like the quoted line, anywhere in any run.

### A `*` in a reworded line
- A `*` is dropped if its word doesn't vary and nothing around it shows where it belongs.
- A `*` isn't carried to a word that varies, if the line has lost a fixed word of that kind. Those
  runs disagree. A word isn't lost if only its case or punctuation changed, or if the `*` keeps its
  order in the line and every run prints a new word of that kind in the fixed one's place. The words
  of a line that has gone from just above or below count as lost too, if the printed line has as
  many of that line's words.
- Even then, a `*` can stay in its own place, or beside its old neighbor. But if some run prints the
  lost word itself there, the neighbor is only enough for a number or a path.
- A word with an inner `*` that isn't kept by README.md's first rule for those counts as a lone `*`
  in the three rules above. Whether the line is like its replacement is judged by all of its text.
- Before a word loses all its inner `*` unnoticed, it takes a varying word that has one of its terms
  from another wildcard, unless that one has a term of it too, or is beside its old neighbor. So
  against `n=1,bad` and `n=2,worse`, `in * ms n=*,ok` is left alone, and doesn't become `*`.
- A word with an inner `*` matches another word of its own line if it matches all that the other
  one does. So neither word of `id=* id=*` is kept by that first rule.
- Only an inner `*` that would otherwise keep its place can overlap or touch another.
- In a line of thousands of words that gains or loses very many, a `*` only looks for its place near
  where an ordinary diff of the words would put it.

### Lines that move
- A line that moves never takes the replacement for a failing line between two `...`.
- If lines that move want the same printed line, the one that matches the fewest gets it. After that
  comes one with a `*`, and then one with no similar line in its old place.
- A plain line that has moved keeps its text, and gets no `*` from the line whose place it takes.
- A failing line with a `*` has also moved if its output goes to a broader line, which matches all
  that it does, or to a `...` in a test that has a broader line. It's removed with its `*`.

### `--only`
- For `--only`, a line has moved if the update takes it out of one place and writes it in another,
  with or without a `*`. It neither replaces a line nor is replaced, so whatever comes to its old
  place, or goes from its new one, has to mention a text too.
- The argument after `--only` is its text, even if it begins with a dash.
