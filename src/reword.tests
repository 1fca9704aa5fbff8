// Rewords the pattern for the first of the lines, which are from different runs.
fn reworded(failing: Str, lines: [Str]) -> Text {
  line = reword(pattern.parse(failing), lines[0], lines.map(line => line.bytes), [])
  pattern.spell(line.pieces).utf8_lossy()
}

test "a wildcard follows the word that varies" {
  expect reworded("took * ms", ["done in 3 ms", "done in 14 ms"]) == "done in * ms"
  expect reworded("took *", ["took about x", "took about y"]) == "took about *"
  expect reworded("*", ["\tid  a ", "\tid  b "]) == "\tid  *\\x20"
  expect reworded("* files in * ms", ["took 1 ms for 2 files", "took 3 ms for 4 files"])
    == "took * ms for * files"
  expect reworded("Copied * files to dest", ["Files copied to dest: 3", "Files copied to dest: 4"])
    == "Files copied to dest: *"
}

test "a wildcard is kept in its surroundings, even if its word doesn't vary" {
  expect reworded("took * ms", ["done in 3 ms"]) == "done in * ms"
  expect reworded("Saved to *", ["Saved to file /tmp/x"]) == "Saved to file *"
  expect reworded("Hello there, *", ["Hello again, Ann"]) == "Hello again, *"
  expect reworded("Time: *", ["time 12"]) == "time *"
}

test "a wildcard isn't left on a word that has nothing to do with it" {
  expect reworded("took * ms", ["error: disk full"]) == "error: disk full"
  expect reworded("Copied * files to dest", ["Files copied to dest: 3"])
    == "Files copied to dest: 3"
}

test "a wildcard isn't moved or added to cover a fixed word that varies" {
  expect reworded("3 of *", ["4 of 7", "5 of 7"]) == "4 of *"
  expect reworded("Ann *", ["Bob left", "Cy left"]) == "Bob left"
  expect reworded("count 3 *", ["count: 4 7", "count: 5 7"]) == "count: 4 *"
  expect reworded("took *", ["spent 1 of 2", "spent 3 of 4"]) == "spent * of 2"
}

test "a wildcard whose word has gone doesn't cover a fixed word that some run still prints" {
  failing = each("sort in * ms PASS", "sort * PASS", "sort PASS *")
  expect reworded(failing, ["sort PASS", "sort FAIL"]) == "sort PASS"
  expect reworded(failing, ["sort FAIL", "sort PASS"]) == "sort FAIL"
  expect reworded("0 errors in * ms", ["0 errors", "2 errors"]) == "0 errors"
}

test "a wildcard follows a plain word if no fixed word is missing" {
  expect reworded("Hello *", ["Hi there Ann", "Hi there Bob"]) == "Hi there *"
  expect reworded("* logged in", ["Logged in: ann", "Logged in: bob"]) == "Logged in: *"
  expect reworded("sort in * ms PASS", ["sort FAIL", "sort ERROR"]) == "sort FAIL"
}

// These are the limits that README.md gives.
test "a wildcard may keep its place, or follow a number, though its old value has gone" {
  expect reworded("sort * PASS", ["sort FAIL", "sort ERROR"]) == "sort *"
  expect reworded("took * ms", ["error 5", "error 6"]) == "error *"
}

test "a wildcard keeps a value that only happens to equal a fixed word" {
  expect reworded("0 bad, * slow", ["none bad and 0 slow", "none bad and 1 slow"])
    == "none bad and * slow"
  expect reworded("0 bad, * slow", ["slow: 0 bad: 0", "slow: 1 bad: 0"]) == "slow: * bad: 0"
}

test "a word with an inner star is kept for the one word that it matches, wherever that is" {
  expect reworded("pid=* up now", ["now up as pid=7"]) == "now up as pid=*"
  expect reworded("user=* is in", ["Welcome back user=ann"]) == "Welcome back user=*"
  expect reworded("0 bad *ms", ["3ms 1 bad", "4ms 2 bad"]) == "*ms 1 bad"
  expect reworded("*ms pid=*", ["pid=1 2ms", "pid=3 4ms"]) == "pid=* *ms"
}

test "a word isn't kept for its match alone, if that could be chance" {
  // The match has neither a digit nor one of its terms.
  expect reworded("*s to go", ["found errors"]) == "found errors"

  // It has two matches.
  expect reworded("*ms or so", ["now between 1ms and 2ms"]) == "now between 1ms and 2ms"
  expect reworded("n=* a b", ["a b n=1 n=2"]) == "a b n=1 n=2"

  // It matches another word of its own line, whose check it mustn't take over.
  expect reworded("*ms limit 5ms", ["limit 6ms", "limit 7ms"]) == "limit 6ms"
  expect reworded(each("n=* n=* a b", "n=* n=*x a b"), ["a b n=1"]) == "a b n=1"
  expect reworded(`\** *x a b`, ["a b *1"]) == `a b \**`
}

test "if two words want the same one, the leftmost gets it" {
  expect reworded("t=* *ms", ["took t=3ms"]) == "took t=*"
  expect reworded("*ms t=*", ["took t=3ms"]) == "took *ms"
}

test "for the other wildcards, a word that's kept is a fixed word that's still printed" {
  expect reworded("pid=* * left", ["pid=4 ann quit", "pid=5 ann quit"]) == "pid=* * quit"
  expect reworded("pid=* * left", ["pid=4 ann quit", "pid=5 bob quit"]) == "pid=* * quit"
  expect reworded("* pid=*", ["pid=4", "pid=5"]) == "pid=*"
  expect reworded("a * b c pid=*", ["a pid=4 b c", "a pid=5 b c"]) == "a pid=* b c"
  expect reworded("* in *ms", ["3ms for 7", "4ms for 8"]) == "*ms for *"
}

test "any other word with an inner star goes where a lone star would" {
  expect reworded("min *ms max *ms", ["from 1ms to 2ms", "from 3ms to 4ms"]) == "from *ms to *ms"
  expect reworded("found *s here", ["found cats there"]) == "found *s there"
  expect reworded("* by *s", ["cats ate 1", "dogs ate 2"]) == "* ate 1"
  expect reworded("Hi *s", ["Hello dear cats", "Hello dear dogs"]) == "Hello dear *s"
  expect reworded("*s were seen", ["were seen cats", "were seen dogs"]) == "were seen *s"
  expect reworded("*s were seen OK", ["were seen passes", "were seen fails"]) == "were seen passes"
}

test "another wildcard doesn't take the word that an inner star belongs to" {
  failing = each("in * ms n=*,ok", "* n=*,ok", "n=*,ok *", "t=* n=*,ok")
  expect reworded(failing, ["n=1,bad", "n=2,worse"]) == "n=*,bad"
  expect reworded("in * ms n=*,ok job 7", ["n=1,bad Job 7:", "n=2,worse Job 7:"])
    == "n=*,bad Job 7:"
}

test "a wildcard keeps its word if it's beside its old neighbor, or has a term of it too" {
  expect reworded("put * in /tmp/*/x", ["put /tmp/a away", "put /tmp/b away"]) == "put * away"
  expect reworded("n=*s n=*,ok", ["n=1s,bad", "n=2s,bad"]) == "n=*s,bad"
}

// These are the limits that README.md gives.
test "an inner star may cover something other than its old value, or only part of it" {
  expect reworded("job id=* n=3", ["job n=4", "job n=5"]) == "job n=*"
  expect reworded("id=*", ["pid=1,ok", "pid=2,bad"]) == "pid=*"
  expect reworded("/tmp/*/out", ["/tmp/a/b/log", "/tmp/c/d/log"]) == "/tmp/*/b/log"
  expect reworded("took * n=*,ok", ["took n=1,bad", "took n=2,worse"]) == "took *"
}

table SampleWord | expected: Str | printed: Str {
  plain          | "a"           | "a"
  wild           | "*"           | "1"
  star           | `\*`          | "*"
  inner          | "n=*"         | "n=1"
  two_inner      | "*:*s"        | "1:2:3"
  other          | "b"           | "c"
  blank          | ""            | "\t"
}

// Returns each star, with the piece on each side of it. A space stands for the edge of a word.
fn stars_with_sides(pieces: [Piece]) -> List<List<Piece>> {
  space = pattern.exactly(" ")
  padded = space + pieces.map(piece => if piece.is_blank() { space[0] } else { piece }) + space
  List.filled_by(pieces.size, at => copy padded[at..at + 3]).filter(three => three[1] is :star)
}

test "the new line matches, and each of its wildcards is a different old one, with its sides" (
  old_words: List<SampleWord>,
  lines: [List<SampleWord>; 2],
) {
  failing = pattern.parse(old_words.map(word => word.expected).join(" "))
  printed = lines.map(words => words.map(word => word.printed).join(" "))
  pieces = reword(failing, printed[0], [printed[1].bytes], []).pieces
  expect pattern.matches(pieces, printed[0]) and pattern.parse(pattern.spell(pieces)) == pieces
  expect pieces.count(piece => piece is :star) <= failing.count(piece => piece is :star)

  var old_stars = stars_with_sides(failing)
  for star in stars_with_sides(pieces) {
    _ = old_stars.remove(old_stars.find(star) else panic("a star was widened or invented"))
  }
}
