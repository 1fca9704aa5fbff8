import ./samples { expected_of, output_of }

// The lines and the texts all have semicolons between them.
fn accepts(expected: Str, output: Str, only: Str) -> Bool {
  lines = expected_of(expected)
  :updated(entries) = update.decide(lines, [output_of(output)]) else panic("no update")
  are_accepted(lines, entries, output_of(only))
}

test "a replaced line may mention the text before or after" {
  expect accepts("color: red", "colour: red", each("color", "colour", "red"))
  expect not accepts("color: red", "colour: red", each("blue", "Colour", "redcolour"))
}

test "an added or removed line has to mention the text itself" {
  (expected, output) = each(("ok", "ok;warning"), ("warning;ok", "ok"))
  expect accepts(expected, output, "warn") and not accepts(expected, output, "ok")
}

test "every change has to mention a text, and any of the texts will do" {
  (expected, output) = each(
    ("color;ok;n=1", "colour;ok;n=2"),
    ("color;ok", "colour;ok;n=2"),
    ("color;ok;n=1", "colour;ok"),
  )
  expect not accepts(expected, output, each("colour", "n=", "colour;ok"))
  expect accepts(expected, output, each("colour;n=", "n=;unused;colour", ""))
}

test "lines are taken as the tool would spell them, without the marker or the ending" {
  expect accepts(`\x41bort`, "a*\\ ", each("Abort", `a\*\\\x20`))
  expect not accepts(`\x41bort`, "a*\\ ", each(`\x41`, "a*", " ", "|", "\n"))
  expect accepts("x", "...", `\...`)
}

test "nothing in a text is a wildcard" {
  expect accepts("took * ms", "ran in 3 ms", "in * ms")
  expect not accepts("took * ms", "ran in 3 ms", each("in 3 ms", "took 3", "r*n"))
  expect not accepts("...;took 3 ms", "x;took 4 ms", each("*", "took * ms", "..."))
}

test "a line that moves is a change" {
  line = each("took * ms", "took 3 ms")
  expect accepts("{line};a;b", "a;b;took 3 ms", "took")
  expect not accepts("{line};a;b;color", "a;b;took 3 ms;colour", "colour")
  expect accepts("{line};a;b;color", "a;b;took 3 ms;colour", "colour;took")
}

test "a line that moves neither replaces another nor is replaced" {
  line = each("took * ms", "took 3 ms")
  (expected, output) = each(
    ("{line};a;b", "PANIC;a;b;took 3 ms"),
    ("{line};a;b;PANIC", "a;b;took 3 ms"),
    ("{line};a;b;PANIC", "PANIC;a;b;took 3 ms"),
    ("{line};a;b;took 0 PANICs", "a;b;took 3 ms"),
  )
  expect not accepts(expected, output, each("ms", "PANIC"))
  expect accepts(expected, output, "ms;PANIC")
}

test "a line has moved even if it may have been reworded in place" {
  (expected, output, text, others) = each(
    ("took * ms;a;b;spent * ms", "took 1 s;a;b;took 2 ms", "took", "spent"),
    ("version 1;a;b;version 2", "version 2;a;b;version 3", "version 2", "1;3"),
    ("took * ms;a;took * ms;b;c", "spent 1 ms;a;b;c;took 2 ms", "took", "spent"),
  )
  expect not accepts(expected, output, text) and accepts(expected, output, "{text};{others}")
}
