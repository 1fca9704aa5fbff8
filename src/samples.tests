// Helpers for the other tests.
import ./expectation { Expected, Output }

// Both take lines with semicolons between them.
pub fn expected_of(lines: Str) -> List<Expected> {
  output_of(lines).map(line => expectation.parse(line))
}

pub fn output_of(lines: Str) -> Output {
  if lines.is_empty() { [] } else { lines.split(';').map(line => copy line.bytes) }
}

// Generated tests draw on just a few lines, so that they often match or nearly match.
pub table SampleExpected | text: Str {
  gap                    | "..."
  word                   | "*"
  ok                     | "ok"
  took_any               | "took * ms"
  inner                  | "t*k * *s"
  took_1                 | "took 1 ms"
  star                   | `\*`
  empty                  | ""
}

pub table SamplePrinted | text: Str {
  ok                    | "ok"
  took_1                | "took 1 ms"
  took_2                | "took 2 ms"
  done_1                | "done in 1 ms"
  done_2                | "done in 2 ms"
  star                  | "*"
  dots                  | "..."
  command               | "$ ok "
  empty                 | ""
}

pub fn expected_from(samples: [SampleExpected]) -> List<Expected> {
  samples.map(sample => expectation.parse(sample.text))
}

pub fn output_from(samples: [SamplePrinted]) -> Output {
  samples.map(sample => copy sample.text.bytes)
}
