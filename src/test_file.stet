// A hand-written test file:
//
//     # a comment
//     $ a command
//     | an expected line
import ./expectation { Expected }
import ./pattern
import ./syntax

const byte_order_mark: [u8; 3] = [0xef, 0xbb, 0xbf]

// `at` and `expected_at` are positions among the file's lines, from 0.
pub data Test {
  command: List<u8>,
  at: Size,
  expected: List<Expected> = [],
  expected_at: List<Size> = [],
}

// What a line is, and what follows its marker.
type Line = command([u8]) | expected([u8]) | comment | unknown

fn read_line(whole_line: [u8]) -> Line {
  line = syntax.without_suffix(syntax.without_suffix(whole_line, "\n"), "\r")
  if syntax.after_marker(line, '$') is some(command) { return :command(command) }
  if syntax.after_marker(line, '|') is some(spelled) { return :expected(spelled) }
  if line.trim().is_empty() or line.trim().starts_with("#") { :comment } else { :unknown }
}

pub fn parse(contents: [u8]) -> List<Test> {
  var tests = List<Test>()
  text = contents.strip_prefix(byte_order_mark) else contents
  for at, whole_line in syntax.lines_with_endings(text) {
    match read_line(whole_line) {
      :command(command) => tests.push(Test { command, at })
      :expected(spelled) => {
        if tests.is_empty() {
          fail syntax.error_at(at, "an expected line needs a command above it")
        }

        expected = expectation.parse(spelled) catch mistake {
          fail syntax.error_at(at, mistake.message)
        }

        edit latest = tests[tests.size - 1]
        latest.expected.push(expected)
        latest.expected_at.push(at)
      }
      :comment => {}
      :unknown => fail syntax.error_at(at, `a line must begin with "$ ", "| " or "#"`)
    }
  }

  tests
}

// Returns the line without an ending. An empty one gets no space for an editor to strip.
pub fn expected_line(expected: Expected) -> List<u8> {
  text = expected.spell()
  concat([if text.is_empty() { "|" } else { "| " }, text])
}

pub table Ending | text: Str {
  lf             | "\n"
  cr_lf          | "\r\n"
}

// Returns the bytes that go in the file.
pub fn written_line(expected: Expected, ending: Ending) -> List<u8> {
  // They're one line, which reads back as the expected line that was meant.
  claim result.find('\n') == result.size - 1
  claim if pattern.stars_are_apart(expected.pieces()) {
    read_line(result) is :expected(spelled) and expectation.parse(spelled) == expected
  }

  concat([expected_line(expected), ending.text])
}

// Whatever a line of output holds, the line that's written for it reads back as one that matches
// that output and no other.
pub proof fn escaping_is_exact(printed: [u8], ending: Ending, other: [u8]) {
  claim read_line(written_line(:line(pattern.exactly(printed)), ending)) is :expected(spelled)
    and expectation.parse(spelled).matches_line(other) == (other == printed)

  pattern.exactly_matches_one_line(printed, other)
}
