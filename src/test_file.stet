// A hand-written test file:
//
//     # a comment
//     $ a command
//     | an expected line
import ./expectation { Expected }
import ./syntax

const byte_order_mark: [u8; 3] = [0xef, 0xbb, 0xbf]

// `at` and `expected_at` are positions among the file's lines, from 0.
pub data Test {
  command: List<u8>,
  at: Size,
  expected: List<Expected> = [],
  expected_at: List<Size> = [],
}

pub fn parse(contents: [u8]) -> List<Test> {
  var tests = List<Test>()
  text = contents.strip_prefix(byte_order_mark) else contents
  for at, whole_line in syntax.lines_with_endings(text) {
    line = syntax.without_suffix(syntax.without_suffix(whole_line, "\n"), "\r")
    if syntax.after_marker(line, '$') is some(command) {
      tests.push(Test { command, at })
    } else if syntax.after_marker(line, '|') is some(spelled) {
      if tests.is_empty() {
        fail syntax.error_at(at, "an expected line needs a command above it")
      }

      expected = expectation.parse(spelled) catch mistake {
        fail syntax.error_at(at, mistake.message)
      }

      edit latest = tests[tests.size - 1]
      latest.expected.push(expected)
      latest.expected_at.push(at)
    } else if not line.trim().is_empty() and not line.trim().starts_with("#") {
      fail syntax.error_at(at, `a line must begin with "$ ", "| " or "#"`)
    }
  }

  tests
}

// Returns the line without an ending. An empty one gets no space for an editor to strip.
pub fn expected_line(expected: Expected) -> List<u8> {
  text = expected.spell()
  concat([if text.is_empty() { "|" } else { "| " }, text])
}
