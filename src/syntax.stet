// What test files and recordings have in common: lines that begin with a marker.

pub data Error { line_number: Int, message: Text }

pub fn error_at(at: Size, message: Str) -> Error { Error { line_number: at + 1, message } }

// Returns what follows the marker and its space. A marker that's alone needs no space.
pub fn after_marker(line: [u8], marker: u8) -> [u8]? {
  match line {
    [first] if first == marker => line[1..]
    [first, ' ', ..] if first == marker => line[2..]
    else => none
  }
}

// Splits a file after each line feed, so that joining the lines gives the file back.
pub fn lines_with_endings(contents: [u8]) -> List<[u8]> {
  var lines = List<[u8]>(), start = 0
  for at, byte in contents {
    if byte == '\n' {
      lines.push(contents[start..at + 1])
      start = at + 1
    }
  }

  if start < contents.size { lines.push(contents[start..]) }
  lines
}

pub fn without_suffix(line: [u8], suffix: [u8]) -> [u8] { line.strip_suffix(suffix) else line }
