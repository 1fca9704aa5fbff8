// Writes new expectations into a test file, and copies every other line as it is.
import ./expectation { Expected }
import ./syntax
import ./test_file { Ending, Test }
import ./update { Entry }

// Both are keyed by a line's position in the file.
pub type Edits { removed: Set<Size> = Set(), added_after: Map<Size, List<Expected>> = Map() }

pub fn Edits.new() -> Edits { Edits {} }

// A replacement takes its old line's place, so a comment stays above the line that it's about.
pub fn Edits.replace_expectation(edit self, test_case: Test, entries: [Entry]) {
  @removed.extend(test_case.expected_at)
  var at = test_case.at
  for entry in entries {
    if entry.place is some(place) { at = test_case.expected_at[place] }
    if entry.kept_place(test_case.expected) is not none {
      _ = @removed.swap_remove(at)
    } else {
      @added_after.get_or_insert(at, []).push(entry.expected)
    }
  }
}

pub fn Edits.apply(self, contents: [u8]) -> List<u8> {
  lines = syntax.lines_with_endings(contents)
  is_windows = lines.first() is some(first) and first.ends_with("\r\n")
  ending = if is_windows { Ending.cr_lf } else { Ending.lf }
  var edited = List<u8>()
  for at, line in lines {
    if not @removed.has(at) { edited.extend(line) }
    for expected in @added_after.get(at) else [] {
      // Only the file's last line can lack an ending.
      if not edited.ends_with("\n") {
        edited.extend(if edited.ends_with("\r") { "\n" } else { ending.text })
      }

      edited.extend(test_file.written_line(expected, ending))
    }
  }

  edited
}
