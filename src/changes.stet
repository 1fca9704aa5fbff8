// Whether the changes that an update makes to a test are ones that --only accepts.
import ./expectation { Expected }
import ./update { Entry }

// The texts that --only was given. With none, every change is accepted.
pub type Texts = List<List<u8>>

// A test gets all of its changes or none, since it would still fail with only some of them.
pub fn are_accepted(expected: [Expected], entries: [Entry], only: Texts) -> Bool {
  if only.is_empty() { return true }

  moved = moved_lines(expected, entries)
  var is_removed = List.filled(expected.size, true)
  for entry in entries {
    if entry.place is some(place) and expected[place] == entry.expected {
      is_removed[place] = false
    } else if entry.place is some(place) and not is_part_of_move(expected[place], entry, moved) {
      if not mentions(expected[place], only) and not mentions(entry.expected, only) { return false }
      is_removed[place] = false
    } else if not mentions(entry.expected, only) {
      return false
    }
  }

  for at, line in expected {
    if is_removed[at] and not mentions(line, only) { return false }
  }

  true
}

// A line that moves is removed and added, so it can't vouch for another that shares its place.
fn is_part_of_move(before: Expected, entry: Entry, moved: Set<Expected>) -> Bool {
  moved.has(entry.expected) or (moved.has(before) and not entry.is_rewording)
}

// Returns the lines that are taken out of one place, and written in another.
fn moved_lines(expected: [Expected], entries: [Entry]) -> Set<Expected> {
  var stays = List.filled(expected.size, false), written = Set<Expected>()
  for entry in entries {
    is_kept = entry.place is some(place) and expected[place] == entry.expected
    if not is_kept { written.add(entry.expected) }
    if entry.place is some(place) and (is_kept or entry.is_rewording) { stays[place] = true }
  }

  var moved = Set<Expected>()
  for at, line in expected {
    if not stays[at] and written.has(line) { moved.add(line) }
  }

  moved
}

fn mentions(line: Expected, only: Texts) -> Bool {
  spelled = line.spell()
  only.any(text => spelled.contains(text))
}
