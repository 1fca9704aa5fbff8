// Whether the changes that an update makes to a test are ones that --only accepts.
import ./expectation { Expected }
import ./update { Entry }

// The texts that --only was given. With none, every change is accepted.
pub type Texts = List<List<u8>>

// A test gets all of its changes or none, since it would still fail with only some of them.
pub fn are_accepted(expected: [Expected], entries: [Entry], only: Texts) -> Bool {
  if only.is_empty() { return true }

  var is_removed = List.filled(expected.size, true)
  for entry in entries {
    if entry.place is some(place) {
      is_accepted = expected[place] == entry.expected
        or mentions(expected[place], only)
        or mentions(entry.expected, only)
      if not is_accepted { return false }
      is_removed[place] = false
    } else if not mentions(entry.expected, only) {
      return false
    }
  }

  for at, line in expected {
    if is_removed[at] and not mentions(line, only) { return false }
  }

  true
}

fn mentions(line: Expected, only: Texts) -> Bool {
  spelled = line.spell()
  only.any(text => spelled.contains(text))
}
