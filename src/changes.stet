// Whether the changes that an update makes to a test are ones that --only accepts.
import ./expectation { Expected }
import ./update { Entry }

// The texts that --only was given. With none, every change is accepted.
pub type Texts = List<List<u8>>

// Each line that's added, removed or replaced mentions a text, in its old or its new form.
pub spec fn all_mention(expected: [Expected], entries: [Entry], only: Texts) -> Bool {
  (every entry in entries { is_wanted(entry, expected, entries, only) })
    and every at, line in expected {
      contains_any(line, only) or any entry in entries {
        entry.place == at and (is_kept(entry, expected) or is_replacement(entry, expected, entries))
      }
    }
}

spec fn is_wanted(entry: Entry, expected: [Expected], entries: [Entry], only: Texts) -> Bool {
  is_kept(entry, expected)
    or contains_any(entry.expected, only)
    or (is_replacement(entry, expected, entries)
      and old_line(entry, expected) is some(line)
      and contains_any(line, only))
}

spec fn old_line(entry: Entry, expected: [Expected]) -> Expected? {
  if entry.place is some(place) { expected.get(place) } else { none }
}

spec fn is_kept(entry: Entry, expected: [Expected]) -> Bool {
  old_line(entry, expected) == entry.expected
}

spec fn is_replacement(entry: Entry, expected: [Expected], entries: [Entry]) -> Bool {
  old_line(entry, expected) is some(line)
    and not is_removed_and_added(entry.expected, expected, entries)
    and not is_removed_and_added(line, expected, entries)
}

spec fn is_removed_and_added(line: Expected, expected: [Expected], entries: [Entry]) -> Bool {
  (any entry in entries { entry.expected == line and not is_kept(entry, expected) })
    and any at in 0..expected.size { expected[at] == line and not stays_at(at, expected, entries) }
}

spec fn stays_at(at: Int, expected: [Expected], entries: [Entry]) -> Bool {
  any entry in entries { entry.place == at and is_kept(entry, expected) }
}

spec fn contains_any(line: Expected, only: Texts) -> Bool {
  any text in only { line.spell().contains(text) }
}

// A test gets all of its changes or none, since it would still fail with only some of them.
pub fn are_accepted(expected: [Expected], entries: [Entry], only: Texts) -> Bool {
  claim result == (only.is_empty() or all_mention(expected, entries, only))

  // If no line has a text, before or after, then none of my lines is lost and none is new.
  claim if result
      and not only.is_empty()
      and (every line in expected { not contains_any(line, only) })
      and (every entry in entries { not contains_any(entry.expected, only) }) {
    (every line in expected {
      any entry in entries { entry.expected == line }
    }) and every entry in entries { expected.has(entry.expected) }
  }

  if only.is_empty() { return true }

  // A line that moves is removed and added, so it can't vouch for another that shares its place.
  reordered = removed_and_added(expected, entries)
  var is_removed = List.filled(expected.size, true)
  for n, entry in entries {
    invariant every done in entries[..n] { is_wanted(done, expected, entries, only) }
    invariant every at in 0..expected.size {
      is_removed[at] == not any done in entries[..n] {
        done.place == at and (is_kept(done, expected) or is_replacement(done, expected, entries))
      }
    }

    if entry.kept_place(expected) is some(place) {
      is_removed[place] = false
    } else if entry.place is some(place)
        and not reordered.has(expected[place])
        and not reordered.has(entry.expected) {
      if not mentions(expected[place], only) and not mentions(entry.expected, only) { return false }
      is_removed[place] = false
    } else if not mentions(entry.expected, only) {
      return false
    }
  }

  for at, line in expected {
    if is_removed[at] and not mentions(line, only) { return false }
  }

  true
}

// Returns the lines that are taken out of one place, and written in another. Unlike moves.stet,
// this goes by the finished update alone, so it has plain lines and rewordings too.
fn removed_and_added(expected: [Expected], entries: [Entry]) -> Set<Expected> {
  claim every line: Expected {
    result.has(line) == is_removed_and_added(line, expected, entries)
  }

  var stays = List.filled(expected.size, false), written = Set<Expected>()
  for n, entry in entries {
    invariant every at in 0..expected.size { stays[at] == stays_at(at, expected, entries[..n]) }
    invariant every line: Expected {
      written.has(line)
        == any done in entries[..n] { done.expected == line and not is_kept(done, expected) }
    }

    if entry.kept_place(expected) is some(place) {
      stays[place] = true
    } else {
      written.add(entry.expected)
    }
  }

  var found = Set<Expected>()
  for at, line in expected {
    invariant every other: Expected {
      found.has(other)
        == (written.has(other) and any i in 0..at { expected[i] == other and not stays[i] })
    }

    if not stays[at] and written.has(line) { found.add(line) }
  }

  found
}

fn mentions(line: Expected, only: Texts) -> Bool {
  claim result == contains_any(line, only)

  spelled = line.spell()
  only.any(text => spelled.contains(text))
}
