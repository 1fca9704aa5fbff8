// Each byte is an item, and a dot is a gap.
fn align_bytes(before: [u8], after: [u8]) -> List<Step> {
  is_gap = before.map(byte => byte == '.')
  align(is_gap, after.size, (i, j) => if before[i] == after[j] { unchanged } else { 1 })
}

test "items are paired, dropped and inserted" {
  expect align_bytes("", "") == []
  expect align_bytes("abc", "axc") == [:pair(0, 0), :pair(1, 1), :pair(2, 2)]
  expect align_bytes("abc", "bcd") == [:dropped(0), :pair(1, 0), :pair(2, 1), :inserted(2)]
}

test "a gap takes new items, but leaves one for a changed item beside it" {
  expect align_bytes("a.b", "axyzb") == [:pair(0, 0), :gap(1), :pair(2, 4)]
  expect align_bytes("a.b", "wxyz") == [:pair(0, 0), :gap(1), :pair(2, 3)]
  expect align_bytes(".", "") == [:gap(0)]
}

fn unchanged_count(before: [u8], after: [u8]) -> Int {
  align_bytes(before, after).count(step => step is :pair(i, j) and before[i] == after[j])
}

test "a match far from the diagonal is found" {
  expect unchanged_count("x".repeat(100) + "abc", "abc" + "y".repeat(100)) == 3
}

fn longest_common_size(before: [u8], after: [u8]) -> Int {
  var sizes = List.filled(before.size + 1, List.filled(after.size + 1, 0))
  for i, old_item in before {
    for j, new_item in after {
      with_pair = sizes[i][j] + (if old_item == new_item { 1 } else { 0 })
      sizes[i + 1][j + 1] = max(with_pair, max(sizes[i][j + 1], sizes[i + 1][j]))
    }
  }

  sizes[before.size][after.size]
}

type Repeats = Int where 1 <= it <= 12
type Letter = u8 where 'a' <= it <= 'd'

test "as many items as possible are unchanged" (
  old_runs: [(Letter?, Repeats); 6],
  new_runs: [(Letter, Repeats); 6],
) {
  before = old_runs.flat_map(((letter, count)) => List.filled(count, u8(letter else '.')))
  after = new_runs.flat_map(((letter, count)) => List.filled(count, u8(letter)))
  expect unchanged_count(before, after) == longest_common_size(before, after)
}

type Covered = Int where 0 <= it <= 400

// The limit is scaled down with the sizes. It leaves room for every old item to change, and is
// reached by the longer outputs.
test "how much a gap covers doesn't affect how many items are unchanged" (
  old_runs: [(Letter?, Repeats); 4],
  new_runs: [(Letter, Repeats); 4],
  covered: Covered,
) {
  before = old_runs.flat_map(((letter, count)) => List.filled(count, u8(letter else '.'))) + ['.']
  printed = new_runs.flat_map(((letter, count)) => List.filled(count, u8(letter)))
  after = printed + List.filled(covered, u8('z'))
  max_cells = 2 * before.size * before.size
  steps = align(
    before.map(byte => byte == '.'),
    after.size,
    (i, j) => if before[i] == after[j] { unchanged } else { 1 },
    max_cells,
  )
  expect steps.count(step => step is :pair(i, j) and before[i] == after[j])
    == longest_common_size(before, printed)
}

// Each item has one position in the new sequence, and some are anchors.
test "near its anchors, every item is found, however many new ones come between" (
  drawn: [(Covered, Repeats, Bool); 6],
) {
  var places = List<Size>(), anchors = List<(Size, Size)>(), new_size = 0
  for (added, count, is_anchored) in drawn {
    new_size += added
    for n in 0..20 * count {
      if is_anchored or n == 0 or n == 20 * count - 1 { anchors.push((places.size, new_size)) }
      places.push(new_size)
      new_size += 1
    }
  }

  steps =
    align_near(anchors, places.size, new_size, (i, j) => if places[i] == j { unchanged } else { 1 })
  expect steps.count(step => step is :pair(i, j) and places[i] == j) == places.size
  expect steps.size == new_size
}

test "the first item can be an anchor, after many new ones" {
  steps =
    align_near([(0, 500), (299, 799)], 300, 800, (i, j) => if i + 500 == j { unchanged } else { 1 })
  expect steps.count(step => step is :pair(i, j) and i + 500 == j) == 300
}
