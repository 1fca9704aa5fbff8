// Lines up an old sequence with a new one. It's used for the lines of an output, and for the words
// of a line. An ordinary diff won't do, since wildcards match many things and nothing is equal.

// The numbers are positions in the old and the new sequence. What a gap takes isn't listed.
pub type Step = pair(Size, Size) | dropped(Size) | inserted(Size) | gap(Size)

// The old item that's paired or dropped.
pub fn Step.old_item(self) -> Size? {
  if self is :pair(i, _) | :dropped(i) { i } else { none }
}

pub spec fn has_no_gap(steps: [Step]) -> Bool {
  every step in steps { step is not :gap(_) }
}

// The score of a pair that needs no change. It outweighs all other scores together.
pub const unchanged = 1 << 32

// The cost of a new item that's neither paired nor taken by a gap.
pub const insertion_cost = 10

// Once its table has this many cells, which take a byte each, the search is only widened enough for
// `few_changes`. That can only make the alignment less than the best.
const max_cells_to_widen = 100_000_000
const few_changes = 2000

// How many items an alignment may stray from its anchors.
const guide_slack = 100

// Returns the steps with the highest total score. `is_gap` has an entry for each old item.
pub fn align(
  is_gap: [Bool],
  new_size: Size,
  score: fn(Size, Size) -> Int,
  max_cells: Size = max_cells_to_widen,
) -> List<Step> {
  claim if not is_gap.has(true) { has_no_gap(result) }

  // This doesn't depend on how many new items there are, since a gap may take any number of them.
  least_slack = min(is_gap.count(gap => gap) + few_changes, max_cells / max(2 * is_gap.size, 1))

  // If the sizes are far apart, more slack adds little to the table, and saves searching it again.
  slack = 8 + min((new_size - is_gap.size).abs() / 32, least_slack)
  var band = Band { old_size: is_gap.size, new_size, slack }
  loop {
    steps = align_within(band, is_gap, score)

    // An alignment that leaves the band has more than `slack` old items unpaired, so it can't
    // beat one that leaves all but `slack` of them unchanged.
    changed = is_gap.size - steps.count(step => step is :pair(i, j) and score(i, j) >= unchanged)
    wanted = min(changed, if band.cells() < max_cells { band.slack * 4 } else { least_slack })
    if wanted <= band.slack { return steps }
    band.slack = wanted
  }
}

// Returns the best steps that stay near the anchors, which are pairs in order. It takes time and
// memory in proportion to the number of items, however far apart the sizes are.
pub fn align_near(
  anchors: [(Size, Size)],
  old_size: Size,
  new_size: Size,
  score: fn(Size, Size) -> Int,
) -> List<Step> {
  // Between two anchors, the new items are shared out evenly.
  var guide: List<Size> = [if anchors.first() is some((0, column)) { column } else { 0 }]
  for (row, column) in anchors + [(old_size, new_size)] {
    start = guide[guide.size - 1]
    rows = row + 1 - guide.size
    for n in 1..=rows { guide.push(start + (column - start) * n / rows) }
  }

  band = Band { old_size, new_size, slack: guide_slack, guide }
  align_within(band, List.filled(old_size, false), score)
}

// The part of the table that's searched. Row i, column j is the first i old and first j new items.
// `guide` has a column for each row to stay near. Without one, the band joins the two diagonals.
type Band { old_size: Size, new_size: Size, slack: Size, guide: List<Size>? = none }

fn Band.first_column(self, row: Size) -> Size {
  if @guide is some(columns) { return max(columns[max(row - @slack, 0)] - @slack, 0) }

  max(row + min(@new_size - @old_size, 0) - @slack, 0)
}

fn Band.last_column(self, row: Size) -> Size {
  if @guide is some(columns) {
    return if row + @slack >= @old_size {
      @new_size
    } else {
      min(columns[row + @slack] + @slack, @new_size)
    }
  }

  min(row + max(@new_size - @old_size, 0) + @slack, @new_size)
}

fn Band.cells(self) -> Int {
  @old_size * min((@new_size - @old_size).abs() + 2 * @slack, @new_size)
}

// Which items the best way to a cell used last.
type Move = both | old_only | new_only

fn align_within(band: Band, is_gap: [Bool], score: fn(Size, Size) -> Int) -> List<Step> {
  // This holds one row's totals, and is overwritten from left to right by the next row's.
  var totals = List.filled_by(band.new_size + 1, column => -column * insertion_cost)
  var moves = List<List<Move>>()
  for i, gap in is_gap {
    first = band.first_column(i + 1)
    first_above = band.first_column(i)
    last_above = band.last_column(i)
    var row = List.filled(band.last_column(i + 1) + 1 - first, Move.old_only)
    var diagonal = totals[max(first - 1, 0)]
    for column in first..first + row.size {
      var best = if column <= last_above { totals[column] } else { Int.min_value() }
      if column > first {
        total = totals[column - 1] - (if gap { 0 } else { insertion_cost })
        if total > best {
          best = total
          row[column - first] = :new_only
        }
      }

      // A pair loses ties, so that an old item goes with the earliest of equally good new ones.
      if first_above < column <= last_above + 1 and not gap {
        total = diagonal + score(i, column - 1)
        if total > best {
          best = total
          row[column - first] = :both
        }
      }

      diagonal = replace(edit totals[column], best)
    }

    moves.push(row)
  }

  trace_back(band, is_gap, moves)
}

fn trace_back(band: Band, is_gap: [Bool], moves: [List<Move>]) -> List<Step> {
  claim if not is_gap.has(true) { has_no_gap(result) }

  var steps = List<Step>(), i = band.old_size, j = band.new_size
  while i > 0 or j > 0 {
    move = if i == 0 { Move.new_only } else { moves[i - 1][j - band.first_column(i)] }
    match move {
      :both => {
        i -= 1
        j -= 1
        steps.push(:pair(i, j))
      }
      :old_only => {
        i -= 1
        steps.push(if is_gap[i] { :gap(i) } else { :dropped(i) })
      }
      :new_only => {
        j -= 1
        if i == 0 or not is_gap[i - 1] { steps.push(:inserted(j)) }
      }
    }
  }

  steps.reverse()
  steps
}
