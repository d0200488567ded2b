// Chooses the records for one block: all the pairs that one left party makes with one right party.
// Nothing here can spoil a pair's spacing, since reorganize.stet mends any that it gets wrong.
import ./kerning { Spacing }

// The spacing of each pair, with a row for each left glyph and a column for each right one.
pub data Block { height: Size, width: Size, values: List<Spacing> }

// The block's own value, and an exception for each row or column that's better off with one. As in
// a lookup, a row's exception beats a column's.
pub data Pattern { common: Spacing, rows: List<Spacing?>, columns: List<Spacing?> }

// A tie goes to `preferred`, then to the value nearest 0, and then to the negative one.
pub fn most_common(values: [Spacing], preferred: Spacing) -> Spacing {
  claim every other: Spacing { values.count_of(other) <= values.count_of(result) }
  claim result == preferred or values.count_of(preferred) < values.count_of(result)

  var counts = Map<Spacing, Int>()
  for at, value in values {
    invariant every other: Spacing { (counts.get(other) else 0) == values[..at].count_of(other) }

    counts.increment(value)
  }

  var best = preferred, most = counts.get(preferred) else 0
  for value, count in counts {
    invariant most == values.count_of(best)
    invariant best == preferred or values.count_of(preferred) < most
    invariant every other: Spacing { _rest.has(other) or values.count_of(other) <= most }

    if count > most or (count == most and best != preferred and is_milder(value, best)) {
      best = value
      most = count
    }
  }

  best
}

fn is_milder(value: Spacing, other: Spacing) -> Bool {
  (Int(value).abs(), value) < (Int(other).abs(), other)
}

// `current` is the value that the block has now, which it keeps in a tie.
pub fn Block.pattern(self, current: Spacing) -> Pattern {
  common = most_common(@values, current)
  row_values = List.filled_by(@height, row => most_common(@row(row), common))
  var columns = List<Spacing?>.filled(@width, none)
  var rows = @row_exceptions(row_values, columns, common)

  // Rows and columns are each chosen to suit the other, until neither changes. Every exception then
  // decides some pair. This ends, since a round that changes the rows leaves fewer pairs wrong, or
  // as many with fewer exceptions.
  loop {
    columns = @column_exceptions(rows, common)
    next_rows = @row_exceptions(row_values, columns, common)
    if next_rows == rows { return Pattern { common, rows, columns } }
    rows = next_rows
  }
}

fn Block.row(self, row: Int) -> [Spacing] { @values[row * @width..(row + 1) * @width] }

// A row gets its most common value, if that suits more of its pairs than the columns' values do.
fn Block.row_exceptions(
  self,
  row_values: [Spacing],
  columns: [Spacing?],
  common: Spacing,
) -> List<Spacing?> {
  List.filled_by(@height, row => {
    var gain = 0
    for column, value in @row(row) {
      if value == row_values[row] { gain += 1 }
      if value == (columns[column] else common) { gain -= 1 }
    }

    if gain > 0 { some(row_values[row]) } else { none }
  })
}

// A column only reaches the rows that have no exception, so only those count.
fn Block.column_exceptions(self, rows: [Spacing?], common: Spacing) -> List<Spacing?> {
  var reached = List<Int>()
  for row, exception in rows {
    if exception is none { reached.push(row) }
  }

  List.filled_by(@width, column => {
    value = most_common(reached.map(row => @values[row * @width + column]), common)
    if value != common { some(value) } else { none }
  })
}
