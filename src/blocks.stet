// Chooses the records for one block: all the pairs that one left party makes with one right party.
// Nothing here can spoil a pair's spacing, since reorganize.stet mends any that it gets wrong.
import ./kerning { Spacing }

// The spacing of each pair, with a row for each left glyph and a column for each right one.
pub data Block { height: Size, width: Size, values: List<Spacing> }
  where values.size == height * width

pub spec fn Block.at(self, row: Int, column: Int) -> Spacing? { @values.get(row * @width + column) }

// The block's own value, and an exception for each row or column that's better off with one. As in
// a lookup, a row's exception beats a column's.
pub data Pattern { common: Spacing, rows: List<Spacing?>, columns: List<Spacing?> }

// A tie goes to `preferred`, then to the value nearest 0, and then to the negative one.
spec fn wins_tie(value: Spacing, other: Spacing, preferred: Spacing) -> Bool {
  if value == preferred or other == preferred { return value == preferred }
  -Int(other).abs() <= value < Int(other).abs() or value == other
}

// Just one value passes this test.
pub spec fn is_most_common(value: Spacing, values: [Spacing], preferred: Spacing) -> Bool {
  every other: Spacing { beats(value, other, values, preferred) }
}

spec fn beats(value: Spacing, other: Spacing, values: [Spacing], preferred: Spacing) -> Bool {
  lead = values.count_of(value) - values.count_of(other)
  lead > 0 or (lead == 0 and wins_tie(value, other, preferred))
}

pub fn most_common(values: [Spacing], preferred: Spacing) -> Spacing {
  claim is_most_common(result, values, preferred)
  claim result == preferred or values.has(result)

  var counts = Map<Spacing, Int>()
  for at, value in values {
    invariant every other: Spacing { (counts.get(other) else 0) == values[..at].count_of(other) }

    counts.increment(value)
  }

  var best = preferred, most = counts.get(preferred) else 0
  for value, count in counts {
    invariant most == values.count_of(best)
    invariant best == preferred or values.count_of(preferred) < most
    invariant every other: Spacing { _rest.has(other) or beats(best, other, values, preferred) }

    if count > most or (count == most and best != preferred and is_milder(value, best)) {
      best = value
      most = count
    }
  }

  best
}

fn is_milder(value: Spacing, other: Spacing) -> Bool {
  (Int(value).abs(), value) < (Int(other).abs(), other)
}

// `current` is the value that the block has now, which it keeps in a tie.
pub fn Block.pattern(self, current: Spacing) -> Pattern {
  claim is_most_common(result.common, @values, current)
  claim @is_suited_by(result)

  common = most_common(@values, current)
  row_values = List.filled_by(@height, row => most_common(@row(row), common))
  prove if @height == 1 { row_values[0] == common } by {
    prove if @height == 1 { @row(0) == @values[..] }
  }

  no_columns = List<Spacing?>.filled(@width, none)
  by_rows = @settle(@row_exceptions(row_values, no_columns, common), row_values, common)
  if @height == 1 or @width == 1 { return by_rows }
  missed = @pairs_missed(by_rows)
  if missed == 0 { return by_rows }

  // A row's exception hides the columns' from it, so rows that vary alike may be better without.
  by_columns = @settle(@even_rows(row_values), row_values, common)
  if by_columns.exception_count() + @pairs_missed(by_columns) < by_rows.exception_count() + missed {
    by_columns
  } else {
    by_rows
  }
}

// Starting from these exceptions for rows, it chooses columns and rows to suit each other, until
// neither changes. Every exception then decides some pair.
fn Block.settle(
  self,
  take start: List<Spacing?>,
  row_values: [Spacing],
  common: Spacing,
) -> Pattern {
  proved require start.size == @height and row_values.size == @height
  proved require if @height == 1 { row_values[0] == common and start[0] is none }
  proved require if @width == 1 {
    every row in 0..@height {
      @at(row, 0) == row_values[row] and (start[row] is not none or @at(row, 0) == common)
    }
  }

  claim result.common == common
  claim @is_suited_by(result)

  // This ends, since a round that changes the rows leaves fewer pairs wrong, or as many with fewer
  // exceptions.
  var rows = start
  loop {
    invariant if @width == 1 {
      every row in 0..@height { rows[row] is not none or @at(row, 0) == common }
    }

    columns = @column_exceptions(rows, common)
    next_rows = @row_exceptions(row_values, columns, common)
    if next_rows == rows { return Pattern { common, rows, columns } }
    rows = next_rows
  }
}

// Gives each row its most common value, apart from the rows that vary most. Between them, those
// have at least half of the pairs that differ from their row's value.
fn Block.even_rows(self, row_values: [Spacing]) -> List<Spacing?> {
  claim result.size == @height

  differing = List.filled_by(@height, row => @row(row).count(value => value != row_values[row]))
  var cutoff = 0, wanted = differing.sum().ceil_div(2)
  for count in reverse differing.sorted() {
    if wanted <= 0 { break }
    cutoff = count
    wanted -= count
  }

  List.filled_by(@height, row => if differing[row] < cutoff { some(row_values[row]) } else { none })
}

// How many pairs would still need a record of their own.
fn Block.pairs_missed(self, pattern: Pattern) -> Int {
  var missed = 0
  for row, exception in pattern.rows {
    for column, value in @row(row) {
      if value != (exception else pattern.columns[column] else pattern.common) { missed += 1 }
    }
  }

  missed
}

fn Pattern.exception_count(self) -> Int {
  @rows.count(exception => exception is not none)
    + @columns.count(exception => exception is not none)
}

// It has a place for each row and column, and all of its exceptions are useful. An only row or
// column is the whole block, so it has none.
pub spec fn Block.is_suited_by(self, pattern: Pattern) -> Bool {
  Pattern { common, rows, columns } = pattern
  rows.size == @height
    and columns.size == @width
    and every row in 0..@height { @row_is_useful(row, rows[row], columns, common) }
    and every column in 0..@width { @column_is_useful(column, columns[column], rows, common) }
    and (@height != 1 or rows[0] is none)
    and (@width != 1 or columns[0] is none)
}

// If there's an exception, it gives some pair in the row its spacing, which it would otherwise
// lack.
pub spec fn Block.row_is_useful(
  self,
  row: Int,
  exception: Spacing?,
  columns: [Spacing?],
  common: Spacing,
) -> Bool {
  value = exception else return true
  any column in 0..columns.size {
    @at(row, column) == value and value != (columns[column] else common)
  }
}

// The same for a column, in a row that doesn't override it.
pub spec fn Block.column_is_useful(
  self,
  column: Int,
  exception: Spacing?,
  rows: [Spacing?],
  common: Spacing,
) -> Bool {
  value = exception else return true
  value != common and any row in 0..rows.size { rows[row] is none and @at(row, column) == value }
}

fn Block.row(self, row: Int) -> [Spacing] {
  claim result.size == @width
  claim if @height == 1 and row == 0 { result == @values[..] }
  claim every column in 0..@width { @at(row, column) == result[column] }

  @values[row * @width..(row + 1) * @width]
}

// A row gets its most common value, if that suits more of its pairs than the columns' values do.
fn Block.row_exception(
  self,
  row: Int,
  best: Spacing,
  columns: [Spacing?],
  common: Spacing,
) -> Spacing? {
  proved require columns.size == @width
  claim result is none or result == best
  claim @row_is_useful(row, result, columns, common)
  claim if @width == 1 and @at(row, 0) == best {
    result is not none or best == (columns[0] else common)
  }

  var gain = 0
  for column, value in @row(row) {
    if value == best { gain += 1 }
    if value == (columns[column] else common) { gain -= 1 }
  }

  if gain > 0 { some(best) } else { none }
}

fn Block.row_exceptions(
  self,
  row_values: [Spacing],
  columns: [Spacing?],
  common: Spacing,
) -> List<Spacing?> {
  proved require columns.size == @width

  List.filled_by(@height, row => @row_exception(row, row_values[row], columns, common))
}

// A column only reaches the rows that have no exception, so only those count.
fn Block.column_exceptions(self, rows: [Spacing?], common: Spacing) -> List<Spacing?> {
  claim result.size == @width
  claim every column in 0..@width { @column_is_useful(column, result[column], rows, common) }

  var reached = List<Int>()
  for row, exception in rows {
    invariant every at in reached { 0 <= at < rows.size and rows[at] is none }

    if exception is none { reached.push(row) }
  }

  List.filled_by(@width, column => {
    value = most_common(reached.map(row => @values[row * @width + column]), common)
    if value != common { some(value) } else { none }
  })
}
