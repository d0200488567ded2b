import random

expect most_common([5, -9, -9, 0], 5) == -9
expect most_common([5, -9], -9) == -9
expect most_common([-9, 5], 0) == 5
expect most_common([5, -5], 0) == -5
expect most_common([-32768, 32767], 0) == 32767
expect most_common([], 7) == 7

test "a row or a column that differs gets one exception, and a lone pair gets none" {
  values: List<Spacing> = [
    -50, -50, -10,
    -50,   7, -10,
    -50, -50, -10,
    -20, -20, -20,
  ]
  expect Block { height: 4, width: 3, values }.pattern(0)
    == Pattern { common: -50, rows: [none, none, none, -20], columns: [none, none, -10] }
}

test "a row can repeat the block's value, to escape the columns' exceptions" {
  values: List<Spacing> = [
    -50, -50, 1, 2,
    -50, -50, 1, 2,
    -50, -50, -50, -50,
  ]
  expect Block { height: 3, width: 4, values }.pattern(0)
    == Pattern { common: -50, rows: [none, none, -50], columns: [none, none, 1, 2] }
}

test "in every small block, each exception gives some pair a value that it would otherwise lack" {
  (height, width) = each((3, 3), (2, 4), (4, 2), (1, 5), (5, 1))
  for digits in 0..3.pow(height * width) {
    values = List.filled_by(height * width, at => Spacing(digits / 3.pow(at) % 3))
    Pattern { common, rows, columns } = Block { height, width, values }.pattern(0)
    for row, exception in rows {
      value = exception else continue
      expect any column in 0..width {
        values[row * width + column] == value and value != (columns[column] else common)
      }
    }

    for column, exception in columns {
      value = exception else continue
      expect value != common
      expect any row in 0..height { rows[row] is none and values[row * width + column] == value }
    }
  }
}

// What a designer gets from any exceptions between a glyph and a class: a value for each column,
// and some rows that override them.
fn random_pattern(edit rng: random.Rng, height: Size, width: Size) -> Pattern {
  (kinds, share) = (2 + rng.below(4), rng.below(11))
  columns = List.filled_by(width, _ => some(Spacing(rng.below(kinds))))
  rows = List.filled_by(height, _ => {
    if rng.below(10) < share { some(Spacing(rng.below(kinds + 1))) } else { none }
  })

  Pattern { common: 0, rows, columns }
}

fn Pattern.values(self) -> List<Spacing> {
  @rows.flat_map(row => @columns.map(column => row else column else @common))
}

// The pattern's own, and one for each pair that it gets wrong.
fn exceptions_needed(block: Block, pattern: Pattern) -> Int {
  var count = (pattern.rows + pattern.columns).count(exception => exception is not none)
  for at, value in pattern.values() {
    if value != block.values[at] { count += 1 }
  }

  count
}

test "a block takes no more exceptions than the rows, columns and stray pairs that it's made of" {
  (least, most_strays) = each((1, 0), (20, 5))
  for seed in 0..2000 {
    var rng = random.new(u64(seed))
    (height, width) = (least + rng.below(16), least + rng.below(16))
    drawn = random_pattern(edit rng, height, width)
    var values = drawn.values()
    for _ in 0..rng.below(most_strays + 1) { values[rng.below(values.size)] = 99 }

    // A column that has the block's value needs no exception.
    block = Block { height, width, values }
    chosen = block.pattern(0)
    spared = drawn.columns.count(value => value == chosen.common)
    expect exceptions_needed(block, chosen) <= exceptions_needed(block, drawn) - spared
  }
}
