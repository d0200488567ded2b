import random

expect most_common([5, -9, -9, 0], 5) == -9
expect most_common([5, -9], -9) == -9
expect most_common([-9, 5], 0) == 5
expect most_common([5, -5], 0) == -5
expect most_common([-32768, 32767], 0) == 32767
expect most_common([], 7) == 7

test "a row or a column that differs gets one exception, and a lone pair gets none" {
  values: List<Spacing> = [
    -50, -50, -10,
    -50,   7, -10,
    -50, -50, -10,
    -20, -20, -20,
  ]
  expect Block { height: 4, width: 3, values }.pattern(0)
    == Pattern { common: -50, rows: [none, none, none, -20], columns: [none, none, -10] }
}

test "a row can repeat the block's value, to escape the columns' exceptions" {
  values: List<Spacing> = [
    -50, -50, 1, 2,
    -50, -50, 1, 2,
    -50, -50, -50, -50,
  ]
  expect Block { height: 3, width: 4, values }.pattern(0)
    == Pattern { common: -50, rows: [none, none, -50], columns: [none, none, 1, 2] }
}

test "in every small block, each exception gives some pair a value that it would otherwise lack" {
  (height, width) = each((3, 3), (2, 4), (4, 2), (1, 5), (5, 1))
  for digits in 0..3.pow(height * width) {
    values = List.filled_by(height * width, at => Spacing(digits / 3.pow(at) % 3))
    Pattern { common, rows, columns } = Block { height, width, values }.pattern(0)
    for row, exception in rows {
      value = exception else continue
      expect any column in 0..width {
        values[row * width + column] == value and value != (columns[column] else common)
      }
    }

    for column, exception in columns {
      value = exception else continue
      expect value != common
      expect any row in 0..height { rows[row] is none and values[row * width + column] == value }
    }
  }
}

// What a designer gets from a class value and any exceptions between a glyph and a class.
fn random_block(edit rng: random.Rng, height: Size, width: Size) -> Block {
  (kinds, share) = (2 + rng.below(4), rng.below(11))
  columns = List.filled_by(width, _ => Spacing(rng.below(kinds)))
  rows = List.filled_by(height, _ => {
    if rng.below(10) < share { List.filled(width, Spacing(rng.below(kinds + 1))) } else { columns }
  })

  Block { height, width, values: rows.flat_map(row => row) }
}

fn pairs_left_over(block: Block, pattern: Pattern) -> Int {
  var count = 0
  for at, value in block.values {
    given =
      pattern.rows[at / block.width] else pattern.columns[at % block.width] else pattern.common
    if given != value { count += 1 }
  }

  count
}

test "no pair gets a record of its own, if exceptions for rows and columns can do without" {
  for seed in 0..3000 {
    var rng = random.new(u64(seed))
    (height, width) = (1 + rng.below(12), 1 + rng.below(12))
    block = random_block(edit rng, height, width)
    expect pairs_left_over(block, block.pattern(0)) == 0
  }
}

test "a few stray pairs in such a block take no more than a record each" {
  for seed in 0..1000 {
    var rng = random.new(u64(seed))
    (height, width, strays) = (20 + rng.below(20), 20 + rng.below(20), 1 + rng.below(5))
    var values = random_block(edit rng, height, width).values
    for _ in 0..strays { values[rng.below(values.size)] = 99 }

    block = Block { height, width, values }
    expect pairs_left_over(block, block.pattern(0)) <= strays
  }
}
