// The steps behind the claims of `reorganized`. Most show that it leaves no idle exception: each
// has a pair of glyphs that relies on it when it's written, and no later record takes that pair
// over.
part of reorganize

// If the glyph changes its class on this side, `classes` has the old one and the new.
spec fn is_noted(
  from: Grouping,
  to: Grouping,
  side: Side,
  glyph: GlyphId,
  classes: Set<ClassId>,
) -> Bool {
  (was, now) = (from.class_of(side, glyph), to.class_of(side, glyph))
  every class: ClassId {
    if (was == class) != (now == class) { classes.has(class) }
  }
}

// ## One block

spec fn lays_out(values: Block, font: Kerning, rows: [GlyphId], columns: [GlyphId]) -> Bool {
  every row in 0..rows.size, column in 0..columns.size {
    values.at(row, column) == font.spacing(rows[row], columns[column])
  }
}

proof fn spacing_at(font: Kerning, rows: [GlyphId], columns: [GlyphId], row: Int, column: Int) {
  require 0 <= row < rows.size and 0 <= column < columns.size
  claim spacings(font, rows, columns).get(row * columns.size + column)
    == font.spacing(rows[row], columns[column])

  if row > 0 { spacing_at(font, rows[1..], columns, row - 1, column) }
}

spec fn is_distinct(glyphs: [GlyphId]) -> Bool {
  every i in 0..glyphs.size, j in 0..glyphs.size { i == j or glyphs[i] != glyphs[j] }
}

// `glyphs` are a class's members, or a glyph by itself.
spec fn are_members(party: Party, glyphs: [GlyphId]) -> Bool {
  is_distinct(glyphs)
    and if party is :glyph(glyph) { glyphs.size == 1 and glyphs[0] == glyph } else { true }
}

spec fn fits(pattern: Pattern, block: Pair, rows: [GlyphId], columns: [GlyphId]) -> Bool {
  pattern.rows.size == rows.size
    and pattern.columns.size == columns.size
    and are_members(block.left, rows)
    and are_members(block.right, columns)
    and (block.left is :class(_) or pattern.rows[0] is none)
    and (block.right is :class(_) or pattern.columns[0] is none)
}

spec fn is_among(party: Party, whole: Party, glyphs: [GlyphId]) -> Bool {
  party == whole or (party is :glyph(glyph) and glyphs.has(glyph))
}

spec fn is_within(pair: Pair, block: Pair, rows: [GlyphId], columns: [GlyphId]) -> Bool {
  is_among(pair.left, block.left, rows) and is_among(pair.right, block.right, columns)
}

spec fn exception_for(party: Party, glyphs: [GlyphId], exceptions: [Spacing?]) -> Spacing? {
  :glyph(glyph) = party else return none
  try exceptions.get(try glyphs.find(glyph))
}

// The record that the pattern stands for, of a pair that's within its block.
spec fn pattern_record(
  pattern: Pattern,
  block: Pair,
  rows: [GlyphId],
  columns: [GlyphId],
  pair: Pair,
) -> Spacing? {
  if pair == block {
    return if pattern.common != 0 { pattern.common } else { none }
  }

  if pair.right == block.right { return exception_for(pair.left, rows, pattern.rows) }
  if pair.left == block.left { return exception_for(pair.right, columns, pattern.columns) }
  none
}

proof fn block_members(grouping: Grouping, block: Pair, rows: [GlyphId], columns: [GlyphId]) {
  require is_class_value(grouping, block)
  require rows == grouping.glyphs_of(:left, block.left)
  require columns == grouping.glyphs_of(:right, block.right)
  claim are_members(block.left, rows) and are_members(block.right, columns)
  claim every pair: Pair {
    is_within(pair, block, rows, columns) == (block_of(grouping, pair) == block)
  }
}

spec fn holds_pattern(
  after: Kerning,
  block: Pair,
  rows: [GlyphId],
  columns: [GlyphId],
  pattern: Pattern,
) -> Bool {
  fits(pattern, block, rows, columns)
    and (block.left is :class(_) or block.right is :class(_))
    and every glyph in rows {
      after.grouping.glyphs.has(glyph) and after.grouping.party_of(:left, glyph) == block.left
    }
    and every glyph in columns {
      after.grouping.glyphs.has(glyph) and after.grouping.party_of(:right, glyph) == block.right
    }
    and every pair: Pair {
      if is_within(pair, block, rows, columns) {
        after.records.get(pair) == pattern_record(pattern, block, rows, columns, pair)
      }
    }
}

proof fn row_is_needed(
  after: Kerning,
  before: Kerning,
  block: Pair,
  rows: [GlyphId],
  columns: [GlyphId],
  pattern: Pattern,
  row: Int,
  column: Int,
) {
  require holds_pattern(after, block, rows, columns, pattern)
  require 0 <= row < rows.size and 0 <= column < columns.size
  require pattern.rows[row] == before.spacing(rows[row], columns[column])
  require pattern.rows[row] != (pattern.columns[column] else pattern.common)
  claim is_needed(after, before, Pair { ..block, left: :glyph(rows[row]) })

  prove rely_on(
    after,
    before,
    Pair { ..block, left: :glyph(rows[row]) },
    rows[row],
    columns[column],
  )
}

proof fn column_is_needed(
  after: Kerning,
  before: Kerning,
  block: Pair,
  rows: [GlyphId],
  columns: [GlyphId],
  pattern: Pattern,
  row: Int,
  column: Int,
) {
  require holds_pattern(after, block, rows, columns, pattern)
  require 0 <= row < rows.size and 0 <= column < columns.size
  require pattern.columns[column] == before.spacing(rows[row], columns[column])
  require pattern.rows[row] is none and pattern.columns[column] != pattern.common
  claim is_needed(after, before, Pair { ..block, right: :glyph(columns[column]) })

  prove rely_on(
    after,
    before,
    Pair { ..block, right: :glyph(columns[column]) },
    rows[row],
    columns[column],
  )
}

proof fn block_has_nothing_idle(
  after: Kerning,
  before: Kerning,
  block: Pair,
  rows: [GlyphId],
  columns: [GlyphId],
  values: Block,
  pattern: Pattern,
) {
  require holds_pattern(after, block, rows, columns, pattern)
  require is_class_value(after.grouping, block)
  require lays_out(values, before, rows, columns)
  require every row in 0..rows.size {
    values.row_is_useful(row, pattern.rows[row], pattern.columns, pattern.common)
  }

  require every column in 0..columns.size {
    values.column_is_useful(column, pattern.columns[column], pattern.rows, pattern.common)
  }

  claim every pair, _ in after.records {
    if is_within(pair, block, rows, columns) { is_called_for(after, before, pair) }
  }

  prove every row in 0..rows.size, column in 0..columns.size {
    if pattern.rows[row] is some(value)
        and values.at(row, column) == value
        and value != (pattern.columns[column] else pattern.common) {
      is_needed(after, before, Pair { ..block, left: :glyph(rows[row]) })
    }
  } by {
    row_is_needed(after, before, block, rows, columns, pattern, row, column)
  }

  prove every row in 0..rows.size {
    pattern.rows[row] is none or is_needed(after, before, Pair { ..block, left: :glyph(rows[row]) })
  }

  prove every row in 0..rows.size, column in 0..columns.size {
    if pattern.columns[column] is some(value)
        and values.at(row, column) == value
        and value != pattern.common
        and pattern.rows[row] is none {
      is_needed(after, before, Pair { ..block, right: :glyph(columns[column]) })
    }
  } by {
    column_is_needed(after, before, block, rows, columns, pattern, row, column)
  }

  prove every column in 0..columns.size {
    pattern.columns[column] is none
      or is_needed(after, before, Pair { ..block, right: :glyph(columns[column]) })
  }
}

// ## Later records

proof fn other_blocks_are_irrelevant(
  earlier: Kerning,
  after: Kerning,
  before: Kerning,
  pair: Pair,
) {
  require identical(after.grouping, earlier.grouping)
  require every other: Pair {
    if block_of(after.grouping, other) == block_of(after.grouping, pair) {
      after.records.get(other) == earlier.records.get(other)
    }
  }

  claim if is_called_for(earlier, before, pair) { is_called_for(after, before, pair) }

  prove every left: GlyphId, right: GlyphId {
    if rely_on(earlier, before, pair, left, right) { rely_on(after, before, pair, left, right) }
  } by {
    prove block_of(after.grouping, Pair { left: :glyph(left), right: :glyph(right) })
      == block_of(after.grouping, pair)
  }
}

// A pair that has the wrong spacing doesn't rely on any record yet.
proof fn mending_leaves_nothing_idle(
  earlier: Kerning,
  after: Kerning,
  before: Kerning,
  left: GlyphId,
  right: GlyphId,
) {
  spec mended = Pair { left: :glyph(left), right: :glyph(right) }

  require identical(after.grouping, earlier.grouping)
  require after.grouping.glyphs.has(left) and after.grouping.glyphs.has(right)
  require not agree(earlier, before, left, right)
  require after.records.get(mended) == before.spacing(left, right)
  require every other: Pair {
    other == mended or after.records.get(other) == earlier.records.get(other)
  }

  claim if has_nothing_idle(earlier, before) { has_nothing_idle(after, before) }

  prove every pair: Pair, first: GlyphId, second: GlyphId {
    if rely_on(earlier, before, pair, first, second) { rely_on(after, before, pair, first, second) }
  }

  prove every pair: Pair {
    if is_needed(earlier, before, pair) { is_needed(after, before, pair) }
  }

  prove if not earlier.records.has(mended) { rely_on(after, before, mended, left, right) }
}
