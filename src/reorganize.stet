// Rewrites a font's records for a new grouping, so that every pair keeps its spacing. Merging,
// splitting, moving and deleting all come here, and differ only in the grouping that they ask for.
part proofs/reorganize

import ./blocks { Block, Pattern, is_most_common }
import ./grouping { ClassId, GlyphId, Grouping, Party, Side }
import ./kerning { Kerning, Pair, Records, Spacing }

pub data TooManyRecords {}

// Only the records of classes whose members change, and of those members, are rewritten. The rest
// stay as the designer wrote them. Fails if it would take more than `limit` records.
pub fn reorganized(before: Kerning, grouping: Grouping, limit: Size) -> Kerning {
  claim if succeeds { identical(result.grouping, grouping) }

  // Every surviving pair keeps its spacing.
  claim if succeeds {
    every left: GlyphId, right: GlyphId {
      if grouping.glyphs.has(left) and grouping.glyphs.has(right) {
        result.spacing(left, right) == before.spacing(left, right)
      }
    }
  }

  // A record that the change doesn't concern is neither added, changed nor deleted.
  claim if succeeds { keeps_other_records(result, before) }

  // A changed class has its members' most common value against each class or lone glyph.
  claim if succeeds {
    every block: Pair {
      if is_rewritten(before.grouping, grouping, block) { has_common_value(result, before, block) }
    }
  }

  // No exception that's left there does nothing, and no class value is 0.
  claim if succeeds { has_nothing_idle(result, before) }

  // It keeps to the limit, and only fails if records that obey those three rules can exceed it.
  claim if succeeds { result.records.size <= limit }
  claim if fails {
    any draft: Kerning {
      identical(draft.grouping, grouping) and is_too_large(draft, before, limit)
    }
  }

  change = Change.between(before.grouping, grouping)
  var after = Kerning {
    grouping,
    records: before.records.filter((pair, _) => not change.affects_pair(pair)),
  }

  prove keeps_other_records(after, before)
  refuse_if_over(after.records, limit)
  propose(edit after, before, change, limit)
  prove keeps_other_records(after, before)

  // Two glyphs that aren't affected have the classes and the records that they had.
  prove every left: GlyphId, right: GlyphId {
    change.affects(:left, :glyph(left))
      or change.affects(:right, :glyph(right))
      or agree(after, before, left, right)
  }

  glyphs = grouping.glyphs.keys()
  lefts = glyphs.filter(glyph => change.affects(:left, :glyph(glyph)))
  rights = glyphs.filter(glyph => change.affects(:right, :glyph(glyph)))
  other_lefts = glyphs.filter(glyph => not change.affects(:left, :glyph(glyph)))
  mend(edit after, before, lefts, glyphs, limit)
  mend(edit after, before, other_lefts, rights, limit)
  after
}

// ## The terms of those claims

spec fn keeps_members(from: Grouping, to: Grouping, class: ClassId) -> Bool {
  every side: Side, glyph: GlyphId {
    (from.class_of(side, glyph) == class) == (to.class_of(side, glyph) == class)
  }
}

// A class that has just the members it had, one of those members, or a glyph that stays in no
// class.
spec fn is_untouched(from: Grouping, to: Grouping, side: Side, party: Party) -> Bool {
  match party {
    :class(class) => keeps_members(from, to, class)
    :glyph(glyph) => if from.class_of(side, glyph) is some(class) {
      keeps_members(from, to, class)
    } else {
      to.glyphs.has(glyph) and to.class_of(side, glyph) is none
    }
  }
}

spec fn is_rewritten(from: Grouping, to: Grouping, pair: Pair) -> Bool {
  not (is_untouched(from, to, :left, pair.left) and is_untouched(from, to, :right, pair.right))
}

spec fn keeps_other_records(after: Kerning, before: Kerning) -> Bool {
  every pair: Pair {
    is_rewritten(before.grouping, after.grouping, pair)
      or after.records.get(pair) == before.records.get(pair)
  }
}

// Whether a record for `pair` is a class's own value, against another class or a glyph that has
// none. Any other record is an exception.
spec fn is_class_value(grouping: Grouping, pair: Pair) -> Bool {
  (pair.left is :class(_) or pair.right is :class(_))
    and grouping.glyphs_of(:left, pair.left).size > 0
    and grouping.glyphs_of(:right, pair.right).size > 0
}

spec fn spacings(font: Kerning, lefts: [GlyphId], rights: [GlyphId]) -> [Spacing] {
  lefts.flat_map(left => rights.map(right => font.spacing(left, right)))
}

// The value that the block had wins a tie.
spec fn is_common_value(value: Spacing, before: Kerning, grouping: Grouping, block: Pair) -> Bool {
  opaque

  lefts = grouping.glyphs_of(:left, block.left)
  rights = grouping.glyphs_of(:right, block.right)
  is_most_common(value, spacings(before, lefts, rights), before.records.get(block) else 0)
}

spec fn has_common_value(after: Kerning, before: Kerning, block: Pair) -> Bool {
  not is_class_value(after.grouping, block)
    or is_common_value(after.records.get(block) else 0, before, after.grouping, block)
}

// These glyphs survive and have their old spacing, but wouldn't without the record for `pair`.
spec fn rely_on(
  after: Kerning,
  before: Kerning,
  pair: Pair,
  left: GlyphId,
  right: GlyphId,
) -> Bool {
  after.grouping.glyphs.has(left)
    and after.grouping.glyphs.has(right)
    and after.spacing(left, right) == before.spacing(left, right)
    and after.spacing_without(pair, left, right) != before.spacing(left, right)
}

spec fn is_needed(after: Kerning, before: Kerning, pair: Pair) -> Bool {
  opaque

  any left: GlyphId, right: GlyphId { rely_on(after, before, pair, left, right) }
}

// A class's value isn't 0, and some pair relies on an exception.
spec fn is_called_for(after: Kerning, before: Kerning, pair: Pair) -> Bool {
  if is_class_value(after.grouping, pair) {
    after.records.get(pair) != 0
  } else {
    is_needed(after, before, pair)
  }
}

spec fn has_nothing_idle(after: Kerning, before: Kerning) -> Bool {
  every pair, _ in after.records {
    if is_rewritten(before.grouping, after.grouping, pair) { is_called_for(after, before, pair) }
  }
}

spec fn owner(grouping: Grouping, side: Side, party: Party) -> Party {
  if party is :glyph(glyph) { grouping.party_of(side, glyph) } else { party }
}

// The block that has all the pairs of glyphs that a record for `pair` applies to.
spec fn block_of(grouping: Grouping, pair: Pair) -> Pair {
  Pair { left: owner(grouping, :left, pair.left), right: owner(grouping, :right, pair.right) }
}

// No exception is written until its block has the most common value.
spec fn follows_class_values(after: Kerning, before: Kerning) -> Bool {
  every pair, _ in after.records {
    if is_rewritten(before.grouping, after.grouping, pair) {
      has_common_value(after, before, block_of(after.grouping, pair))
    }
  }
}

// The draft may lack records, but has none that it could do without.
spec fn is_too_large(draft: Kerning, before: Kerning, limit: Size) -> Bool {
  draft.records.size > limit
    and keeps_other_records(draft, before)
    and has_nothing_idle(draft, before)
    and follows_class_values(draft, before)
}

// ## What a change affects

// `classes` are those that gain or lose a member.
type Change { from: read Grouping, to: read Grouping, classes: Set<ClassId> }
  claim every class: ClassId { @classes.has(class) == not keeps_members(@from, @to, class) }

fn Change.between(from: Grouping, to: Grouping) -> Change {
  claim identical(result.from, from) and identical(result.to, to)

  var classes = Set<ClassId>()
  glyphs = from.glyphs.keys() + to.glyphs.keys()
  for at, glyph in glyphs {
    invariant every class in classes { not keeps_members(from, to, class) }
    invariant every done in glyphs[..at] {
      every side: Side { is_noted(from, to, side, done, classes) }
    }

    for side in Side.all {
      (was, now) = (from.class_of(side, glyph), to.class_of(side, glyph))
      if was == now { continue }
      if was is some(class) { classes.add(class) }
      if now is some(class) { classes.add(class) }
    }
  }

  Change { from, to, classes }
}

fn Change.affects(self, side: Side, party: Party) -> Bool {
  claim result == not is_untouched(@from, @to, side, party)

  match party {
    :class(class) => @classes.has(class)
    :glyph(glyph) => {
      now = @to.class_of(side, glyph)
      not @to.glyphs.has(glyph)
        or now != @from.class_of(side, glyph)
        or (now is some(class) and @classes.has(class))
    }
  }
}

fn Change.affects_pair(self, pair: Pair) -> Bool {
  @affects(:left, pair.left) or @affects(:right, pair.right)
}

// ## Writing the records

// Writes class values, and exceptions between a glyph and a class. They get most pairs right.
fn propose(edit after: Kerning, before: Kerning, change: Change, limit: Size) {
  proved require identical(change.from, before.grouping) and identical(change.to, after.grouping)
  proved require every pair, _ in after.records { not change.affects_pair(pair) }
  claim identical(after.grouping, (old after).grouping)
  claim if has_nothing_idle(old after, before) { has_nothing_idle(after, before) }
  claim if follows_class_values(old after, before) { follows_class_values(after, before) }
  claim if (old after).records.size <= limit { fails == (after.records.size > limit) }
  claim every pair: Pair {
    change.affects_pair(pair) or after.records.get(pair) == (old after).records.get(pair)
  }

  claim if succeeds {
    every block: Pair {
      if change.affects_pair(block) { has_common_value(after, before, block) }
    }
  }

  (lefts, rights) = (change.to.parties(:left), change.to.parties(:right))
  affected_rights = rights.filter((party, _) => change.affects(:right, party))
  for left, rows in lefts {
    invariant identical(after.grouping, change.to)
    invariant if has_nothing_idle(old after, before) { has_nothing_idle(after, before) }
    invariant if follows_class_values(old after, before) { follows_class_values(after, before) }
    invariant if (old after).records.size <= limit { after.records.size <= limit }
    invariant every pair: Pair {
      if _rest.has(block_of(change.to, pair).left) or not change.affects_pair(pair) {
        after.records.get(pair) == (old after).records.get(pair)
      }
    }

    invariant every block: Pair {
      if change.affects_pair(block) and not _rest.has(block.left) {
        has_common_value(after, before, block)
      }
    }

    partners = if change.affects(:left, left) { rights } else { affected_rights }
    spec earlier = after
    propose_blocks(edit after, before, left, rows, partners, limit)

    // That settles every affected block of `left`, and no other party's.
    prove every block: Pair {
      if is_class_value(change.to, block) { block_of(change.to, block) == block }
    }

    prove every block: Pair {
      if block.left != left and has_common_value(earlier, before, block) {
        has_common_value(after, before, block)
      }
    }

    prove every block: Pair {
      if block.left == left and change.affects_pair(block) and is_class_value(change.to, block) {
        partners.has(block.right)
      }
    }
  }
}

// Proposes the records of each block between `left` and one of `partners`.
fn propose_blocks(
  edit after: Kerning,
  before: Kerning,
  left: Party,
  rows: [GlyphId],
  partners: Map<Party, List<GlyphId>>,
  limit: Size,
) {
  proved require rows == after.grouping.glyphs_of(:left, left) and rows.size > 0
  proved require every right, columns in partners {
    columns == after.grouping.glyphs_of(:right, right) and columns.size > 0
  }

  proved require every pair, _ in after.records {
    block = block_of(after.grouping, pair)
    not (block.left == left and partners.has(block.right))
  }

  claim identical(after.grouping, (old after).grouping)
  claim if has_nothing_idle(old after, before) { has_nothing_idle(after, before) }
  claim if follows_class_values(old after, before) { follows_class_values(after, before) }
  claim if (old after).records.size <= limit { fails == (after.records.size > limit) }
  claim every pair: Pair {
    block = block_of(after.grouping, pair)
    (block.left == left and partners.has(block.right))
      or after.records.get(pair) == (old after).records.get(pair)
  }

  claim if succeeds {
    every right, _ in partners { has_common_value(after, before, Pair { left, right }) }
  }

  for right, columns in partners {
    invariant every pair: Pair {
      block = block_of(after.grouping, pair)
      (block.left == left and partners.has(block.right) and not _rest.has(block.right))
        or after.records.get(pair) == (old after).records.get(pair)
    }

    invariant every done, _ in partners {
      _rest.has(done) or has_common_value(after, before, Pair { left, right: done })
    }

    // Two glyphs with no class have no value to choose, so `mend` does those.
    if left is :glyph(_) and right is :glyph(_) { continue }
    propose_block(edit after, before, Pair { left, right }, rows, columns)
    refuse_if_over(after.records, limit)
  }
}

fn propose_block(
  edit after: Kerning,
  before: Kerning,
  block: Pair,
  rows: [GlyphId],
  columns: [GlyphId],
) {
  proved require is_class_value(after.grouping, block)
  proved require rows == after.grouping.glyphs_of(:left, block.left)
  proved require columns == after.grouping.glyphs_of(:right, block.right)
  proved require every pair, _ in after.records { block_of(after.grouping, pair) != block }
  claim identical(after.grouping, (old after).grouping)
  claim if has_nothing_idle(old after, before) { has_nothing_idle(after, before) }
  claim if follows_class_values(old after, before) { follows_class_values(after, before) }
  claim every pair: Pair {
    block_of(after.grouping, pair) == block
      or after.records.get(pair) == (old after).records.get(pair)
  }

  claim has_common_value(after, before, block)

  values = block_between(before, rows, columns)
  pattern = values.pattern(before.records.get(block) else 0)
  proof block_members(after.grouping, block, rows, columns)
  write_pattern(edit after.records, block, rows, columns, pattern)
  proof block_has_nothing_idle(after, before, block, rows, columns, values, pattern)
  prove every pair: Pair {
    if block_of(after.grouping, pair) != block and is_called_for(old after, before, pair) {
      is_called_for(after, before, pair)
    }
  } by {
    other_blocks_are_irrelevant(old after, after, before, pair)
  }
}

fn write_pattern(
  edit records: Records,
  block: Pair,
  rows: [GlyphId],
  columns: [GlyphId],
  pattern: Pattern,
) {
  proved require fits(pattern, block, rows, columns)
  proved require every pair, _ in records { not is_within(pair, block, rows, columns) }
  claim every pair: Pair {
    if is_within(pair, block, rows, columns) {
      records.get(pair) == pattern_record(pattern, block, rows, columns, pair)
    } else {
      records.get(pair) == (old records).get(pair)
    }
  }

  if pattern.common != 0 { records[block] = pattern.common }
  spec valued = records
  for at, exception in pattern.rows {
    invariant every pair: Pair {
      records.get(pair)
        == ((if pair.right == block.right {
          exception_for(pair.left, rows[..at], pattern.rows)
        } else {
          none
        }) else valued.get(pair))
    }

    value = exception else continue
    records[Pair { ..block, left: :glyph(rows[at]) }] = value
  }

  spec with_rows = records
  for at, exception in pattern.columns {
    invariant every pair: Pair {
      records.get(pair)
        == ((if pair.left == block.left {
          exception_for(pair.right, columns[..at], pattern.columns)
        } else {
          none
        }) else with_rows.get(pair))
    }

    value = exception else continue
    records[Pair { ..block, right: :glyph(columns[at]) }] = value
  }
}

fn block_between(font: Kerning, rows: [GlyphId], columns: [GlyphId]) -> Block {
  claim result.height == rows.size and result.width == columns.size
  claim result.values == spacings(font, rows, columns)
  claim lays_out(result, font, rows, columns)

  var values = List<Spacing>()
  values.reserve(rows.size * columns.size)
  for left in rows {
    for right in columns { values.push(font.spacing(left, right)) }
  }

  prove every row in 0..rows.size, column in 0..columns.size {
    values.get(row * columns.size + column) == font.spacing(rows[row], columns[column])
  } by {
    spacing_at(font, rows, columns, row, column)
  }

  Block { height: rows.size, width: columns.size, values }
}

// Gives each of these pairs that has lost its spacing a record of its own.
fn mend(edit after: Kerning, before: Kerning, lefts: [GlyphId], rights: [GlyphId], limit: Size) {
  proved require every glyph in lefts { after.grouping.glyphs.has(glyph) }
  proved require every glyph in rights { after.grouping.glyphs.has(glyph) }
  claim identical(after.grouping, (old after).grouping)
  claim if has_nothing_idle(old after, before) { has_nothing_idle(after, before) }
  claim if (old after).records.size <= limit { fails == (after.records.size > limit) }
  claim if keeps_other_records(old after, before) { keeps_other_records(after, before) }
  claim every pair: Pair {
    (pair.left is :glyph(_) and pair.right is :glyph(_))
      or after.records.get(pair) == (old after).records.get(pair)
  }

  claim if succeeds {
    every left: GlyphId, right: GlyphId {
      if agree(old after, before, left, right) or (lefts.has(left) and rights.has(right)) {
        agree(after, before, left, right)
      }
    }
  }

  for left in lefts { mend_row(edit after, before, left, rights, limit) }
}

fn mend_row(edit after: Kerning, before: Kerning, left: GlyphId, rights: [GlyphId], limit: Size) {
  proved require after.grouping.glyphs.has(left)
  proved require every glyph in rights { after.grouping.glyphs.has(glyph) }
  claim identical(after.grouping, (old after).grouping)
  claim if has_nothing_idle(old after, before) { has_nothing_idle(after, before) }
  claim if (old after).records.size <= limit { fails == (after.records.size > limit) }
  claim if keeps_other_records(old after, before) { keeps_other_records(after, before) }
  claim every pair: Pair {
    (pair.left is :glyph(_) and pair.right is :glyph(_))
      or after.records.get(pair) == (old after).records.get(pair)
  }

  claim if succeeds {
    every first: GlyphId, second: GlyphId {
      if agree(old after, before, first, second) or (first == left and rights.has(second)) {
        agree(after, before, first, second)
      }
    }
  }

  for column, right in rights {
    invariant if has_nothing_idle(old after, before) { has_nothing_idle(after, before) }
    invariant every first: GlyphId, second: GlyphId {
      if agree(old after, before, first, second)
          or (first == left and rights[..column].has(second)) {
        agree(after, before, first, second)
      }
    }

    wanted = before.spacing(left, right)
    if after.spacing(left, right) != wanted {
      spec earlier = after
      after.records[Pair { left: :glyph(left), right: :glyph(right) }] = wanted
      proof mending_leaves_nothing_idle(earlier, after, before, left, right)
    }
  }

  refuse_if_over(after.records, limit)
}

spec fn agree(after: Kerning, before: Kerning, left: GlyphId, right: GlyphId) -> Bool {
  after.spacing(left, right) == before.spacing(left, right)
}

// The limit is tested after each block and row, since one merge could need more records than fit in
// memory.
fn refuse_if_over(records: Records, limit: Size) {
  if records.size > limit { fail TooManyRecords {} }
}
