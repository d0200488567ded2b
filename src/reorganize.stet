// Rewrites a font's records for a new grouping, so that every pair keeps its spacing. Merging,
// splitting, moving and deleting all come here, and differ only in the grouping that they ask for.
import ./blocks { Block }
import ./grouping { ClassId, GlyphId, Grouping, Party, Side }
import ./kerning { Kerning, Pair, Records, Spacing }

pub data TooManyRecords {}

// Only the records of classes whose members change, and of those members, are rewritten. The rest
// stay as the designer wrote them. Fails if it would take more than `limit` records.
pub fn reorganized(before: Kerning, grouping: Grouping, limit: Size) -> Kerning {
  claim if succeeds { identical(result.grouping, grouping) }

  // Every surviving pair keeps its spacing.
  claim if succeeds {
    every left: GlyphId, right: GlyphId {
      if grouping.glyphs.has(left) and grouping.glyphs.has(right) {
        result.spacing(left, right) == before.spacing(left, right)
      }
    }
  }

  // A record that the change doesn't concern is neither added, changed nor deleted.
  claim if succeeds { keeps_other_records(result, before) }

  change = Change.between(before.grouping, grouping)
  var after = Kerning { grouping, records: first_draft(before, change, limit) }

  // Two glyphs that aren't affected have the classes and the records that they had.
  prove every left: GlyphId, right: GlyphId {
    change.affects(:left, :glyph(left))
      or change.affects(:right, :glyph(right))
      or agree(after, before, left, right)
  }

  glyphs = grouping.glyphs.keys()
  lefts = glyphs.filter(glyph => change.affects(:left, :glyph(glyph)))
  rights = glyphs.filter(glyph => change.affects(:right, :glyph(glyph)))
  other_lefts = glyphs.filter(glyph => not change.affects(:left, :glyph(glyph)))
  mend(edit after, before, lefts, glyphs, limit)
  mend(edit after, before, other_lefts, rights, limit)
  after
}

// ## The terms of those claims

spec fn keeps_members(from: Grouping, to: Grouping, class: ClassId) -> Bool {
  every side: Side, glyph: GlyphId {
    (from.class_of(side, glyph) == class) == (to.class_of(side, glyph) == class)
  }
}

// A class that has just the members it had, one of those members, or a glyph that stays in no
// class.
spec fn is_untouched(from: Grouping, to: Grouping, side: Side, party: Party) -> Bool {
  match party {
    :class(class) => keeps_members(from, to, class)
    :glyph(glyph) => if from.class_of(side, glyph) is some(class) {
      keeps_members(from, to, class)
    } else {
      to.glyphs.has(glyph) and to.class_of(side, glyph) is none
    }
  }
}

spec fn is_rewritten(from: Grouping, to: Grouping, pair: Pair) -> Bool {
  not (is_untouched(from, to, :left, pair.left) and is_untouched(from, to, :right, pair.right))
}

spec fn keeps_other_records(after: Kerning, before: Kerning) -> Bool {
  every pair: Pair {
    is_rewritten(before.grouping, after.grouping, pair)
      or after.records.get(pair) == before.records.get(pair)
  }
}

// ## What a change affects

// `classes` are those that gain or lose a member.
type Change { from: read Grouping, to: read Grouping, classes: Set<ClassId> }
  claim every class: ClassId { @classes.has(class) == not keeps_members(@from, @to, class) }

fn Change.between(from: Grouping, to: Grouping) -> Change {
  claim identical(result.from, from) and identical(result.to, to)

  var classes = Set<ClassId>()
  glyphs = from.glyphs.keys() + to.glyphs.keys()
  for at, glyph in glyphs {
    invariant every class in classes { not keeps_members(from, to, class) }
    invariant every done in glyphs[..at] {
      every side: Side { is_noted(from, to, side, done, classes) }
    }

    for side in Side.all {
      (was, now) = (from.class_of(side, glyph), to.class_of(side, glyph))
      if was == now { continue }
      if was is some(class) { classes.add(class) }
      if now is some(class) { classes.add(class) }
    }
  }

  Change { from, to, classes }
}

spec fn is_noted(
  from: Grouping,
  to: Grouping,
  side: Side,
  glyph: GlyphId,
  classes: Set<ClassId>,
) -> Bool {
  (was, now) = (from.class_of(side, glyph), to.class_of(side, glyph))
  was == now
    or ((if was is some(class) { classes.has(class) } else { true })
      and (if now is some(class) { classes.has(class) } else { true }))
}

fn Change.affects(self, side: Side, party: Party) -> Bool {
  claim result == not is_untouched(@from, @to, side, party)

  match party {
    :class(class) => @classes.has(class)
    :glyph(glyph) => {
      now = @to.class_of(side, glyph)
      not @to.glyphs.has(glyph)
        or now != @from.class_of(side, glyph)
        or (now is some(class) and @classes.has(class))
    }
  }
}

fn Change.affects_pair(self, pair: Pair) -> Bool {
  @affects(:left, pair.left) or @affects(:right, pair.right)
}

// ## Writing the records

// The records that the change doesn't affect, and proposals in place of those that it does.
fn first_draft(before: Kerning, change: Change, limit: Size) -> Records {
  claim if succeeds {
    every pair: Pair {
      change.affects_pair(pair) or result.get(pair) == before.records.get(pair)
    }
  }

  var records = copy before.records
  records.retain((pair, _) => not change.affects_pair(pair))
  for pair, value in propose(before, change, limit) {
    // That's true of every proposal. Testing it here keeps `propose` out of the proof.
    if change.affects_pair(pair) { add_record(edit records, pair, value, limit) }
  }

  records
}

// Class values, and exceptions between a glyph and a class. They get most pairs right.
fn propose(before: Kerning, change: Change, limit: Size) -> Records {
  rights = change.to.parties(:right)
  affected_rights = rights.filter((party, _) => change.affects(:right, party))
  var records: Records = Map()
  for left, rows in change.to.parties(:left) {
    partners = if change.affects(:left, left) { rights } else { affected_rights }
    for right, columns in partners {
      // Two glyphs with no class have no value to choose, so `mend` does those.
      if left is :glyph(_) and right is :glyph(_) { continue }
      propose_block(edit records, before, Pair { left, right }, rows, columns, limit)
    }
  }

  records
}

fn propose_block(
  edit records: Records,
  before: Kerning,
  pair: Pair,
  rows: [GlyphId],
  columns: [GlyphId],
  limit: Size,
) {
  var values = List<Spacing>()
  values.reserve(rows.size * columns.size)
  for left in rows {
    for right in columns { values.push(before.spacing(left, right)) }
  }

  block = Block { height: rows.size, width: columns.size, values }
  pattern = block.pattern(before.records.get(pair) else 0)
  if pattern.common != 0 { add_record(edit records, pair, pattern.common, limit) }
  for at, exception in pattern.rows {
    value = exception else continue
    add_record(edit records, Pair { ..pair, left: :glyph(rows[at]) }, value, limit)
  }

  for at, exception in pattern.columns {
    value = exception else continue
    add_record(edit records, Pair { ..pair, right: :glyph(columns[at]) }, value, limit)
  }
}

// Gives each of these pairs that has lost its spacing a record of its own.
fn mend(edit after: Kerning, before: Kerning, lefts: [GlyphId], rights: [GlyphId], limit: Size) {
  claim identical(after.grouping, (old after).grouping)
  claim if keeps_other_records(old after, before) { keeps_other_records(after, before) }
  claim if succeeds {
    every left: GlyphId, right: GlyphId {
      if agree(old after, before, left, right) or (lefts.has(left) and rights.has(right)) {
        agree(after, before, left, right)
      }
    }
  }

  for left in lefts { mend_row(edit after, before, left, rights, limit) }
}

fn mend_row(edit after: Kerning, before: Kerning, left: GlyphId, rights: [GlyphId], limit: Size) {
  claim identical(after.grouping, (old after).grouping)
  claim if keeps_other_records(old after, before) { keeps_other_records(after, before) }
  claim if succeeds {
    every first: GlyphId, second: GlyphId {
      if agree(old after, before, first, second) or (first == left and rights.has(second)) {
        agree(after, before, first, second)
      }
    }
  }

  for column, right in rights {
    invariant every first: GlyphId, second: GlyphId {
      if agree(old after, before, first, second)
          or (first == left and rights[..column].has(second)) {
        agree(after, before, first, second)
      }
    }

    wanted = before.spacing(left, right)
    if after.spacing(left, right) != wanted {
      pair = Pair { left: :glyph(left), right: :glyph(right) }
      add_record(edit after.records, pair, wanted, limit)
    }
  }
}

spec fn agree(after: Kerning, before: Kerning, left: GlyphId, right: GlyphId) -> Bool {
  after.spacing(left, right) == before.spacing(left, right)
}

// The limit is tested at each record, since one merge could need more of them than fit in memory.
fn add_record(edit records: Records, pair: Pair, value: Spacing, limit: Size) {
  records[pair] = value
  if records.size > limit { fail TooManyRecords {} }
}
