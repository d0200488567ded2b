// Reads and writes a font's grouping and records.
import error
import json { Json }
import sql { Row }
import server/db { Page, Tx }
import server/row
import ./access { LockedFont, OpenFont }
import ./grouping { ClassId, GlyphId, Grouping, Membership, Party, Side }
import ./kerning { Difference, Kerning, Pair, Records, Spacing }
import ./reorganize
import ./schema

pub const max_records = 200_000

fn too_many_records() -> error.Error {
  error.conflict("A font can have at most {max_records} records.", code: "too_many_records")
}

// ## Rows

data MembershipRow is Row { id: GlyphId, left_class: ClassId?, right_class: ClassId? }

fn membership_rows(font: OpenFont) -> sql.Rows<MembershipRow> {
  """
    select glyph.id,
      (select class_id from {font.members()} where glyph_id = glyph.id and side = 'left') as left_class,
      (select class_id from {font.members()} where glyph_id = glyph.id and side = 'right') as right_class
    from {font.glyphs()} glyph
    """
}

fn grouping_of(rows: [MembershipRow]) -> Grouping {
  Grouping {
    glyphs: Map.of(
      rows,
      row => (row.id, Membership { left: row.left_class, right: row.right_class }),
    ),
  }
}

data PairRow is Row { left_is_class: Bool, left_id: Int, right_is_class: Bool, right_id: Int }
data RecordRow is Row { pair: PairRow, value: Spacing }

const pair_columns: Sql = "left_is_class, left_id, right_is_class, right_id"

fn PairRow.of(pair: Pair) -> PairRow {
  claim result.to_pair() == pair

  (left_is_class, left_id) = columns_of(pair.left)
  (right_is_class, right_id) = columns_of(pair.right)
  PairRow { left_is_class, left_id, right_is_class, right_id }
}

fn PairRow.to_pair(self) -> Pair {
  Pair { left: party_of(@left_is_class, @left_id), right: party_of(@right_is_class, @right_id) }
}

fn columns_of(party: Party) -> (Bool, Int) {
  match party {
    :glyph(id) => (false, Int(id))
    :class(id) => (true, Int(id))
  }
}

fn party_of(is_class: Bool, id: Int) -> Party {
  if is_class { :class(ClassId(id)) } else { :glyph(GlyphId(id)) }
}

fn records_of(rows: [RecordRow]) -> Records { Map.of(rows, row => (row.pair.to_pair(), row.value)) }

fn table_of(pairs: [Pair]) -> sql.Rows<PairRow> {
  rows = pairs.map(pair => PairRow.of(pair))
  """
    select * from unnest(
      {rows.map(row => row.left_is_class)}::boolean[], {rows.map(row => row.left_id)}::bigint[],
      {rows.map(row => row.right_is_class)}::boolean[], {rows.map(row => row.right_id)}::bigint[]
    ) pair ({pair_columns})
    """
}

// ## Reading

pub fn load(edit tx: Tx, font: OpenFont) -> Kerning {
  Kerning { grouping: load_grouping(edit tx, font), records: load_all_records(edit tx, font) }
}

fn load_all_records(edit tx: Tx, font: OpenFont) -> Records {
  records_of(
    schema.in_stored_order(
      edit tx,
      same => same.all<RecordRow>("select {pair_columns}, value from {font.records()}"),
    )
  )
}

fn load_grouping(edit tx: Tx, font: OpenFont) -> Grouping {
  grouping_of(tx.all<MembershipRow>("select * from {membership_rows(font)}"))
}

// The records of those of these pairs that have one.
fn load_records(edit tx: Tx, font: OpenFont, pairs: [Pair]) -> Records {
  // The limit keeps this from becoming a join (schema.restrict_planner).
  records_of(tx.all<RecordRow>("""
    select found.* from {table_of(pairs)} wanted, lateral (
      select {pair_columns}, value from {font.records()}
      where ({pair_columns}) = (wanted.left_is_class, wanted.left_id, wanted.right_is_class, wanted.right_id)
      limit 1) found
    """))
}

// Just these two glyphs, and the records that apply to them as a pair.
pub fn load_pair(edit tx: Tx, font: OpenFont, left: GlyphId, right: GlyphId) -> Kerning {
  grouping = grouping_of(
    tx.all<MembershipRow>("select * from {membership_rows(font)} where id in ({left}, {right})")
  )
  pairs = kerning.candidates(grouping, left, right).filter_map(candidate => candidate)
  Kerning { grouping, records: load_records(edit tx, font, pairs) }
}

pub fn page_of_records(
  edit tx: Tx,
  font: OpenFont,
  wanted: db.PageRequest,
) -> Page<(Pair, Spacing)> {
  rows: sql.Rows<RecordRow> = "select {pair_columns}, value from {font.records()}"
  page = tx.page<RecordRow>(rows, "left_is_class, left_id, right_is_class, right_id", wanted)
  Page { items: page.items.map(row => (row.pair.to_pair(), row.value)), next: page.next }
}

// ## Writing

// Adds or replaces these records, and returns how many the font then has.
pub fn put_records(edit tx: Tx, font: LockedFont, records: Records) -> Int {
  rows = records.map((pair, value) => RecordRow { pair: PairRow.of(pair), value })
  _ = tx.insert_all(font.records(), rows, on_conflict: schema.replace_value())

  count = row.required(
    schema.in_stored_order(edit tx, same => same.one<Int>("select count(*) from {font.records()}"))
  )
  if count > max_records { fail too_many_records() }
  count
}

// Returns whether there was one.
pub fn delete_record(edit tx: Tx, font: LockedFont, pair: Pair) -> Bool {
  PairRow { left_is_class, left_id, right_is_class, right_id } = PairRow.of(pair)
  deleted = tx.execute_and_count("""
    delete from {font.records()}
    where ({pair_columns}) = ({left_is_class}, {left_id}, {right_is_class}, {right_id})
    """)
  deleted > 0
}

fn delete_records(edit tx: Tx, font: LockedFont, pairs: [Pair]) {
  if pairs.is_empty() { return }
  _ = schema.in_stored_order(edit tx, same => same.execute_and_count("""
    delete from {font.records()} where ({pair_columns}) in (select * from {table_of(pairs)})
    """))
}

// ## Regrouping

// How many records were added or given a new value, how many were deleted, and how many are left.
pub data Outcome is Json { written: Int, discarded: Int, records: Int }

pub data Regrouped { before: Kerning, after: Kerning, difference: Difference }

pub fn Regrouped.outcome(self) -> Outcome {
  claim result.records == @after.records.size

  Outcome {
    written: @difference.written.size,
    discarded: @difference.discarded.size,
    records: @after.records.size,
  }
}

// Works out the records that keep every pair's spacing under a new grouping, and saves nothing.
pub fn work_out(take before: Kerning, grouping: Grouping) -> Regrouped {
  claim if succeeds {
    every left: GlyphId, right: GlyphId {
      if grouping.glyphs.has(left) and grouping.glyphs.has(right) {
        result.after.spacing(left, right) == before.spacing(left, right)
      }
    }
  }

  claim if succeeds {
    result.difference.turns(before.records, result.after.records)
  }

  after = reorganize.reorganized(before, grouping, max_records) catch _ { fail too_many_records() }
  difference = kerning.difference(before.records, after.records)
  Regrouped { before, after, difference }
}

// Lets `change` edit the font's grouping, and saves that with the records that keep every pair's
// spacing. A glyph that it takes out is deleted, and so is a class that's left with no members.
pub fn regroup(
  edit tx: Tx,
  font: LockedFont,
  change: pure fn(edit Grouping) fails error.Error,
) -> Regrouped {
  claim if succeeds { save returned _ }
  claim if succeeds {
    last save(_, _, saved) returned _ and identical(saved, result)
  }

  claim before save(_, _, saved) {
    last load_grouping returned grouping
      and identical(grouping, saved.before.grouping)
      and last load_all_records returned records
      and identical(records, saved.before.records)
      and last reorganize.reorganized returned answer
      and identical(answer, saved.after)
  }

  claim before reorganize.reorganized(from, _, limit) {
    last load_grouping returned grouping
      and identical(grouping, from.grouping)
      and last load_all_records returned records
      and identical(records, from.records)
      and limit == max_records
  }

  // The records come last, so that a refusal doesn't wait for them.
  original = load_grouping(edit tx, font.open)
  var grouping = copy original
  change(edit grouping)
  before = Kerning { grouping: original, records: load_all_records(edit tx, font.open) }
  regrouped = work_out(before, grouping)
  save(edit tx, font, regrouped)
  regrouped
}

// Replaces the stored font `before` with `after`.
fn save(edit tx: Tx, font: LockedFont, regrouped: Regrouped) {
  proved require every left: GlyphId, right: GlyphId {
    if regrouped.after.grouping.glyphs.has(left) and regrouped.after.grouping.glyphs.has(right) {
      regrouped.after.spacing(left, right) == regrouped.before.spacing(left, right)
    }
  }

  proved require regrouped.difference.turns(regrouped.before.records, regrouped.after.records)

  Regrouped { before, after, difference } = regrouped
  delete_records(edit tx, font, difference.discarded)
  records = put_records(edit tx, font, difference.written)
  for side in Side.all {
    save_members(edit tx, font, side, before.grouping, after.grouping)
  }

  removed = before.grouping.glyphs.keys().filter(glyph => not after.grouping.glyphs.has(glyph))
  if not removed.is_empty() {
    tx.execute("delete from {font.components()} where glyph_id = any({removed})")
    tx.execute("delete from {font.glyphs()} where id in (select unnest({removed}::bigint[]))")
  }

  // This deletes the classes that have no member. `not exists` would become a join
  // (schema.restrict_planner), so it asks for a single value, which needs the limit.
  tx.execute("""
    delete from {font.classes()}
    where (select 1 from {font.members()} member where member.class_id = kerning_class.id limit 1) is null
    """)

  // A proof can't see what a statement does, so this reads back what they should have changed. A
  // failure here is a bug, and rolls the change back.
  changed = difference.written.keys() + difference.discarded
  is_saved = records == after.records.size
    and load_records(edit tx, font.open, changed) == difference.written
    and load_grouping(edit tx, font.open) == after.grouping
  if not is_saved { fail error.other("a font wasn't saved as it was worked out") }
}

data ClassMemberRow is Row { glyph_id: GlyphId, side: Side, class_id: ClassId }

fn save_members(edit tx: Tx, font: LockedFont, side: Side, before: Grouping, after: Grouping) {
  moved = before.glyphs.keys()
    .filter(glyph => before.class_of(side, glyph) != after.class_of(side, glyph))
  if moved.is_empty() { return }

  tx.execute("delete from {font.members()} where side = {side} and glyph_id = any({moved})")
  rows = moved.filter_map(glyph => ClassMemberRow {
    glyph_id: glyph,
    side,
    class_id: try after.class_of(side, glyph),
  })

  _ = tx.insert_all(font.members(), rows)
}
