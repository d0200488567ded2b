// What a plan did to a font, in the names that callers know.
import json { Json }
import server/row_ids
import ./catalog { Catalog }
import ./grouping { ClassId, Grouping, Side }
import ./kerning { Spacing }
import ./store { Outcome, Regrouped }

const max_changes = 1000

// 21,000 classes, 20,000 members and 1,000 changes, all with the longest names, take 3.7 MB.
pub const max_bytes = 4 << 20

// `more` is how many changes were left out.
pub data Report is Json {
  revision: Int,
  written: Int,
  discarded: Int,
  records: Int,
  classes: List<ClassChange>,
  changes: List<RecordChange>,
  more: Int,
}

// A repeat gets the first reply, even if the glyphs and classes that it names have gone since.
pub Report is row_ids.Searchable {
  skip classes
  skip changes
}

// `glyphs` are the members that it ends with.
pub data ClassChange is Json { side: Side, name: Text, glyphs: List<Text> }

// A value is none where there's no record.
pub data RecordChange { left: Text, right: Text, from: Spacing?, to: Spacing? }
pub RecordChange is Json { writes_null = true }

pub fn Report.of(regrouped: Regrouped, known: Catalog, revision: Int) -> Report {
  Outcome { written, discarded, records } = regrouped.outcome()
  (from, to) = (regrouped.before.grouping, regrouped.after.grouping)
  classes = class_changes(:left, from, to, known) + class_changes(:right, from, to, known)
  changes = first_record_changes(regrouped, known)
  more = written + discarded - changes.size
  Report { revision, written, discarded, records, classes, changes, more }
}

fn class_changes(side: Side, from: Grouping, to: Grouping, known: Catalog) -> List<ClassChange> {
  var changed = Set<ClassId>()
  for glyph, _ in from.glyphs {
    (was, now) = (from.class_of(side, glyph), to.class_of(side, glyph))
    if was == now { continue }
    if was is some(class) { changed.add(class) }
    if now is some(class) { changed.add(class) }
  }

  members = to.parties(side)
  known.class_names(changed)
    .map(((id, class)) => ClassChange {
      side,
      name: class.name,
      glyphs: (members.get(:class(id)) else [])
        .map(glyph => Text(known.name_of(:glyph(glyph))))
        .sorted(),
    })
    .sorted_by(class => class.name[..])
}

fn first_record_changes(regrouped: Regrouped, known: Catalog) -> List<RecordChange> {
  pairs = regrouped.difference.written.keys() + regrouped.difference.discarded
  var named = pairs.map(pair => (known.name_of(pair.left), known.name_of(pair.right), pair))
  named.sort_by(((left, right, _)) => (left, right))
  named.first_items(max_changes).map(((left, right, pair)) => RecordChange {
    left,
    right,
    from: regrouped.before.records.get(pair),
    to: regrouped.after.records.get(pair),
  })
}
