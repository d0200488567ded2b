// Designers write kerning records, and reviewers ask which of them decides a pair.
import error
import json { Json }
import server/db { Tx }
import server/http
import server/owned
import server/verbs { Verbs }
import ./access { LockedFont, OpenFont }
import ./changes
import ./kerning { Pair, Records, Spacing }
import ./names { Name, PartyName }
import ./revisions { Expected, FontPage }
import ./store { max_records }

pub fn add_routes(edit router: http.Router<access.Bearer>) {
  router.query("GET /fonts/:font_id/spacing", look_up)
  router.query("GET /fonts/:font_id/records", list_records)
  changes.add_route(edit router, "POST /fonts/:font_id/records", write_records)
  changes.add_route(edit router, "DELETE /fonts/:font_id/records/:left/:right", delete_record)
}

data Record is Json { left: PartyName, right: PartyName, value: Spacing }

fn with_names(edit tx: Tx, font: OpenFont, records: [(Pair, Spacing)]) -> List<Record> {
  claim if succeeds {
    result.map(record => record.value) == records.map(((_, value)) => value)
  }

  parties = records.map(((pair, _)) => pair.left) + records.map(((pair, _)) => pair.right)
  name_of = names.party_names(edit tx, font, parties)
  records.map(((pair, value)) => Record {
    left: name_of[pair.left],
    right: name_of[pair.right],
    value,
  })
}

data GlyphPair is http.Query { left: Name, right: Name }

// `overridden` has the other records that apply to the pair, in order of precedence.
data Lookup { spacing: Spacing, decided_by: Record?, overridden: List<Record> }
Lookup is Json { writes_null = true }

fn look_up(font: OpenFont, edit tx: Tx, asked: GlyphPair, expected: Expected) -> Lookup {
  claim if succeeds { result.spacing == (result.decided_by?.value else 0) }
  claim if succeeds and result.decided_by is none { result.overridden.is_empty() }

  // A query sees one snapshot, so the font stays at this revision.
  revisions.check(edit tx, font, expected)
  ids = names.find_glyphs(edit tx, font, [asked.left, asked.right])
  (left, right) = (ids[asked.left], ids[asked.right])
  found = store.load_pair(edit tx, font, left, right)
  spacing = found.spacing(left, right)
  applying = found.applying_records(left, right).map(pair => (pair, found.records[pair]))
  if applying.is_empty() { return Lookup { spacing, decided_by: none, overridden: [] } }

  var records = with_names(edit tx, font, applying)
  decided_by = records.remove(0)
  Lookup { spacing, decided_by, overridden: records }
}

fn list_records(
  font: OpenFont,
  edit tx: Tx,
  paging: owned.Wanted<1000>,
  expected: Expected,
) -> FontPage<Record> {
  revisions.page(edit tx, font, expected, same => {
    page = store.page_of_records(edit same, font, paging.page())
    db.Page { items: with_names(edit same, font, page.items), next: page.next }
  })
}

type RecordList = List<Record> where it.size <= max_records, "must have at most 200000 records"

data Batch is Json { records: RecordList }
data RecordCount is Json { records: Int }

// Records are saved as they're sent, even those that change no spacing.
fn write_records(font: LockedFont, edit tx: Tx, batch: Batch) -> RecordCount {
  lefts = names.parties(edit tx, font.open, :left, batch.records.map(record => Text(record.left)))
  rights =
    names.parties(edit tx, font.open, :right, batch.records.map(record => Text(record.right)))
  var records: Records = Map()
  for at, record in batch.records {
    if records.put(Pair { left: lefts[at], right: rights[at] }, record.value) is not none {
      fail error.bad_request("Record {at} repeats an earlier pair.", code: "repeated_pair")
    }
  }

  RecordCount { records: store.put_records(edit tx, font, records) }
}

fn delete_record(font: LockedFont, edit tx: Tx, left: PartyName, right: PartyName) {
  pair = Pair {
    left: names.parties(edit tx, font.open, :left, [left])[0],
    right: names.parties(edit tx, font.open, :right, [right])[0],
  }

  if not store.delete_record(edit tx, font, pair) {
    fail error.new(404, "That pair has no record.", code: "unknown_record")
  }
}
