// A font's revision counts its accepted changes, so that a client can tell if pages fit together,
// and have a change made only to the font that it has seen.
import error
import json { Json }
import url
import server/db { Page, Tx }
import server/http
import server/marks
import server/row
import server/row_ids
import server/verbs
import ./access { Bearer, FontChanger, LockedFont, OpenFont }
import ./turns

// Adds a route that changes a font. The revision is saved in the handler's transaction, so it stays
// as it was if that fails, or if the request is a repeat and the handler isn't run.
pub inline fn change<A: record of http.Input, R: Owned + row_ids.Searchable + verbs.Outcome of db.Recorded>(
  edit router: http.Router<Bearer>,
  route: turns.Route<A>,
  handler: pure fn(
    LockedFont,
    edit Tx,
    ..A,
  ) -> R fails error.Error | json.Error allowing marks.InTx,
) {
  from handler

  turns.change(edit router, route, (changer: FontChanger, edit tx: Tx, ..inputs) => {
    font = changer.font()

    // The lock keeps the font at this revision. `admit` can't do this, since it runs for repeats.
    if changer.expected.revision is not none { _ = current(edit tx, font.open, changer.expected) }
    reply = handler(font, edit tx, ..inputs)

    // This comes last, since a request to add a font of the same name has to wait for the row.
    tx.must_change("update {changer.row()} set revision = revision + 1")
    reply
  })
}

// It's text, since a whole number that's too large for an Int is still just another revision.
type WholeNumber = Text
  where not it.is_empty() and it.bytes.all(c => c.is_digit()), "must be a whole number of 0 or more"

// An empty `?revision=` is refused, so that a client's slip can't turn the check off.
pub data Expected { revision: WholeNumber? }
pub Expected is http.Query { null_is_none = false }

// A change that ignored `?preview=true` would be made by mistake.
pub fn refuse_other_parameters(request: http.Request) {
  (_, query) = request.target().cut('?')
  error.check(
    url.parse_query(query else "").all(parameter => parameter.name == "revision"),
    "The only query parameter that a change takes is revision.",
  )
}

// Returns the font's revision, or fails with 409 if the client expects another.
pub fn current(edit tx: Tx, font: OpenFont, expected: Expected) -> Int {
  claim if succeeds and expected.revision is some(number) { number.to_int() == result }

  revision = row.required(tx.one<Int>("select revision from {font.row()}"))
  if expected.revision is some(number) and number.to_int() != revision {
    fail error.conflict("The font isn't at that revision.", code: "font_changed")
  }

  revision
}

pub data FontPage<T> { items: List<T>, next: Text?, revision: Int }
pub FontPage<T: Json> is Json

// Has `read_page` read a page of the font, unless the client expects another revision. A query sees
// one snapshot, so the page and its revision belong together, and neither waits for a change.
pub fn page<T>(
  edit tx: Tx,
  font: OpenFont,
  expected: Expected,
  read_page: fn(edit Tx) -> Page<T> fails error.Error,
) -> FontPage<T> {
  revision = current(edit tx, font, expected)
  Page { items, next } = read_page(edit tx)
  FontPage { items, next, revision }
}
