// A font's revision counts its accepted changes, so that a client can tell if pages fit together,
// and have a change made only to the font that it has seen.
import error
import json { Json }
import url
import server/db { Page, Tx }
import server/http
import server/row
import ./access { LockedFont, OpenFont }

// ## Reading and raising it

pub fn current(edit tx: Tx, font: OpenFont) -> Int {
  row.required(tx.one<Int>("select revision from {font.row()}"))
}

// The revision that the font will have once the change that has its lock is saved.
pub fn after_change(edit tx: Tx, font: LockedFont) -> Int { current(edit tx, font.open) + 1 }

pub fn raise(edit tx: Tx, font: LockedFont) {
  tx.must_change("update {font.row()} set revision = revision + 1")
}

// ## Checking it

// It's text, since a whole number that's too large for an Int is still just another revision.
type WholeNumber = Text
  where not it.is_empty() and it.bytes.all(c => c.is_digit()), "must be a whole number of 0 or more"

// An empty `?revision=` is refused, so that a client's slip can't turn the check off.
pub data Expected { revision: WholeNumber? }
pub Expected is http.Query { null_is_none = false }

// A change that ignored `?preview=true` would be made by mistake.
pub fn refuse_other_parameters(request: http.Request) {
  (_, query) = request.target().cut('?')
  error.check(
    url.parse_query(query else "").all(parameter => parameter.name == "revision"),
    "The only query parameter that a change takes is revision.",
  )
}

// Fails with 409 if the client expects another revision.
pub fn Expected.check(self, revision: Int) {
  claim if succeeds and @revision is some(number) { number.to_int() == revision }

  if @revision is some(number) and number.to_int() != revision {
    fail error.conflict("The font isn't at that revision.", code: "font_changed")
  }
}

// The same, for a request with no other use for the revision. That's only read if one is expected.
pub fn check(edit tx: Tx, font: OpenFont, expected: Expected) {
  claim if succeeds and expected.revision is some(number) {
    last current returned revision and number.to_int() == revision
  }

  if expected.revision is not none { expected.check(current(edit tx, font)) }
}

// ## Pages

pub data FontPage<T> { items: List<T>, next: Text?, revision: Int }
pub FontPage<T: Json> is Json

// Has `read_page` read a page of the font, unless the client expects another revision. A query sees
// one snapshot, so the page and its revision belong together, and neither waits for a change.
pub fn page<T>(
  edit tx: Tx,
  font: OpenFont,
  expected: Expected,
  read_page: fn(edit Tx) -> Page<T> fails error.Error,
) -> FontPage<T> {
  claim if succeeds and expected.revision is some(number) { number.to_int() == result.revision }

  revision = current(edit tx, font)
  expected.check(revision)
  Page { items, next } = read_page(edit tx)
  FontPage { items, next, revision }
}
