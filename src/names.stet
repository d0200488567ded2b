// Callers know glyphs and classes by their names, and the rest of the program by their ids. This
// asks the database for some of them. catalog.stet has all of a font's in memory, for trying steps.
import error
import sql { Row }
import server/db { Tx }
import ./access { OpenFont }
import ./grouping { ClassId, GlyphId, Party, Side }
import ./refusals
import ./schema

pub const max_glyphs = 10_000

const name_bytes = ascii_set_where(c => c is 'a'..='z' | 'A'..='Z' | '0'..='9' | '.' | '_' | '-')

// A name of dots alone couldn't be part of a URL's path.
pub fn is_name(text: Str) -> Bool {
  text.size <= 63 and text.bytes.all(c => name_bytes.has(c)) and text.bytes.any(c => c != '.')
}

pub type Name = Text where is_name(it), "must be 1 to 63 of A-Z, a-z, 0-9, '.', '_' and '-'"
pub type Names = List<Name> where 1 <= it.size <= max_glyphs, "must have 1 to 10000 names"

// A glyph's name, or a class's after an @, as in a feature file.
pub type PartyName = Text
  where is_name(it.trim_prefix("@")), "must be a glyph's name, or @ and a class's"

pub fn party_name_of_class(class: Str) -> Text { "@{class}" }

pub data Named<Id> { id: Id, name: Text }
pub Named<Id: Row> is Row

// These have an id for each of `names`, or fail with 404.
pub fn find_glyphs(edit tx: Tx, font: OpenFont, names: [Text]) -> Map<Text, GlyphId> {
  rows = tx.all<Named<GlyphId>>(
    "select id, name from {font.glyphs()} where {schema.has_name_in(Set.of(names))}"
  )
  ids_of(names, rows, refusals.unknown_glyph)
}

fn find_classes(edit tx: Tx, font: OpenFont, side: Side, names: [Text]) -> Map<Text, ClassId> {
  rows = tx.all<Named<ClassId>>(
    "select id, name from {font.classes()} where side = {side} and {schema.has_name_in(Set.of(names))}"
  )
  ids_of(names, rows, refusals.unknown_class)
}

// Refuses the first of `names` that has no row.
fn ids_of<Id: Plain>(
  names: [Text],
  rows: [Named<Id>],
  refusal: fn(Str) -> error.Error,
) -> Map<Text, Id> {
  ids = Map.of(rows, row => (copy row.name, row.id))
  if names.first_where(name => not ids.has(name)) is some(name) { fail refusal(name) }
  ids
}

// The party for each of `names`, in the same order. Fails with 404 if one is unknown.
pub fn parties(edit tx: Tx, font: OpenFont, side: Side, names: [Text]) -> List<Party> {
  glyphs = find_glyphs(edit tx, font, names.filter(name => not name.starts_with("@")))
  classes = find_classes(
    edit tx,
    font,
    side,
    names.filter_map(name => name.strip_prefix("@").map(rest => Text(rest))),
  )
  names.map(name => {
    if name.strip_prefix("@") is some(class) {
      Party.class(classes[class])
    } else {
      Party.glyph(glyphs[name])
    }
  })
}

// The reverse of `parties`.
pub fn party_names(edit tx: Tx, font: OpenFont, wanted: [Party]) -> Map<Party, Text> {
  var glyphs = Set<GlyphId>(), classes = Set<ClassId>()
  for party in wanted {
    match party {
      :glyph(id) => glyphs.add(id)
      :class(id) => classes.add(id)
    }
  }

  named_glyphs = tx.all<Named<GlyphId>>("""
    select wanted.id, (select name from {font.glyphs()} where id = wanted.id)
    from unnest({glyphs}::bigint[]) wanted (id)
    """)
  named_classes = tx.all<Named<ClassId>>("""
    select wanted.id, (select name from {font.classes()} where id = wanted.id)
    from unnest({classes}::bigint[]) wanted (id)
    """)

  var names = Map<Party, Text>()
  for row in named_glyphs { names[:glyph(row.id)] = row.name }
  for row in named_classes { names[:class(row.id)] = party_name_of_class(row.name) }
  names
}

expect ["A", "a.sc", ".notdef", "f_f_i", "ka-deva", "x".repeat(63)].all(name => is_name(name))
expect not ["", "..", "@A", "a b", "a/b", "é", "x".repeat(64)].any(name => is_name(name))
