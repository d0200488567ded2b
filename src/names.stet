// Callers know glyphs by their names, and the rest of the program by their ids.
import sql { Row }
import server/db { Tx }
import ./access { OpenFont }
import ./grouping { GlyphId }
import ./refusals

pub const max_glyphs = 10_000

const name_bytes = ascii_set_where(c => c is 'a'..='z' | 'A'..='Z' | '0'..='9' | '.' | '_' | '-')

// A name of dots alone couldn't be part of a URL's path.
pub fn is_name(text: Str) -> Bool {
  text.size <= 63 and text.bytes.all(c => name_bytes.has(c)) and text.bytes.any(c => c != '.')
}

pub type Name = Text where is_name(it), "must be 1 to 63 of A-Z, a-z, 0-9, '.', '_' and '-'"
pub type Names = List<Name> where 1 <= it.size <= max_glyphs, "must have 1 to 10000 names"

data NamedGlyph is Row { id: GlyphId, name: Text }

// Has an id for each of `names`, or fails with 404.
pub fn glyph_ids(edit tx: Tx, font: OpenFont, names: [Text]) -> Map<Text, GlyphId> {
  wanted = Set.of(names)
  rows = tx.all<NamedGlyph>("select id, name from {font.glyphs()} where name = any({wanted})")
  ids = Map.of(rows, row => (copy row.name, row.id))
  if names.first_where(name => not ids.has(name)) is some(name) {
    fail refusals.unknown("unknown_glyph", `There's no glyph {name}.`, name)
  }

  ids
}

pub fn glyph_id(edit tx: Tx, font: OpenFont, name: Str) -> GlyphId {
  glyph_ids(edit tx, font, [copy name])[name]
}

expect ["A", "a.sc", ".notdef", "f_f_i", "ka-deva", "x".repeat(63)].all(name => is_name(name))
expect not ["", "..", "@A", "a b", "a/b", "é", "x".repeat(64)].any(name => is_name(name))
