// A font's glyphs, and the components that its accented characters are built from.
import error
import graph
import json { Json }
import sql { Row }
import server/db { Tx }
import server/http { Created }
import server/owned
import server/row
import server/verbs { Verbs }
import ./access { LockedFont, OpenFont }
import ./catalog { ComponentRow }
import ./changes
import ./grouping { GlyphId }
import ./names { Name, max_glyphs }
import ./refusals
import ./revisions { Expected, FontPage }
import ./schema
import ./steps { Removal }
import ./store { Outcome }

pub fn add_routes(edit router: http.Router<access.Bearer>) {
  router.query("GET /fonts/:font_id/glyphs", list_glyphs)
  changes.add_route(edit router, "POST /fonts/:font_id/glyphs", add_glyphs)
  changes.add_route(edit router, "PUT /fonts/:font_id/glyphs/:name/components", replace_components)
  changes.add_route(edit router, "POST /fonts/:font_id/removals", remove_glyphs)
}

data Glyph is Json, Row { name: Text, components: List<Text> }

fn list_glyphs(
  font: OpenFont,
  edit tx: Tx,
  paging: owned.Wanted<1000>,
  expected: Expected,
) -> FontPage<Glyph> {
  glyphs: sql.Rows<Glyph> = """
    select glyph.name,
      array(
        select (select base.name from {font.glyphs()} base where base.id = part.base_id)
        from {font.components()} part where part.glyph_id = glyph.id order by 1) as components
    from {font.glyphs()} glyph where {schema.in_name_order}
    """
  revisions.page(edit tx, font, expected, same => same.page<Glyph>(glyphs, "name", paging.page()))
}

type Components = List<Name> where it.size <= 16, "must have at most 16 names"

data NewGlyph is Json { name: Name, components: Components = [] }
type NewGlyphs = List<NewGlyph> where it.size <= max_glyphs, "must have at most 10000 glyphs"

data Addition is Json { glyphs: NewGlyphs }
data GlyphCount is Json { glyphs: Int }
data NameRow is Row { name: Text }

// The glyphs may be in any order, so a component can come after what's built from it.
fn add_glyphs(font: LockedFont, edit tx: Tx, addition: Addition) -> Created<GlyphCount> {
  var taken = Set.of(tx.all<Text>("select name from {font.glyphs()}"))
  for glyph in addition.glyphs {
    if not taken.add(glyph.name) {
      fail refusals.conflict("name_taken", `There's already a glyph {name}.`, glyph.name)
    }
  }

  if taken.size > max_glyphs {
    fail error.conflict("A font can have at most {max_glyphs} glyphs.", code: "too_many_glyphs")
  }

  rows = addition.glyphs.map(glyph => NameRow { name: glyph.name })
  _ = tx.insert_all(font.glyphs(), rows)
  add_components(edit tx, font, addition.glyphs)
  Created(GlyphCount { glyphs: taken.size })
}

data NewComponents is Json { components: Components }

// An empty list decomposes the glyph, which frees the letters that it was built from.
fn replace_components(font: LockedFont, edit tx: Tx, name: Name, new: NewComponents) {
  id = names.find_glyphs(edit tx, font.open, [name])[name]
  tx.execute("delete from {font.components()} where glyph_id = {id}")
  add_components(edit tx, font, [NewGlyph { name, components: new.components }])
}

fn add_components(edit tx: Tx, font: LockedFont, glyphs: [NewGlyph]) {
  var mentioned = List<Text>()
  for glyph in glyphs {
    mentioned.push(glyph.name)
    for base in glyph.components { mentioned.push(base) }
  }

  ids = names.find_glyphs(edit tx, font.open, mentioned)
  var rows = List<ComponentRow>()
  for glyph in glyphs {
    for base in Set.of(glyph.components) {
      rows.push(ComponentRow { glyph_id: ids[glyph.name], base_id: ids[base] })
    }
  }

  _ = tx.insert_all(font.components(), rows)
  refuse_cycles(edit tx, font.open)
}

fn refuse_cycles(edit tx: Tx, font: OpenFont) {
  glyphs = tx.all<GlyphId>("select id from {font.glyphs()}")
  links = tx.all<ComponentRow>(
    "select glyph_id, base_id from {font.components()} where glyph_id = any({glyphs})"
  )
  order = graph.dependency_order(glyphs, links.map(link => (link.glyph_id, link.base_id)))
  if order is :cycle(cycle) {
    name = row.required(tx.one<Text>("select name from {font.glyphs()} where id = {cycle[0]}"))
    fail refusals.conflict("built_from_itself", `{name} would be built from itself.`, name)
  }
}

fn remove_glyphs(font: LockedFont, edit tx: Tx, removal: Removal) -> Outcome {
  steps.make(edit tx, font, :remove(removal))
}
