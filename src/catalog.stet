// A font's names and components, in memory, so that steps can be tried without the database.
import json { Json }
import sql { Row }
import server/db { Tx }
import ./access { LockedFont, OpenFont }
import ./grouping { ClassId, GlyphId, Grouping, Party, Side }
import ./names { Name, Named, party_name_of_class }
import ./refusals
import ./schema

pub data ClassName is Json, Row { side: Side, name: Name }

// The classes that some steps may create, and the glyphs that they may remove.
pub data Needs { classes: List<ClassName> = [], removable: Removable = :only(Set()) }

// A removal that names a class may remove any glyph, since its members aren't known until that step
// is reached.
pub type Removable = only(Set<Text>) | any

// It doesn't change as steps are taken, so a name has one id whatever happens to its class. It's
// the grouping that says what exists: a glyph that's still in it, and a class that has a member.
pub type Catalog {
  glyphs: Map<Text, GlyphId> = Map(),
  classes: Map<ClassName, ClassId> = Map(),
  names: Map<Party, Text> = Map(),
  accented: Map<GlyphId, List<GlyphId>> = Map(),
}

// Each class that may be created gets a row. store.regroup deletes those that end with no members.
pub fn for_change(edit tx: Tx, font: LockedFont, needs: Needs) -> Catalog {
  _ = tx.insert_all(font.classes(), needs.classes, on_conflict: schema.keep_existing_class())
  load(edit tx, font.open, needs)
}

// Each class that may be created gets an id that no row has, and nothing is written.
pub fn for_preview(edit tx: Tx, font: OpenFont, needs: Needs) -> Catalog {
  var known = load(edit tx, font, needs)
  for at, class in needs.classes {
    if not known.classes.has(class) { known.add_class(class, ClassId(-1 - at)) }
  }

  known
}

data ClassRow is Row { id: ClassId, class: ClassName }

// A glyph, and one that it's built from.
pub data ComponentRow is Row { glyph_id: GlyphId, base_id: GlyphId }

fn load(edit tx: Tx, font: OpenFont, needs: Needs) -> Catalog {
  var known = Catalog {}
  for row in tx.all<Named<GlyphId>>("select id, name from {font.glyphs()}") {
    known.glyphs[row.name] = row.id
    known.names[:glyph(row.id)] = row.name
  }

  for row in tx.all<ClassRow>("select id, side, name from {font.classes()}") {
    known.add_class(row.class, row.id)
  }

  bases = match needs.removable {
    :only(named) => named.filter_map(name => known.glyphs.get(name))
    :any => known.glyphs.values()
  }

  if bases.is_empty() { return known }

  links = tx.all<ComponentRow>("""
    select glyph_id, base_id from {font.components()} where base_id = any({bases}) order by glyph_id
    """)
  for link in links {
    known.accented.get_or_insert(link.base_id, []).push(link.glyph_id)
  }

  known
}

fn Catalog.add_class(edit self, class: ClassName, id: ClassId) {
  @classes[class] = id
  @names[:class(id)] = party_name_of_class(class.name)
}

// What a record calls this glyph or class.
pub fn Catalog.name_of(self, party: Party) -> Str { @names[party] }

// The side and the name of each of these classes, in no particular order.
pub fn Catalog.class_names(self, wanted: Set<ClassId>) -> List<(ClassId, ClassName)> {
  @classes.filter_map((class, id) => if wanted.has(id) { (id, class) } else { none })
}

// The glyphs that were built directly from one that may be removed. Some may have gone since.
pub fn Catalog.built_from(self, base: GlyphId) -> [GlyphId] { @accented.get(base) else return [] }

// The id that was loaded for a name, whether or not that glyph or class still exists.
pub spec fn Catalog.glyph_named(self, name: Text) -> GlyphId? { @glyphs.get(name) }
pub spec fn Catalog.class_named(self, name: ClassName) -> ClassId? { @classes.get(name) }

// The id for each of `wanted`, in the same order. Fails with 404 if one doesn't exist.
pub fn Catalog.glyph_ids(self, grouping: Grouping, wanted: [Name]) -> List<GlyphId> {
  claim if succeeds {
    every id: GlyphId {
      result.has(id) == any name in wanted { @glyph_named(name) == id }
    }
  }

  wanted.map(name => {
    if @glyphs.get(name) is some(id) and grouping.glyphs.has(id) { return id }
    fail refusals.unknown_glyph(name)
  })
}

// The same for classes.
pub fn Catalog.class_ids(self, grouping: Grouping, side: Side, wanted: [Name]) -> List<ClassId> {
  claim if succeeds {
    every id: ClassId {
      result.has(id) == any name in wanted { @class_named(ClassName { side, name }) == id }
    }
  }

  existing = grouping.classes(side)
  wanted.map(name => {
    if @classes.get(ClassName { side, name }) is some(id) and existing.has(id) { return id }
    fail refusals.unknown_class(name)
  })
}

// The id for a class that may be created. Fails with 409 if it exists.
pub fn Catalog.free_class_id(self, grouping: Grouping, side: Side, name: Name) -> ClassId {
  id = @classes[ClassName { side, name }]
  if grouping.classes(side).has(id) {
    fail refusals.conflict("name_taken", `There's already a class {name} on that side.`, name)
  }

  id
}
