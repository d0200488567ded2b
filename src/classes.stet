// Designers create, merge, split and delete classes, and move glyphs between them. Each handler
// only says who goes where, and store.regroup keeps the spacing.
import error
import json { Json }
import sql { Row }
import server/db { Tx }
import server/http { Created }
import server/owned
import server/verbs { Verbs }
import ./access { LockedFont, OpenFont }
import ./grouping { ClassId, Side }
import ./names { Name, Names }
import ./refusals
import ./revisions { Expected, FontPage }
import ./store { Outcome }

pub fn add_routes(edit router: http.Router<access.Bearer>) {
  router.query("GET /fonts/:font_id/classes", list_classes)
  revisions.change(edit router, "POST /fonts/:font_id/classes", create_class)
  revisions.change(edit router, "DELETE /fonts/:font_id/classes/:side/:name", delete_class)
  revisions.change(edit router, "POST /fonts/:font_id/merges", merge_classes)
  revisions.change(edit router, "POST /fonts/:font_id/splits", split_class)
  revisions.change(edit router, "POST /fonts/:font_id/moves", move_glyphs)
}

data Class is Json, Row { side: Side, name: Text, glyphs: List<Text> }

fn list_classes(
  font: OpenFont,
  edit tx: Tx,
  paging: owned.Wanted<1000>,
  expected: Expected,
) -> FontPage<Class> {
  classes: sql.Rows<Class> = """
    select class.side, class.name,
      array(
        select glyph.name from {font.members()} member
        join {font.glyphs()} glyph on glyph.id = member.glyph_id
        where member.class_id = class.id order by glyph.name) as glyphs
    from {font.classes()} class
    """
  revisions.page(
    edit tx,
    font,
    expected,
    same => same.page<Class>(classes, "side, name", paging.page()),
  )
}

data NewClass is Json { side: Side, name: Name, glyphs: Names }

// The class takes over the most common values of its members' own records.
fn create_class(font: LockedFont, edit tx: Tx, new: NewClass) -> Created<Outcome> {
  glyphs = names.glyph_ids(edit tx, font.open, new.glyphs)
  class = add_class(edit tx, font, new.side, new.name)
  Created(store.regroup(edit tx, font, grouping => {
    for name, glyph in glyphs {
      if grouping.class_of(new.side, glyph) is not none {
        fail refusals.conflict(
          "already_in_class",
          `{name} is already in a class on that side.`,
          name,
        )
      }
    }

    grouping.assign(new.side, glyphs.values(), class)
  }))
}

fn add_class(edit tx: Tx, font: LockedFont, side: Side, name: Str) -> ClassId {
  added = tx.execute_one<ClassId>("""
    insert into {font.classes()} (side, name) values ({side}, {name})
    on conflict (font_id, side, name) do nothing returning id
    """)
  added
    else fail refusals.conflict("name_taken", `There's already a class {name} on that side.`, name)
}

// Its members stay in the font, and get records of their own.
fn delete_class(font: LockedFont, edit tx: Tx, side: Side, name: Name) -> Outcome {
  class = names.class_id(edit tx, font.open, side, name)
  store.regroup(
    edit tx,
    font,
    grouping => grouping.assign(side, grouping.members(side, [class]), none),
  )
}

data Merge is Json { side: Side, classes: Names, into: Name }

// `into` is one of the merged classes, or else a new name.
fn merge_classes(font: LockedFont, edit tx: Tx, merge: Merge) -> Outcome {
  merged = names.class_ids(edit tx, font.open, merge.side, merge.classes)
  error.check(merged.size >= 2, "A merge needs two or more classes.", code: "too_few_classes")
  into = merged.get(merge.into) else add_class(edit tx, font, merge.side, merge.into)
  store.regroup(edit tx, font, grouping => {
    grouping.assign(merge.side, grouping.members(merge.side, merged.values()), into)
  })
}

data Split is Json { side: Side, class: Name, glyphs: Names, into: Name }

// The glyphs leave their class for a new one. If they're all of its members, that renames it.
fn split_class(font: LockedFont, edit tx: Tx, split: Split) -> Outcome {
  from = names.class_id(edit tx, font.open, split.side, split.class)
  glyphs = names.glyph_ids(edit tx, font.open, split.glyphs)
  into = add_class(edit tx, font, split.side, split.into)
  store.regroup(edit tx, font, grouping => {
    for name, glyph in glyphs {
      if grouping.class_of(split.side, glyph) != from {
        fail refusals.conflict("not_in_class", `{name} isn't in that class.`, name)
      }
    }

    grouping.assign(split.side, glyphs.values(), into)
  })
}

// A null `to` means no class. It has to be sent, so that a slip doesn't empty a class.
data Move is Json { side: Side, glyphs: Names, to: Name?? }

fn move_glyphs(font: LockedFont, edit tx: Tx, move: Move) -> Outcome {
  to = error.check_field("to", move.to, "must be a class's name, or null")
  class = to.map(name => names.class_id(edit tx, font.open, move.side, name))
  glyphs = names.glyph_ids(edit tx, font.open, move.glyphs)
  store.regroup(edit tx, font, grouping => grouping.assign(move.side, glyphs.values(), class))
}
