// Designers create, merge, split and delete classes, and move glyphs between them. Each of those is
// a step, whose rules are in steps.stet.
import error
import json { Json }
import sql { Row }
import server/db { Tx }
import server/http { Created }
import server/owned
import server/verbs { Verbs }
import ./access { LockedFont, OpenFont }
import ./catalog { ClassName }
import ./changes
import ./grouping { Side }
import ./names { Name }
import ./revisions { Expected, FontPage }
import ./schema
import ./steps { Merge, Move, NewClass, Split, WholeMove }
import ./store { Outcome }

pub fn add_routes(edit router: http.Router<access.Bearer>) {
  router.query("GET /fonts/:font_id/classes", list_classes)
  changes.add_route(edit router, "POST /fonts/:font_id/classes", create_class)
  changes.add_route(edit router, "DELETE /fonts/:font_id/classes/:side/:name", delete_class)
  changes.add_route(edit router, "POST /fonts/:font_id/merges", merge_classes)
  changes.add_route(edit router, "POST /fonts/:font_id/splits", split_class)
  changes.add_route(edit router, "POST /fonts/:font_id/moves", move_glyphs)
}

data Class is Json, Row { side: Side, name: Text, glyphs: List<Text> }

fn list_classes(
  font: OpenFont,
  edit tx: Tx,
  paging: owned.Wanted<1000>,
  expected: Expected,
) -> FontPage<Class> {
  classes: sql.Rows<Class> = """
    select class.side, class.name,
      array(
        select (select glyph.name from {font.glyphs()} glyph where glyph.id = member.glyph_id)
        from {font.members()} member where member.class_id = class.id order by 1) as glyphs
    from {font.classes()} class where {schema.in_name_order}
    """
  revisions.page(
    edit tx,
    font,
    expected,
    same => same.page<Class>(classes, "side, name", paging.page()),
  )
}

// The class takes over the most common values of its members' own records.
fn create_class(font: LockedFont, edit tx: Tx, new: NewClass) -> Created<Outcome> {
  Created(steps.make(edit tx, font, :create(new)))
}

// Its members stay in the font, and get records of their own.
fn delete_class(font: LockedFont, edit tx: Tx, side: Side, name: Name) -> Outcome {
  steps.make(edit tx, font, :delete(ClassName { side, name }))
}

fn merge_classes(font: LockedFont, edit tx: Tx, merge: Merge) -> Outcome {
  steps.make(edit tx, font, :merge(merge))
}

fn split_class(font: LockedFont, edit tx: Tx, split: Split) -> Outcome {
  steps.make(edit tx, font, :split(split))
}

// It doesn't take a WholeMove, since this route refuses a wrong revision before a missing `to`.
fn move_glyphs(font: LockedFont, edit tx: Tx, move: Move) -> Outcome {
  whole = error.check_field("to", WholeMove.of(move), "must be a class's name, or null")
  steps.make(edit tx, font, :move(whole))
}
