// What the database itself refuses, and how it looks up a foreign key.
import error
import sql
import server/db { Db, Schema }
import server/test_db
import ../database
import ../main { with_server }
import ./helpers/client { admin, records_of }
import ./helpers/fixtures { with_kerned_font }
import ./helpers/rows { execute }

with main

// ## Helpers

// Font 1 has the glyphs 1 and 2, the left class 1 and the right class 2. Font 2 has the glyph 3,
// the left class 3 and the right class 4.
const two_fonts: Sql = """
  insert into font (name) values ('Alder'), ('Birch');
  insert into glyph (font_id, name) values (1, 'T'), (1, 'o'), (2, 'T');
  insert into kerning_class (font_id, side, name)
    values (1, 'left', 'T'), (1, 'right', 'O'), (2, 'left', 'T'), (2, 'right', 'T');
  insert into class_member (font_id, glyph_id, side, class_id)
    values (1, 1, 'left', 1), (1, 2, 'right', 2), (2, 3, 'left', 3), (2, 3, 'right', 4);
  insert into kerning_record (font_id, left_is_class, left_id, right_is_class, right_id, value)
    values (1, true, 1, true, 2, -80), (1, false, 2, false, 1, -10)
  """

// The constraint that refuses the statement.
fn broken_constraint(statement: sql.Statement) -> Text {
  execute(statement) catch e {
    (:foreign_key(name) | :constraint(name)) = e.cause else return "{e}"
    return Text(name)
  }

  "none"
}

// A key is a font and an id, and is looked up in both of its tables. With the wrong statistics,
// Postgres may choose any index that has one of its columns, unless that has a condition on
// another. This has each key with no index that goes straight to its id, or with a choice that
// doesn't.
const slow_keys: Sql = """
  with lookup as (
    select conname, conrelid as owner, conkey as key from pg_constraint where contype = 'f'
    union all select conname, confrelid, confkey from pg_constraint where contype = 'f')
  select conname || ' in ' || owner::regclass
  from lookup left join pg_index on indrelid = owner and indkey::int2[] && key and (
    indpred is null or exists (
      select from pg_attribute where attrelid = owner and attnum = any(key)
        and strpos(pg_get_expr(indpred, owner), '(' || attname || ' ') > 0))
  where cardinality(key) > 1
  group by conname, owner
  having bool_and(indkey[0] = key[2] or (indkey[0] = key[1] and indkey[1] = key[2])) is not true
  order by 1
  """

// ## Tests

test "the database itself refuses a second class on one side, and the loss of a component" {
  with_kerned_font(() => {
    with db.Pool = db.new_pool(), Db = test_db.of_scene() {
      expect db.execute("""
        insert into class_member (font_id, glyph_id, side, class_id)
        select 1, glyph.id, 'left', class.id from glyph, kerning_class class
        where glyph.name = 'W' and class.name = 'Y'
        """) fails error.Error { cause: :duplicate("one_class_on_each_side"), .. }

      expect db.execute("delete from glyph where name = 'acute'") fails error.Error {
        cause: :foreign_key("base_is_kept"),
        ..,
      }
    }
  })
}

test "the database itself refuses a class on the wrong side, and another font's glyph or class" {
  // These rows are older than the constraints on sides, which the server adds as it starts.
  with_server(database.Migrations.steps[..8], inserts: [two_fonts], () => {
    expect records_of(admin()) == "@T @O -80, o T -10"
    refusals: List<(sql.Statement, Text)> = [
      ("update kerning_record set left_id = 2 where left_is_class", "left_class_is_left"),
      ("update kerning_record set right_id = 1 where right_is_class", "right_class_is_right"),
      ("update kerning_record set left_id = 2, left_side = 'right'", "sides_are_fixed"),
      ("update kerning_record set right_id = 1, right_side = 'left'", "sides_are_fixed"),
      ("update kerning_record set left_id = 3 where left_is_class", "left_class_is_left"),
      ("update kerning_record set right_id = 4 where right_is_class", "right_class_is_right"),
      (
        "update kerning_record set left_id = 3 where not left_is_class",
        "kerning_record_font_id_left_glyph_fkey",
      ),
      (
        "update kerning_record set right_id = 3 where not right_is_class",
        "kerning_record_font_id_right_glyph_fkey",
      ),
      (
        "update class_member set class_id = 2 where class_id = 1",
        "class_member_font_id_class_id_side_fkey",
      ),
      (
        "update class_member set class_id = 3 where class_id = 1",
        "class_member_font_id_class_id_side_fkey",
      ),
      (
        "update class_member set glyph_id = 3 where class_id = 1",
        "class_member_font_id_glyph_id_fkey",
      ),
      ("insert into component values (1, 1, 3)", "base_is_kept"),
      ("insert into component values (1, 3, 1)", "component_font_id_glyph_id_fkey"),
    ]
    for (statement, constraint) in refusals { expect broken_constraint(statement) == constraint }
  })
}

test "the database itself refuses a name, a component or a pair that a font already has" {
  with_kerned_font(() => {
    repeats: List<sql.Statement> = [
      "update glyph set name = 'V' where name = 'W'",
      "update kerning_class set name = 'V' where name = 'Y'",
      "insert into component values (1, 2, 1)",
      "update kerning_record set left_id = 1 where left_is_class",
    ]
    for statement in repeats {
      expect execute(statement) fails error.Error { cause: :duplicate(_), .. }
    }
  })
}

test "no foreign key, even one that's added later, can be checked by reading a whole font" {
  with_server(() => { expect test_db.rows(slow_keys) == [] })
}
