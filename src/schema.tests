import server/test_db
import ./main { with_server }

with main

// Each table's replica identity, columns, constraints and indexes, apart from the library's tables.
const definitions: Sql = """
  select relname, definition from pg_class, lateral (
    select 'replica identity ' || relreplident::text
    union all select concat_ws(' ', attname, format_type(atttypid, atttypmod), attnotnull,
        attgenerated, pg_get_expr(adbin, adrelid), attstattarget)
      from pg_attribute left join pg_attrdef on (adrelid, adnum) = (attrelid, attnum)
      where attrelid = pg_class.oid and attnum > 0 and not attisdropped
    union all select conname || ' ' || pg_get_constraintdef(oid)
      from pg_constraint where conrelid = pg_class.oid
    union all select pg_get_indexdef(indexrelid) from pg_index where indrelid = pg_class.oid
  ) part (definition)
  where relkind = 'r' and relnamespace = 'public'::regnamespace
    and relname not in ('st_step', 'acted_once')
  order by 1, 2
  """

test "the tables and indexes that are described are just those that the migrations leave" {
  var migrated = List<List<Text?>>()
  with_server(() => { migrated = test_db.rows(definitions) })
  expect not migrated.is_empty()

  // No server is started here, since it would run its migrations.
  test_db.run(() => 0, [], autostart: false, inserts: [tables], () => {
    expect test_db.rows(definitions) == migrated
  })
}
