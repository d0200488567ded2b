// The tables, and the constraints that hold whichever route writes to them.
import server/db
import server/idempotency_sql

pub type Migrations {}

// At startup the server runs any of these that it hasn't run before. To change a table, add a step
// at the end, and never edit one that has run.
pub Migrations is db.Schema {
  steps = [
    // Another app has another id, so neither starts on the other's database.
    db.app_id("f39f590a9b52f887"),
    idempotency_sql.create_table,
    db.step(
      "create_account",
      """
        create table account (
          id bigserial primary key,
          name text not null,
          role text not null,
          token_hash bytea unique);
        insert into account (name, role) values ('admin', 'admin')
        """,
    ),
    db.step(
      "create_font",
      "create table font (id bigserial primary key, name text not null unique)",
    ),

    // Each foreign key has the font's id in it, so that no row can refer to another font's.
    db.step(
      "create_glyph",
      """
        create table glyph (
          font_id bigint not null references font,
          id bigserial,
          name text not null,
          primary key (font_id, id),
          unique (font_id, name));

        create table component (
          font_id bigint not null,
          glyph_id bigint not null,
          base_id bigint not null,
          primary key (font_id, glyph_id, base_id),
          foreign key (font_id, glyph_id) references glyph,
          constraint base_is_kept foreign key (font_id, base_id) references glyph);
        create index component_by_base on component (font_id, base_id)
        """,
    ),
  ]
}
