// The tables and indexes as they are now, and how a statement gets Postgres to use them well.
//
// A font can grow from nothing to its largest in one request, so Postgres's statistics say nothing
// about it, and a connection keeps the plans that it made for other fonts. So everything here has
// one aim, which is to leave Postgres only plans that suit a font of any size.
import error
import sql
import server/db { Tx }
import ./access { Classes, Records }

// ## Tables and indexes

// What database.stet's migrations come to, apart from the library's tables. The server never runs
// this, but schema.tests checks it.
//
// Each foreign key has the font's id in it, so that no row can refer to another font's. None of
// them cascades, so a glyph or a class can't take a record with it unnoticed.
//
// With the wrong statistics, all of a table's indexes look alike, and a foreign key that's checked
// by the wrong one reads the whole font for each row. So every index but a key has a condition,
// which keeps it from any statement that doesn't compare that column. `is not null` on a column
// that's never null is only there for that.
pub const tables: Sql = """
  create table account (
    id bigserial primary key,
    name text not null,
    role text not null,
    token_hash bytea unique);

  create table font (
    id bigserial primary key,
    name text not null unique,
    revision bigint not null default 0);

  -- The key finds one glyph by its id, or all of a font's.
  create table glyph (
    font_id bigint not null references font,
    id bigserial,
    name text not null,
    primary key (font_id, id));
  -- Compare name, by `has_name_in` or `in_name_order`.
  create unique index glyph_names on glyph (font_id, name) where name is not null;

  create table component (
    font_id bigint not null,
    glyph_id bigint not null,
    base_id bigint not null,
    foreign key (font_id, glyph_id) references glyph,
    constraint base_is_kept foreign key (font_id, base_id) references glyph);
  -- Compare glyph_id or base_id. No index finds all of a font's components.
  create unique index component_glyphs on component (glyph_id, font_id, base_id)
    where glyph_id is not null;
  create index component_bases on component (base_id, font_id) where base_id is not null;

  -- The keys find one class by its id, or all of a font's.
  create table kerning_class (
    font_id bigint not null references font,
    id bigserial,
    side text not null check (side in ('left', 'right')),
    name text not null,
    primary key (font_id, id),
    unique (font_id, id, side));
  -- Compare name, by `has_name_in` or `in_name_order`, or insert with `keep_existing_class`.
  create unique index class_names on kerning_class (font_id, side, name) where name is not null;

  create table class_member (
    font_id bigint not null,
    glyph_id bigint not null,
    side text not null,
    class_id bigint not null,
    foreign key (font_id, glyph_id) references glyph,
    foreign key (font_id, class_id, side) references kerning_class (font_id, id, side));
  -- Compare glyph_id or class_id. No index finds all of a font's members.
  create unique index one_class_on_each_side on class_member (glyph_id, font_id, side)
    where glyph_id is not null;
  create index member_classes on class_member (class_id, font_id) where class_id is not null;

  -- The generated columns give each id a foreign key of its kind. A foreign key can't name a
  -- constant, so each side is a column that only has one value.
  create table kerning_record (
    font_id bigint not null references font,
    left_is_class boolean not null,
    left_id bigint not null,
    right_is_class boolean not null,
    right_id bigint not null,
    value smallint not null,
    left_glyph bigint generated always as (case when not left_is_class then left_id end) stored,
    left_class bigint generated always as (case when left_is_class then left_id end) stored,
    right_glyph bigint generated always as (case when not right_is_class then right_id end) stored,
    right_class bigint generated always as (case when right_is_class then right_id end) stored,
    left_side text not null default 'left',
    right_side text not null default 'right',
    constraint sides_are_fixed check (left_side = 'left' and right_side = 'right'),
    foreign key (font_id, left_glyph) references glyph,
    foreign key (font_id, right_glyph) references glyph,
    constraint left_class_is_left foreign key (font_id, left_class, left_side)
      references kerning_class (font_id, id, side),
    constraint right_class_is_right foreign key (font_id, right_class, right_side)
      references kerning_class (font_id, id, side));
  -- Compare left_id, as access.stet's records always do by `by_pair`, or insert with `replace_value`.
  create unique index record_pairs
    on kerning_record (font_id, left_is_class, left_id, right_is_class, right_id)
    where left_id is not null;
  -- These are only for the foreign keys, since one change can delete thousands of glyphs or classes.
  create index record_by_left_glyph on kerning_record (left_glyph, font_id)
    where left_glyph is not null;
  create index record_by_left_class on kerning_record (left_class, font_id)
    where left_class is not null;
  create index record_by_right_glyph on kerning_record (right_glyph, font_id)
    where right_glyph is not null;
  create index record_by_right_class on kerning_record (right_class, font_id)
    where right_class is not null;

  -- Without a primary key, a table needs this if it's ever published.
  alter table component replica identity full;
  alter table class_member replica identity full;
  alter table kerning_record replica identity full;

  -- Statistics would say that a font which was imported since they were taken has no rows.
  alter table glyph alter font_id set statistics 0;
  alter table component alter font_id set statistics 0;
  alter table kerning_class alter font_id set statistics 0;
  alter table class_member alter font_id set statistics 0;
  alter table kerning_record alter font_id set statistics 0
  """

// ## What a statement says to use an index

// These two are true of every row. They only compare the column that their index asks for.
pub const in_name_order: Sql = "name > ''"
pub fn by_pair() -> sql.Where<Records> { "left_id > 0" }

// An `on conflict` has to repeat its index's condition.
pub fn keep_existing_class() -> sql.Conflict<Classes> {
  "(font_id, side, name) where name is not null do nothing"
}

pub fn replace_value() -> sql.Conflict<Records> {
  "(left_is_class, left_id, right_is_class, right_id) where left_id is not null do update set value = excluded.value"
}

pub type NameTest {}

// `= any` can look each name up in the index, but Postgres may instead compare each of the font's
// names with each of them. That's only cheap for a few. The exact number doesn't matter.
const few_names = 16

// More than a few are joined, which reads the font's names just once.
pub fn has_name_in(names: Set<Text>) -> sql.Fragment<NameTest> {
  if names.size <= few_names {
    "name = any({names})"
  } else {
    "name in (select unnest({names}::text[]))"
  }
}

// ## How Postgres may run a statement

// For the rest of the transaction, rows are read by an index and joined by hashing. Each
// transaction that reads a font begins with this.
//
// A join then reads all of the font's rows, or for members and components every font's. So look up
// single rows with a subquery that Postgres can't turn into a join, as it does `exists` and `in`.
// That's one which gives a single value, or a lateral one with a `limit`.
pub fn restrict_planner(edit tx: Tx) {
  _ = tx.all<Text>("""
    select set_config(name, value, true) from (values
      ('enable_seqscan', 'off'), ('enable_bitmapscan', 'off'), ('enable_nestloop', 'off'),
      ('enable_mergejoin', 'off'), ('jit', 'off'), ('max_parallel_workers_per_gather', '0')
    ) setting (name, value)
    """)
}

// For a statement that reads all of a font's records. That's five times as fast in the order that
// they're stored as in their index's.
pub fn in_stored_order<R>(edit tx: Tx, send: fn(edit Tx) -> R fails error.Error) -> R {
  use_bitmaps(edit tx, true)
  answer = send(edit tx)
  use_bitmaps(edit tx, false)
  answer
}

fn use_bitmaps(edit tx: Tx, is_on: Bool) {
  _ = tx.all<Text>("""
    select set_config('enable_bitmapscan', {is_on}::boolean::text, true)
    union all select set_config('enable_indexscan', {not is_on}::boolean::text, true)
    """)
}
