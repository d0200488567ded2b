// How the tables came to be as they are. To see what they are now, and why, read schema.stet.
import server/db
import server/idempotency_sql

pub type Migrations {}

// At startup the server runs any of these that it hasn't run before. To change a table, add a step
// at the end and bring schema.stet up to date. Never edit one that has run.
pub Migrations is db.Schema {
  steps = [
    // Another app has another id, so neither starts on the other's database.
    db.app_id("f39f590a9b52f887"),
    idempotency_sql.create_table,
    db.step(
      "create_account",
      """
        create table account (
          id bigserial primary key,
          name text not null,
          role text not null,
          token_hash bytea unique);
        insert into account (name, role) values ('admin', 'admin')
        """,
    ),
    db.step(
      "create_font",
      "create table font (id bigserial primary key, name text not null unique)",
    ),

    db.step(
      "create_glyph",
      """
        create table glyph (
          font_id bigint not null references font,
          id bigserial,
          name text not null,
          primary key (font_id, id),
          unique (font_id, name));

        create table component (
          font_id bigint not null,
          glyph_id bigint not null,
          base_id bigint not null,
          primary key (font_id, glyph_id, base_id),
          foreign key (font_id, glyph_id) references glyph,
          constraint base_is_kept foreign key (font_id, base_id) references glyph);
        create index component_by_base on component (font_id, base_id)
        """,
    ),
    db.step(
      "create_kerning_class",
      """
        create table kerning_class (
          font_id bigint not null references font,
          id bigserial,
          side text not null check (side in ('left', 'right')),
          name text not null,
          primary key (font_id, id),
          unique (font_id, id, side),
          unique (font_id, side, name));

        create table class_member (
          font_id bigint not null,
          glyph_id bigint not null,
          side text not null,
          class_id bigint not null,
          constraint one_class_on_each_side primary key (font_id, glyph_id, side),
          foreign key (font_id, glyph_id) references glyph,
          foreign key (font_id, class_id, side) references kerning_class (font_id, id, side));
        create index member_by_class on class_member (font_id, class_id)
        """,
    ),

    db.step(
      "create_kerning_record",
      """
        create table kerning_record (
          font_id bigint not null references font,
          left_is_class boolean not null,
          left_id bigint not null,
          right_is_class boolean not null,
          right_id bigint not null,
          value smallint not null,
          left_glyph bigint generated always as (case when not left_is_class then left_id end) stored,
          left_class bigint generated always as (case when left_is_class then left_id end) stored,
          right_glyph bigint generated always as (case when not right_is_class then right_id end) stored,
          right_class bigint generated always as (case when right_is_class then right_id end) stored,
          primary key (font_id, left_is_class, left_id, right_is_class, right_id),
          foreign key (font_id, left_glyph) references glyph,
          foreign key (font_id, left_class) references kerning_class,
          foreign key (font_id, right_glyph) references glyph,
          foreign key (font_id, right_class) references kerning_class);
        create index on kerning_record (left_glyph) where left_glyph is not null;
        create index on kerning_record (left_class) where left_class is not null;
        create index on kerning_record (right_glyph) where right_glyph is not null;
        create index on kerning_record (right_class) where right_class is not null
        """,
    ),

    db.step(
      "no_statistics_on_font_id",
      """
        alter table glyph alter font_id set statistics 0;
        alter table component alter font_id set statistics 0;
        alter table kerning_class alter font_id set statistics 0;
        alter table class_member alter font_id set statistics 0;
        alter table kerning_record alter font_id set statistics 0
        """,
    ),

    db.step(
      "add_record_sides",
      """
        alter table kerning_record
          add left_side text not null default 'left',
          add right_side text not null default 'right',
          add constraint sides_are_fixed check (left_side = 'left' and right_side = 'right') not valid,
          add constraint left_class_is_left foreign key (font_id, left_class, left_side)
            references kerning_class (font_id, id, side) not valid,
          add constraint right_class_is_right foreign key (font_id, right_class, right_side)
            references kerning_class (font_id, id, side) not valid
        """,
    ).ignorable(),
    db.step(
      "validate_record_sides",
      """
        alter table kerning_record
          validate constraint sides_are_fixed,
          validate constraint left_class_is_left,
          validate constraint right_class_is_right
        """,
    ).ignorable(),

    db.step(
      "drop_sideless_class_keys",
      """
        alter table kerning_record
          drop constraint kerning_record_font_id_left_class_fkey,
          drop constraint kerning_record_font_id_right_class_fkey
        """,
    ).ignorable(),

    db.step(
      "index_glyph_by_name",
      "create unique index concurrently if not exists glyph_by_name on glyph (name, font_id)",
    ).ignorable(),
    db.step("drop_glyph_name_key", "alter table glyph drop constraint glyph_font_id_name_key")
      .ignorable(),

    // An older build would change a font and leave its revision as it was, so it mustn't start.
    db.step("add_font_revision", "alter table font add revision bigint not null default 0")
      .block_rollback(),

    db.step(
      "index_record_by_left_class",
      """
        create index concurrently if not exists record_by_left_class
        on kerning_record (left_class, font_id) where left_class is not null
        """,
    ).ignorable(),
    db.step(
      "index_record_by_right_class",
      """
        create index concurrently if not exists record_by_right_class
        on kerning_record (right_class, font_id) where right_class is not null
        """,
    ).ignorable(),
    db.step(
      "drop_left_class_index",
      "drop index concurrently if exists kerning_record_left_class_idx",
    ).ignorable(),
    db.step(
      "drop_right_class_index",
      "drop index concurrently if exists kerning_record_right_class_idx",
    ).ignorable(),

    db.step(
      "index_record_by_left_glyph",
      """
        create index concurrently if not exists record_by_left_glyph
        on kerning_record (left_glyph, font_id) where left_glyph is not null
        """,
    ).ignorable(),
    db.step(
      "index_record_by_right_glyph",
      """
        create index concurrently if not exists record_by_right_glyph
        on kerning_record (right_glyph, font_id) where right_glyph is not null
        """,
    ).ignorable(),
    db.step(
      "drop_left_glyph_index",
      "drop index concurrently if exists kerning_record_left_glyph_idx",
    ).ignorable(),
    db.step(
      "drop_right_glyph_index",
      "drop index concurrently if exists kerning_record_right_glyph_idx",
    ).ignorable(),

    db.step(
      "index_only_glyph_names",
      """
        create unique index concurrently if not exists glyph_names
        on glyph (font_id, name) where name is not null
        """,
    ).ignorable(),
    db.step(
      "index_only_class_names",
      """
        create unique index concurrently if not exists class_names
        on kerning_class (font_id, side, name) where name is not null
        """,
    ).ignorable(),
    db.step(
      "index_only_component_glyphs",
      """
        create unique index concurrently if not exists component_glyphs
        on component (glyph_id, font_id, base_id) where glyph_id is not null
        """,
    ).ignorable(),
    db.step(
      "index_only_component_bases",
      """
        create index concurrently if not exists component_bases
        on component (base_id, font_id) where base_id is not null
        """,
    ).ignorable(),
    db.step(
      "index_only_member_glyphs",
      """
        create unique index concurrently if not exists member_glyphs
        on class_member (glyph_id, font_id, side) where glyph_id is not null
        """,
    ).ignorable(),
    db.step(
      "index_only_member_classes",
      """
        create index concurrently if not exists member_classes
        on class_member (class_id, font_id) where class_id is not null
        """,
    ).ignorable(),
    db.step(
      "index_only_record_pairs",
      """
        create unique index concurrently if not exists record_pairs
        on kerning_record (font_id, left_is_class, left_id, right_is_class, right_id)
        where left_id is not null
        """,
    ).ignorable(),

    // An older build's `on conflict` needs the keys that these drop, so it mustn't start.
    db.step("drop_glyph_by_name", "drop index concurrently if exists glyph_by_name").ignorable(),
    db.step(
      "drop_class_name_key",
      "alter table kerning_class drop constraint kerning_class_font_id_side_name_key",
    ).block_rollback(),
    db.step(
      "drop_component_keys",
      """
        alter table component drop constraint component_pkey, replica identity full;
        drop index component_by_base
        """,
    ),
    db.step(
      "drop_member_keys",
      """
        alter table class_member drop constraint one_class_on_each_side, replica identity full;
        alter index member_glyphs rename to one_class_on_each_side;
        drop index member_by_class
        """,
    ),
    db.step(
      "drop_record_key",
      "alter table kerning_record drop constraint kerning_record_pkey, replica identity full",
    ),
  ]
}
