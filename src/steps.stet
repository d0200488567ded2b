// The six kinds of reorganization, and when each is refused. A step only says which glyph goes
// where, and store.regroup keeps the spacing.
import error
import json { Json }
import server/db { Tx }
import ./access { LockedFont }
import ./catalog { Catalog, ClassName }
import ./grouping { ClassId, GlyphId, Grouping, Side }
import ./names { Name, Names }
import ./refusals
import ./store { Outcome }

pub type Step =
  | create(NewClass)
  | delete(ClassName)
  | merge(Merge)
  | split(Split)
  | move(WholeMove)
  | remove(Removal)

pub Step is Json

pub data NewClass is Json { side: Side, name: Name, glyphs: Names }

// `into` is one of the merged classes, or else a new name.
pub data Merge is Json { side: Side, classes: Names, into: Name }

// The glyphs leave their class for a new one. If they're all of its members, that renames it.
pub data Split is Json { side: Side, class: Name, glyphs: Names, into: Name }

// A move as it's sent, whose `to` may be missing, null or a name. A null means no class.
pub data Move is Json { side: Side, glyphs: Names, to: Name?? }

// Only one that has its `to` can be a step, so that a slip doesn't empty a class.
pub type WholeMove = Move where it.to is not none, "must have `to`, which is a class's name or null"

// Deletes `glyphs` and every member of `classes` at once, so a letter can go along with the
// accented characters that are built from it.
pub data Removal { glyphs: Names?, classes: ClassNames? }
  where glyphs is not none or classes is not none, "must have `glyphs` or `classes`"

pub Removal is Json { null_is_none = false }

pub type ClassNames = List<ClassName> where 1 <= it.size <= 10_000, "must have 1 to 10000 classes"

// Takes one step, and saves the font that it leaves.
pub fn make(edit tx: Tx, font: LockedFont, step: Step) -> Outcome {
  known = catalog.for_change(edit tx, font, needs_of([step]))
  store.regroup(edit tx, font, grouping => step.apply(edit grouping, known)).outcome()
}

pub fn needs_of(steps: [Step]) -> catalog.Needs {
  var needs = catalog.Needs {}
  for step in steps {
    match step {
      :create(new) => needs.classes.push(ClassName { side: new.side, name: new.name })
      :merge(merge) => needs.classes.push(ClassName { side: merge.side, name: merge.into })
      :split(split) => needs.classes.push(ClassName { side: split.side, name: split.into })
      :remove(removal) => if removal.classes is not none {
        needs.removable = :any
      } else if edit needs.removable is :only(named) {
        for name in (removal.glyphs else []) { named.add(name) }
      }
      :delete(_) | :move(_) => {}
    }
  }

  needs
}

// `known` has to have been loaded with this step's needs.
pub fn Step.apply(self, edit grouping: Grouping, known: Catalog) {
  match self {
    :create(new) => new.apply(edit grouping, known)
    :delete(class) => {
      deleted = known.class_ids(grouping, class.side, [class.name])
      grouping.assign(class.side, grouping.members(class.side, deleted), none)
    }
    :merge(merge) => merge.apply(edit grouping, known)
    :split(split) => split.apply(edit grouping, known)
    :move(move) => move.apply(edit grouping, known)
    :remove(removal) => removal.apply(edit grouping, known)
  }
}

fn NewClass.apply(self, edit grouping: Grouping, known: Catalog) {
  glyphs = known.glyph_ids(grouping, @glyphs)
  class = known.free_class_id(grouping, @side, @name)
  if glyphs.find_where(glyph => grouping.class_of(@side, glyph) is not none) is some(at) {
    fail refusals.conflict(
      "already_in_class",
      `{name} is already in a class on that side.`,
      @glyphs[at],
    )
  }

  grouping.assign(@side, glyphs, class)
}

fn Merge.apply(self, edit grouping: Grouping, known: Catalog) {
  merged = known.class_ids(grouping, @side, @classes)
  error.check(
    Set.of(merged).size >= 2,
    "A merge needs two or more classes.",
    code: "too_few_classes",
  )
  into = if @classes.find(@into) is some(at) {
    merged[at]
  } else {
    known.free_class_id(grouping, @side, @into)
  }

  grouping.assign(@side, grouping.members(@side, merged), into)
}

fn Split.apply(self, edit grouping: Grouping, known: Catalog) {
  from = known.class_ids(grouping, @side, [@class])[0]
  glyphs = known.glyph_ids(grouping, @glyphs)
  into = known.free_class_id(grouping, @side, @into)
  if glyphs.find_where(glyph => grouping.class_of(@side, glyph) != from) is some(at) {
    fail refusals.conflict("not_in_class", `{name} isn't in that class.`, @glyphs[at])
  }

  grouping.assign(@side, glyphs, into)
}

fn WholeMove.apply(self, edit grouping: Grouping, known: Catalog) {
  class = if @to is some(some(name)) { known.class_ids(grouping, @side, [name])[0] } else { none }
  grouping.assign(@side, known.glyph_ids(grouping, @glyphs), class)
}

// The foreign key base_is_kept would refuse a letter that's in use too, but couldn't say which.
fn Removal.apply(self, edit grouping: Grouping, known: Catalog) {
  // It deletes all of the glyphs that it names, and no others.
  claim if succeeds {
    every glyph: GlyphId {
      grouping.glyphs.has(glyph)
        == ((old grouping).glyphs.has(glyph) and not @names_glyph(glyph, old grouping, known))
    }
  }

  // A glyph that stays is in the classes that it was in.
  claim every side: Side, glyph: GlyphId {
    if grouping.glyphs.has(glyph) {
      grouping.class_of(side, glyph) == (old grouping).class_of(side, glyph)
    }
  }

  // No class that it names has a member left.
  claim if succeeds {
    every side: Side, glyph: GlyphId { not @names_class_of(side, glyph, grouping, known) }
  }

  // No glyph that stays has lost one of the components that were loaded.
  claim if succeeds {
    every base: GlyphId {
      if (old grouping).glyphs.has(base) and not grouping.glyphs.has(base) {
        every accented in known.built_from(base) { not grouping.glyphs.has(accented) }
      }
    }
  }

  removed = @members(:left, grouping, known)
    + @members(:right, grouping, known)
    + known.glyph_ids(grouping, @glyphs else [])
  grouping.remove(removed)
  for base in Set.of(removed).keys().sorted_by(glyph => Int(glyph)) {
    accented = known.built_from(base).first_where(glyph => grouping.glyphs.has(glyph)) else continue
    fail error.with_sentence(
      error.conflict(code: "glyph_in_use"),
      `{accented} is still built from {base}.`,
      [("accented", known.name_of(:glyph(accented))), ("base", known.name_of(:glyph(base)))],
    )
  }
}

// The members of the classes that it names on this side. Finding them reads the whole grouping, so
// it's done once for all of those classes, and not at all if there are none.
fn Removal.members(self, side: Side, grouping: Grouping, known: Catalog) -> List<GlyphId> {
  claim if succeeds {
    every glyph: GlyphId {
      result.has(glyph) == @names_class_of(side, glyph, grouping, known)
    }
  }

  named = (@classes else []).filter(class => class.side == side).map(class => class.name)
  if named.is_empty() { return [] }
  grouping.members(side, known.class_ids(grouping, side, named))
}

// Whether it names this glyph, by its own name or by a class's.
spec fn Removal.names_glyph(self, glyph: GlyphId, grouping: Grouping, known: Catalog) -> Bool {
  (@glyphs is some(named) and any name in named { known.glyph_named(name) == glyph })
    or @names_class_of(:left, glyph, grouping, known)
    or @names_class_of(:right, glyph, grouping, known)
}

spec fn Removal.names_class_of(
  self,
  side: Side,
  glyph: GlyphId,
  grouping: Grouping,
  known: Catalog,
) -> Bool {
  @classes is some(named)
    and grouping.class_of(side, glyph) is some(id)
    and any class in named { class.side == side and known.class_named(class) == id }
}
