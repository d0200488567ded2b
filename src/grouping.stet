// A font's glyphs, and the classes that they're in.
import json { Json }
import sql { Row }

pub type GlyphId = distinct Int
pub GlyphId is Row

pub type ClassId = distinct Int
pub ClassId is Row

// A place in a pair. A left class is for glyphs that come first.
pub type Side = left | right
pub Side is Json
pub Side is Row

// What a kerning record names on one side.
pub type Party = glyph(GlyphId) | class(ClassId)

// One glyph's classes. There's only room for one on each side.
pub data Membership { left: ClassId? = none, right: ClassId? = none }

fn Membership.class_on(self, side: Side) -> ClassId? {
  match side {
    :left => @left
    :right => @right
  }
}

pub data Grouping { glyphs: Map<GlyphId, Membership> }

pub fn Grouping.class_of(self, side: Side, glyph: GlyphId) -> ClassId? {
  membership = try @glyphs.get(glyph)
  membership.class_on(side)
}

// The glyph's class on this side, or the glyph itself if it has none there.
pub spec fn Grouping.party_of(self, side: Side, glyph: GlyphId) -> Party {
  if @class_of(side, glyph) is some(class) { :class(class) } else { :glyph(glyph) }
}

pub spec fn Grouping.glyphs_of(self, side: Side, party: Party) -> [GlyphId] {
  @glyphs.keys().filter(glyph => @party_of(side, glyph) == party)
}

// Each class on this side with its members, and each glyph that has no class there, by itself.
pub fn Grouping.parties(self, side: Side) -> Map<Party, List<GlyphId>> {
  claim every party: Party { result.has(party) == (@glyphs_of(side, party).size > 0) }
  claim every party, members in result { members == @glyphs_of(side, party) }

  @glyphs.keys().group_by(glyph => {
    if @class_of(side, glyph) is some(class) { Party.class(class) } else { Party.glyph(glyph) }
  })
}

// The classes that have a member on this side.
pub fn Grouping.classes(self, side: Side) -> Set<ClassId> {
  Set.of(@glyphs.filter_map((_, membership) => membership.class_on(side)))
}

// The glyphs that are in any of these classes.
pub fn Grouping.members(self, side: Side, classes: [ClassId]) -> List<GlyphId> {
  claim every glyph: GlyphId {
    result.has(glyph) == (@class_of(side, glyph) is some(class) and classes.has(class))
  }

  wanted = Set.of(classes)
  @glyphs.keys().filter(glyph => @class_of(side, glyph) is some(class) and wanted.has(class))
}

// Puts these glyphs in `class`, or in none, and so takes them out of the classes that they were in.
pub fn Grouping.assign(edit self, side: Side, moved: [GlyphId], class: ClassId?) {
  claim every glyph: GlyphId { @glyphs.has(glyph) == (old @glyphs).has(glyph) }
  claim every place: Side, glyph: GlyphId {
    @class_of(place, glyph)
      == if place == side and moved.has(glyph) { class } else { (old self).class_of(place, glyph) }
  }

  for at, glyph in moved {
    invariant every other: GlyphId { @glyphs.has(other) == (old @glyphs).has(other) }
    invariant every place: Side, other: GlyphId {
      @class_of(place, other)
        == if place == side and moved[..at].has(other) {
          class
        } else {
          (old self).class_of(place, other)
        }
    }

    match side {
      :left => @glyphs[glyph].left = class
      :right => @glyphs[glyph].right = class
    }
  }
}

// Takes these glyphs out of the font, and so out of their classes.
pub fn Grouping.remove(edit self, removed: [GlyphId]) {
  claim every glyph: GlyphId {
    @glyphs.get(glyph) == if removed.has(glyph) { none } else { (old @glyphs).get(glyph) }
  }

  for glyph in removed { @glyphs.swap_remove(glyph) }
}
