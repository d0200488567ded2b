// A font's kerning records, and which of them decides the spacing of a pair of glyphs.
import ./grouping { GlyphId, Grouping, Party, Side }

// In font units. The range is that of OpenType's kerning tables.
pub type Spacing = i16

pub data Pair { left: Party, right: Party }
pub type Records = Map<Pair, Spacing>

pub data Kerning { grouping: Grouping, records: Records }

// The pairs whose records can apply to these two glyphs, in order of precedence. A place is none if
// it needs a class that the glyph doesn't have.
pub fn candidates(grouping: Grouping, left: GlyphId, right: GlyphId) -> [Pair?; 4] {
  claim every pair: Pair { result.has(pair) == applies(grouping, pair, left, right) }

  left_class = grouping.class_of(:left, left)
  right_class = grouping.class_of(:right, right)
  [
    Pair { left: :glyph(left), right: :glyph(right) },
    right_class.map(class => Pair { left: :glyph(left), right: :class(class) }),
    left_class.map(class => Pair { left: :class(class), right: :glyph(right) }),
    if left_class is some(first) and right_class is some(second) {
      Pair { left: :class(first), right: :class(second) }
    } else {
      none
    },
  ]
}

spec fn stands_for(grouping: Grouping, side: Side, party: Party, glyph: GlyphId) -> Bool {
  match party {
    :glyph(named) => named == glyph
    :class(class) => grouping.class_of(side, glyph) == class
  }
}

spec fn applies(grouping: Grouping, pair: Pair, left: GlyphId, right: GlyphId) -> Bool {
  stands_for(grouping, :left, pair.left, left) and stands_for(grouping, :right, pair.right, right)
}

// Naming a glyph counts for more than naming its class, and for more on the left than on the right.
spec fn precedence(pair: Pair) -> Int {
  (if pair.left is :glyph(_) { 2 } else { 0 }) + (if pair.right is :glyph(_) { 1 } else { 0 })
}

pub fn Kerning.deciding_record(self, left: GlyphId, right: GlyphId) -> Pair? {
  claim if result is some(pair) { @records.has(pair) and applies(@grouping, pair, left, right) }

  // It outranks every other record that applies, and it's only none if no record does.
  claim every other, _ in @records {
    if applies(@grouping, other, left, right) {
      result is some(pair) and (other == pair or precedence(other) < precedence(pair))
    }
  }

  for candidate in candidates(@grouping, left, right) {
    if candidate is some(pair) and @records.has(pair) { return pair }
  }

  none
}

pub fn Kerning.spacing(self, left: GlyphId, right: GlyphId) -> Spacing {
  claim result == if @deciding_record(left, right) is some(pair) { @records[pair] } else { 0 }

  pair = @deciding_record(left, right) else return 0
  @records[pair]
}

// The deciding record, and then those that it overrides.
pub fn Kerning.applying_records(self, left: GlyphId, right: GlyphId) -> List<Pair> {
  claim every pair: Pair {
    result.has(pair) == (@records.has(pair) and applies(@grouping, pair, left, right))
  }

  claim every at in 1..result.size { precedence(result[at]) < precedence(result[at - 1]) }
  claim result.first() == @deciding_record(left, right)

  var pairs = List<Pair>()
  for candidate in candidates(@grouping, left, right) {
    if candidate is some(pair) and @records.has(pair) { pairs.push(pair) }
  }

  pairs
}

// The spacing that these glyphs would have if the record for `missing` were deleted.
pub spec fn Kerning.spacing_without(self, missing: Pair, left: GlyphId, right: GlyphId) -> Spacing {
  (row, column) = (@grouping.party_of(:left, left), @grouping.party_of(:right, right))
  @value_unless(missing, Pair { left: :glyph(left), right: :glyph(right) })
    else @value_unless(missing, Pair { left: :glyph(left), right: column })
    else @value_unless(missing, Pair { left: row, right: :glyph(right) })
    else @value_unless(missing, Pair { left: row, right: column })
    else 0
}

spec fn Kerning.value_unless(self, missing: Pair, pair: Pair) -> Spacing? {
  if pair == missing { none } else { @records.get(pair) }
}

// `spacing_without` gives just what a lookup would, once the record is gone.
pub proof fn deleting_a_record(
  font: Kerning,
  missing: Pair,
  smaller: Kerning,
  left: GlyphId,
  right: GlyphId,
) {
  require identical(smaller.grouping, font.grouping)
  require every pair: Pair {
    smaller.records.get(pair) == if pair == missing { none } else { font.records.get(pair) }
  }

  claim smaller.spacing(left, right) == font.spacing_without(missing, left, right)
}

pub data Difference { written: Records, discarded: List<Pair> }

pub spec fn Difference.turns(self, before: Records, after: Records) -> Bool {
  every pair: Pair {
    kept = if @discarded.has(pair) { none } else { before.get(pair) }
    after.get(pair) == (@written.get(pair) else kept)
  }
}

// What to write and to delete, to turn the records `before` into those `after`.
pub fn difference(before: Records, after: Records) -> Difference {
  claim result.turns(before, after)

  Difference {
    written: after.filter((pair, value) => before.get(pair) != value),
    discarded: before.keys().filter(pair => not after.has(pair)),
  }
}
