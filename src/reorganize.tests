import random
import ./grouping { Membership }

// Left classes have the ids 0 to 2, and right classes 10 to 12.
fn random_class(edit rng: random.Rng, side: Side) -> ClassId? {
  number = rng.below(4)
  if number < 3 { ClassId(Int(side) * 10 + number) } else { none }
}

// With few values and many records, ties and overlapping exceptions are common.
fn random_font(edit rng: random.Rng) -> Kerning {
  var grouping = Grouping { glyphs: Map() }
  for id in 0..rng.below(12) {
    membership = Membership {
      left: random_class(edit rng, :left),
      right: random_class(edit rng, :right),
    }

    grouping.glyphs[GlyphId(id)] = membership
  }

  var records: Records = Map()
  rarity = 2 + rng.below(20)
  for left in named_parties(grouping, :left) {
    for right in named_parties(grouping, :right) {
      is_exception = left is :glyph(_) or right is :glyph(_)
      if not is_exception or rng.below(rarity) == 0 {
        records[Pair { left, right }] = Spacing(rng.below(4) - 2)
      }
    }
  }

  Kerning { grouping, records }
}

fn named_parties(grouping: Grouping, side: Side) -> Set<Party> {
  var parties = Set<Party>()
  for glyph, _ in grouping.glyphs {
    parties.add(:glyph(glyph))
    if grouping.class_of(side, glyph) is some(class) { parties.add(:class(class)) }
  }

  parties
}

fn random_regrouping(edit rng: random.Rng, from: Grouping) -> Grouping {
  var grouping = copy from
  for _ in 0..rng.below(6) {
    glyph = GlyphId(rng.below(12))
    if not grouping.glyphs.has(glyph) { continue }
    match rng.below(5) {
      0 | 1 => grouping.glyphs[glyph].left = random_class(edit rng, :left)
      2 | 3 => grouping.glyphs[glyph].right = random_class(edit rng, :right)
      else => grouping.glyphs.swap_remove(glyph)
    }
  }

  grouping
}

fn members(grouping: Grouping, side: Side, party: Party) -> List<GlyphId> {
  grouping.glyphs.keys().sorted().filter(glyph => {
    party == :glyph(glyph) or (party is :class(class) and grouping.class_of(side, glyph) == class)
  })
}

// The spacing of each pair of glyphs that a record for `pair` applies to.
fn pair_spacings(font: Kerning, pair: Pair) -> List<Spacing> {
  rights = members(font.grouping, :right, pair.right)
  members(font.grouping, :left, pair.left)
    .flat_map(left => rights.map(right => font.spacing(left, right)))
}

// Whether the party, or the class that it's in, has just the members that it had.
fn is_left_alone(from: Grouping, to: Grouping, side: Side, party: Party) -> Bool {
  if party is :glyph(glyph) and from.class_of(side, glyph) != to.class_of(side, glyph) {
    return false
  }

  if party is :glyph(glyph) and to.class_of(side, glyph) is some(class) {
    return is_left_alone(from, to, side, :class(class))
  }

  members(from, side, party) == members(to, side, party)
}

test "a regrouping keeps every spacing, takes the most common values and leaves no idle exception" {
  for seed in 0..1500 {
    var rng = random.new(u64(seed))
    before = random_font(edit rng)
    grouping = random_regrouping(edit rng, before.grouping)
    after = reorganized(before, grouping, 1000)

    (lefts, rights) = (named_parties(grouping, :left), named_parties(grouping, :right))
    expect after.records.all((pair, _) => lefts.has(pair.left) and rights.has(pair.right))
    for left in lefts {
      for right in rights { check_record(before, after, Pair { left, right }) }
    }
  }
}

fn check_record(before: Kerning, after: Kerning, pair: Pair) {
  (from, to) = (before.grouping, after.grouping)
  values = pair_spacings(after, pair)
  if pair.left is :glyph(_) and pair.right is :glyph(_) {
    expect values == pair_spacings(before, pair)
  }

  if is_left_alone(from, to, :left, pair.left) and is_left_alone(from, to, :right, pair.right) {
    expect after.records.get(pair) == before.records.get(pair)
    return
  }

  is_between_classes = pair.left is :class(_) and pair.right is :class(_)
  if not is_between_classes and after.records.has(pair) {
    var without = copy after
    without.records.swap_remove(pair)
    expect pair_spacings(without, pair) != values
  }

  // Between two glyphs with no class, the only value is the most common one.
  if not is_member(to, :left, pair.left) and not is_member(to, :right, pair.right) {
    expect after.records.get(pair) != 0
    expect (after.records.get(pair) else 0) == elected(values, before.records.get(pair) else 0)
  }
}

fn is_member(grouping: Grouping, side: Side, party: Party) -> Bool {
  party is :glyph(glyph) and grouping.class_of(side, glyph) is not none
}

// The most common value, with ties in the order that NOTES.md gives.
fn elected(values: [Spacing], current: Spacing) -> Spacing {
  values.sorted_by(value => {
    (-values.count(other => other == value), value != current, Int(value).abs(), value)
  })[0]
}

test "a regrouping fails just when its records wouldn't fit" {
  for seed in 0..200 {
    var rng = random.new(u64(seed))
    before = random_font(edit rng)
    grouping = random_regrouping(edit rng, before.grouping)
    needed = reorganized(before, grouping, 1000).records
    expect reorganized(before, grouping, needed.size).records == needed
    if needed.size > 0 {
      expect reorganized(before, grouping, needed.size - 1) fails TooManyRecords {}
    }
  }
}

test "in a tie a class keeps its value, or else takes the one nearest 0, and then the negative" {
  (kept, other, reuses_first, expected) = each(
    (-90, -40, true, -90),
    (-90, 0, true, -90),
    (-90, -40, false, -40),
    (30, -40, false, 30),
    (40, -40, false, -40),
    (-40, 40, false, -40),
    (-90, 0, false, 0),
  )

  // The glyphs 1 and 2 have a left class each. They're merged into the first's, or into a new one.
  (first, second, into) = (ClassId(1), ClassId(2), ClassId(if reuses_first { 1 } else { 3 }))
  round = each(none, some(ClassId(10)))
  right = if round is some(class) { Party.class(class) } else { Party.glyph(GlyphId(3)) }
  glyphs = Map.of_pairs([
    (GlyphId(1), Membership { left: first }),
    (GlyphId(2), Membership { left: second }),
    (GlyphId(3), Membership { right: round }),
  ])
  records = Map.of_pairs([
    (Pair { left: :class(first), right }, Spacing(kept)),
    (Pair { left: :class(second), right }, Spacing(other)),
  ])

  before = Kerning { grouping: Grouping { glyphs }, records }
  var grouping = copy before.grouping
  grouping.assign(:left, [GlyphId(1), GlyphId(2)], into)
  after = reorganized(before, grouping, 10)
  expect (after.records.get(Pair { left: :class(into), right }) else 0) == expected
}
