import ./grouping { ClassId, Membership }

const t = GlyphId(1)
const o = GlyphId(2)

test "each kind of record gives way to the next, even one whose value is 0" {
  (tall, round) = (ClassId(1), ClassId(2))
  glyphs = Map.of_pairs([(t, Membership { left: tall }), (o, Membership { right: round })])
  var kerning = Kerning { grouping: Grouping { glyphs }, records: Map() }
  expect kerning.deciding_record(t, o) is none and kerning.spacing(t, o) == 0

  weakest_first: [(Pair, Spacing)] = [
    (Pair { left: :class(tall), right: :class(round) }, -80),
    (Pair { left: :class(tall), right: :glyph(o) }, -60),
    (Pair { left: :glyph(t), right: :class(round) }, 0),
    (Pair { left: :glyph(t), right: :glyph(o) }, 15),
  ]
  for (pair, value) in weakest_first {
    kerning.records[pair] = value
    expect kerning.deciding_record(t, o) == pair and kerning.spacing(t, o) == value
    expect kerning.deciding_record(o, t) is none
  }
}
