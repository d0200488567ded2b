// A slow, plain model of a font, written from the rules and in names alone.
import json
import server/scenarios { TestClient }
import ./client { revision_of, words }
import ./steps { classes_and_glyphs }

// A font as a client sees it. `classes` has the class of each side and glyph that has one.
pub data Export {
  revision: Int,
  glyphs: List<Text>,
  components: Set<(Text, Text)>,  // A glyph, and one that it's built from.
  classes: Map<(Text, Text), Text>,
  records: Map<(Text, Text), Int>,
}

pub fn export(client: TestClient) -> Export {
  revision = revision_of(client)
  var font = Export { revision, glyphs: [], components: Set(), classes: Map(), records: Map() }
  for glyph in json.parse(client.get("/fonts/1/glyphs").body).at("items").items() {
    name = glyph.at("name").text()
    font.glyphs.push(name)
    for base in glyph.at("components").decode<List<Text>>() { font.components.add((name, base)) }
  }

  for class in json.parse(client.get("/fonts/1/classes").body).at("items").items() {
    expect not class.at("glyphs").decode<List<Text>>().is_empty()
    for glyph in class.at("glyphs").decode<List<Text>>() {
      expect font.classes.put((class.at("side").text(), glyph), class.at("name").text()) is none
    }
  }

  for record in json.parse(client.get("/fonts/1/records").body).at("items").items() {
    font.records[(record.at("left").text(), record.at("right").text())] = record.at("value").int()
  }

  font
}

// ## Spacing

// What a record may call this glyph, most specific first.
pub fn Export.names_for(self, side: Str, glyph: Str) -> List<Text> {
  class = @classes.get((Text(side), Text(glyph))) else return [Text(glyph)]
  [Text(glyph), "@{class}"]
}

pub data Entry is json.Json { left: Text, right: Text, value: Int }

pub data Explanation is json.Json { spacing: Int, decided_by: Entry?, overridden: List<Entry> }

// NOTES.md's order of precedence, worked out from the names alone.
pub fn Export.explain(self, left: Str, right: Str) -> Explanation {
  var found = List<Entry>()
  for first in @names_for("left", left) {
    for second in @names_for("right", right) {
      value = @records.get((first, second)) else continue
      found.push(Entry { left: first, right: second, value })
    }
  }

  winner = found.first() else return Explanation { spacing: 0, decided_by: none, overridden: [] }
  Explanation { spacing: winner.value, decided_by: winner, overridden: found[1..] }
}

fn Export.spacing(self, left: Str, right: Str) -> Int { @explain(left, right).spacing }

pub fn Export.keeps_spacing_of(self, original: Export) -> Bool {
  @glyphs.all(left => @glyphs.all(right => @spacing(left, right) == original.spacing(left, right)))
}

// ## Steps

pub fn Export.is_built_from(self, glyph: Str, base: Str) -> Bool {
  @components.any(
    ((whole, part)) => whole == glyph and (part == base or @is_built_from(part, base))
  )
}

pub fn Export.members(self, side: Str, class: Str) -> List<Text> {
  @glyphs.filter(glyph => @classes.get((Text(side), glyph)) == class)
}

fn Export.assign(edit self, side: Str, moved: [Text], class: Str?) {
  for glyph in moved {
    @classes.swap_remove((Text(side), glyph))
    if class is some(name) { @classes[(Text(side), glyph)] = name }
  }
}

// Takes a step that's written as for `body_of`, or else returns its refusal.
pub fn Export.take_step(edit self, step: Str) -> Text? {
  parts = words(step)
  (kind, side) = (parts[0], parts[1])
  (needed, glyphs, new): (List<Text>, List<Text>, Text?) = match kind {
    "create" => ([], parts[3..], parts[2])
    "delete" => ([parts[2]], [], none)
    "merge" => (parts[3..], [], if parts[3..].has(parts[2]) { none } else { parts[2] })
    "split" => ([parts[2]], parts[4..], parts[3])
    "move" => (parts[2..3].filter(class => class != "-"), parts[3..], none)
    else => return @take_removal(parts[1..])
  }

  if needed.any(class => @members(side, class).is_empty()) { return "404 unknown_class" }
  if not glyphs.all(glyph => @glyphs.has(glyph)) { return "404 unknown_glyph" }
  if kind == "merge" and Set.of(needed).size < 2 { return "400 too_few_classes" }
  if new is some(class) and not @members(side, class).is_empty() { return "409 name_taken" }

  members = needed.flat_map(class => @members(side, class))
  match kind {
    "create" => {
      if glyphs.any(glyph => @classes.has((side, glyph))) { return "409 already_in_class" }
      @assign(side, glyphs, parts[2])
    }
    "delete" => @assign(side, members, none)
    "merge" => @assign(side, members, parts[2])
    "split" => {
      if not glyphs.all(glyph => members.has(glyph)) { return "409 not_in_class" }
      @assign(side, glyphs, parts[3])
    }
    else => @assign(side, glyphs, if needed.is_empty() { none } else { parts[2] })
  }

  none
}

fn Export.take_removal(edit self, named: [Text]) -> Text? {
  (classes, glyphs) = classes_and_glyphs(named)
  if classes.any(class => @members(class.side, class.name).is_empty()) {
    return "404 unknown_class"
  }

  if not glyphs.all(glyph => @glyphs.has(glyph)) { return "404 unknown_glyph" }

  removed = glyphs + classes.flat_map(class => @members(class.side, class.name))
  if @components.any(((glyph, base)) => removed.has(base) and not removed.has(glyph)) {
    return "409 glyph_in_use"
  }

  for side in ["left", "right"] { @assign(side, removed, none) }
  @glyphs.retain(glyph => not removed.has(glyph))
  @components.retain(((glyph, _)) => not removed.has(glyph))
  none
}
