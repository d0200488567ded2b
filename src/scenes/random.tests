// Random changes and plans, each compared with the model.
import json
import random
import server/scenarios { Reply, TestClient }
import ../grouping { ClassId, GlyphId, Grouping, Membership, Party, Side }
import ../kerning { Kerning, Pair, Spacing }
import ../reorganize
import ../store
import ./helpers/client { admin, designer, kern, look_up, refusal, words }
import ./helpers/fixtures { with_kerned_font }
import ./helpers/model { Explanation, Export, export }
import ./helpers/steps { changes_in, classes_in, counts_in, plan, send_step, step_refusal }
import ../main

with main

// ## Drawing steps

// Few names, so that they're often used again. They sort differently in ASCII and in English.
const class_names: List<Text> = ["A", "O", "V", "Y", "_n", "b"]

fn pick(edit rng: random.Rng, choices: [Text]) -> Text { choices[rng.below(choices.size)] }

// One to `most` of the choices, perhaps with repeats.
fn pick_some(edit rng: random.Rng, choices: [Text], most: Int) -> List<Text> {
  List.filled_by(1 + rng.below(most), _ => pick(edit rng, choices))
}

// `glyphs` may have some that the font has lost since.
fn random_step(edit rng: random.Rng, glyphs: [Text], font: Export) -> Text {
  side = pick(edit rng, ["left", "right"])
  existing = class_names.filter(class => not font.members(side, class).is_empty())
  likely = class_names + existing + existing + existing
  (first, second) = (pick(edit rng, likely), pick(edit rng, likely))
  new = pick(edit rng, class_names)
  named = pick_some(edit rng, glyphs, 3)
  some_glyphs = named.join(" ")
  match rng.below(30) {
    0..=6 => "create {side} {new} {some_glyphs}"
    7..=9 => "delete {side} {first}"
    10..=15 => "merge {side} {new} {first} {second}"
    16 | 17 => "split {side} {first} {new} {some_glyphs}"
    18 | 19 => {
      members = font.members(side, first)
      leaving = if members.is_empty() { named } else { pick_some(edit rng, members, 3) }
      "split {side} {first} {new} {leaving.join(" ")}"
    }
    20..=23 => "move {side} {pick(edit rng, [first, second, "-"])} {some_glyphs}"
    24 | 25 => "remove {some_glyphs}"
    26 => {
      accented = font.glyphs.filter(glyph => font.components.has((glyph, named[0])))
      "remove {named[0]} {accented.join(" ")}"
    }
    27 => "remove {side}/{first}"
    28 => "remove {side}/{first} {named[0]}"
    else => "remove {side}/{first} {pick(edit rng, ["left", "right"])}/{second}"
  }
}

// Returns a step that the model has taken, or else refused. It keeps one refusal in `rarity`.
fn take_random_step(
  edit rng: random.Rng,
  glyphs: [Text],
  edit model: Export,
  rarity: Int,
) -> (Text, Text?) {
  loop {
    step = random_step(edit rng, glyphs, model)
    refused = model.take_step(step)
    if refused is none or rng.below(rarity) == 0 { return (step, refused) }
  }
}

// ## Checking replies

fn check_lookup(client: TestClient, font: Export, left: Str, right: Str) {
  expect json.decode<Explanation>(look_up(client, left, right).body) == font.explain(left, right)
}

// An id is a name's position, so it has nothing to do with the server's.
fn party_for(name: Str, side: Side, glyphs: [Text]) -> Party {
  if name.strip_prefix("@") is some(class) { return :class(class_for(class, side)) }
  :glyph(GlyphId(glyphs.find(Text(name)) else panic("it's one of the font's glyphs")))
}

fn class_for(name: Str, side: Side) -> ClassId {
  ClassId(Int(side) * 10 + (class_names.find(Text(name)) else panic("it's one of class_names")))
}

fn Export.kerning(self, glyphs: [Text]) -> Kerning {
  var font = Kerning { grouping: Grouping { glyphs: Map() }, records: Map() }
  for id, glyph in glyphs {
    if not @glyphs.has(glyph) { continue }
    font.grouping.glyphs[GlyphId(id)] = Membership {
      left: @classes.get(("left", glyph)).map(class => class_for(class, :left)),
      right: @classes.get(("right", glyph)).map(class => class_for(class, :right)),
    }
  }

  for (left, right), value in @records {
    pair = Pair { left: party_for(left, :left, glyphs), right: party_for(right, :right, glyphs) }
    font.records[pair] = Spacing(value)
  }

  font
}

// The model doesn't choose a reorganization's records, so it takes the server's, and checks them.
fn Export.adopt_records(edit self, client: TestClient, before: Export) {
  @revision += 1
  @records = export(client).records
  (from, to) = (before.kerning(before.glyphs), @kerning(before.glyphs))
  expect @keeps_spacing_of(before)
  expect to.records == reorganize.reorganized(from, to.grouping, 1000).records
}

fn Export.value_text(self, pair: (Text, Text)) -> Text {
  @records.get(pair).map(value => "{value}") else "null"
}

fn check_report(reply: Reply, before: Export, after: Export) {
  var classes = List<Text>()
  for side in ["left", "right"] {
    for class in class_names {
      members = after.members(side, class)
      if members != before.members(side, class) {
        classes.push("{side} {class}: {members.join(" ")}")
      }
    }
  }

  pairs = Set.of(before.records.keys() + after.records.keys())
    .keys()
    .sorted()
    .filter(pair => before.records.get(pair) != after.records.get(pair))
  written = pairs.count(pair => after.records.has(pair))
  expect counts_in(reply)
    == "revision {after.revision}: +{written} -{pairs.size - written} = {after.records.size}, and 0 more"
  expect classes_in(reply) == classes
  expect changes_in(reply)
    == pairs.map(pair => "{pair.0} {pair.1} {before.value_text(pair)} {after.value_text(pair)}")
}

// ## Changing the font and the model

// Adds a glyph, or rebuilds one, from up to two others.
fn build_at_random(edit rng: random.Rng, client: TestClient, edit model: Export) {
  name = pick(edit rng, words("A Aacute T V W Y a c e o acute eacute Wacute ring aring"))
  bases = List.filled_by(min(rng.below(3), model.glyphs.size), _ => pick(edit rng, model.glyphs))
  body = json.object().put("components", bases)
  if model.glyphs.has(name) {
    reply = client.put("/fonts/1/glyphs/{name}/components", body.finish())
    if bases.any(base => base == name or model.is_built_from(base, name)) {
      expect refusal(reply) == "409 built_from_itself"
      return
    }

    expect reply.status() == 204
  } else {
    addition = `{"glyphs":[` + body.text("name", name).finish() + "]}"
    expect client.post("/fonts/1/glyphs", addition).status() == 201
    model.glyphs = (model.glyphs + [name]).sorted()
  }

  model.revision += 1
  model.components.retain(((glyph, _)) => glyph != name)
  for base in bases { model.components.add((name, base)) }
}

// Writes or deletes some of the records that can apply to one pair, and then looks that pair up.
fn kern_at_random(edit rng: random.Rng, client: TestClient, edit model: Export) {
  (left, right) = (pick(edit rng, model.glyphs), pick(edit rng, model.glyphs))
  for first in model.names_for("left", left) {
    for second in model.names_for("right", right) {
      if rng.below(3) == 0 {
        was_there = model.records.swap_remove((first, second)) is not none
        reply = client.delete("/fonts/1/records/{first}/{second}")
        expect reply.status() == if was_there { 204 } else { 404 }
        if was_there { model.revision += 1 }
      } else {
        value = rng.below(3) * -40
        model.records[(first, second)] = value
        model.revision += 1
        expect kern(client, "{first} {second} {value}").int_at("records") == model.records.size
      }
    }
  }

  check_lookup(client, model, left, right)
}

// Sends one step to its own route. Some that would be refused are drawn again, or few would be
// made.
fn step_at_random(edit rng: random.Rng, client: TestClient, edit model: Export) {
  var after = copy model
  (step, refused) = take_random_step(edit rng, model.glyphs, edit after, 4)
  reply = send_step(client, step)
  if refused is some(expected) {
    expect refusal(reply) == expected
    return
  }

  after.adopt_records(client, model)
  expect reply.status() == if step.starts_with("create") { 201 } else { 200 }
  expect json.decode<store.Outcome>(reply.body) == store.Outcome {
    written: after.records.count((pair, value) => model.records.get(pair) != value),
    discarded: model.records.count((pair, _) => not after.records.has(pair)),
    records: after.records.size,
  }

  model = after
}

// Most steps that would be refused are left out, or few plans would get far.
fn plan_at_random(edit rng: random.Rng, client: TestClient, edit model: Export) {
  var after = copy model, steps = List<Text>(), refused: Text? = none
  for number in 1..=1 + rng.below(8) {
    (step, reason) = take_random_step(edit rng, model.glyphs, edit after, 12)
    if refused is none { refused = reason.map(text => "{text} at {number}") }
    steps.push(step)
  }

  reply = plan(client, steps.join(";"))
  if refused is some(expected) {
    expect step_refusal(reply) == expected
    return
  }

  after.adopt_records(client, model)
  check_report(reply, model, after)
  model = after
}

// ## Tests

test "through any changes, the font is as asked, spacing stays and lookups name the right records" {
  set_time_limit(5m)
  var rng = random.new(u64(each(0..12)))
  with_kerned_font(() => {
    ann = designer()
    for _ in 0..20 {
      left = pick(edit rng, words("@V @Y A T V W Y"))
      right = pick(edit rng, words("@O @A A Aacute a c e o"))
      expect kern(ann, "{left} {right} {rng.below(3) * -40}").status() == 200
    }

    var model = export(ann)
    for _ in 0..40 {
      match if model.glyphs.size < 6 { 0 } else { rng.below(6) } {
        0 => build_at_random(edit rng, ann, edit model)
        1 => kern_at_random(edit rng, ann, edit model)
        else => step_at_random(edit rng, ann, edit model)
      }

      expect export(ann) == model
      if model.glyphs.is_empty() { continue }
      for _ in 0..2 {
        check_lookup(ann, model, pick(edit rng, model.glyphs), pick(edit rng, model.glyphs))
      }
    }
  })
}

test "any plan does what its preview and its reply say, keeps spacing, and knows classes by name" {
  set_time_limit(5m)
  var rng = random.new(u64(each(0..10)))
  with_kerned_font(() => {
    var model = export(admin())
    for _ in 0..20 {
      while model.glyphs.size < 9 { build_at_random(edit rng, admin(), edit model) }
      kern_at_random(edit rng, admin(), edit model)
      plan_at_random(edit rng, admin(), edit model)
      expect export(admin()) == model
    }
  })
}
