// The tests in scenes/ run the real server beside an empty database, on a simulated network and
// clock.
import json
import keys { FakeKeys }
import random
import sim
import sql
import tasks
import server/db { Schema }
import server/scenarios { Reply, TestClient, checkpoint, kill, start, wait }
import server/test_db
import ./grouping { ClassId, GlyphId, Grouping, Membership, Party, Side }
import ./kerning { Kerning, Pair, Spacing }
import ./reorganize
import ./store
import ./scenes/helpers/changes { Change, outcome_of, preview_release, release_plan, send_together }
import ./scenes/helpers/client {
  add_account, admin, change_nothing, classes_of, designer, every_route, kern, look_up, records_of,
  refusal, replace_token, revision_of, words,
}
import ./scenes/helpers/fixtures { kerned_font, start_alder, with_kerned_font, with_plain_font }
import ./scenes/helpers/model { Explanation, Export, export }
import ./scenes/helpers/rows { contents, execute, send_while_held, stored_rows }
import ./scenes/helpers/steps {
  changes_in, classes_in, counts_in, plan, plan_of, send_step, step_refusal,
}

with scenarios

with Keys, KeyChecks =
  FakeKeys.with_keys([("DATABASE_URL", "".bytes), ("ADMIN_TOKEN", admin_token.bytes)])

// The database starts with `migrations` and then `inserts`, and main runs any later migrations.
pub fn with_server(
  migrations: [db.Step] = database.Migrations.steps,
  settings: [Str] = [],
  inserts: [Sql] = [],
  scene: fn(),
) {
  test_db.run(main, migrations, settings: settings, inserts: inserts, scene)
}

fn pick(edit rng: random.Rng, choices: [Text]) -> Text { choices[rng.below(choices.size)] }

// One to `most` of the choices, perhaps with repeats.
fn pick_some(edit rng: random.Rng, choices: [Text], most: Int) -> List<Text> {
  List.filled_by(1 + rng.below(most), _ => pick(edit rng, choices))
}

// Adds a glyph, or rebuilds one, from up to two others.
fn build_at_random(edit rng: random.Rng, client: TestClient, edit model: Export) {
  name = pick(edit rng, words("A Aacute T V W Y a c e o acute eacute Wacute ring aring"))
  bases = List.filled_by(min(rng.below(3), model.glyphs.size), _ => pick(edit rng, model.glyphs))
  body = json.object().put("components", bases)
  if model.glyphs.has(name) {
    reply = client.put("/fonts/1/glyphs/{name}/components", body.finish())
    if bases.any(base => base == name or model.is_built_from(base, name)) {
      expect refusal(reply) == "409 built_from_itself"
      return
    }

    expect reply.status() == 204
  } else {
    addition = `{"glyphs":[` + body.text("name", name).finish() + "]}"
    expect client.post("/fonts/1/glyphs", addition).status() == 201
    model.glyphs = (model.glyphs + [name]).sorted()
  }

  model.revision += 1
  model.components.retain(((glyph, _)) => glyph != name)
  for base in bases { model.components.add((name, base)) }
}

// Writes or deletes some of the records that can apply to one pair, and then looks that pair up.
fn kern_at_random(edit rng: random.Rng, client: TestClient, edit model: Export) {
  (left, right) = (pick(edit rng, model.glyphs), pick(edit rng, model.glyphs))
  for first in model.names_for("left", left) {
    for second in model.names_for("right", right) {
      if rng.below(3) == 0 {
        was_there = model.records.swap_remove((first, second)) is not none
        reply = client.delete("/fonts/1/records/{first}/{second}")
        expect reply.status() == if was_there { 204 } else { 404 }
        if was_there { model.revision += 1 }
      } else {
        value = rng.below(3) * -40
        model.records[(first, second)] = value
        model.revision += 1
        expect kern(client, "{first} {second} {value}").int_at("records") == model.records.size
      }
    }
  }

  check_lookup(client, model, left, right)
}

fn check_lookup(client: TestClient, font: Export, left: Str, right: Str) {
  expect json.decode<Explanation>(look_up(client, left, right).body) == font.explain(left, right)
}

// Sends one step to its own route. Some that would be refused are drawn again, or few would be
// made.
fn step_at_random(edit rng: random.Rng, client: TestClient, edit model: Export) {
  var after = copy model
  (step, refused) = take_random_step(edit rng, model.glyphs, edit after, 4)
  reply = send_step(client, step)
  if refused is some(expected) {
    expect refusal(reply) == expected
    return
  }

  after.adopt_records(client, model)
  expect reply.status() == if step.starts_with("create") { 201 } else { 200 }
  expect json.decode<store.Outcome>(reply.body) == store.Outcome {
    written: after.records.count((pair, value) => model.records.get(pair) != value),
    discarded: model.records.count((pair, _) => not after.records.has(pair)),
    records: after.records.size,
  }

  model = after
}

test "through any changes, the font is as asked, spacing stays and lookups name the right records" {
  set_time_limit(5m)
  var rng = random.new(u64(each(0..12)))
  with_kerned_font(() => {
    ann = designer()
    for _ in 0..20 {
      left = pick(edit rng, words("@V @Y A T V W Y"))
      right = pick(edit rng, words("@O @A A Aacute a c e o"))
      expect kern(ann, "{left} {right} {rng.below(3) * -40}").status() == 200
    }

    var model = export(ann)
    for _ in 0..40 {
      match if model.glyphs.size < 6 { 0 } else { rng.below(6) } {
        0 => build_at_random(edit rng, ann, edit model)
        1 => kern_at_random(edit rng, ann, edit model)
        else => step_at_random(edit rng, ann, edit model)
      }

      expect export(ann) == model
      if model.glyphs.is_empty() { continue }
      for _ in 0..2 {
        check_lookup(ann, model, pick(edit rng, model.glyphs), pick(edit rng, model.glyphs))
      }
    }
  })
}

test "reorganizations at the same time all take effect, and a reviewer never sees one half done" {
  with_kerned_font(() => {
    (ann, bo) = (designer(), add_account("bo", :designer))
    rex = add_account("rex", :reviewer)
    original = export(ann)
    statuses = simulate(only: [], () => tasks.map_index(5, task => match task {
      0 => send_step(ann, "merge left V V Y").status()
      1 => send_step(bo, "merge right O A O").status()
      2 => send_step(ann, "move left V T").status()
      3 => send_step(bo, "remove e").status()
      else => {
        for _ in 0..4 { expect look_up(rex, "Y", "o").int_at("spacing") == -90 }
        200
      }
    }))

    expect statuses.all(status => status == 200)
    expect classes_of(ann) == "left V: T V W Y, right O: A Aacute c o"
    expect export(ann).keeps_spacing_of(original)
  })
}

test "of two designers who race for one glyph, just one wins" {
  with_plain_font(() => {
    (ann, bo) = (designer(), add_account("bo", :designer))
    classed =
      tasks.map_index(2, task => send_step([ann, bo][task], "create left T{task} T").status())
    expect classed.sorted() == [201, 409]

    ogonek = `{"glyphs":[{"name":"eogonek","components":["e"]}]}`
    statuses = tasks.map_index(2, task => {
      if task == 0 {
        send_step(ann, "remove e").status()
      } else {
        bo.post("/fonts/1/glyphs", ogonek).status()
      }
    })

    expect statuses == [200, 404] or statuses == [409, 201]
  })
}

// What two changes come to if one waits for the other, in either order.
fn outcomes_in_turn(first: Change, second: Change) -> List<(List<Text>, Export?)> {
  [
    outcome_of(() => [first.send(admin()), second.send(admin())]),
    outcome_of(() => [second.send(admin()), first.send(admin())].reversed()),
  ]
}

test "any two changes at the same time end as if one had waited for the other" {
  set_time_limit(5m)
  first = each(Change.all)
  second = each(Change.all[Int(first)..])
  expect outcomes_in_turn(first, second)
    .has(outcome_of(() => send_together(admin(), [first, second])))
}

test "in whatever order the server's tasks run, a reorganization loses no other designer's work" {
  set_time_limit(5m)
  (first, second) = each((Change.write_records, Change.move), (Change.merge, Change.remove))
  in_turn = outcomes_in_turn(first, second)
  expect in_turn.has(outcome_of(() => simulate(only: [], () => send_together(admin(), [
    first,
    second,
  ]))))
}

test "two designers can't build two glyphs from each other" {
  with_kerned_font(() => {
    statuses = simulate(only: [], () => tasks.map([("T", "V"), ("V", "T")], ((glyph, base)) => {
      body = json.object().put("components", [base]).finish()
      admin().put("/fonts/1/glyphs/{glyph}/components", body).status()
    }))

    expect statuses.sorted() == [204, 409]
  })
}

test "whichever changes wait for a font, the rest of the service goes on, and they all get a turn" {
  change = each(Change.all)
  with_kerned_font(() => {
    replies = send_while_held(
      :font_lock,
      () => send_together(admin(), List.filled(20, change)),
      () => {
        impatient = admin().with_timeout(500ms)
        expect look_up(impatient, "Y", "o").end is :status(200)
        expect impatient.get("/fonts/1/classes").end is :status(200)
        expect impatient.post("/fonts", `{"name":"Birch"}`).end is :status(201)
        expect impatient.post("/fonts/2/glyphs", `{"glyphs":[{"name":"A"}]}`).end is :status(201)
        expect impatient.post("/accounts", `{"name":"rex","role":"reviewer"}`).end is :status(201)
      },
    )

    // Most can only be made once, and then find a name missing or taken.
    first = replies.map(reply => reply.status()).min() else panic("there are twenty")
    again = change.send(admin()).status()
    expect first / 100 == 2
    expect replies.map(reply => reply.status()).sorted() == [first] + List.filled(19, again)
  })
}

// One simulation only gets through about 250 faults, so each tries one share of the kinds.
table share_of(kind: sim.FaultKind) -> Int {
  :lost_request or :lost_reply or :silence => 0
  :crash or :process_crash or :power_loss or :torn_power_loss => 1
  else                                     => 2
}

// Sends the change under faults, and then again with the same key. Returns the second reply.
fn send_through_faults(change: Change, share: Int) -> Reply {
  original = stored_rows()
  retrying = admin().with_header("idempotency-key", "once")
  others = sim.FaultKind.all.filter(kind => share_of(kind) != share)
  first = simulate(except: others, () => change.send(retrying))
  kill()
  start([])
  meanwhile = stored_rows()

  second = change.send(retrying)
  expect meanwhile == stored_rows() or (meanwhile == original and first.end is not :status(200))
  second
}

test "whatever fails, a merge is saved whole or not at all, and a retry makes it once" {
  set_time_limit(10m)
  share = each(0..3)
  with_kerned_font(() => {
    expect send_through_faults(:merge, share).body == `{"written":3,"discarded":4,"records":4}`
    expect classes_of(admin()) == "left Diagonal: V W Y, right A: A Aacute, right O: c e o"
    expect records_of(admin()) == "@Diagonal @A -70, @Diagonal @O -40, Y @O -90, Y c -40"
    expect revision_of(admin()) == 1
  })
}

test "whatever fails, a removal is saved whole or not at all, and a retry makes it once" {
  set_time_limit(10m)
  share = each(0..3)
  with_kerned_font(() => {
    expect send_through_faults(:remove, share).body == `{"written":1,"discarded":3,"records":2}`
    font = export(admin())
    expect font.glyphs == words("T V W Y a acute c") and font.components.is_empty()
    expect font.members("right", "O") == words("c")
    expect records_of(admin()) == "@V @O -40, @Y @O -40"
    expect font.revision == 1
  })
}

test "whatever fails, a plan is saved whole or not at all, and a retry gets its reply" {
  set_time_limit(10m)
  share = each(0..3)
  undisturbed = outcome_of(() => [Change.plan.send(admin())])
  expect outcome_of(() => [send_through_faults(:plan, share)]) == undisturbed
}

// Each statement that writes counts down `writes_left`, and the one that takes it to 0 fails. A
// sequence isn't rolled back.
const failing_writes: Sql = """
  create sequence writes_left increment -1 minvalue -1000 maxvalue 1000 start -1;
  create function count_down() returns trigger language plpgsql as
    'begin if nextval(''writes_left'') = 0 then raise ''this write fails''; end if; return null; end';
  create trigger fault after update on font execute function count_down();
  create trigger fault after insert or delete on glyph execute function count_down();
  create trigger fault after insert or delete on component execute function count_down();
  create trigger fault after insert or delete on kerning_class execute function count_down();
  create trigger fault after insert or delete on class_member execute function count_down();
  create trigger fault after insert or delete on kerning_record execute function count_down()
  """

test "whichever of its writes fails, a change of any kind leaves nothing behind" {
  change = each(Change.all)
  with_server(inserts: [kerned_font, failing_writes], () => {
    original = stored_rows()
    for failing in 1..20 {
      execute("select setval('writes_left', {failing})")
      status = change.send(admin()).status()
      if status / 100 == 2 {
        // It only got through because it has fewer writes than that.
        expect test_db.rows("select last_value from writes_left")[0][0] == "1"
        expect failing > 1 and contents(stored_rows()) != contents(original)
        return
      }

      expect status == 500 and stored_rows() == original
    }

    panic("no change has that many writes")
  })
}

// Each makes one statement of a reorganization do the wrong thing, without an error.
fn sabotages() -> List<sql.Statement> {
  [
    "create trigger bug before insert on kerning_record for each row execute function skip_row()",
    "create trigger bug before update on kerning_record for each row execute function skip_row()",
    "create trigger bug before delete on kerning_record for each row execute function skip_row()",
    "create trigger bug before insert on kerning_record for each row execute function add_one()",
    "create trigger bug after delete on kerning_record execute function delete_other_record()",
    "create trigger bug before insert on class_member for each row execute function skip_row()",
    "create trigger bug before delete on glyph for each row execute function skip_row()",
  ]
}

const sabotage_functions: Sql = """
  create function skip_row() returns trigger language plpgsql as 'begin return null; end';
  create function add_one() returns trigger language plpgsql
    as 'begin new.value = new.value + 1; return new; end';
  create function delete_other_record() returns trigger language plpgsql as
    'begin if pg_trigger_depth() = 1 then delete from kerning_record where value = 7; end if; return null; end'
  """

test "a reorganization that isn't saved as it was worked out is rolled back" {
  at = each(0..sabotages().size)
  with_server(inserts: [kerned_font, sabotage_functions], () => {
    ann = designer()
    expect kern(ann, "A a 7, V o -40").status() == 200
    original = stored_rows()
    execute(sabotages()[at])

    // The move adds records, changes @Y @O and deletes V o. It empties no class, or a foreign key
    // would notice a record that was left behind before the server did.
    since = checkpoint()
    is_about_glyphs = at == sabotages().size - 1
    reply = if is_about_glyphs {
      send_step(ann, "remove W")
    } else {
      send_step(ann, "move left Y W T")
    }

    expect reply.status() == 500 and stored_rows() == original
    expect since.was_logged("wasn't saved as it was worked out")
  })
}

// Few names, so that they're often used again. They sort differently in ASCII and in English.
const class_names: List<Text> = ["A", "O", "V", "Y", "_n", "b"]

// `glyphs` may have some that the font has lost since.
fn random_step(edit rng: random.Rng, glyphs: [Text], font: Export) -> Text {
  side = pick(edit rng, ["left", "right"])
  existing = class_names.filter(class => not font.members(side, class).is_empty())
  likely = class_names + existing + existing + existing
  (first, second) = (pick(edit rng, likely), pick(edit rng, likely))
  new = pick(edit rng, class_names)
  named = pick_some(edit rng, glyphs, 3)
  some_glyphs = named.join(" ")
  match rng.below(30) {
    0..=6 => "create {side} {new} {some_glyphs}"
    7..=9 => "delete {side} {first}"
    10..=15 => "merge {side} {new} {first} {second}"
    16 | 17 => "split {side} {first} {new} {some_glyphs}"
    18 | 19 => {
      members = font.members(side, first)
      leaving = if members.is_empty() { named } else { pick_some(edit rng, members, 3) }
      "split {side} {first} {new} {leaving.join(" ")}"
    }
    20..=23 => "move {side} {pick(edit rng, [first, second, "-"])} {some_glyphs}"
    24 | 25 => "remove {some_glyphs}"
    26 => {
      accented = font.glyphs.filter(glyph => font.components.has((glyph, named[0])))
      "remove {named[0]} {accented.join(" ")}"
    }
    27 => "remove {side}/{first}"
    28 => "remove {side}/{first} {named[0]}"
    else => "remove {side}/{first} {pick(edit rng, ["left", "right"])}/{second}"
  }
}

// Returns a step that the model has taken, or else refused. It keeps one refusal in `rarity`.
fn take_random_step(
  edit rng: random.Rng,
  glyphs: [Text],
  edit model: Export,
  rarity: Int,
) -> (Text, Text?) {
  loop {
    step = random_step(edit rng, glyphs, model)
    refused = model.take_step(step)
    if refused is none or rng.below(rarity) == 0 { return (step, refused) }
  }
}

// An id is a name's position, so it has nothing to do with the server's.
fn party_for(name: Str, side: Side, glyphs: [Text]) -> Party {
  if name.strip_prefix("@") is some(class) { return :class(class_for(class, side)) }
  :glyph(GlyphId(glyphs.find(Text(name)) else panic("it's one of the font's glyphs")))
}

fn class_for(name: Str, side: Side) -> ClassId {
  ClassId(Int(side) * 10 + (class_names.find(Text(name)) else panic("it's one of class_names")))
}

fn Export.kerning(self, glyphs: [Text]) -> Kerning {
  var font = Kerning { grouping: Grouping { glyphs: Map() }, records: Map() }
  for id, glyph in glyphs {
    if not @glyphs.has(glyph) { continue }
    font.grouping.glyphs[GlyphId(id)] = Membership {
      left: @classes.get(("left", glyph)).map(class => class_for(class, :left)),
      right: @classes.get(("right", glyph)).map(class => class_for(class, :right)),
    }
  }

  for (left, right), value in @records {
    pair = Pair { left: party_for(left, :left, glyphs), right: party_for(right, :right, glyphs) }
    font.records[pair] = Spacing(value)
  }

  font
}

// The model doesn't choose a reorganization's records, so it takes the server's, and checks them.
fn Export.adopt_records(edit self, client: TestClient, before: Export) {
  @revision += 1
  @records = export(client).records
  (from, to) = (before.kerning(before.glyphs), @kerning(before.glyphs))
  expect @keeps_spacing_of(before)
  expect to.records == reorganize.reorganized(from, to.grouping, 1000).records
}

fn Export.value_text(self, pair: (Text, Text)) -> Text {
  @records.get(pair).map(value => "{value}") else "null"
}

fn check_report(reply: Reply, before: Export, after: Export) {
  var classes = List<Text>()
  for side in ["left", "right"] {
    for class in class_names {
      members = after.members(side, class)
      if members != before.members(side, class) {
        classes.push("{side} {class}: {members.join(" ")}")
      }
    }
  }

  pairs = Set.of(before.records.keys() + after.records.keys())
    .keys()
    .sorted()
    .filter(pair => before.records.get(pair) != after.records.get(pair))
  written = pairs.count(pair => after.records.has(pair))
  expect counts_in(reply)
    == "revision {after.revision}: +{written} -{pairs.size - written} = {after.records.size}, and 0 more"
  expect classes_in(reply) == classes
  expect changes_in(reply)
    == pairs.map(pair => "{pair.0} {pair.1} {before.value_text(pair)} {after.value_text(pair)}")
}

// Most steps that would be refused are left out, or few plans would get far.
fn plan_at_random(edit rng: random.Rng, client: TestClient, edit model: Export) {
  var after = copy model, steps = List<Text>(), refused: Text? = none
  for number in 1..=1 + rng.below(8) {
    (step, reason) = take_random_step(edit rng, model.glyphs, edit after, 12)
    if refused is none { refused = reason.map(text => "{text} at {number}") }
    steps.push(step)
  }

  reply = plan(client, steps.join(";"))
  if refused is some(expected) {
    expect step_refusal(reply) == expected
    return
  }

  after.adopt_records(client, model)
  check_report(reply, model, after)
  model = after
}

test "any plan does what its preview and its reply say, keeps spacing, and knows classes by name" {
  set_time_limit(5m)
  var rng = random.new(u64(each(0..10)))
  with_kerned_font(() => {
    var model = export(admin())
    for _ in 0..20 {
      while model.glyphs.size < 9 { build_at_random(edit rng, admin(), edit model) }
      kern_at_random(edit rng, admin(), edit model)
      plan_at_random(edit rng, admin(), edit model)
      expect export(admin()) == model
    }
  })
}

test "a preview doesn't wait for a change that's being saved, nor for those behind it" {
  with_kerned_font(() => {
    original = preview_release().body

    // The first plan has written its classes, and the others wait for their turns.
    reply = send_while_held(
      :font_rows,
      () => tasks.map_index(6, _ => Change.plan.send(admin())).min_by(each => each.status())
        else panic("there are six"),
      () => {
        expect admin().with_timeout(500ms).post("/fonts/1/previews", release_plan).body == original
      },
    )

    expect reply.body == original.replace(`"revision":0`, `"revision":1`)
  })
}

test "a change doesn't wait its turn behind previews" {
  with_kerned_font(() => {
    // The previews stop as they load the records, which adding a glyph doesn't need.
    reply = send_while_held(
      :locks_of(["lock table kerning_record"]),
      () => tasks.map_index(6, _ => preview_release())[0],
      () => {
        expect Change.add_glyphs.send(admin().with_timeout(500ms)).end is :status(201)
      },
    )

    expect reply.int_at("revision") == 0 and revision_of(admin()) == 1
  })
}

// Adds `count` fonts after the first, and has `lock` hold them for `time`. Each is sent three
// changes, and `meanwhile` is run once those are all waiting. They have to be made in the end.
fn with_busy_fonts(count: Int, lock: sql.Statement, time: Duration, meanwhile: concurrent fn()) {
  execute("insert into font (name) select 'Busy ' || generate_series(1, {count})")
  replies = send_while_held(
    :locks_of([lock]),
    () => tasks.map_index(count * 3, at => change_nothing(2 + at / 3, 5m)),
    () => {
      meanwhile()
      wait(time)
    },
  )

  expect replies.all(reply => reply.status() == 200)
  for font in 2..count + 2 { expect revision_of(admin(), font) == 3 }
}

test "five busy fonts hold up nothing in another, and thirty hold up no read" {
  count = each(5, 30)
  with_server(() => {
    _ = start_alder()
    with_busy_fonts(count, "select from font where id > 1 for update", 20s, () => {
      impatient = admin().with_timeout(1s)
      expect look_up(impatient, "V", "o").end is :status(200)
      expect impatient.get("/fonts/1/records").end is :status(200)
      expect impatient.post("/fonts/1/previews", plan_of("remove W")).end is :status(200)
      if count == 5 { expect change_nothing().end is :status(200) }
    })
  })
}

test "no read, even one that's added later, waits for changes, which wait as long as they have to" {
  set_time_limit(5m)
  (connections, count) = each((16, 8), (16, 100), (8, 8), (4, 8))
  with_server(settings: ["SQL_POOL={connections}"], inserts: [kerned_font], () => {
    with_busy_fonts(count, "update font set name = name where id > 1", 2m, () => {
      impatient = admin().with_timeout(1s)
      for font in words("1 2") {
        for (method, path) in every_route(font) {
          if method != "GET" { continue }
          status = if path.ends_with("/spacing") { 400 } else { 200 }  // It has no pair.
          expect impatient.get(path).end == :status(status)
        }
      }

      expect look_up(impatient, "Y", "o").end is :status(200)
      expect impatient.post("/fonts/1/previews", release_plan).end is :status(200)
      expect impatient.post("/accounts/1/token", "").end is :status(201)
    })
  })
}

const upload_size = 100_000

// Sends the headers of a request as ann, on each of some new connections, and returns their names.
fn begin_uploads(count: Int, route: Str, framing: Str = "content-length: 100000") -> List<Text> {
  token = replace_token(2).text_at("token")
  connections = List.filled_by(count, at => "upload {at}")
  headers =
    "{route} HTTP/1.1\r\nhost: 127.0.0.1\r\nauthorization: Bearer {token}\r\n{framing}\r\n\r\n"
  _ = tasks.map(connections, connection => scenarios.write_bytes(connection, headers, 500ms))
  connections
}

// Sends more every 20 s, and returns how long it took the server to end each upload, up to 5 m.
fn trickle(connections: [Text], more: Str = " ") -> List<Duration> {
  began = Clock.monotonic()
  tasks.map(connections, connection => {
    while Clock.monotonic() - began < 5m {
      reply = scenarios.write_bytes(connection, more, 20s)
      if reply.bytes().starts_with("HTTP/1.1 4") or reply.is_closed() { break }
    }

    Clock.monotonic() - began
  })
}

test "uploads that trickle in hold up no change, and are ended after three minutes" {
  (count, is_replaced) = (each(3, 10), each(true, false))
  with_server(() => {
    _ = start_alder()
    uploads = begin_uploads(count, "POST /fonts/1/records")
    if is_replaced { expect replace_token(2).status() == 201 }
    expect change_nothing().end is :status(200)
    expect trickle(uploads).all(took => took < 182s and (is_replaced or took > 178s))
    expect revision_of(admin()) == 5
  })
}

test "slow uploads are saved once they're finished, unless their token has been replaced" {
  is_replaced = each(true, false)
  with_server(() => {
    _ = start_alder()
    uploads = begin_uploads(3, "POST /fonts/1/records")
    expect change_nothing().end is :status(200)
    if is_replaced { expect replace_token(2).status() == 201 }
    wait(each(5s, 55s))

    body = `{"records":[{"left":"V","right":"o","value":-5}]}`.pad_end(upload_size)
    replies = tasks.map(uploads, upload => scenarios.write_bytes(upload, body, 5s))
    (status, revision, spacing) = if is_replaced { (401, 5, -40) } else { (200, 8, -5) }
    expect replies.all(reply => reply.bytes().starts_with("HTTP/1.1 {status}"))
    expect revision_of(admin()) == revision
      and look_up(admin(), "V", "o").int_at("spacing") == spacing
  })
}

test "a body that takes nearly three minutes leaves its change time to wait for the font" {
  with_kerned_font(() => {
    slow = admin().with_slow_body(170s).with_timeout(5m)
    body = `{"records":[]}`.pad_end(upload_size)
    reply = send_while_held(:font_rows, () => slow.post("/fonts/1/records", body), () => wait(4m))
    expect reply.status() == 200
  })
}

// The server reads a small body, a large one and one of no stated size at different points.
test "no route, even one that's added later, waits for a body for long or in anyone else's way" {
  set_time_limit(5m)
  (framing, more) = each(
    ("content-length: 1000", " "),
    ("content-length: 100000", " "),
    ("transfer-encoding: chunked", "1\r\n \r\n"),
    ("content-length: 10000000", " ".repeat(100_000)),
  )
  with_kerned_font(() => {
    _ = add_account("ann", :admin)
    for (method, path) in every_route() {
      if path == "/healthz" { continue }
      uploads = begin_uploads(20, "{method} {path}", framing)
      impatient = admin().with_timeout(1s)
      large = `{"records":[]}`.pad_end(upload_size)
      expect impatient.post("/fonts/1/records", large).end is :status(200)
      expect change_nothing().end is :status(200)
      expect impatient.post("/accounts", `{"name":"rex","role":"reviewer"}`).end is :status(201)

      original = stored_rows()
      expect trickle(uploads, more).all(took => took < 182s) and stored_rows() == original
      for upload in uploads { scenarios.close(upload) }
    }
  })
}
