// The tests in scenes/ run the real server beside an empty database, on a simulated network and
// clock.
import error
import json
import keys { FakeKeys }
import random
import sim
import sql
import tasks
import server/access_test { Customer }
import server/db { Db, Schema }
import server/scenarios { Reply, TestClient, anonymous, checkpoint, kill, start, wait }
import server/test_db
import ./grouping { ClassId, GlyphId, Grouping, Membership, Party, Side }
import ./kerning { Kerning, Pair, Spacing }
import ./reorganize
import ./store
import ./scenes/helpers/changes {
  Change, bad_queries, outcome_of, preview_release, release_plan, send_together,
}
import ./scenes/helpers/client {
  add_account, add_glyphs, admin, change_nothing, classes_of, designer, every_route,
  is_font_changed, kern, lists, look_up, names_in, pages_at, record_at, records_of, refusal,
  replace_token, revision_of, with_token, words,
}
import ./scenes/helpers/fixtures {
  diagonal_report, kerned_font, start_alder, with_kerned_font, with_plain_font,
}
import ./scenes/helpers/model { Explanation, Export, export }
import ./scenes/helpers/rows { contents, every_row, execute, send_while_held, stored_rows }
import ./scenes/helpers/steps {
  changes_in, classes_in, counts_in, plan, plan_of, send_plan, send_step, step_refusal,
}

with scenarios

with Keys, KeyChecks =
  FakeKeys.with_keys([("DATABASE_URL", "".bytes), ("ADMIN_TOKEN", admin_token.bytes)])

// The database starts with `migrations` and then `inserts`, and main runs any later migrations.
pub fn with_server(
  migrations: [db.Step] = database.Migrations.steps,
  settings: [Str] = [],
  inserts: [Sql] = [],
  scene: fn(),
) {
  test_db.run(main, migrations, settings: settings, inserts: inserts, scene)
}

test "only admins hand out tokens, and a new token ends the last one" {
  with_server(() => {
    ann = designer()
    expect ann.get("/fonts").status() == 200 and anonymous().get("/fonts").status() == 401
    expect ann.post("/accounts", `{"name":"bo","role":"admin"}`).status() == 403
    expect ann.post("/accounts/2/token", "").status() == 403
    expect replace_token(2).status() == 201
    expect ann.get("/fonts").status() == 401
  })
}

test "only admins list accounts, by id and a page at a time, with just their ids, names and roles" {
  with_server(() => {
    (ann, bo) = (add_account("Ann", :designer), add_account("Bo", :reviewer))
    expect admin().get("/accounts").body
      == `{"items":[{"id":1,"name":"admin","role":"admin"},{"id":2,"name":"Ann","role":"designer"},{"id":3,"name":"Bo","role":"reviewer"}]}`

    first = admin().get("/accounts?limit=2")
    expect names_in(first) == "admin Ann"
    expect admin().get("/accounts?limit=2&after={first.text_at("next")}").body
      == `{"items":[{"id":3,"name":"Bo","role":"reviewer"}]}`

    expect ann.get("/accounts").status() == 403 and bo.get("/accounts").status() == 403
    expect anonymous().get("/accounts").status() == 401
  })
}

test "no page of accounts, nor its `next`, depends on anyone's token" {
  with_server(() => {
    for role in Role.all { _ = add_account(role.name, role) }
    paths = List.filled_by(4, at => "/accounts?limit={at + 1}")
    original = paths.map(path => admin().get(path).body)

    for id in 1..=4 { expect replace_token(id).status() == 201 }

    expect paths.map(path => admin().get(path).body) == original
  })
}

test "an admin can find an account that a stolen token made, and shut it out" {
  with_server(() => {
    (thief, bo) = (add_account("ann", :admin), add_account("bo", :admin))
    id = thief.post("/accounts", `{"name":"ann","role":"admin"}`).int_at("id")
    spare = with_token("thief", thief.post("/accounts/{id}/token", "").text_at("token"))
    expect spare.get("/accounts").status() == 200

    for account in json.parse(bo.get("/accounts").body).at("items").items() {
      if account.at("name").text() != "ann" { continue }
      expect bo.post("/accounts/{account.at("id").int()}/token", "").status() == 201
    }

    expect thief.get("/accounts").status() == 401 and spare.get("/accounts").status() == 401
  })
}

// Has `send` begin a slow request, and replaces the account's token before its body has arrived.
fn send_while_revoked(name: Str, role: Role, send: concurrent fn(TestClient) -> Reply) -> Reply {
  slow = add_account(name, role).with_slow_body(2s)
  id = test_db.rows("select max(id) from account")[0][0]?.to_int()
    else panic("an account was added")
  replies = tasks.map_index(2, task => {
    if task == 0 { return send(slow) }
    wait(1s)
    replace_token(id)
  })

  expect with_token(name, replies[1].text_at("token")).get("/fonts").status() == 200
  replies[0]
}

test "whoever stole an admin's token can't get a new one once it's been replaced" {
  with_server(() => {
    reply =
      send_while_revoked("ann", :admin, thief => thief.post("/accounts/2/token", `{        }`))
    expect reply.status() == 401
  })
}

test "no route, even one that's added later, serves a token that's replaced as its request arrives" {
  with_kerned_font(() => {
    for (method, path) in every_route() {
      if path == "/healthz" { continue }
      reply = send_while_revoked("ann", :admin, ann => ann.call(method, path, `{        }`))
      expect reply.status() == 401
    }
  })
}

test "if two admins replace each other's tokens at once, the second is refused" {
  with_server(() => {
    admins = [add_account("ann", :admin), add_account("bo", :admin)]
    statuses = simulate(only: [], () => tasks.map_index(2, task => {
      admins[task].with_slow_body(1s).post("/accounts/{3 - task}/token", `{        }`).status()
    }))

    expect statuses.sorted() == [201, 401]
  })
}

test "a designer adds a font, and a reviewer can only see it" {
  with_server(() => {
    (ann, rex) = (designer(), add_account("rex", :reviewer))
    expect ann.post("/fonts", `{"name":"Alder"}`).status() == 201
    expect ann.post("/fonts", `{"name":"Alder"}`).text_at("code") == "name_taken"
    expect rex.post("/fonts", `{"name":"Birch"}`).status() == 403
    expect rex.get("/fonts").json_at("items") == `[{"id":1,"name":"Alder"}]`
  })
}

fn pick(edit rng: random.Rng, choices: [Text]) -> Text { choices[rng.below(choices.size)] }

// One to `most` of the choices, perhaps with repeats.
fn pick_some(edit rng: random.Rng, choices: [Text], most: Int) -> List<Text> {
  List.filled_by(1 + rng.below(most), _ => pick(edit rng, choices))
}

// Adds a glyph, or rebuilds one, from up to two others.
fn build_at_random(edit rng: random.Rng, client: TestClient, edit model: Export) {
  name = pick(edit rng, words("A Aacute T V W Y a c e o acute eacute Wacute ring aring"))
  bases = List.filled_by(min(rng.below(3), model.glyphs.size), _ => pick(edit rng, model.glyphs))
  body = json.object().put("components", bases)
  if model.glyphs.has(name) {
    reply = client.put("/fonts/1/glyphs/{name}/components", body.finish())
    if bases.any(base => base == name or model.is_built_from(base, name)) {
      expect refusal(reply) == "409 built_from_itself"
      return
    }

    expect reply.status() == 204
  } else {
    addition = `{"glyphs":[` + body.text("name", name).finish() + "]}"
    expect client.post("/fonts/1/glyphs", addition).status() == 201
    model.glyphs = (model.glyphs + [name]).sorted()
  }

  model.revision += 1
  model.components.retain(((glyph, _)) => glyph != name)
  for base in bases { model.components.add((name, base)) }
}

// Writes or deletes some of the records that can apply to one pair, and then looks that pair up.
fn kern_at_random(edit rng: random.Rng, client: TestClient, edit model: Export) {
  (left, right) = (pick(edit rng, model.glyphs), pick(edit rng, model.glyphs))
  for first in model.names_for("left", left) {
    for second in model.names_for("right", right) {
      if rng.below(3) == 0 {
        was_there = model.records.swap_remove((first, second)) is not none
        reply = client.delete("/fonts/1/records/{first}/{second}")
        expect reply.status() == if was_there { 204 } else { 404 }
        if was_there { model.revision += 1 }
      } else {
        value = rng.below(3) * -40
        model.records[(first, second)] = value
        model.revision += 1
        expect kern(client, "{first} {second} {value}").int_at("records") == model.records.size
      }
    }
  }

  check_lookup(client, model, left, right)
}

fn check_lookup(client: TestClient, font: Export, left: Str, right: Str) {
  expect json.decode<Explanation>(look_up(client, left, right).body) == font.explain(left, right)
}

// Sends one step to its own route. Some that would be refused are drawn again, or few would be
// made.
fn step_at_random(edit rng: random.Rng, client: TestClient, edit model: Export) {
  var after = copy model
  (step, refused) = take_random_step(edit rng, model.glyphs, edit after, 4)
  reply = send_step(client, step)
  if refused is some(expected) {
    expect refusal(reply) == expected
    return
  }

  after.adopt_records(client, model)
  expect reply.status() == if step.starts_with("create") { 201 } else { 200 }
  expect json.decode<store.Outcome>(reply.body) == store.Outcome {
    written: after.records.count((pair, value) => model.records.get(pair) != value),
    discarded: model.records.count((pair, _) => not after.records.has(pair)),
    records: after.records.size,
  }

  model = after
}

test "through any changes, the font is as asked, spacing stays and lookups name the right records" {
  set_time_limit(5m)
  var rng = random.new(u64(each(0..12)))
  with_kerned_font(() => {
    ann = designer()
    for _ in 0..20 {
      left = pick(edit rng, words("@V @Y A T V W Y"))
      right = pick(edit rng, words("@O @A A Aacute a c e o"))
      expect kern(ann, "{left} {right} {rng.below(3) * -40}").status() == 200
    }

    var model = export(ann)
    for _ in 0..40 {
      match if model.glyphs.size < 6 { 0 } else { rng.below(6) } {
        0 => build_at_random(edit rng, ann, edit model)
        1 => kern_at_random(edit rng, ann, edit model)
        else => step_at_random(edit rng, ann, edit model)
      }

      expect export(ann) == model
      if model.glyphs.is_empty() { continue }
      for _ in 0..2 {
        check_lookup(ann, model, pick(edit rng, model.glyphs), pick(edit rng, model.glyphs))
      }
    }
  })
}

test "reorganizations at the same time all take effect, and a reviewer never sees one half done" {
  with_kerned_font(() => {
    (ann, bo) = (designer(), add_account("bo", :designer))
    rex = add_account("rex", :reviewer)
    original = export(ann)
    statuses = simulate(only: [], () => tasks.map_index(5, task => match task {
      0 => send_step(ann, "merge left V V Y").status()
      1 => send_step(bo, "merge right O A O").status()
      2 => send_step(ann, "move left V T").status()
      3 => send_step(bo, "remove e").status()
      else => {
        for _ in 0..4 { expect look_up(rex, "Y", "o").int_at("spacing") == -90 }
        200
      }
    }))

    expect statuses.all(status => status == 200)
    expect classes_of(ann) == "left V: T V W Y, right O: A Aacute c o"
    expect export(ann).keeps_spacing_of(original)
  })
}

test "of two designers who race for one glyph, just one wins" {
  with_plain_font(() => {
    (ann, bo) = (designer(), add_account("bo", :designer))
    classed =
      tasks.map_index(2, task => send_step([ann, bo][task], "create left T{task} T").status())
    expect classed.sorted() == [201, 409]

    ogonek = `{"glyphs":[{"name":"eogonek","components":["e"]}]}`
    statuses = tasks.map_index(2, task => {
      if task == 0 {
        send_step(ann, "remove e").status()
      } else {
        bo.post("/fonts/1/glyphs", ogonek).status()
      }
    })

    expect statuses == [200, 404] or statuses == [409, 201]
  })
}

// What two changes come to if one waits for the other, in either order.
fn outcomes_in_turn(first: Change, second: Change) -> List<(List<Text>, Export?)> {
  [
    outcome_of(() => [first.send(admin()), second.send(admin())]),
    outcome_of(() => [second.send(admin()), first.send(admin())].reversed()),
  ]
}

test "any two changes at the same time end as if one had waited for the other" {
  set_time_limit(5m)
  first = each(Change.all)
  second = each(Change.all[Int(first)..])
  expect outcomes_in_turn(first, second)
    .has(outcome_of(() => send_together(admin(), [first, second])))
}

test "in whatever order the server's tasks run, a reorganization loses no other designer's work" {
  set_time_limit(5m)
  (first, second) = each((Change.write_records, Change.move), (Change.merge, Change.remove))
  in_turn = outcomes_in_turn(first, second)
  expect in_turn.has(outcome_of(() => simulate(only: [], () => send_together(admin(), [
    first,
    second,
  ]))))
}

test "two designers can't build two glyphs from each other" {
  with_kerned_font(() => {
    statuses = simulate(only: [], () => tasks.map([("T", "V"), ("V", "T")], ((glyph, base)) => {
      body = json.object().put("components", [base]).finish()
      admin().put("/fonts/1/glyphs/{glyph}/components", body).status()
    }))

    expect statuses.sorted() == [204, 409]
  })
}

test "a change is refused if its token is replaced while it waits for the font" {
  with_kerned_font(() => {
    (ann, original) = (designer(), stored_rows())
    replies = send_while_held(
      :font_lock,
      () => send_together(ann, Change.all),
      () => { expect replace_token(2).status() == 201 },
    )

    expect replies.map(reply => reply.status()) == Change.all.map(_ => 401)
    expect stored_rows() == original
  })
}

test "whichever changes wait for a font, the rest of the service goes on, and they all get a turn" {
  change = each(Change.all)
  with_kerned_font(() => {
    replies = send_while_held(
      :font_lock,
      () => send_together(admin(), List.filled(20, change)),
      () => {
        impatient = admin().with_timeout(500ms)
        expect look_up(impatient, "Y", "o").end is :status(200)
        expect impatient.get("/fonts/1/classes").end is :status(200)
        expect impatient.post("/fonts", `{"name":"Birch"}`).end is :status(201)
        expect impatient.post("/fonts/2/glyphs", `{"glyphs":[{"name":"A"}]}`).end is :status(201)
        expect impatient.post("/accounts", `{"name":"rex","role":"reviewer"}`).end is :status(201)
      },
    )

    // Most can only be made once, and then find a name missing or taken.
    first = replies.map(reply => reply.status()).min() else panic("there are twenty")
    again = change.send(admin()).status()
    expect first / 100 == 2
    expect replies.map(reply => reply.status()).sorted() == [first] + List.filled(19, again)
  })
}

// One simulation only gets through about 250 faults, so each tries one share of the kinds.
table share_of(kind: sim.FaultKind) -> Int {
  :lost_request or :lost_reply or :silence => 0
  :crash or :process_crash or :power_loss or :torn_power_loss => 1
  else                                     => 2
}

// Sends the change under faults, and then again with the same key. Returns the second reply.
fn send_through_faults(change: Change, share: Int) -> Reply {
  original = stored_rows()
  retrying = admin().with_header("idempotency-key", "once")
  others = sim.FaultKind.all.filter(kind => share_of(kind) != share)
  first = simulate(except: others, () => change.send(retrying))
  kill()
  start([])
  meanwhile = stored_rows()

  second = change.send(retrying)
  expect meanwhile == stored_rows() or (meanwhile == original and first.end is not :status(200))
  second
}

test "whatever fails, a merge is saved whole or not at all, and a retry makes it once" {
  set_time_limit(10m)
  share = each(0..3)
  with_kerned_font(() => {
    expect send_through_faults(:merge, share).body == `{"written":3,"discarded":4,"records":4}`
    expect classes_of(admin()) == "left Diagonal: V W Y, right A: A Aacute, right O: c e o"
    expect records_of(admin()) == "@Diagonal @A -70, @Diagonal @O -40, Y @O -90, Y c -40"
    expect revision_of(admin()) == 1
  })
}

test "whatever fails, a removal is saved whole or not at all, and a retry makes it once" {
  set_time_limit(10m)
  share = each(0..3)
  with_kerned_font(() => {
    expect send_through_faults(:remove, share).body == `{"written":1,"discarded":3,"records":2}`
    font = export(admin())
    expect font.glyphs == words("T V W Y a acute c") and font.components.is_empty()
    expect font.members("right", "O") == words("c")
    expect records_of(admin()) == "@V @O -40, @Y @O -40"
    expect font.revision == 1
  })
}

test "whatever fails, a plan is saved whole or not at all, and a retry gets its reply" {
  set_time_limit(10m)
  share = each(0..3)
  undisturbed = outcome_of(() => [Change.plan.send(admin())])
  expect outcome_of(() => [send_through_faults(:plan, share)]) == undisturbed
}

// Each statement that writes counts down `writes_left`, and the one that takes it to 0 fails. A
// sequence isn't rolled back.
const failing_writes: Sql = """
  create sequence writes_left increment -1 minvalue -1000 maxvalue 1000 start -1;
  create function count_down() returns trigger language plpgsql as
    'begin if nextval(''writes_left'') = 0 then raise ''this write fails''; end if; return null; end';
  create trigger fault after update on font execute function count_down();
  create trigger fault after insert or delete on glyph execute function count_down();
  create trigger fault after insert or delete on component execute function count_down();
  create trigger fault after insert or delete on kerning_class execute function count_down();
  create trigger fault after insert or delete on class_member execute function count_down();
  create trigger fault after insert or delete on kerning_record execute function count_down()
  """

test "whichever of its writes fails, a change of any kind leaves nothing behind" {
  change = each(Change.all)
  with_server(inserts: [kerned_font, failing_writes], () => {
    original = stored_rows()
    for failing in 1..20 {
      execute("select setval('writes_left', {failing})")
      status = change.send(admin()).status()
      if status / 100 == 2 {
        // It only got through because it has fewer writes than that.
        expect test_db.rows("select last_value from writes_left")[0][0] == "1"
        expect failing > 1 and contents(stored_rows()) != contents(original)
        return
      }

      expect status == 500 and stored_rows() == original
    }

    panic("no change has that many writes")
  })
}

// Each makes one statement of a reorganization do the wrong thing, without an error.
fn sabotages() -> List<sql.Statement> {
  [
    "create trigger bug before insert on kerning_record for each row execute function skip_row()",
    "create trigger bug before update on kerning_record for each row execute function skip_row()",
    "create trigger bug before delete on kerning_record for each row execute function skip_row()",
    "create trigger bug before insert on kerning_record for each row execute function add_one()",
    "create trigger bug after delete on kerning_record execute function delete_other_record()",
    "create trigger bug before insert on class_member for each row execute function skip_row()",
    "create trigger bug before delete on glyph for each row execute function skip_row()",
  ]
}

const sabotage_functions: Sql = """
  create function skip_row() returns trigger language plpgsql as 'begin return null; end';
  create function add_one() returns trigger language plpgsql
    as 'begin new.value = new.value + 1; return new; end';
  create function delete_other_record() returns trigger language plpgsql as
    'begin if pg_trigger_depth() = 1 then delete from kerning_record where value = 7; end if; return null; end'
  """

test "a reorganization that isn't saved as it was worked out is rolled back" {
  at = each(0..sabotages().size)
  with_server(inserts: [kerned_font, sabotage_functions], () => {
    ann = designer()
    expect kern(ann, "A a 7, V o -40").status() == 200
    original = stored_rows()
    execute(sabotages()[at])

    // The move adds records, changes @Y @O and deletes V o. It empties no class, or a foreign key
    // would notice a record that was left behind before the server did.
    since = checkpoint()
    is_about_glyphs = at == sabotages().size - 1
    reply = if is_about_glyphs {
      send_step(ann, "remove W")
    } else {
      send_step(ann, "move left Y W T")
    }

    expect reply.status() == 500 and stored_rows() == original
    expect since.was_logged("wasn't saved as it was worked out")
  })
}

test "Alder's revision follows its changes, and not refusals, repeats, restarts or other fonts" {
  with_server(() => {
    (ann, rex) = (start_alder(), add_account("rex", :reviewer))
    expect revision_of(rex) == 4

    // A copy can't have the classes from before a merge and the records from after it.
    expect send_step(ann, "merge left Diagonal V Y").status() == 200
    for other in [4, 6] {
      expect refusal(rex.get("/fonts/1/records?revision={other}")) == "409 font_changed"
    }

    expect rex.get("/fonts/1/records?revision=5").body
      == `{"items":[{"left":"Y","right":"o","value":-90},{"left":"@Diagonal","right":"o","value":-40}],"revision":5}`

    first = rex.get("/fonts/1/glyphs?limit=2")
    expect names_in(first) == "V W" and first.int_at("revision") == 5
    expect ann.put("/fonts/1/glyphs/W/components", `{"components":["V"]}`).status() == 204
    second = "/fonts/1/glyphs?limit=2&after={first.text_at("next")}"
    expect refusal(rex.get("{second}&revision=5")) == "409 font_changed"
    expect names_in(rex.get(second)) == "Y o" and rex.get(second).int_at("revision") == 6

    expect refusal(send_step(ann, "remove V")) == "409 glyph_in_use"
    expect rex.delete("/fonts/1/records/Y/o").status() == 403
    expect ann.post("/fonts", `{"name":"Birch"}`).int_at("id") == 2
    expect ann.post("/fonts/2/glyphs", `{"glyphs":[{"name":"A"}]}`).status() == 201
    expect revision_of(rex) == 6 and revision_of(rex, 2) == 1

    for _ in 0..2 {
      expect send_step(ann.with_header("idempotency-key", "once"), "move left Diagonal Y").status()
        == 200
      expect revision_of(rex) == 7
    }

    kill()
    start([])
    expect revision_of(rex) == 7

    simulate(only: [], () => tasks.map_index(11, task => {
      if task < 10 {
        expect add_glyphs(ann, ["g{task}"]).status() == 201
      } else {
        for _ in 0..10 {
          page = rex.get("/fonts/1/glyphs")
          expect page.int_at("items.size") == page.int_at("revision") - 3
        }
      }
    }))

    expect revision_of(rex) == 17
  })
}

test "a lookup is only answered at the revision that it names, which comes before its glyphs" {
  with_server(() => {
    ann = start_alder()
    (known, unknown) = ("/fonts/1/spacing?left=V&right=o", "/fonts/1/spacing?left=zz&right=o")
    for other in [0, 5] { expect ann.get("{known}&revision={other}").status() == 409 }
    expect refusal(ann.get("{known}&revision=0")) == "409 font_changed"
    reply = ann.get("{known}&revision=4")
    expect reply.status() == 200 and reply.body == ann.get(known).body
    for bad in ["x", "-1", ""] { expect ann.get("{known}&revision={bad}").status() == 400 }
    expect refusal(ann.get("{unknown}&revision=0")) == "409 font_changed"
    expect refusal(ann.get("{unknown}&revision=4")) == "404 unknown_glyph"

    expect send_step(ann, "merge left Diagonal V Y").status() == 200
    expect refusal(ann.get("{known}&revision=4")) == "409 font_changed"
    merged = ann.get("{known}&revision=5")
    expect merged.int_at("spacing") == -40 and record_at(merged, "decided_by") == "@Diagonal o -40"
  })
}

test "any GET of a font, even one that's added later, takes a whole number as its only revision" {
  with_kerned_font(() => {
    for (method, route) in every_route() {
      if not route.starts_with("/fonts/") or method != "GET" { continue }
      path = "{route}?left=V&right=o"
      for other in words("1 18446744073709551616") {
        expect is_font_changed(admin().get("{path}&revision={other}"))
      }

      for bad in ["-1", "x", "", "0.5", "0x0", "%2B0", "%200", "0&revision=1"] {
        expect admin().get("{path}&revision={bad}").status() == 400
      }

      for same in words("0 00") {
        reply = admin().get("{path}&revision={same}")
        expect reply.status() == 200 and reply.body == admin().get(path).body
      }

      expect admin().get("{path.replace("/1/", "/2/")}&revision=0").status() == 404
    }

    expect revision_of(admin()) == 0
  })
}

test "a font that was stored before there were revisions starts at 0" {
  with_server(database.Migrations.steps[..13], inserts: [kerned_font], () => {
    expect revision_of(admin()) == 0
    expect Change.merge.send(admin()).status() == 200 and revision_of(admin()) == 1
  })
}

test "each kind of change raises the revision once, and every list then refuses any other" {
  change = each(Change.all)
  with_kerned_font(() => {
    retrying = admin().with_header("idempotency-key", "once")
    for _ in 0..2 {
      expect change.send(retrying).status() / 100 == 2
      expect revision_of(admin()) == 1
    }

    expect pages_at(1, "revision=1") == pages_at(1)
    for list in lists {
      for other in [0, 2] {
        expect is_font_changed(admin().get("/fonts/1/{list}?revision={other}"))
      }
    }
  })
}

test "those are all of the routes that change a font, and all of its lists" {
  with_server(() => {
    routes = scenarios.served_routes().filter(((_, path)) => path.starts_with("/fonts/"))
    changes = routes.filter(((method, path)) => method != "GET" and not path.ends_with("/previews"))
    expect changes.size == Change.all.size - 1  // The two kinds of removal share a route.
    reads = routes.filter(((method, _)) => method == "GET").map(((_, path)) => path)
    expect Set.of(reads) == Set.of((lists + ["spacing"]).map(name => "/fonts/:font_id/{name}"))
  })
}

test "a change that alters nothing raises the revision too" {
  with_kerned_font(() => {
    original = stored_rows()
    replies = [
      add_glyphs(admin(), []),
      admin().put("/fonts/1/glyphs/T/components", `{"components":[]}`),
      change_nothing(),
      kern(admin(), "Y c -40"),
      send_step(admin(), "move left - T"),
    ]
    expect replies.map(reply => reply.status()) == [201, 204, 200, 200, 200]
    expect contents(stored_rows()) == contents(original) and revision_of(admin()) == 5
  })
}

test "until a change of any kind is saved, pages show the font as it was, and don't wait" {
  change = each(Change.all)
  with_kerned_font(() => {
    original = pages_at(0)

    reply = send_while_held(
      :font_rows,
      () => change.send(admin()),
      () => { expect pages_at(0, "revision=0") == original },
    )

    expect reply.status() / 100 == 2 and revision_of(admin()) == 1
  })
}

// `lock` stops the read at one of its tables, and the kerned font moves on to revision 1 meanwhile.
// The reply has to be as it was before that.
fn check_overtaken(lock: sql.Statement, send: concurrent fn() -> Reply) {
  original = send().body
  change: List<sql.Statement> = [
    lock,
    "update glyph set name = name || '.alt'",
    "update kerning_class set name = name || '.alt'",
    "update class_member set class_id = 4 where glyph_id in (9, 10)",
    "update kerning_record set value = value + 1",
    "update font set revision = 1",
  ]
  expect send_while_held(:locks_of(change), send, () => {}).body == original
  expect revision_of(admin()) == 1
}

fn each_table_lock() -> sql.Statement {
  match each(0..4) {
    0 => "lock table glyph"
    1 => "lock table class_member"
    2 => "lock table kerning_record"
    else => "lock table kerning_class"
  }
}

test "a page that a change overtakes shows the font as it was, with the revision that it had" {
  path = "/fonts/1/{each(lists)}{each("", "?revision=0")}"
  with_kerned_font(() => {
    // The page can read the font's own row before the change, and the others only after it.
    check_overtaken("lock table glyph, kerning_class, kerning_record", () => admin().get(path))
  })
}

test "a lookup that a change overtakes is answered from the revision that it names" {
  (lock, path) = (each_table_lock(), "/fonts/1/spacing?left=Y&right=c&revision=0")
  with_kerned_font(() => {
    check_overtaken(lock, () => admin().get(path))
    expect refusal(admin().get(path)) == "409 font_changed"
  })
}

test "a preview that a change overtakes is worked out from the revision that it gives" {
  (lock, query) = (each_table_lock(), each("", "?revision=0"))
  with_kerned_font(() => {
    check_overtaken(lock, () => preview_release(query))
    expect admin().post("/fonts/1/previews", plan_of("remove c.alt")).int_at("revision") == 1
  })
}

test "each kind of change is only made at the revision that it names, and its repeat is answered" {
  change = each(Change.all)
  with_kerned_font(() => {
    execute("update font set revision = 4")
    original = stored_rows()
    for other in words("0 3 5 18446744073709551620") {
      expect refusal(change.send(admin(), "?revision={other}")) == "409 font_changed"
    }

    expect stored_rows() == original
    retrying = admin().with_header("idempotency-key", "once")
    first = change.send(retrying, "?revision=4")
    again = change.send(retrying, "?revision=4")
    expect first.status() / 100 == 2
      and (again.status(), again.body) == (first.status(), first.body)

    // Most would now find a name missing or taken, but the revision comes first.
    expect refusal(change.send(admin(), "?revision=4")) == "409 font_changed"
    expect revision_of(admin()) == 5
  })
}

test "each kind of change refuses any query but one revision" {
  change = each(Change.all)
  with_kerned_font(() => {
    original = stored_rows()
    for query in bad_queries.words() { expect change.send(admin(), "?{query}").status() == 400 }
    expect stored_rows() == original
    expect change.send(admin(), each("?", "?%72evision=00&")).status() / 100 == 2
  })
}

test "a change that names a revision is refused if the font moves on while it waits for the lock" {
  change = each(Change.all)
  with_kerned_font(() => {
    // The first does all of its work, and then waits to raise the revision. The second waits for
    // it.
    second = send_while_held(
      :font_rows,
      () => tasks.map_index(2, task => {
        if task == 0 { return kern(admin(), "T o -80", "?revision=0") }
        wait(500ms)
        change.send(admin(), "?revision=0")
      })[1],
      () => {},
    )

    expect refusal(second) == "409 font_changed" and revision_of(admin()) == 1
  })
}

test "it's also refused if another copy of the server has the lock, and moves the font on" {
  change = each(Change.all)
  with_kerned_font(() => {
    reply = send_while_held(
      :font_lock,
      () => change.send(admin(), "?revision=0"),
      () => execute("update font set revision = 1"),
    )
    expect refusal(reply) == "409 font_changed"
  })
}

test "of ten designers who name the same revision at once, one is accepted" {
  with_server(() => {
    ann = start_alder()
    expect refusal(ann.delete("/fonts/1/records/@V/o?revision=3")) == "409 font_changed"
    expect refusal(send_step(ann, "remove Z", "?revision=3")) == "409 font_changed"

    replies = simulate(only: [], () => tasks.map_index(10, task => {
      add_glyphs(ann, ["g{task}"], "?revision=4")
    }))

    refused = replies.filter(reply => reply.status() != 201)
    expect refused.map(reply => refusal(reply)) == List.filled(9, Text("409 font_changed"))
    expect export(ann).glyphs.size == 5 and revision_of(ann) == 5
  })
}

// Few names, so that they're often used again. They sort differently in ASCII and in English.
const class_names: List<Text> = ["A", "O", "V", "Y", "_n", "b"]

// `glyphs` may have some that the font has lost since.
fn random_step(edit rng: random.Rng, glyphs: [Text], font: Export) -> Text {
  side = pick(edit rng, ["left", "right"])
  existing = class_names.filter(class => not font.members(side, class).is_empty())
  likely = class_names + existing + existing + existing
  (first, second) = (pick(edit rng, likely), pick(edit rng, likely))
  new = pick(edit rng, class_names)
  named = pick_some(edit rng, glyphs, 3)
  some_glyphs = named.join(" ")
  match rng.below(30) {
    0..=6 => "create {side} {new} {some_glyphs}"
    7..=9 => "delete {side} {first}"
    10..=15 => "merge {side} {new} {first} {second}"
    16 | 17 => "split {side} {first} {new} {some_glyphs}"
    18 | 19 => {
      members = font.members(side, first)
      leaving = if members.is_empty() { named } else { pick_some(edit rng, members, 3) }
      "split {side} {first} {new} {leaving.join(" ")}"
    }
    20..=23 => "move {side} {pick(edit rng, [first, second, "-"])} {some_glyphs}"
    24 | 25 => "remove {some_glyphs}"
    26 => {
      accented = font.glyphs.filter(glyph => font.components.has((glyph, named[0])))
      "remove {named[0]} {accented.join(" ")}"
    }
    27 => "remove {side}/{first}"
    28 => "remove {side}/{first} {named[0]}"
    else => "remove {side}/{first} {pick(edit rng, ["left", "right"])}/{second}"
  }
}

// Returns a step that the model has taken, or else refused. It keeps one refusal in `rarity`.
fn take_random_step(
  edit rng: random.Rng,
  glyphs: [Text],
  edit model: Export,
  rarity: Int,
) -> (Text, Text?) {
  loop {
    step = random_step(edit rng, glyphs, model)
    refused = model.take_step(step)
    if refused is none or rng.below(rarity) == 0 { return (step, refused) }
  }
}

// An id is a name's position, so it has nothing to do with the server's.
fn party_for(name: Str, side: Side, glyphs: [Text]) -> Party {
  if name.strip_prefix("@") is some(class) { return :class(class_for(class, side)) }
  :glyph(GlyphId(glyphs.find(Text(name)) else panic("it's one of the font's glyphs")))
}

fn class_for(name: Str, side: Side) -> ClassId {
  ClassId(Int(side) * 10 + (class_names.find(Text(name)) else panic("it's one of class_names")))
}

fn Export.kerning(self, glyphs: [Text]) -> Kerning {
  var font = Kerning { grouping: Grouping { glyphs: Map() }, records: Map() }
  for id, glyph in glyphs {
    if not @glyphs.has(glyph) { continue }
    font.grouping.glyphs[GlyphId(id)] = Membership {
      left: @classes.get(("left", glyph)).map(class => class_for(class, :left)),
      right: @classes.get(("right", glyph)).map(class => class_for(class, :right)),
    }
  }

  for (left, right), value in @records {
    pair = Pair { left: party_for(left, :left, glyphs), right: party_for(right, :right, glyphs) }
    font.records[pair] = Spacing(value)
  }

  font
}

// The model doesn't choose a reorganization's records, so it takes the server's, and checks them.
fn Export.adopt_records(edit self, client: TestClient, before: Export) {
  @revision += 1
  @records = export(client).records
  (from, to) = (before.kerning(before.glyphs), @kerning(before.glyphs))
  expect @keeps_spacing_of(before)
  expect to.records == reorganize.reorganized(from, to.grouping, 1000).records
}

fn Export.value_text(self, pair: (Text, Text)) -> Text {
  @records.get(pair).map(value => "{value}") else "null"
}

fn check_report(reply: Reply, before: Export, after: Export) {
  var classes = List<Text>()
  for side in ["left", "right"] {
    for class in class_names {
      members = after.members(side, class)
      if members != before.members(side, class) {
        classes.push("{side} {class}: {members.join(" ")}")
      }
    }
  }

  pairs = Set.of(before.records.keys() + after.records.keys())
    .keys()
    .sorted()
    .filter(pair => before.records.get(pair) != after.records.get(pair))
  written = pairs.count(pair => after.records.has(pair))
  expect counts_in(reply)
    == "revision {after.revision}: +{written} -{pairs.size - written} = {after.records.size}, and 0 more"
  expect classes_in(reply) == classes
  expect changes_in(reply)
    == pairs.map(pair => "{pair.0} {pair.1} {before.value_text(pair)} {after.value_text(pair)}")
}

// Most steps that would be refused are left out, or few plans would get far.
fn plan_at_random(edit rng: random.Rng, client: TestClient, edit model: Export) {
  var after = copy model, steps = List<Text>(), refused: Text? = none
  for number in 1..=1 + rng.below(8) {
    (step, reason) = take_random_step(edit rng, model.glyphs, edit after, 12)
    if refused is none { refused = reason.map(text => "{text} at {number}") }
    steps.push(step)
  }

  reply = plan(client, steps.join(";"))
  if refused is some(expected) {
    expect step_refusal(reply) == expected
    return
  }

  after.adopt_records(client, model)
  check_report(reply, model, after)
  model = after
}

test "any plan does what its preview and its reply say, keeps spacing, and knows classes by name" {
  set_time_limit(5m)
  var rng = random.new(u64(each(0..10)))
  with_kerned_font(() => {
    var model = export(admin())
    for _ in 0..20 {
      while model.glyphs.size < 9 { build_at_random(edit rng, admin(), edit model) }
      kern_at_random(edit rng, admin(), edit model)
      plan_at_random(edit rng, admin(), edit model)
      expect export(admin()) == model
    }
  })
}

test "a reviewer can preview a plan, and only a designer can make it" {
  with_server(() => {
    (ann, rex) = (start_alder(), add_account("rex", :reviewer))
    (body, original) = (plan_of("merge left Diagonal V Y"), pages_at(4))
    expect rex.post("/fonts/1/previews", body).body == `{"revision":4,` + diagonal_report
    expect rex.post("/fonts/1/plans", body).status() == 403
    expect anonymous().post("/fonts/1/previews", body).status() == 401
    expect rex.post("/fonts/2/previews", body).status() == 404
    for query in bad_queries.words() { expect send_plan(ann, body, "?{query}").status() == 400 }
    expect refusal(send_step(ann, "merge left Diagonal V Y", "?revision=3")) == "409 font_changed"
    expect refusal(send_plan(ann, plan_of("remove Z"), "?revision=3")) == "409 font_changed"
    expect pages_at(4) == original

    // A preview doesn't use up a key, and isn't answered from one.
    retrying = ann.with_header("idempotency-key", "once")
    expect send_plan(retrying, body, "?revision=4").body == `{"revision":5,` + diagonal_report
    expect refusal(retrying.post("/fonts/1/previews?revision=4", body)) == "409 font_changed"
  })
}

test "a preview doesn't wait for a change that's being saved, nor for those behind it" {
  with_kerned_font(() => {
    original = preview_release().body

    // The first plan has written its classes, and the others wait for their turns.
    reply = send_while_held(
      :font_rows,
      () => tasks.map_index(6, _ => Change.plan.send(admin())).min_by(each => each.status())
        else panic("there are six"),
      () => {
        expect admin().with_timeout(500ms).post("/fonts/1/previews", release_plan).body == original
      },
    )

    expect reply.body == original.replace(`"revision":0`, `"revision":1`)
  })
}

test "a change doesn't wait its turn behind previews" {
  with_kerned_font(() => {
    // The previews stop as they load the records, which adding a glyph doesn't need.
    reply = send_while_held(
      :locks_of(["lock table kerning_record"]),
      () => tasks.map_index(6, _ => preview_release())[0],
      () => {
        expect Change.add_glyphs.send(admin().with_timeout(500ms)).end is :status(201)
      },
    )

    expect reply.int_at("revision") == 0 and revision_of(admin()) == 1
  })
}

// Adds `count` fonts after the first, and has `lock` hold them for `time`. Each is sent three
// changes, and `meanwhile` is run once those are all waiting. They have to be made in the end.
fn with_busy_fonts(count: Int, lock: sql.Statement, time: Duration, meanwhile: concurrent fn()) {
  execute("insert into font (name) select 'Busy ' || generate_series(1, {count})")
  replies = send_while_held(
    :locks_of([lock]),
    () => tasks.map_index(count * 3, at => change_nothing(2 + at / 3, 5m)),
    () => {
      meanwhile()
      wait(time)
    },
  )

  expect replies.all(reply => reply.status() == 200)
  for font in 2..count + 2 { expect revision_of(admin(), font) == 3 }
}

test "five busy fonts hold up nothing in another, and thirty hold up no read" {
  count = each(5, 30)
  with_server(() => {
    _ = start_alder()
    with_busy_fonts(count, "select from font where id > 1 for update", 20s, () => {
      impatient = admin().with_timeout(1s)
      expect look_up(impatient, "V", "o").end is :status(200)
      expect impatient.get("/fonts/1/records").end is :status(200)
      expect impatient.post("/fonts/1/previews", plan_of("remove W")).end is :status(200)
      if count == 5 { expect change_nothing().end is :status(200) }
    })
  })
}

test "no read, even one that's added later, waits for changes, which wait as long as they have to" {
  set_time_limit(5m)
  (connections, count) = each((16, 8), (16, 100), (8, 8), (4, 8))
  with_server(settings: ["SQL_POOL={connections}"], inserts: [kerned_font], () => {
    with_busy_fonts(count, "update font set name = name where id > 1", 2m, () => {
      impatient = admin().with_timeout(1s)
      for font in words("1 2") {
        for (method, path) in every_route(font) {
          if method != "GET" { continue }
          status = if path.ends_with("/spacing") { 400 } else { 200 }  // It has no pair.
          expect impatient.get(path).end == :status(status)
        }
      }

      expect look_up(impatient, "Y", "o").end is :status(200)
      expect impatient.post("/fonts/1/previews", release_plan).end is :status(200)
      expect impatient.post("/accounts/1/token", "").end is :status(201)
    })
  })
}

const upload_size = 100_000

// Sends the headers of a request as ann, on each of some new connections, and returns their names.
fn begin_uploads(count: Int, route: Str, framing: Str = "content-length: 100000") -> List<Text> {
  token = replace_token(2).text_at("token")
  connections = List.filled_by(count, at => "upload {at}")
  headers =
    "{route} HTTP/1.1\r\nhost: 127.0.0.1\r\nauthorization: Bearer {token}\r\n{framing}\r\n\r\n"
  _ = tasks.map(connections, connection => scenarios.write_bytes(connection, headers, 500ms))
  connections
}

// Sends more every 20 s, and returns how long it took the server to end each upload, up to 5 m.
fn trickle(connections: [Text], more: Str = " ") -> List<Duration> {
  began = Clock.monotonic()
  tasks.map(connections, connection => {
    while Clock.monotonic() - began < 5m {
      reply = scenarios.write_bytes(connection, more, 20s)
      if reply.bytes().starts_with("HTTP/1.1 4") or reply.is_closed() { break }
    }

    Clock.monotonic() - began
  })
}

test "uploads that trickle in hold up no change, and are ended after three minutes" {
  (count, is_replaced) = (each(3, 10), each(true, false))
  with_server(() => {
    _ = start_alder()
    uploads = begin_uploads(count, "POST /fonts/1/records")
    if is_replaced { expect replace_token(2).status() == 201 }
    expect change_nothing().end is :status(200)
    expect trickle(uploads).all(took => took < 182s and (is_replaced or took > 178s))
    expect revision_of(admin()) == 5
  })
}

test "slow uploads are saved once they're finished, unless their token has been replaced" {
  is_replaced = each(true, false)
  with_server(() => {
    _ = start_alder()
    uploads = begin_uploads(3, "POST /fonts/1/records")
    expect change_nothing().end is :status(200)
    if is_replaced { expect replace_token(2).status() == 201 }
    wait(each(5s, 55s))

    body = `{"records":[{"left":"V","right":"o","value":-5}]}`.pad_end(upload_size)
    replies = tasks.map(uploads, upload => scenarios.write_bytes(upload, body, 5s))
    (status, revision, spacing) = if is_replaced { (401, 5, -40) } else { (200, 8, -5) }
    expect replies.all(reply => reply.bytes().starts_with("HTTP/1.1 {status}"))
    expect revision_of(admin()) == revision
      and look_up(admin(), "V", "o").int_at("spacing") == spacing
  })
}

test "a body that takes nearly three minutes leaves its change time to wait for the font" {
  with_kerned_font(() => {
    slow = admin().with_slow_body(170s).with_timeout(5m)
    body = `{"records":[]}`.pad_end(upload_size)
    reply = send_while_held(:font_rows, () => slow.post("/fonts/1/records", body), () => wait(4m))
    expect reply.status() == 200
  })
}

// The server reads a small body, a large one and one of no stated size at different points.
test "no route, even one that's added later, waits for a body for long or in anyone else's way" {
  set_time_limit(5m)
  (framing, more) = each(
    ("content-length: 1000", " "),
    ("content-length: 100000", " "),
    ("transfer-encoding: chunked", "1\r\n \r\n"),
    ("content-length: 10000000", " ".repeat(100_000)),
  )
  with_kerned_font(() => {
    _ = add_account("ann", :admin)
    for (method, path) in every_route() {
      if path == "/healthz" { continue }
      uploads = begin_uploads(20, "{method} {path}", framing)
      impatient = admin().with_timeout(1s)
      large = `{"records":[]}`.pad_end(upload_size)
      expect impatient.post("/fonts/1/records", large).end is :status(200)
      expect change_nothing().end is :status(200)
      expect impatient.post("/accounts", `{"name":"rex","role":"reviewer"}`).end is :status(201)

      original = stored_rows()
      expect trickle(uploads, more).all(took => took < 182s) and stored_rows() == original
      for upload in uploads { scenarios.close(upload) }
    }
  })
}

test "a reviewer is refused every change, and a stranger everything" {
  with_kerned_font(() => {
    (ann, rex) = (designer(), add_account("rex", :reviewer))
    original = export(ann)
    for (client, status) in [(rex, 403), (anonymous(), 401)] {
      for change in Change.all { expect change.send(client).status() == status }
    }

    expect export(rex) == original
    for path in words("glyphs classes records spacing?left=T&right=o") {
      expect anonymous().get("/fonts/1/{path}").status() == 401
    }
  })
}

test "fonts that use the same names are kept apart" {
  with_kerned_font(() => {
    ann = designer()
    original = export(ann)
    for (path, body) in [
      ("", `{"name":"Birch"}`),
      ("/2/glyphs", `{"glyphs":[{"name":"A"},{"name":"V"},{"name":"Y"}]}`),
      ("/2/classes", `{"side":"left","name":"V","glyphs":["V"]}`),
      ("/2/classes", `{"side":"left","name":"Y","glyphs":["Y"]}`),
      ("/2/records", `{"records":[{"left":"@V","right":"A","value":-5}]}`),
      ("/2/merges", `{"side":"left","classes":["V","Y"],"into":"V"}`),
      ("/2/removals", `{"glyphs":["A","Y"]}`),
    ] {
      expect ann.post("/fonts{path}", body).status() / 100 == 2
    }

    expect export(ann) == original
    expect ann.get("/fonts/2/records").int_at("items.size") == 0
    expect refusal(ann.get("/fonts/2/spacing?left=V&right=o")) == "404 unknown_glyph"
  })
}

// Font 2 becomes a copy of font 1, even in its ids, so a statement that forgets the font finds
// both.
fn add_twin_font() {
  execute("insert into font (name, revision) select 'Twin', revision from font")
  execute("insert into glyph select 2, id, name from glyph")
  execute("insert into component select 2, glyph_id, base_id from component")
  execute("insert into kerning_class select 2, id, side, name from kerning_class")
  execute("insert into class_member select 2, glyph_id, side, class_id from class_member")
  execute("""
    insert into kerning_record (font_id, left_is_class, left_id, right_is_class, right_id, value)
    select 2, left_is_class, left_id, right_is_class, right_id, value from kerning_record
    """)
}

test "no kind of change touches another font, or shows in it" {
  change = each(Change.all)
  with_kerned_font(() => {
    ann = designer()
    add_twin_font()
    paths = words("glyphs classes records spacing?left=Y&right=c spacing?left=W&right=e")
    shown = paths.map(path => ann.get("/fonts/1/{path}").body)
    (original, twin) = (stored_rows("1"), stored_rows("2"))

    expect change.send(ann).status() / 100 == 2
    expect contents(stored_rows("1")) != contents(original) and stored_rows("2") == twin
    expect paths.map(path => ann.get("/fonts/2/{path}").body) == shown
  })
}

// A designer and a reviewer, with a font that every route can work on.
fn set_up_foundry(name: Str) -> Customer {
  (designer, reviewer) =
    (add_account("{name}-designer", :designer), add_account("{name}-reviewer", :reviewer))
  font = "/fonts/{designer.post("/fonts", json.object().text("name", name).finish()).int_at("id")}"
  for (path, body) in [
    (
      "glyphs",
      `{"glyphs":[{"name":"A"},{"name":"T"},{"name":"V"},{"name":"W"},{"name":"Y"},{"name":"o"},{"name":"Aacute","components":["A"]}]}`,
    ),
    ("classes", `{"side":"left","name":"V","glyphs":["V","W"]}`),
    ("classes", `{"side":"left","name":"Y","glyphs":["Y"]}`),
    (
      "records",
      `{"records":[{"left":"@V","right":"o","value":-40},{"left":"T","right":"o","value":-80}]}`,
    ),
    ("splits", `{"side":"left","class":"V","glyphs":["W"],"into":"W"}`),
    ("merges", `{"side":"left","classes":["V","W"],"into":"V"}`),
    ("moves", `{"side":"left","glyphs":["W"],"to":"Y"}`),
    ("classes", `{"side":"right","name":"V","glyphs":["V","W","Y"]}`),
    ("splits", `{"side":"right","class":"V","glyphs":["Y"],"into":"Y"}`),
    ("moves", `{"side":"right","glyphs":["T"],"to":"Y"}`),
    ("merges", `{"side":"right","classes":["V","Y"],"into":"V"}`),
  ] {
    expect designer.post("{font}/{path}", body).status() / 100 == 2
  }

  // The search seldom finds these by itself, since it makes up a revision to send with them.
  for (method, path, body) in [
    ("PUT", "glyphs/Aacute/components", `{"components":["A","T"]}`),
    ("POST", "glyphs", `{"glyphs":[{"name":"B"},{"name":"C"}]}`),
    ("POST", "classes", `{"side":"left","name":"B","glyphs":["B","C"]}`),
    ("POST", "records", `{"records":[{"left":"@B","right":"o","value":-5}]}`),
    ("POST", "previews", `{"steps":[{"create":{"side":"right","name":"O","glyphs":["o"]}}]}`),
    ("POST", "plans", `{"steps":[{"move":{"side":"left","glyphs":["C"],"to":"B"}}]}`),
    ("DELETE", "records/@B/o", ""),
    ("DELETE", "classes/left/B", ""),
    ("POST", "removals", `{"glyphs":["B","C"]}`),
  ] {
    expect designer.call(method, "{font}/{path}", body).status() / 100 == 2
  }

  expect designer.get("{font}/spacing?left=V&right=o").int_at("spacing") == -40
  Customer {
    people: [designer, reviewer],
    staff: [admin()],
    staff_only: ["/accounts/*"],
    refused: [(reviewer, "POST PUT PATCH DELETE /* except /fonts/:font_id/previews")],
    never_changes: [([reviewer], every_row)],
  }
}

test "no route, even one that's added later, lets a reviewer or a stranger change a font" {
  set_time_limit(5m)
  access_test.run(
    scene => with_server(scene),
    set_up_foundry,
    [:shared("/*")],
    read_rows: test_db.rows,
  )
}

test "the database itself refuses a second class on one side, and the loss of a component" {
  with_kerned_font(() => {
    with db.Pool = db.new_pool(), Db = test_db.of_scene() {
      expect db.execute("""
        insert into class_member (font_id, glyph_id, side, class_id)
        select 1, glyph.id, 'left', class.id from glyph, kerning_class class
        where glyph.name = 'W' and class.name = 'Y'
        """) fails error.Error { cause: :duplicate("one_class_on_each_side"), .. }

      expect db.execute("delete from glyph where name = 'acute'") fails error.Error {
        cause: :foreign_key("base_is_kept"),
        ..,
      }
    }
  })
}

// Font 1 has the glyphs 1 and 2, the left class 1 and the right class 2. Font 2 has the glyph 3,
// the left class 3 and the right class 4.
const two_fonts: Sql = """
  insert into font (name) values ('Alder'), ('Birch');
  insert into glyph (font_id, name) values (1, 'T'), (1, 'o'), (2, 'T');
  insert into kerning_class (font_id, side, name)
    values (1, 'left', 'T'), (1, 'right', 'O'), (2, 'left', 'T'), (2, 'right', 'T');
  insert into class_member (font_id, glyph_id, side, class_id)
    values (1, 1, 'left', 1), (1, 2, 'right', 2), (2, 3, 'left', 3), (2, 3, 'right', 4);
  insert into kerning_record (font_id, left_is_class, left_id, right_is_class, right_id, value)
    values (1, true, 1, true, 2, -80), (1, false, 2, false, 1, -10)
  """

// The constraint that refuses the statement.
fn broken_constraint(statement: sql.Statement) -> Text {
  execute(statement) catch e {
    (:foreign_key(name) | :constraint(name)) = e.cause else return "{e}"
    return Text(name)
  }

  "none"
}

test "the database itself refuses a class on the wrong side, and another font's glyph or class" {
  // These rows are older than the constraints on sides, which the server adds as it starts.
  with_server(database.Migrations.steps[..8], inserts: [two_fonts], () => {
    expect records_of(admin()) == "@T @O -80, o T -10"
    refusals: List<(sql.Statement, Text)> = [
      ("update kerning_record set left_id = 2 where left_is_class", "left_class_is_left"),
      ("update kerning_record set right_id = 1 where right_is_class", "right_class_is_right"),
      ("update kerning_record set left_id = 2, left_side = 'right'", "sides_are_fixed"),
      ("update kerning_record set right_id = 1, right_side = 'left'", "sides_are_fixed"),
      ("update kerning_record set left_id = 3 where left_is_class", "left_class_is_left"),
      ("update kerning_record set right_id = 4 where right_is_class", "right_class_is_right"),
      (
        "update kerning_record set left_id = 3 where not left_is_class",
        "kerning_record_font_id_left_glyph_fkey",
      ),
      (
        "update kerning_record set right_id = 3 where not right_is_class",
        "kerning_record_font_id_right_glyph_fkey",
      ),
      (
        "update class_member set class_id = 2 where class_id = 1",
        "class_member_font_id_class_id_side_fkey",
      ),
      (
        "update class_member set class_id = 3 where class_id = 1",
        "class_member_font_id_class_id_side_fkey",
      ),
      (
        "update class_member set glyph_id = 3 where class_id = 1",
        "class_member_font_id_glyph_id_fkey",
      ),
      ("insert into component values (1, 1, 3)", "base_is_kept"),
      ("insert into component values (1, 3, 1)", "component_font_id_glyph_id_fkey"),
    ]
    for (statement, constraint) in refusals { expect broken_constraint(statement) == constraint }
  })
}

test "the database itself refuses a name, a component or a pair that a font already has" {
  with_kerned_font(() => {
    repeats: List<sql.Statement> = [
      "update glyph set name = 'V' where name = 'W'",
      "update kerning_class set name = 'V' where name = 'Y'",
      "insert into component values (1, 2, 1)",
      "update kerning_record set left_id = 1 where left_is_class",
    ]
    for statement in repeats {
      expect execute(statement) fails error.Error { cause: :duplicate(_), .. }
    }
  })
}

// A key is a font and an id, and is looked up in both of its tables. With the wrong statistics,
// Postgres may choose any index that has one of its columns, unless that has a condition on
// another. This has each key with no index that goes straight to its id, or with a choice that
// doesn't.
const slow_keys: Sql = """
  with lookup as (
    select conname, conrelid as owner, conkey as key from pg_constraint where contype = 'f'
    union all select conname, confrelid, confkey from pg_constraint where contype = 'f')
  select conname || ' in ' || owner::regclass
  from lookup left join pg_index on indrelid = owner and indkey::int2[] && key and (
    indpred is null or exists (
      select from pg_attribute where attrelid = owner and attnum = any(key)
        and strpos(pg_get_expr(indpred, owner), '(' || attname || ' ') > 0))
  where cardinality(key) > 1
  group by conname, owner
  having bool_and(indkey[0] = key[2] or (indkey[0] = key[1] and indkey[1] = key[2])) is not true
  order by 1
  """

test "no foreign key, even one that's added later, can be checked by reading a whole font" {
  with_server(() => { expect test_db.rows(slow_keys) == [] })
}
