// A font's revision, and requests that name one.
import sql
import tasks
import server/db { Schema }
import server/scenarios { Reply, kill, start, wait }
import ../database
import ../main { with_server }
import ./helpers/changes { Change, bad_queries, preview_release }
import ./helpers/client {
  add_account, add_glyphs, admin, change_nothing, every_route, is_font_changed, kern, lists,
  names_in, pages_at, record_at, refusal, revision_of, words,
}
import ./helpers/fixtures { kerned_font, start_alder, with_kerned_font }
import ./helpers/model { export }
import ./helpers/rows { contents, execute, send_while_held, stored_rows }
import ./helpers/steps { plan_of, send_step }

with main

// ## Helpers

// `lock` stops the read at one of its tables, and the kerned font moves on to revision 1 meanwhile.
// The reply has to be as it was before that.
fn check_overtaken(lock: sql.Statement, send: concurrent fn() -> Reply) {
  original = send().body
  change: List<sql.Statement> = [
    lock,
    "update glyph set name = name || '.alt'",
    "update kerning_class set name = name || '.alt'",
    "update class_member set class_id = 4 where glyph_id in (9, 10)",
    "update kerning_record set value = value + 1",
    "update font set revision = 1",
  ]
  expect send_while_held(:locks_of(change), send, () => {}).body == original
  expect revision_of(admin()) == 1
}

fn each_table_lock() -> sql.Statement {
  match each(0..4) {
    0 => "lock table glyph"
    1 => "lock table class_member"
    2 => "lock table kerning_record"
    else => "lock table kerning_class"
  }
}

// ## Counting changes

test "Alder's revision follows its changes, and not refusals, repeats, restarts or other fonts" {
  with_server(() => {
    (ann, rex) = (start_alder(), add_account("rex", :reviewer))
    expect revision_of(rex) == 4

    // A copy can't have the classes from before a merge and the records from after it.
    expect send_step(ann, "merge left Diagonal V Y").status() == 200
    for other in [4, 6] {
      expect refusal(rex.get("/fonts/1/records?revision={other}")) == "409 font_changed"
    }

    expect rex.get("/fonts/1/records?revision=5").body
      == `{"items":[{"left":"Y","right":"o","value":-90},{"left":"@Diagonal","right":"o","value":-40}],"revision":5}`

    first = rex.get("/fonts/1/glyphs?limit=2")
    expect names_in(first) == "V W" and first.int_at("revision") == 5
    expect ann.put("/fonts/1/glyphs/W/components", `{"components":["V"]}`).status() == 204
    second = "/fonts/1/glyphs?limit=2&after={first.text_at("next")}"
    expect refusal(rex.get("{second}&revision=5")) == "409 font_changed"
    expect names_in(rex.get(second)) == "Y o" and rex.get(second).int_at("revision") == 6

    expect refusal(send_step(ann, "remove V")) == "409 glyph_in_use"
    expect rex.delete("/fonts/1/records/Y/o").status() == 403
    expect ann.post("/fonts", `{"name":"Birch"}`).int_at("id") == 2
    expect ann.post("/fonts/2/glyphs", `{"glyphs":[{"name":"A"}]}`).status() == 201
    expect revision_of(rex) == 6 and revision_of(rex, 2) == 1

    for _ in 0..2 {
      expect send_step(ann.with_header("idempotency-key", "once"), "move left Diagonal Y").status()
        == 200
      expect revision_of(rex) == 7
    }

    kill()
    start([])
    expect revision_of(rex) == 7

    simulate(only: [], () => tasks.map_index(11, task => {
      if task < 10 {
        expect add_glyphs(ann, ["g{task}"]).status() == 201
      } else {
        for _ in 0..10 {
          page = rex.get("/fonts/1/glyphs")
          expect page.int_at("items.size") == page.int_at("revision") - 3
        }
      }
    }))

    expect revision_of(rex) == 17
  })
}

test "each kind of change raises the revision once, and every list then refuses any other" {
  change = each(Change.all)
  with_kerned_font(() => {
    retrying = admin().with_header("idempotency-key", "once")
    for _ in 0..2 {
      expect change.send(retrying).status() / 100 == 2
      expect revision_of(admin()) == 1
    }

    expect pages_at(1, "revision=1") == pages_at(1)
    for list in lists {
      for other in [0, 2] {
        expect is_font_changed(admin().get("/fonts/1/{list}?revision={other}"))
      }
    }
  })
}

test "those are all of the routes that change a font, and all of its lists" {
  with_server(() => {
    routes = scenarios.served_routes().filter(((_, path)) => path.starts_with("/fonts/"))
    changes = routes.filter(((method, path)) => method != "GET" and not path.ends_with("/previews"))
    expect changes.size == Change.all.size - 1  // The two kinds of removal share a route.
    reads = routes.filter(((method, _)) => method == "GET").map(((_, path)) => path)
    expect Set.of(reads) == Set.of((lists + ["spacing"]).map(name => "/fonts/:font_id/{name}"))
  })
}

test "a change that alters nothing raises the revision too" {
  with_kerned_font(() => {
    original = stored_rows()
    replies = [
      add_glyphs(admin(), []),
      admin().put("/fonts/1/glyphs/T/components", `{"components":[]}`),
      change_nothing(),
      kern(admin(), "Y c -40"),
      send_step(admin(), "move left - T"),
    ]
    expect replies.map(reply => reply.status()) == [201, 204, 200, 200, 200]
    expect contents(stored_rows()) == contents(original) and revision_of(admin()) == 5
  })
}

test "a font that was stored before there were revisions starts at 0" {
  with_server(database.Migrations.steps[..13], inserts: [kerned_font], () => {
    expect revision_of(admin()) == 0
    expect Change.merge.send(admin()).status() == 200 and revision_of(admin()) == 1
  })
}

// ## Reading at a revision

test "any GET of a font, even one that's added later, takes a whole number as its only revision" {
  with_kerned_font(() => {
    for (method, route) in every_route() {
      if not route.starts_with("/fonts/") or method != "GET" { continue }
      path = "{route}?left=V&right=o"
      for other in words("1 18446744073709551616") {
        expect is_font_changed(admin().get("{path}&revision={other}"))
      }

      for bad in ["-1", "x", "", "0.5", "0x0", "%2B0", "%200", "0&revision=1"] {
        expect admin().get("{path}&revision={bad}").status() == 400
      }

      for same in words("0 00") {
        reply = admin().get("{path}&revision={same}")
        expect reply.status() == 200 and reply.body == admin().get(path).body
      }

      expect admin().get("{path.replace("/1/", "/2/")}&revision=0").status() == 404
    }

    expect revision_of(admin()) == 0
  })
}

test "a lookup is only answered at the revision that it names, which comes before its glyphs" {
  with_server(() => {
    ann = start_alder()
    (known, unknown) = ("/fonts/1/spacing?left=V&right=o", "/fonts/1/spacing?left=zz&right=o")
    for other in [0, 5] { expect ann.get("{known}&revision={other}").status() == 409 }
    expect refusal(ann.get("{known}&revision=0")) == "409 font_changed"
    reply = ann.get("{known}&revision=4")
    expect reply.status() == 200 and reply.body == ann.get(known).body
    for bad in ["x", "-1", ""] { expect ann.get("{known}&revision={bad}").status() == 400 }
    expect refusal(ann.get("{unknown}&revision=0")) == "409 font_changed"
    expect refusal(ann.get("{unknown}&revision=4")) == "404 unknown_glyph"

    expect send_step(ann, "merge left Diagonal V Y").status() == 200
    expect refusal(ann.get("{known}&revision=4")) == "409 font_changed"
    merged = ann.get("{known}&revision=5")
    expect merged.int_at("spacing") == -40 and record_at(merged, "decided_by") == "@Diagonal o -40"
  })
}

test "until a change of any kind is saved, pages show the font as it was, and don't wait" {
  change = each(Change.all)
  with_kerned_font(() => {
    original = pages_at(0)

    reply = send_while_held(
      :font_rows,
      () => change.send(admin()),
      () => { expect pages_at(0, "revision=0") == original },
    )

    expect reply.status() / 100 == 2 and revision_of(admin()) == 1
  })
}

test "a page that a change overtakes shows the font as it was, with the revision that it had" {
  path = "/fonts/1/{each(lists)}{each("", "?revision=0")}"
  with_kerned_font(() => {
    // The page can read the font's own row before the change, and the others only after it.
    check_overtaken("lock table glyph, kerning_class, kerning_record", () => admin().get(path))
  })
}

test "a lookup that a change overtakes is answered from the revision that it names" {
  (lock, path) = (each_table_lock(), "/fonts/1/spacing?left=Y&right=c&revision=0")
  with_kerned_font(() => {
    check_overtaken(lock, () => admin().get(path))
    expect refusal(admin().get(path)) == "409 font_changed"
  })
}

test "a preview that a change overtakes is worked out from the revision that it gives" {
  (lock, query) = (each_table_lock(), each("", "?revision=0"))
  with_kerned_font(() => {
    check_overtaken(lock, () => preview_release(query))
    expect admin().post("/fonts/1/previews", plan_of("remove c.alt")).int_at("revision") == 1
  })
}

// ## Changing at a revision

test "each kind of change is only made at the revision that it names, and its repeat is answered" {
  change = each(Change.all)
  with_kerned_font(() => {
    execute("update font set revision = 4")
    original = stored_rows()
    for other in words("0 3 5 18446744073709551620") {
      expect refusal(change.send(admin(), "?revision={other}")) == "409 font_changed"
    }

    expect stored_rows() == original
    retrying = admin().with_header("idempotency-key", "once")
    first = change.send(retrying, "?revision=4")
    again = change.send(retrying, "?revision=4")
    expect first.status() / 100 == 2
      and (again.status(), again.body) == (first.status(), first.body)

    // Most would now find a name missing or taken, but the revision comes first.
    expect refusal(change.send(admin(), "?revision=4")) == "409 font_changed"
    expect revision_of(admin()) == 5
  })
}

test "each kind of change refuses any query but one revision" {
  change = each(Change.all)
  with_kerned_font(() => {
    original = stored_rows()
    for query in bad_queries.words() { expect change.send(admin(), "?{query}").status() == 400 }
    expect stored_rows() == original
    expect change.send(admin(), each("?", "?%72evision=00&")).status() / 100 == 2
  })
}

test "a change that names a revision is refused if the font moves on while it waits for the lock" {
  change = each(Change.all)
  with_kerned_font(() => {
    // The first does all of its work, and then waits to raise the revision. The second waits for
    // it.
    second = send_while_held(
      :font_rows,
      () => tasks.map_index(2, task => {
        if task == 0 { return kern(admin(), "T o -80", "?revision=0") }
        wait(500ms)
        change.send(admin(), "?revision=0")
      })[1],
      () => {},
    )

    expect refusal(second) == "409 font_changed" and revision_of(admin()) == 1
  })
}

test "it's also refused if another copy of the server has the lock, and moves the font on" {
  change = each(Change.all)
  with_kerned_font(() => {
    reply = send_while_held(
      :font_lock,
      () => change.send(admin(), "?revision=0"),
      () => execute("update font set revision = 1"),
    )
    expect refusal(reply) == "409 font_changed"
  })
}

test "of ten designers who name the same revision at once, one is accepted" {
  with_server(() => {
    ann = start_alder()
    expect refusal(ann.delete("/fonts/1/records/@V/o?revision=3")) == "409 font_changed"
    expect refusal(send_step(ann, "remove Z", "?revision=3")) == "409 font_changed"

    replies = simulate(only: [], () => tasks.map_index(10, task => {
      add_glyphs(ann, ["g{task}"], "?revision=4")
    }))

    refused = replies.filter(reply => reply.status() != 201)
    expect refused.map(reply => refusal(reply)) == List.filled(9, Text("409 font_changed"))
    expect export(ann).glyphs.size == 5 and revision_of(ann) == 5
  })
}
