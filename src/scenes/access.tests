// What each role may do, and keeping fonts apart.
import json
import server/access_test { Customer }
import server/scenarios { anonymous }
import server/test_db
import ../main { with_server }
import ./helpers/changes { Change, bad_queries }
import ./helpers/client { add_account, admin, designer, pages_at, refusal, words }
import ./helpers/fixtures { diagonal_report, start_alder, with_kerned_font }
import ./helpers/model { export }
import ./helpers/rows { contents, every_row, execute, stored_rows }
import ./helpers/steps { plan_of, send_plan, send_step }

with main

// ## Helpers

// Font 2 becomes a copy of font 1, even in its ids, so a statement that forgets the font finds
// both.
fn add_twin_font() {
  execute("insert into font (name, revision) select 'Twin', revision from font")
  execute("insert into glyph select 2, id, name from glyph")
  execute("insert into component select 2, glyph_id, base_id from component")
  execute("insert into kerning_class select 2, id, side, name from kerning_class")
  execute("insert into class_member select 2, glyph_id, side, class_id from class_member")
  execute("""
    insert into kerning_record (font_id, left_is_class, left_id, right_is_class, right_id, value)
    select 2, left_is_class, left_id, right_is_class, right_id, value from kerning_record
    """)
}

// A designer and a reviewer, with a font that every route can work on.
fn set_up_foundry(name: Str) -> Customer {
  (designer, reviewer) =
    (add_account("{name}-designer", :designer), add_account("{name}-reviewer", :reviewer))
  font = "/fonts/{designer.post("/fonts", json.object().text("name", name).finish()).int_at("id")}"
  for (path, body) in [
    (
      "glyphs",
      `{"glyphs":[{"name":"A"},{"name":"T"},{"name":"V"},{"name":"W"},{"name":"Y"},{"name":"o"},{"name":"Aacute","components":["A"]}]}`,
    ),
    ("classes", `{"side":"left","name":"V","glyphs":["V","W"]}`),
    ("classes", `{"side":"left","name":"Y","glyphs":["Y"]}`),
    (
      "records",
      `{"records":[{"left":"@V","right":"o","value":-40},{"left":"T","right":"o","value":-80}]}`,
    ),
    ("splits", `{"side":"left","class":"V","glyphs":["W"],"into":"W"}`),
    ("merges", `{"side":"left","classes":["V","W"],"into":"V"}`),
    ("moves", `{"side":"left","glyphs":["W"],"to":"Y"}`),
    ("classes", `{"side":"right","name":"V","glyphs":["V","W","Y"]}`),
    ("splits", `{"side":"right","class":"V","glyphs":["Y"],"into":"Y"}`),
    ("moves", `{"side":"right","glyphs":["T"],"to":"Y"}`),
    ("merges", `{"side":"right","classes":["V","Y"],"into":"V"}`),
  ] {
    expect designer.post("{font}/{path}", body).status() / 100 == 2
  }

  // The search seldom finds these by itself, since it makes up a revision to send with them.
  for (method, path, body) in [
    ("PUT", "glyphs/Aacute/components", `{"components":["A","T"]}`),
    ("POST", "glyphs", `{"glyphs":[{"name":"B"},{"name":"C"}]}`),
    ("POST", "classes", `{"side":"left","name":"B","glyphs":["B","C"]}`),
    ("POST", "records", `{"records":[{"left":"@B","right":"o","value":-5}]}`),
    ("POST", "previews", `{"steps":[{"create":{"side":"right","name":"O","glyphs":["o"]}}]}`),
    ("POST", "plans", `{"steps":[{"move":{"side":"left","glyphs":["C"],"to":"B"}}]}`),
    ("DELETE", "records/@B/o", ""),
    ("DELETE", "classes/left/B", ""),
    ("POST", "removals", `{"glyphs":["B","C"]}`),
  ] {
    expect designer.call(method, "{font}/{path}", body).status() / 100 == 2
  }

  expect designer.get("{font}/spacing?left=V&right=o").int_at("spacing") == -40
  Customer {
    people: [designer, reviewer],
    staff: [admin()],
    staff_only: ["/accounts/*"],
    refused: [(reviewer, "POST PUT PATCH DELETE /* except /fonts/:font_id/previews")],
    never_changes: [([reviewer], every_row)],
  }
}

// ## Roles

test "a designer adds a font, and a reviewer can only see it" {
  with_server(() => {
    (ann, rex) = (designer(), add_account("rex", :reviewer))
    expect ann.post("/fonts", `{"name":"Alder"}`).status() == 201
    expect ann.post("/fonts", `{"name":"Alder"}`).text_at("code") == "name_taken"
    expect rex.post("/fonts", `{"name":"Birch"}`).status() == 403
    expect rex.get("/fonts").json_at("items") == `[{"id":1,"name":"Alder"}]`
  })
}

test "a reviewer is refused every change, and a stranger everything" {
  with_kerned_font(() => {
    (ann, rex) = (designer(), add_account("rex", :reviewer))
    original = export(ann)
    for (client, status) in [(rex, 403), (anonymous(), 401)] {
      for change in Change.all { expect change.send(client).status() == status }
    }

    expect export(rex) == original
    for path in words("glyphs classes records spacing?left=T&right=o") {
      expect anonymous().get("/fonts/1/{path}").status() == 401
    }
  })
}

test "a reviewer can preview a plan, and only a designer can make it" {
  with_server(() => {
    (ann, rex) = (start_alder(), add_account("rex", :reviewer))
    (body, original) = (plan_of("merge left Diagonal V Y"), pages_at(4))
    expect rex.post("/fonts/1/previews", body).body == `{"revision":4,` + diagonal_report
    expect rex.post("/fonts/1/plans", body).status() == 403
    expect anonymous().post("/fonts/1/previews", body).status() == 401
    expect rex.post("/fonts/2/previews", body).status() == 404
    for query in bad_queries.words() { expect send_plan(ann, body, "?{query}").status() == 400 }
    expect refusal(send_step(ann, "merge left Diagonal V Y", "?revision=3")) == "409 font_changed"
    expect refusal(send_plan(ann, plan_of("remove Z"), "?revision=3")) == "409 font_changed"
    expect pages_at(4) == original

    // A preview doesn't use up a key, and isn't answered from one.
    retrying = ann.with_header("idempotency-key", "once")
    expect send_plan(retrying, body, "?revision=4").body == `{"revision":5,` + diagonal_report
    expect refusal(retrying.post("/fonts/1/previews?revision=4", body)) == "409 font_changed"
  })
}

test "no route, even one that's added later, lets a reviewer or a stranger change a font" {
  set_time_limit(5m)
  access_test.run(
    scene => with_server(scene),
    set_up_foundry,
    [:shared("/*")],
    read_rows: test_db.rows,
  )
}

// ## Separate fonts

test "fonts that use the same names are kept apart" {
  with_kerned_font(() => {
    ann = designer()
    original = export(ann)
    for (path, body) in [
      ("", `{"name":"Birch"}`),
      ("/2/glyphs", `{"glyphs":[{"name":"A"},{"name":"V"},{"name":"Y"}]}`),
      ("/2/classes", `{"side":"left","name":"V","glyphs":["V"]}`),
      ("/2/classes", `{"side":"left","name":"Y","glyphs":["Y"]}`),
      ("/2/records", `{"records":[{"left":"@V","right":"A","value":-5}]}`),
      ("/2/merges", `{"side":"left","classes":["V","Y"],"into":"V"}`),
      ("/2/removals", `{"glyphs":["A","Y"]}`),
    ] {
      expect ann.post("/fonts{path}", body).status() / 100 == 2
    }

    expect export(ann) == original
    expect ann.get("/fonts/2/records").int_at("items.size") == 0
    expect refusal(ann.get("/fonts/2/spacing?left=V&right=o")) == "404 unknown_glyph"
  })
}

test "no kind of change touches another font, or shows in it" {
  change = each(Change.all)
  with_kerned_font(() => {
    ann = designer()
    add_twin_font()
    paths = words("glyphs classes records spacing?left=Y&right=c spacing?left=W&right=e")
    shown = paths.map(path => ann.get("/fonts/1/{path}").body)
    (original, twin) = (stored_rows("1"), stored_rows("2"))

    expect change.send(ann).status() / 100 == 2
    expect contents(stored_rows("1")) != contents(original) and stored_rows("2") == twin
    expect paths.map(path => ann.get("/fonts/2/{path}").body) == shown
  })
}
