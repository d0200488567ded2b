// Plans. Most are previewed first, by `send_plan`.
import ../main { with_server }
import ./helpers/changes { Change, outcome_of }
import ./helpers/client { admin, kern, refusal, revision_of }
import ./helpers/fixtures { add_font, diagonal_report, start_alder }
import ./helpers/rows { contents, stored_rows }
import ./helpers/steps {
  changes_in, classes_in, counts_in, plan, plan_of, send_plan, send_step, step_refusal,
}

with main

// ## Helpers

// Adds font 1, with the glyphs a01, a02 and so on, and returns their names.
fn start_numbered_font(size: Int) -> List<Text> {
  glyphs = List.filled_by(size, at => "a{(at + 1).zero_pad(2)}")
  add_font(admin(), "Birch", glyphs)
  glyphs
}

// ## Replies

test "a plan reports what it changed, and so does its repeat, even once those names have gone" {
  with_server(() => {
    ann = start_alder()
    retrying = ann.with_header("idempotency-key", "once")
    body = plan_of("merge left Diagonal V Y")
    expect refusal(send_plan(ann, body, "?revision=3")) == "409 font_changed"
    for _ in 0..2 {
      reply = retrying.post("/fonts/1/plans?revision=4", body)
      expect reply.status() == 200 and reply.body == `{"revision":5,` + diagonal_report
      expect revision_of(ann) == 5
    }

    expect send_step(ann, "remove V W Y o").status() == 200
    expect retrying.post("/fonts/1/plans?revision=4", body).body
      == `{"revision":5,` + diagonal_report
  })
}

test "a plan gives its first 1,000 changes, and counts the rest" {
  with_server(() => {
    glyphs = start_numbered_font(40)
    pairs = glyphs.flat_map(left => glyphs.map(right => "{left} {right} -10"))
    expect kern(admin(), pairs.join(",")).int_at("records") == 1600

    all = glyphs.join(" ")
    reply = plan(admin(), "create left A {all}; create right A {all}")
    expect counts_in(reply) == "revision 3: +1 -1600 = 1, and 601 more"
    expect classes_in(reply) == ["left A: {all}", "right A: {all}"]
    changes = changes_in(reply)
    expect changes[..2] == ["@A @A null -10", "a01 a01 -10 null"]
    expect changes[999..] == ["a25 a39 -10 null"]
  })
}

// ## Refusals

test "a plan has 1 to 1,000 steps, and one that's malformed is refused before any is tried" {
  with_server(() => {
    ann = start_alder()
    original = stored_rows()
    idle = List.filled(1000, Text("move left V W")).join(";")
    for body in [`{}`, `{"steps":null}`, `{"steps":[]}`, plan_of(idle + "; remove o")] {
      reply = send_plan(ann, body)
      expect reply.status() == 400 and not reply.contains(`"step":`)
    }

    for bad in [
      `{}`,
      `null`,
      `"merge"`,
      `{"rename":{}}`,
      `{"remove":{"glyphs":["o"]},"delete":{"side":"left","name":"V"}}`,
      `{"remove":{"glyphs":["o"]},"delete":null}`,
      `{"remove":{"glyphs":[]}}`,
      `{"remove":{"glyphs":["o"],"side":"left"}}`,
      `{"move":{"side":"left","glyphs":["V"]}}`,
      `{"delete":{"side":"up","name":"V"}}`,
      `{"delete":{"side":"left","name":"@V"}}`,
    ] {
      reply = send_plan(ann, `{"steps":[{"remove":{"glyphs":["Z"]}},` + bad + "]}")
      expect reply.status() == 400 and reply.int_at("step") == 2
    }

    expect stored_rows() == original
    expect counts_in(plan(ann, idle)) == "revision 5: +0 -0 = 2, and 0 more"
  })
}

test "the first step that's refused stops a plan, and nothing is saved" {
  with_server(() => {
    ann = start_alder()
    original = stored_rows()
    for (steps, expected) in [
      ("merge left Diagonal V Y; move left V o", "404 unknown_class at 2"),
      ("move left - Y; delete left Y; remove Z", "404 unknown_class at 2"),
      ("remove Y; merge left V V Y", "404 unknown_class at 2"),
      ("move left N o; create left N o", "404 unknown_class at 1"),
      ("create right N o; delete left N", "404 unknown_class at 2"),
      ("remove o; remove V; create right O o", "404 unknown_glyph at 3"),
      ("remove o; remove o", "404 unknown_glyph at 2"),
      ("create left O o; split left V O W", "409 name_taken at 2"),
      ("split left V V V W", "409 name_taken at 1"),
      ("move left V o; create left O o", "409 already_in_class at 2"),
      ("move left Y W; split left V N W", "409 not_in_class at 2"),
      ("remove o; merge left N V V", "400 too_few_classes at 2"),
    ] {
      expect step_refusal(plan(ann, steps)) == expected
    }

    expect stored_rows() == original
    expect plan(ann, "remove Z").body
      == `{"error":"There's no glyph Z.","code":"unknown_glyph","step":1}`
    expect send_step(ann, "remove Z").body
      == `{"error":"There's no glyph Z.","code":"unknown_glyph"}`
  })
}

test "only a plan's result has to keep to the limit on records" {
  with_server(() => {
    all = start_numbered_font(500).join(" ")
    (create, delete) =
      ("create left A {all}; create right A {all}", "delete left A; delete right A")
    expect plan(admin(), create).status() == 200 and kern(admin(), "@A @A -10").status() == 200
    expect plan(admin(), delete).body
      == `{"error":"A font can have at most 200000 records.","code":"too_many_records"}`
    expect counts_in(plan(admin(), "{delete}; {create}")) == "revision 4: +0 -0 = 1, and 0 more"
  })
}

// ## Records

test "in a tie a class keeps the value that it had before the plan, even if it was gone meanwhile" {
  steps =
    each("merge left Y V Y; remove W", "delete left Y; remove W; split left V Y V; move left Y Y")
  with_server(() => {
    reply = plan(start_alder(), steps)
    expect counts_in(reply) == "revision 5: +1 -1 = 2, and 0 more"
    expect classes_in(reply) == ["left V: ", "left Y: V Y"]
    expect changes_in(reply) == ["@V o -40 null", "V o null -40"]
  })
}

test "a class that ends with the members that it began with is left alone" {
  with_server(() => {
    ann = start_alder()
    expect kern(ann, "W o -40").status() == 200
    original = stored_rows()
    reply = plan(ann, "merge left Diagonal V Y; split left Diagonal Y Y; split left Diagonal V V W")
    expect reply.body
      == `{"revision":6,"written":0,"discarded":0,"records":3,"classes":[],"changes":[],"more":0}`
    expect contents(stored_rows()) == contents(original)
  })
}

test "a plan of one step leaves the same font as that step's own route" {
  step = each(Change.all.filter_map(change => change.step()))
  expect outcome_of(() => [plan(admin(), step)]).1 == outcome_of(() => [send_step(admin(), step)]).1
}
