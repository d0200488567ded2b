// Removing glyphs, by their own names or by their class.
import ../main { with_server }
import ./helpers/client {
  add_account, admin, classes_of, designer, kern, look_up, record_at, records_of, refusal,
  revision_of, words,
}
import ./helpers/fixtures { add_font, start_alder, with_kerned_font }
import ./helpers/model { export }
import ./helpers/rows { stored_rows }
import ./helpers/steps {
  body_of, changes_in, classes_in, counts_in, plan, plan_of, send_plan, send_step, step_refusal,
}

with main

// ## What goes

test "a removal discards the exceptions that it makes redundant" {
  with_kerned_font(() => {
    ann = designer()
    expect send_step(ann, "remove e o").body == `{"written":1,"discarded":1,"records":4}`
    expect records_of(ann) == "@V @A -70, @V @O -40, @Y @A -70, @Y @O -40"
  })
}

test "a removal can add records, since its class's values are chosen afresh" {
  with_server(() => {
    ann = designer()
    add_font(ann, "Birch", words("a b c x p q r"))
    expect plan(ann, "create left L a b c x; create right R p q r").status() == 200
    expect kern(ann, "@L @R -40, a @R -10, @L p -10").status() == 200
    expect send_step(ann, "remove x").body == `{"written":3,"discarded":1,"records":4}`
    expect records_of(ann) == "@L @R -10, @L q -40, @L r -40, a @R -10"
  })
}

test "a removal deletes the members of a class that it names, and frees that name" {
  with_server(() => {
    ann = start_alder()
    reply = ann.post("/fonts/1/removals", `{"classes": [{"side": "left", "name": "V"}]}`)
    expect reply.status() == 200 and reply.body == `{"written":0,"discarded":1,"records":1}`
    expect revision_of(ann) == 5
    expect export(ann).glyphs == words("Y o") and classes_of(ann) == "left Y: Y"
    expect look_up(ann, "Y", "o").int_at("spacing") == -90
    expect refusal(look_up(ann, "W", "o")) == "404 unknown_glyph"
    expect send_step(ann, "create left V o").status() == 201
  })
}

test "a removal can name a class twice, and one of its members too" {
  with_server(() => {
    ann = start_alder()
    expect send_step(ann, "remove left/V left/V W Y").body
      == `{"written":0,"discarded":2,"records":0}`
    expect export(ann).glyphs == words("o") and classes_of(ann) == ""
  })
}

test "a class of the same name on the other side only loses the members that the two share" {
  with_server(() => {
    ann = start_alder()
    expect send_step(ann, "create right V W Y").status() == 201
    expect kern(ann, "o @V -10, o Y -30").status() == 200
    expect send_step(ann, "remove left/V").body == `{"written":1,"discarded":2,"records":2}`
    expect classes_of(ann) == "left Y: Y, right V: Y"
    expect records_of(ann) == "@Y o -90, o @V -30"
  })
}

test "a removal can name a class whose members are all in another that it names" {
  with_server(() => {
    ann = start_alder()
    expect send_step(ann, "create right W W").status() == 201
    expect send_step(ann, "remove left/V right/W").status() == 200
    expect export(ann).glyphs == words("Y o") and classes_of(ann) == "left Y: Y"
  })
}

test "a plan removes the members that a class has when that step is reached" {
  with_server(() => {
    (ann, rex) = (start_alder(), add_account("rex", :reviewer))
    body = plan_of("move left V Y; split left V W W; remove left/V")
    preview = rex.post("/fonts/1/previews", body)
    reply = send_plan(ann, body)
    expect counts_in(reply) == "revision 5: +1 -2 = 1, and 0 more"
    expect classes_in(reply) == ["left V: ", "left W: W", "left Y: "]
    expect changes_in(reply) == ["@V o -40 null", "@W o null -40", "@Y o -90 null"]
    expect export(ann).glyphs == words("W o")
    expect preview.body == reply.body.replace(`"revision":5`, `"revision":4`)
  })
}

test "a later step can use a removed class's name, and gets none of its kerning" {
  with_server(() => {
    reply = plan(start_alder(), "remove left/V; create left V o")
    expect classes_in(reply) == ["left V: o"] and changes_in(reply) == ["@V o -40 null"]
  })
}

// ## Letters that others are built from

test "a letter can't be removed while an accented character is built from it" {
  with_kerned_font(() => {
    ann = designer()
    refused = send_step(ann, "remove T A")
    expect refusal(refused) == "409 glyph_in_use"
    expect refused.text_at("error") == "Aacute is still built from A."
    expect ann.get("/fonts/1/glyphs").int_at("items.size") == 11

    expect send_step(ann, "remove A Aacute").status() == 200
    expect classes_of(ann) == "left V: V W, left Y: Y, right O: c e o"
    expect records_of(ann) == "@V @O -40, @Y @O -90, Y c -40"
    expect refusal(look_up(ann, "V", "A")) == "404 unknown_glyph"
    expect send_step(ann, "remove acute").status() == 200
  })
}

test "decomposing an accented character frees its letter, and keeps its kerning" {
  with_kerned_font(() => {
    ann = designer()
    expect ann.put("/fonts/1/glyphs/Aacute/components", `{"components":[]}`).status() == 204
    expect send_step(ann, "remove A").status() == 200
    expect record_at(look_up(ann, "V", "Aacute"), "decided_by") == "@V @A -70"
  })
}

test "a class's member can't be removed while an accented character that stays is built from it" {
  with_kerned_font(() => {
    ann = designer()
    expect send_step(ann, "create left A A T").status() == 201
    original = stored_rows()
    refused = send_step(ann, "remove left/A")
    expect refusal(refused) == "409 glyph_in_use"
    expect refused.text_at("error") == "Aacute is still built from A."
    for (steps, number) in [
      ("remove left/A; remove Aacute", 1),
      ("move left V acute; remove left/V", 2),
      ("create right N acute; remove right/N; remove o", 2),
      ("move right - Aacute; remove right/A", 2),
    ] {
      expect step_refusal(plan(ann, steps)) == "409 glyph_in_use at {number}"
    }

    expect stored_rows() == original
  })
}

test "a plan can only remove a letter once what's built from it has gone" {
  with_server(() => {
    ann = start_alder()
    expect ann.put("/fonts/1/glyphs/W/components", `{"components":["V"]}`).status() == 204
    expect step_refusal(plan(ann, "remove V; remove W")) == "409 glyph_in_use at 1"

    reply = plan(ann, "remove W; remove V")
    expect counts_in(reply) == "revision 6: +0 -1 = 1, and 0 more"
    expect classes_in(reply) == ["left V: "] and changes_in(reply) == ["@V o -40 null"]
    expect export(ann).glyphs == words("Y o")
  })
}

test "a letter can go with what's built from it, whichever of them is named by its class" {
  named = each("right/A", "left/A Aacute", "A left/Accented", "left/A left/Accented")
  with_kerned_font(() => {
    expect plan(admin(), "create left A A; create left Accented Aacute").status() == 200
    expect send_step(admin(), "remove {named}").status() == 200
    expect export(admin()).glyphs == words("T V W Y a acute c e o")
  })
}

// ## Bad requests

test "a removal's classes have to exist on their sides, and are looked up before its glyphs" {
  with_server(() => {
    ann = start_alder()
    original = stored_rows()
    for named in ["right/V", "zz left/Z", "zz right/Z", "left/V right/V"] {
      expect refusal(send_step(ann, "remove {named}")) == "404 unknown_class"
    }

    expect refusal(send_step(ann, "remove left/V zz")) == "404 unknown_glyph"
    for (steps, expected) in [
      ("merge left Diagonal V Y; remove left/V", "404 unknown_class at 2"),
      ("remove left/V; remove left/V", "404 unknown_class at 2"),
      ("remove left/N; create left N o", "404 unknown_class at 1"),
      ("remove left/V; remove W", "404 unknown_glyph at 2"),
    ] {
      expect step_refusal(plan(ann, steps)) == expected
    }

    expect stored_rows() == original and revision_of(ann) == 4
  })
}

test "a removal names an unknown left class before a right one, whatever their order" {
  with_server(() => {
    ann = start_alder()
    for (named, unknown) in [("zz right/R left/L", "L"), ("zz right/R", "R")] {
      reply = send_step(ann, "remove {named}")
      expect reply.status() == 404
      expect reply.text_at("error") == "There's no class {unknown} on that side."
    }
  })
}

test "a removal needs glyphs or 1 to 10,000 classes, and neither list can be empty or null" {
  with_server(() => {
    ann = start_alder()
    original = stored_rows()
    for bad in [
      `{}`,
      `{"classes": []}`,
      `{"classes": ["V"]}`,
      `{"classes": [{"name": "V"}]}`,
      `{"classes": null, "glyphs": ["W"]}`,
      `{"classes": [{"side": "left", "name": "V"}], "glyphs": []}`,
      `{"classes": [{"side": "left", "name": "V"}], "glyphs": null}`,
      `{"classes": [], "glyphs": ["W"]}`,
      `{"classes": [{"side": "left", "name": "@V"}]}`,
      `{"classes": [{"side": "left", "name": "V", "glyphs": ["W"]}]}`,
      body_of("remove" + " left/V".repeat(10_001)),
    ] {
      expect ann.post("/fonts/1/removals", bad).status() == 400
      reply = send_plan(ann, `{"steps":[{"remove":{"glyphs":["Z"]}},{"remove":` + bad + "}]}")
      expect reply.status() == 400 and reply.int_at("step") == 2
    }

    expect stored_rows() == original and revision_of(ann) == 4
    expect send_step(ann, "remove" + " left/V".repeat(10_000)).status() == 200
  })
}
