// Adding fonts and glyphs, and what glyphs are built from.
import json
import ../main { with_server }
import ./helpers/client { designer, refusal }
import ./helpers/fixtures { add_font, with_plain_font }

with main

test "a font's name has 1 to 100 characters, and is compared exactly" {
  with_server(() => {
    ann = designer()
    statuses = ["é".repeat(100), "é".repeat(101), "", "Elm", "elm"].map(
      name => ann.post("/fonts", json.object().text("name", name).finish()).status()
    )
    expect statuses == [201, 400, 400, 201, 201]
  })
}

test "glyphs are added in any order, and listed by name, a page at a time, with their components" {
  with_server(() => {
    ann = designer()
    expect ann.post("/fonts", `{"name":"Alder"}`).int_at("id") == 1
    plain = "A T V W Y a c e o acute".words().map(name => `{"name":"` + name + `"}`).join(",")
    glyphs = `{"glyphs":[{"name":"Aacute","components":["acute","A"]},` + plain + "]}"
    expect ann.post("/fonts/1/glyphs", glyphs).int_at("glyphs") == 11

    first = ann.get("/fonts/1/glyphs?limit=2")
    expect first.text_at("items.1.name") == "Aacute"
    expect first.json_at("items.1.components") == `["A","acute"]`
    expect ann.get("/fonts/1/glyphs?after={first.text_at("next")}").int_at("items.size") == 9
    expect ann.get("/fonts/2/glyphs").status() == 404
  })
}

test "a batch with one bad glyph adds none" {
  with_plain_font(() => {
    ann = designer()
    for (bad, expected) in [
      (`{"name":"A"}`, "409 name_taken"),
      (`{"name":"B"}`, "409 name_taken"),
      (`{"name":"Agrave","components":["A","grave"]}`, "404 unknown_glyph"),
      (`{"name":"C","components":["C"]}`, "409 built_from_itself"),
    ] {
      expect refusal(ann.post("/fonts/1/glyphs", `{"glyphs":[{"name":"B"},` + bad + "]}"))
        == expected
    }

    expect ann.post("/fonts/1/glyphs", `{"glyphs":[{"name":"@B"}]}`).status() == 400
    expect ann.get("/fonts/1/glyphs").int_at("items.size") == 11
  })
}

test "components can be replaced, unless that builds a glyph from itself" {
  with_plain_font(() => {
    ann = designer()
    cycle = ann.put("/fonts/1/glyphs/A/components", `{"components":["Aacute"]}`)
    expect refusal(cycle) == "409 built_from_itself"

    unknown = ann.put("/fonts/1/glyphs/Z/components", `{"components":[]}`)
    expect unknown.body == `{"error":"There's no glyph Z.","code":"unknown_glyph"}`

    expect ann.put("/fonts/1/glyphs/Aacute/components", `{"components":["V","V"]}`).status() == 204
    expect ann.get("/fonts/1/glyphs").json_at("items.1.components") == `["V"]`
  })
}

test "a glyph can have 16 components, but not 17" {
  with_server(() => {
    (ann, glyphs) = (designer(), List.filled_by(17, at => "g{at}"))
    add_font(ann, "Birch", glyphs)
    [too_many, most] = [17, 16].map(count => {
      x = json.object().text("name", "x").put("components", glyphs[..count]).finish()
      ann.post("/fonts/1/glyphs", `{"glyphs":[` + x + "]}")
    }) else panic("two were sent")

    expect too_many.status() == 400 and too_many.text_at("field") == "glyphs[0].components"
    expect most.status() == 201 and most.int_at("glyphs") == 18

    all = json.object().put("components", glyphs).finish()
    replaced = ann.put("/fonts/1/glyphs/x/components", all)
    expect replaced.status() == 400 and replaced.text_at("field") == "components"
  })
}
