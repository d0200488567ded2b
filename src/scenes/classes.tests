// Creating, deleting, merging and splitting classes, and moving glyphs between them.
import ./helpers/client {
  classes_of, designer, kern, look_up, record_at, records_of, refusal, revision_of, words,
}
import ./helpers/fixtures { add_font, start_alder, with_kerned_font, with_plain_font }
import ./helpers/steps { send_plan, send_step }
import ../main { with_server }

with main

test "a new class takes its members' most common value, and deleting it hands that back" {
  with_plain_font(() => {
    ann = designer()
    expect kern(ann, "V o -40, W o -40, Y o -90, V a -10, T o -80").status() == 200
    expect send_step(ann, "create left V V W Y").body == `{"written":1,"discarded":2,"records":4}`
    expect records_of(ann) == "@V o -40, T o -80, V a -10, Y o -90"
    expect classes_of(ann) == "left V: V W Y"

    expect send_step(ann, "delete left V").status() == 200
    expect records_of(ann) == "T o -80, V a -10, V o -40, W o -40, Y o -90"
    expect classes_of(ann) == ""
    expect refusal(send_step(ann, "delete left V")) == "404 unknown_class"
  })
}

test "a glyph can have one class on each side, but not two on one" {
  with_plain_font(() => {
    ann = designer()
    expect send_step(ann, "create left V V W").status() == 201
    expect send_step(ann, "create right V V").status() == 201
    expect refusal(send_step(ann, "create left W Y W")) == "409 already_in_class"
    expect refusal(send_step(ann, "create left V Y")) == "409 name_taken"
    expect refusal(send_step(ann, "create left Z Z")) == "404 unknown_glyph"
    expect send_step(ann, "create left Empty").status() == 400
    expect classes_of(ann) == "left V: V W, right V: V"
  })
}

test "a merge takes the most common values, and a split drops the exceptions again" {
  with_kerned_font(() => {
    ann = designer()
    original = records_of(ann)
    expect send_step(ann, "merge left Diagonal V Y").status() == 200
    expect classes_of(ann) == "left Diagonal: V W Y, right A: A Aacute, right O: c e o"
    expect records_of(ann) == "@Diagonal @A -70, @Diagonal @O -40, Y @O -90, Y c -40"
    expect record_at(look_up(ann, "Y", "o"), "decided_by") == "Y @O -90"

    expect send_step(ann, "split left Diagonal Y Y").status() == 200
    expect send_step(ann, "split left Diagonal V V W").status() == 200
    expect classes_of(ann) == "left V: V W, left Y: Y, right A: A Aacute, right O: c e o"
    expect records_of(ann) == original.replace("Y c -40", "@Y c -40")
  })
}

test "a merge on the right writes exceptions for the outvoted glyphs" {
  with_kerned_font(() => {
    ann = designer()
    expect send_step(ann, "merge right O A O").status() == 200
    expect classes_of(ann) == "left V: V W, left Y: Y, right O: A Aacute c e o"

    // After Y, -70 and -90 are equally common, so O keeps the one that it had.
    expect records_of(ann)
      == "@V @O -40, @V A -70, @V Aacute -70, @Y @O -90, @Y A -70, @Y Aacute -70, @Y c -40"
  })
}

test "a merge doesn't turn an outvoted class's exceptions into one for each of its members" {
  with_plain_font(() => {
    ann = designer()
    expect send_step(ann, "create left Capital A Aacute T V W Y").status() == 201
    expect send_step(ann, "create left Small a acute c e o").status() == 201
    expect send_step(ann, "create right All A Aacute T V W Y a acute c e o").status() == 201
    expect kern(ann, "@Small @All -90, @Capital @All -40").status() == 200
    for glyph in words("a c e o") { expect kern(ann, "@Capital {glyph} -10").status() == 200 }

    // It takes the class's value, an exception for each small letter, and one for each right glyph.
    expect send_step(ann, "merge left Any Capital Small").int_at("records") == 1 + 5 + 11
    expect record_at(look_up(ann, "T", "o"), "decided_by") == "@Any o -10"
  })
}

test "splitting off all of a class's glyphs renames it, and its values are chosen afresh" {
  with_server(() => {
    ann = designer()
    add_font(ann, "Birch", words("V W o"))
    expect send_step(ann, "create left V V W").status() == 201
    expect kern(ann, "@V o -40, W o -10").status() == 200
    expect send_step(ann, "split left V Vee V W").body == `{"written":2,"discarded":2,"records":2}`
    expect records_of(ann) == "@Vee o -10, V o -40"
  })
}

test "a moved glyph gets no kerning from its new class, and loses none from its old one" {
  with_kerned_font(() => {
    ann = designer()
    original = records_of(ann)
    expect send_step(ann, "move left V T").body == `{"written":2,"discarded":0,"records":7}`
    expect record_at(look_up(ann, "T", "o"), "decided_by") == "T @O 0"
    expect send_step(ann, "move left V T").body == `{"written":0,"discarded":0,"records":7}`
    expect send_step(ann, "move left - T").status() == 200
    expect records_of(ann) == original

    expect send_step(ann, "move left - Y").status() == 200
    expect classes_of(ann) == "left V: V W, right A: A Aacute, right O: c e o"
    expect records_of(ann) == "@V @A -70, @V @O -40, Y @A -70, Y @O -90, Y c -40"
  })
}

test "a move with no `to` is refused after the revision on its own route, and before it in a plan" {
  with_server(() => {
    (ann, move) = (start_alder(), `{"side": "left", "glyphs": ["W"]}`)
    alone = ann.post("/fonts/1/moves", move)
    expect alone.status() == 400 and alone.text_at("field") == "to"
    expect alone.text_at("error") == "to: must be a class's name, or null"
    expect refusal(ann.post("/fonts/1/moves?revision=3", move)) == "409 font_changed"

    for query in ["", "?revision=3"] {
      planned = send_plan(ann, `{"steps":[{"move":` + move + "}]}", query)
      expect planned.status() == 400 and planned.int_at("step") == 1
      expect planned.text_at("field") == "steps[0].move"
      expect planned.text_at("error")
        == "steps[0].move: must have `to`, which is a class's name or null"
    }

    expect revision_of(ann) == 4
  })
}

test "a reorganization that's refused changes nothing" {
  with_kerned_font(() => {
    ann = designer()
    original = (classes_of(ann), records_of(ann))
    expect refusal(send_step(ann, "merge left New V V")) == "400 too_few_classes"
    expect refusal(send_step(ann, "merge left New V O")) == "404 unknown_class"
    expect refusal(send_step(ann, "split left V New W Y")) == "409 not_in_class"
    expect refusal(send_step(ann, "split left V Y W")) == "409 name_taken"
    expect refusal(send_step(ann, "move left O T")) == "404 unknown_class"
    expect ann.post("/fonts/1/moves", `{"side":"left","glyphs":["V"]}`).status() == 400
    expect (classes_of(ann), records_of(ann)) == original

    expect send_step(ann, "create left T T").status() == 201
    expect refusal(send_step(ann, "merge left T V Y")) == "409 name_taken"
  })
}
