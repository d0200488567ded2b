// Writing records, and looking up which of them decides a pair.
import ./helpers/client { add_account, designer, kern, look_up, record_at, records_of, refusal }
import ./helpers/fixtures { start_alder, with_kerned_font, with_plain_font }
import ../main { with_server }

with main

test "a record is written, replaced, looked up and deleted" {
  with_plain_font(() => {
    ann = designer()
    expect kern(ann, "T o -32768, V A 32767").int_at("records") == 2
    expect kern(ann, "T o -80, A A 0").int_at("records") == 3
    expect records_of(ann) == "A A 0, T o -80, V A 32767"
    expect look_up(ann, "T", "o").body
      == `{"spacing":-80,"decided_by":{"left":"T","right":"o","value":-80},"overridden":[]}`
    expect record_at(look_up(ann, "A", "A"), "decided_by") == "A A 0"

    first = ann.get("/fonts/1/records?limit=2")
    expect ann.get("/fonts/1/records?after={first.text_at("next")}").int_at("items.size") == 1

    expect ann.delete("/fonts/1/records/T/o").status() == 204
    expect refusal(ann.delete("/fonts/1/records/T/o")) == "404 unknown_record"
    expect look_up(ann, "T", "o").body == `{"spacing":0,"decided_by":null,"overridden":[]}`
    expect refusal(look_up(ann, "T", "Z")) == "404 unknown_glyph"
  })
}

test "a batch with one bad record saves none" {
  with_plain_font(() => {
    ann = designer()
    expect refusal(kern(ann, "T o -80, T Z 1")) == "404 unknown_glyph"
    expect refusal(kern(ann, "T o -80, @T o 1")) == "404 unknown_class"
    expect refusal(kern(ann, "T o -80, T o -70")) == "400 repeated_pair"
    for bad in ["T a 1.5", "T a 32768", "T a -32769", "@@T a 1"] {
      expect kern(ann, "T o -80, {bad}").status() == 400
    }

    expect records_of(ann) == ""
  })
}

test "a batch looks up its left glyphs and classes, then its right ones, and names a repeat" {
  with_server(() => {
    ann = start_alder()
    for (batch, expected) in [
      ("V @R 1, V r 1, @L o 1, l o 1", "There's no glyph l."),
      ("V @R 1, V r 1, @L o 1", "There's no class L on that side."),
      ("V @R 1, V r 1", "There's no glyph r."),
      ("V @R 1", "There's no class R on that side."),
    ] {
      reply = kern(ann, batch)
      expect reply.status() == 404 and reply.text_at("error") == expected
    }

    repeated = kern(ann, "V o 1, W o 1, V o 2")
    expect refusal(repeated) == "400 repeated_pair"
    expect repeated.text_at("error") == "Record 2 repeats an earlier pair."
  })
}

test "a lookup shows the deciding record, and those that it overrides" {
  with_kerned_font(() => {
    ann = designer()
    expect record_at(look_up(ann, "W", "e"), "decided_by") == "@V @O -40"
    expect kern(ann, "@V e -30, W @O 0").status() == 200

    found = look_up(add_account("rex", :reviewer), "W", "e")
    expect found.int_at("spacing") == 0 and record_at(found, "decided_by") == "W @O 0"
    expect found.int_at("overridden.size") == 2
    expect record_at(found, "overridden.0") == "@V e -30"
    expect record_at(found, "overridden.1") == "@V @O -40"
  })
}
