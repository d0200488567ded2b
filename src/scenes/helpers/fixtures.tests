// The fonts that tests start from. Each is font 1.
import json
import sql
import server/scenarios { TestClient }
import ../../main { with_server }
import ./client { add_glyphs, designer, kern, lists, words }
import ./steps { send_step }

// Font 1, in which Aacute is built from A and acute. It's given as rows, since a simulation runs
// hundreds of times, and requests take longer.
const plain_font: Sql = """
  insert into font (name) values ('Cedar');
  insert into glyph (font_id, name)
    select 1, unnest(array['A', 'Aacute', 'acute', 'T', 'V', 'W', 'Y', 'a', 'c', 'e', 'o']);
  insert into component values (1, 2, 1), (1, 2, 3)
  """

pub fn with_plain_font(scene: fn()) { with_server(inserts: [plain_font], scene) }

// That font, with these classes and records:
//   left V: V W, left Y: Y, right A: A Aacute, right O: c e o
//   @V @A -70, @V @O -40, @Y @A -70, @Y @O -90, Y c -40
pub const kerned_font: Sql = """
  {plain_font};
  insert into kerning_class (font_id, side, name)
    values (1, 'left', 'V'), (1, 'left', 'Y'), (1, 'right', 'O'), (1, 'right', 'A');
  insert into class_member values
    (1, 5, 'left', 1), (1, 6, 'left', 1), (1, 7, 'left', 2),
    (1, 9, 'right', 3), (1, 10, 'right', 3), (1, 11, 'right', 3), (1, 1, 'right', 4), (1, 2, 'right', 4);
  insert into kerning_record (font_id, left_is_class, left_id, right_is_class, right_id, value) values
    (1, true, 1, true, 3, -40), (1, true, 1, true, 4, -70), (1, true, 2, true, 3, -90),
    (1, true, 2, true, 4, -70), (1, false, 7, false, 9, -40)
  """

pub fn with_kerned_font(scene: fn()) { with_server(inserts: [kerned_font], scene) }

// Adds font 1 by requests, with these glyphs.
pub fn add_font(client: TestClient, name: Str, glyphs: [Text]) {
  expect client.post("/fonts", json.object().text("name", name).finish()).int_at("id") == 1
  for list in lists {
    expect client.get("/fonts/1/{list}").body == `{"items":[],"revision":0}`
  }

  expect add_glyphs(client, glyphs).status() == 201
}

// Returns a designer, whose font 1 is README.md's Alder as it is before the merge.
pub fn start_alder() -> TestClient {
  ann = designer()
  add_font(ann, "Alder", words("V W Y o"))
  expect send_step(ann, "create left V V W").status() == 201
  expect send_step(ann, "create left Y Y").status() == 201
  expect kern(ann, "@V o -40, @Y o -90").status() == 200
  ann
}

// How the reply to merging Alder's two classes into Diagonal goes on, after its revision.
pub const diagonal_report: Str = `"written":2,"discarded":2,"records":2,"classes":[{"side":"left","name":"Diagonal","glyphs":["V","W","Y"]},{"side":"left","name":"V","glyphs":[]},{"side":"left","name":"Y","glyphs":[]}],"changes":[{"left":"@Diagonal","right":"o","from":null,"to":-40},{"left":"@V","right":"o","from":-40,"to":null},{"left":"@Y","right":"o","from":-90,"to":null},{"left":"Y","right":"o","from":null,"to":-90}],"more":0}`
