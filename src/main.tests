// These tests run the real server beside an empty database, on a simulated network and clock.
import json
import keys { FakeKeys }
import server/db { Schema }
import server/scenarios { Reply, TestClient, anonymous, as_user, kill, start }
import server/test_db

with scenarios

const admin_token: Str = "the admin's token for tests"

// The test database accepts any client, so its password is empty.
with Keys, KeyChecks =
  FakeKeys.with_keys([("DATABASE_URL", "".bytes), ("ADMIN_TOKEN", admin_token.bytes)])

fn with_server(scene: fn()) { test_db.run(main, database.Migrations.steps, scene) }

fn with_token(name: Str, token: Str) -> TestClient {
  as_user(name).with_header("authorization", "Bearer {token}")
}

fn admin() -> TestClient { with_token("admin", admin_token) }

fn add_account(name: Str, role: Role) -> TestClient {
  body = json.object().text("name", name).text("role", role.name).finish()
  id = admin().post("/accounts", body).int_at("id")
  with_token(name, admin().post("/accounts/{id}/token", "").text_at("token"))
}

// ## Accounts and fonts

test "only admins hand out tokens, and a new token ends the last one" {
  with_server(() => {
    ann = add_account("ann", :designer)
    expect ann.get("/fonts").status() == 200 and anonymous().get("/fonts").status() == 401
    expect ann.post("/accounts", `{"name":"bo","role":"admin"}`).status() == 403
    expect ann.post("/accounts/2/token", "").status() == 403
    expect admin().post("/accounts/2/token", "").status() == 201
    expect ann.get("/fonts").status() == 401
  })
}

test "a designer adds a font, and a reviewer can only see it" {
  with_server(() => {
    (ann, rex) = (add_account("ann", :designer), add_account("rex", :reviewer))
    expect ann.post("/fonts", `{"name":"Alder"}`).status() == 201
    expect ann.post("/fonts", `{"name":"Alder"}`).text_at("code") == "name_taken"
    expect rex.post("/fonts", `{"name":"Birch"}`).status() == 403
    expect rex.get("/fonts").json_at("items") == `[{"id":1,"name":"Alder"}]`
  })
}

// ## Glyphs

// Returns a designer, whose font 1 has these glyphs, and Aacute built from A and acute.
fn start_font() -> TestClient {
  ann = add_account("ann", :designer)
  expect ann.post("/fonts", `{"name":"Alder"}`).int_at("id") == 1
  plain = "A T V W Y a c e o acute".words().map(name => `{"name":"` + name + `"}`).join(",")
  glyphs = `{"glyphs":[{"name":"Aacute","components":["acute","A"]},` + plain + "]}"
  expect ann.post("/fonts/1/glyphs", glyphs).int_at("glyphs") == 11
  ann
}

fn refusal(reply: Reply) -> Text { "{reply.status()} {reply.text_at("code")}" }

test "glyphs are listed by name, a page at a time, with their components" {
  with_server(() => {
    ann = start_font()
    first = ann.get("/fonts/1/glyphs?limit=2")
    expect first.text_at("items.1.name") == "Aacute"
    expect first.json_at("items.1.components") == `["A","acute"]`
    expect ann.get("/fonts/1/glyphs?after={first.text_at("next")}").int_at("items.size") == 9
    expect ann.get("/fonts/2/glyphs").status() == 404
  })
}

test "a batch with one bad glyph adds none" {
  with_server(() => {
    ann = start_font()
    for (bad, expected) in [
      (`{"name":"A"}`, "409 name_taken"),
      (`{"name":"B"}`, "409 name_taken"),
      (`{"name":"Agrave","components":["A","grave"]}`, "404 unknown_glyph"),
      (`{"name":"C","components":["C"]}`, "409 built_from_itself"),
    ] {
      expect refusal(ann.post("/fonts/1/glyphs", `{"glyphs":[{"name":"B"},` + bad + "]}"))
        == expected
    }

    expect ann.post("/fonts/1/glyphs", `{"glyphs":[{"name":"@B"}]}`).status() == 400
    expect ann.get("/fonts/1/glyphs").int_at("items.size") == 11
  })
}

test "components can be replaced, unless that builds a glyph from itself" {
  with_server(() => {
    ann = start_font()
    cycle = ann.put("/fonts/1/glyphs/A/components", `{"components":["Aacute"]}`)
    expect refusal(cycle) == "409 built_from_itself"

    unknown = ann.put("/fonts/1/glyphs/Z/components", `{"components":[]}`)
    expect unknown.body == `{"error":"There's no glyph Z.","code":"unknown_glyph"}`

    expect ann.put("/fonts/1/glyphs/Aacute/components", `{"components":["V","V"]}`).status() == 204
    expect ann.get("/fonts/1/glyphs").json_at("items.1.components") == `["V"]`
  })
}
