// These tests run the real server beside an empty database, on a simulated network and clock.
import json
import keys { FakeKeys }
import server/db { Schema }
import server/scenarios { Reply, TestClient, anonymous, as_user, kill, start }
import server/test_db

with scenarios

const admin_token: Str = "the admin's token for tests"

// The test database accepts any client, so its password is empty.
with Keys, KeyChecks =
  FakeKeys.with_keys([("DATABASE_URL", "".bytes), ("ADMIN_TOKEN", admin_token.bytes)])

fn with_server(scene: fn()) { test_db.run(main, database.Migrations.steps, scene) }

fn with_token(name: Str, token: Str) -> TestClient {
  as_user(name).with_header("authorization", "Bearer {token}")
}

fn admin() -> TestClient { with_token("admin", admin_token) }

fn add_account(name: Str, role: Role) -> TestClient {
  body = json.object().text("name", name).text("role", role.name).finish()
  id = admin().post("/accounts", body).int_at("id")
  with_token(name, admin().post("/accounts/{id}/token", "").text_at("token"))
}

// ## Accounts and fonts

test "only admins hand out tokens, and a new token ends the last one" {
  with_server(() => {
    ann = add_account("ann", :designer)
    expect ann.get("/fonts").status() == 200 and anonymous().get("/fonts").status() == 401
    expect ann.post("/accounts", `{"name":"bo","role":"admin"}`).status() == 403
    expect ann.post("/accounts/2/token", "").status() == 403
    expect admin().post("/accounts/2/token", "").status() == 201
    expect ann.get("/fonts").status() == 401
  })
}

test "a designer adds a font, and a reviewer can only see it" {
  with_server(() => {
    (ann, rex) = (add_account("ann", :designer), add_account("rex", :reviewer))
    expect ann.post("/fonts", `{"name":"Alder"}`).status() == 201
    expect ann.post("/fonts", `{"name":"Alder"}`).text_at("code") == "name_taken"
    expect rex.post("/fonts", `{"name":"Birch"}`).status() == 403
    expect rex.get("/fonts").json_at("items") == `[{"id":1,"name":"Alder"}]`
  })
}
