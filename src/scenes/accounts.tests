// Listing accounts, and replacing their tokens.
import json
import tasks
import server/scenarios { Reply, TestClient, anonymous, wait }
import server/test_db
import ../access { Role }
import ../main { with_server }
import ./helpers/changes { Change, send_together }
import ./helpers/client {
  add_account, admin, designer, every_route, names_in, replace_token, with_token,
}
import ./helpers/fixtures { with_kerned_font }
import ./helpers/rows { send_while_held, stored_rows }

with main

// ## Helpers

// Has `send` begin a slow request, and replaces the account's token before its body has arrived.
fn send_while_revoked(name: Str, role: Role, send: concurrent fn(TestClient) -> Reply) -> Reply {
  slow = add_account(name, role).with_slow_body(2s)
  id = test_db.rows("select max(id) from account")[0][0]?.to_int()
    else panic("an account was added")
  replies = tasks.map_index(2, task => {
    if task == 0 { return send(slow) }
    wait(1s)
    replace_token(id)
  })

  expect with_token(name, replies[1].text_at("token")).get("/fonts").status() == 200
  replies[0]
}

// ## The list

test "only admins list accounts, by id and a page at a time, with just their ids, names and roles" {
  with_server(() => {
    (ann, bo) = (add_account("Ann", :designer), add_account("Bo", :reviewer))
    expect admin().get("/accounts").body
      == `{"items":[{"id":1,"name":"admin","role":"admin"},{"id":2,"name":"Ann","role":"designer"},{"id":3,"name":"Bo","role":"reviewer"}]}`

    first = admin().get("/accounts?limit=2")
    expect names_in(first) == "admin Ann"
    expect admin().get("/accounts?limit=2&after={first.text_at("next")}").body
      == `{"items":[{"id":3,"name":"Bo","role":"reviewer"}]}`

    expect ann.get("/accounts").status() == 403 and bo.get("/accounts").status() == 403
    expect anonymous().get("/accounts").status() == 401
  })
}

test "no page of accounts, nor its `next`, depends on anyone's token" {
  with_server(() => {
    for role in Role.all { _ = add_account(role.name, role) }
    paths = List.filled_by(4, at => "/accounts?limit={at + 1}")
    original = paths.map(path => admin().get(path).body)

    for id in 1..=4 { expect replace_token(id).status() == 201 }

    expect paths.map(path => admin().get(path).body) == original
  })
}

test "an admin can find an account that a stolen token made, and shut it out" {
  with_server(() => {
    (thief, bo) = (add_account("ann", :admin), add_account("bo", :admin))
    id = thief.post("/accounts", `{"name":"ann","role":"admin"}`).int_at("id")
    spare = with_token("thief", thief.post("/accounts/{id}/token", "").text_at("token"))
    expect spare.get("/accounts").status() == 200

    for account in json.parse(bo.get("/accounts").body).at("items").items() {
      if account.at("name").text() != "ann" { continue }
      expect bo.post("/accounts/{account.at("id").int()}/token", "").status() == 201
    }

    expect thief.get("/accounts").status() == 401 and spare.get("/accounts").status() == 401
  })
}

// ## Tokens

test "only admins hand out tokens, and a new token ends the last one" {
  with_server(() => {
    ann = designer()
    expect ann.get("/fonts").status() == 200 and anonymous().get("/fonts").status() == 401
    expect ann.post("/accounts", `{"name":"bo","role":"admin"}`).status() == 403
    expect ann.post("/accounts/2/token", "").status() == 403
    expect replace_token(2).status() == 201
    expect ann.get("/fonts").status() == 401
  })
}

test "whoever stole an admin's token can't get a new one once it's been replaced" {
  with_server(() => {
    reply =
      send_while_revoked("ann", :admin, thief => thief.post("/accounts/2/token", `{        }`))
    expect reply.status() == 401
  })
}

test "no route, even one that's added later, serves a token that's replaced as its request arrives" {
  with_kerned_font(() => {
    for (method, path) in every_route() {
      if path == "/healthz" { continue }
      reply = send_while_revoked("ann", :admin, ann => ann.call(method, path, `{        }`))
      expect reply.status() == 401
    }
  })
}

test "a change is refused if its token is replaced while it waits for the font" {
  with_kerned_font(() => {
    (ann, original) = (designer(), stored_rows())
    replies = send_while_held(
      :font_lock,
      () => send_together(ann, Change.all),
      () => { expect replace_token(2).status() == 201 },
    )

    expect replies.map(reply => reply.status()) == Change.all.map(_ => 401)
    expect stored_rows() == original
  })
}

test "if two admins replace each other's tokens at once, the second is refused" {
  with_server(() => {
    admins = [add_account("ann", :admin), add_account("bo", :admin)]
    statuses = simulate(only: [], () => tasks.map_index(2, task => {
      admins[task].with_slow_body(1s).post("/accounts/{3 - task}/token", `{        }`).status()
    }))

    expect statuses.sorted() == [201, 401]
  })
}
