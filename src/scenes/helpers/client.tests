// Who calls the server, and how a test sends the commonest requests and reads their replies.
import json
import server/scenarios { Reply, TestClient, as_user }
import ../../access { Role }
import ../../main { admin_token }

pub fn words(text: Str) -> List<Text> { text.words().map(word => Text(word)) }

// ## Accounts

pub fn with_token(name: Str, token: Str) -> TestClient {
  as_user(name).with_header("authorization", "Bearer {token}")
}

pub fn admin() -> TestClient { with_token("admin", admin_token) }

pub fn add_account(name: Str, role: Role) -> TestClient {
  body = json.object().text("name", name).text("role", role.name).finish()
  id = admin().post("/accounts", body).int_at("id")
  with_token(name, replace_token(id).text_at("token"))
}

pub fn designer() -> TestClient { add_account("ann", :designer) }

pub fn replace_token(id: Int) -> Reply { admin().post("/accounts/{id}/token", "") }

// ## Requests

// The method and the path of each route that's served, with `id` for each of its parameters.
pub fn every_route(id: Str = "1") -> List<(Text, Text)> {
  scenarios.served_routes()
    .map(((method, pattern)) => (method, scenarios.fill_in_path(pattern, [id])[0]))
}

pub fn add_glyphs(client: TestClient, glyphs: [Text], query: Str = "") -> Reply {
  items = glyphs.map(name => json.object().text("name", name).finish())
  client.post("/fonts/1/glyphs{query}", `{"glyphs":[` + items.join(",") + "]}")
}

// Records are written as in "@T o -80, V A -60".
pub fn kern(client: TestClient, records: Str, query: Str = "") -> Reply {
  items = records.split(',').map(record => {
    [left, right, value] = record.words().list() else panic("a record has three words")
    `{"left":"` + left + `","right":"` + right + `","value":` + value + "}"
  })

  client.post("/fonts/1/records{query}", `{"records":[` + items.join(",") + "]}")
}

// An empty batch, which only raises the revision.
pub fn change_nothing(font: Int = 1, patience: Duration = 1s) -> Reply {
  admin().with_timeout(patience).post("/fonts/{font}/records", `{"records": []}`)
}

pub fn look_up(client: TestClient, left: Str, right: Str) -> Reply {
  client.get("/fonts/1/spacing?left={left}&right={right}")
}

// ## Replies

pub fn refusal(reply: Reply) -> Text { "{reply.status()} {reply.text_at("code")}" }

pub fn is_font_changed(reply: Reply) -> Bool {
  reply.status() == 409
    and reply.body == `{"error":"The font isn't at that revision.","code":"font_changed"}`
}

pub fn names_in(page: Reply) -> Text {
  List.filled_by(page.int_at("items.size"), at => page.text_at("items.{at}.name")).join(" ")
}

pub fn record_at(reply: Reply, path: Str) -> Text {
  "{reply.text_at("{path}.left")} {reply.text_at("{path}.right")} {reply.int_at("{path}.value")}"
}

// ## What font 1 has

pub const lists: List<Text> = ["glyphs", "classes", "records"]

// The revision that all of the font's lists show.
pub fn revision_of(client: TestClient, font: Int = 1) -> Int {
  shown = lists.map(list => client.get("/fonts/{font}/{list}").int_at("revision"))
  expect shown.all(revision => revision == shown[0])
  shown[0]
}

// All of the font's records, sorted.
pub fn records_of(client: TestClient) -> Text {
  page = client.get("/fonts/1/records")
  List.filled_by(page.int_at("items.size"), at => record_at(page, "items.{at}")).sorted().join(", ")
}

// As in "left V: V W, right O: e o".
pub fn classes_of(client: TestClient) -> Text {
  page = client.get("/fonts/1/classes")
  List
    .filled_by(page.int_at("items.size"), at => {
      glyphs = json.decode<List<Text>>(page.json_at("items.{at}.glyphs")).join(" ")
      "{page.text_at("items.{at}.side")} {page.text_at("items.{at}.name")}: {glyphs}"
    })
    .join(", ")
}

// The body of each page of each list, with one item on a page. Each has to be at this revision.
pub fn pages_at(revision: Int, query: Str = "") -> List<Text> {
  var pages = List<Text>()
  for list in lists {
    var after = ""
    loop {
      page = admin().with_timeout(500ms).get("/fonts/1/{list}?limit=1&after={after}&{query}")
      expect page.int_at("revision") == revision
      pages.push(page.body)
      after = json.parse(page.body).at("next").opt_text() else break
    }
  }

  pages
}
