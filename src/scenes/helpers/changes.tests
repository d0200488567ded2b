// One request for each route that changes a font, so that a rule can be tried on all of them.
import tasks
import server/scenarios { Reply, TestClient }
import ./client { admin, kern }
import ./fixtures { with_kerned_font }
import ./model { Export, export }
import ./steps { send_step }

pub type Change =
  | add_glyphs
  | replace_components
  | write_records
  | delete_record
  | create_class
  | delete_class
  | merge
  | split
  | move
  | remove
  | remove_by_class
  | plan

// It has every kind of step, and makes a class that's gone by the end.
pub const release_plan: Str = `{"steps":[{"merge":{"side":"left","classes":["V","Y"],"into":"Diagonal"}},{"split":{"side":"left","class":"Diagonal","glyphs":["W"],"into":"W"}},{"create":{"side":"left","name":"V","glyphs":["T"]}},{"move":{"side":"left","glyphs":["W"],"to":"V"}},{"delete":{"side":"right","name":"O"}},{"remove":{"glyphs":["Aacute"]}}]}`

// No change or preview takes any of these.
pub const bad_queries: Str = """
  revision=x revision= revision revision=-1 revision=%2B0 revision=0&revision=0 Revision=0
  preview=true dry_run preview= =true revision=0&limit=1 after=&revision=0 revision=0;preview=true
  """

// The step that it takes, if it's one of those.
pub table Change.step(self) -> Str? {
  :create_class    => "create left A A Aacute"
  :delete_class    => "delete right O"
  :merge           => "merge left Diagonal V Y"
  :split           => "split left V W W"
  :move            => "move right O A Aacute"
  :remove          => "remove A Aacute e o"
  :remove_by_class => "remove left/V right/A e o"
  :add_glyphs or :replace_components or :write_records or :delete_record or :plan => none
}

// Each is valid in the kerned font, and changes as many tables as its route can.
pub fn Change.send(self, client: TestClient, query: Str = "") -> Reply {
  match self {
    :add_glyphs => client.post(
      "/fonts/1/glyphs{query}",
      `{"glyphs":[{"name":"eacute","components":["e","acute"]}]}`,
    )
    :replace_components =>
      client.put("/fonts/1/glyphs/Aacute/components{query}", `{"components":["A","T"]}`)
    :write_records => kern(client, "@V @O -45, Y e -15", query)
    :delete_record => client.delete("/fonts/1/records/Y/c{query}")
    :plan => client.post("/fonts/1/plans{query}", release_plan)
    else => send_step(client, @step() else panic("any other change is a step"), query)
  }
}

pub fn send_together(client: TestClient, changes: [Change]) -> List<Reply> {
  tasks.map(changes, change => change.send(client))
}

// Runs `work` on a new font, and returns its replies and the font that it leaves.
pub fn outcome_of<E>(work: fn() -> List<Reply> fails E) -> (List<Text>, Export?) {
  var replies = List<Text>(), font: Export? = none
  with_kerned_font(() => {
    replies = work().map(reply => "{reply.status()} {reply.body}")
    font = export(admin())
  })

  (replies, font)
}

pub fn preview_release(query: Str = "") -> Reply {
  admin().with_timeout(5s).post("/fonts/1/previews{query}", release_plan)
}
