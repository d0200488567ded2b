// Reorganizations, sent to their own routes or as plans.
import json
import server/scenarios { Reply, TestClient }
import ../../reports
import ./client { refusal, words }
import ./rows { stored_rows }

// ## Writing steps

// A step is written as one of these, and ; separates a plan's steps:
//   create SIDE NAME GLYPH…      merge SIDE INTO CLASS…        move SIDE TO GLYPH…, where - is none
//   delete SIDE NAME             split SIDE FROM INTO GLYPH…   remove GLYPH… SIDE/CLASS…
pub fn body_of(step: Str) -> Text {
  parts = words(step)
  body = json.object().text("side", parts[1])
  match parts[0] {
    "create" => body.text("name", parts[2]).put("glyphs", parts[3..]).finish()
    "delete" => body.text("name", parts[2]).finish()
    "merge" => body.text("into", parts[2]).put("classes", parts[3..]).finish()
    "split" =>
      body.text("class", parts[2]).text("into", parts[3]).put("glyphs", parts[4..]).finish()
    "move" =>
      body.text("to", parts[2]).put("glyphs", parts[3..]).finish().replace(`"to":"-"`, `"to":null`)
    else => removal_of(parts[1..])
  }
}

pub fn plan_of(steps: Str) -> Text {
  objects = steps.split(';').map(step => `{"` + words(step)[0] + `":` + body_of(step) + "}")
  `{"steps":[` + objects.join(",") + "]}"
}

fn removal_of(named: [Text]) -> Text {
  (classes, glyphs) = classes_and_glyphs(named)
  var body = json.object()
  if not glyphs.is_empty() { body = body.put("glyphs", glyphs) }
  if not classes.is_empty() { body = body.put("classes", classes) }
  body.finish()
}

pub data NamedClass is json.Json { side: Text, name: Text }

// A removal is written as in "left/V o", which names the left class V and the glyph o.
pub fn classes_and_glyphs(named: [Text]) -> (List<NamedClass>, List<Text>) {
  classes = named.filter_map(word => {
    (side, name) = word.cut('/')
    NamedClass { side, name: try name }
  })

  (classes, named.filter(word => not word.has('/')))
}

// ## Sending them

// Sends the step to its own route.
pub fn send_step(client: TestClient, step: Str, query: Str = "") -> Reply {
  parts = words(step)
  route = match parts[0] {
    "delete" => return client.delete("/fonts/1/classes/{parts[1]}/{parts[2]}{query}")
    "create" => "classes"
    "merge" => "merges"
    "split" => "splits"
    "move" => "moves"
    else => "removals"
  }

  client.post("/fonts/1/{route}{query}", body_of(step))
}

pub fn plan(client: TestClient, steps: Str) -> Reply { send_plan(client, plan_of(steps)) }

// Previews the plan first. That has to change nothing, and show just what the plan then does.
pub fn send_plan(client: TestClient, body: Str, query: Str = "") -> Reply {
  original = stored_rows()
  preview = client.post("/fonts/1/previews{query}", body)
  expect stored_rows() == original

  reply = client.post("/fonts/1/plans{query}", body)
  expect reply.status() == preview.status()
  if reply.status() == 200 {
    report = json.decode<reports.Report>(reply.body)
    expect preview.body == json.encode(reports.Report { ..report, revision: report.revision - 1 })
  } else {
    expect preview.body == reply.body and stored_rows() == original
  }

  reply
}

// ## Reading a plan's reply

pub fn step_refusal(reply: Reply) -> Text { "{refusal(reply)} at {reply.int_at("step")}" }

// As in "revision 5: +1 -1 = 2, and 0 more".
pub fn counts_in(reply: Reply) -> Text {
  report = json.decode<reports.Report>(reply.body)
  "revision {report.revision}: +{report.written} -{report.discarded} = {report.records}, and {report.more} more"
}

pub fn classes_in(reply: Reply) -> List<Text> {
  json.decode<reports.Report>(reply.body).classes
    .map(class => "{class.side} {class.name}: {class.glyphs.join(" ")}")
}

pub fn changes_in(reply: Reply) -> List<Text> {
  json.parse(reply.body).at("changes").items().map(change => {
    (left, right) = (change.at("left").text(), change.at("right").text())
    "{left} {right} {change.at("from").json()} {change.at("to").json()}"
  })
}
