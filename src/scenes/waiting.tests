// Which requests may wait for which.
import sql
import tasks
import server/scenarios { wait }
import ../main { with_server }
import ./helpers/changes { Change, preview_release, release_plan, send_together }
import ./helpers/client {
  add_account, admin, change_nothing, every_route, look_up, replace_token, revision_of, words,
}
import ./helpers/fixtures { kerned_font, start_alder, with_kerned_font }
import ./helpers/rows { execute, send_while_held, stored_rows }
import ./helpers/steps { plan_of }

with main

// ## Helpers

// Adds `count` fonts after the first, and has `lock` hold them for `time`. Each is sent three
// changes, and `meanwhile` is run once those are all waiting. They have to be made in the end.
fn with_busy_fonts(count: Int, lock: sql.Statement, time: Duration, meanwhile: concurrent fn()) {
  execute("insert into font (name) select 'Busy ' || generate_series(1, {count})")
  replies = send_while_held(
    :locks_of([lock]),
    () => tasks.map_index(count * 3, at => change_nothing(2 + at / 3, 5m)),
    () => {
      meanwhile()
      wait(time)
    },
  )

  expect replies.all(reply => reply.status() == 200)
  for font in 2..count + 2 { expect revision_of(admin(), font) == 3 }
}

const upload_size = 100_000

// Sends the headers of a request as ann, on each of some new connections, and returns their names.
fn begin_uploads(count: Int, route: Str, framing: Str = "content-length: 100000") -> List<Text> {
  token = replace_token(2).text_at("token")
  connections = List.filled_by(count, at => "upload {at}")
  headers =
    "{route} HTTP/1.1\r\nhost: 127.0.0.1\r\nauthorization: Bearer {token}\r\n{framing}\r\n\r\n"
  _ = tasks.map(connections, connection => scenarios.write_bytes(connection, headers, 500ms))
  connections
}

// Sends more every 20 s, and returns how long it took the server to end each upload, up to 5 m.
fn trickle(connections: [Text], more: Str = " ") -> List<Duration> {
  began = Clock.monotonic()
  tasks.map(connections, connection => {
    while Clock.monotonic() - began < 5m {
      reply = scenarios.write_bytes(connection, more, 20s)
      if reply.bytes().starts_with("HTTP/1.1 4") or reply.is_closed() { break }
    }

    Clock.monotonic() - began
  })
}

// ## Busy fonts

test "whichever changes wait for a font, the rest of the service goes on, and they all get a turn" {
  change = each(Change.all)
  with_kerned_font(() => {
    replies = send_while_held(
      :font_lock,
      () => send_together(admin(), List.filled(20, change)),
      () => {
        impatient = admin().with_timeout(500ms)
        expect look_up(impatient, "Y", "o").end is :status(200)
        expect impatient.get("/fonts/1/classes").end is :status(200)
        expect impatient.post("/fonts", `{"name":"Birch"}`).end is :status(201)
        expect impatient.post("/fonts/2/glyphs", `{"glyphs":[{"name":"A"}]}`).end is :status(201)
        expect impatient.post("/accounts", `{"name":"rex","role":"reviewer"}`).end is :status(201)
      },
    )

    // Most can only be made once, and then find a name missing or taken.
    first = replies.map(reply => reply.status()).min() else panic("there are twenty")
    again = change.send(admin()).status()
    expect first / 100 == 2
    expect replies.map(reply => reply.status()).sorted() == [first] + List.filled(19, again)
  })
}

test "five busy fonts hold up nothing in another, and thirty hold up no read" {
  count = each(5, 30)
  with_server(() => {
    _ = start_alder()
    with_busy_fonts(count, "select from font where id > 1 for update", 20s, () => {
      impatient = admin().with_timeout(1s)
      expect look_up(impatient, "V", "o").end is :status(200)
      expect impatient.get("/fonts/1/records").end is :status(200)
      expect impatient.post("/fonts/1/previews", plan_of("remove W")).end is :status(200)
      if count == 5 { expect change_nothing().end is :status(200) }
    })
  })
}

test "by default seven fonts are changed at once, and an eighth's change waits, but not its lookup" {
  locked = each(6, 7)

  // A scene's database would set SQL_POOL, and an empty setting is the same as none.
  with_server(settings: ["SQL_POOL="], () => {
    _ = start_alder()
    execute("insert into font (name) select 'Busy ' || generate_series(1, 7)")
    (others, own) = send_while_held(
      :locks_of(["select from font where id between 2 and {1 + locked} for update"]),
      () => tasks.all(
        () => tasks.map_index(locked, at => change_nothing(2 + at, 1m)),
        () => {
          wait(2s)
          change_nothing(1, 1m)
        },
      ),
      () => {
        // Alder's change is sent a second after this begins.
        wait(1500ms)
        expect look_up(admin().with_timeout(500ms), "V", "o").end is :status(200)
        expect revision_of(admin()) == if locked == 6 { 5 } else { 4 }
        wait(20s)
        expect revision_of(admin()) == if locked == 6 { 5 } else { 4 }
      },
    )

    expect others.all(reply => reply.status() == 200) and own.status() == 200
    expect revision_of(admin()) == 5
  })
}

test "no read, even one that's added later, waits for changes, which wait as long as they have to" {
  set_time_limit(5m)
  (connections, count) = each((16, 8), (16, 100), (8, 8), (4, 8))
  with_server(settings: ["SQL_POOL={connections}"], inserts: [kerned_font], () => {
    with_busy_fonts(count, "update font set name = name where id > 1", 2m, () => {
      impatient = admin().with_timeout(1s)
      for font in words("1 2") {
        for (method, path) in every_route(font) {
          if method != "GET" { continue }
          status = if path.ends_with("/spacing") { 400 } else { 200 }  // It has no pair.
          expect impatient.get(path).end == :status(status)
        }
      }

      expect look_up(impatient, "Y", "o").end is :status(200)
      expect impatient.post("/fonts/1/previews", release_plan).end is :status(200)
      expect impatient.post("/accounts/1/token", "").end is :status(201)
    })
  })
}

// ## Previews

test "a preview doesn't wait for a change that's being saved, nor for those behind it" {
  with_kerned_font(() => {
    original = preview_release().body

    // The first plan has written its classes, and the others wait for their turns.
    reply = send_while_held(
      :font_rows,
      () => tasks.map_index(6, _ => Change.plan.send(admin())).min_by(each => each.status())
        else panic("there are six"),
      () => {
        expect admin().with_timeout(500ms).post("/fonts/1/previews", release_plan).body == original
      },
    )

    expect reply.body == original.replace(`"revision":0`, `"revision":1`)
  })
}

test "a change doesn't wait its turn behind previews" {
  with_kerned_font(() => {
    // The previews stop as they load the records, which adding a glyph doesn't need.
    reply = send_while_held(
      :locks_of(["lock table kerning_record"]),
      () => tasks.map_index(6, _ => preview_release())[0],
      () => {
        expect Change.add_glyphs.send(admin().with_timeout(500ms)).end is :status(201)
      },
    )

    expect reply.int_at("revision") == 0 and revision_of(admin()) == 1
  })
}

// ## Unfinished uploads

test "uploads that trickle in hold up no change, and are ended after three minutes" {
  (count, is_replaced) = (each(3, 10), each(true, false))
  with_server(() => {
    _ = start_alder()
    uploads = begin_uploads(count, "POST /fonts/1/records")
    if is_replaced { expect replace_token(2).status() == 201 }
    expect change_nothing().end is :status(200)
    expect trickle(uploads).all(took => took < 182s and (is_replaced or took > 178s))
    expect revision_of(admin()) == 5
  })
}

test "slow uploads are saved once they're finished, unless their token has been replaced" {
  is_replaced = each(true, false)
  with_server(() => {
    _ = start_alder()
    uploads = begin_uploads(3, "POST /fonts/1/records")
    expect change_nothing().end is :status(200)
    if is_replaced { expect replace_token(2).status() == 201 }
    wait(each(5s, 55s))

    body = `{"records":[{"left":"V","right":"o","value":-5}]}`.pad_end(upload_size)
    replies = tasks.map(uploads, upload => scenarios.write_bytes(upload, body, 5s))
    (status, revision, spacing) = if is_replaced { (401, 5, -40) } else { (200, 8, -5) }
    expect replies.all(reply => reply.bytes().starts_with("HTTP/1.1 {status}"))
    expect revision_of(admin()) == revision
      and look_up(admin(), "V", "o").int_at("spacing") == spacing
  })
}

test "a body that takes nearly three minutes leaves its change time to wait for the font" {
  with_kerned_font(() => {
    slow = admin().with_slow_body(170s).with_timeout(5m)
    body = `{"records":[]}`.pad_end(upload_size)
    reply = send_while_held(:font_rows, () => slow.post("/fonts/1/records", body), () => wait(4m))
    expect reply.status() == 200
  })
}

// The server reads a small body, a large one and one of no stated size at different points.
test "no route, even one that's added later, waits for a body for long or in anyone else's way" {
  set_time_limit(5m)
  (framing, more) = each(
    ("content-length: 1000", " "),
    ("content-length: 100000", " "),
    ("transfer-encoding: chunked", "1\r\n \r\n"),
    ("content-length: 10000000", " ".repeat(100_000)),
  )
  with_kerned_font(() => {
    _ = add_account("ann", :admin)
    for (method, path) in every_route() {
      if path == "/healthz" { continue }
      uploads = begin_uploads(20, "{method} {path}", framing)
      impatient = admin().with_timeout(1s)
      large = `{"records":[]}`.pad_end(upload_size)
      expect impatient.post("/fonts/1/records", large).end is :status(200)
      expect change_nothing().end is :status(200)
      expect impatient.post("/accounts", `{"name":"rex","role":"reviewer"}`).end is :status(201)

      original = stored_rows()
      expect trickle(uploads, more).all(took => took < 182s) and stored_rows() == original
      for upload in uploads { scenarios.close(upload) }
    }
  })
}
