// Designers who work at the same time.
import json
import tasks
import ./helpers/changes { Change, outcome_of, send_together }
import ./helpers/client { add_account, admin, classes_of, designer, look_up }
import ./helpers/fixtures { with_kerned_font, with_plain_font }
import ./helpers/model { Export, export }
import ./helpers/steps { send_step }
import ../main

with main

// What two changes come to if one waits for the other, in either order.
fn outcomes_in_turn(first: Change, second: Change) -> List<(List<Text>, Export?)> {
  [
    outcome_of(() => [first.send(admin()), second.send(admin())]),
    outcome_of(() => [second.send(admin()), first.send(admin())].reversed()),
  ]
}

test "any two changes at the same time end as if one had waited for the other" {
  set_time_limit(5m)
  first = each(Change.all)
  second = each(Change.all[Int(first)..])
  expect outcomes_in_turn(first, second)
    .has(outcome_of(() => send_together(admin(), [first, second])))
}

test "in whatever order the server's tasks run, a reorganization loses no other designer's work" {
  set_time_limit(5m)
  (first, second) = each((Change.write_records, Change.move), (Change.merge, Change.remove))
  in_turn = outcomes_in_turn(first, second)
  expect in_turn.has(outcome_of(() => simulate(only: [], () => send_together(admin(), [
    first,
    second,
  ]))))
}

test "reorganizations at the same time all take effect, and a reviewer never sees one half done" {
  with_kerned_font(() => {
    (ann, bo) = (designer(), add_account("bo", :designer))
    rex = add_account("rex", :reviewer)
    original = export(ann)
    statuses = simulate(only: [], () => tasks.map_index(5, task => match task {
      0 => send_step(ann, "merge left V V Y").status()
      1 => send_step(bo, "merge right O A O").status()
      2 => send_step(ann, "move left V T").status()
      3 => send_step(bo, "remove e").status()
      else => {
        for _ in 0..4 { expect look_up(rex, "Y", "o").int_at("spacing") == -90 }
        200
      }
    }))

    expect statuses.all(status => status == 200)
    expect classes_of(ann) == "left V: T V W Y, right O: A Aacute c o"
    expect export(ann).keeps_spacing_of(original)
  })
}

test "of two designers who race for one glyph, just one wins" {
  with_plain_font(() => {
    (ann, bo) = (designer(), add_account("bo", :designer))
    classed =
      tasks.map_index(2, task => send_step([ann, bo][task], "create left T{task} T").status())
    expect classed.sorted() == [201, 409]

    ogonek = `{"glyphs":[{"name":"eogonek","components":["e"]}]}`
    statuses = tasks.map_index(2, task => {
      if task == 0 {
        send_step(ann, "remove e").status()
      } else {
        bo.post("/fonts/1/glyphs", ogonek).status()
      }
    })

    expect statuses == [200, 404] or statuses == [409, 201]
  })
}

test "two designers can't build two glyphs from each other" {
  with_kerned_font(() => {
    statuses = simulate(only: [], () => tasks.map([("T", "V"), ("V", "T")], ((glyph, base)) => {
      body = json.object().put("components", [base]).finish()
      admin().put("/fonts/1/glyphs/{glyph}/components", body).status()
    }))

    expect statuses.sorted() == [204, 409]
  })
}
