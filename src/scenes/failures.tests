// Whatever fails, a change is saved whole or not at all.
import sim
import sql
import server/scenarios { Reply, checkpoint, kill, start }
import server/test_db
import ../main { with_server }
import ./helpers/changes { Change, outcome_of }
import ./helpers/client { admin, classes_of, designer, kern, records_of, revision_of, words }
import ./helpers/fixtures { kerned_font, with_kerned_font }
import ./helpers/model { export }
import ./helpers/rows { contents, execute, stored_rows }
import ./helpers/steps { send_step }

with main

// ## Helpers

// One simulation only gets through about 250 faults, so each tries one share of the kinds.
table share_of(kind: sim.FaultKind) -> Int {
  :lost_request or :lost_reply or :silence => 0
  :crash or :process_crash or :power_loss or :torn_power_loss => 1
  else                                     => 2
}

// Sends the change under faults, and then again with the same key. Returns the second reply.
fn send_through_faults(change: Change, share: Int) -> Reply {
  original = stored_rows()
  retrying = admin().with_header("idempotency-key", "once")
  others = sim.FaultKind.all.filter(kind => share_of(kind) != share)
  first = simulate(except: others, () => change.send(retrying))
  kill()
  start([])
  meanwhile = stored_rows()

  second = change.send(retrying)
  expect meanwhile == stored_rows() or (meanwhile == original and first.end is not :status(200))
  second
}

// Each statement that writes counts down `writes_left`, and the one that takes it to 0 fails. A
// sequence isn't rolled back.
const failing_writes: Sql = """
  create sequence writes_left increment -1 minvalue -1000 maxvalue 1000 start -1;
  create function count_down() returns trigger language plpgsql as
    'begin if nextval(''writes_left'') = 0 then raise ''this write fails''; end if; return null; end';
  create trigger fault after update on font execute function count_down();
  create trigger fault after insert or delete on glyph execute function count_down();
  create trigger fault after insert or delete on component execute function count_down();
  create trigger fault after insert or delete on kerning_class execute function count_down();
  create trigger fault after insert or delete on class_member execute function count_down();
  create trigger fault after insert or delete on kerning_record execute function count_down()
  """

const sabotage_functions: Sql = """
  create function skip_row() returns trigger language plpgsql as 'begin return null; end';
  create function add_one() returns trigger language plpgsql
    as 'begin new.value = new.value + 1; return new; end';
  create function delete_other_record() returns trigger language plpgsql as
    'begin if pg_trigger_depth() = 1 then delete from kerning_record where value = 7; end if; return null; end'
  """

// Each makes one statement of a reorganization do the wrong thing, without an error.
fn sabotages() -> List<sql.Statement> {
  [
    "create trigger bug before insert on kerning_record for each row execute function skip_row()",
    "create trigger bug before update on kerning_record for each row execute function skip_row()",
    "create trigger bug before delete on kerning_record for each row execute function skip_row()",
    "create trigger bug before insert on kerning_record for each row execute function add_one()",
    "create trigger bug after delete on kerning_record execute function delete_other_record()",
    "create trigger bug before insert on class_member for each row execute function skip_row()",
    "create trigger bug before delete on glyph for each row execute function skip_row()",
  ]
}

// ## Crashes, outages and lost messages

test "whatever fails, a merge is saved whole or not at all, and a retry makes it once" {
  set_time_limit(10m)
  share = each(0..3)
  with_kerned_font(() => {
    expect send_through_faults(:merge, share).body == `{"written":3,"discarded":4,"records":4}`
    expect classes_of(admin()) == "left Diagonal: V W Y, right A: A Aacute, right O: c e o"
    expect records_of(admin()) == "@Diagonal @A -70, @Diagonal @O -40, Y @O -90, Y c -40"
    expect revision_of(admin()) == 1
  })
}

test "whatever fails, a removal is saved whole or not at all, and a retry makes it once" {
  set_time_limit(10m)
  share = each(0..3)
  with_kerned_font(() => {
    expect send_through_faults(:remove, share).body == `{"written":1,"discarded":3,"records":2}`
    font = export(admin())
    expect font.glyphs == words("T V W Y a acute c") and font.components.is_empty()
    expect font.members("right", "O") == words("c")
    expect records_of(admin()) == "@V @O -40, @Y @O -40"
    expect font.revision == 1
  })
}

test "whatever fails, a plan is saved whole or not at all, and a retry gets its reply" {
  set_time_limit(10m)
  share = each(0..3)
  undisturbed = outcome_of(() => [Change.plan.send(admin())])
  expect outcome_of(() => [send_through_faults(:plan, share)]) == undisturbed
}

// ## Writes that fail or go wrong

test "whichever of its writes fails, a change of any kind leaves nothing behind" {
  change = each(Change.all)
  with_server(inserts: [kerned_font, failing_writes], () => {
    original = stored_rows()
    for failing in 1..20 {
      execute("select setval('writes_left', {failing})")
      status = change.send(admin()).status()
      if status / 100 == 2 {
        // It only got through because it has fewer writes than that.
        expect test_db.rows("select last_value from writes_left")[0][0] == "1"
        expect failing > 1 and contents(stored_rows()) != contents(original)
        return
      }

      expect status == 500 and stored_rows() == original
    }

    panic("no change has that many writes")
  })
}

test "a reorganization that isn't saved as it was worked out is rolled back" {
  at = each(0..sabotages().size)
  with_server(inserts: [kerned_font, sabotage_functions], () => {
    ann = designer()
    expect kern(ann, "A a 7, V o -40").status() == 200
    original = stored_rows()
    execute(sabotages()[at])

    // The move adds records, changes @Y @O and deletes V o. It empties no class, or a foreign key
    // would notice a record that was left behind before the server did.
    since = checkpoint()
    is_about_glyphs = at == sabotages().size - 1
    reply = if is_about_glyphs {
      send_step(ann, "remove W")
    } else {
      send_step(ann, "move left Y W T")
    }

    expect reply.status() == 500 and stored_rows() == original
    expect since.was_logged("wasn't saved as it was worked out")
  })
}
