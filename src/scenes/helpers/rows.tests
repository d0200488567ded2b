// Reading, writing and locking the database behind the server's back.
import sql
import tasks
import server/db { Db }
import server/owned
import server/scenarios { wait }
import server/test_db
import ../../access

pub const every_row: Sql = """
  select font_id, 'glyph' as kind, glyph::text from glyph
  union all select font_id, 'component', component::text from component
  union all select font_id, 'class', kerning_class::text from kerning_class
  union all select font_id, 'member', class_member::text from class_member
  union all select font_id, 'record', kerning_record::text from kerning_record
  union all select id, 'font', font::text from font
  order by 1, 2, 3
  """

pub fn stored_rows(font: Str = "1") -> List<List<Text?>> {
  test_db.rows(every_row).filter(row => row[0] == font)
}

// Leaves out the font's own row, whose revision goes up even if nothing else changes.
pub fn contents(rows: [List<Text?>]) -> List<List<Text?>> { rows.filter(row => row[1] != "font") }

pub fn execute(statement: sql.Statement) {
  with db.Pool = db.new_pool(), Db = test_db.of_scene() { _ = db.execute(statement) }
}

// What another connection holds. Font 1's lock stops a change before it begins, as a long change on
// another copy of the server would. The fonts' rows stop one once it has done all of its work, and
// has only to raise the revision.
pub type Held = font_lock | font_rows | locks_of(List<sql.Statement>)

// Takes those locks in a transaction, and commits once `send` is waiting and `meanwhile` has run.
pub fn send_while_held<R: Owned>(
  held: Held,
  send: concurrent fn() -> R,
  meanwhile: concurrent fn(),
) -> R {
  var holder = test_db.of_scene()
  holder.idle_transaction_timeout = 5m
  (_, replies) = tasks.all(
    () => with db.Pool = db.new_pool(), Db = holder {
      db.transaction_no_retry(tx => {
        match held {
          :font_lock => tx.lock(owned.any_tenant<access.Font>("1"))
          :font_rows => tx.execute("update font set name = name")
          :locks_of(statements) => for statement in statements { tx.execute(statement) }
        }

        _ = tx.one<Int>("select 1")  // Those are only sent with a read.
        wait(2s)
        meanwhile()
      })
    },
    () => {
      wait(1s)
      send()
    },
  )

  replies
}
