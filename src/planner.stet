// A font can grow from nothing to its largest in one request, so Postgres's statistics say nothing
// about it, and a connection keeps the plans that it made for other fonts. These leave Postgres
// only plans that suit a font of any size. database.stet's indexes do the rest.
import error
import server/db { Tx }

// For the rest of the transaction, rows are read by an index and joined by hashing. A join reads
// all of the font's rows once, so look up single rows with a subquery.
pub fn restrict(edit tx: Tx) {
  _ = tx.all<Text>("""
    select set_config(name, value, true) from (values
      ('enable_seqscan', 'off'), ('enable_bitmapscan', 'off'), ('enable_nestloop', 'off'),
      ('enable_mergejoin', 'off'), ('jit', 'off'), ('max_parallel_workers_per_gather', '0')
    ) setting (name, value)
    """)
}

// For a statement that reads all of a font's records. That's five times as fast in the order that
// they're stored as in their index's.
pub fn in_stored_order<R>(edit tx: Tx, send: fn(edit Tx) -> R fails error.Error) -> R {
  use_bitmaps(edit tx, true)
  answer = send(edit tx)
  use_bitmaps(edit tx, false)
  answer
}

fn use_bitmaps(edit tx: Tx, is_on: Bool) {
  _ = tx.all<Text>("""
    select set_config('enable_bitmapscan', {is_on}::boolean::text, true)
    union all select set_config('enable_indexscan', {not is_on}::boolean::text, true)
    """)
}
