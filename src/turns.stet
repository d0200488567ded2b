// A change waits for its font's lock with a database connection in hand. So only one for each font
// gets that far, in only so many fonts. The rest wait here, which leaves connections for reads.
import error
import json
import settings
import type_parts
import server/db { Tx }
import server/http { SignedIn }
import server/marks
import server/repeats
import server/row_ids
import server/slots
import server/verbs { Caller }
import ./access { Bearer, FontChanger, ToChange }

// How long a request about one font may take once its body has arrived, with all its waits.
pub const time_limit = 3m

// How many fonts can be changed at once.
pub type Places { count: Int }

// Transactions may use all but two of the connections, and changes get half of those.
pub fn Places.from_settings() -> Places {
  connections = settings.int("SQL_POOL", 1) else 16
  Places { count: max((connections - 2) / 2, 1) }
}

// Like `router.change`, but the transaction waits for its turn. That's only asked for once the body
// has arrived, so an upload is in nobody's way.
pub inline fn change<A: record of http.Input, R: Owned + row_ids.Searchable + verbs.Outcome of db.Recorded>(
  edit router: http.Router<Bearer>,
  route: Route<A>,
  handler: pure fn(
    FontChanger,
    edit Tx,
    ..A,
  ) -> R fails error.Error | json.Error allowing marks.InTx,
) {
  from handler

  keys = router.use_of_keys<R>(:optional)
  router.writes(
    route.planned,
    call => {
      key = repeats.key_sent(call, keys)
      in_turn(call.inputs<ToChange>().font_id, () => {
        verbs.change_once<http.Router<Bearer>, FontChanger, A, R, json.Error>(
          call,
          key,
          keys,
          (changer, tx) => handler(changer, edit tx, ..call.inputs<A>()),
        )
      })
    },
    before_body: call => refuse_early(call),
  )
}

// So that nobody sends a large body to a font that isn't there. A snapshot takes no lock.
fn refuse_early(call: http.Call<SignedIn<Bearer>>) {
  _ = db.snapshot(tx => FontChanger.admit(call.verified(), call.inputs<ToChange>(), edit tx))
}

// The font's own turn comes first, so that a busy font takes just one of the shared places.
fn in_turn<E>(font: Int, work: fn() -> http.Response fails E) -> http.Response {
  places = settings.Given<Places>.get().count
  in_place("font {font}", 1, () => in_place("fonts", places, work))
}

fn in_place<E>(queue: Str, places: Int, work: fn() -> http.Response fails E) -> http.Response {
  slots.run_when_free(queue, () => places, time_limit, work)
    else fail error.unavailable(code: "font_busy")
}

type Planned = http.Planned<http.Writes, SignedIn<Bearer>>

// A method and a path under /fonts/:font_id, whose handler reads A from the request.
pub type Route<A> { planned: read Planned }

pub Route<A: record of http.Input> is FromLiteral<()> {
  fn plan(pieces: [Str], _known: [type_parts.Nothing?]) -> Planned fails type_parts.Refused {
    http.plan<http.Writes, Bearer, SignedIn<Bearer>>(
      pieces[0],
      FontChanger.checks,
      http.taken_by<A>,
      http.taken_by<ToChange>,
      FontChanger.role,
    )
  }

  fn fill(plan: Planned, .._holes: ()) -> Route<A> { Route { planned: plan } }
}
