// The path that every change to a font takes, in order:
//
// 1. The caller is admitted with no lock, so that nobody sends a large body only to be refused.
// 2. The body arrives. An upload has no turn yet, so it's in nobody's way.
// 3. The change waits for its turn, and only then takes a connection and begins its transaction.
// 4. It takes the font's lock, which orders it among the changes of every copy of the server.
// 5. Its token is checked again, since it may have been replaced during those waits.
// 6. A repeat of an Idempotency-Key gets its first reply, and goes no further.
// 7. The body is decoded, and then the revision is checked. The lock keeps the font at that
//    revision.
// 8. The handler makes the change, and the revision is raised in the same transaction.
import error
import json
import type_parts
import server/db { Tx }
import server/http { SignedIn }
import server/marks
import server/repeats
import server/row_ids
import server/verbs { Caller }
import ./access { Bearer, Designer, LockedFont }
import ./revisions { Expected }
import ./schema
import ./turns

// Like `router.change`, for a route that changes a font.
pub inline fn add_route<A: record of http.Input, R: Owned + row_ids.Searchable + verbs.Outcome of db.Recorded>(
  edit router: http.Router<Bearer>,
  route: Route<A>,
  handler: pure fn(
    LockedFont,
    edit Tx,
    ..A,
  ) -> R fails error.Error | json.Error allowing marks.InTx,
) {
  from handler

  keys = router.use_of_keys<R>(:optional)
  router.writes(
    route.planned,
    call => {
      key = repeats.key_sent(call, keys)
      turns.in_turn(call.inputs<ToChange>().font_id, () => {
        // This runs Changer.admit, and answers a repeat.
        verbs.change_once<http.Router<Bearer>, Changer, A, R, json.Error>(
          call,
          key,
          keys,
          (changer, tx) => {
            inputs = call.inputs<A>()
            revisions.check(edit tx, changer.font.open, changer.expected)
            reply = handler(changer.font, edit tx, ..inputs)

            // This comes last, since a request to add a font of the same name waits for the row.
            revisions.raise(edit tx, changer.font)
            reply
          },
        )
      })
    },
    before_body: call => admit_without_lock(call),
  )
}

// A snapshot takes no lock, even when it's asked to.
fn admit_without_lock(call: http.Call<SignedIn<Bearer>>) {
  _ = db.snapshot(tx => Changer.admit(call.verified(), call.inputs<ToChange>(), edit tx))
}

data ToChange { font_id: Int, request: http.Request, expected: http.Later<Expected> }

// A designer who has a font's lock. `admit` can't check the revision, since it runs for repeats
// too.
check Changer { font: LockedFont, expected: Expected }

Changer is Caller<Bearer> {
  checks = Designer.checks + ["font"]
  role = Designer.role
  fn admit(take by: SignedIn<Bearer>, given: ToChange, edit tx: Tx) -> Changer {
    schema.restrict_planner(edit tx)
    font = access.find_font(edit tx, given.font_id)
    revisions.refuse_other_parameters(given.request)
    expected = given.expected.read()
    Changer { font: access.lock_and_check_token(edit tx, font, by), expected }
  }
}

type Planned = http.Planned<http.Writes, SignedIn<Bearer>>

// A method and a path under /fonts/:font_id, whose handler reads A from the request.
pub type Route<A> { planned: read Planned }

pub Route<A: record of http.Input> is FromLiteral<()> {
  fn plan(pieces: [Str], _known: [type_parts.Nothing?]) -> Planned fails type_parts.Refused {
    http.plan<http.Writes, Bearer, SignedIn<Bearer>>(
      pieces[0],
      Changer.checks,
      http.taken_by<A>,
      http.taken_by<ToChange>,
      Changer.role,
    )
  }

  fn fill(plan: Planned, .._holes: ()) -> Route<A> { Route { planned: plan } }
}
