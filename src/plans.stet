// A plan takes many steps as one change, and its records are only worked out after the last.
import json { Json }
import server/db { Tx }
import server/http
import ./access { LockedFont }
import ./catalog { Catalog }
import ./grouping { Grouping }
import ./refusals
import ./reports { Report }
import ./revisions { Expected }
import ./steps { Step }
import ./store

pub fn add_routes(edit router: http.Router<access.Bearer>) {
  revisions.change(edit router, "POST /fonts/:font_id/plans", make_plan)
}

type Steps = List<Step> where 1 <= it.size <= 1000, "must have 1 to 1000 steps"

data Plan is Json { steps: Steps }

fn Plan.apply(self, edit grouping: Grouping, known: Catalog) {
  for at, step in @steps {
    step.apply(edit grouping, known) catch e { fail refusals.at_step(e, at + 1) }
  }
}

fn make_plan(font: LockedFont, edit tx: Tx, plan: Plan) -> Report {
  known = catalog.for_change(edit tx, font, steps.needs_of(plan.steps))
  regrouped = store.regroup(edit tx, font, grouping => plan.apply(edit grouping, known))

  // revisions.change raises the revision once this has returned.
  Report.of(
    regrouped,
    known,
    revisions.current(edit tx, font.open, Expected { revision: none }) + 1,
  )
}
