// A plan takes many steps as one change, and its records are only worked out after the last. A
// preview is the same work, with nothing saved.
import json { Json }
import server/db { Tx }
import server/http
import server/verbs { Verbs }
import ./access { LockedFont, OpenFont }
import ./catalog { Catalog }
import ./changes
import ./grouping { Grouping }
import ./kerning { Kerning }
import ./refusals
import ./reports { Report }
import ./revisions { Expected }
import ./schema
import ./steps { Step }
import ./store

pub fn add_routes(edit router: http.Router<access.Bearer>) {
  changes.add_route(edit router, "POST /fonts/:font_id/plans", make_plan)
  router.read("POST /fonts/:font_id/previews", preview_plan)
}

type Steps = List<Step> where 1 <= it.size <= 1000, "must have 1 to 1000 steps"

data Plan is Json { steps: Steps }

fn Plan.apply(self, edit grouping: Grouping, known: Catalog) {
  for at, step in @steps {
    step.apply(edit grouping, known) catch e { fail refusals.at_step(e, at + 1) }
  }
}

fn make_plan(font: LockedFont, edit tx: Tx, plan: Plan) -> Report {
  claim before Report.of(reported, _, _) {
    last store.regroup returned saved and identical(saved, reported)
  }

  known = catalog.for_change(edit tx, font, steps.needs_of(plan.steps))
  regrouped = store.regroup(edit tx, font, grouping => plan.apply(edit grouping, known))
  Report.of(regrouped, known, revisions.after_change(edit tx, font))
}

// It only holds a connection while it loads, and works on another thread, so that a reviewer's long
// preview holds up nobody.
fn preview_plan(font: OpenFont, request: http.Request, expected: Expected, plan: Plan) -> Report {
  revisions.refuse_other_parameters(request)
  (revision, known, before) = db.snapshot(tx => load_for_preview(edit tx, font, expected, plan))
  request.compute(() => {
    var grouping = copy before.grouping
    plan.apply(edit grouping, known)
    Report.of(store.work_out(before, grouping), known, revision)
  })
}

// Returns the font's revision, with its names and its kerning at that revision.
fn load_for_preview(
  edit tx: Tx,
  font: OpenFont,
  expected: Expected,
  plan: Plan,
) -> (Int, Catalog, Kerning) {
  claim if succeeds and expected.revision is some(number) { number.to_int() == result.0 }

  schema.restrict_planner(edit tx)
  revision = revisions.current(edit tx, font)
  expected.check(revision)
  known = catalog.for_preview(edit tx, font, steps.needs_of(plan.steps))
  (revision, known, store.load(edit tx, font))
}
