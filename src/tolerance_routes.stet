// The routes by which analysts accept differences, and take that back.
import error
import json { Json }
import server/http { Request, Response }
import server/verbs { Verbs }
import ./access { Analyst, Reader }
import ./difference { Kind }
import ./hold
import ./job { JobName }
import ./layout { FieldName }
import ./number { Gap }
import ./paging { Page, Paging }
import ./state { database }
import ./tolerance { Decision, Reason, Signature, Tolerance }

pub fn add_routes(edit router: http.Router<Text>) {
  router.write("POST /jobs/:job/tolerances", accept)
  router.write("DELETE /jobs/:job/tolerances/:id", withdraw)
  router.read("GET /jobs/:job/tolerances", list)
}

data NewTolerance is Json { field: FieldName, kind: Kind, within: Gap?, reason: Reason }

data DecisionReport is Json {
  id: Text,
  field: Text,
  kind: Kind,
  within: Gap?,
  reason: Text,
  accepted: Signature,
  withdrawn: Signature?,
}

fn accept(analyst: Analyst, request: Request, job: JobName, sent: NewTolerance) -> Response {
  // There's no default, so that forgetting the limit can't accept a difference of any size.
  error.check(
    sent.kind.is_measured == (sent.within is not none),
    "within is needed for the kinds amount, sign and date, and only for those",
  )

  tolerance = Tolerance {
    field: sent.field,
    kind: sent.kind,
    within: sent.within else Gap.whole(0),
  }

  hold.write_to_tolerances(job, () => {
    database.write(request, analyst.caller, (state, tx) => {
      _ = error.found(state.jobs.get(job))
      id = tx.new_id()
      decision = Decision {
        tolerance,
        reason: sent.reason,
        accepted: Signature { by: analyst.caller.id, at: tx.now },
      }

      state.decisions.insert((job, id), decision)
      http.json_of(201, report(id, decision))
    })
  })
}

fn withdraw(analyst: Analyst, request: Request, job: JobName, id: Str) -> Response {
  hold.write_to_tolerances(job, () => {
    database.write(request, analyst.caller, (state, tx) => {
      var decision = error.found(state.decisions.get((job, id)))
      if decision.withdrawn is none {
        decision.withdrawn = Signature { by: analyst.caller.id, at: tx.now }
        state.decisions.put((job, id), decision)
      }

      http.json_of(200, report(id, decision))
    })
  })
}

fn list(_: Reader, request: Request, job: JobName, paging: Paging) -> Page<DecisionReport> {
  database.read(request, state => {
    _ = error.found(state.jobs.get(job))
    rows = state.decisions.all().under(job)
    Page.of(rows.page(paging.from, paging.limit, ((_, id), decision) => report(id, decision)))
  })
}

fn report(id: Str, decision: Decision) -> DecisionReport {
  Tolerance { field, kind, within } = decision.tolerance
  DecisionReport {
    id,
    field,
    kind,
    within: if kind.is_measured { within } else { none },
    reason: decision.reason,
    accepted: decision.accepted,
    withdrawn: decision.withdrawn,
  }
}
