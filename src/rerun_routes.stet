// The routes by which analysts let a system rerun a day, and managers see that they did.
import error
import json { Json }
import time { Date }
import server/http { Request, Response }
import server/verbs { Verbs }
import ./access { Analyst, Reader }
import ./day_report { DayReport }
import ./hold
import ./job { JobName }
import ./keys { DayKey }
import ./paging { Page, Paging }
import ./rerun { Basis, Rerun }
import ./side { Side }
import ./state { database }
import ./tolerance { Reason, Signature }

pub fn add_routes(edit router: http.Router<Text>) {
  // An order may read all of a day's keys and patterns. With a time limit of its own, a route's
  // change may use 40 times its `cpu`, so it's the time limit that ends this one.
  router.with(http.Options { time_limit: 30s, cpu: 1s }, group => {
    group.write("POST /jobs/:job/days/:day/reruns", order)
  })

  router.read("GET /jobs/:job/days/:day/reruns", list)
}

data Order is Json { system: Side, reason: Reason }

data RerunReport is Json {
  system: Side,
  attempt: Int,
  reason: Text,
  ordered: Signature,
  before: DayReport,
}

fn order(analyst: Analyst, request: Request, job: JobName, day: Date, sent: Order) -> Response {
  hold.for_order((job, day), () => {
    found = read_basis(request, (job, day))
    database.write(request, analyst.caller, (state, tx) => {
      basis = error.found(found)
      signature = Signature { by: analyst.caller.id, at: tx.now }
      ordered = rerun.order(edit state, (job, day), sent.system, sent.reason, signature, basis)
        else fail error.conflict(
          "that system has sent nothing in its current attempt",
          code: "nothing_to_rerun",
        )
      http.json_of(201, report(day, ordered))
    })
  })
}

fn read_basis(request: Request, day_key: DayKey) -> Basis? {
  database.read(request, state => rerun.basis_for(state, day_key))
}

fn list(_: Reader, request: Request, job: JobName, day: Date, paging: Paging) -> Page<RerunReport> {
  database.read(request, state => {
    _ = error.found(state.days.get((job, day)))
    rows = state.reruns.all().under((job, day))
    Page.of(rows.page(paging.from, paging.limit, (_, stored) => report(day, stored)))
  })
}

fn report(day: Date, stored: Rerun) -> RerunReport {
  RerunReport {
    system: stored.side,
    attempt: stored.attempt(),
    reason: stored.reason,
    ordered: stored.ordered,
    before: DayReport.of(stored.judged_before(day)),
  }
}
