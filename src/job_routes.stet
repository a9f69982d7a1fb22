// The routes that define jobs.
import error
import json { Json }
import server/http { Request, Response }
import server/verbs { Verbs }
import ./access { Analyst, Reader }
import ./field { Field }
import ./job { DaysNeeded, Job, JobName }
import ./layout { FieldName, KeyFields, Layout }
import ./state { database, State }
import ./valid

pub fn add_routes(edit router: http.Router<Text>) {
  router.write("PUT /jobs/:job", define)
  router.read("GET /jobs/:job", show)
}

data Definition is Json {
  key: KeyFields,
  fields: Map<FieldName, Field> = Map(),
  clean_days_needed: DaysNeeded,
}

fn define(analyst: Analyst, request: Request, job: JobName, sent: Definition) -> Response {
  layout = Layout { key: sent.key, fields: sent.fields }
  database.write(request, analyst.caller, (state, _) => {
    status: u16 = if state.jobs.has(job) { 200 } else { 201 }
    save(edit state, job, layout, sent.clean_days_needed)
    http.json_of(status, definition_of(layout, sent.clean_days_needed))
  })
}

// Once a job has a day, it keeps the very layout that its pairs were compared by.
fn save(edit state: State, name: Text, layout: Layout, clean_days_needed: DaysNeeded) {
  claim if valid.is_valid(old state) { valid.is_valid(state) }

  var job = Job { layout, clean_days_needed }
  if state.days.count_under(name) > 0 and state.jobs.get(name) is some(stored) {
    if stored.layout.with_defaults() != layout.with_defaults() {
      fail error.conflict("a job's key and fields can't change once a system has reported on it")
    }

    job.layout = stored.layout
  }

  state.jobs.put(name, job)
  proof {
    if valid.is_valid(old state) { valid.stays_compared_as_defined(old state, state, name) }
  }
}

fn show(_: Reader, job: JobName) -> Definition {
  Job { layout, clean_days_needed } = error.found(database.state().jobs.get(job))
  definition_of(layout, clean_days_needed)
}

fn definition_of(layout: Layout, clean_days_needed: DaysNeeded) -> Definition {
  Definition { key: layout.key, fields: layout.with_defaults().fields, clean_days_needed }
}
