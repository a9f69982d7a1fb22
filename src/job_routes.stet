// The routes that define jobs.
import error
import json { Json }
import server/http { Request, Response }
import server/verbs { Verbs }
import ./access { Analyst, Reader }
import ./field { Field }
import ./job { DaysNeeded, Job, JobName }
import ./layout { FieldName, KeyFields, Layout }
import ./state { database, State }
import ./valid

// A definition of 256 KiB is under five times as long once its defaults are spelled out.
const max_definition_bytes = 5 * 262_144

pub fn add_routes(edit router: http.Router<Text>) {
  router.with(http.Options { max_body: max_definition_bytes, cpu: 2s }, group => {
    group.write("PUT /jobs/:job", define)
  })

  router.read("GET /jobs/:job", show)
}

data Definition is Json {
  key: KeyFields,
  fields: Map<FieldName, Field> = Map(),
  clean_days_needed: DaysNeeded,
}

fn define(analyst: Analyst, request: Request, job: JobName, sent: Definition) -> Response {
  layout = Layout { key: sent.key, fields: sent.fields }

  // The limit is on the job as it's shown, so that whatever is shown can be sent back.
  shown = json.encode(definition_of(layout, sent.clean_days_needed))
  if shown.size > max_definition_bytes {
    fail error.new(413, "the job is too large with its defaults spelled out", code: "too_large")
  }

  database.write(request, analyst.caller, (state, _) => {
    status: u16 = if state.jobs.has(job) { 200 } else { 201 }
    save(edit state, job, layout, sent.clean_days_needed)
    http.json(status, shown)
  })
}

// Once a job has a day, it keeps the very layout that its pairs were compared by.
fn save(edit state: State, name: Text, layout: Layout, clean_days_needed: DaysNeeded) {
  claim if valid.is_valid(old state) { valid.is_valid(state) }

  var job = Job { layout, clean_days_needed }
  if state.days.count_under(name) > 0 and state.jobs.get(name) is some(stored) {
    if stored.layout.with_defaults() != layout.with_defaults() {
      fail error.conflict("a job's key and fields can't change once a system has reported on it")
    }

    job.layout = stored.layout
  }

  state.jobs.put(name, job)
  proof {
    if valid.is_valid(old state) { valid.stays_compared_as_defined(old state, state, name) }
  }
}

fn show(_: Reader, job: JobName) -> Definition {
  Job { layout, clean_days_needed } = error.found(database.state().jobs.get(job))
  definition_of(layout, clean_days_needed)
}

fn definition_of(layout: Layout, clean_days_needed: DaysNeeded) -> Definition {
  Definition { key: layout.key, fields: layout.with_defaults().fields, clean_days_needed }
}
