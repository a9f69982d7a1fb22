// The routes that define jobs.
import error
import json { Json }
import server/http { Request, Response }
import server/verbs { Verbs }
import ./access { Analyst, Reader }
import ./days_off { DaysOff }
import ./field { Field }
import ./job { DaysNeeded, Job, JobName }
import ./layout { FieldName, KeyFields, Layout }
import ./state { database, State }
import ./valid

// A definition of 256 KiB is under five times as long once its defaults are spelled out.
const max_definition_bytes = 5 * 262_144

// Days off have room of their own, so that even the largest job can be given 1,000 dates.
const max_body_bytes = max_definition_bytes + 16_384

pub fn add_routes(edit router: http.Router<Text>) {
  router.with(http.Options { max_body: max_body_bytes, cpu: 2s }, group => {
    group.write("PUT /jobs/:job", define)
  })

  router.read("GET /jobs/:job", show)
}

data Definition is Json {
  key: KeyFields,
  fields: Map<FieldName, Field> = Map(),
  clean_days_needed: DaysNeeded,
  days_off: DaysOff? = none,  // It's left out if there are none.
}

fn define(analyst: Analyst, request: Request, job: JobName, sent: Definition) -> Response {
  defined = Job {
    layout: Layout { key: sent.key, fields: sent.fields },
    clean_days_needed: sent.clean_days_needed,
    days_off: sent.days_off else [],
  }

  // The limit is on the job as it's shown, so that whatever is shown can be sent back.
  if json.encode(definition_of(Job { ..defined, days_off: [] })).size > max_definition_bytes {
    fail error.new(413, "the job is too large with its defaults spelled out", code: "too_large")
  }

  shown = json.encode(definition_of(defined))
  database.write(request, analyst.caller, (state, _) => {
    status: u16 = if state.jobs.has(job) { 200 } else { 201 }
    save(edit state, job, defined)
    http.json(status, shown)
  })
}

// Once a job has a day, it keeps the very layout that its pairs were compared by.
fn save(edit state: State, name: Text, defined: Job) {
  claim if valid.is_valid(old state) { valid.is_valid(state) }

  var job = defined
  if state.days.count_under(name) > 0 and state.jobs.get(name) is some(stored) {
    if stored.layout.with_defaults() != defined.layout.with_defaults() {
      fail error.conflict("a job's key and fields can't change once a system has reported on it")
    }

    job.layout = stored.layout
  }

  state.jobs.put(name, job)
  proof {
    if valid.is_valid(old state) { valid.stays_compared_as_defined(old state, state, name) }
  }
}

fn show(_: Reader, job: JobName) -> Definition {
  definition_of(error.found(database.state().jobs.get(job)))
}

fn definition_of(job: Job) -> Definition {
  Definition {
    key: job.layout.key,
    fields: job.layout.with_defaults().fields,
    clean_days_needed: job.clean_days_needed,
    days_off: if job.days_off.is_empty() { none } else { job.days_off },
  }
}
