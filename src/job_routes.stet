// The routes that define jobs.
import error
import json { Json }
import server/http { Request, Response }
import server/verbs { Verbs }
import ./access { Analyst, Reader }
import ./field { Field }
import ./job { DaysNeeded, Job, JobName }
import ./layout { FieldName, KeyFields, Layout }
import ./state { database }

pub fn add_routes(edit router: http.Router<Text>) {
  router.write("PUT /jobs/:job", define)
  router.read("GET /jobs/:job", show)
}

data Definition is Json {
  key: KeyFields,
  fields: Map<FieldName, Field> = Map(),
  clean_days_needed: DaysNeeded,
}

fn define(analyst: Analyst, request: Request, job: JobName, sent: Definition) -> Response {
  layout = Layout { key: sent.key, fields: sent.fields }
  database.write(request, analyst.caller, (state, _) => {
    status: u16 = if state.jobs.has(job) { 200 } else { 201 }
    state.jobs.put(job, Job { layout, clean_days_needed: sent.clean_days_needed })
    http.json_of(status, sent)
  })
}

fn show(_: Reader, job: JobName) -> Definition {
  Job { layout, clean_days_needed } = error.found(database.state().jobs.get(job))
  Definition { key: layout.key, fields: layout.fields, clean_days_needed }
}
