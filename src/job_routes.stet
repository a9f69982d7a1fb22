// The routes that define jobs.
import server/http { Request, Response }
import server/verbs { Verbs }
import ./access { Analyst }
import ./job { Job, JobName }
import ./state { database }

pub fn add_routes(edit router: http.Router<Text>) { router.write("PUT /jobs/:job", define) }

fn define(analyst: Analyst, request: Request, job: JobName, definition: Job) -> Response {
  database.write(request, analyst.caller, (state, _) => {
    status: u16 = if state.jobs.has(job) { 200 } else { 201 }
    state.jobs.put(job, definition)
    http.json_of(status, definition)
  })
}
