// The routes that report on jobs in counts. None of them shows a record.
import error
import json { Json }
import time { Date }
import server/http { Request }
import server/verbs { Verbs }
import ./access { Reader }
import ./job { JobName }
import ./state { database }
import ./tally { Counts }

pub fn add_routes(edit router: http.Router<Text>) {
  router.read("GET /jobs/:job/days/:day", show_day)
}

data DayReport { day: Date, legacy: Counts, replacement: Counts }

DayReport is Json {
  legacy as "old"
  replacement as "new"
}

fn show_day(_: Reader, request: Request, job: JobName, day: Date) -> DayReport {
  database.read(request, state => {
    tally = error.found(state.days.get((job, day))).tally
    DayReport { day, legacy: tally.legacy, replacement: tally.replacement }
  })
}
