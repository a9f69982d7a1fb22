// The routes that report on jobs in counts. None of them shows a record.
import error
import format
import json { Json }
import time { Date }
import server/http { Request }
import server/verbs { Verbs }
import ./access { Reader }
import ./day { Day, Percent, Verdict }
import ./job { JobName }
import ./side { Side }
import ./state { database }
import ./tally { Counts }

pub fn add_routes(edit router: http.Router<Text>) {
  router.read("GET /jobs/:job/days/:day", show_day)
}

data SideReport { closing_count: Size?, counts: format.Flat<Counts> }
SideReport is Json { writes_null = true }

data DayReport {
  day: Date,
  verdict: Verdict,
  match_rate: Percent?,
  legacy: SideReport,
  replacement: SideReport,
}

DayReport is Json {
  legacy as "old"
  replacement as "new"
  writes_null = true
}

fn show_day(_: Reader, request: Request, job: JobName, day: Date) -> DayReport {
  database.read(request, state => report_day(day, error.found(state.days.get((job, day)))))
}

fn report_day(date: Date, day: Day) -> DayReport {
  DayReport {
    day: date,
    verdict: day.verdict(),
    match_rate: day.match_rate(),
    legacy: report_side(day, :legacy),
    replacement: report_side(day, :replacement),
  }
}

fn report_side(day: Day, side: Side) -> SideReport {
  SideReport {
    closing_count: day.closing_count(side),
    counts: format.Flat { value: day.tally.of(side) },
  }
}
