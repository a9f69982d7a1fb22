// The routes that report on jobs in counts. None of them shows a record.
import error
import format
import json { Json }
import time { Date }
import server/http { Request }
import server/verbs { Verbs }
import ./access { Reader }
import ./day { Day, Percent, Verdict }
import ./job { JobName }
import ./scoring
import ./side { Side }
import ./state { database, DayKey, State }
import ./tally { Counts }
import ./tolerance { Tolerance }

pub fn add_routes(edit router: http.Router<Text>) {
  router.read("GET /jobs/:job/days/:day", show_day)
}

data SideReport { closing_count: Size?, counts: format.Flat<Counts> }
SideReport is Json { writes_null = true }

// `tolerated` and `unaccepted` add up to either side's `different`.
data DayReport {
  day: Date,
  verdict: Verdict,
  match_rate: Percent?,
  tolerated: Size,
  unaccepted: Size,
  legacy: SideReport,
  replacement: SideReport,
}

DayReport is Json {
  legacy as "old"
  replacement as "new"
  writes_null = true
}

fn show_day(_: Reader, request: Request, job: JobName, day: Date) -> DayReport {
  database.read(request, state => {
    saved = error.found(state.days.get((job, day)))
    report_day(state, (job, day), saved, scoring.tolerances_in_force(state, job))
  })
}

fn report_day(state: State, at: DayKey, day: Day, tolerances: [Tolerance]) -> DayReport {
  tolerated = scoring.tolerated_pairs(state, at, tolerances)
  DayReport {
    day: at.1,
    verdict: day.verdict(tolerated),
    match_rate: day.match_rate(),
    tolerated,
    unaccepted: day.tally.legacy.different - tolerated,
    legacy: report_side(day, :legacy),
    replacement: report_side(day, :replacement),
  }
}

fn report_side(day: Day, side: Side) -> SideReport {
  SideReport {
    closing_count: day.closing_count(side),
    counts: format.Flat { value: day.tally.of(side) },
  }
}
