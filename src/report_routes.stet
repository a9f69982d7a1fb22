// The routes that report on jobs in counts. None of them shows a record.
import error
import format
import json { Json }
import time { Date }
import server/http { Request }
import server/verbs { Verbs }
import ./access { Reader }
import ./day { Day, Percent, Verdict }
import ./days_off { Calendar }
import ./job { Job, JobName }
import ./keys { DayKey, job_of_day }
import ./paging { Page, Paging }
import ./run
import ./scoring
import ./side { Side }
import ./state { database, State }
import ./tally { Counts }
import ./tolerance { Tolerance }

pub fn add_routes(edit router: http.Router<Text>) {
  router.read("GET /scorecard", show_scorecard)
  router.read("GET /jobs/:job/days", list_days)
  router.read("GET /jobs/:job/days/:day", show_day)
}

pub data SideReport {
  attempt: Int,
  set_aside: Size,
  closing_count: Size?,
  counts: format.Flat<Counts>,
}

pub SideReport is Json { writes_null = true }

// `tolerated` and `unaccepted` add up to either side's `different`.
pub data DayReport {
  day: Date,
  verdict: Verdict,
  match_rate: Percent?,
  tolerated: Size,
  unaccepted: Size,
  legacy: SideReport,
  replacement: SideReport,
}

pub DayReport is Json {
  legacy as "old"
  replacement as "new"
  writes_null = true
}

// `matched` and `tolerated` are pairs, on the run's clean days.
data RunReport {
  clean_days: Size,
  first_day: Date?,
  last_day: Date?,
  matched: Int,
  tolerated: Int,
  reruns: Int,
}

RunReport is Json { writes_null = true }

data JobReport {
  job: Text,
  ready: Bool,
  clean_days_needed: Int,
  run: RunReport,
  latest: DayReport?,
}

JobReport is Json { writes_null = true }

fn show_scorecard(_: Reader, request: Request, paging: Paging) -> Page<JobReport> {
  database.read(request, state => {
    Page.of(
      state.jobs.all().page(paging.from, paging.limit, (name, job) => report_job(state, name, job))
    )
  })
}

fn list_days(_: Reader, request: Request, job: JobName, paging: Paging) -> Page<DayReport> {
  database.read(request, state => {
    _ = error.found(state.jobs.get(job))
    tolerances = scoring.tolerances_in_force(state, job)
    rows = state.days.all().under(job).reversed()
    page = rows.page(paging.from, paging.limit, ((_, date), day) => (date, day))
    Page {
      items: page.items.map(((date, day)) => report_day(state, (job, date), day, tolerances)),
      next: page.next,
    }
  })
}

fn show_day(_: Reader, request: Request, job: JobName, day: Date) -> DayReport {
  database.read(request, state => {
    saved = error.found(state.days.get((job, day)))
    report_day(state, (job, day), saved, scoring.tolerances_in_force(state, job))
  })
}

fn report_job(state: State, name: Str, job: Job) -> JobReport {
  tolerances = scoring.tolerances_in_force(state, name)
  days = scoring.recent_days(state, name, tolerances)
  calendar = Calendar.of(job.days_off)
  clean = run.clean_days(days, calendar)
  latest = days.first().map(scored => {
    day = state.days.get((name, scored.date)) else panic("a day that was judged is stored")
    report_counts(scored.date, day, scored.tolerated)
  })

  JobReport {
    job: name,
    ready: run.is_ready(days, calendar, job.clean_days_needed),
    clean_days_needed: job.clean_days_needed,
    run: RunReport {
      clean_days: clean.size,
      first_day: clean.last()?.date,
      last_day: clean.first()?.date,
      matched: clean.sum(day => day.matched),
      tolerated: clean.sum(day => day.tolerated),
      reruns: run.reruns(days, calendar),
    },
    latest,
  }
}

fn report_day(state: State, day_key: DayKey, day: Day, tolerances: [Tolerance]) -> DayReport {
  proved require scoring.are_in_force(state, job_of_day(day_key), tolerances)

  (_, date) = day_key
  report_counts(date, day, scoring.tolerated_pairs(state, day_key, day, tolerances))
}

pub fn report_counts(date: Date, day: Day, tolerated: Size) -> DayReport {
  DayReport {
    day: date,
    verdict: day.verdict(tolerated),
    match_rate: day.match_rate(),
    tolerated,
    unaccepted: day.tally.legacy.different - tolerated,
    legacy: report_side(day, :legacy),
    replacement: report_side(day, :replacement),
  }
}

fn report_side(day: Day, side: Side) -> SideReport {
  SideReport {
    attempt: day.attempts.of(side),
    set_aside: day.set_aside.of(side),
    closing_count: day.closing_count(side),
    counts: format.Flat { value: day.tally.of(side) },
  }
}
