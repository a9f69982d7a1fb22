// The routes that report on jobs in counts. None of them shows a record.
import error
import json { Json }
import time { Date }
import server/http { Request }
import server/verbs { Verbs }
import ./access { Reader }
import ./day_report { DayReport }
import ./days_off { Calendar }
import ./job { Job, JobName }
import ./paging { Page, Paging }
import ./run
import ./scoring
import ./state { database, State }

pub fn add_routes(edit router: http.Router<Text>) {
  router.read("GET /scorecard", show_scorecard)
  router.read("GET /jobs/:job/days", list_days)
  router.read("GET /jobs/:job/days/:day", show_day)
}

// `matched` and `tolerated` are pairs, on the run's clean days.
data RunReport {
  clean_days: Size,
  first_day: Date?,
  last_day: Date?,
  matched: Int,
  tolerated: Int,
  reruns: Int,
}

RunReport is Json { writes_null = true }

data JobReport {
  job: Text,
  ready: Bool,
  clean_days_needed: Int,
  run: RunReport,
  latest: DayReport?,
}

JobReport is Json { writes_null = true }

fn show_scorecard(_: Reader, request: Request, paging: Paging) -> Page<JobReport> {
  database.read(request, state => {
    Page.of(
      state.jobs.all().page(paging.from, paging.limit, (name, job) => report_job(state, name, job))
    )
  })
}

fn list_days(_: Reader, request: Request, job: JobName, paging: Paging) -> Page<DayReport> {
  database.read(request, state => {
    _ = error.found(state.jobs.get(job))
    tolerances = scoring.tolerances_in_force(state, job)
    rows = state.days.all().under(job).reversed()
    page = rows.page(paging.from, paging.limit, ((_, date), day) => (date, day))
    Page {
      items: page.items.map(((date, day)) => {
        DayReport.of(scoring.judge(state, (job, date), day, tolerances))
      }),
      next: page.next,
    }
  })
}

fn show_day(_: Reader, request: Request, job: JobName, day: Date) -> DayReport {
  database.read(request, state => {
    saved = error.found(state.days.get((job, day)))
    DayReport.of(scoring.judge(state, (job, day), saved, scoring.tolerances_in_force(state, job)))
  })
}

fn report_job(state: State, name: Str, job: Job) -> JobReport {
  tolerances = scoring.tolerances_in_force(state, name)
  days = scoring.recent_days(state, name, tolerances)
  calendar = Calendar.of(job.days_off)
  clean = run.clean_days(days, calendar)
  JobReport {
    job: name,
    ready: run.is_ready(days, calendar, job.clean_days_needed),
    clean_days_needed: job.clean_days_needed,
    run: RunReport {
      clean_days: clean.size,
      first_day: clean.last()?.date,
      last_day: clean.first()?.date,
      matched: clean.sum(judged => judged.day.tally.legacy.matched),
      tolerated: clean.sum(judged => judged.tolerated),
      reruns: run.reruns(days, calendar),
    },
    latest: days.first().map(judged => DayReport.of(judged)),
  }
}
