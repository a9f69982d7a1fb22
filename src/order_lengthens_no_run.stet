// Why an order never lengthens a run, from what it does to the stored tables. None of this runs.
import ./days_off { Calendar }
import ./judged { Judged }
import ./keys { DayKey, job_of_day }
import ./run
import ./run_spec { extends_run }
import ./scoring { are_recent }
import ./state { State }
import ./tolerance { Tolerance }
import ./valid

// What `rerun.order` does: it changes just this day, which then awaits its rerun.
pub spec fn is_ordered(was: State, now: State, day_key: DayKey) -> Bool {
  identical(now, State { ..was, days: now.days, reruns: now.reruns })
    and valid.differs_only_at(now.days.contents(), was.days.contents(), day_key)
    and now.days.row(day_key) is some(day)
    and day.awaits_rerun()
}

// `before` and `after` are what `scoring.recent_days` gives for the order's job.
pub proof fn no_order_lengthens_a_run(
  was: State,
  now: State,
  day_key: DayKey,
  tolerances: [Tolerance],
  before: [Judged],
  after: [Judged],
  calendar: Calendar,
  needed: Int,
) {
  require valid.is_valid(was) and valid.is_valid(now) and is_ordered(was, now, day_key)
  require are_recent(was, job_of_day(day_key), before, tolerances)
    and are_recent(now, job_of_day(day_key), after, tolerances)
  claim run.clean_days(after, calendar).size <= run.clean_days(before, calendar).size
  claim if run.is_ready(after, calendar, needed) { run.is_ready(before, calendar, needed) }

  keeps_later_days(was, now, day_key, tolerances, before, after, unbroken_days(after))
  has_no_more_clean_days(before, after, calendar)
}

proof fn keeps_later_days(
  was: State,
  now: State,
  day_key: DayKey,
  tolerances: [Tolerance],
  before: [Judged],
  after: [Judged],
  size: Int,
) {
  require valid.is_valid(was) and valid.is_valid(now) and is_ordered(was, now, day_key)
  require are_recent(was, job_of_day(day_key), before, tolerances)
    and are_recent(now, job_of_day(day_key), after, tolerances)
  require 0 <= size <= unbroken_days(after)
  claim size <= before.size and after[..size] == before[..size]

  if size > 0 {
    spec next = size - 1
    keeps_later_days(was, now, day_key, tolerances, before, after, next)

    // Each list's next day is stored in both states, so neither list can skip the other's.
    prove was.days.row((job_of_day(day_key), after[next].date)) is not none
    prove now.days.row((job_of_day(day_key), before[next].date)) is not none
    prove before[next].date == after[next].date
  }
}

// What an order leaves. It breaks the run whether or not it's a day off.
spec fn is_being_rerun(judged: Judged) -> Bool {
  judged.verdict() is :open | :unclean
    and judged.day.attempts.reruns() > 0
    and judged.day.awaits_rerun()
}

// How many of the newest days come before any that's unclean or being rerun.
spec fn unbroken_days(days: [Judged]) -> Int {
  days.find_where(judged => judged.verdict() is :unclean or is_being_rerun(judged)) else days.size
}

// If `before` begins with the same unbroken days as `after`, then `after` has no more clean days in
// its run. No run reaches past those days, so the earlier ones don't matter.
proof fn has_no_more_clean_days(before: [Judged], after: [Judged], calendar: Calendar) {
  spec at = unbroken_days(after)

  require at <= before.size and after[..at] == before[..at]

  claim run.clean_days(after, calendar).size <= run.clean_days(before, calendar).size

  // The run now ends by then, and all of it was in the earlier run.
  spec now = run.reach(after, calendar)
  spec was = run.reach(before, calendar)
  prove now <= at
  prove if was < now {
    extends_run(after, calendar, was) and extends_run(before, calendar, was)
  }

  prove before[..was] == after[..now] + before[now..was]
}
