// What a run is, for the claims in src/run.stet, and the harm that no list of days off can do. It's
// written apart from that code so that one slip can't change both. None of this runs.
import time { Date }
import ./attempt { Attempts }
import ./days_off { Calendar }
import ./judged { Judged }
import ./run { reach }

// Whether a run that covers the days before `at` covers that one too. The newest day is first.
pub spec fn extends_run(days: [Judged], calendar: Calendar, at: Int) -> Bool {
  if at < 0 or at >= days.size { return false }
  if calendar.is_off(days[at].date) {
    if days[at].verdict() is :unclean or days[at].day.awaits_rerun() { return false }
    return days[at].verdict() is :clean | :idle
      or not days[at].day.has_records()
      or (at == 0 and days[at].day.attempts == Attempts {})
  }

  if days[at].verdict() is :open and days[at].day.attempts != Attempts {} { return false }
  later = oldest_working_day(days[..at], calendar) else return days[at].verdict() is not :unclean
  days[at].verdict() is :clean | :idle and calendar.are_in_a_row(days[at].date, later)
}

pub spec fn oldest_working_day(days: [Judged], calendar: Calendar) -> Date? {
  oldest = try days.last()
  if not calendar.is_off(oldest.date) { return oldest.date }
  oldest_working_day(days[..days.size - 1], calendar)
}

pub spec fn is_run(days: [Judged], calendar: Calendar, size: Int) -> Bool {
  every at in 0..size { extends_run(days, calendar, at) }
}

pub spec fn counts_toward_run(judged: Judged, calendar: Calendar) -> Bool {
  judged.verdict() is :clean
    and judged.day.attempts.replacement < 2
    and not calendar.is_off(judged.date)
}

// If a day has records and breaks the run, it still does under any other list of days off that has
// it. So listing a day can't hide output that the two systems weren't seen to agree on.
pub proof fn no_day_off_hides_records(days: [Judged], was: Calendar, now: Calendar, at: Int) {
  require 0 <= at < days.size
    and days[at].day.has_records()
    and days[at].verdict() is :open | :unclean
  require not extends_run(days, was, at) and now.is_off(days[at].date)
  claim reach(days, now) <= at
}

// Nobody has to report a day off that has no records, unless they've been ordered to rerun it. The
// run doesn't stop there, whatever was sent in earlier attempts.
pub proof fn no_empty_day_off_is_owed(days: [Judged], calendar: Calendar, at: Int) {
  require 0 <= at < days.size and calendar.is_off(days[at].date) and days[at].verdict() is :open
  require not days[at].day.has_records() and not days[at].day.awaits_rerun()
  claim reach(days, calendar) != at
}

// Every working day between two days of a run was reported, and is clean or idle.
pub proof fn no_working_day_is_missed(
  days: [Judged],
  calendar: Calendar,
  newer: Int,
  older: Int,
  date: Date,
) {
  require 0 <= newer <= older < days.size and is_run(days, calendar, older + 1)
  require not calendar.is_off(days[newer].date) and not calendar.is_off(date)
  require oldest_working_day(days[..older + 1], calendar) is some(first)
    and first <= date < days[newer].date
  claim any judged in days { judged.date == date and judged.verdict() is :clean | :idle }

  if newer < older and oldest_working_day(days[..older], calendar) is some(next) and next <= date {
    no_working_day_is_missed(days, calendar, newer, older - 1, date)
  }
}
