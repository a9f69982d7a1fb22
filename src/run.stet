// A job's run of consecutive clean days.
import time { Date }
import ./attempt { Attempts }
import ./days_off { Calendar }
import ./judged { Judged }

// The systems may still be reporting the newest day, unless it has a rerun.
fn breaks_run_as_day_off(judged: Judged, is_newest: Bool) -> Bool {
  if judged.verdict() is :unclean or judged.day.awaits_rerun() { return true }
  judged.verdict() is :open
    and judged.day.has_records()
    and (judged.day.attempts.reruns() > 0 or not is_newest)
}

// The new system earns a clean day only on its first attempt.
fn is_earned(judged: Judged) -> Bool {
  judged.verdict() is :clean and judged.day.attempts.replacement == 1
}

spec fn counts_toward_run(judged: Judged, calendar: Calendar) -> Bool {
  judged.verdict() is :clean
    and judged.day.attempts.replacement < 2
    and not calendar.is_off(judged.date)
}

// Takes a job's days, newest first, and returns how many of them the run reaches back over. The
// newest working day may still be open, or every job would lose its run while it's being reported.
// But not if it has a rerun, or ordering one would hide what went wrong. A day off is skipped
// unless something on it is wrong or unfinished.
fn reach(days: [Judged], calendar: Calendar) -> Size {
  claim result <= days.size
  claim every at in 0..result { extends_run(days, calendar, at) }
  claim result == days.size or not extends_run(days, calendar, result)

  var next: Date? = none
  for at, judged in days {
    invariant next == oldest_working_day(days[..at], calendar)

    if calendar.is_off(judged.date) {
      if breaks_run_as_day_off(judged, is_newest: at == 0) { return at }
      continue
    }

    if judged.verdict() is :unclean { return at }
    if judged.verdict() is :open and judged.day.attempts.reruns() > 0 { return at }
    if next is some(later)
        and (judged.verdict() is :open or not calendar.are_in_a_row(judged.date, later)) {
      return at
    }

    next = judged.date
  }

  days.size
}

spec fn extends_run(days: [Judged], calendar: Calendar, at: Int) -> Bool {
  if at < 0 or at >= days.size { return false }
  if calendar.is_off(days[at].date) {
    if days[at].verdict() is :unclean or days[at].day.awaits_rerun() { return false }
    return days[at].verdict() is :clean | :idle
      or not days[at].day.has_records()
      or (at == 0 and days[at].day.attempts == Attempts {})
  }

  if days[at].verdict() is :open and days[at].day.attempts != Attempts {} { return false }
  later = oldest_working_day(days[..at], calendar) else return days[at].verdict() is not :unclean
  days[at].verdict() is :clean | :idle and calendar.are_in_a_row(days[at].date, later)
}

spec fn oldest_working_day(days: [Judged], calendar: Calendar) -> Date? {
  oldest = try days.last()
  if not calendar.is_off(oldest.date) { return oldest.date }
  oldest_working_day(days[..days.size - 1], calendar)
}

spec fn is_run(days: [Judged], calendar: Calendar, size: Int) -> Bool {
  every at in 0..size { extends_run(days, calendar, at) }
}

// The clean days that count toward the current run, newest first, as `days` are.
pub fn clean_days(days: [Judged], calendar: Calendar) -> List<Judged> {
  claim every judged in result {
    judged.verdict() is :clean and judged.day.attempts.replacement == 1
  }

  claim every judged in result { not calendar.is_off(judged.date) }
  claim every size in 0..=days.size {
    if is_run(days, calendar, size) and not extends_run(days, calendar, size) {
      result == days[..size].filter(judged => counts_toward_run(judged, calendar))
    }
  }

  days[..reach(days, calendar)].filter(
    judged => is_earned(judged) and not calendar.is_off(judged.date)
  )
}

// How many reruns were ordered on the working days after the last day that broke the run.
pub fn reruns(days: [Judged], calendar: Calendar) -> Int {
  claim every size in 0..=days.size {
    if is_run(days, calendar, size) and not extends_run(days, calendar, size) {
      result == days[..size].sum(judged => {
        if calendar.is_off(judged.date) {
          0
        } else {
          judged.day.attempts.legacy + judged.day.attempts.replacement - 2
        }
      })
    }
  }

  days[..reach(days, calendar)].sum(judged => {
    if calendar.is_off(judged.date) { 0 } else { judged.day.attempts.reruns() }
  })
}

pub fn is_ready(days: [Judged], calendar: Calendar, needed: Int) -> Bool {
  claim every size in 0..=days.size {
    if is_run(days, calendar, size) and not extends_run(days, calendar, size) {
      result == (days[..size].count(judged => counts_toward_run(judged, calendar)) >= needed)
    }
  }

  // Wherever a day went wrong, or a working day was left unfinished or wasn't reported, a job
  // that's ready has had all the clean days that it needs since then.
  claim if result {
    every at in 0..days.size {
      if not extends_run(days, calendar, at) {
        days[..at].count(judged => counts_toward_run(judged, calendar)) >= needed
      }
    }
  }

  // No list of days off hides an unclean day.
  claim if result {
    every at, judged in days {
      if judged.verdict() is :unclean {
        days[..at].count(later => later.verdict() is :clean) >= needed
      }
    }
  }

  clean_days(days, calendar).size >= needed
}

// If a day has records and breaks the run, it still does under any other list of days off that has
// it. So listing a day can't hide output that the two systems weren't seen to agree on.
pub proof fn no_day_off_hides_records(days: [Judged], was: Calendar, now: Calendar, at: Int) {
  require 0 <= at < days.size
    and days[at].day.has_records()
    and days[at].verdict() is :open | :unclean
  require not extends_run(days, was, at) and now.is_off(days[at].date)
  claim reach(days, now) <= at
}

// Nobody has to report a day off that has no records, unless they've been ordered to rerun it. The
// run doesn't stop there, whatever was sent in earlier attempts.
pub proof fn no_empty_day_off_is_owed(days: [Judged], calendar: Calendar, at: Int) {
  require 0 <= at < days.size and calendar.is_off(days[at].date) and days[at].verdict() is :open
  require not days[at].day.has_records() and not days[at].day.awaits_rerun()
  claim reach(days, calendar) != at
}

// Every working day between two days of a run was reported, and is clean or idle.
pub proof fn no_working_day_is_missed(
  days: [Judged],
  calendar: Calendar,
  newer: Int,
  older: Int,
  date: Date,
) {
  require 0 <= newer <= older < days.size and is_run(days, calendar, older + 1)
  require not calendar.is_off(days[newer].date) and not calendar.is_off(date)
  require oldest_working_day(days[..older + 1], calendar) is some(first)
    and first <= date < days[newer].date
  claim any judged in days { judged.date == date and judged.verdict() is :clean | :idle }

  if newer < older and oldest_working_day(days[..older], calendar) is some(next) and next <= date {
    no_working_day_is_missed(days, calendar, newer, older - 1, date)
  }
}

// What an order leaves. It breaks the run whether or not it's a day off.
pub spec fn is_being_rerun(judged: Judged) -> Bool {
  judged.verdict() is :open | :unclean
    and judged.day.attempts.reruns() > 0
    and judged.day.awaits_rerun()
}

// How many of the newest days come before any that's unclean or being rerun.
pub spec fn unbroken(days: [Judged]) -> Int {
  days.find_where(judged => judged.verdict() is :unclean or is_being_rerun(judged)) else days.size
}

// No run reaches past those days, so the earlier ones don't matter.
pub proof fn is_no_longer(before: [Judged], after: [Judged], calendar: Calendar) {
  spec at = unbroken(after)

  require at <= before.size and after[..at] == before[..at]

  claim clean_days(after, calendar).size <= clean_days(before, calendar).size

  // The run now ends by then, and all of it was in the earlier run.
  spec now = reach(after, calendar)
  spec was = reach(before, calendar)
  prove now <= at
  prove if was < now {
    extends_run(after, calendar, was) and extends_run(before, calendar, was)
  }

  prove before[..was] == after[..now] + before[now..was]
}
