// A job's run of consecutive clean days. The terms that its claims use are in src/run_spec.stet.
import time { Date }
import ./days_off { Calendar }
import ./judged { Judged }
import ./run_spec { counts_toward_run, extends_run, is_run, oldest_working_day }

// `next` is the first working day after it that was reported, if there is one. The newest may still
// be open, or every job would lose its run while it's being reported. But not if it has a rerun, or
// ordering one would hide what went wrong.
fn breaks_run_as_working_day(judged: Judged, next: Date?, calendar: Calendar) -> Bool {
  verdict = judged.verdict()
  if verdict is :unclean { return true }
  if verdict is :open { return next is not none or judged.day.attempts.reruns() > 0 }
  next is some(later) and not calendar.are_in_a_row(judged.date, later)
}

// A day off is skipped unless something on it is wrong or unfinished. The systems may still be
// reporting the newest day, unless it has a rerun.
fn breaks_run_as_day_off(judged: Judged, is_newest: Bool) -> Bool {
  if judged.verdict() is :unclean or judged.day.awaits_rerun() { return true }
  judged.verdict() is :open
    and judged.day.has_records()
    and (judged.day.attempts.reruns() > 0 or not is_newest)
}

// The new system earns a clean day only on its first attempt.
fn is_earned(judged: Judged) -> Bool {
  judged.verdict() is :clean and judged.day.attempts.replacement == 1
}

// Takes a job's days, newest first, and returns how many of them the run reaches back over.
pub fn reach(days: [Judged], calendar: Calendar) -> Size {
  claim result <= days.size
  claim every at in 0..result { extends_run(days, calendar, at) }
  claim result == days.size or not extends_run(days, calendar, result)

  var next: Date? = none
  for at, judged in days {
    invariant next == oldest_working_day(days[..at], calendar)

    if calendar.is_off(judged.date) {
      if breaks_run_as_day_off(judged, is_newest: at == 0) { return at }
    } else {
      if breaks_run_as_working_day(judged, next, calendar) { return at }
      next = judged.date
    }
  }

  days.size
}

// The clean days that count toward the current run, newest first, as `days` are.
pub fn clean_days(days: [Judged], calendar: Calendar) -> List<Judged> {
  claim every judged in result {
    judged.verdict() is :clean and judged.day.attempts.replacement == 1
  }

  claim every judged in result { not calendar.is_off(judged.date) }
  claim every size in 0..=days.size {
    if is_run(days, calendar, size) and not extends_run(days, calendar, size) {
      result == days[..size].filter(judged => counts_toward_run(judged, calendar))
    }
  }

  days[..reach(days, calendar)].filter(
    judged => is_earned(judged) and not calendar.is_off(judged.date)
  )
}

// How many reruns were ordered on the working days after the last day that broke the run.
pub fn reruns(days: [Judged], calendar: Calendar) -> Int {
  claim every size in 0..=days.size {
    if is_run(days, calendar, size) and not extends_run(days, calendar, size) {
      result == days[..size].sum(judged => {
        if calendar.is_off(judged.date) {
          0
        } else {
          judged.day.attempts.legacy + judged.day.attempts.replacement - 2
        }
      })
    }
  }

  days[..reach(days, calendar)].sum(judged => {
    if calendar.is_off(judged.date) { 0 } else { judged.day.attempts.reruns() }
  })
}

pub fn is_ready(days: [Judged], calendar: Calendar, needed: Int) -> Bool {
  claim every size in 0..=days.size {
    if is_run(days, calendar, size) and not extends_run(days, calendar, size) {
      result == (days[..size].count(judged => counts_toward_run(judged, calendar)) >= needed)
    }
  }

  // Wherever a day went wrong, or a working day was left unfinished or wasn't reported, a job
  // that's ready has had all the clean days that it needs since then.
  claim if result {
    every at in 0..days.size {
      if not extends_run(days, calendar, at) {
        days[..at].count(judged => counts_toward_run(judged, calendar)) >= needed
      }
    }
  }

  // No list of days off hides an unclean day.
  claim if result {
    every at, judged in days {
      if judged.verdict() is :unclean {
        days[..at].count(later => later.verdict() is :clean) >= needed
      }
    }
  }

  clean_days(days, calendar).size >= needed
}
