// A job's run of consecutive clean days.
import time { Date }
import ./attempt { Attempts }
import ./day { Verdict }

// A day that's been judged, with its counts of pairs.
pub data Scored { date: Date, verdict: Verdict, attempts: Attempts, matched: Size, tolerated: Size }

// The new system earns a clean day only on its first attempt.
fn Scored.is_earned(self) -> Bool { @verdict is :clean and @attempts.replacement == 1 }

spec fn counts_toward_run(day: Scored) -> Bool {
  day.verdict is :clean and day.attempts.replacement < 2
}

// Takes a job's days, newest first, and returns how many of them the run reaches back over. The
// newest may still be open, or every job would lose its run while it's being reported. But not if
// it has a rerun, or ordering one would hide what went wrong.
fn reach(days: [Scored]) -> Size {
  claim result <= days.size
  claim every at in 0..result { extends_run(days, at) }
  claim result == days.size or not extends_run(days, result)

  for at, day in days {
    if day.verdict is :unclean { return at }
    if day.verdict is :open and (at > 0 or day.attempts.reruns() > 0) { return at }
    if at > 0 and time.days_between(day.date, days[at - 1].date) != 1 { return at }
  }

  days.size
}

spec fn extends_run(days: [Scored], at: Int) -> Bool {
  if at < 0 or at >= days.size { return false }
  if days[at].verdict is :open and days[at].attempts != Attempts {} { return false }
  if at == 0 { return days[0].verdict is not :unclean }
  days[at].verdict is :clean | :idle
    and days[at].date.day_number() + 1 == days[at - 1].date.day_number()
}

spec fn is_run(days: [Scored], size: Int) -> Bool {
  every at in 0..size { extends_run(days, at) }
}

// The clean days that count toward the current run, newest first, as `days` are.
pub fn clean_days(days: [Scored]) -> List<Scored> {
  claim every day in result { day.verdict is :clean and day.attempts.replacement == 1 }
  claim every size in 0..=days.size {
    if is_run(days, size) and not extends_run(days, size) {
      result == days[..size].filter(day => counts_toward_run(day))
    }
  }

  days[..reach(days)].filter(day => day.is_earned())
}

// How many reruns were ordered on the days after the last one that broke the run.
pub fn reruns(days: [Scored]) -> Int {
  claim every size in 0..=days.size {
    if is_run(days, size) and not extends_run(days, size) {
      result == days[..size].sum(day => day.attempts.legacy + day.attempts.replacement - 2)
    }
  }

  days[..reach(days)].sum(day => day.attempts.reruns())
}

pub fn is_ready(days: [Scored], needed: Int) -> Bool {
  claim every size in 0..=days.size {
    if is_run(days, size) and not extends_run(days, size) {
      result == (days[..size].count(day => counts_toward_run(day)) >= needed)
    }
  }

  // Wherever a day went wrong, was left unfinished or wasn't reported, a job that's ready has had
  // all the clean days that it needs since then.
  claim if result {
    every at in 0..days.size {
      if not extends_run(days, at) { days[..at].count(day => counts_toward_run(day)) >= needed }
    }
  }

  clean_days(days).size >= needed
}

// An order leaves its day open or unclean, and the later days as they were.
pub proof fn no_order_lengthens_a_run(before: [Scored], after: [Scored], at: Int, needed: Int) {
  require 0 <= at < before.size and at < after.size and after[..at] == before[..at]
  require after[at].verdict is :open | :unclean and after[at].attempts.reruns() > 0
  claim clean_days(after).size <= clean_days(before).size
  claim if is_ready(after, needed) { is_ready(before, needed) }

  // The run now ends before that day, and all of it was in the earlier run.
  spec now = reach(after)
  spec was = reach(before)
  prove now <= at
  prove if was < now { extends_run(after, was) and extends_run(before, was) }
  prove before[..was] == after[..now] + before[now..was]
}
