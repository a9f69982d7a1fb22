// Judges the stored days by the tolerances that are in force now.
import ./day { Day }
import ./run { Scored }
import ./state { DayKey, State }
import ./tolerance { Tolerance }

pub fn tolerances_in_force(state: State, job: Str) -> List<Tolerance> {
  claim are_in_force(state, job, result)

  var tolerances = List<Tolerance>()
  for row in state.decisions.all().under(job) {
    invariant every allowed in tolerances {
      any at: (Text, Text) { at.0 == job and standing(state, at) == allowed }
    }

    invariant every at: (Text, Text) {
      if at.0 == job and not _rest.rows_left().has(at) and standing(state, at) is some(allowed) {
        tolerances.has(allowed)
      }
    }

    decision = row.value()
    if decision.withdrawn is none { tolerances.push(decision.tolerance) }
  }

  tolerances
}

// Whether these are all of this job's tolerances that haven't been withdrawn, and no others.
pub spec fn are_in_force(state: State, job: Str, tolerances: [Tolerance]) -> Bool {
  every allowed in tolerances {
    any at: (Text, Text) { at.0 == job and standing(state, at) == allowed }
  }
    and every at: (Text, Text) {
      if at.0 == job and standing(state, at) is some(allowed) { tolerances.has(allowed) }
    }
}

spec fn standing(state: State, at: (Text, Text)) -> Tolerance? {
  decision = try state.decisions.row(at)
  if decision.withdrawn is none { decision.tolerance } else { none }
}

// How many of a day's different pairs are tolerated.
pub fn tolerated_pairs(state: State, at: DayKey, day: Day, tolerances: [Tolerance]) -> Size {
  proved require are_in_force(state, at.0, tolerances)

  if tolerances.is_empty() { return 0 }

  // A day can have as many patterns as pairs, and a scorecard judges every day of every run. With
  // this test, a clean day's patterns are never read.
  if state.widest.all().under(at).all(row => tolerance.tolerates(tolerances, [row.value()])) {
    return day.tally.legacy.different
  }

  var pairs: Size = 0
  for row in state.patterns.all().under(at) {
    pattern = row.value()
    if tolerance.tolerates(tolerances, pattern.differences) { pairs += pattern.pairs }
  }

  pairs
}

// A job's days, newest first, back to the latest that's unclean. No run reaches past that.
pub fn recent_days(state: State, job: Str, tolerances: [Tolerance]) -> List<Scored> {
  proved require are_in_force(state, job, tolerances)

  var days = List<Scored>()
  for row in state.days.all().under(job).reversed() {
    (at, day) = (row.key(), row.value())
    tolerated = tolerated_pairs(state, at, day, tolerances)
    verdict = day.verdict(tolerated)
    days.push(Scored { date: at.1, verdict, matched: day.tally.legacy.matched, tolerated })
    if verdict is :unclean { break }
  }

  days
}
