// Judges the stored days by the tolerances that are in force now.
import ./day { Day }
import ./run { Scored }
import ./state { DayKey, State }
import ./tolerance { Tolerance }

pub fn tolerances_in_force(state: State, job: Str) -> List<Tolerance> {
  decisions = state.decisions.all().under(job).values()
  decisions.filter(each => each.withdrawn is none).map(each => each.tolerance)
}

// How many of a day's different pairs are tolerated.
pub fn tolerated_pairs(state: State, at: DayKey, day: Day, tolerances: [Tolerance]) -> Size {
  if tolerances.is_empty() { return 0 }

  // A day can have as many patterns as pairs, and a scorecard judges every day of every run. With
  // this test, a clean day's patterns are never read.
  if state.widest.all().under(at).all(row => tolerance.tolerates(tolerances, [row.value()])) {
    return day.tally.legacy.different
  }

  var pairs: Size = 0
  for row in state.patterns.all().under(at) {
    pattern = row.value()
    if tolerance.tolerates(tolerances, pattern.differences) { pairs += pattern.pairs }
  }

  pairs
}

// A job's days, newest first, back to the latest that's unclean. No run reaches past that.
pub fn recent_days(state: State, job: Str, tolerances: [Tolerance]) -> List<Scored> {
  var days = List<Scored>()
  for row in state.days.all().under(job).reversed() {
    (at, day) = (row.key(), row.value())
    tolerated = tolerated_pairs(state, at, day, tolerances)
    verdict = day.verdict(tolerated)
    days.push(Scored { date: at.1, verdict, matched: day.tally.legacy.matched, tolerated })
    if verdict is :unclean { break }
  }

  days
}
