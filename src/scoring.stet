// Judges the stored days by the tolerances that are in force now.
import ./state { DayKey, State }
import ./tolerance { Tolerance }

pub fn tolerances_in_force(state: State, job: Str) -> List<Tolerance> {
  decisions = state.decisions.all().under(job).values()
  decisions.filter(each => each.withdrawn is none).map(each => each.tolerance)
}

// How many of a day's different pairs are tolerated.
pub fn tolerated_pairs(state: State, at: DayKey, tolerances: [Tolerance]) -> Size {
  if tolerances.is_empty() { return 0 }

  var pairs: Size = 0
  for row in state.patterns.all().under(at) {
    pattern = row.value()
    if tolerance.tolerates(tolerances, pattern.differences) { pairs += pattern.pairs }
  }

  pairs
}
