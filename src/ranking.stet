// Puts a day's groups in order: the largest first, and those of one size by their ids.
import ./paging { PageSize }
import ./pattern { Pattern }
import ./scoring
import ./state { RoundKey, State }
import ./tolerance { Tolerance }

pub data GroupCount { id: Text, pairs: Size = 0, tolerated: Size = 0 }

// `total` is how many groups the day has.
pub data Ranked { page: List<GroupCount>, total: Size }

pub fn page(state: State, at: RoundKey, skip: Size, limit: PageSize) -> Ranked {
  var counts = count_groups(state, at, scoring.tolerances_in_force(state, at.0))
  counts.sort_by_int(group => -group.pairs)
  Ranked { page: counts[min(skip, counts.size)..].first_items(limit), total: counts.size }
}

// A group's patterns are next to each other in the table.
fn count_groups(state: State, at: RoundKey, tolerances: [Tolerance]) -> List<GroupCount> {
  proved require scoring.are_in_force(state, at.0, tolerances)

  var counts = List<GroupCount>()
  for row in state.patterns.all().under(at) {
    (_, _, _, id, _) = row.key()
    if counts.last()?.id != id { counts.push(GroupCount { id }) }
    Pattern { differences, pairs } = row.value()
    edit group = counts[counts.size - 1]
    group.pairs += pairs
    if tolerance.tolerates(tolerances, differences) { group.tolerated += pairs }
  }

  counts
}
