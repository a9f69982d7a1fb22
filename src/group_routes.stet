// A day's mismatches, grouped by the fields and kinds of difference involved.
import error
import json { Json }
import time { Date }
import server/http { Request }
import server/verbs { Verbs }
import ./access { Reader }
import ./job { JobName }
import ./paging { PageSize }
import ./pattern { Feature, Pattern }
import ./scoring
import ./state { current_round, database, RoundKey, State }
import ./tolerance { Tolerance }

pub fn add_routes(edit router: http.Router<Text>) {
  router.read("GET /jobs/:job/days/:day/groups", list_groups)
}

// Groups are ranked by their size, which changes as records arrive, so there's no cursor.
data Ranks is http.Query { skip: Size = 0, limit: PageSize = 50 }

data GroupCount { id: Text, pairs: Size = 0, tolerated: Size = 0 }

data GroupReport is Json {
  id: Text,
  differences: List<Feature>,
  pairs: Size,
  tolerated: Size,
  unaccepted: Size,
}

data Groups is Json { groups: List<GroupReport>, total: Size }

fn list_groups(_: Reader, request: Request, job: JobName, day: Date, ranks: Ranks) -> Groups {
  database.read(request, state => {
    round = current_round((job, day), error.found(state.days.get((job, day))))
    var counts = count_groups(state, round, scoring.tolerances_in_force(state, job))
    counts.sort_by_int(group => -group.pairs)
    shown = counts[min(ranks.skip, counts.size)..].first_items(ranks.limit)
    Groups { groups: shown.map(group => report_group(state, round, group)), total: counts.size }
  })
}

// A group's patterns are next to each other in the table.
fn count_groups(state: State, at: RoundKey, tolerances: [Tolerance]) -> List<GroupCount> {
  proved require scoring.are_in_force(state, at.0, tolerances)

  var counts = List<GroupCount>()
  for row in state.patterns.all().under(at) {
    (_, _, _, id, _) = row.key()
    if counts.last()?.id != id { counts.push(GroupCount { id }) }
    Pattern { differences, pairs } = row.value()
    edit group = counts[counts.size - 1]
    group.pairs += pairs
    if tolerance.tolerates(tolerances, differences) { group.tolerated += pairs }
  }

  counts
}

fn report_group(state: State, at: RoundKey, group: GroupCount) -> GroupReport {
  (job, date, round) = at
  [example] = state.patterns.all().under((job, date, round, group.id)).limit(1).values()
    else panic("a group has a pattern")
  GroupReport {
    id: group.id,
    differences: pattern.features(example.differences),
    pairs: group.pairs,
    tolerated: group.tolerated,
    unaccepted: group.pairs - group.tolerated,
  }
}
