// A day's mismatches, grouped by the fields and kinds of difference involved.
import error
import json { Json }
import time { Date }
import server/http { Request }
import server/verbs { Verbs }
import ./access { Reader }
import ./job { JobName }
import ./keys { current_round, RoundKey }
import ./paging { PageSize }
import ./pattern { Feature }
import ./ranking { GroupCount, Ranked }
import ./state { database, State }

pub fn add_routes(edit router: http.Router<Text>) {
  router.read("GET /jobs/:job/days/:day/groups", list_groups)
}

// Groups are ranked by their size, which changes as records arrive, so there's no cursor.
data Ranks is http.Query { skip: Size = 0, limit: PageSize = 50 }

data GroupReport is Json {
  id: Text,
  differences: List<Feature>,
  pairs: Size,
  tolerated: Size,
  unaccepted: Size,
}

data Groups is Json { groups: List<GroupReport>, total: Size }

fn list_groups(_: Reader, request: Request, job: JobName, day: Date, ranks: Ranks) -> Groups {
  database.read(request, state => {
    round = current_round((job, day), error.found(state.days.get((job, day))))
    Ranked { page, total } = ranking.page(state, round, ranks.skip, ranks.limit)
    Groups { groups: page.map(group => report_group(state, round, group)), total }
  })
}

fn report_group(state: State, round: RoundKey, group: GroupCount) -> GroupReport {
  (job, date, reruns) = round
  [example] = state.patterns.all().under((job, date, reruns, group.id)).limit(1).values()
    else panic("a group has a pattern")
  GroupReport {
    id: group.id,
    differences: pattern.features(example.differences),
    pairs: group.pairs,
    tolerated: group.tolerated,
    unaccepted: group.pairs - group.tolerated,
  }
}
