// The records behind a day's counts. They're customers' data, so only analysts may see them.
import error
import json { Json }
import time { Date }
import server/http { Request }
import server/verbs { Verbs }
import ./access { Analyst }
import ./attempt { SetAside }
import ./difference { Kind }
import ./job { JobName }
import ./keys { PairKey }
import ./layout { Layout, Record }
import ./number { Gap }
import ./paging { Page, PageSize }
import ./pair { Outcome, Pair }
import ./pattern { PatternId }
import ./scoring
import ./side { Side }
import ./state { database, State }
import ./tolerance { Tolerance }

// A system that's stuck in a loop may send one key any number of times.
const max_copies_shown = 5

pub fn add_routes(edit router: http.Router<Text>) {
  router.read("GET /jobs/:job/days/:day/pairs", list_pairs)
}

type GroupId = Text where it.size <= 64

data Wanted is http.Query {
  outcome: Outcome?,
  group: GroupId?,
  from: Text = "",
  limit: PageSize = 50,
}

data DifferenceReport is Json { field: Text, kind: Kind, gap: Gap? }
data Sent is Json { count: Size, records: List<Record> }

data PairReport {
  key: List<Text>,
  outcome: Outcome,
  tolerated: Bool,
  differences: List<DifferenceReport>,
  legacy: Sent,
  replacement: Sent,
}

PairReport is Json {
  legacy as "old"
  replacement as "new"
}

fn list_pairs(
  _: Analyst,
  request: Request,
  job: JobName,
  day: Date,
  wanted: Wanted,
) -> Page<PairReport> {
  database.read(request, state => {
    layout = error.found(state.jobs.get(job)).layout
    attempts = error.found(state.days.get((job, day))).attempts
    tolerances = scoring.tolerances_in_force(state, job)
    indexed = match (wanted.outcome, wanted.group) {
      (some(outcome), none) => state.pairs.all_with_key(it => it.outcome, (job, day, outcome.name))
      (none, some(group)) => state.pairs.all_with_key(it => it.group, (job, day, group))
      else => fail error.bad_request("ask for either an outcome or a group")
    }

    // The indexes have each key as it stood when its latest record came, so they're no guide after
    // a rerun. Reading all of the day's keys is several times faster than skipping their stale
    // entries.
    page = if attempts.reruns() == 0 {
      indexed.page(wanted.from, wanted.limit, (pair_key, row) => {
        report_pair(state, pair_key, row.pair, row.set_aside, layout, tolerances)
      })
    } else {
      state.pairs.all()
        .under((job, day)).page<PairReport>(wanted.from, wanted.limit, (pair_key, row) => {
          found = try row.pair_in(attempts)
          if not wanted.includes(found, row.pattern) { return none }
          report_pair(state, pair_key, found, row.set_aside_in(attempts), layout, tolerances)
        })
    }

    Page.of(page)
  })
}

fn Wanted.includes(self, found: Pair, pattern: PatternId?) -> Bool {
  @outcome == found.outcome() or (found is :different and @group == pattern?.group)
}

fn report_pair(
  state: State,
  pair_key: PairKey,
  found: Pair,
  set_aside: SetAside,
  layout: Layout,
  tolerances: [Tolerance],
) -> PairReport {
  (_, _, shared_key) = pair_key
  differences = if found is :different {
    state.differences_at(pair_key, set_aside, layout)
  } else {
    []
  }

  PairReport {
    key: json.try_decode<List<Text>>(shared_key) else panic("a key is a JSON list"),
    outcome: found.outcome(),
    tolerated: found is :different and tolerance.tolerates(tolerances, differences),
    differences: differences.map(each => DifferenceReport {
      field: each.field,
      kind: each.kind,
      gap: if each.kind.is_measured { each.gap } else { none },
    }),
    legacy: sent_by(state, pair_key, found, set_aside, :legacy),
    replacement: sent_by(state, pair_key, found, set_aside, :replacement),
  }
}

fn sent_by(state: State, pair_key: PairKey, found: Pair, set_aside: SetAside, side: Side) -> Sent {
  (job, date, shared_key) = pair_key
  first = keys.for_record(pair_key, side, set_aside.of(side))
  rows = state.records.all().under((job, date, shared_key, side.name)).from(first)
  Sent { count: pair.records(found, side), records: rows.limit(max_copies_shown).values() }
}
