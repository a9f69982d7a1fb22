// The records behind a day's counts. They're customers' data, so only analysts may see them.
import error
import json { Json }
import time { Date }
import server/http { Request }
import server/verbs { Verbs }
import ./access { Analyst }
import ./attempt { Attempts, SetAside }
import ./difference { Kind }
import ./job { JobName }
import ./keys { DayKey, PairKey }
import ./layout { Layout, Record }
import ./number { Gap }
import ./paging { Page, PageSize, Paging }
import ./pair { Outcome, Pair }
import ./pattern { PatternId }
import ./scoring
import ./side { Side }
import ./state { database, PairRow, State }
import ./tolerance { Tolerance }

// A system that's stuck in a loop may send one key any number of times.
const max_copies_shown = 5

pub fn add_routes(edit router: http.Router<Text>) {
  router.read("GET /jobs/:job/days/:day/pairs", list_pairs)
}

type GroupId = Text where it.size <= 64

data Wanted is http.Query {
  outcome: Outcome?,
  group: GroupId?,
  from: Text = "",
  limit: PageSize = 50,
}

type Selection = outcome(Outcome) | group(GroupId)

fn Wanted.selection(self) -> Selection {
  match (@outcome, @group) {
    (some(outcome), none) => :outcome(outcome)
    (none, some(group)) => :group(group)
    else => fail error.bad_request("ask for either an outcome or a group")
  }
}

fn Selection.includes(self, found: Pair, pattern: PatternId?) -> Bool {
  match self {
    :outcome(outcome) => found.outcome() == outcome
    :group(group) => found is :different and pattern?.group == group
  }
}

data DifferenceReport is Json { field: Text, kind: Kind, gap: Gap? }
data Sent is Json { count: Size, records: List<Record> }

data PairReport {
  key: List<Text>,
  outcome: Outcome,
  tolerated: Bool,
  differences: List<DifferenceReport>,
  legacy: Sent,
  replacement: Sent,
}

PairReport is Json {
  legacy as "old"
  replacement as "new"
}

fn list_pairs(
  _: Analyst,
  request: Request,
  job: JobName,
  day: Date,
  wanted: Wanted,
) -> Page<PairReport> {
  database.read(request, state => {
    layout = error.found(state.jobs.get(job)).layout
    attempts = error.found(state.days.get((job, day))).attempts
    selection = wanted.selection()
    tolerances = scoring.tolerances_in_force(state, job)
    paging = Paging { from: wanted.from, limit: wanted.limit }
    page_of_rows(state, (job, day), attempts, selection, paging, (pair_key, row) => {
      found = try row.pair_in(attempts)
      if not selection.includes(found, row.pattern) { return none }
      report_pair(state, pair_key, found, row.set_aside_in(attempts), layout, tolerances)
    })
  })
}

// Offers `report` each of the day's rows that may be in the selection, until the page is full.
fn page_of_rows(
  state: State,
  day_key: DayKey,
  attempts: Attempts,
  selection: Selection,
  paging: Paging,
  report: fn(PairKey, PairRow) -> PairReport?,
) -> Page<PairReport> {
  // The indexes have each key as it stood when its latest record came, so they're no guide after a
  // rerun. Reading all of the day's keys is several times faster than skipping their stale entries.
  if attempts.reruns() > 0 {
    return Page.of(state.pairs.all().under(day_key).page(paging.from, paging.limit, report))
  }

  (job, date) = day_key
  indexed = match selection {
    :outcome(outcome) => state.pairs.all_with_key(it => it.outcome, (job, date, outcome.name))
    :group(group) => state.pairs.all_with_key(it => it.group, (job, date, group))
  }

  Page.of(indexed.page(paging.from, paging.limit, report))
}

fn report_pair(
  state: State,
  pair_key: PairKey,
  found: Pair,
  set_aside: SetAside,
  layout: Layout,
  tolerances: [Tolerance],
) -> PairReport {
  (_, _, shared_key) = pair_key
  differences = if found is :different {
    state.differences_at(pair_key, set_aside, layout)
  } else {
    []
  }

  PairReport {
    key: json.try_decode<List<Text>>(shared_key) else panic("a key is a JSON list"),
    outcome: found.outcome(),
    tolerated: found is :different and tolerance.tolerates(tolerances, differences),
    differences: differences.map(each => DifferenceReport {
      field: each.field,
      kind: each.kind,
      gap: if each.kind.is_measured { each.gap } else { none },
    }),
    legacy: sent_by(state, pair_key, found, set_aside, :legacy),
    replacement: sent_by(state, pair_key, found, set_aside, :replacement),
  }
}

fn sent_by(state: State, pair_key: PairKey, found: Pair, set_aside: SetAside, side: Side) -> Sent {
  (job, date, shared_key) = pair_key
  first = keys.for_record(pair_key, side, set_aside.of(side))
  rows = state.records.all().under((job, date, shared_key, side.name)).from(first)
  Sent { count: pair.records(found, side), records: rows.limit(max_copies_shown).values() }
}
