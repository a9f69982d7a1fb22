// Puts a day's groups in order: the largest first, and those of one size by their ids.
import ./keys { job_of_round, RoundKey }
import ./paging { PageSize }
import ./pattern { Pattern }
import ./scoring
import ./state { State }
import ./tolerance { Tolerance }

pub data GroupCount { id: Text, pairs: Size = 0, tolerated: Size = 0 }

// `total` is how many groups the day has.
pub data Ranked { page: List<GroupCount>, total: Size }

// The groups that have one size, in order. A day may have millions, so this keeps just the first
// `stride` of them, and marks the id at the start of each stride.
type Tier { groups: Size = 0, first: List<GroupCount> = [], marks: List<Text> = [] }

type Stride = Int where it >= 1

fn Tier.add(edit self, group: GroupCount, stride: Stride) {
  if @groups < stride { @first.push(group) }
  if @groups % stride == 0 { @marks.push(group.id) }
  @groups += 1
}

// Reads the round's patterns once, and a short stretch again for a page that's deep in a tier.
pub fn page(
  state: State,
  round: RoundKey,
  skip: Size,
  limit: PageSize,
  stride: Stride = 1_000,
) -> Ranked {
  (job, _, _) = round
  tolerances = scoring.tolerances_in_force(state, job)
  var tiers = Map<Size, Tier>()
  walk_groups(state, round, tolerances, from: "", group => {
    tiers.get_or_insert(group.pairs, Tier {}).add(group, stride)
    true
  })

  var shown = List<GroupCount>(), total: Size = 0
  for pairs in tiers.keys().sorted().reversed() {
    tier = tiers.get(pairs) else panic("that's one of its keys")

    // The page's part of this tier.
    start = (skip - total).clamp(0, tier.groups)
    end = min(start + limit - shown.size, tier.groups)
    total += tier.groups
    shown.extend(tier.first[min(start, stride)..min(end, stride)])

    unkept = max(start, stride)
    if unkept >= end { continue }
    var rank = unkept - unkept % stride
    walk_groups(state, round, tolerances, from: tier.marks[unkept / stride], group => {
      if group.pairs != pairs { return true }
      if rank >= unkept { shown.push(group) }
      rank += 1
      rank < end
    })
  }

  Ranked { page: shown, total }
}

// Visits the groups in the order of their ids, for as long as `visit` returns true. A group's
// patterns are next to each other in the table.
fn walk_groups(
  state: State,
  round: RoundKey,
  tolerances: [Tolerance],
  from: Str,
  visit: fn(GroupCount) -> Bool,
) {
  proved require scoring.are_in_force(state, job_of_round(round), tolerances)

  (job, date, reruns) = round
  var group = GroupCount { id: "" }
  for row in state.patterns.all().under(round).from((job, date, reruns, from)) {
    (_, _, _, id, _) = row.key()
    if id != group.id {
      if group.pairs > 0 and not visit(group) { return }
      group = GroupCount { id }
    }

    Pattern { differences, pairs } = row.value()
    group.pairs += pairs
    if tolerance.tolerates(tolerances, differences) { group.tolerated += pairs }
  }

  if group.pairs > 0 { _ = visit(group) }
}
