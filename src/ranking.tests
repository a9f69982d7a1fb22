import tasks
import time { Date }
import ./difference { Difference }
import ./number { Gap }
import ./tolerance { Decision, Signature }

const date = Date { year: 2027, month: 2, day: 1 }

fn round() -> RoundKey { ("fees", date, 1) }

// Stores each group as up to two patterns, of which one is tolerated. The rounds on either side
// have a group too.
fn state_with(groups: [GroupCount]) -> State {
  var state = State {}
  state.decisions.put(("fees", "t1"), Decision {
    tolerance: Tolerance { field: "v", kind: :amount, within: Gap.whole(1) },
    reason: "agreed",
    accepted: Signature { by: "ann", at: Moment.epoch() },
  })

  for group in groups {
    for (gap, pairs) in [(1, group.tolerated), (2, group.pairs - group.tolerated)] {
      if pairs > 0 {
        state.patterns.put(("fees", date, 1, group.id, "{gap}"), pattern_of(u32(gap), pairs))
      }
    }
  }

  for other in [0, 2] {
    state.patterns.put(("fees", date, other, "0", "1"), pattern_of(1, 1))
  }

  state
}

fn pattern_of(gap: u32, pairs: Size) -> Pattern {
  Pattern { differences: [Difference { field: "v", kind: :amount, gap: Gap.whole(gap) }], pairs }
}

fn plain_page(groups: [GroupCount], skip: Size, limit: PageSize) -> Ranked {
  sorted = groups.sorted_by(group => (-group.pairs, group.id[..]))
  Ranked { page: sorted[min(skip, sorted.size)..].first_items(limit), total: groups.size }
}

// There are few sizes, so that groups often tie.
type Few = Int where 0 <= it <= 2
type Drawn = List<(Few, Few)> where it.size <= 16

test "every page is that of a plain sort, however few groups are kept" (drawn: Drawn) {
  groups = List.filled_by(drawn.size, at => GroupCount {
    id: at.zero_pad(2),
    pairs: max(drawn[at].0 + drawn[at].1, 1),
    tolerated: drawn[at].0,
  })

  state = state_with(groups)
  for skip in 0..=groups.size + 1 {
    for (limit, stride) in [(1, 1), (3, 1), (1, 3), (2, 3), (5, 2), (200, 2), (4, 1_000)] {
      expect page(state, round(), skip, limit, stride) == plain_page(groups, skip, limit)
    }
  }
}

// A list of these groups takes 3 MB.
test "any page of a great many groups is found in little memory" {
  set_time_limit(120s)
  groups = List.filled_by(40_000, at => GroupCount {
    id: at.zero_pad(32),
    pairs: if at % 9 == 0 { 3 } else if at % 1_000 == 1 { 2 } else { 1 },
    tolerated: at % 2,
  })

  state = state_with(groups)
  for skip in [0, 900, 4_400, 21_000, 39_998, 40_000] {
    found = tasks.isolated(
      limits: tasks.Limits { memory: 1 << 20 },
      () => page(state, round(), skip, 200),
    )
    expect found == plain_page(groups, skip, 200)
  }
}
