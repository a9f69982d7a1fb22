// Saves a system's records, and pairs each one as it arrives.
import ./day { Day }
import ./layout { Layout, Record }
import ./pair
import ./pattern { Pattern, PatternId }
import ./side { Side }
import ./state { DayKey, PairKey, PairRow, State }

// A record, and its key as `Layout.key_of` gives it.
pub data Keyed { key: Text, record: Record }

pub fn add_records(
  edit state: State,
  at: DayKey,
  layout: Layout,
  sender: Side,
  batch: [Keyed],
) -> Day {
  (job, date) = at
  var day = state.days.get(at) else Day {}
  for Keyed { key, record } in batch {
    before = state.pairs.get((job, date, key))
    state.records.insert((job, date, key, sender.name, pair.records(before?.pair, sender)), record)

    // A pair that was different has just become duplicated.
    if before?.pattern is some(id) { leave_pattern(edit state, at, id) }

    is_partner = pair.awaits(before?.pair, sender)
    joined = if is_partner { join_pattern(edit state, (job, date, key), layout) } else { none }
    after = day.tally.add_record(before?.pair, sender, differs: joined is not none)
    state.pairs.put((job, date, key), PairRow { pair: after, pattern: joined })
  }

  state.days.put(at, day)
  day
}

// Compares two partners, and counts them in their pattern. Returns none if they match.
fn join_pattern(edit state: State, at: PairKey, layout: Layout) -> PatternId? {
  (job, date, _) = at
  differences = state.differences_at(at, layout)
  id = try pattern.id_of(differences)
  if not state.patterns.update((job, date, id.group, id.gaps), row => row.pairs += 1) {
    state.patterns.insert((job, date, id.group, id.gaps), Pattern { differences, pairs: 1 })
  }

  id
}

fn leave_pattern(edit state: State, at: DayKey, id: PatternId) {
  (job, date) = at
  row = state.patterns.get((job, date, id.group, id.gaps)) else panic("a pair's pattern is stored")
  if row.pairs == 1 { return state.patterns.remove((job, date, id.group, id.gaps)) }
  state.patterns.put((job, date, id.group, id.gaps), Pattern { ..row, pairs: row.pairs - 1 })
}
