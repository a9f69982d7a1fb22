// Saves a system's records, and pairs each one as it arrives.
import ./day { Day }
import ./difference { Difference }
import ./layout { Layout, Record }
import ./pair
import ./pattern { Feature, Pattern, PatternId }
import ./side { Side }
import ./state { DayKey, PairKey, PairRow, State }
import ./valid

// A record, and its key as `Layout.key_of` gives it.
pub data Keyed { key: Text, record: Record }

// The widest differences in one batch, which are saved together at its end.
type Widest = Map<Feature, Difference>

pub fn add_records(
  edit state: State,
  at: DayKey,
  layout: Layout,
  sender: Side,
  batch: [Keyed],
) -> Day {
  claim if valid.is_valid(old state) { valid.is_valid(state) }

  var day = state.days.get(at) else Day {}, widest: Widest = Map()
  for keyed in batch {
    invariant identical(state.days, old state.days)
    invariant if valid.is_valid(old state) {
      valid.is_valid_given(state, state.days.contents().with_entry(at, day))
    }

    add_record(edit state, at, layout, sender, keyed, edit day, edit widest)
  }

  save_widest(edit state, at, widest)
  state.days.put(at, day)
  day
}

fn add_record(
  edit state: State,
  at: DayKey,
  layout: Layout,
  sender: Side,
  keyed: Keyed,
  edit day: Day,
  edit widest: Widest,
) {
  claim identical(state.days, old state.days)
  claim if valid.is_valid_given(old state, state.days.contents().with_entry(at, old day)) {
    valid.is_valid_given(state, state.days.contents().with_entry(at, day))
  }

  (job, date) = at
  Keyed { key, record } = keyed
  before = state.pairs.get((job, date, key))
  state.records.insert((job, date, key, sender.name, pair.records(before?.pair, sender)), record)

  // A pair that was different has just become duplicated.
  if before?.pattern is some(id) { leave_pattern(edit state, at, id) }

  is_partner = pair.awaits(before?.pair, sender)
  joined = if is_partner {
    join_pattern(edit state, (job, date, key), layout, edit widest)
  } else {
    none
  }

  after = day.tally.add_record(before?.pair, sender, differs: joined is not none)
  state.pairs.put((job, date, key), PairRow { pair: after, pattern: joined })

  spec was = (old state).pairs.contents()
  spec now = state.pairs.contents()
  prove if valid.records_are_paired((old state).records.contents(), was) {
    valid.records_are_paired(state.records.contents(), now)
  }

  proof valid.outcomes_move(was, now, (job, date, key))
}

// Compares two partners, and counts them in their pattern. Returns none if they match.
fn join_pattern(edit state: State, at: PairKey, layout: Layout, edit widest: Widest) -> PatternId? {
  (job, date, _) = at
  differences = state.differences_at(at, layout)
  id = try pattern.id_of(differences)
  for found in differences {
    edit known = widest.get_or_insert(Feature { field: found.field, kind: found.kind }, found)
    if found.gap.units > known.gap.units { known.gap = found.gap }
  }

  if not state.patterns.update((job, date, id.group, id.gaps), row => row.pairs += 1) {
    state.patterns.insert((job, date, id.group, id.gaps), Pattern { differences, pairs: 1 })
  }

  id
}

fn leave_pattern(edit state: State, at: DayKey, id: PatternId) {
  (job, date) = at
  row = state.patterns.get((job, date, id.group, id.gaps)) else panic("a pair's pattern is stored")
  if row.pairs == 1 { return state.patterns.remove((job, date, id.group, id.gaps)) }
  state.patterns.put((job, date, id.group, id.gaps), Pattern { ..row, pairs: row.pairs - 1 })
}

fn save_widest(edit state: State, at: DayKey, widest: Widest) {
  (job, date) = at
  for _, found in widest {
    saved = state.widest.get((job, date, found.field, found.kind.name))
    if saved is some(known) and known.gap.units >= found.gap.units { continue }
    state.widest.put((job, date, found.field, found.kind.name), found)
  }
}
