// Saves a system's records, and pairs each one as it arrives.
import ./attempt { SetAside }
import ./day { Day }
import ./difference { Difference }
import ./keys { current_round, DayKey, PatternKey, RoundKey }
import ./layout { Layout, Record }
import ./pair
import ./pattern { Pattern, PatternId }
import ./side { Side }
import ./state { PairRow, State }
import ./valid
import ./widest as widest_differences { Widest }

// A record, and its key as `Layout.key_of` gives it.
pub data Keyed { key: Text, record: Record }

pub fn add_records(
  edit state: State,
  day_key: DayKey,
  layout: Layout,
  sender: Side,
  batch: [Keyed],
) -> Day fails nothing {
  // A batch is never refused here, and the count that its sender is told is of its own records.
  spec earlier = if (old state).days.row(day_key) is some(stored) {
    stored.tally.of(sender).received
  } else {
    0
  }

  claim result.tally.of(sender).received == earlier + batch.size
  claim state.days.row(day_key) == result
  claim if valid.is_valid(old state) and is_layout_of(old state, day_key, layout) {
    valid.is_valid(state)
  }

  var day = state.days.get(day_key) else Day {}, widest = Widest.new()
  for done, keyed in batch {
    invariant day.attempts == valid.attempts_of((old state).days.row(day_key))
    invariant day.tally.of(sender).received == earlier + done
    invariant if valid.is_valid(old state) and is_layout_of(old state, day_key, layout) {
      valid.is_valid_given(state, state.days.contents().with_entry(day_key, day))
    }

    add_record(edit state, day_key, layout, sender, keyed, edit day, edit widest)
  }

  widest.save(edit state, current_round(day_key, day))
  proof {
    if valid.is_valid(old state) {
      widest_differences.stays_covered(old state, state, current_round(day_key, day), widest)
    }
  }

  state.days.put(day_key, day)
  day
}

fn add_record(
  edit state: State,
  day_key: DayKey,
  layout: Layout,
  sender: Side,
  keyed: Keyed,
  edit day: Day,
  edit widest: Widest,
) {
  claim day.tally.of(sender).received == (old day).tally.of(sender).received + 1
  claim day.attempts == (old day).attempts
  claim identical(state.days, old state.days) and identical(state.jobs, old state.jobs)
  claim if valid.is_valid_given(old state, state.days.contents().with_entry(day_key, old day))
      and is_layout_of(old state, day_key, layout) {
    valid.is_valid_given(state, state.days.contents().with_entry(day_key, day))
  }

  claim identical(state.widest, old state.widest) and widest.covers_all_of(old widest)
  claim widest.covers_new(
    (old state).patterns.contents(),
    state.patterns.contents(),
    current_round(day_key, day),
  )

  pair_key = keys.for_pair(day_key, keyed.key)
  stored = state.pairs.get(pair_key)
  before = stored?.pair_in(day.attempts)
  set_aside = stored?.set_aside_in(day.attempts) else SetAside {}
  number = set_aside.of(sender) + pair.records(before, sender)
  state.records.insert(keys.for_record(pair_key, sender, number), keyed.record)

  // A pair that was different has just become duplicated.
  if before is some(:different) and stored?.pattern is some(id) {
    leave_pattern(edit state, current_round(day_key, day), id)
  }

  is_partner = pair.awaits(before, sender)
  joined = if is_partner {
    differences = state.differences_at(pair_key, set_aside, layout)
    join_pattern(edit state, current_round(day_key, day), differences, edit widest)
  } else {
    none
  }

  after = day.tally.add_record(before, sender, differs: joined is not none)
  state.pairs.put(pair_key, PairRow {
    pair: after,
    pattern: joined,
    attempts: day.attempts,
    set_aside,
  })

  spec was = old state
  prove valid.adds_record(was, state, pair_key, sender)
  prove if valid.records_are_paired(was.records.contents(), was.pairs.contents()) {
    valid.records_are_paired(state.records.contents(), state.pairs.contents())
  }

  proof {
    if valid.is_valid_given(was, was.days.contents().with_entry(day_key, old day))
        and is_layout_of(was, day_key, layout) {
      valid.stays_tallied(
        was.pairs.contents(),
        state.pairs.contents(),
        pair_key,
        was.days.contents(),
        old day,
        day,
      )
      valid.stays_counted(was, state, pair_key, sender, old day, day)
      valid.stays_compared(
        was,
        state,
        pair_key,
        sender,
        was.days.contents().with_entry(day_key, day),
      )
    }
  }
}

spec fn is_layout_of(state: State, day_key: DayKey, layout: Layout) -> Bool {
  (job, _) = day_key
  state.jobs.row(job) is some(stored) and identical(stored.layout, layout)
}

// Counts two partners in the pattern of their differences. Returns none if they have none.
fn join_pattern(
  edit state: State,
  round: RoundKey,
  differences: [Difference],
  edit widest: Widest,
) -> PatternId? {
  claim identical(state, State { ..old state, patterns: state.patterns })
  claim valid.moves_pair(
    (old state).patterns.contents(),
    state.patterns.contents(),
    none,
    valid.pattern_in(round, result),
  )
  claim (result is none) == differences.is_empty()
  claim if valid.pattern_in(round, result) is some(joined) {
    state.patterns.row(joined) is some(row) and row.differences == differences
  }

  claim widest.covers_all_of(old widest)
  claim widest.covers_new((old state).patterns.contents(), state.patterns.contents(), round)

  id = try pattern.id_of(differences)
  widest.add_all(differences)

  pattern_key = keys.for_pattern(round, id)
  row = state.patterns.get(pattern_key) else Pattern { differences, pairs: 0 }
  if row.differences != differences { panic("only pairs that differ alike share a pattern") }
  state.patterns.put(pattern_key, Pattern { ..row, pairs: row.pairs + 1 })
  id
}

fn leave_pattern(edit state: State, round: RoundKey, id: PatternId) {
  claim identical(state, State { ..old state, patterns: state.patterns })
  claim valid.moves_pair(
    (old state).patterns.contents(),
    state.patterns.contents(),
    valid.pattern_in(round, id),
    none,
  )
  claim every other: PatternKey {
    state.patterns.row(other) is none or (old state).patterns.row(other) is not none
  }

  pattern_key = keys.for_pattern(round, id)
  row = state.patterns.get(pattern_key) else panic("a pair's pattern is stored")
  if row.pairs == 1 { return state.patterns.remove(pattern_key) }
  state.patterns.put(pattern_key, Pattern { ..row, pairs: row.pairs - 1 })
}
