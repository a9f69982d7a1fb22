// Saves a system's records, and pairs each one as it arrives.
import ./attempt { Attempts, SetAside }
import ./day { Day }
import ./layout { Layout, Record }
import ./pair
import ./pattern { Pattern, PatternId }
import ./side { Side }
import ./state { current_round, DayKey, PairKey, PairRow, PatternKey, RoundKey, State }
import ./valid
import ./widest as widest_differences { Widest }

// A record, and its key as `Layout.key_of` gives it.
pub data Keyed { key: Text, record: Record }

pub fn add_records(
  edit state: State,
  at: DayKey,
  layout: Layout,
  sender: Side,
  batch: [Keyed],
) -> Day fails nothing {
  // A batch is never refused here, and the count that its sender is told is of its own records.
  spec earlier = if (old state).days.row(at) is some(stored) {
    stored.tally.of(sender).received
  } else {
    0
  }

  claim result.tally.of(sender).received == earlier + batch.size
  claim state.days.row(at) == result
  claim if valid.is_valid(old state) and is_layout_of(old state, at.0, layout) {
    valid.is_valid(state)
  }

  var day = state.days.get(at) else Day {}, widest = Widest.new()
  for done, keyed in batch {
    invariant day.attempts == valid.attempts_of((old state).days.row(at))
    invariant day.tally.of(sender).received == earlier + done
    invariant if valid.is_valid(old state) and is_layout_of(old state, at.0, layout) {
      valid.is_valid_given(state, state.days.contents().with_entry(at, day))
    }

    add_record(edit state, at, layout, sender, keyed, edit day, edit widest)
  }

  widest.save(edit state, current_round(at, day))
  proof {
    if valid.is_valid(old state) {
      widest_differences.stays_covered(old state, state, current_round(at, day), widest)
    }
  }

  state.days.put(at, day)
  day
}

fn add_record(
  edit state: State,
  at: DayKey,
  layout: Layout,
  sender: Side,
  keyed: Keyed,
  edit day: Day,
  edit widest: Widest,
) {
  claim day.tally.of(sender).received == (old day).tally.of(sender).received + 1
  claim day.attempts == (old day).attempts
  claim identical(state.days, old state.days) and identical(state.jobs, old state.jobs)
  claim if valid.is_valid_given(old state, state.days.contents().with_entry(at, old day))
      and is_layout_of(old state, at.0, layout) {
    valid.is_valid_given(state, state.days.contents().with_entry(at, day))
  }

  claim identical(state.widest, old state.widest) and widest.covers_all_of(old widest)
  claim widest.covers_new(
    (old state).patterns.contents(),
    state.patterns.contents(),
    current_round(at, day),
  )

  (job, date) = at
  Keyed { key, record } = keyed
  stored = state.pairs.get((job, date, key))
  before = stored?.pair_in(day.attempts)
  set_aside = stored?.set_aside_in(day.attempts) else SetAside {}
  number = set_aside.of(sender) + pair.records(before, sender)
  state.records.insert((job, date, key, sender.name, number), record)

  // A pair that was different has just become duplicated.
  if before is some(:different) and stored?.pattern is some(id) {
    leave_pattern(edit state, current_round(at, day), id)
  }

  is_partner = pair.awaits(before, sender)
  joined = if is_partner {
    join_pattern(edit state, (job, date, key), day.attempts, set_aside, layout, edit widest)
  } else {
    none
  }

  after = day.tally.add_record(before, sender, differs: joined is not none)
  state.pairs.put((job, date, key), PairRow {
    pair: after,
    pattern: joined,
    attempts: day.attempts,
    set_aside,
  })

  spec was = old state
  spec at_key: PairKey = (job, date, key)
  prove valid.adds_record(was, state, at_key, sender)
  prove if valid.records_are_paired(was.records.contents(), was.pairs.contents()) {
    valid.records_are_paired(state.records.contents(), state.pairs.contents())
  }

  proof {
    if valid.is_valid_given(was, was.days.contents().with_entry(at, old day))
        and is_layout_of(was, job, layout) {
      valid.stays_tallied(
        was.pairs.contents(),
        state.pairs.contents(),
        at_key,
        was.days.contents(),
        old day,
        day,
      )
      valid.stays_counted(was, state, at_key, sender, old day, day)
      valid.stays_compared(was, state, at_key, sender, was.days.contents().with_entry(at, day))
    }
  }
}

spec fn is_layout_of(state: State, job: Str, layout: Layout) -> Bool {
  state.jobs.row(job) is some(stored) and identical(stored.layout, layout)
}

// Compares two partners, and counts them in their pattern. Returns none if they match.
fn join_pattern(
  edit state: State,
  at: PairKey,
  attempts: Attempts,
  set_aside: SetAside,
  layout: Layout,
  edit widest: Widest,
) -> PatternId? {
  claim identical(state, State { ..old state, patterns: state.patterns })
  claim valid.moves_pair(
    (old state).patterns.contents(),
    state.patterns.contents(),
    none,
    if result is some(id) { (at.0, at.1, attempts.reruns(), id.group, id.gaps) } else { none },
  )
  claim if is_layout_of(state, at.0, layout) {
    valid.is_compared(
      state.jobs.contents(),
      state.records.contents(),
      state.patterns.contents(),
      at,
      PairRow {
        pair: if result is none { :matched } else { :different },
        pattern: result,
        attempts,
        set_aside,
      },
    )
  }

  claim widest.covers_all_of(old widest)
  claim widest.covers_new(
    (old state).patterns.contents(),
    state.patterns.contents(),
    (at.0, at.1, attempts.reruns()),
  )

  (job, date, _) = at
  differences = state.differences_at(at, set_aside, layout)
  id = try pattern.id_of(differences)
  widest.add_all(differences)

  key: PatternKey = (job, date, attempts.reruns(), id.group, id.gaps)
  row = state.patterns.get(key) else Pattern { differences, pairs: 0 }
  if row.differences != differences { panic("only pairs that differ alike share a pattern") }
  state.patterns.put(key, Pattern { ..row, pairs: row.pairs + 1 })
  id
}

fn leave_pattern(edit state: State, at: RoundKey, id: PatternId) {
  claim identical(state, State { ..old state, patterns: state.patterns })
  claim valid.moves_pair(
    (old state).patterns.contents(),
    state.patterns.contents(),
    (at.0, at.1, at.2, id.group, id.gaps),
    none,
  )
  claim every other: PatternKey {
    state.patterns.row(other) is none or (old state).patterns.row(other) is not none
  }

  key: PatternKey = (at.0, at.1, at.2, id.group, id.gaps)
  row = state.patterns.get(key) else panic("a pair's pattern is stored")
  if row.pairs == 1 { return state.patterns.remove(key) }
  state.patterns.put(key, Pattern { ..row, pairs: row.pairs - 1 })
}
