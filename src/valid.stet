// How the tables agree with each other. `State.rules` proves that every change keeps this true, so
// a claim about a report can start from it. None of this runs.
import ./attempt { Attempts, SetAside }
import ./day { Day }
import ./difference { Difference }
import ./job { Job }
import ./keys { DayKey, FeatureKey, PairKey, PatternKey, RecordKey, RoundKey }
import ./layout { Record }
import ./pair { Outcome }
import ./pattern { Pattern, PatternId }
import ./row_totals
import ./side { Side }
import ./state { PairRow, State }
import ./tally

pub spec fn is_valid(state: State) -> Bool {
  is_valid_given(state, state.days.contents())
    and widest_covers(state.widest.contents(), state.patterns.contents())
}

pub proof fn new_state_is_valid() { claim is_valid(State {}) }

// A batch saves its day at its end. Until then, the rest is valid given the days that it will save.
pub spec fn is_valid_given(state: State, days: SpecMap<DayKey, Day>) -> Bool {
  records_are_paired(state.records.contents(), state.pairs.contents())
    and pairs_are_tallied(state.pairs.contents(), days)
    and pairs_have_days(state.pairs.contents(), days)
    and pairs_are_compared(
      state.jobs.contents(),
      state.records.contents(),
      state.pairs.contents(),
      state.patterns.contents(),
    )
    and patterns_are_counted(state.pairs.contents(), state.patterns.contents(), days)
}

// A key's row stands for just the records that are stored under that key, numbered from 0.
pub spec fn records_are_paired(
  records: SpecMap<RecordKey, Record>,
  pairs: SpecMap<PairKey, PairRow>,
) -> Bool {
  opaque
  every at: PairKey {
    every side: Side {
      every number: Int {
        records.has((at.0, at.1, at.2, side.name, number))
          == (0 <= number < ever_sent(pairs.get(at), side))
      }
    }
  }
}

pub spec fn ever_sent(row: PairRow?, side: Side) -> Int {
  if row is some(found) { found.set_aside.of(side) + pair.records(found.pair, side) } else { 0 }
}

// How many of those are of the system's current attempt.
pub spec fn current(row: PairRow?, now: Attempts, side: Side) -> Int {
  if row is some(found) and found.attempts.of(side) == now.of(side) {
    pair.records(found.pair, side)
  } else {
    0
  }
}

pub spec fn attempts_of(day: Day?) -> Attempts { day?.attempts else Attempts {} }

// Each of a day's counts is of the records in that day's pairs that have its outcome, in the day's
// current attempts. Here and below, the records that have no outcome are those that are set aside.
pub spec fn pairs_are_tallied(
  pairs: SpecMap<PairKey, PairRow>,
  days: SpecMap<DayKey, Day>,
) -> Bool {
  every at: DayKey {
    every side: Side {
      every outcome: Outcome? {
        counted(days.get(at), side, outcome)
          == with_outcome(pairs, at, attempts_of(days.get(at)), side, outcome)
      }
    }
  }
}

pub spec fn counted(day: Day?, side: Side, outcome: Outcome?) -> Int {
  found = day else return 0
  if outcome is some(wanted) {
    found.tally.of(side).of_outcome(wanted)
  } else {
    found.set_aside.of(side)
  }
}

pub spec fn with_outcome(
  pairs: SpecMap<PairKey, PairRow>,
  at: DayKey,
  attempts: Attempts,
  side: Side,
  outcome: Outcome?,
) -> Int {
  opaque
  row_totals.total(pairs, (key, row) => share_of_day(key, row, at, attempts, side, outcome))
}

pub spec fn share_of_day(
  key: PairKey,
  row: PairRow?,
  at: DayKey,
  attempts: Attempts,
  side: Side,
  outcome: Outcome?,
) -> Int {
  if key.0 == at.0 and key.1 == at.1 { share(row, attempts, side, outcome) } else { 0 }
}

pub spec fn share(row: PairRow?, attempts: Attempts, side: Side, outcome: Outcome?) -> Int {
  found = outcome else return ever_sent(row, side) - current(row, attempts, side)
  tally.share(row?.pair_in(attempts), side, found)
}

pub spec fn differs_only_at<K: Key, V>(now: SpecMap<K, V>, was: SpecMap<K, V>, key: K) -> Bool {
  every other: K { other == key or identical(now.get(other), was.get(other)) }
}

pub proof fn outcomes_move(
  was: SpecMap<PairKey, PairRow>,
  now: SpecMap<PairKey, PairRow>,
  key: PairKey,
  attempts: Attempts,
) {
  require differs_only_at(now, was, key)
  claim every at: DayKey {
    every side: Side {
      every outcome: Outcome? {
        with_outcome(now, at, attempts, side, outcome)
            - share_of_day(key, now.get(key), at, attempts, side, outcome)
          == with_outcome(was, at, attempts, side, outcome)
            - share_of_day(key, was.get(key), at, attempts, side, outcome)
      }
    }
  } by {
    row_totals.differs_at(
      now,
      was,
      key,
      (each, row) => share_of_day(each, row, at, attempts, side, outcome),
    )
  }
}

// No key is ahead of its day's attempts.
pub spec fn pairs_have_days(pairs: SpecMap<PairKey, PairRow>, days: SpecMap<DayKey, Day>) -> Bool {
  every at: PairKey {
    if pairs.get(at) is some(row) {
      days.get((at.0, at.1)) is some(day)
        and row.attempts.legacy <= day.attempts.legacy
        and row.attempts.replacement <= day.attempts.replacement
    }
  }
}

// Two partners are matched if their stored records have no differences by their job's layout, and
// otherwise they're in a pattern that has just those differences.
pub spec fn pairs_are_compared(
  jobs: SpecMap<Text, Job>,
  records: SpecMap<RecordKey, Record>,
  pairs: SpecMap<PairKey, PairRow>,
  patterns: SpecMap<PatternKey, Pattern>,
) -> Bool {
  opaque
  every at: PairKey { is_compared(jobs, records, patterns, at, pairs.get(at)) }
}

pub spec fn is_compared(
  jobs: SpecMap<Text, Job>,
  records: SpecMap<RecordKey, Record>,
  patterns: SpecMap<PatternKey, Pattern>,
  at: PairKey,
  row: PairRow?,
) -> Bool {
  found = row else return true
  if found.pair is not :matched | :different { return true }
  key = pattern_key(at, row) else return differ_by(jobs, records, at, found.set_aside, [])
  patterns.get(key) is some(pattern)
    and not pattern.differences.is_empty()
    and differ_by(jobs, records, at, found.set_aside, pattern.differences)
}

// Whether each system has a record under this key, after those that are set aside, and the
// first two have just these differences.
pub spec fn differ_by(
  jobs: SpecMap<Text, Job>,
  records: SpecMap<RecordKey, Record>,
  at: PairKey,
  set_aside: SetAside,
  differences: [Difference],
) -> Bool {
  opaque
  legacy = records.get((at.0, at.1, at.2, Side.legacy.name, set_aside.legacy)) else return false
  replacement =
    records.get((at.0, at.1, at.2, Side.replacement.name, set_aside.replacement)) else return false
  job = jobs.get(at.0) else return false
  if job.layout.differences(legacy, replacement) returns found { found == differences }
}

pub spec fn pattern_key(at: PairKey, row: PairRow?) -> PatternKey? {
  found = try row
  (job, date, _) = at
  pattern_in((job, date, found.attempts.reruns()), found.pattern)
}

pub spec fn pattern_in(round: RoundKey, id: PatternId?) -> PatternKey? {
  (job, date, reruns) = round
  PatternId { group, gaps } = try id
  (job, date, reruns, group, gaps)
}

// A FeatureKey has the same parts, so this takes one of those too.
pub spec fn round_of(at: PatternKey) -> RoundKey { (at.0, at.1, at.2) }

// A pattern's count is of the pairs that are in it. Once its round is over it stays as it was,
// though its pairs leave it as their keys are sent again.
pub spec fn patterns_are_counted(
  pairs: SpecMap<PairKey, PairRow>,
  patterns: SpecMap<PatternKey, Pattern>,
  days: SpecMap<DayKey, Day>,
) -> Bool {
  opaque
  every at: PatternKey {
    size_of(patterns.get(at)) >= in_pattern(pairs, at)
      and (is_over(round_of(at), days) or size_of(patterns.get(at)) == in_pattern(pairs, at))
  }
}

pub spec fn is_over(round: RoundKey, days: SpecMap<DayKey, Day>) -> Bool {
  round.2 < attempts_of(days.get((round.0, round.1))).reruns()
}

pub spec fn in_pattern(pairs: SpecMap<PairKey, PairRow>, at: PatternKey) -> Int {
  opaque
  row_totals.total(pairs, (key, row) => Int(pattern_key(key, row) == at))
}

pub proof fn patterns_move(
  was: SpecMap<PairKey, PairRow>,
  now: SpecMap<PairKey, PairRow>,
  key: PairKey,
) {
  require differs_only_at(now, was, key)
  claim every at: PatternKey {
    in_pattern(now, at) - Int(pattern_key(key, now.get(key)) == at)
      == in_pattern(was, at) - Int(pattern_key(key, was.get(key)) == at)
  } by {
    row_totals.differs_at(now, was, key, (each, row) => Int(pattern_key(each, row) == at))
  }
}

pub proof fn patterns_hold_their_pairs(pairs: SpecMap<PairKey, PairRow>) {
  claim every key: PairKey {
    if pattern_key(key, pairs.get(key)) is some(at) { in_pattern(pairs, at) >= 1 }
  }
}

// No pattern has a difference that's wider than its round's widest of that field and kind.
pub spec fn widest_covers(
  widest: SpecMap<FeatureKey, Difference>,
  patterns: SpecMap<PatternKey, Pattern>,
) -> Bool {
  opaque
  is_by_key(widest) and every at: PatternKey {
    if patterns.get(at) is some(pattern) {
      every found in pattern.differences { is_saved(widest, round_of(at), found) }
    }
  }
}

pub spec fn is_by_key(widest: SpecMap<FeatureKey, Difference>) -> Bool {
  every at: FeatureKey {
    if widest.get(at) is some(known) { known.field == at.3 and known.kind.name == at.4 }
  }
}

pub spec fn is_saved(
  widest: SpecMap<FeatureKey, Difference>,
  at: RoundKey,
  found: Difference,
) -> Bool {
  is_within(found, widest.get((at.0, at.1, at.2, found.field, found.kind.name)))
}

pub spec fn is_within(found: Difference, widest: Difference?) -> Bool {
  widest is some(known)
    and known.field == found.field
    and known.kind == found.kind
    and found.gap.units <= known.gap.units
}

pub spec fn size_of(pattern: Pattern?) -> Int {
  if pattern is some(found) { found.pairs } else { 0 }
}

// One pair has left the pattern `from` and joined `to`, and no pattern's differences have changed.
pub spec fn moves_pair(
  was: SpecMap<PatternKey, Pattern>,
  now: SpecMap<PatternKey, Pattern>,
  from: PatternKey?,
  to: PatternKey?,
) -> Bool {
  every at: PatternKey {
    size_of(now.get(at)) == size_of(was.get(at)) - Int(from == at) + Int(to == at)
      and if was.get(at) is some(earlier) and now.get(at) is some(later) {
        later.differences == earlier.differences
      }
  }
}

// The tables after one more record from `sender` under the key `at`, apart from the day's counts.
pub spec fn adds_record(was: State, now: State, at: PairKey, sender: Side) -> Bool {
  before = was.pairs.row(at)
  row = now.pairs.row(at) else return false
  added = (at.0, at.1, at.2, sender.name, ever_sent(before, sender))
  identical(now.jobs, was.jobs)
    and differs_only_at(now.pairs.contents(), was.pairs.contents(), at)
    and differs_only_at(now.records.contents(), was.records.contents(), added)
    and moves_pair(
      was.patterns.contents(),
      now.patterns.contents(),
      if before?.attempts == row.attempts { pattern_key(at, before) } else { none },
      pattern_key(at, row),
    )
}

pub proof fn stays_counted(
  was: State,
  now: State,
  at: PairKey,
  sender: Side,
  before: Day,
  after: Day,
) {
  spec days = was.days.contents()

  require adds_record(was, now, at, sender)
  require now.pairs.row(at)?.attempts == before.attempts and after.attempts == before.attempts
  require pairs_have_days(was.pairs.contents(), days.with_entry((at.0, at.1), before))
  require patterns_are_counted(
    was.pairs.contents(),
    was.patterns.contents(),
    days.with_entry((at.0, at.1), before),
  )

  claim patterns_are_counted(
    now.pairs.contents(),
    now.patterns.contents(),
    days.with_entry((at.0, at.1), after),
  )

  patterns_move(was.pairs.contents(), now.pairs.contents(), at)
}

pub proof fn stays_compared(
  was: State,
  now: State,
  at: PairKey,
  sender: Side,
  days: SpecMap<DayKey, Day>,
) {
  require adds_record(was, now, at, sender)
  require patterns_are_counted(now.pairs.contents(), now.patterns.contents(), days)
  require pairs_are_compared(
    was.jobs.contents(),
    was.records.contents(),
    was.pairs.contents(),
    was.patterns.contents(),
  )
  require is_compared(
    now.jobs.contents(),
    now.records.contents(),
    now.patterns.contents(),
    at,
    now.pairs.row(at),
  )
  claim pairs_are_compared(
    now.jobs.contents(),
    now.records.contents(),
    now.pairs.contents(),
    now.patterns.contents(),
  )

  patterns_hold_their_pairs(now.pairs.contents())
}

pub proof fn stays_tallied(
  was: SpecMap<PairKey, PairRow>,
  now: SpecMap<PairKey, PairRow>,
  key: PairKey,
  days: SpecMap<DayKey, Day>,
  before: Day,
  after: Day,
) {
  require differs_only_at(now, was, key) and after.attempts == before.attempts
  require pairs_are_tallied(was, days.with_entry((key.0, key.1), before))
  require every side: Side {
    every outcome: Outcome? {
      counted(after, side, outcome) - counted(before, side, outcome)
        == share(now.get(key), before.attempts, side, outcome)
          - share(was.get(key), before.attempts, side, outcome)
    }
  }

  claim pairs_are_tallied(now, days.with_entry((key.0, key.1), after))

  prove every at: DayKey {
    every side: Side {
      every outcome: Outcome? {
        counted(days.with_entry((key.0, key.1), after).get(at), side, outcome) == with_outcome(
          now,
          at,
          attempts_of(days.with_entry((key.0, key.1), after).get(at)),
          side,
          outcome,
        )
      }
    }
  } by {
    outcomes_move(was, now, key, attempts_of(days.with_entry((key.0, key.1), after).get(at)))
  }
}

// A job's layout only matters to the pairs that it has.
pub proof fn stays_compared_as_defined(was: State, now: State, name: Text) {
  require is_valid(was)
  require differs_only_at(now.jobs.contents(), was.jobs.contents(), name)
  require was.jobs.row(name) is none
    or identical(now.jobs.row(name)?.layout, was.jobs.row(name)?.layout)
    or every at: DayKey {
      if at.0 == name { was.days.row(at) is none }
    }

  claim pairs_are_compared(
    now.jobs.contents(),
    was.records.contents(),
    was.pairs.contents(),
    was.patterns.contents(),
  )
}
