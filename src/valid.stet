// How the tables agree with each other. `State.rules` proves that every change keeps this true, so
// a claim about a report can start from it. None of this runs.
import ./attempt { Attempts, SetAside }
import ./day { Day }
import ./difference { Difference }
import ./job { Job }
import ./keys {
  day_of_pair, DayKey, FeatureKey, job_of_day, PairKey, PatternKey, RecordKey, round_of, RoundKey,
}
import ./layout { Record }
import ./pair { Outcome }
import ./pattern { Pattern, PatternId }
import ./row_totals
import ./side { Side }
import ./state { PairRow, State }
import ./tally

pub spec fn is_valid(state: State) -> Bool {
  is_valid_given(state, state.days.contents())
    and widest_covers(state.widest.contents(), state.patterns.contents())
}

pub proof fn new_state_is_valid() { claim is_valid(State {}) }

// A batch saves its day at its end. Until then, the rest is valid given the days that it will save.
pub spec fn is_valid_given(state: State, days: SpecMap<DayKey, Day>) -> Bool {
  records_are_paired(state.records.contents(), state.pairs.contents())
    and pairs_are_tallied(state.pairs.contents(), days)
    and pairs_have_days(state.pairs.contents(), days)
    and pairs_are_compared(
      state.jobs.contents(),
      state.records.contents(),
      state.pairs.contents(),
      state.patterns.contents(),
    )
    and patterns_are_counted(state.pairs.contents(), state.patterns.contents(), days)
}

// The keys that rows have to be stored under. These are written out again, so that a slip in
// src/keys.stet can't hide from the claims.

spec fn record_under(pair_key: PairKey, side: Side, number: Int) -> RecordKey {
  (job, date, shared_key) = pair_key
  (job, date, shared_key, side.name, number)
}

pub spec fn pattern_in(round: RoundKey, id: PatternId?) -> PatternKey? {
  (job, date, reruns) = round
  PatternId { group, gaps } = try id
  (job, date, reruns, group, gaps)
}

pub spec fn pattern_of(pair_key: PairKey, row: PairRow?) -> PatternKey? {
  found = try row
  (job, date, _) = pair_key
  pattern_in((job, date, found.attempts.reruns()), found.pattern)
}

spec fn feature_in(round: RoundKey, found: Difference) -> FeatureKey {
  (job, date, reruns) = round
  (job, date, reruns, found.field, found.kind.name)
}

// A key's row stands for just the records that are stored under that key, numbered from 0.
pub spec fn records_are_paired(
  records: SpecMap<RecordKey, Record>,
  pairs: SpecMap<PairKey, PairRow>,
) -> Bool {
  opaque
  every pair_key: PairKey {
    every side: Side {
      every number: Int {
        records.has(record_under(pair_key, side, number))
          == (0 <= number < ever_sent(pairs.get(pair_key), side))
      }
    }
  }
}

pub spec fn ever_sent(row: PairRow?, side: Side) -> Int {
  if row is some(found) { found.set_aside.of(side) + pair.records(found.pair, side) } else { 0 }
}

// How many of those are of the system's current attempt.
pub spec fn current(row: PairRow?, now: Attempts, side: Side) -> Int {
  if row is some(found) and found.attempts.of(side) == now.of(side) {
    pair.records(found.pair, side)
  } else {
    0
  }
}

pub spec fn attempts_of(day: Day?) -> Attempts { day?.attempts else Attempts {} }

// Each of a day's counts is of the records in that day's pairs that have its outcome, in the day's
// current attempts. Here and below, the records that have no outcome are those that are set aside.
pub spec fn pairs_are_tallied(
  pairs: SpecMap<PairKey, PairRow>,
  days: SpecMap<DayKey, Day>,
) -> Bool {
  every day_key: DayKey {
    every side: Side {
      every outcome: Outcome? {
        counted(days.get(day_key), side, outcome)
          == with_outcome(pairs, day_key, attempts_of(days.get(day_key)), side, outcome)
      }
    }
  }
}

pub spec fn counted(day: Day?, side: Side, outcome: Outcome?) -> Int {
  found = day else return 0
  if outcome is some(wanted) {
    found.tally.of(side).of_outcome(wanted)
  } else {
    found.set_aside.of(side)
  }
}

pub spec fn with_outcome(
  pairs: SpecMap<PairKey, PairRow>,
  day_key: DayKey,
  attempts: Attempts,
  side: Side,
  outcome: Outcome?,
) -> Int {
  opaque
  row_totals.total(
    pairs,
    (pair_key, row) => share_of_day(pair_key, row, day_key, attempts, side, outcome),
  )
}

pub spec fn share_of_day(
  pair_key: PairKey,
  row: PairRow?,
  day_key: DayKey,
  attempts: Attempts,
  side: Side,
  outcome: Outcome?,
) -> Int {
  if day_of_pair(pair_key) == day_key { share(row, attempts, side, outcome) } else { 0 }
}

pub spec fn share(row: PairRow?, attempts: Attempts, side: Side, outcome: Outcome?) -> Int {
  found = outcome else return ever_sent(row, side) - current(row, attempts, side)
  tally.share(row?.pair_in(attempts), side, found)
}

pub spec fn differs_only_at<K: Key, V>(now: SpecMap<K, V>, was: SpecMap<K, V>, key: K) -> Bool {
  every other: K { other == key or identical(now.get(other), was.get(other)) }
}

pub proof fn outcomes_move(
  was: SpecMap<PairKey, PairRow>,
  now: SpecMap<PairKey, PairRow>,
  pair_key: PairKey,
  attempts: Attempts,
) {
  require differs_only_at(now, was, pair_key)
  claim every day_key: DayKey {
    every side: Side {
      every outcome: Outcome? {
        with_outcome(now, day_key, attempts, side, outcome)
            - share_of_day(pair_key, now.get(pair_key), day_key, attempts, side, outcome)
          == with_outcome(was, day_key, attempts, side, outcome)
            - share_of_day(pair_key, was.get(pair_key), day_key, attempts, side, outcome)
      }
    }
  } by {
    row_totals.differs_at(
      now,
      was,
      pair_key,
      (each, row) => share_of_day(each, row, day_key, attempts, side, outcome),
    )
  }
}

// No key is ahead of its day's attempts.
pub spec fn pairs_have_days(pairs: SpecMap<PairKey, PairRow>, days: SpecMap<DayKey, Day>) -> Bool {
  every pair_key: PairKey {
    if pairs.get(pair_key) is some(row) {
      days.get(day_of_pair(pair_key)) is some(day)
        and row.attempts.legacy <= day.attempts.legacy
        and row.attempts.replacement <= day.attempts.replacement
    }
  }
}

// Two partners are matched if their stored records have no differences by their job's layout, and
// otherwise they're in a pattern that has just those differences.
pub spec fn pairs_are_compared(
  jobs: SpecMap<Text, Job>,
  records: SpecMap<RecordKey, Record>,
  pairs: SpecMap<PairKey, PairRow>,
  patterns: SpecMap<PatternKey, Pattern>,
) -> Bool {
  opaque
  every pair_key: PairKey {
    is_compared(jobs, records, patterns, pair_key, pairs.get(pair_key))
  }
}

pub spec fn is_compared(
  jobs: SpecMap<Text, Job>,
  records: SpecMap<RecordKey, Record>,
  patterns: SpecMap<PatternKey, Pattern>,
  pair_key: PairKey,
  row: PairRow?,
) -> Bool {
  found = row else return true
  if found.pair is not :matched | :different { return true }
  found_in =
    pattern_of(pair_key, row) else return differ_by(jobs, records, pair_key, found.set_aside, [])
  patterns.get(found_in) is some(pattern)
    and not pattern.differences.is_empty()
    and differ_by(jobs, records, pair_key, found.set_aside, pattern.differences)
}

// Whether each system has a record under this key, after those that are set aside, and the
// first two have just these differences.
pub spec fn differ_by(
  jobs: SpecMap<Text, Job>,
  records: SpecMap<RecordKey, Record>,
  pair_key: PairKey,
  set_aside: SetAside,
  differences: [Difference],
) -> Bool {
  opaque
  legacy = records.get(record_under(pair_key, :legacy, set_aside.legacy)) else return false
  replacement =
    records.get(record_under(pair_key, :replacement, set_aside.replacement)) else return false
  (name, _, _) = pair_key
  job = jobs.get(name) else return false
  if job.layout.differences(legacy, replacement) returns found { found == differences }
}

// A pattern's count is of the pairs that are in it. Once its round is over it stays as it was,
// though its pairs leave it as their keys are sent again.
pub spec fn patterns_are_counted(
  pairs: SpecMap<PairKey, PairRow>,
  patterns: SpecMap<PatternKey, Pattern>,
  days: SpecMap<DayKey, Day>,
) -> Bool {
  opaque
  every pattern_key: PatternKey {
    size_of(patterns.get(pattern_key)) >= in_pattern(pairs, pattern_key)
      and (is_over(round_of(pattern_key), days)
        or size_of(patterns.get(pattern_key)) == in_pattern(pairs, pattern_key))
  }
}

pub spec fn is_over(round: RoundKey, days: SpecMap<DayKey, Day>) -> Bool {
  (job, date, reruns) = round
  reruns < attempts_of(days.get((job, date))).reruns()
}

pub spec fn in_pattern(pairs: SpecMap<PairKey, PairRow>, pattern_key: PatternKey) -> Int {
  opaque
  row_totals.total(pairs, (pair_key, row) => Int(pattern_of(pair_key, row) == pattern_key))
}

pub proof fn patterns_move(
  was: SpecMap<PairKey, PairRow>,
  now: SpecMap<PairKey, PairRow>,
  pair_key: PairKey,
) {
  require differs_only_at(now, was, pair_key)
  claim every pattern_key: PatternKey {
    in_pattern(now, pattern_key) - Int(pattern_of(pair_key, now.get(pair_key)) == pattern_key)
      == in_pattern(was, pattern_key) - Int(pattern_of(pair_key, was.get(pair_key)) == pattern_key)
  } by {
    row_totals.differs_at(
      now,
      was,
      pair_key,
      (each, row) => Int(pattern_of(each, row) == pattern_key),
    )
  }
}

pub proof fn patterns_hold_their_pairs(pairs: SpecMap<PairKey, PairRow>) {
  claim every pair_key: PairKey {
    if pattern_of(pair_key, pairs.get(pair_key)) is some(pattern_key) {
      in_pattern(pairs, pattern_key) >= 1
    }
  }
}

// No pattern has a difference that's wider than its round's widest of that field and kind.
pub spec fn widest_covers(
  widest: SpecMap<FeatureKey, Difference>,
  patterns: SpecMap<PatternKey, Pattern>,
) -> Bool {
  opaque
  is_by_key(widest) and every pattern_key: PatternKey {
    if patterns.get(pattern_key) is some(pattern) {
      every found in pattern.differences { is_saved(widest, round_of(pattern_key), found) }
    }
  }
}

pub spec fn is_by_key(widest: SpecMap<FeatureKey, Difference>) -> Bool {
  every feature_key: FeatureKey {
    if widest.get(feature_key) is some(known) {
      feature_key == feature_in(round_of(feature_key), known)
    }
  }
}

pub spec fn is_saved(
  widest: SpecMap<FeatureKey, Difference>,
  round: RoundKey,
  found: Difference,
) -> Bool {
  is_within(found, widest.get(feature_in(round, found)))
}

pub spec fn is_within(found: Difference, widest: Difference?) -> Bool {
  widest is some(known)
    and known.field == found.field
    and known.kind == found.kind
    and found.gap.units <= known.gap.units
}

pub spec fn size_of(pattern: Pattern?) -> Int {
  if pattern is some(found) { found.pairs } else { 0 }
}

// One pair has left the pattern `from` and joined `to`, and no pattern's differences have changed.
pub spec fn moves_pair(
  was: SpecMap<PatternKey, Pattern>,
  now: SpecMap<PatternKey, Pattern>,
  from: PatternKey?,
  to: PatternKey?,
) -> Bool {
  every pattern_key: PatternKey {
    size_of(now.get(pattern_key))
        == size_of(was.get(pattern_key)) - Int(from == pattern_key) + Int(to == pattern_key)
      and if was.get(pattern_key) is some(earlier) and now.get(pattern_key) is some(later) {
        later.differences == earlier.differences
      }
  }
}

// The tables after one more record from `sender` under this key, apart from the day's counts.
pub spec fn adds_record(was: State, now: State, pair_key: PairKey, sender: Side) -> Bool {
  before = was.pairs.row(pair_key)
  row = now.pairs.row(pair_key) else return false
  added = record_under(pair_key, sender, ever_sent(before, sender))
  identical(now.jobs, was.jobs)
    and differs_only_at(now.pairs.contents(), was.pairs.contents(), pair_key)
    and differs_only_at(now.records.contents(), was.records.contents(), added)
    and moves_pair(
      was.patterns.contents(),
      now.patterns.contents(),
      if before?.attempts == row.attempts { pattern_of(pair_key, before) } else { none },
      pattern_of(pair_key, row),
    )
}

pub proof fn stays_counted(
  was: State,
  now: State,
  pair_key: PairKey,
  sender: Side,
  before: Day,
  after: Day,
) {
  spec days = was.days.contents()

  require adds_record(was, now, pair_key, sender)
  require now.pairs.row(pair_key)?.attempts == before.attempts and after.attempts == before.attempts
  require pairs_have_days(was.pairs.contents(), days.with_entry(day_of_pair(pair_key), before))
  require patterns_are_counted(
    was.pairs.contents(),
    was.patterns.contents(),
    days.with_entry(day_of_pair(pair_key), before),
  )

  claim patterns_are_counted(
    now.pairs.contents(),
    now.patterns.contents(),
    days.with_entry(day_of_pair(pair_key), after),
  )

  patterns_move(was.pairs.contents(), now.pairs.contents(), pair_key)
}

pub proof fn stays_compared(
  was: State,
  now: State,
  pair_key: PairKey,
  sender: Side,
  days: SpecMap<DayKey, Day>,
) {
  require adds_record(was, now, pair_key, sender)
  require patterns_are_counted(now.pairs.contents(), now.patterns.contents(), days)
  require pairs_are_compared(
    was.jobs.contents(),
    was.records.contents(),
    was.pairs.contents(),
    was.patterns.contents(),
  )
  require is_compared(
    now.jobs.contents(),
    now.records.contents(),
    now.patterns.contents(),
    pair_key,
    now.pairs.row(pair_key),
  )
  claim pairs_are_compared(
    now.jobs.contents(),
    now.records.contents(),
    now.pairs.contents(),
    now.patterns.contents(),
  )

  patterns_hold_their_pairs(now.pairs.contents())
}

pub proof fn stays_tallied(
  was: SpecMap<PairKey, PairRow>,
  now: SpecMap<PairKey, PairRow>,
  pair_key: PairKey,
  days: SpecMap<DayKey, Day>,
  before: Day,
  after: Day,
) {
  require differs_only_at(now, was, pair_key) and after.attempts == before.attempts
  require pairs_are_tallied(was, days.with_entry(day_of_pair(pair_key), before))
  require every side: Side {
    every outcome: Outcome? {
      counted(after, side, outcome) - counted(before, side, outcome)
        == share(now.get(pair_key), before.attempts, side, outcome)
          - share(was.get(pair_key), before.attempts, side, outcome)
    }
  }

  claim pairs_are_tallied(now, days.with_entry(day_of_pair(pair_key), after))

  prove every day_key: DayKey {
    every side: Side {
      every outcome: Outcome? {
        counted(days.with_entry(day_of_pair(pair_key), after).get(day_key), side, outcome)
          == with_outcome(
            now,
            day_key,
            attempts_of(days.with_entry(day_of_pair(pair_key), after).get(day_key)),
            side,
            outcome,
          )
      }
    }
  } by {
    outcomes_move(
      was,
      now,
      pair_key,
      attempts_of(days.with_entry(day_of_pair(pair_key), after).get(day_key)),
    )
  }
}

// A job's layout only matters to the pairs that it has.
pub proof fn stays_compared_as_defined(was: State, now: State, name: Text) {
  require is_valid(was)
  require differs_only_at(now.jobs.contents(), was.jobs.contents(), name)
  require was.jobs.row(name) is none
    or identical(now.jobs.row(name)?.layout, was.jobs.row(name)?.layout)
    or every day_key: DayKey {
      if job_of_day(day_key) == name { was.days.row(day_key) is none }
    }

  claim pairs_are_compared(
    now.jobs.contents(),
    was.records.contents(),
    was.pairs.contents(),
    was.patterns.contents(),
  )
}
