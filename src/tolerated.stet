// What a day's count of tolerated pairs means, pair by pair. src/scoring.stet gets the same count
// from `widest` or from the patterns, and these lemmas say why. None of this runs.
import ./day { Day }
import ./keys { current_round, DayKey, FeatureKey, PairKey, PatternKey, RoundKey }
import ./pattern { Pattern }
import ./row_totals
import ./state { PairRow, State }
import ./tolerance { Tolerance, accepts }
import ./valid { pattern_key, round_of }

// How many of the round's pairs are in one of these patterns, with differences that are all
// accepted.
pub spec fn count(
  pairs: SpecMap<PairKey, PairRow>,
  patterns: SpecMap<PatternKey, Pattern>,
  at: RoundKey,
  tolerances: [Tolerance],
) -> Int {
  opaque
  row_totals.total(pairs, (key, row) => share(key, row, patterns, at, tolerances))
}

spec fn share(
  key: PairKey,
  row: PairRow,
  patterns: SpecMap<PatternKey, Pattern>,
  at: RoundKey,
  tolerances: [Tolerance],
) -> Int {
  Int(
    pattern_key(key, row) is some(id)
      and round_of(id) == at
      and patterns.get(id) is some(pattern)
      and accepts(tolerances, pattern.differences)
  )
}

proof fn pairs_have_patterns(state: State) {
  require valid.is_valid(state)
  claim every key: PairKey {
    if pattern_key(key, state.pairs.row(key)) is some(id) {
      state.patterns.row(id) is some(pattern) and not pattern.differences.is_empty()
    }
  }
}

pub proof fn none_without_tolerances(state: State, at: RoundKey, tolerances: [Tolerance]) {
  require valid.is_valid(state) and tolerances.is_empty()
  claim count(state.pairs.contents(), state.patterns.contents(), at, tolerances) == 0

  pairs_have_patterns(state)
  row_totals.is_zero(
    state.pairs.contents(),
    (key, row) => share(key, row, state.patterns.contents(), at, tolerances),
  )
}

pub spec fn accepts_widest(state: State, at: RoundKey, tolerances: [Tolerance]) -> Bool {
  every key: FeatureKey {
    if round_of(key) == at and state.widest.row(key) is some(found) { accepts(tolerances, [found]) }
  }
}

pub proof fn all_within_widest(state: State, date: DayKey, day: Day, tolerances: [Tolerance]) {
  spec at = current_round(date, day)

  require valid.is_valid(state) and state.days.row(date) == day
  require accepts_widest(state, at, tolerances)

  claim count(state.pairs.contents(), state.patterns.contents(), at, tolerances)
    == day.tally.legacy.different

  prove every id: PatternKey {
    if round_of(id) == at and state.patterns.row(id) is some(pattern) {
      accepts(tolerances, pattern.differences)
    }
  } by {
    if round_of(id) == at and state.patterns.row(id) is some(pattern) {
      prove every found in pattern.differences {
        valid.is_saved(state.widest.contents(), at, found)
      }

      prove every found in pattern.differences { accepts(tolerances, [found]) }
    }
  }

  row_totals.same(
    state.pairs.contents(),
    (key, row) => share(key, row, state.patterns.contents(), at, tolerances),
    (key, row) => valid.share_of_day(key, row, date, day.attempts, :legacy, :different),
  )
  prove count(state.pairs.contents(), state.patterns.contents(), at, tolerances)
    == valid.with_outcome(state.pairs.contents(), date, day.attempts, :legacy, :different)
}

pub proof fn one_more_pattern(
  pairs: SpecMap<PairKey, PairRow>,
  done: SpecMap<PatternKey, Pattern>,
  id: PatternKey,
  pattern: Pattern,
  at: RoundKey,
  tolerances: [Tolerance],
) {
  require not done.has(id) and round_of(id) == at
  claim count(pairs, done.with_entry(id, pattern), at, tolerances)
    == count(pairs, done, at, tolerances)
      + if accepts(tolerances, pattern.differences) { valid.in_pattern(pairs, id) } else { 0 }

  if accepts(tolerances, pattern.differences) {
    row_totals.adds_up(
      pairs,
      (key, row) => share(key, row, done.with_entry(id, pattern), at, tolerances),
      (key, row) => share(key, row, done, at, tolerances),
      (key, row) => Int(pattern_key(key, row) == id),
    )
  }
}

pub proof fn only_own_patterns(
  pairs: SpecMap<PairKey, PairRow>,
  a: SpecMap<PatternKey, Pattern>,
  b: SpecMap<PatternKey, Pattern>,
  at: RoundKey,
  tolerances: [Tolerance],
) {
  require every id: PatternKey {
    if round_of(id) == at { identical(a.get(id), b.get(id)) }
  }

  claim count(pairs, a, at, tolerances) == count(pairs, b, at, tolerances)
}
