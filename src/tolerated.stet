// What a day's count of tolerated pairs means, pair by pair. src/scoring.stet gets the same count
// from `widest` or from the patterns, and these lemmas say why. None of this runs.
import ./day { Day }
import ./keys { current_round, DayKey, FeatureKey, PairKey, PatternKey, round_of, RoundKey }
import ./pattern { Pattern }
import ./row_totals
import ./state { PairRow, State }
import ./tolerance { Tolerance, accepts }
import ./valid { pattern_of }

// How many of the round's pairs are in one of these patterns, with differences that are all
// accepted.
pub spec fn count(
  pairs: SpecMap<PairKey, PairRow>,
  patterns: SpecMap<PatternKey, Pattern>,
  round: RoundKey,
  tolerances: [Tolerance],
) -> Int {
  opaque
  row_totals.total(pairs, (pair_key, row) => share(pair_key, row, patterns, round, tolerances))
}

spec fn share(
  pair_key: PairKey,
  row: PairRow,
  patterns: SpecMap<PatternKey, Pattern>,
  round: RoundKey,
  tolerances: [Tolerance],
) -> Int {
  Int(
    pattern_of(pair_key, row) is some(pattern_key)
      and round_of(pattern_key) == round
      and patterns.get(pattern_key) is some(pattern)
      and accepts(tolerances, pattern.differences)
  )
}

proof fn pairs_have_patterns(state: State) {
  require valid.is_valid(state)
  claim every pair_key: PairKey {
    if pattern_of(pair_key, state.pairs.row(pair_key)) is some(pattern_key) {
      state.patterns.row(pattern_key) is some(pattern) and not pattern.differences.is_empty()
    }
  }
}

pub proof fn none_without_tolerances(state: State, round: RoundKey, tolerances: [Tolerance]) {
  require valid.is_valid(state) and tolerances.is_empty()
  claim count(state.pairs.contents(), state.patterns.contents(), round, tolerances) == 0

  pairs_have_patterns(state)
  row_totals.is_zero(
    state.pairs.contents(),
    (pair_key, row) => share(pair_key, row, state.patterns.contents(), round, tolerances),
  )
}

pub spec fn accepts_widest(state: State, round: RoundKey, tolerances: [Tolerance]) -> Bool {
  every feature_key: FeatureKey {
    if round_of(feature_key) == round and state.widest.row(feature_key) is some(found) {
      accepts(tolerances, [found])
    }
  }
}

pub proof fn all_within_widest(state: State, day_key: DayKey, day: Day, tolerances: [Tolerance]) {
  spec round = current_round(day_key, day)

  require valid.is_valid(state) and state.days.row(day_key) == day
  require accepts_widest(state, round, tolerances)

  claim count(state.pairs.contents(), state.patterns.contents(), round, tolerances)
    == day.tally.legacy.different

  prove every pattern_key: PatternKey {
    if round_of(pattern_key) == round and state.patterns.row(pattern_key) is some(pattern) {
      accepts(tolerances, pattern.differences)
    }
  } by {
    if round_of(pattern_key) == round and state.patterns.row(pattern_key) is some(pattern) {
      prove every found in pattern.differences {
        valid.is_saved(state.widest.contents(), round, found)
      }

      prove every found in pattern.differences { accepts(tolerances, [found]) }
    }
  }

  row_totals.same(
    state.pairs.contents(),
    (pair_key, row) => share(pair_key, row, state.patterns.contents(), round, tolerances),
    (pair_key, row) => valid.share_of_day(
      pair_key, row, day_key, day.attempts, :legacy, :different,
    ),
  )
  prove count(state.pairs.contents(), state.patterns.contents(), round, tolerances)
    == valid.with_outcome(state.pairs.contents(), day_key, day.attempts, :legacy, :different)
}

pub proof fn one_more_pattern(
  pairs: SpecMap<PairKey, PairRow>,
  done: SpecMap<PatternKey, Pattern>,
  pattern_key: PatternKey,
  pattern: Pattern,
  round: RoundKey,
  tolerances: [Tolerance],
) {
  require not done.has(pattern_key) and round_of(pattern_key) == round
  claim count(pairs, done.with_entry(pattern_key, pattern), round, tolerances)
    == count(pairs, done, round, tolerances)
      + if accepts(tolerances, pattern.differences) {
        valid.in_pattern(pairs, pattern_key)
      } else {
        0
      }

  if accepts(tolerances, pattern.differences) {
    row_totals.adds_up(
      pairs,
      (pair_key, row) => share(
        pair_key,
        row,
        done.with_entry(pattern_key, pattern),
        round,
        tolerances,
      ),
      (pair_key, row) => share(pair_key, row, done, round, tolerances),
      (pair_key, row) => Int(pattern_of(pair_key, row) == pattern_key),
    )
  }
}

pub proof fn only_own_patterns(
  pairs: SpecMap<PairKey, PairRow>,
  a: SpecMap<PatternKey, Pattern>,
  b: SpecMap<PatternKey, Pattern>,
  round: RoundKey,
  tolerances: [Tolerance],
) {
  require every pattern_key: PatternKey {
    if round_of(pattern_key) == round { identical(a.get(pattern_key), b.get(pattern_key)) }
  }

  claim count(pairs, a, round, tolerances) == count(pairs, b, round, tolerances)
}
