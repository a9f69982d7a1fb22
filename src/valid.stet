// How the tables agree with each other. `State.rules` proves that every change keeps this true, so
// a claim about a report can start from it. None of this runs.
import ./day { Day }
import ./layout { Record }
import ./pair { Outcome, Pair }
import ./row_totals
import ./side { Side }
import ./state { DayKey, PairKey, PairRow, RecordKey, State }
import ./tally

pub spec fn is_valid(state: State) -> Bool { is_valid_given(state, state.days.contents()) }

pub proof fn new_state_is_valid() { claim is_valid(State {}) }

// A batch saves its day at its end. Until then, the rest is valid given the days that it will save.
pub spec fn is_valid_given(state: State, days: SpecMap<DayKey, Day>) -> Bool {
  records_are_paired(state.records.contents(), state.pairs.contents())
    and pairs_are_tallied(state.pairs.contents(), days)
}

// A key's pair stands for just the records that are stored under that key, numbered from 0.
pub spec fn records_are_paired(
  records: SpecMap<RecordKey, Record>,
  pairs: SpecMap<PairKey, PairRow>,
) -> Bool {
  every at: PairKey {
    every side: Side {
      every number: Int {
        records.has((at.0, at.1, at.2, side.name, number))
          == (0 <= number < pair.records(pairs.get(at)?.pair, side))
      }
    }
  }
}

// Each of a day's counts is of the records in that day's pairs that have its outcome.
pub spec fn pairs_are_tallied(
  pairs: SpecMap<PairKey, PairRow>,
  days: SpecMap<DayKey, Day>,
) -> Bool {
  every at: DayKey {
    every side: Side {
      every outcome: Outcome {
        counted(days.get(at), side, outcome) == with_outcome(pairs, at, side, outcome)
      }
    }
  }
}

pub spec fn counted(day: Day?, side: Side, outcome: Outcome) -> Int {
  if day is some(found) { found.tally.of(side).of_outcome(outcome) } else { 0 }
}

pub spec fn with_outcome(
  pairs: SpecMap<PairKey, PairRow>,
  at: DayKey,
  side: Side,
  outcome: Outcome,
) -> Int {
  opaque
  row_totals.total(pairs, (key, row) => share_of_day(key, row, at, side, outcome))
}

pub spec fn share_of_day(
  key: PairKey,
  row: PairRow?,
  at: DayKey,
  side: Side,
  outcome: Outcome,
) -> Int {
  if key.0 == at.0 and key.1 == at.1 { tally.share(row?.pair, side, outcome) } else { 0 }
}

pub spec fn differs_only_at<K: Key, V>(now: SpecMap<K, V>, was: SpecMap<K, V>, key: K) -> Bool {
  every other: K { other == key or identical(now.get(other), was.get(other)) }
}

pub proof fn outcomes_move(
  was: SpecMap<PairKey, PairRow>,
  now: SpecMap<PairKey, PairRow>,
  key: PairKey,
) {
  require differs_only_at(now, was, key)
  claim every at: DayKey {
    every side: Side {
      every outcome: Outcome {
        with_outcome(now, at, side, outcome) - share_of_day(key, now.get(key), at, side, outcome)
          == with_outcome(was, at, side, outcome)
            - share_of_day(key, was.get(key), at, side, outcome)
      }
    }
  } by {
    row_totals.differs_at(now, was, key, (each, row) => share_of_day(each, row, at, side, outcome))
  }
}
