// Why a day's counts after a rerun are still those of its stored keys, though src/rerun.stet works
// them out from one number. None of this runs.
import ./attempt { Attempts }
import ./day { Day }
import ./keys { day_of_pair, DayKey, PairKey }
import ./pair { Outcome }
import ./row_totals
import ./side { Side }
import ./state { PairRow, State }
import ./valid { share_of_day, with_outcome }

// How many of a system's records are under keys that it has repeated itself.
pub spec fn repeated(
  pairs: SpecMap<PairKey, PairRow>,
  day_key: DayKey,
  attempts: Attempts,
  side: Side,
) -> Int {
  opaque
  row_totals.total(pairs, (pair_key, row) => repeats(pair_key, row, day_key, attempts, side))
}

spec fn repeats(
  pair_key: PairKey,
  row: PairRow,
  day_key: DayKey,
  attempts: Attempts,
  side: Side,
) -> Int {
  records = sent(pair_key, row, day_key, attempts, side)
  if records > 1 { records } else { 0 }
}

spec fn sent(
  pair_key: PairKey,
  row: PairRow,
  day_key: DayKey,
  attempts: Attempts,
  side: Side,
) -> Int {
  if day_of_pair(pair_key) == day_key { valid.current(row, attempts, side) } else { 0 }
}

pub proof fn repeats_are_duplicated(
  pairs: SpecMap<PairKey, PairRow>,
  day_key: DayKey,
  attempts: Attempts,
  side: Side,
) {
  claim 0
    <= repeated(pairs, day_key, attempts, side)
    <= with_outcome(pairs, day_key, attempts, side, :duplicated)

  row_totals.at_most(
    pairs,
    (pair_key, row) => repeats(pair_key, row, day_key, attempts, side),
    pairs,
    (pair_key, row) => share_of_day(pair_key, row, day_key, attempts, side, :duplicated),
  )
}

pub proof fn one_more_key(
  done: SpecMap<PairKey, PairRow>,
  added: PairKey,
  found: PairRow,
  day_key: DayKey,
  attempts: Attempts,
  side: Side,
) {
  require not done.has(added)
  claim repeated(done.with_entry(added, found), day_key, attempts, side)
    == repeated(done, day_key, attempts, side) + repeats(added, found, day_key, attempts, side)
}

pub proof fn only_own_keys(
  a: SpecMap<PairKey, PairRow>,
  b: SpecMap<PairKey, PairRow>,
  day_key: DayKey,
  attempts: Attempts,
  side: Side,
) {
  require every pair_key: PairKey {
    if day_of_pair(pair_key) == day_key { identical(a.get(pair_key), b.get(pair_key)) }
  }

  claim repeated(a, day_key, attempts, side) == repeated(b, day_key, attempts, side)

  row_totals.at_most(
    a,
    (pair_key, row) => repeats(pair_key, row, day_key, attempts, side),
    b,
    (pair_key, row) => repeats(pair_key, row, day_key, attempts, side),
  )
  row_totals.at_most(
    b,
    (pair_key, row) => repeats(pair_key, row, day_key, attempts, side),
    a,
    (pair_key, row) => repeats(pair_key, row, day_key, attempts, side),
  )
}

spec fn received(
  pairs: SpecMap<PairKey, PairRow>,
  day_key: DayKey,
  attempts: Attempts,
  side: Side,
) -> Int {
  with_outcome(pairs, day_key, attempts, side, :matched)
    + with_outcome(pairs, day_key, attempts, side, :different)
    + with_outcome(pairs, day_key, attempts, side, :duplicated)
    + with_outcome(pairs, day_key, attempts, side, :missing_partner)
}

// Each count once `rerun` has been rerun, in terms of those from before.
spec fn recounted(
  pairs: SpecMap<PairKey, PairRow>,
  day_key: DayKey,
  was: Attempts,
  rerun: Side,
  side: Side,
  outcome: Outcome?,
) -> Int {
  match outcome {
    none => with_outcome(pairs, day_key, was, side, none)
      + if side == rerun { received(pairs, day_key, was, side) } else { 0 }
    some(:duplicated) if side != rerun => repeated(pairs, day_key, was, side)
    some(:missing_partner) if side != rerun =>
      received(pairs, day_key, was, side) - repeated(pairs, day_key, was, side)
    else => 0
  }
}

proof fn recounts(
  pairs: SpecMap<PairKey, PairRow>,
  day_key: DayKey,
  was: Attempts,
  now: Attempts,
  rerun: Side,
  side: Side,
  outcome: Outcome?,
) {
  require now.of(rerun.other()) == was.of(rerun.other())
  require every pair_key: PairKey {
    if day_of_pair(pair_key) == day_key and pairs.get(pair_key) is some(row) {
      row.attempts.of(rerun) != now.of(rerun)
    }
  }

  decreases pairs.size()
  claim with_outcome(pairs, day_key, now, side, outcome)
    == recounted(pairs, day_key, was, rerun, side, outcome)

  // Take one key out of every total, and go on with the rest.
  if pairs.entry_list().first() is some(first) {
    spec rest = pairs.without(first.key)
    valid.outcomes_move(rest, pairs, first.key, was)
    valid.outcomes_move(rest, pairs, first.key, now)
    row_totals.take_out(
      pairs,
      first.key,
      (pair_key, row) => repeats(pair_key, row, day_key, was, side),
    )
    recounts(rest, day_key, was, now, rerun, side, outcome)
  }
}

pub proof fn stays_valid(
  was: State,
  now: State,
  day_key: DayKey,
  rerun: Side,
  before: Day,
  after: Day,
) {
  spec pairs = was.pairs.contents()

  require valid.is_valid(was) and was.days.row(day_key) == before and now.days.row(day_key) == after
  require identical(now, State { ..was, days: now.days, reruns: now.reruns })
  require valid.differs_only_at(now.days.contents(), was.days.contents(), day_key)
  require after.attempts.of(rerun) == before.attempts.of(rerun) + 1
  require after.attempts.of(rerun.other()) == before.attempts.of(rerun.other())
  require every side: Side {
    every outcome: Outcome? {
      valid.counted(after, side, outcome)
        == recounted(pairs, day_key, before.attempts, rerun, side, outcome)
    }
  }

  claim valid.is_valid(now)

  prove every side: Side {
    every outcome: Outcome? {
      valid.counted(after, side, outcome)
        == with_outcome(pairs, day_key, after.attempts, side, outcome)
    }
  } by {
    recounts(pairs, day_key, before.attempts, after.attempts, rerun, side, outcome)
  }
}
