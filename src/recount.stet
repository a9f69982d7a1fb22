// Why a day's counts after a rerun are still those of its stored keys, though src/rerun.stet works
// them out from one number. None of this runs.
import ./attempt { Attempts }
import ./day { Day }
import ./keys { DayKey, PairKey }
import ./pair { Outcome }
import ./row_totals
import ./side { Side }
import ./state { PairRow, State }
import ./valid { share_of_day, with_outcome }

// How many of a system's records are under keys that it has repeated itself.
pub spec fn repeated(
  pairs: SpecMap<PairKey, PairRow>,
  at: DayKey,
  attempts: Attempts,
  side: Side,
) -> Int {
  opaque
  row_totals.total(pairs, (key, row) => repeats(key, row, at, attempts, side))
}

spec fn repeats(key: PairKey, row: PairRow, at: DayKey, attempts: Attempts, side: Side) -> Int {
  records = sent(key, row, at, attempts, side)
  if records > 1 { records } else { 0 }
}

spec fn sent(key: PairKey, row: PairRow, at: DayKey, attempts: Attempts, side: Side) -> Int {
  if key.0 == at.0 and key.1 == at.1 { valid.current(row, attempts, side) } else { 0 }
}

pub proof fn repeats_are_duplicated(
  pairs: SpecMap<PairKey, PairRow>,
  at: DayKey,
  attempts: Attempts,
  side: Side,
) {
  claim 0
    <= repeated(pairs, at, attempts, side)
    <= with_outcome(pairs, at, attempts, side, :duplicated)

  row_totals.at_most(
    pairs,
    (key, row) => repeats(key, row, at, attempts, side),
    pairs,
    (key, row) => share_of_day(key, row, at, attempts, side, :duplicated),
  )
}

pub proof fn one_more_key(
  done: SpecMap<PairKey, PairRow>,
  added: PairKey,
  found: PairRow,
  at: DayKey,
  attempts: Attempts,
  side: Side,
) {
  require not done.has(added)
  claim repeated(done.with_entry(added, found), at, attempts, side)
    == repeated(done, at, attempts, side) + repeats(added, found, at, attempts, side)
}

pub proof fn only_own_keys(
  a: SpecMap<PairKey, PairRow>,
  b: SpecMap<PairKey, PairRow>,
  at: DayKey,
  attempts: Attempts,
  side: Side,
) {
  require every key: PairKey {
    if key.0 == at.0 and key.1 == at.1 { identical(a.get(key), b.get(key)) }
  }

  claim repeated(a, at, attempts, side) == repeated(b, at, attempts, side)

  row_totals.at_most(
    a,
    (key, row) => repeats(key, row, at, attempts, side),
    b,
    (key, row) => repeats(key, row, at, attempts, side),
  )
  row_totals.at_most(
    b,
    (key, row) => repeats(key, row, at, attempts, side),
    a,
    (key, row) => repeats(key, row, at, attempts, side),
  )
}

spec fn received(
  pairs: SpecMap<PairKey, PairRow>,
  at: DayKey,
  attempts: Attempts,
  side: Side,
) -> Int {
  with_outcome(pairs, at, attempts, side, :matched)
    + with_outcome(pairs, at, attempts, side, :different)
    + with_outcome(pairs, at, attempts, side, :duplicated)
    + with_outcome(pairs, at, attempts, side, :missing_partner)
}

// Each count once `rerun` has been rerun, in terms of those from before.
spec fn recounted(
  pairs: SpecMap<PairKey, PairRow>,
  at: DayKey,
  was: Attempts,
  rerun: Side,
  side: Side,
  outcome: Outcome?,
) -> Int {
  match outcome {
    none => with_outcome(pairs, at, was, side, none)
      + if side == rerun { received(pairs, at, was, side) } else { 0 }
    some(:duplicated) if side != rerun => repeated(pairs, at, was, side)
    some(:missing_partner) if side != rerun =>
      received(pairs, at, was, side) - repeated(pairs, at, was, side)
    else => 0
  }
}

proof fn recounts(
  pairs: SpecMap<PairKey, PairRow>,
  at: DayKey,
  was: Attempts,
  now: Attempts,
  rerun: Side,
  side: Side,
  outcome: Outcome?,
) {
  require now.of(rerun.other()) == was.of(rerun.other())
  require every key: PairKey {
    if key.0 == at.0 and key.1 == at.1 and pairs.get(key) is some(row) {
      row.attempts.of(rerun) != now.of(rerun)
    }
  }

  decreases pairs.size()
  claim with_outcome(pairs, at, now, side, outcome)
    == recounted(pairs, at, was, rerun, side, outcome)

  // Take one key out of every total, and go on with the rest.
  if pairs.entry_list().first() is some(first) {
    spec rest = pairs.without(first.key)
    valid.outcomes_move(rest, pairs, first.key, was)
    valid.outcomes_move(rest, pairs, first.key, now)
    row_totals.take_out(pairs, first.key, (key, row) => repeats(key, row, at, was, side))
    recounts(rest, at, was, now, rerun, side, outcome)
  }
}

pub proof fn stays_valid(was: State, now: State, at: DayKey, rerun: Side, before: Day, after: Day) {
  spec pairs = was.pairs.contents()

  require valid.is_valid(was) and was.days.row(at) == before and now.days.row(at) == after
  require identical(now, State { ..was, days: now.days, reruns: now.reruns })
  require valid.differs_only_at(now.days.contents(), was.days.contents(), at)
  require after.attempts.of(rerun) == before.attempts.of(rerun) + 1
  require after.attempts.of(rerun.other()) == before.attempts.of(rerun.other())
  require every side: Side {
    every outcome: Outcome? {
      valid.counted(after, side, outcome)
        == recounted(pairs, at, before.attempts, rerun, side, outcome)
    }
  }

  claim valid.is_valid(now)

  prove every side: Side {
    every outcome: Outcome? {
      valid.counted(after, side, outcome) == with_outcome(pairs, at, after.attempts, side, outcome)
    }
  } by {
    recounts(pairs, at, before.attempts, after.attempts, rerun, side, outcome)
  }
}
