// Sets aside what one system has sent for a day. A day may have millions of rows, which is too many
// for one change, so an order only changes the day's own. The others are read by `PairRow.pair_in`.
import error
import time { Date }
import ./attempt { Attempt, Attempts }
import ./day { Day }
import ./judged { Judged }
import ./keys { current_round, day_of_pair, DayKey, PairKey }
import ./order_lengthens_no_run
import ./pair
import ./recount
import ./scoring
import ./side { Side }
import ./state { PairRow, State }
import ./tolerance { Reason, Signature, Tolerance }
import ./valid

// `before` and `tolerated` are all that the day's report was made of, just before the order.
pub data Rerun { side: Side, reason: Reason, ordered: Signature, before: Day, tolerated: Size }

// The attempt that it began.
pub fn Rerun.attempt(self) -> Attempt { @before.attempts.next(@side).of(@side) }

// The day as it was just before the order.
pub fn Rerun.judged_before(self, date: Date) -> Judged {
  Judged { date, day: @before, tolerated: @tolerated }
}

// What an order goes by. Judging can take many seconds, so it's done before the order's change, and
// the tolerances are kept to show that they haven't changed since.
pub data Basis { judged: Judged, tolerances: List<Tolerance> }

// Returns none for an unreported day.
pub fn basis_for(state: State, day_key: DayKey) -> Basis? {
  claim result?.judged.day == state.days.row(day_key)

  (job, _) = day_key
  day = try state.days.get(day_key)
  tolerances = scoring.tolerances_in_force(state, job)
  Basis { judged: scoring.judge(state, day_key, day, tolerances), tolerances }
}

// Whether nothing has come since. The day would show it, as every record adds to its counts.
fn Basis.is_current(self, state: State, day_key: DayKey) -> Bool {
  (job, _) = day_key
  state.days.get(day_key) == @judged.day and scoring.tolerances_in_force(state, job) == @tolerances
}

// Returns none if the system has sent nothing in its current attempt. The caller holds the day
// still, so `basis` is only out of date if a write was saved after its request had given up.
pub fn order(
  edit state: State,
  day_key: DayKey,
  side: Side,
  reason: Reason,
  ordered: Signature,
  basis: Basis,
) -> Rerun? {
  claim if valid.is_valid(old state) { valid.is_valid(state) }
  claim succeeds == basis.is_current(old state, day_key)
  claim if succeeds {
    (result is none) == ((old state).days.row(day_key)?.has_heard_from(side) != true)
  }

  claim if succeeds and result is some(made) {
    (old state).days.row(day_key) == made.before
      and made.tolerated == basis.judged.tolerated
      and state.days.row(day_key) is some(day)
      and day.attempts == made.before.attempts.next(side)
      and day.verdict(0) is :open | :unclean
      and order_lengthens_no_run.is_ordered(old state, state, day_key)
  }

  if not basis.is_current(state, day_key) {
    fail error.unavailable("the day changed as it was judged")
  }

  Judged { day: before, tolerated, .. } = basis.judged
  if not before.has_heard_from(side) { return none }

  rerun = Rerun { side, reason, ordered, before, tolerated }
  state.reruns.insert(current_round(day_key, before), rerun)
  state.days.put(
    day_key,
    before.rerun(side, repeated_records(state, day_key, before, side.other())),
  )
  proof {
    if valid.is_valid(old state) and state.days.row(day_key) is some(after) {
      recount.stays_valid(old state, state, day_key, side, before, after)
    }
  }

  rerun
}

// How many of a system's records are under keys that it has repeated itself. The day's tally can't
// tell those from the ones that are duplicated only because the other system repeated their keys.
fn repeated_records(state: State, day_key: DayKey, day: Day, side: Side) -> Size {
  spec pairs = state.pairs.contents()
  claim if valid.pairs_are_tallied(pairs, state.days.contents())
      and state.days.row(day_key) == day {
    result == recount.repeated(pairs, day_key, day.attempts, side)
  }

  if day.tally.of(side).duplicated == 0 {
    proof recount.repeats_are_duplicated(pairs, day_key, day.attempts, side)
    return 0
  }

  (_, date) = day_key
  var repeated: Size = 0
  spec var done = SpecMap<PairKey, PairRow>()
  for row in state.pairs.all().under(day_key) {
    invariant every pair_key: PairKey {
      if day_of_pair(pair_key) == day_key {
        identical(
          done.get(pair_key),
          if _rest.rows_left().has(pair_key) { none } else { pairs.get(pair_key) },
        )
      }
    }

    invariant repeated == recount.repeated(done, day_key, day.attempts, side)

    (_, found_date, _) = row.key()
    if found_date != date { panic("a walk under a day stays in that day") }
    records = pair.records(row.value().pair_in(day.attempts), side)
    if records > 1 { repeated += records }
    proof recount.one_more_key(done, row.key(), row.value(), day_key, day.attempts, side)
    spec done = done.with_entry(row.key(), row.value())
  }

  proof recount.only_own_keys(done, pairs, day_key, day.attempts, side)
  repeated
}
