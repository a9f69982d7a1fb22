// Sets aside what one system has sent for a day. A day may have millions of rows, which is too many
// for one change, so an order only changes the day's own. The others are read by `PairRow.pair_in`.
import error
import ./attempt { Attempt, Attempts }
import ./day { Day }
import ./keys { current_round, DayKey, PairKey }
import ./pair
import ./recount
import ./run_after_order
import ./scoring
import ./side { Side }
import ./state { PairRow, State }
import ./tolerance { Reason, Signature, Tolerance }
import ./valid

// `before` and `tolerated` are all that the day's report was made of, just before the order.
pub data Rerun { side: Side, reason: Reason, ordered: Signature, before: Day, tolerated: Size }

// The attempt that it began.
pub fn Rerun.attempt(self) -> Attempt { @before.attempts.next(@side).of(@side) }

// How many of a day's different pairs are tolerated, and all that this depends on.
pub data Judged { day: Day, tolerances: List<Tolerance>, tolerated: Size }

// Returns none for an unreported day. This can take many seconds.
pub fn judge(state: State, at: DayKey) -> Judged? {
  claim result?.day == state.days.row(at)

  day = try state.days.get(at)
  tolerances = scoring.tolerances_in_force(state, at.0)
  Judged { day, tolerances, tolerated: scoring.tolerated_pairs(state, at, day, tolerances) }
}

// Whether nothing has come since. The day would show it, as every record adds to its counts.
fn Judged.is_current(self, state: State, at: DayKey) -> Bool {
  state.days.get(at) == @day and scoring.tolerances_in_force(state, at.0) == @tolerances
}

// Returns none if the system has sent nothing in its current attempt. The caller holds the day
// still, so `judged` is only out of date if a write was saved after its request had given up.
pub fn order(
  edit state: State,
  at: DayKey,
  side: Side,
  reason: Reason,
  ordered: Signature,
  judged: Judged,
) -> Rerun? {
  claim if valid.is_valid(old state) { valid.is_valid(state) }
  claim succeeds == judged.is_current(old state, at)
  claim if succeeds {
    (result is none) == ((old state).days.row(at)?.has_heard_from(side) != true)
  }

  claim if succeeds and result is some(made) {
    (old state).days.row(at) == made.before
      and made.tolerated == judged.tolerated
      and state.days.row(at) is some(day)
      and day.attempts == made.before.attempts.next(side)
      and day.verdict(0) is :open | :unclean
      and run_after_order.is_ordered(old state, state, at)
  }

  if not judged.is_current(state, at) { fail error.unavailable("the day changed as it was judged") }
  Judged { day: before, tolerated, .. } = judged
  if not before.has_heard_from(side) { return none }

  rerun = Rerun { side, reason, ordered, before, tolerated }
  state.reruns.insert(current_round(at, before), rerun)
  state.days.put(at, before.rerun(side, repeated_records(state, at, before, side.other())))
  proof {
    if valid.is_valid(old state) and state.days.row(at) is some(after) {
      recount.stays_valid(old state, state, at, side, before, after)
    }
  }

  rerun
}

// How many of a system's records are under keys that it has repeated itself. The day's tally can't
// tell those from the ones that are duplicated only because the other system repeated their keys.
fn repeated_records(state: State, at: DayKey, day: Day, side: Side) -> Size {
  spec pairs = state.pairs.contents()
  claim if valid.pairs_are_tallied(pairs, state.days.contents()) and state.days.row(at) == day {
    result == recount.repeated(pairs, at, day.attempts, side)
  }

  if day.tally.of(side).duplicated == 0 {
    proof recount.repeats_are_duplicated(pairs, at, day.attempts, side)
    return 0
  }

  var repeated: Size = 0
  spec var done = SpecMap<PairKey, PairRow>()
  for row in state.pairs.all().under(at) {
    invariant every key: PairKey {
      if key.0 == at.0 and key.1 == at.1 {
        identical(done.get(key), if _rest.rows_left().has(key) { none } else { pairs.get(key) })
      }
    }

    invariant repeated == recount.repeated(done, at, day.attempts, side)

    if row.key().1 != at.1 { panic("a walk under a day stays in that day") }
    records = pair.records(row.value().pair_in(day.attempts), side)
    if records > 1 { repeated += records }
    proof recount.one_more_key(done, row.key(), row.value(), at, day.attempts, side)
    spec done = done.with_entry(row.key(), row.value())
  }

  proof recount.only_own_keys(done, pairs, at, day.attempts, side)
  repeated
}
