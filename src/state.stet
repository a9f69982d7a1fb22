// The stored data, and the rules that every change to it has to pass.
import time { Date }
import server/saved_state { Tx }
import server/store { Index, OnDisk, Table }
import ./access { Accounts, Role }
import ./attempt { Attempts, SetAside }
import ./day { Day }
import ./difference { Difference }
import ./job { Job }
import ./keys { DayKey, DecisionKey, FeatureKey, PairKey, PatternKey, RecordKey, RoundKey }
import ./layout { Layout, Record }
import ./pair { Pair }
import ./pattern { Pattern, PatternId }
import ./rerun { Rerun }
import ./side { Side }
import ./tolerance { Decision }
import ./valid

// A key as it stood when its latest record came, with the day's attempts at that time. A rerun
// doesn't rewrite it, so read it by the methods below.
pub data PairRow {
  pair: Pair,
  pattern: PatternId?,
  attempts: Attempts = Attempts {},
  set_aside: SetAside = SetAside {},
} where (pair is :different) == (pattern is not none)

// The key's pair once the day has reached these attempts, or none if all of it has been set aside.
pub fn PairRow.pair_in(self, now: Attempts) -> Pair? {
  claim every side: Side { pair.records(result, side) == valid.current(self, now, side) }
  claim if now == @attempts { result == @pair }

  // A record that's set aside is nobody's partner, and makes nothing a duplicate.
  claim if now != @attempts and result is some(found) {
    found.outcome()
      == if any side: Side { pair.records(found, side) > 1 } {
        :duplicated
      } else {
        :missing_partner
      }
  }

  var left: Pair? = @pair
  if @attempts.legacy != now.legacy { left = pair.without(left, :legacy) }
  if @attempts.replacement != now.replacement { left = pair.without(left, :replacement) }
  left
}

// How many of the key's records have been set aside by then. It's also the number that each
// system's first record has in its current attempt.
pub fn PairRow.set_aside_in(self, now: Attempts) -> SetAside {
  var all = @set_aside
  if @attempts.legacy != now.legacy { all.legacy += pair.records(@pair, :legacy) }
  if @attempts.replacement != now.replacement {
    all.replacement += pair.records(@pair, :replacement)
  }

  all
}

// Each begins with a job's name and a business day.
pub data PairIndexes { outcome: Index<(Text, Date, Text)>, group: Index<(Text, Date, Text)> }

pub PairIndexes is store.Indexes<PairKey, PairRow> {
  fn add_keys(edit self, pair_key: PairKey, row: PairRow) {
    (job, date, _) = pair_key
    @outcome.add((job, date, row.pair.outcome().name))
    if row.pattern is some(id) { @group.add((job, date, id.group)) }
  }
}

pub type State {
  pub jobs: Table<Text, Job> = Table(),
  pub decisions: Table<DecisionKey, Decision> = Table(),
  pub days: Table<DayKey, Day> = Table(),
  pub reruns: Table<RoundKey, Rerun> = Table(),  // by the round that it ended
  pub pairs: Table<PairKey, PairRow, OnDisk, PairIndexes> = Table(),
  pub patterns: Table<PatternKey, Pattern, OnDisk> = Table(),
  // The widest such difference that the round has had, even if its pair has since been duplicated.
  pub widest: Table<FeatureKey, Difference, OnDisk> = Table(),
  pub records: Table<RecordKey, Record, OnDisk> = Table(),
  pub accounts: Accounts? = none,  // until the first start
}

pub State is store.Tables {
  patterns as store.key_version(2, by: keys.in_first_round)
  widest as store.key_version(2, by: keys.in_first_round)
}

pub const database = saved_state.Database<State>.new()

pub State is saved_state.Stored {
  fn rules(before: State, after: State, edit tx: Tx) {
    // A new table won't compile until it's listed here.
    State { jobs, decisions, days, reruns, pairs: _, patterns, widest: _, records, accounts } =
      after
    is_analyst = tx.role == Role.analyst.number
    sender = access.side_of(tx.role)

    tx.guard_rule(
      "only an analyst defines a job",
      jobs.all_changes(before.jobs, (_, _, _) => is_analyst),
    )

    // Pairs are keyed and compared as they arrive, so another layout would mix two sets of results.
    layout_is_fixed = jobs.all_changes(before.jobs, (name, was, now) => {
      was?.layout == now?.layout or before.days.count_under(name) == 0
    })

    tx.guard_rule(
      "a job's layout is fixed once it has a day",
      layout_is_fixed,
      message: "a job's key and fields can't change once a system has reported on it",
    )

    keeps_decisions = decisions.all_changes(before.decisions, (_, was, now) => {
      is_analyst
        and now is some(decision)
        and (was is none or was == Decision { ..decision, withdrawn: none })
    })

    tx.guard_rule(
      "only an analyst adds or withdraws a tolerance, and it's never rewritten",
      keeps_decisions,
    )

    adds_own_records = records.all_changes(before.records, ((_, _, _, side, _), was, _) => {
      was is none and sender is some(own) and own.name == side
    })

    tx.guard_rule("a record is added by its own system, and never changed", adds_own_records)

    keeps_reruns = reruns.all_changes(before.reruns, (_, was, _) => is_analyst and was is none)
    tx.guard_rule("only an analyst orders a rerun, and it's never rewritten", keeps_reruns)

    reruns_take_effect = reruns.all_changes(before.reruns, ((job, date, _), _, now) => {
      now is some(rerun)
        and before.days.get((job, date)) == rerun.before
        and days.get((job, date)) is some(day)
        and sets_aside(rerun.side, rerun.before, day)
    })

    tx.guard_rule("a rerun sets aside all of one system's attempt, and no more", reruns_take_effect)

    keeps_attempts = days.all_changes(before.days, (day_key, was, now) => {
      (earlier, day) = (was else Day {}, now else Day {})
      after.was_rerun(day_key, since: before)
        or (day.attempts == earlier.attempts and day.set_aside == earlier.set_aside)
    })

    tx.guard_rule("only a rerun begins an attempt or sets records aside", keeps_attempts)

    keeps_other_counts = days.all_changes(before.days, (day_key, was, now) => {
      after.was_rerun(day_key, since: before)
        or (now is some(day)
          and sender is some(own)
          and leaves_alone(own.other(), was else Day {}, day))
    })

    tx.guard_rule("a system reports only for itself", keeps_other_counts)

    keeps_closings = days.all_changes(before.days, (_, was, now) => {
      Side.all.all(side => {
        was?.closing_count(side) is none
          or now?.closing_count(side) == was?.closing_count(side)
          or now?.attempts.of(side) != was?.attempts.of(side)
      })
    })

    tx.guard_rule("the first closing count stands", keeps_closings)

    newly_received = days.total_change(before.days, day => {
      Side.all.sum(side => day.tally.of(side).received + day.set_aside.of(side))
    })

    tx.guard_rule(
      "every record is counted",
      records.total_change(before.records, _ => 1) == newly_received,
    )

    newly_grouped = patterns.total_change(before.patterns, row => row.pairs)
    newly_different = days.total_change(before.days, day => day.tally.legacy.different)
      + reruns.total_change(before.reruns, rerun => rerun.before.tally.legacy.different)
    tx.guard_rule("every different pair is in a group", newly_grouped == newly_different)

    tx.guard_rule(
      "a system's account never changes",
      before.accounts is none or accounts == before.accounts,
    )

    if not tx.skips_proof {
      proved require if valid.is_valid(before) { valid.is_valid(after) }
    }
  }
}

fn leaves_alone(side: Side, before: Day, after: Day) -> Bool {
  before.tally.of(side).received == after.tally.of(side).received
    and before.closing_count(side) == after.closing_count(side)
    and before.set_aside.of(side) == after.set_aside.of(side)
}

fn sets_aside(side: Side, before: Day, after: Day) -> Bool {
  after.attempts == before.attempts.next(side)
    and not after.has_heard_from(side)
    and leaves_alone(side.other(), before, after)
}

fn State.was_rerun(self, day_key: DayKey, since: State) -> Bool {
  @reruns.count_under(day_key) > since.reruns.count_under(day_key)
}

// Compares the first record that each system sent under a key, after those that are set aside. Both
// have to have sent one.
pub fn State.differences_at(
  self,
  pair_key: PairKey,
  set_aside: SetAside,
  layout: Layout,
) -> List<Difference> {
  layout.differences(
    @first_record(pair_key, set_aside, :legacy),
    @first_record(pair_key, set_aside, :replacement),
  )
}

fn State.first_record(self, pair_key: PairKey, set_aside: SetAside, side: Side) -> Record {
  @records.get(keys.for_record(pair_key, side, set_aside.of(side)))
    else panic("a pair's records are stored")
}
