// The stored data. Every change to it has to pass src/write_rules.stet, and is proved to keep
// src/valid.stet true.
import time { Date }
import server/saved_state { Tx }
import server/store { Index, OnDisk, Table }
import ./access { Accounts }
import ./attempt { Attempts, SetAside }
import ./day { Day }
import ./difference { Difference }
import ./job { Job }
import ./keys { DayKey, DecisionKey, FeatureKey, PairKey, PatternKey, RecordKey, RoundKey }
import ./layout { Layout, Record }
import ./pair { Pair }
import ./pattern { Pattern, PatternId }
import ./rerun { Rerun }
import ./side { Side }
import ./tolerance { Decision }
import ./valid
import ./write_rules

// A key as it stood when its latest record came, with the day's attempts at that time. A rerun
// doesn't rewrite it, so read it by the methods below.
pub data PairRow {
  pair: Pair,
  pattern: PatternId?,
  attempts: Attempts = Attempts {},
  set_aside: SetAside = SetAside {},
} where (pair is :different) == (pattern is not none)

// The key's pair once the day has reached these attempts, or none if all of it has been set aside.
pub fn PairRow.pair_in(self, now: Attempts) -> Pair? {
  claim every side: Side { pair.records(result, side) == valid.current(self, now, side) }
  claim if now == @attempts { result == @pair }

  // A record that's set aside is nobody's partner, and makes nothing a duplicate.
  claim if now != @attempts and result is some(found) {
    found.outcome()
      == if any side: Side { pair.records(found, side) > 1 } {
        :duplicated
      } else {
        :missing_partner
      }
  }

  var left: Pair? = @pair
  if @attempts.legacy != now.legacy { left = pair.without(left, :legacy) }
  if @attempts.replacement != now.replacement { left = pair.without(left, :replacement) }
  left
}

// How many of the key's records have been set aside by then. It's also the number that each
// system's first record has in its current attempt.
pub fn PairRow.set_aside_in(self, now: Attempts) -> SetAside {
  var all = @set_aside
  if @attempts.legacy != now.legacy { all.legacy += pair.records(@pair, :legacy) }
  if @attempts.replacement != now.replacement {
    all.replacement += pair.records(@pair, :replacement)
  }

  all
}

// Each begins with a job's name and a business day.
pub data PairIndexes { outcome: Index<(Text, Date, Text)>, group: Index<(Text, Date, Text)> }

pub PairIndexes is store.Indexes<PairKey, PairRow> {
  fn add_keys(edit self, pair_key: PairKey, row: PairRow) {
    (job, date, _) = pair_key
    @outcome.add((job, date, row.pair.outcome().name))
    if row.pattern is some(id) { @group.add((job, date, id.group)) }
  }
}

pub type State {
  pub jobs: Table<Text, Job> = Table(),
  pub decisions: Table<DecisionKey, Decision> = Table(),
  pub days: Table<DayKey, Day> = Table(),
  pub reruns: Table<RoundKey, Rerun> = Table(),  // by the round that it ended
  pub pairs: Table<PairKey, PairRow, OnDisk, PairIndexes> = Table(),
  pub patterns: Table<PatternKey, Pattern, OnDisk> = Table(),
  // The widest such difference that the round has had, even if its pair has since been duplicated.
  pub widest: Table<FeatureKey, Difference, OnDisk> = Table(),
  pub records: Table<RecordKey, Record, OnDisk> = Table(),
  pub accounts: Accounts? = none,  // until the first start
}

pub State is store.Tables {
  patterns as store.key_version(2, by: keys.in_first_round)
  widest as store.key_version(2, by: keys.in_first_round)
}

pub const database = saved_state.Database<State>.new()

pub State is saved_state.Stored {
  fn rules(before: State, after: State, edit tx: Tx) {
    // A new table won't compile until it's listed here, so that its rules aren't forgotten.
    State {
      jobs: _,
      decisions: _,
      days: _,
      reruns: _,
      pairs: _,
      patterns: _,
      widest: _,
      records: _,
      accounts: _,
    } = after

    write_rules.guard_jobs(before, after, edit tx)
    write_rules.guard_tolerances(before, after, edit tx)
    write_rules.guard_records(before, after, edit tx)
    write_rules.guard_reruns(before, after, edit tx)
    write_rules.guard_days(before, after, edit tx)
    write_rules.guard_totals(before, after, edit tx)
    write_rules.guard_accounts(before, after, edit tx)

    if not tx.skips_proof {
      proved require if valid.is_valid(before) { valid.is_valid(after) }
    }
  }
}

// Compares the first record that each system sent under a key, after those that are set aside. Both
// have to have sent one.
pub fn State.differences_at(
  self,
  pair_key: PairKey,
  set_aside: SetAside,
  layout: Layout,
) -> List<Difference> {
  layout.differences(
    @first_record(pair_key, set_aside, :legacy),
    @first_record(pair_key, set_aside, :replacement),
  )
}

fn State.first_record(self, pair_key: PairKey, set_aside: SetAside, side: Side) -> Record {
  @records.get(keys.for_record(pair_key, side, set_aside.of(side)))
    else panic("a pair's records are stored")
}
