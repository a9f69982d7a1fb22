// The stored data, and the rules that every change to it has to pass.
import time { Date }
import server/saved_state { Tx }
import server/store { Index, OnDisk, Table }
import ./access { Role }
import ./attempt { Attempts }
import ./day { Day }
import ./difference { Difference }
import ./job { Job }
import ./layout { Layout, Record }
import ./pair { Pair }
import ./pattern { Pattern, PatternId }
import ./side { Side }
import ./tolerance { Decision }
import ./valid

// A job's name and a business day.
pub type DayKey = (Text, Date)

// Those, and the key that a pair's records share.
pub type PairKey = (Text, Date, Text)

// Those, the name of the sender's Side, and how many records it had already sent under that key.
pub type RecordKey = (Text, Date, Text, Text, Int)

// A job's name, a business day, and how many reruns it has had. A rerun parts all of a day's
// partners, so it begins a round that has no patterns. Those of earlier rounds aren't read again.
pub type RoundKey = (Text, Date, Int)

// Those, and the two parts of a PatternId.
pub type PatternKey = (Text, Date, Int, Text, Text)

// A RoundKey's parts, a field and the name of a Kind. Under it, `widest` has the widest such
// difference that the round has ever had, even if its pair has since been duplicated.
pub type FeatureKey = (Text, Date, Int, Text, Text)

pub fn current_round(at: DayKey, day: Day) -> RoundKey { (at.0, at.1, day.attempts.reruns()) }

// `attempts` is as the day's were when the key's latest record came.
pub data PairRow { pair: Pair, pattern: PatternId?, attempts: Attempts = Attempts {} }
  where (pair is :different) == (pattern is not none)

// Each begins with a job's name and a business day.
pub data PairIndexes { outcome: Index<(Text, Date, Text)>, group: Index<(Text, Date, Text)> }

pub PairIndexes is store.Indexes<PairKey, PairRow> {
  fn add_keys(edit self, at: PairKey, row: PairRow) {
    (job, date, _) = at
    @outcome.add((job, date, row.pair.outcome().name))
    if row.pattern is some(id) { @group.add((job, date, id.group)) }
  }
}

pub type State {
  pub jobs: Table<Text, Job> = Table(),
  pub decisions: Table<(Text, Text), Decision> = Table(),  // by job and id
  pub days: Table<DayKey, Day> = Table(),
  pub pairs: Table<PairKey, PairRow, OnDisk, PairIndexes> = Table(),
  pub patterns: Table<PatternKey, Pattern, OnDisk> = Table(),
  pub widest: Table<FeatureKey, Difference, OnDisk> = Table(),
  pub records: Table<RecordKey, Record, OnDisk> = Table(),
}

pub State is store.Tables {
  patterns as store.key_version(2, by: in_first_round)
  widest as store.key_version(2, by: in_first_round)
}

fn in_first_round(key: (Text, Date, Text, Text)) -> (Text, Date, Int, Text, Text)? {
  (key.0, key.1, 0, key.2, key.3)
}

pub const database = saved_state.Database<State>.new()

pub State is saved_state.Stored {
  fn rules(before: State, after: State, edit tx: Tx) {
    // A new table won't compile until it's listed here.
    State { jobs, decisions, days, pairs: _, patterns, widest: _, records } = after
    is_analyst = tx.role == Role.analyst.number
    sender = access.side_of(tx.role)

    tx.guard_rule(
      "only an analyst defines a job",
      jobs.all_changes(before.jobs, (_, _, _) => is_analyst),
    )

    // Pairs are keyed and compared as they arrive, so another layout would mix two sets of results.
    layout_is_fixed = jobs.all_changes(before.jobs, (name, was, now) => {
      was?.layout == now?.layout or before.days.count_under(name) == 0
    })

    tx.guard_rule(
      "a job's layout is fixed once it has a day",
      layout_is_fixed,
      message: "a job's key and fields can't change once a system has reported on it",
    )

    keeps_decisions = decisions.all_changes(before.decisions, (_, was, now) => {
      is_analyst
        and now is some(decision)
        and (was is none or was == Decision { ..decision, withdrawn: none })
    })

    tx.guard_rule(
      "only an analyst adds or withdraws a tolerance, and it's never rewritten",
      keeps_decisions,
    )

    adds_own_records = records.all_changes(before.records, ((_, _, _, side, _), was, _) => {
      was is none and sender is some(own) and own.name == side
    })

    tx.guard_rule("a record is added by its own system, and never changed", adds_own_records)

    keeps_other_counts = days.all_changes(before.days, (_, was, now) => {
      now is some(day) and sender is some(own) and leaves_alone(own.other(), was else Day {}, day)
    })

    tx.guard_rule("a system reports only for itself", keeps_other_counts)

    keeps_closings = days.all_changes(before.days, (_, was, now) => {
      Side.all.all(side => {
        was?.closing_count(side) is none or now?.closing_count(side) == was?.closing_count(side)
      })
    })

    tx.guard_rule("the first closing count stands", keeps_closings)

    newly_received = days.total_change(before.days, day => {
      day.tally.legacy.received + day.tally.replacement.received
    })

    tx.guard_rule(
      "every record is counted",
      records.total_change(before.records, _ => 1) == newly_received,
    )

    newly_grouped = patterns.total_change(before.patterns, row => row.pairs)
    newly_different = days.total_change(before.days, day => day.tally.legacy.different)
    tx.guard_rule("every different pair is in a group", newly_grouped == newly_different)

    if not tx.skips_proof {
      proved require if valid.is_valid(before) { valid.is_valid(after) }
    }
  }
}

fn leaves_alone(side: Side, before: Day, after: Day) -> Bool {
  before.tally.of(side).received == after.tally.of(side).received
    and before.closing_count(side) == after.closing_count(side)
}

// Compares the first record that each system sent under a key. Both have to have sent one.
pub fn State.differences_at(self, at: PairKey, layout: Layout) -> List<Difference> {
  layout.differences(@first_record(at, :legacy), @first_record(at, :replacement))
}

fn State.first_record(self, at: PairKey, side: Side) -> Record {
  (job, date, key) = at
  @records.get((job, date, key, side.name, 0)) else panic("a pair's records are stored")
}
