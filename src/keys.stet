// The keys of the stored tables, and the functions that make them.
//
// They're tuples because the store can walk the rows under a tuple's first parts, as it does for a
// job's days, and can't do that with a record. The order of their parts is saved, so changing it
// takes a new version of the keys in src/state.stet.
import time { Date }
import ./day { Day }
import ./difference { Difference }
import ./pattern { PatternId }
import ./side { Side }

// The parts.
type Job = Text  // a job's name
type DecisionId = Text
type SharedKey = Text  // what a pair's records share, as `Layout.key_of` gives it
type Sender = Text  // the name of a Side
type Number = Int  // how many records the sender had already sent under that key, in any attempt
type Reruns = Int  // how many reruns the day had had
type Group = Text  // a PatternId's `group`
type Gaps = Text  // a PatternId's `gaps`
type Field = Text  // a field's name
type Kind = Text  // the name of a kind of difference

pub type DecisionKey = (Job, DecisionId)
pub type DayKey = (Job, Date)
pub type PairKey = (Job, Date, SharedKey)
pub type RecordKey = (Job, Date, SharedKey, Sender, Number)

// A round is the time between two of a day's reruns. A rerun parts all of the day's partners, so
// each round begins with no patterns, and those of earlier rounds aren't read again.
pub type RoundKey = (Job, Date, Reruns)
pub type PatternKey = (Job, Date, Reruns, Group, Gaps)
pub type FeatureKey = (Job, Date, Reruns, Field, Kind)

pub fn for_pair(day_key: DayKey, shared_key: Str) -> PairKey {
  (job, date) = day_key
  (job, date, shared_key)
}

pub fn for_record(pair_key: PairKey, sender: Side, number: Int) -> RecordKey {
  (job, date, shared_key) = pair_key
  (job, date, shared_key, sender.name, number)
}

pub fn current_round(day_key: DayKey, day: Day) -> RoundKey {
  (job, date) = day_key
  (job, date, day.attempts.reruns())
}

pub fn for_pattern(round: RoundKey, id: PatternId) -> PatternKey {
  (job, date, reruns) = round
  (job, date, reruns, id.group, id.gaps)
}

pub fn for_feature(round: RoundKey, found: Difference) -> FeatureKey {
  (job, date, reruns) = round
  (job, date, reruns, found.field, found.kind.name)
}

// Upgrades a PatternKey or a FeatureKey that was saved before there were reruns, and so has no
// round. Such a day was still in its first.
pub fn in_first_round(earlier: (Job, Date, Text, Text)) -> (Job, Date, Reruns, Text, Text)? {
  (job, date, group_or_field, gaps_or_kind) = earlier
  (job, date, 0, group_or_field, gaps_or_kind)
}

// The first parts of a key, for claims. Code takes a key apart with a pattern.

pub spec fn job_of_decision(decision_key: DecisionKey) -> Job { decision_key.0 }
pub spec fn job_of_day(day_key: DayKey) -> Job { day_key.0 }
pub spec fn date_of_day(day_key: DayKey) -> Date { day_key.1 }
pub spec fn day_of_pair(pair_key: PairKey) -> DayKey { (pair_key.0, pair_key.1) }
pub spec fn job_of_round(round: RoundKey) -> Job { round.0 }

// A FeatureKey begins as a PatternKey does, so this takes either.
pub spec fn round_of(key: PatternKey) -> RoundKey { (key.0, key.1, key.2) }
