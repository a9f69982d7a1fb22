// Judges the stored days by the tolerances that are in force now.
import ./day { Day }
import ./judged { Judged }
import ./keys {
  current_round, date_of_day, DayKey, DecisionKey, FeatureKey, job_of_day, job_of_decision,
  PatternKey, round_of, RoundKey,
}
import ./pattern { Pattern }
import ./state { State }
import ./tolerance { Tolerance }
import ./tolerated as by_pair
import ./valid

pub fn tolerances_in_force(state: State, job: Str) -> List<Tolerance> {
  claim are_in_force(state, job, result)

  var tolerances = List<Tolerance>()
  for row in state.decisions.all().under(job) {
    invariant every allowed in tolerances {
      any decision_key: DecisionKey {
        job_of_decision(decision_key) == job and standing(state, decision_key) == allowed
      }
    }

    invariant every decision_key: DecisionKey {
      if job_of_decision(decision_key) == job
          and not _rest.rows_left().has(decision_key)
          and standing(state, decision_key) is some(allowed) {
        tolerances.has(allowed)
      }
    }

    decision = row.value()
    if decision.withdrawn is none { tolerances.push(decision.tolerance) }
  }

  tolerances
}

// Whether these are all of this job's tolerances that haven't been withdrawn, and no others.
pub spec fn are_in_force(state: State, job: Str, tolerances: [Tolerance]) -> Bool {
  every allowed in tolerances {
    any decision_key: DecisionKey {
      job_of_decision(decision_key) == job and standing(state, decision_key) == allowed
    }
  }
    and every decision_key: DecisionKey {
      if job_of_decision(decision_key) == job and standing(state, decision_key) is some(allowed) {
        tolerances.has(allowed)
      }
    }
}

spec fn standing(state: State, decision_key: DecisionKey) -> Tolerance? {
  decision = try state.decisions.row(decision_key)
  if decision.withdrawn is none { decision.tolerance } else { none }
}

// This can take many seconds.
pub fn judge(state: State, day_key: DayKey, day: Day, tolerances: [Tolerance]) -> Judged {
  proved require are_in_force(state, job_of_day(day_key), tolerances)
  claim result.date == date_of_day(day_key) and result.day == day
  claim if state.days.row(day_key) == day {
    is_judged(state, job_of_day(day_key), result, tolerances)
  }

  (_, date) = day_key
  Judged { date, day, tolerated: tolerated_pairs(state, day_key, day, tolerances) }
}

// How many of a day's different pairs are tolerated.
fn tolerated_pairs(state: State, day_key: DayKey, day: Day, tolerances: [Tolerance]) -> Size {
  proved require are_in_force(state, job_of_day(day_key), tolerances)
  claim if valid.is_valid(state) and state.days.row(day_key) == day {
    result == by_pair.count(
      state.pairs.contents(),
      state.patterns.contents(),
      current_round(day_key, day),
      tolerances,
    )
  }

  round = current_round(day_key, day)
  if tolerances.is_empty() {
    proof {
      if valid.is_valid(state) { by_pair.none_without_tolerances(state, round, tolerances) }
    }

    return 0
  }

  // A day can have as many patterns as pairs, and a scorecard judges every day of every run. With
  // this test, a clean day's patterns are never read.
  if tolerates_widest(state, round, tolerances) {
    proof {
      if valid.is_valid(state) and state.days.row(day_key) == day {
        by_pair.all_within_widest(state, day_key, day, tolerances)
      }
    }

    return day.tally.legacy.different
  }

  count_by_pattern(state, round, tolerances)
}

fn tolerates_widest(state: State, round: RoundKey, tolerances: [Tolerance]) -> Bool {
  claim if result { by_pair.accepts_widest(state, round, tolerances) }

  for row in state.widest.all().under(round) {
    invariant every feature_key: FeatureKey {
      if round_of(feature_key) == round
          and not _rest.rows_left().has(feature_key)
          and state.widest.row(feature_key) is some(found) {
        tolerance.accepts(tolerances, [found])
      }
    }

    if not tolerance.tolerates(tolerances, [row.value()]) { return false }
  }

  true
}

fn count_by_pattern(state: State, round: RoundKey, tolerances: [Tolerance]) -> Size {
  spec all_pairs = state.pairs.contents()
  spec is_counted = valid.patterns_are_counted(
    all_pairs,
    state.patterns.contents(),
    state.days.contents(),
  ) and not valid.is_over(round, state.days.contents())
  claim if is_counted {
    result == by_pair.count(all_pairs, state.patterns.contents(), round, tolerances)
  }

  (_, date, reruns) = round
  var pairs: Size = 0
  spec var done = SpecMap<PatternKey, Pattern>()
  for row in state.patterns.all().under(round) {
    invariant every pattern_key: PatternKey {
      if round_of(pattern_key) == round {
        identical(
          done.get(pattern_key),
          if _rest.rows_left().has(pattern_key) { none } else { state.patterns.row(pattern_key) },
        )
      }
    }

    invariant if is_counted { pairs == by_pair.count(all_pairs, done, round, tolerances) }

    (_, found_date, found_reruns, _, _) = row.key()
    if found_date != date or found_reruns != reruns {
      panic("a walk under a round stays in that round")
    }

    pattern = row.value()
    if tolerance.tolerates(tolerances, pattern.differences) { pairs += pattern.pairs }
    proof by_pair.one_more_pattern(all_pairs, done, row.key(), pattern, round, tolerances)
    spec done = done.with_entry(row.key(), pattern)
  }

  proof by_pair.only_own_patterns(all_pairs, done, state.patterns.contents(), round, tolerances)
  pairs
}

// A job's days, newest first, back to the latest that's unclean. No run reaches past that.
pub fn recent_days(state: State, job: Str, tolerances: [Tolerance]) -> List<Judged> {
  proved require are_in_force(state, job, tolerances)
  claim are_recent(state, job, result, tolerances)

  var days = List<Judged>()
  for row in state.days.all().under(job).reversed() {
    invariant every judged in days { is_judged(state, job, judged, tolerances) }
    invariant is_newest_first(days)
    invariant every day_key: DayKey {
      if job_of_day(day_key) == job and state.days.row(day_key) is not none {
        if _rest.rows_left().has(day_key) {
          every judged in days { date_of_day(day_key) < judged.date }
        } else {
          any judged in days { judged.date == date_of_day(day_key) }
        }
      }
    }

    next = judge(state, row.key(), row.value(), tolerances)
    days.push(next)
    if next.verdict() is :unclean { break }
  }

  days
}

// A day is only left out if it's older than an unclean one, which ends the list.
pub spec fn are_recent(state: State, job: Text, days: [Judged], tolerances: [Tolerance]) -> Bool {
  every judged in days { is_judged(state, job, judged, tolerances) }
    and is_newest_first(days)
    and every day_key: DayKey {
      if job_of_day(day_key) == job and state.days.row(day_key) is not none {
        any judged in days { judged.date == date_of_day(day_key) }
          or (days.last() is some(last)
            and last.verdict() is :unclean
            and date_of_day(day_key) < last.date)
      }
    }
}

spec fn is_newest_first(days: [Judged]) -> Bool {
  every later in 0..days.size {
    every at in later + 1..days.size { days[at].date < days[later].date }
  }
}

// Whether this is one of the job's stored days, with just the pairs that its tolerances accept.
spec fn is_judged(state: State, job: Text, judged: Judged, tolerances: [Tolerance]) -> Bool {
  state.days.row((job, judged.date)) == judged.day
    and if valid.is_valid(state) {
      judged.tolerated == by_pair.count(
        state.pairs.contents(),
        state.patterns.contents(),
        current_round((job, judged.date), judged.day),
        tolerances,
      )
    }
}
