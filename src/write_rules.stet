// The rules that every change to the stored data has to pass, by what they're about. Each function
// gets the State from before the change and after it. `State.rules` calls them all.
import server/saved_state { Tx }
import ./access { Role }
import ./day { Day }
import ./keys { DayKey }
import ./side { Side }
import ./state { State }
import ./tolerance { Decision }

fn is_by_analyst(tx: Tx) -> Bool { tx.role == Role.analyst.number }

pub fn guard_jobs(before: State, after: State, edit tx: Tx) {
  is_analyst = is_by_analyst(tx)
  only_analyst_defines = after.jobs.all_changes(before.jobs, (_, _, _) => is_analyst)
  tx.guard_rule("only an analyst defines a job", only_analyst_defines)

  // Pairs are keyed and compared as they arrive, so another layout would mix two sets of results.
  layout_is_fixed = after.jobs.all_changes(before.jobs, (name, was, now) => {
    was?.layout == now?.layout or before.days.count_under(name) == 0
  })

  tx.guard_rule(
    "a job's layout is fixed once it has a day",
    layout_is_fixed,
    message: "a job's key and fields can't change once a system has reported on it",
  )
}

pub fn guard_tolerances(before: State, after: State, edit tx: Tx) {
  is_analyst = is_by_analyst(tx)
  only_analyst_adds_or_withdraws = after.decisions.all_changes(before.decisions, (_, was, now) => {
    is_analyst
      and now is some(decision)
      and (was is none or was == Decision { ..decision, withdrawn: none })
  })

  tx.guard_rule(
    "only an analyst adds or withdraws a tolerance, and it's never rewritten",
    only_analyst_adds_or_withdraws,
  )
}

pub fn guard_records(before: State, after: State, edit tx: Tx) {
  sender = access.side_of(tx.role)
  only_own_system_adds = after.records.all_changes(before.records, (record_key, was, _) => {
    (_, _, _, side_name, _) = record_key
    was is none and sender is some(own) and own.name == side_name
  })

  tx.guard_rule("a record is added by its own system, and never changed", only_own_system_adds)
}

pub fn guard_reruns(before: State, after: State, edit tx: Tx) {
  is_analyst = is_by_analyst(tx)
  only_analyst_orders =
    after.reruns.all_changes(before.reruns, (_, was, _) => is_analyst and was is none)
  tx.guard_rule("only an analyst orders a rerun, and it's never rewritten", only_analyst_orders)

  sets_one_attempt_aside = after.reruns.all_changes(before.reruns, ((job, date, _), _, now) => {
    now is some(rerun)
      and before.days.get((job, date)) == rerun.before
      and after.days.get((job, date)) is some(day)
      and sets_aside(rerun.side, rerun.before, day)
  })

  tx.guard_rule(
    "a rerun sets aside all of one system's attempt, and no more",
    sets_one_attempt_aside,
  )
}

pub fn guard_days(before: State, after: State, edit tx: Tx) {
  only_rerun_begins_attempt = after.days.all_changes(before.days, (day_key, was, now) => {
    (earlier, day) = (was else Day {}, now else Day {})
    is_rerun(day_key, before, after)
      or (day.attempts == earlier.attempts and day.set_aside == earlier.set_aside)
  })

  tx.guard_rule("only a rerun begins an attempt or sets records aside", only_rerun_begins_attempt)

  sender = access.side_of(tx.role)
  reports_only_for_itself = after.days.all_changes(before.days, (day_key, was, now) => {
    is_rerun(day_key, before, after)
      or (now is some(day)
        and sender is some(own)
        and leaves_alone(own.other(), was else Day {}, day))
  })

  tx.guard_rule("a system reports only for itself", reports_only_for_itself)

  first_closing_stands = after.days.all_changes(before.days, (_, was, now) => {
    Side.all.all(side => {
      was?.closing_count(side) is none
        or now?.closing_count(side) == was?.closing_count(side)
        or now?.attempts.of(side) != was?.attempts.of(side)
    })
  })

  tx.guard_rule("the first closing count stands", first_closing_stands)
}

pub fn guard_totals(before: State, after: State, edit tx: Tx) {
  newly_stored = after.records.total_change(before.records, _ => 1)
  newly_counted = after.days.total_change(before.days, day => {
    Side.all.sum(side => day.tally.of(side).received + day.set_aside.of(side))
  })

  tx.guard_rule("every record is counted", newly_stored == newly_counted)

  // A rerun leaves the patterns of the round that it ends, so their pairs are counted from it.
  newly_grouped = after.patterns.total_change(before.patterns, row => row.pairs)
  newly_different = after.days.total_change(before.days, day => day.tally.legacy.different)
    + after.reruns.total_change(before.reruns, rerun => rerun.before.tally.legacy.different)
  tx.guard_rule("every different pair is in a group", newly_grouped == newly_different)
}

pub fn guard_accounts(before: State, after: State, edit tx: Tx) {
  accounts_never_change = before.accounts is none or after.accounts == before.accounts
  tx.guard_rule("a system's account never changes", accounts_never_change)
}

// Whether this change orders a rerun of the day.
fn is_rerun(day_key: DayKey, before: State, after: State) -> Bool {
  after.reruns.count_under(day_key) > before.reruns.count_under(day_key)
}

fn sets_aside(side: Side, before: Day, after: Day) -> Bool {
  after.attempts == before.attempts.next(side)
    and not after.has_heard_from(side)
    and leaves_alone(side.other(), before, after)
}

fn leaves_alone(side: Side, before: Day, after: Day) -> Bool {
  before.tally.of(side).received == after.tally.of(side).received
    and before.closing_count(side) == after.closing_count(side)
    and before.set_aside.of(side) == after.set_aside.of(side)
}
