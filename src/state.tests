// These tests break each rule that `State.rules` calls for, on purpose. The routes never do, so
// nothing else would notice if a rule were weakened or removed.
import error
import ./access { Role }
import ./intake { Keyed }
import ./number { Gap }
import ./rerun { Basis }
import ./tolerance { Signature, Tolerance }

const date = Date { year: 2027, month: 2, day: 1 }

fn by_id() -> Layout { Layout { key: ["id"], fields: Map() } }

fn add_record(edit state: State, sender: Side, name: Str) {
  record: Record = Map.of_pairs([("id", "1"), ("name", name)])
  _ = intake.add_records(edit state, ("fees", date), by_id(), sender, [Keyed { key: "1", record }])
}

fn signature() -> Signature { Signature { by: "ann", at: Moment.epoch() } }

fn decision() -> Decision {
  tolerance = Tolerance { field: "name", kind: :text, within: Gap.whole(0) }
  Decision { tolerance, reason: "agreed", accepted: signature() }
}

// It has a job, a tolerance and one record from the old system.
fn usual_state() -> State {
  var state = State {}
  state.jobs.put("fees", Job { layout: by_id(), clean_days_needed: 5 })
  state.decisions.put(("fees", "t1"), decision())
  add_record(edit state, :legacy, "Ann")
  state
}

// Makes an edit to `start` or the usual State, and returns the first rule that it breaks, or "".
// The server's own changes have no role.
fn broken_rule(role: Role?, start: State? = none, make_edit: fn(edit State)) -> Text {
  before = start else usual_state()
  var after = copy before, tx = saved_state.fake_tx("someone", Moment.epoch(), role?.number else 0)
  make_edit(edit after)
  saved_state.run_rules(before, after, edit tx)
  tx.broken_rule.map(rule => "{rule.text()}") else ""
}

test "only an analyst defines a job" {
  role = each(Role.all)
  rule = broken_rule(role, state => _ = state.jobs.update("fees", job => job.clean_days_needed = 1))
  expect rule == if role is :analyst { "" } else { "only an analyst defines a job" }
}

test "only an analyst adds or withdraws a tolerance" {
  role = each(Role.all)
  withdrawn = Decision { ..decision(), withdrawn: signature() }
  added = broken_rule(role, state => state.decisions.put(("fees", "t2"), decision()))
  taken_back = broken_rule(role, state => state.decisions.put(("fees", "t1"), withdrawn))
  expect added.is_empty() == (role is :analyst) and taken_back.is_empty() == (role is :analyst)
}

test "a tolerance is never rewritten or removed" {
  reworded = Decision { ..decision(), reason: "another" }
  expect broken_rule(:analyst, state => state.decisions.put(("fees", "t1"), reworded))
    .contains("rewritten")
  expect broken_rule(:analyst, state => state.decisions.remove(("fees", "t1")))
    .contains("rewritten")
}

test "a record is added by its own system, and never changed" {
  role = each(Role.all)
  rule = broken_rule(role, state => add_record(edit state, :replacement, "Bo"))
  expect rule.is_empty() == (role is :new_system)
  expect broken_rule(role, state => state.records.put(("fees", date, "1", "legacy", 0), Map()))
    .contains("never changed")
}

test "a system closes only its own side" {
  role = each(Role.all)
  rule = broken_rule(role, state => {
    _ = state.days.update(("fees", date), day => day.legacy_closing = 1)
  })

  expect rule == if role is :old_system { "" } else { "a system reports only for itself" }
}

test "the first closing count stands" {
  var before = State {}
  before.days.put(("fees", date), Day { legacy_closing: 2 })
  count = each(none, some(1), some(3))
  rule = broken_rule(:old_system, before, state => {
    state.days.put(("fees", date), Day { legacy_closing: count })
  })

  expect rule == "the first closing count stands"
}

test "a system's account never changes" {
  before = State { accounts: Accounts { legacy: "a", replacement: "b" } }
  accounts = each(none, some(Accounts { legacy: "c", replacement: "b" }))
  rule = broken_rule(none, before, state => state.accounts = accounts)
  expect rule == "a system's account never changes"
}

test "every record is counted" {
  rule =
    broken_rule(:old_system, state => state.records.put(("fees", date, "2", "legacy", 0), Map()))
  expect rule == "every record is counted"
}

test "every different pair is in a group" {
  rule = broken_rule(:new_system, state => {
    add_record(edit state, :replacement, "Bo")
    state.patterns.clear()
  })

  expect rule == "every different pair is in a group"
}

fn basis(state: State) -> Basis {
  rerun.basis_for(state, ("fees", date)) else panic("that day is reported")
}

fn order_as_judged(edit state: State, earlier: Basis) -> Rerun? {
  rerun.order(edit state, ("fees", date), :legacy, "it failed", signature(), earlier)
}

fn order_rerun(edit state: State) {
  current = basis(state)
  expect order_as_judged(edit state, current) is not none
}

test "only an analyst orders a rerun" {
  role = each(Role.all)
  rule = broken_rule(role, state => order_rerun(edit state))
  expect if role is :analyst { rule == "" } else { rule.starts_with("only an analyst orders") }
}

test "a rerun is never rewritten or removed" {
  var before = usual_state()
  order_rerun(edit before)
  is_removed = each(true, false)
  rule = broken_rule(:analyst, before, state => {
    if is_removed { return state.reruns.remove(("fees", date, 0)) }
    _ = state.reruns.update(("fees", date, 0), ordered => ordered.reason = "another")
  })

  expect rule.contains("rewritten")
}

test "a rerun sets aside all of one system's attempt, and no more" {
  slip = each(0..4)
  rule = broken_rule(:analyst, state => {
    order_rerun(edit state)
    _ = state.days.update(("fees", date), day => match slip {
      0 => day.legacy_closing = 1
      1 => day.replacement_closing = 1
      2 => day.attempts = Attempts {}
      else => day.set_aside = SetAside { replacement: 1 }
    })
  })

  expect rule == "a rerun sets aside all of one system's attempt, and no more"
}

test "what a rerun sets aside is still counted" {
  rule = broken_rule(:analyst, state => {
    order_rerun(edit state)
    _ = state.days.update(("fees", date), day => day.set_aside = SetAside {})
  })

  expect rule == "every record is counted"
}

test "only a rerun begins an attempt" {
  rule = broken_rule(each(Role.all), state => {
    _ = state.days.update(("fees", date), day => day.attempts.legacy = 2)
  })

  expect rule == "only a rerun begins an attempt or sets records aside"
}

test "an order is refused if anything came after its day was judged" {
  var state = usual_state()
  add_record(edit state, :replacement, "Bo")
  earlier = basis(state)
  expect earlier.judged.tolerated == 1

  since = each("nothing", "a duplicate", "a withdrawal")
  if since == "a duplicate" { add_record(edit state, :legacy, "Ann") }
  if since == "a withdrawal" {
    state.decisions.put(("fees", "t1"), Decision { ..decision(), withdrawn: signature() })
  }

  day = state.days.get(("fees", date))
  if since == "nothing" {
    ordered = order_as_judged(edit state, earlier)
    expect ordered?.before == day and ordered?.tolerated == 1
  } else {
    expect order_as_judged(edit state, earlier) fails error.Error { status: 503, .. }
    expect state.days.get(("fees", date)) == day and state.reruns.count_under("fees") == 0
  }
}
