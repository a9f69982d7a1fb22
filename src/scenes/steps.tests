// Generated steps, after each of which the server has to agree with the plain model in model.tests,
// or with a day that had no reruns.
import json
import server/scenarios { kill, start }
import ./api {
  accept, close, close_both_systems, day_in, define, everything_about, first_day, interest_job,
  job_off, manager, number_job, order, post, record_of, rerun, reruns_in_run, run_and_readiness,
  send, with_job, withdraw,
}
import ./model { Account, Cents, DayOfMonth, Model, Sent }
import ./systems { System }

with scenarios

// `partners`, `close_truthfully` and `mend` are there to make clean days likely.
type Step =
  | one_record(Sent)
  | partners(Sent, Cents)
  | close_one(DayOfMonth, System, Account)
  | close_truthfully(DayOfMonth)
  | order_rerun(DayOfMonth, System)
  | mend(DayOfMonth, System)
  | define_days_off([Off; 3])
  | accept_a_cent
  | accept_shouting
  | withdraw_all
  | crash

// How a day is listed among a job's days off, if it is.
type Off = working | by_weekday | by_date

type Steps = List<Step> where it.size <= 14

// Each `mirror_` helper makes one call to the server, and the same change to the model.
fn mirror_record(edit plain: Model, sent: Sent) {
  name = if sent.shouts { "ANN" } else { "Ann" }
  record = if sent.system is :old {
    json.object()
      .put("account", "00{sent.account}")
      .put("amount", "000{sent.cents}")
      .put("name", "{name}  ")
  } else {
    json.object().put("name", name).put("amount", "0.0{sent.cents}").put("account", sent.account)
  }

  attempt = plain.attempt(sent.day, sent.system)
  reply = post(sent.system, day_in(:february, sent.day), [record.finish()], attempt)
  plain.sent.push(sent)
  expect reply.status() == 200
    and reply.int_at("received") == plain.records(sent.day, sent.system).size
}

fn mirror_close(edit plain: Model, day: Int, system: System, count: Int) {
  stands = plain.closings.get_or_insert((day, system), count) == count
  reply = close(system, day_in(:february, day), count, attempt: plain.attempt(day, system))
  expect reply.status() == if stands { 200 } else { 409 }
}

fn mirror_order(edit plain: Model, day: DayOfMonth, system: System) {
  earlier_run = run_and_readiness().0
  expect order(day_in(:february, day), system).status() == plain.order(day, system)
  expect run_and_readiness().0 <= earlier_run
}

// 1 February 2027 is a Monday.
fn mirror_days_off(edit plain: Model, days: [Off]) {
  var listed = List<Text>()
  for at, off in days {
    if off is :by_weekday { listed.push(["monday", "tuesday", "wednesday"][at]) }
    if off is :by_date { listed.push("2027-02-0{at + 1}") }
  }

  expect define(job_off(json.encode(listed), interest_job)).status() == 200
  plain.days_off = [1, 2, 3].filter(day => days[day - 1] is not :working)
}

fn take_step(edit plain: Model, edit in_force: List<Text>, step: Step) {
  match step {
    :one_record(sent) => mirror_record(edit plain, sent)
    :partners(sent, cents) => {
      mirror_record(edit plain, sent)
      mirror_record(edit plain, Sent { ..sent, system: sent.system.other(), cents })
    }
    :close_one(day, system, count) => mirror_close(edit plain, day, system, count)
    :close_truthfully(day) => for system in System.all {
      count = plain.records(day, system).size
      mirror_close(edit plain, day, system, count)
    }
    :order_rerun(day, system) => mirror_order(edit plain, day, system)
    :mend(day, system) => {
      mirror_order(edit plain, day, system)
      partners = plain.records(day, system.other())
      for partner in partners { mirror_record(edit plain, Sent { ..partner, system }) }
    }
    :define_days_off(days) => mirror_days_off(edit plain, days)
    :accept_a_cent => {
      in_force.push(accept("amount", "amount", "0.01"))
      plain.cents_allowed = 1
    }
    :accept_shouting => {
      in_force.push(accept("name", "letter_case"))
      plain.shouting_allowed = true
    }
    :withdraw_all => {
      while in_force.pop() is some(id) { expect withdraw(id).status() == 200 }

      plain = Model { ..plain, cents_allowed: 0, shouting_allowed: false }
    }
    :crash => {
      kill()
      start([])
    }
  }
}

fn expect_same_day(plain: Model, day: Int) {
  report = manager().get(day_in(:february, day))
  expect report.text_at("verdict") == plain.verdict(day)
  for system in System.all {
    expect report.int_at("{system}.received") == plain.records(day, system).size
    expect report.int_at("{system}.attempt") == plain.attempt(day, system)
    expect report.int_at("{system}.set_aside") == plain.set_aside(day, system)
    for fate in ["matched", "duplicated", "missing_partner"] {
      expect report.int_at("{system}.{fate}") == plain.count(day, system, fate)
    }
  }

  listed = manager().get("{day_in(:february, day)}/groups")
  for fate in ["tolerated", "unaccepted"] {
    var grouped = 0
    for at in 0..listed.int_at("total") { grouped += listed.int_at("groups.{at}.{fate}") }
    expect report.int_at(fate) == plain.count(day, :old, fate) == grouped
  }
}

test "the server agrees with a plain model after every step" (steps: Steps) {
  set_time_limit(5m)
  with_job(() => {
    var plain = Model {}, in_force = List<Text>()
    for step in steps + [:close_truthfully(1), :close_truthfully(2), :close_truthfully(3)] {
      take_step(edit plain, edit in_force, step)
      for day in 1..=3 {
        if plain.has_day(day) { expect_same_day(plain, day) }
      }

      (clean_days, reruns) = plain.run()
      expect run_and_readiness() == (clean_days, clean_days >= 2) and reruns_in_run() == reruns
      if [3, 2, 1].first_where(day => plain.has_day(day)) is some(latest) {
        expect manager().get("/scorecard").contains(manager().get(day_in(:february, latest)).body)
      }
    }
  })
}

// What a system does on a day off. There's one account, so that its records often meet.
type Move = send_record(Cents) | close_day | get_rerun

type Moves = List<(System, Move)> where it.size <= 10

test "the run agrees with the plain model whatever happens on a day off" (
  moves: Moves,
  is_newest: Bool,
) {
  set_time_limit(5m)
  with_job(() => {
    var plain = Model {}
    mirror_days_off(edit plain, [:working, :by_date, :working])
    for day in 1..=3 by 2 {
      if day == 3 and is_newest { break }
      for system in System.all {
        mirror_record(edit plain, Sent { system, day, account: 1, cents: 1, shouts: false })
        mirror_close(edit plain, day, system, 1)
      }
    }

    for (system, move) in moves {
      count = plain.records(2, system).size
      match move {
        :send_record(cents) =>
          mirror_record(edit plain, Sent { system, day: 2, account: 1, cents, shouts: false })
        :close_day => mirror_close(edit plain, 2, system, count)
        :get_rerun => mirror_order(edit plain, 2, system)
      }

      expect run_and_readiness().0 == plain.run().0
    }
  })
}

// A few records from one system, which may first be rerun.
data Turn { system: System, is_rerun: Bool, records: FewRecords }

type FewRecords = List<(Account, Cents)> where it.size <= 3

type Turns = List<Turn> where it.size <= 10

test "a day reads just as one to which only the current attempts were sent" (turns: Turns) {
  set_time_limit(5m)
  with_job(number_job, () => {
    _ = accept("v", "amount", "1")
    var attempts = [1, 1], current = List.filled(2, List<Text>())
    close_both_systems(first_day, 2)

    for at, turn in turns {
      system = turn.system
      if turn.is_rerun {
        attempts[Int(system)] = rerun(first_day, system)
        current[Int(system)].clear()
        expect close(system, first_day, 2, attempt: attempts[Int(system)]).status() == 200
      }

      // A 4 is unreadable, so that there's more than one group.
      batch = turn.records.map(((id, v)) => record_of(id, if v == 4 { "?" } else { "{v}" }))
      if not batch.is_empty() {
        send(system, first_day, batch, attempt: attempts[Int(system)])
      }

      current[Int(system)].extend(batch)

      twin = day_in(:january, 1 + at)
      for each in System.all {
        if not current[Int(each)].is_empty() { send(each, twin, current[Int(each)]) }
      }

      close_both_systems(twin, 2)
      expect everything_about(first_day) == everything_about(twin)
    }
  })
}
