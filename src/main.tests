// These tests run the real server on a simulated network, disk and clock.
import json
import tasks
import server/access_test { Customer }
import server/request_search
import server/scenarios {
  Reply, TestClient, anonymous, as_user, checkpoint, kill, move_clock, start, wait,
}
import ./field_model { Cells, Found, Key, Row, Writing }
import ./model { Account, Cents, DayOfMonth, Model, Sent }
import ./scenes/systems { System }
import ./scenes/api {
  accept, analyst, attempt_and_set_aside, close, close_both_systems, counts, day_in, define,
  everything_about, expect_wrong_attempt, first_day, interest_job, job_off, manager, number_job,
  order, post, post_tolerance, record_of, rerun, reruns_in_run, run_and_readiness, send,
  send_mismatches, sender, shown_job, tolerance_of, tolerated_and_unaccepted, verdict, weekends,
  with_job, withdraw,
}

pub const token_settings: List<Text> = [
  "OLD_TOKENS=mainframe:mainframe-secret-token",
  "NEW_TOKENS=replacement:replacement-secret-token",
  "ANALYST_TOKENS=ann:ann-secret-token",
  "MANAGER_TOKENS=max:max-secret-token",
]

pub fn with_server(scene: fn()) { scenarios.run(main, settings: token_settings, scene) }

test "the server won't start if two roles share a token or a name" with scenarios {
  shared_setting = each("replacement:mainframe-secret-token", "mainframe:another-secret-token")
  with_server(() => {
    kill()
    since = checkpoint()
    start(["NEW_TOKENS={shared_setting}"])
    expect since.exit_codes() == [1]
  })
}

// `both`, `close_truthfully` and `mend` are there to make clean days likely.
type Step =
  | one(Sent)
  | both(Sent, Cents)
  | close_one(DayOfMonth, System, Account)
  | close_truthfully(DayOfMonth)
  | order_rerun(DayOfMonth, System)
  | mend(DayOfMonth, System)
  | define_days_off([Off; 3])
  | accept_a_cent
  | accept_shouting
  | withdraw_all
  | crash

// How a day is listed among a job's days off, if it is.
type Off = working | by_weekday | by_date

type Steps = List<Step> where it.size <= 14

fn send_to_both(edit plain: Model, sent: Sent) {
  name = if sent.shouts { "ANN" } else { "Ann" }
  record = if sent.system is :old {
    json.object()
      .put("account", "00{sent.account}")
      .put("amount", "000{sent.cents}")
      .put("name", "{name}  ")
  } else {
    json.object().put("name", name).put("amount", "0.0{sent.cents}").put("account", sent.account)
  }

  attempt = plain.attempt(sent.day, sent.system)
  reply = post(sent.system, day_in(:february, sent.day), [record.finish()], attempt)
  plain.sent.push(sent)
  expect reply.status() == 200
    and reply.int_at("received") == plain.records(sent.day, sent.system).size
}

fn close_in_both(edit plain: Model, day: Int, system: System, count: Int) {
  stands = plain.closings.get_or_insert((day, system), count) == count
  reply = close(system, day_in(:february, day), count, attempt: plain.attempt(day, system))
  expect reply.status() == if stands { 200 } else { 409 }
}

fn order_in_both(edit plain: Model, day: DayOfMonth, system: System) {
  earlier_run = run_and_readiness().0
  expect order(day_in(:february, day), system).status() == plain.order(day, system)
  expect run_and_readiness().0 <= earlier_run
}

// 1 February 2027 is a Monday.
fn define_in_both(edit plain: Model, days: [Off]) {
  var listed = List<Text>()
  for at, off in days {
    if off is :by_weekday { listed.push(["monday", "tuesday", "wednesday"][at]) }
    if off is :by_date { listed.push("2027-02-0{at + 1}") }
  }

  expect define(job_off(json.encode(listed), interest_job)).status() == 200
  plain.days_off = [1, 2, 3].filter(day => days[day - 1] is not :working)
}

fn take_step(edit plain: Model, edit in_force: List<Text>, step: Step) {
  match step {
    :one(sent) => send_to_both(edit plain, sent)
    :both(sent, cents) => {
      send_to_both(edit plain, sent)
      send_to_both(edit plain, Sent { ..sent, system: sent.system.other(), cents })
    }
    :close_one(day, system, count) => close_in_both(edit plain, day, system, count)
    :close_truthfully(day) => for system in System.all {
      count = plain.records(day, system).size
      close_in_both(edit plain, day, system, count)
    }
    :order_rerun(day, system) => order_in_both(edit plain, day, system)
    :mend(day, system) => {
      order_in_both(edit plain, day, system)
      partners = plain.records(day, system.other())
      for partner in partners { send_to_both(edit plain, Sent { ..partner, system }) }
    }
    :define_days_off(days) => define_in_both(edit plain, days)
    :accept_a_cent => {
      in_force.push(accept("amount", "amount", "0.01"))
      plain.cents_allowed = 1
    }
    :accept_shouting => {
      in_force.push(accept("name", "letter_case"))
      plain.shouting_allowed = true
    }
    :withdraw_all => {
      while in_force.pop() is some(id) { expect withdraw(id).status() == 200 }

      plain = Model { ..plain, cents_allowed: 0, shouting_allowed: false }
    }
    :crash => {
      kill()
      start([])
    }
  }
}

fn expect_same_day(plain: Model, day: Int) {
  report = manager().get(day_in(:february, day))
  expect report.text_at("verdict") == plain.verdict(day)
  for system in System.all {
    expect report.int_at("{system}.received") == plain.records(day, system).size
    expect report.int_at("{system}.attempt") == plain.attempt(day, system)
    expect report.int_at("{system}.set_aside") == plain.set_aside(day, system)
    for fate in ["matched", "duplicated", "missing_partner"] {
      expect report.int_at("{system}.{fate}") == plain.count(day, system, fate)
    }
  }

  listed = manager().get("{day_in(:february, day)}/groups")
  for fate in ["tolerated", "unaccepted"] {
    var grouped = 0
    for at in 0..listed.int_at("total") { grouped += listed.int_at("groups.{at}.{fate}") }
    expect report.int_at(fate) == plain.count(day, :old, fate) == grouped
  }
}

test "the server agrees with a plain model after every step" (steps: Steps) with scenarios {
  set_time_limit(5m)
  with_job(() => {
    var plain = Model {}, in_force = List<Text>()
    for step in steps + [:close_truthfully(1), :close_truthfully(2), :close_truthfully(3)] {
      take_step(edit plain, edit in_force, step)
      for day in 1..=3 {
        if plain.has_day(day) { expect_same_day(plain, day) }
      }

      (clean_days, reruns) = plain.run()
      expect run_and_readiness() == (clean_days, clean_days >= 2) and reruns_in_run() == reruns
      if [3, 2, 1].first_where(day => plain.has_day(day)) is some(latest) {
        expect manager().get("/scorecard").contains(manager().get(day_in(:february, latest)).body)
      }
    }
  })
}

// What a system does on a day off. There's one account, so that its records often meet.
type Move = send_record(Cents) | close_day | get_rerun
type Moves = List<(System, Move)> where it.size <= 10

test "the run agrees with the plain model whatever happens on a day off" (
  moves: Moves,
  is_newest: Bool,
) with scenarios {
  set_time_limit(5m)
  with_job(() => {
    var plain = Model {}
    define_in_both(edit plain, [:working, :by_date, :working])
    for day in 1..=3 by 2 {
      if day == 3 and is_newest { break }
      for system in System.all {
        send_to_both(edit plain, Sent { system, day, account: 1, cents: 1, shouts: false })
        close_in_both(edit plain, day, system, 1)
      }
    }

    for (system, move) in moves {
      count = plain.records(2, system).size
      match move {
        :send_record(cents) =>
          send_to_both(edit plain, Sent { system, day: 2, account: 1, cents, shouts: false })
        :close_day => close_in_both(edit plain, 2, system, count)
        :get_rerun => order_in_both(edit plain, 2, system)
      }

      expect run_and_readiness().0 == plain.run().0
    }
  })
}

// A few records from one system, which may first be rerun.
data Turn { system: System, is_rerun: Bool, records: FewRecords }
type FewRecords = List<(Account, Cents)> where it.size <= 3
type Turns = List<Turn> where it.size <= 10

test "a day reads just as one to which only the current attempts were sent" (turns: Turns)
    with scenarios {
  set_time_limit(5m)
  with_job(number_job, () => {
    _ = accept("v", "amount", "1")
    var attempts = [1, 1], current = List.filled(2, List<Text>())
    close_both_systems(first_day, 2)

    for at, turn in turns {
      system = turn.system
      if turn.is_rerun {
        attempts[Int(system)] = rerun(first_day, system)
        current[Int(system)].clear()
        expect close(system, first_day, 2, attempt: attempts[Int(system)]).status() == 200
      }

      // A 4 is unreadable, so that there's more than one group.
      batch = turn.records.map(((id, v)) => record_of(id, if v == 4 { "?" } else { "{v}" }))
      if not batch.is_empty() {
        send(system, first_day, batch, attempt: attempts[Int(system)])
      }

      current[Int(system)].extend(batch)

      twin = day_in(:january, 1 + at)
      for each in System.all {
        if not current[Int(each)].is_empty() { send(each, twin, current[Int(each)]) }
        expect close(each, twin, 2).status() == 200
      }

      expect everything_about(first_day) == everything_about(twin)
    }
  })
}

fn two_part_job(writing: Writing) -> Text {
  fields = `"account": {"type": "code"}, ` + writing.fields()
  `{"key": ["branch", "account"], "clean_days_needed": 1, "fields": {` + fields + "}}"
}

// What analysts do about a difference that was drawn, so that tolerances are often at their limit.
type Response = ignore | accept_it | accept_less | accept_and_withdraw

// Two partners under a key of their own. The new one takes the fields that `changes` picks from
// `other`. Each of the two jobs has its own response.
data Partners { cells: Cells, other: Cells, changes: [Bool; 3], responses: [Response; 2] }

type AllPartners = List<Partners> where it.size <= 8
type Strays = List<Row> where it.size <= 3
type BatchSize = Int where 1 <= it <= 5

fn Partners.changed(self) -> Cells {
  Cells {
    amount: if @changes[0] { @other.amount } else { @cells.amount },
    due: if @changes[1] { @other.due } else { @cells.due },
    name: if @changes[2] { @other.name } else { @cells.name },
  }
}

// Returns the tolerance that's left in force.
fn respond(job: Str, found: Found, response: Response) -> Found? {
  if response is :ignore { return none }
  gap = if response is :accept_less { max(found.gap - 1, 0) } else { found.gap }
  within = if found.field == "due" { "{gap}" } else { "0.0{gap}" }
  id = accept(found.field, found.kind, if found.gap > 0 { within } else { none }, job)
  if response is not :accept_and_withdraw { return Found { ..found, gap } }

  expect withdraw(id, job).status() == 200
  none
}

fn expect_same_comparison(day: Str, rows: [Row], allowed: [Found]) {
  pairs = field_model.compared_pairs(rows)
  different = pairs.filter(pair => not pair.is_empty())
  matched = pairs.size - different.size
  tolerated = different.count(pair => field_model.is_tolerated(pair, allowed))
  for system in System.all {
    (sent, duplicated) =
      (rows.count(row => row.system == system), field_model.duplicated(rows, system))
    expect counts(day, system)
      == [sent, matched, different.size, duplicated, sent - pairs.size - duplicated]
  }

  expect tolerated_and_unaccepted(day) == (tolerated, different.size - tolerated)
  is_clean = 2 * (matched + tolerated) == rows.size
  expect verdict(day)
    == if rows.is_empty() { "idle" } else if is_clean { "clean" } else { "unclean" }
  if not rows.is_empty() {
    rate = 2 * matched * 10_000 / rows.size
    expect manager().get(day).contains("\"match_rate\":{rate / 100}.{(rate % 100).zero_pad(2)},")
  }

  listed = manager().get("{day}/groups")
  expect listed.int_at("total") == Set.of(different.map(pair => field_model.group_of(pair))).size
  var ungrouped = copy different, largest = different.size
  for at in 0..listed.int_at("total") {
    features = listed.json_at("groups.{at}.differences")
    members = ungrouped.filter(pair => field_model.group_of(pair) == features)
    ungrouped.retain(pair => field_model.group_of(pair) != features)
    accepted = members.count(pair => field_model.is_tolerated(pair, allowed))
    expect listed.int_at("groups.{at}.pairs") == members.size <= largest
    expect listed.int_at("groups.{at}.tolerated") == accepted
    largest = members.size

    shown = analyst().get("{day}/pairs?group={listed.text_at("groups.{at}.id")}")
    expect shown.int_at("items.size") == members.size
    expect shown.body.count(`"tolerated":true`) == accepted
  }

  expect ungrouped.is_empty()
}

test "two jobs compare and group as a plain model does, whatever the order and the batches" (
  all_partners: AllPartners,
  strays: Strays,
  batch_size: BatchSize,
  writings: [Writing; 2],
) with scenarios {
  set_time_limit(5m)
  var rows = List<Row>()
  for at, partners in all_partners {
    key = Key { is_north: at % 2 == 0, account: at / 2 - 2 }
    rows.push(Row { system: :old, key, cells: partners.cells })
    rows.push(Row { system: :new, key, cells: partners.changed() })
  }

  rows.extend(strays)
  with_server(() => {
    var allowed = List.filled(2, List<Found>())
    for number, job in ["fee", "fees"] {
      expect define(two_part_job(writings[number]), job).status() == 201
      day = day_in(:february, 1, job)
      (order, size) = if number == 0 { (rows, batch_size) } else { (rows.reversed(), 100) }
      for batch in order.chunks(size) {
        for system in [System.all[number], System.all[number].other()] {
          own = batch.filter(row => row.system == system).map(row => row.written(writings[number]))
          if not own.is_empty() { send(system, day, own) }
        }
      }

      for system in System.all {
        expect close(system, day, rows.count(row => row.system == system)).status() == 200
      }

      for partners in all_partners {
        for found in field_model.differences(partners.cells, partners.changed()) {
          if respond(job, found, partners.responses[number]) is some(limit) {
            allowed[number].push(limit)
          }
        }
      }
    }

    expect_same_comparison(day_in(:february, 1, job: "fee"), rows, allowed[0])
    expect_same_comparison(day_in(:february, 1, job: "fees"), rows, allowed[1])
  })
}

// The two systems take turns, and each sends two batches. Account 1 matches, 2 and 3 differ, and
// 4 is in all four batches.
fn post_batch(number: Int) -> Reply {
  batches: List<List<Text>> = [
    [`{"account":"1","amount":"100"}`, `{"account":"2","amount":"200"}`, `{"account":"4"}`],
    [`{"account":"1","amount":"1"}`, `{"account":"3","amount":"9"}`, `{"account":"4","x":"y"}`],
    [`{"account":"3","amount":"300"}`, `{"account":"4"}`],
    [`{"account":"2","amount":"9"}`, `{"account":"4"}`],
  ]

  post(System.all[number % 2], first_day, batches[number], key: "batch-{number}")
}

fn expect_each_batch_once() {
  for system in System.all { expect counts(first_day, system) == [5, 1, 2, 2, 0] }
  listed = manager().get("{first_day}/groups")
  expect listed.int_at("total") == 1 and listed.int_at("groups.0.pairs") == 2
}

test "batches and retries that arrive together give one result in every order" with scenarios {
  with_job(() => {
    replies = simulate(only: [], () => tasks.map_index(6, i => post_batch(i % 4)))
    expect replies.all(reply => reply.status() == 200)
    expect_each_batch_once()
  })
}

test "of two closing counts that arrive together, one stands" with scenarios {
  with_job(() => {
    statuses = simulate(only: [], () => tasks.map_index(2, i => close(:old, first_day, i).status()))
    expect statuses.sorted() == [200, 409]
    expect statuses[manager().get(first_day).int_at("old.closing_count")] == 200
  })
}

test "of two lists of days off that arrive together with batches, one stands whole" with scenarios {
  with_job(() => {
    lists = [weekends, `["monday","2027-02-01"]`]
    replies = simulate(only: [], () => tasks.map_index(6, i => {
      if i < 4 { return post_batch(i) }
      define(job_off(lists[i - 4], interest_job))
    }))

    expect replies.all(reply => reply.status() == 200)
    expect replies[4..].any(reply => reply.body == shown_job())
    expect_each_batch_once()
  })
}

test "whatever fails, an acknowledged batch is kept and a retry isn't a duplicate" with scenarios {
  set_time_limit(5m)
  with_job(() => {
    replies = simulate(() => tasks.map_index(4, i => post_batch(i)))
    for number, reply in replies {
      system = System.all[number % 2]
      if reply.end is :status(200) {
        expect counts(first_day, system)[0] >= reply.int_at("received")
      }
    }

    expect tasks.map_index(4, i => post_batch(i)).all(reply => reply.status() == 200)
    expect_each_batch_once()
  })
}

// After the first two batches, an analyst orders a rerun of the new system while both send their
// second. The same order comes twice, as a retry.
fn race_with_order(number: Int) -> Reply {
  if number >= 2 { return post_batch(number) }
  analyst()
    .with_header("idempotency-key", "order")
    .post("{first_day}/reruns", `{"system":"new","reason":"r"}`)
}

fn expect_one_whole_rerun(replies: [Reply]) {
  expect replies[..3].map(reply => reply.status()) == [201, 201, 200]
  expect manager().get("{first_day}/reruns").json_at("items") == "[{replies[0].body}]"

  // New's second batch either came in time to be set aside, or was refused.
  thanked_for = if replies[3].status() == 200 { 5 } else { 3 }
  if thanked_for == 3 { expect_wrong_attempt(replies[3], current: 2) }
  expect replies[0].int_at("before.new.received") == thanked_for
  expect attempt_and_set_aside(first_day, :new) == (2, thanked_for)
  expect counts(first_day, :new) == [0, 0, 0, 0, 0] and counts(first_day, :old) == [5, 0, 0, 2, 3]
  expect manager().get("{first_day}/groups").int_at("total") == 0
}

test "an order that arrives together with batches counts each of them once" with scenarios {
  with_job(() => {
    for number in 0..2 { expect post_batch(number).status() == 200 }
    expect_one_whole_rerun(simulate(only: [], () => tasks.map_index(4, i => race_with_order(i))))
  })
}

// Each write that can change a day's report.
type Racer = old_batch | new_batch | old_close | new_close | acceptance | withdrawal

fn race(racer: Racer, job: Str, tolerance_id: Str) -> Reply {
  day = day_in(:february, 1, job)
  match racer {
    :old_batch => post(:old, day, [`{"account":"1"}`])
    :new_batch => post(:new, day, [`{"account":"2"}`])
    :old_close => close(:old, day, 5)
    :new_close => close(:new, day, 5)
    :acceptance => post_tolerance(tolerance_of("name", "letter_case"), job)
    :withdrawal => withdraw(tolerance_id, job)
  }
}

// Defines a job whose first day has mismatches, and returns the id of its tolerance for a cent.
fn set_up_mismatches(job: Str) -> Text {
  expect define(interest_job, job).status() == 201
  send_mismatches(day_in(:february, 1, job))
  accept("amount", "amount", "0.01", job)
}

test "an order gets an exact report, whatever is written at the same time" with scenarios {
  set_time_limit(5m)
  racer = each(Racer.all)
  with_server(() => {
    twin = day_in(:february, 1, job: "twin")
    (id, twin_id) = (set_up_mismatches("interest"), set_up_mismatches("twin"))
    without = manager().get(twin).body
    expect race(racer, "twin", twin_id).status() is 200 | 201
    with_it = manager().get(twin).body

    (ordered, raced) = simulate(only: [], () => {
      tasks.all(() => order(first_day, :new), () => race(racer, "interest", id))
    })

    expect ordered.status() == 201
    before = ordered.json_at("before")
    if racer is :new_batch | :new_close {
      expect (raced.status(), before) == (200, with_it)
        or (raced.status(), before) == (409, without)
    } else {
      expect raced.status() is 200 | 201 and (before == with_it or before == without)
    }
  })
}

test "of two orders that arrive together, one has nothing to rerun" with scenarios {
  with_job(() => {
    expect post_batch(1).status() == 200
    statuses = simulate(only: [], () => tasks.map_index(2, _ => order(first_day, :new).status()))
    expect statuses.sorted() == [201, 409] and attempt_and_set_aside(first_day, :new) == (2, 3)
  })
}

test "whatever fails, an order takes effect wholly or not at all" with scenarios {
  set_time_limit(5m)
  with_job(() => {
    for number in 0..2 { expect post_batch(number).status() == 200 }
    replies = simulate(() => tasks.map_index(4, i => race_with_order(i)))
    ordered = manager().get("{first_day}/reruns").int_at("items.size")
    expect attempt_and_set_aside(first_day, :new).0 == 1 + ordered
    expect (counts(first_day, :new)[0] == 0) == (ordered == 1)
    if replies[..2].any(reply => reply.end is :status(201)) { expect ordered == 1 }

    expect_one_whole_rerun(tasks.map_index(4, i => race_with_order(i)))
  })
}

// The whole bank is one customer, so each name that the search gives is a job of its own.
fn set_up_job(job: Str) -> Customer {
  day = day_in(:february, 1, job)
  _ = define(interest_job, job)
  send_mismatches(day)
  _ = close(:old, day, 5)
  _ = accept("amount", "amount", "1", job)
  Customer { people: [analyst(), sender(:old), sender(:new), manager()] }
}

test "no sequence of requests breaks a rule or panics" (seed: request_search.Seed) with scenarios {
  set_time_limit(5m)
  request_search.run(with_server, seed, set_up_job)
}
