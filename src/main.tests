// These tests run the real server on a simulated network, disk and clock.
import tasks
import server/access_test { Customer }
import server/request_search
import server/scenarios {
  Reply, TestClient, anonymous, as_user, checkpoint, kill, move_clock, start, wait,
}
import ./field_model { Cells, Found, Key, Row, Writing }
import ./scenes/systems { System }
import ./scenes/api {
  accept, analyst, attempt_and_set_aside, close, counts, day_in, define, expect_wrong_attempt,
  first_day, interest_job, job_off, manager, order, post, post_tolerance, send, send_mismatches,
  sender, shown_job, tolerance_of, tolerated_and_unaccepted, verdict, weekends, with_job, withdraw,
}

pub const token_settings: List<Text> = [
  "OLD_TOKENS=mainframe:mainframe-secret-token",
  "NEW_TOKENS=replacement:replacement-secret-token",
  "ANALYST_TOKENS=ann:ann-secret-token",
  "MANAGER_TOKENS=max:max-secret-token",
]

pub fn with_server(scene: fn()) { scenarios.run(main, settings: token_settings, scene) }

test "the server won't start if two roles share a token or a name" with scenarios {
  shared_setting = each("replacement:mainframe-secret-token", "mainframe:another-secret-token")
  with_server(() => {
    kill()
    since = checkpoint()
    start(["NEW_TOKENS={shared_setting}"])
    expect since.exit_codes() == [1]
  })
}

fn two_part_job(writing: Writing) -> Text {
  fields = `"account": {"type": "code"}, ` + writing.fields()
  `{"key": ["branch", "account"], "clean_days_needed": 1, "fields": {` + fields + "}}"
}

// What analysts do about a difference that was drawn, so that tolerances are often at their limit.
type Response = ignore | accept_it | accept_less | accept_and_withdraw

// Two partners under a key of their own. The new one takes the fields that `changes` picks from
// `other`. Each of the two jobs has its own response.
data Partners { cells: Cells, other: Cells, changes: [Bool; 3], responses: [Response; 2] }

type AllPartners = List<Partners> where it.size <= 8
type Strays = List<Row> where it.size <= 3
type BatchSize = Int where 1 <= it <= 5

fn Partners.changed(self) -> Cells {
  Cells {
    amount: if @changes[0] { @other.amount } else { @cells.amount },
    due: if @changes[1] { @other.due } else { @cells.due },
    name: if @changes[2] { @other.name } else { @cells.name },
  }
}

// Returns the tolerance that's left in force.
fn respond(job: Str, found: Found, response: Response) -> Found? {
  if response is :ignore { return none }
  gap = if response is :accept_less { max(found.gap - 1, 0) } else { found.gap }
  within = if found.field == "due" { "{gap}" } else { "0.0{gap}" }
  id = accept(found.field, found.kind, if found.gap > 0 { within } else { none }, job)
  if response is not :accept_and_withdraw { return Found { ..found, gap } }

  expect withdraw(id, job).status() == 200
  none
}

fn expect_same_comparison(day: Str, rows: [Row], allowed: [Found]) {
  pairs = field_model.compared_pairs(rows)
  different = pairs.filter(pair => not pair.is_empty())
  matched = pairs.size - different.size
  tolerated = different.count(pair => field_model.is_tolerated(pair, allowed))
  for system in System.all {
    (sent, duplicated) =
      (rows.count(row => row.system == system), field_model.duplicated(rows, system))
    expect counts(day, system)
      == [sent, matched, different.size, duplicated, sent - pairs.size - duplicated]
  }

  expect tolerated_and_unaccepted(day) == (tolerated, different.size - tolerated)
  is_clean = 2 * (matched + tolerated) == rows.size
  expect verdict(day)
    == if rows.is_empty() { "idle" } else if is_clean { "clean" } else { "unclean" }
  if not rows.is_empty() {
    rate = 2 * matched * 10_000 / rows.size
    expect manager().get(day).contains("\"match_rate\":{rate / 100}.{(rate % 100).zero_pad(2)},")
  }

  listed = manager().get("{day}/groups")
  expect listed.int_at("total") == Set.of(different.map(pair => field_model.group_of(pair))).size
  var ungrouped = copy different, largest = different.size
  for at in 0..listed.int_at("total") {
    features = listed.json_at("groups.{at}.differences")
    members = ungrouped.filter(pair => field_model.group_of(pair) == features)
    ungrouped.retain(pair => field_model.group_of(pair) != features)
    accepted = members.count(pair => field_model.is_tolerated(pair, allowed))
    expect listed.int_at("groups.{at}.pairs") == members.size <= largest
    expect listed.int_at("groups.{at}.tolerated") == accepted
    largest = members.size

    shown = analyst().get("{day}/pairs?group={listed.text_at("groups.{at}.id")}")
    expect shown.int_at("items.size") == members.size
    expect shown.body.count(`"tolerated":true`) == accepted
  }

  expect ungrouped.is_empty()
}

test "two jobs compare and group as a plain model does, whatever the order and the batches" (
  all_partners: AllPartners,
  strays: Strays,
  batch_size: BatchSize,
  writings: [Writing; 2],
) with scenarios {
  set_time_limit(5m)
  var rows = List<Row>()
  for at, partners in all_partners {
    key = Key { is_north: at % 2 == 0, account: at / 2 - 2 }
    rows.push(Row { system: :old, key, cells: partners.cells })
    rows.push(Row { system: :new, key, cells: partners.changed() })
  }

  rows.extend(strays)
  with_server(() => {
    var allowed = List.filled(2, List<Found>())
    for number, job in ["fee", "fees"] {
      expect define(two_part_job(writings[number]), job).status() == 201
      day = day_in(:february, 1, job)
      (order, size) = if number == 0 { (rows, batch_size) } else { (rows.reversed(), 100) }
      for batch in order.chunks(size) {
        for system in [System.all[number], System.all[number].other()] {
          own = batch.filter(row => row.system == system).map(row => row.written(writings[number]))
          if not own.is_empty() { send(system, day, own) }
        }
      }

      for system in System.all {
        expect close(system, day, rows.count(row => row.system == system)).status() == 200
      }

      for partners in all_partners {
        for found in field_model.differences(partners.cells, partners.changed()) {
          if respond(job, found, partners.responses[number]) is some(limit) {
            allowed[number].push(limit)
          }
        }
      }
    }

    expect_same_comparison(day_in(:february, 1, job: "fee"), rows, allowed[0])
    expect_same_comparison(day_in(:february, 1, job: "fees"), rows, allowed[1])
  })
}

// The two systems take turns, and each sends two batches. Account 1 matches, 2 and 3 differ, and
// 4 is in all four batches.
fn post_batch(number: Int) -> Reply {
  batches: List<List<Text>> = [
    [`{"account":"1","amount":"100"}`, `{"account":"2","amount":"200"}`, `{"account":"4"}`],
    [`{"account":"1","amount":"1"}`, `{"account":"3","amount":"9"}`, `{"account":"4","x":"y"}`],
    [`{"account":"3","amount":"300"}`, `{"account":"4"}`],
    [`{"account":"2","amount":"9"}`, `{"account":"4"}`],
  ]

  post(System.all[number % 2], first_day, batches[number], key: "batch-{number}")
}

fn expect_each_batch_once() {
  for system in System.all { expect counts(first_day, system) == [5, 1, 2, 2, 0] }
  listed = manager().get("{first_day}/groups")
  expect listed.int_at("total") == 1 and listed.int_at("groups.0.pairs") == 2
}

test "batches and retries that arrive together give one result in every order" with scenarios {
  with_job(() => {
    replies = simulate(only: [], () => tasks.map_index(6, i => post_batch(i % 4)))
    expect replies.all(reply => reply.status() == 200)
    expect_each_batch_once()
  })
}

test "of two closing counts that arrive together, one stands" with scenarios {
  with_job(() => {
    statuses = simulate(only: [], () => tasks.map_index(2, i => close(:old, first_day, i).status()))
    expect statuses.sorted() == [200, 409]
    expect statuses[manager().get(first_day).int_at("old.closing_count")] == 200
  })
}

test "of two lists of days off that arrive together with batches, one stands whole" with scenarios {
  with_job(() => {
    lists = [weekends, `["monday","2027-02-01"]`]
    replies = simulate(only: [], () => tasks.map_index(6, i => {
      if i < 4 { return post_batch(i) }
      define(job_off(lists[i - 4], interest_job))
    }))

    expect replies.all(reply => reply.status() == 200)
    expect replies[4..].any(reply => reply.body == shown_job())
    expect_each_batch_once()
  })
}

test "whatever fails, an acknowledged batch is kept and a retry isn't a duplicate" with scenarios {
  set_time_limit(5m)
  with_job(() => {
    replies = simulate(() => tasks.map_index(4, i => post_batch(i)))
    for number, reply in replies {
      system = System.all[number % 2]
      if reply.end is :status(200) {
        expect counts(first_day, system)[0] >= reply.int_at("received")
      }
    }

    expect tasks.map_index(4, i => post_batch(i)).all(reply => reply.status() == 200)
    expect_each_batch_once()
  })
}

// After the first two batches, an analyst orders a rerun of the new system while both send their
// second. The same order comes twice, as a retry.
fn race_with_order(number: Int) -> Reply {
  if number >= 2 { return post_batch(number) }
  analyst()
    .with_header("idempotency-key", "order")
    .post("{first_day}/reruns", `{"system":"new","reason":"r"}`)
}

fn expect_one_whole_rerun(replies: [Reply]) {
  expect replies[..3].map(reply => reply.status()) == [201, 201, 200]
  expect manager().get("{first_day}/reruns").json_at("items") == "[{replies[0].body}]"

  // New's second batch either came in time to be set aside, or was refused.
  thanked_for = if replies[3].status() == 200 { 5 } else { 3 }
  if thanked_for == 3 { expect_wrong_attempt(replies[3], current: 2) }
  expect replies[0].int_at("before.new.received") == thanked_for
  expect attempt_and_set_aside(first_day, :new) == (2, thanked_for)
  expect counts(first_day, :new) == [0, 0, 0, 0, 0] and counts(first_day, :old) == [5, 0, 0, 2, 3]
  expect manager().get("{first_day}/groups").int_at("total") == 0
}

test "an order that arrives together with batches counts each of them once" with scenarios {
  with_job(() => {
    for number in 0..2 { expect post_batch(number).status() == 200 }
    expect_one_whole_rerun(simulate(only: [], () => tasks.map_index(4, i => race_with_order(i))))
  })
}

// Each write that can change a day's report.
type Racer = old_batch | new_batch | old_close | new_close | acceptance | withdrawal

fn race(racer: Racer, job: Str, tolerance_id: Str) -> Reply {
  day = day_in(:february, 1, job)
  match racer {
    :old_batch => post(:old, day, [`{"account":"1"}`])
    :new_batch => post(:new, day, [`{"account":"2"}`])
    :old_close => close(:old, day, 5)
    :new_close => close(:new, day, 5)
    :acceptance => post_tolerance(tolerance_of("name", "letter_case"), job)
    :withdrawal => withdraw(tolerance_id, job)
  }
}

// Defines a job whose first day has mismatches, and returns the id of its tolerance for a cent.
fn set_up_mismatches(job: Str) -> Text {
  expect define(interest_job, job).status() == 201
  send_mismatches(day_in(:february, 1, job))
  accept("amount", "amount", "0.01", job)
}

test "an order gets an exact report, whatever is written at the same time" with scenarios {
  set_time_limit(5m)
  racer = each(Racer.all)
  with_server(() => {
    twin = day_in(:february, 1, job: "twin")
    (id, twin_id) = (set_up_mismatches("interest"), set_up_mismatches("twin"))
    without = manager().get(twin).body
    expect race(racer, "twin", twin_id).status() is 200 | 201
    with_it = manager().get(twin).body

    (ordered, raced) = simulate(only: [], () => {
      tasks.all(() => order(first_day, :new), () => race(racer, "interest", id))
    })

    expect ordered.status() == 201
    before = ordered.json_at("before")
    if racer is :new_batch | :new_close {
      expect (raced.status(), before) == (200, with_it)
        or (raced.status(), before) == (409, without)
    } else {
      expect raced.status() is 200 | 201 and (before == with_it or before == without)
    }
  })
}

test "of two orders that arrive together, one has nothing to rerun" with scenarios {
  with_job(() => {
    expect post_batch(1).status() == 200
    statuses = simulate(only: [], () => tasks.map_index(2, _ => order(first_day, :new).status()))
    expect statuses.sorted() == [201, 409] and attempt_and_set_aside(first_day, :new) == (2, 3)
  })
}

test "whatever fails, an order takes effect wholly or not at all" with scenarios {
  set_time_limit(5m)
  with_job(() => {
    for number in 0..2 { expect post_batch(number).status() == 200 }
    replies = simulate(() => tasks.map_index(4, i => race_with_order(i)))
    ordered = manager().get("{first_day}/reruns").int_at("items.size")
    expect attempt_and_set_aside(first_day, :new).0 == 1 + ordered
    expect (counts(first_day, :new)[0] == 0) == (ordered == 1)
    if replies[..2].any(reply => reply.end is :status(201)) { expect ordered == 1 }

    expect_one_whole_rerun(tasks.map_index(4, i => race_with_order(i)))
  })
}

// The whole bank is one customer, so each name that the search gives is a job of its own.
fn set_up_job(job: Str) -> Customer {
  day = day_in(:february, 1, job)
  _ = define(interest_job, job)
  send_mismatches(day)
  _ = close(:old, day, 5)
  _ = accept("amount", "amount", "1", job)
  Customer { people: [analyst(), sender(:old), sender(:new), manager()] }
}

test "no sequence of requests breaks a rule or panics" (seed: request_search.Seed) with scenarios {
  set_time_limit(5m)
  request_search.run(with_server, seed, set_up_job)
}
