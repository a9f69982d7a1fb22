// Writes that arrive together, and writes that meet crashes and faults.
import tasks
import server/scenarios { Reply }
import ../main { with_server }
import ./api {
  accept, analyst, attempt_and_set_aside, close, counts, day_in, define, expect_wrong_attempt,
  first_day, interest_job, job_off, manager, order, post, post_tolerance, send_mismatches,
  shown_job, tolerance_of, weekends, with_job, withdraw,
}
import ./systems { System }

with scenarios

// The two systems take turns, and each sends two batches. Account 1 matches, 2 and 3 differ, and
// 4 is in all four batches.
fn post_batch(number: Int) -> Reply {
  batches: List<List<Text>> = [
    [`{"account":"1","amount":"100"}`, `{"account":"2","amount":"200"}`, `{"account":"4"}`],
    [`{"account":"1","amount":"1"}`, `{"account":"3","amount":"9"}`, `{"account":"4","x":"y"}`],
    [`{"account":"3","amount":"300"}`, `{"account":"4"}`],
    [`{"account":"2","amount":"9"}`, `{"account":"4"}`],
  ]

  post(System.all[number % 2], first_day, batches[number], key: "batch-{number}")
}

fn expect_each_batch_once() {
  for system in System.all { expect counts(first_day, system) == [5, 1, 2, 2, 0] }
  listed = manager().get("{first_day}/groups")
  expect listed.int_at("total") == 1 and listed.int_at("groups.0.pairs") == 2
}

test "batches and retries that arrive together give one result in every order" {
  with_job(() => {
    replies = simulate(only: [], () => tasks.map_index(6, i => post_batch(i % 4)))
    expect replies.all(reply => reply.status() == 200)
    expect_each_batch_once()
  })
}

test "of two closing counts that arrive together, one stands" {
  with_job(() => {
    statuses = simulate(only: [], () => tasks.map_index(2, i => close(:old, first_day, i).status()))
    expect statuses.sorted() == [200, 409]
    expect statuses[manager().get(first_day).int_at("old.closing_count")] == 200
  })
}

test "of two lists of days off that arrive together with batches, one stands whole" {
  with_job(() => {
    lists = [weekends, `["monday","2027-02-01"]`]
    replies = simulate(only: [], () => tasks.map_index(6, i => {
      if i < 4 { return post_batch(i) }
      define(job_off(lists[i - 4], interest_job))
    }))

    expect replies.all(reply => reply.status() == 200)
    expect replies[4..].any(reply => reply.body == shown_job())
    expect_each_batch_once()
  })
}

test "whatever fails, an acknowledged batch is kept and a retry isn't a duplicate" {
  set_time_limit(5m)
  with_job(() => {
    replies = simulate(() => tasks.map_index(4, i => post_batch(i)))
    for number, reply in replies {
      system = System.all[number % 2]
      if reply.end is :status(200) {
        expect counts(first_day, system)[0] >= reply.int_at("received")
      }
    }

    expect tasks.map_index(4, i => post_batch(i)).all(reply => reply.status() == 200)
    expect_each_batch_once()
  })
}

// After the first two batches, an analyst orders a rerun of the new system while both send their
// second. The same order comes twice, as a retry.
fn race_with_order(number: Int) -> Reply {
  if number >= 2 { return post_batch(number) }
  analyst()
    .with_header("idempotency-key", "order")
    .post("{first_day}/reruns", `{"system":"new","reason":"r"}`)
}

fn expect_one_whole_rerun(replies: [Reply]) {
  expect replies[..3].map(reply => reply.status()) == [201, 201, 200]
  expect manager().get("{first_day}/reruns").json_at("items") == "[{replies[0].body}]"

  // New's second batch either came in time to be set aside, or was refused.
  thanked_for = if replies[3].status() == 200 { 5 } else { 3 }
  if thanked_for == 3 { expect_wrong_attempt(replies[3], current: 2) }
  expect replies[0].int_at("before.new.received") == thanked_for
  expect attempt_and_set_aside(first_day, :new) == (2, thanked_for)
  expect counts(first_day, :new) == [0, 0, 0, 0, 0] and counts(first_day, :old) == [5, 0, 0, 2, 3]
  expect manager().get("{first_day}/groups").int_at("total") == 0
}

test "an order that arrives together with batches counts each of them once" {
  with_job(() => {
    for number in 0..2 { expect post_batch(number).status() == 200 }
    expect_one_whole_rerun(simulate(only: [], () => tasks.map_index(4, i => race_with_order(i))))
  })
}

// Each write that can change a day's report.
type Racer = old_batch | new_batch | old_close | new_close | acceptance | withdrawal

fn race(racer: Racer, job: Str, tolerance_id: Str) -> Reply {
  day = day_in(:february, 1, job)
  match racer {
    :old_batch => post(:old, day, [`{"account":"1"}`])
    :new_batch => post(:new, day, [`{"account":"2"}`])
    :old_close => close(:old, day, 5)
    :new_close => close(:new, day, 5)
    :acceptance => post_tolerance(tolerance_of("name", "letter_case"), job)
    :withdrawal => withdraw(tolerance_id, job)
  }
}

// Defines a job whose first day has mismatches, and returns the id of its tolerance for a cent.
fn set_up_mismatches(job: Str) -> Text {
  expect define(interest_job, job).status() == 201
  send_mismatches(day_in(:february, 1, job))
  accept("amount", "amount", "0.01", job)
}

test "an order gets an exact report, whatever is written at the same time" {
  set_time_limit(5m)
  racer = each(Racer.all)
  with_server(() => {
    twin = day_in(:february, 1, job: "twin")
    (id, twin_id) = (set_up_mismatches("interest"), set_up_mismatches("twin"))
    without = manager().get(twin).body
    expect race(racer, "twin", twin_id).status() is 200 | 201
    with_it = manager().get(twin).body

    (ordered, raced) = simulate(only: [], () => {
      tasks.all(() => order(first_day, :new), () => race(racer, "interest", id))
    })

    expect ordered.status() == 201
    before = ordered.json_at("before")
    if racer is :new_batch | :new_close {
      expect (raced.status(), before) == (200, with_it)
        or (raced.status(), before) == (409, without)
    } else {
      expect raced.status() is 200 | 201 and (before == with_it or before == without)
    }
  })
}

test "of two orders that arrive together, one has nothing to rerun" {
  with_job(() => {
    expect post_batch(1).status() == 200
    statuses = simulate(only: [], () => tasks.map_index(2, _ => order(first_day, :new).status()))
    expect statuses.sorted() == [201, 409] and attempt_and_set_aside(first_day, :new) == (2, 3)
  })
}

test "whatever fails, an order takes effect wholly or not at all" {
  set_time_limit(5m)
  with_job(() => {
    for number in 0..2 { expect post_batch(number).status() == 200 }
    replies = simulate(() => tasks.map_index(4, i => race_with_order(i)))
    ordered = manager().get("{first_day}/reruns").int_at("items.size")
    expect attempt_and_set_aside(first_day, :new).0 == 1 + ordered
    expect (counts(first_day, :new)[0] == 0) == (ordered == 1)
    if replies[..2].any(reply => reply.end is :status(201)) { expect ordered == 1 }

    expect_one_whole_rerun(tasks.map_index(4, i => race_with_order(i)))
  })
}
