// What the scenes in this folder share. A scene runs the real server on a simulated network, disk
// and clock, and calls it as its users do.
import json
import server/scenarios { Reply, TestClient, as_user, kill, start }
import ../main { with_server }
import ./systems { System }

// Callers

pub fn client(name: Str) -> TestClient {
  as_user(name).with_header("authorization", "Bearer {name}-secret-token")
}

pub fn sender(system: System) -> TestClient {
  client(if system is :old { "mainframe" } else { "replacement" })
}

pub fn analyst() -> TestClient { client("ann") }

pub fn manager() -> TestClient { client("max") }

// Jobs

pub const interest_job = `
  {"key": ["account"], "clean_days_needed": 2, "fields": {
    "account": {"type": "code"},
    "amount": {"type": "number", "old_places": 2},
    "due": {"type": "date", "old_format": "YYYYMMDD"}}}
  `

// These two are for the records that `record_of` makes. The second lists no field at all.
pub const number_job = `{"key":["id"],"clean_days_needed":2,"fields":{"v":{"type":"number"}}}`
pub const text_job = `{"key":["id"],"fields":{},"clean_days_needed":3}`

// A job whose key is `id`, and which lists just this field.
pub fn job_listing(name: Str, field: Str) -> Text {
  text_job.replace("\{}", "\{\"{name}\":{field}}")
}

pub const weekends = `["saturday","sunday"]`
pub const holidays = `["sunday","2026-12-25","saturday","2026-12-26","2027-12-24"]`

pub fn job_off(days_off: Str, definition: Str = text_job) -> Text {
  "{definition.trim().trim_suffix("}")},\"days_off\":{days_off}}"
}

// Most scenes have one job, which has this name whatever its definition is.
const usual_name = "interest"

pub fn define(definition: Str, job: Str = usual_name) -> Reply {
  analyst().put("/jobs/{job}", definition)
}

pub fn with_job(definition: Str = interest_job, scene: fn()) {
  with_server(() => {
    expect define(definition).status() == 201
    scene()
  })
}

pub fn shown_job() -> Text { manager().get("/jobs/{usual_name}").body }

// Days

// A scene begins on 2027-03-01, so all of these have begun.
pub table Month | prefix: Str {
  december      | "2026-12"
  january       | "2027-01"
  february      | "2027-02"
}

// The helpers below know a day by this path.
pub fn day_in(month: Month, date: Int, job: Str = usual_name) -> Text {
  "/jobs/{job}/days/{month.prefix}-{date.zero_pad(2)}"
}

pub const first_day = day_in(:february, 1)

// What the systems send

pub fn record_of(id: Int, v: Str) -> Text { json.object().put("id", "{id}").put("v", v).finish() }

pub fn tens(ids: [Int]) -> List<Text> { ids.map(id => record_of(id, "10")) }

pub fn payment(account: Int, amount: Int) -> Text {
  json.object().put("account", account).put("amount", amount).finish()
}

// Here and below, a body names no attempt unless it's given one.
pub fn batch_of(records: [Text], attempt: Int? = none) -> Text {
  named = if attempt is some(number) { "\"attempt\":{number}," } else { "" }
  "\{{named}\"records\":[{records.join(",")}]}"
}

// `key` is an idempotency key.
pub fn post(
  system: System,
  day: Str,
  records: [Text],
  attempt: Int? = none,
  key: Str? = none,
) -> Reply {
  var caller = sender(system)
  if key is some(given) { caller = caller.with_header("idempotency-key", given) }
  caller.post("{day}/records", batch_of(records, attempt))
}

// Posts a batch that has to be taken.
pub fn send(system: System, day: Str, records: [Text], attempt: Int? = none) {
  expect post(system, day, records, attempt).status() == 200
}

pub fn close(system: System, day: Str, count: Int, attempt: Int? = none) -> Reply {
  var body = json.object().put("count", count)
  if attempt is some(number) { body = body.put("attempt", number) }
  sender(system).post("{day}/close", body.finish())
}

pub fn close_both_systems(day: Str, count: Int) {
  for system in System.all { expect close(system, day, count).status() == 200 }
}

// Sends the whole of an attempt, and its true count.
pub fn send_and_close(system: System, day: Str, records: [Text], attempt: Int? = none) {
  expect post(system, day, records, attempt).int_at("received") == records.size
  expect close(system, day, records.size, attempt).status() == 200
}

// On each date, both systems send one record and close. It's a match unless one `v` is given.
pub fn run_days(month: Month, dates: [Int], old_v: Str = "10", new_v: Str = "10") {
  for date in dates {
    send_and_close(:old, day_in(month, date), [record_of(1, old_v)])
    send_and_close(:new, day_in(month, date), [record_of(1, new_v)])
  }
}

// Accounts 1 to 3 are out by 1, 1 and 5 cents, 4 by a cent and a name, and 5 matches.
pub fn send_mismatches(day: Str) {
  send(:old, day, [
    `{"account":"1","amount":"100"}`,
    `{"account":"2","amount":"200"}`,
    `{"account":"3","amount":"300"}`,
    `{"account":"4","amount":"400","name":"BO"}`,
    `{"account":"5","amount":"500"}`,
  ])
  send(:new, day, [
    `{"account":"1","amount":"1.01"}`,
    `{"account":"2","amount":"1.99"}`,
    `{"account":"3","amount":"3.05"}`,
    `{"account":"4","name":"Bo","amount":"4.01"}`,
    `{"account":"5","amount":"5"}`,
  ])
}

pub fn expect_wrong_attempt(reply: Reply, current: Int) {
  expect reply.status() == 409 and reply.contains("wrong_attempt")
  expect reply.contains("current attempt at that day is {current}")
}

// What analysts decide

pub const tolerances = "/jobs/{usual_name}/tolerances"

pub fn tolerance_of(field: Str, kind: Str, within: Str? = none, reason: Str = "agreed") -> Text {
  var body = json.object().put("field", field).put("kind", kind).put("reason", reason)
  if within is some(gap) { body = body.put("within", gap) }
  body.finish()
}

pub fn post_tolerance(body: Str, job: Str = usual_name) -> Reply {
  analyst().post("/jobs/{job}/tolerances", body)
}

// Posts a tolerance that has to be taken, and returns its id.
pub fn accept(field: Str, kind: Str, within: Str? = none, job: Str = usual_name) -> Text {
  reply = post_tolerance(tolerance_of(field, kind, within), job)
  expect reply.status() == 201
  reply.text_at("id")
}

pub fn withdraw(id: Str, job: Str = usual_name) -> Reply {
  analyst().delete("/jobs/{job}/tolerances/{id}")
}

pub fn order(day: Str, system: System) -> Reply {
  analyst().post(
    "{day}/reruns",
    json.object().put("system", system.name).put("reason", "it failed").finish(),
  )
}

// Orders a rerun, and returns the attempt that it begins.
pub fn rerun(day: Str, system: System) -> Int {
  before = manager().get(day).body
  reply = order(day, system)
  expect reply.status() == 201 and reply.json_at("before") == before
  reply.int_at("attempt")
}

// Senders and their idempotency keys

// Restarts the server with these names, each with the token that `client` sends.
pub fn restart_with(old_names: [Str], new_names: [Str], analysts: [Str] = ["ann"]) {
  kill()
  lists = [("OLD", old_names), ("NEW", new_names), ("ANALYST", analysts)].map(((role, names)) => {
    pairs = names.map(name => "{name}:{name}-secret-token").join(",")
    "{role}_TOKENS={if names.is_empty() { "\{}" } else { pairs }}"
  })

  start([lists[0], lists[1], lists[2]])
}

// Posts one record for 16 December.
pub fn post_under(key: Str, name: Str, id: Int) -> Reply {
  client(name)
    .with_header("idempotency-key", key)
    .post("{day_in(:december, 16)}/records", batch_of(tens([id])))
}

// Posts a tolerance, whose body is another for each `id`.
pub fn accept_under(key: Str, name: Str, id: Int) -> Reply {
  body = tolerance_of("v", "text", reason: "r".repeat(id))
  client(name).with_header("idempotency-key", key).post(tolerances, body)
}

// What is reported

pub fn verdict(day: Str) -> Text { manager().get(day).text_at("verdict") }

// Received, matched, different, duplicated and missing their partner.
pub fn counts(day: Str, system: System) -> List<Int> {
  report = manager().get(day)
  names = ["received", "matched", "different", "duplicated", "missing_partner"]
  names.map(name => report.int_at("{system}.{name}"))
}

pub fn tolerated_and_unaccepted(day: Str) -> (Int, Int) {
  report = manager().get(day)
  (report.int_at("tolerated"), report.int_at("unaccepted"))
}

pub fn attempt_and_set_aside(day: Str, system: System) -> (Int, Int) {
  report = manager().get(day)
  (report.int_at("{system}.attempt"), report.int_at("{system}.set_aside"))
}

// All that can be read about a day, apart from its date, its attempts and what's set aside.
pub fn everything_about(day: Str) -> List<Text> {
  report = manager().get(day)
  groups = manager().get("{day}/groups")
  var seen = ["verdict", "match_rate", "tolerated", "unaccepted"].map(name => report.json_at(name))
  seen.push("{counts(day, :old)} {counts(day, :new)} {groups.body}")
  for outcome in ["matched", "different", "duplicated", "missing_partner"] {
    seen.push(analyst().get("{day}/pairs?outcome={outcome}").body)
  }

  for at in 0..groups.int_at("total") {
    seen.push(analyst().get("{day}/pairs?group={groups.text_at("groups.{at}.id")}").body)
  }

  seen
}

pub fn run_and_readiness() -> (Int, Bool) {
  card = manager().get("/scorecard")
  (card.int_at("items.0.run.clean_days"), card.json_at("items.0.ready") == "true")
}

pub fn shown_run() -> Text { manager().get("/scorecard").json_at("items.0.run") }

// The run of a job with weekends off that was clean on 17, 18 and 21 December.
pub const thursday_to_monday = `{"clean_days":3,"first_day":"2026-12-17","last_day":"2026-12-21","matched":3,"tolerated":0,"reruns":0}`

pub fn reruns_in_run() -> Int { manager().get("/scorecard").int_at("items.0.run.reruns") }
