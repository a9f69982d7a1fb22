// What the scenes in this folder share. A scene runs the real server on a simulated network, disk
// and clock, and calls it as its users do.
import json
import server/scenarios { Reply, TestClient, as_user }
import ../main { with_server }
import ./systems { System }

// Callers

pub fn client(name: Str) -> TestClient {
  as_user(name).with_header("authorization", "Bearer {name}-secret-token")
}

pub fn sender(system: System) -> TestClient {
  client(if system is :old { "mainframe" } else { "replacement" })
}

pub fn analyst() -> TestClient { client("ann") }

pub fn manager() -> TestClient { client("max") }

// Jobs

pub const interest_job = `
  {"key": ["account"], "clean_days_needed": 2, "fields": {
    "account": {"type": "code"},
    "amount": {"type": "number", "old_places": 2},
    "due": {"type": "date", "old_format": "YYYYMMDD"}}}
  `

// A job whose key is `id`, and whose other field is `v`.
pub fn job_with(v: Str, id: Str = `{"type":"text"}`) -> Text {
  "\{\"key\":[\"id\"],\"clean_days_needed\":1,\"fields\":\{\"id\":{id},\"v\":{v}}}"
}

pub const usual_job = `{"key":["id"],"fields":{},"clean_days_needed":3}`

pub const weekends = `["saturday","sunday"]`

pub const holidays = `["sunday","2026-12-25","saturday","2026-12-26","2027-12-24"]`

pub fn with_days_off(definition: Str, days_off: Str) -> Text {
  "{definition.trim().trim_suffix("}")},\"days_off\":{days_off}}"
}

pub fn with_job(scene: fn()) {
  with_server(() => {
    expect analyst().put("/jobs/interest", interest_job).status() == 201
    scene()
  })
}

pub fn with_field(v: Str, scene: fn()) {
  with_server(() => {
    expect analyst().put("/jobs/interest", job_with(v)).status() == 201
    scene()
  })
}

pub fn with_rerun_job(scene: fn()) {
  with_server(() => {
    definition = `{"key":["id"],"clean_days_needed":2,"fields":{"v":{"type":"number"}}}`
    expect analyst().put("/jobs/interest", definition).status() == 201
    scene()
  })
}

pub fn with_job_off(days_off: Str, scene: fn()) {
  with_server(() => {
    expect put_days_off(days_off).status() == 201
    scene()
  })
}

pub fn put_days_off(days_off: Str) -> Reply {
  analyst().put("/jobs/interest", with_days_off(usual_job, days_off))
}

pub fn shown_job() -> Text { manager().get("/jobs/interest").body }

// Days

// A scene begins on 2027-03-01.
pub const first_day = "/jobs/interest/days/2027-02-01"

// In December 2026, the 7th, 14th, 21st and 28th are Mondays.
pub fn december(date: Int) -> Text { "/jobs/interest/days/2026-12-{date.zero_pad(2)}" }

pub fn january(date: Int) -> Text { "/jobs/interest/days/2027-01-{date.zero_pad(2)}" }

pub fn february(date: Int) -> Text { "/jobs/interest/days/2027-02-{date.zero_pad(2)}" }

// What the systems send

pub fn with_value(id: Int, v: Str) -> Text { json.object().put("id", "{id}").put("v", v).finish() }

pub fn tens(ids: [Int]) -> List<Text> { ids.map(id => with_value(id, "10")) }

pub fn with_amount(account: Int, amount: Int) -> Text {
  json.object().put("account", account).put("amount", amount).finish()
}

// Here and below, a body names no attempt unless it's given one.
pub fn batch_of(records: [Text], attempt: Int? = none) -> Text {
  named = if attempt is some(number) { "\"attempt\":{number}," } else { "" }
  "\{{named}\"records\":[{records.join(",")}]}"
}

// `key` is an idempotency key.
pub fn post(
  system: System,
  day: Str,
  records: [Text],
  attempt: Int? = none,
  key: Str? = none,
) -> Reply {
  var caller = sender(system)
  if key is some(given) { caller = caller.with_header("idempotency-key", given) }
  caller.post("{day}/records", batch_of(records, attempt))
}

// Posts a batch that has to be taken.
pub fn send(system: System, day: Str, records: [Text], attempt: Int? = none) {
  expect post(system, day, records, attempt).status() == 200
}

pub fn close(system: System, day: Str, count: Int, attempt: Int? = none) -> Reply {
  var body = json.object().put("count", count)
  if attempt is some(number) { body = body.put("attempt", number) }
  sender(system).post("{day}/close", body.finish())
}

pub fn close_both_systems(day: Str, count: Int) {
  for system in System.all { expect close(system, day, count).status() == 200 }
}

// Sends the whole of an attempt, and its true count.
pub fn send_and_close(system: System, day: Str, records: [Text], attempt: Int = 1) {
  expect post(system, day, records, attempt).int_at("received") == records.size
  expect close(system, day, records.size, attempt).status() == 200
}

// Both systems send one record and close. The old one's amount is 1.00.
pub fn run_day(day: Str, new_amount: Str) {
  send(:old, day, [`{"account":"1","amount":"100"}`])
  send(:new, day, [json.object().put("account", "1").put("amount", new_amount).finish()])
  close_both_systems(day, 1)
}

pub fn clean_on(dates: [Int]) {
  for date in dates {
    for system in System.all { send_and_close(system, december(date), tens([1])) }
  }
}

// Accounts 1 to 3 are out by 1, 1 and 5 cents, 4 by a cent and a name, and 5 matches.
pub fn send_mismatches(day: Str) {
  send(:old, day, [
    `{"account":"1","amount":"100"}`,
    `{"account":"2","amount":"200"}`,
    `{"account":"3","amount":"300"}`,
    `{"account":"4","amount":"400","name":"BO"}`,
    `{"account":"5","amount":"500"}`,
  ])
  send(:new, day, [
    `{"account":"1","amount":"1.01"}`,
    `{"account":"2","amount":"1.99"}`,
    `{"account":"3","amount":"3.05"}`,
    `{"account":"4","name":"Bo","amount":"4.01"}`,
    `{"account":"5","amount":"5"}`,
  ])
}

pub fn expect_wrong_attempt(reply: Reply, current: Int) {
  expect reply.status() == 409 and reply.contains("wrong_attempt")
  expect reply.contains("current attempt at that day is {current}")
}

// What analysts decide

pub const tolerances = "/jobs/interest/tolerances"

// Returns the new tolerance's id.
pub fn accept(field: Str, kind: Str, within: Str? = none) -> Text {
  var body = json.object().put("field", field).put("kind", kind).put("reason", "agreed")
  if within is some(gap) { body = body.put("within", gap) }
  analyst().post(tolerances, body.finish()).text_at("id")
}

pub fn order(day: Str, system: System) -> Reply {
  analyst().post(
    "{day}/reruns",
    json.object().put("system", system.name).put("reason", "it failed").finish(),
  )
}

// Orders a rerun, and returns the attempt that it begins.
pub fn rerun(day: Str, system: System) -> Int {
  before = manager().get(day).body
  reply = order(day, system)
  expect reply.status() == 201 and reply.json_at("before") == before
  reply.int_at("attempt")
}

// What is reported

pub fn verdict(day: Str) -> Text { manager().get(day).text_at("verdict") }

// Received, matched, different, duplicated and missing their partner.
pub fn counts(day: Str, system: System) -> List<Int> {
  report = manager().get(day)
  names = ["received", "matched", "different", "duplicated", "missing_partner"]
  names.map(name => report.int_at("{system}.{name}"))
}

pub fn tolerated_and_unaccepted(day: Str) -> (Int, Int) {
  report = manager().get(day)
  (report.int_at("tolerated"), report.int_at("unaccepted"))
}

pub fn attempt_and_set_aside(day: Str, system: System) -> (Int, Int) {
  report = manager().get(day)
  (report.int_at("{system}.attempt"), report.int_at("{system}.set_aside"))
}

// All that can be read about a day, apart from its date, its attempts and what's set aside.
pub fn everything_about(day: Str) -> List<Text> {
  report = manager().get(day)
  groups = manager().get("{day}/groups")
  var seen = ["verdict", "match_rate", "tolerated", "unaccepted"].map(name => report.json_at(name))
  seen.push("{counts(day, :old)} {counts(day, :new)} {groups.body}")
  for outcome in ["matched", "different", "duplicated", "missing_partner"] {
    seen.push(analyst().get("{day}/pairs?outcome={outcome}").body)
  }

  for at in 0..groups.int_at("total") {
    seen.push(analyst().get("{day}/pairs?group={groups.text_at("groups.{at}.id")}").body)
  }

  seen
}

pub fn run_and_readiness() -> (Int, Bool) {
  card = manager().get("/scorecard")
  (card.int_at("items.0.run.clean_days"), card.json_at("items.0.ready") == "true")
}

pub fn shown_run() -> Text { manager().get("/scorecard").json_at("items.0.run") }

pub fn reruns_in_run() -> Int { manager().get("/scorecard").int_at("items.0.run.reruns") }
