// The routes that the two systems post to. A reply never says anything about the other's output.
import error
import json { Json, RawJson }
import time { Date }
import server/http { Request, Response }
import server/verbs { Verbs }
import ./access { System }
import ./attempt { Attempt }
import ./day { Day }
import ./hold
import ./intake { Keyed }
import ./job { JobName }
import ./keys { DayKey }
import ./layout { FieldName, Layout, Record }
import ./side { Side }
import ./state { database, State }
import ./valid

const max_batch_bytes = 4 << 20
const max_record_bytes = 32_768  // a little over a mainframe's longest ordinary record
const max_key_bytes = 1_000

pub fn add_routes(edit router: http.Router<Text>) {
  router.with(http.Options { max_body: max_batch_bytes, cpu: 2s }, group => {
    group.write("POST /jobs/:job/days/:day/records", post_records)
  })

  router.write("POST /jobs/:job/days/:day/close", close)
}

// Values are raw, so that a JSON number keeps its exact digits.
type SentRecord = Map<FieldName, RawJson> where it.size <= 500
type SentRecords = List<SentRecord> where 1 <= it.size <= 1_000
data Batch is Json { records: SentRecords, attempt: Attempt = 1 }

// How many records the caller has sent so far in its current attempt at the day.
data Receipt is Json { received: Size }

fn post_records(
  system: System,
  request: Request,
  job: JobName,
  day: Date,
  batch: Batch,
) -> Response {
  var records = List<Record>()
  for at, sent in batch.records { records.push(read_record(sent, at)) }
  take_delivery(system, request, (job, day), batch.attempt, :records(records))
}

data Closing is Json { count: Size, attempt: Attempt = 1 }

// The count is taken even if it isn't met, and so are records that come after it. Refusing either
// would hide the very fault that the count is there to show.
fn close(system: System, request: Request, job: JobName, day: Date, closing: Closing) -> Response {
  take_delivery(system, request, (job, day), closing.attempt, :closing_count(closing.count))
}

type Delivery = records(List<Record>) | closing_count(Size)

// Waits for any order on the day. The job, the date and the attempt are then checked in that order,
// before what was delivered is.
fn take_delivery(
  system: System,
  request: Request,
  day_key: DayKey,
  attempt: Attempt,
  delivery: Delivery,
) -> Response {
  (job, date) = day_key
  hold.write_to_day(day_key, () => {
    database.write(request, system.caller, (state, tx) => {
      layout = error.found(state.jobs.get(job)).layout
      check_has_begun(date, tx.now)
      check_is_current(attempt, state.days.get(day_key) else Day {}, system.side)

      saved = match delivery {
        :records(records) => {
          keyed = with_keys(records, layout, system.side)
          intake.add_records(edit state, day_key, layout, system.side, keyed)
        }
        :closing_count(count) => save_count(edit state, day_key, system.side, count)
      }

      http.json_of(200, Receipt { received: saved.tally.of(system.side).received })
    })
  })
}

fn save_count(edit state: State, day_key: DayKey, sender: Side, count: Size) -> Day {
  claim if valid.is_valid(old state) { valid.is_valid(state) }

  var day = state.days.get(day_key) else Day {}
  if not day.close(sender, count) {
    fail error.conflict("you closed that day with another count", code: "already_closed")
  }

  state.days.put(day_key, day)
  day
}

// Days are never removed, so one that's far ahead would end the job's run until it came. Tomorrow
// is allowed, since it has already begun east of UTC.
fn check_has_begun(day: Date, now: Moment) {
  error.check(day <= time.date(now + 24h), "that day hasn't begun", code: "future_day")
}

// This keeps a straggler from a failed attempt out of the next one.
fn check_is_current(attempt: Attempt, day: Day, sender: Side) {
  claim succeeds == (attempt == day.attempts.of(sender))

  current = day.attempts.of(sender)
  if attempt != current {
    fail error.conflict("your current attempt at that day is {current}", code: "wrong_attempt")
  }
}

fn read_record(sent: SentRecord, at: Int) -> Record {
  var record: Record = Map(), bytes = 0
  for name, raw in sent {
    text = scalar_text(raw)
      else fail error.bad_request("record {at} has a value that isn't text or a number")
    bytes += name.size + text.size
    record[name] = text
  }

  error.check(bytes <= max_record_bytes, "record {at} has over {max_record_bytes} bytes")
  record
}

fn scalar_text(raw: RawJson) -> Text? {
  text = raw.text()
  if text.starts_with("[") or text.starts_with("\{") { return none }
  if text == "null" { return "" }
  if not text.starts_with("\"") { return text }

  // A lenient read turns any half of a surrogate pair into U+FFFD, so different texts would match.
  decoded = json.decode_strict<Text>(text) catch _ { return none }
  decoded
}

fn with_keys(records: [Record], layout: Layout, sender: Side) -> List<Keyed> {
  var keyed = List<Keyed>()
  for at, record in records { keyed.push(with_key(record, layout, sender, at)) }
  keyed
}

// A key's field may be blank, but one that isn't there at all is likely to be misspelled.
fn with_key(record: Record, layout: Layout, sender: Side, at: Int) -> Keyed {
  error.check(
    layout.key.all(name => record.has(name)),
    "record {at} lacks a field of the job's key",
  )
  key = layout.key_of(sender, record)
  error.check(key.size <= max_key_bytes, "record {at} has a key of over {max_key_bytes} bytes")
  Keyed { key, record }
}
