// The routes that the two systems post to. A reply never says anything about the other's output.
import error
import json { Json, RawJson }
import time { Date }
import server/http { Request, Response }
import server/verbs { Verbs }
import ./access { System }
import ./attempt { Attempt }
import ./day { Day }
import ./hold
import ./intake { Keyed }
import ./job { JobName }
import ./layout { FieldName, Layout, Record }
import ./side { Side }
import ./state { database }

const max_batch_bytes = 4 << 20
const max_record_bytes = 32_768  // a little over a mainframe's longest ordinary record
const max_key_bytes = 1_000

pub fn add_routes(edit router: http.Router<Text>) {
  router.with(http.Options { max_body: max_batch_bytes, cpu: 2s }, group => {
    group.write("POST /jobs/:job/days/:day/records", post_records)
  })

  router.write("POST /jobs/:job/days/:day/close", close)
}

// Values are raw, so that a JSON number keeps its exact digits.
type SentRecord = Map<FieldName, RawJson> where it.size <= 500
type SentRecords = List<SentRecord> where 1 <= it.size <= 1_000
data Batch is Json { records: SentRecords, attempt: Attempt = 1 }

// How many records the caller has sent so far in its current attempt at the day.
data Receipt is Json { received: Size }

fn post_records(
  system: System,
  request: Request,
  job: JobName,
  day: Date,
  batch: Batch,
) -> Response {
  var records = List<Record>()
  for at, sent in batch.records { records.push(read_record(sent, at)) }

  hold.write_to_day((job, day), () => {
    database.write(request, system.caller, (state, tx) => {
      layout = error.found(state.jobs.get(job)).layout
      check_has_begun(day, tx.now)
      check_is_current(batch.attempt, state.days.get((job, day)) else Day {}, system.side)
      var keyed = List<Keyed>()
      for at, record in records { keyed.push(with_key(record, layout, system.side, at)) }

      saved = intake.add_records(edit state, (job, day), layout, system.side, keyed)
      http.json_of(200, Receipt { received: saved.tally.of(system.side).received })
    })
  })
}

data Closing is Json { count: Size, attempt: Attempt = 1 }

// The count is taken even if it isn't met, and so are records that come after it. Refusing either
// would hide the very fault that the count is there to show.
fn close(system: System, request: Request, job: JobName, day: Date, closing: Closing) -> Response {
  hold.write_to_day((job, day), () => {
    database.write(request, system.caller, (state, tx) => {
      _ = error.found(state.jobs.get(job))
      check_has_begun(day, tx.now)
      var saved = state.days.get((job, day)) else Day {}
      check_is_current(closing.attempt, saved, system.side)
      if not saved.close(system.side, closing.count) {
        fail error.conflict("you closed that day with another count", code: "already_closed")
      }

      state.days.put((job, day), saved)
      http.json_of(200, Receipt { received: saved.tally.of(system.side).received })
    })
  })
}

// Days are never removed, so one that's far ahead would end the job's run until it came. Tomorrow
// is allowed, since it has already begun east of UTC.
fn check_has_begun(day: Date, now: Moment) {
  error.check(day <= time.date(now + 24h), "that day hasn't begun", code: "future_day")
}

// This keeps a straggler from a failed attempt out of the next one.
fn check_is_current(attempt: Attempt, day: Day, sender: Side) {
  claim succeeds == (attempt == day.attempts.of(sender))

  current = day.attempts.of(sender)
  if attempt != current {
    fail error.conflict("your current attempt at that day is {current}", code: "wrong_attempt")
  }
}

fn read_record(sent: SentRecord, at: Int) -> Record {
  var record: Record = Map(), bytes = 0
  for name, raw in sent {
    text = scalar_text(raw)
      else fail error.bad_request("record {at} has a value that isn't text or a number")
    bytes += name.size + text.size
    record[name] = text
  }

  error.check(bytes <= max_record_bytes, "record {at} has over {max_record_bytes} bytes")
  record
}

fn scalar_text(raw: RawJson) -> Text? {
  text = raw.text()
  if text.starts_with("[") or text.starts_with("\{") { return none }
  if text == "null" { return "" }
  if not text.starts_with("\"") { return text }

  // A lenient read turns any half of a surrogate pair into U+FFFD, so different texts would match.
  decoded = json.decode_strict<Text>(text) catch _ { return none }
  decoded
}

// A key's field may be blank, but one that isn't there at all is likely to be misspelled.
fn with_key(record: Record, layout: Layout, sender: Side, at: Int) -> Keyed {
  error.check(
    layout.key.all(name => record.has(name)),
    "record {at} lacks a field of the job's key",
  )
  key = layout.key_of(sender, record)
  error.check(key.size <= max_key_bytes, "record {at} has a key of over {max_key_bytes} bytes")
  Keyed { key, record }
}
