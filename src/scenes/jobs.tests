// Defining a job, and changing its definition.
import server/scenarios { kill, start }
import ../main { with_server }
import ./api {
  counts, day_in, define, first_day, interest_job, job_listing, manager, send, with_job,
}

with scenarios

test "an analyst defines a job, and it outlasts a crash" {
  with_server(() => {
    expect define(interest_job).status() == 201
    kill()
    start([])
    expect manager().get("/jobs/interest").int_at("fields.amount.old_places") == 2
    expect define(interest_job).status() == 200
  })
}

test "a job needs a plain name, a key and at least one clean day" {
  with_server(() => {
    expect define(interest_job, job: "a%20b").status() == 404
    expect define(`{"key":[],"clean_days_needed":2}`, job: "a").status() == 400
    expect define(`{"key":["id"],"clean_days_needed":0}`, job: "a").status() == 400
  })
}

test "a field needs a known type and format" {
  with_server(() => {
    for (part, wrong) in [("code", "money"), ("YYYYMMDD", "%H"), (`places": 2`, `places": 19`)] {
      expect define(interest_job.replace(part, wrong), job: "a").status() == 400
    }
  })
}

test "a job's layout is fixed by its first record, but the days that it needs aren't" {
  with_job(() => {
    other_layout = interest_job.replace("YYYYMMDD", "YYDDD")
    expect define(other_layout).status() == 200
    send(:old, first_day, [`{"account":"1"}`])
    expect define(interest_job).status() == 409
    expect define(other_layout.replace(`needed": 2`, `needed": 9`)).status() == 200
  })
}

test "a job with thousands of fields can be sent back as it's shown" {
  with_server(() => {
    fields = List.filled_by(3_000, at => "\"{at}\":\{\"type\":\"number\"}").join(",")
    definition = "\{\"key\":[\"id\"],\"clean_days_needed\":1,\"fields\":\{{fields}}}"
    expect define(definition, job: "wide").status() == 201
    expect define(manager().get("/jobs/wide").body, job: "wide").status() == 200
  })
}

test "a misspelled field is taken, and the real one is compared as text" {
  cents = `{"type":"number","old_places":2}`
  with_job(job_listing("amuont", cents), () => {
    day = day_in(:january, 4)
    send(:old, day, [`{"id":"1","amount":"1250"}`])
    send(:new, day, [`{"id":"1","amount":1250}`])
    expect counts(day, :old) == [1, 1, 0, 0, 0]
    expect define(job_listing("amount", cents)).status() == 409
  })
}
