// The server opens data that earlier releases saved. Each folder in test/ is named for what it came
// before.
import time
import server/scenarios { move_clock, start }
import ../main { token_settings }
import ./api {
  accept, accept_under, analyst, attempt_and_set_aside, counts, day_in, define, holidays, job_off,
  manager, post_under, record_of, rerun, restart_with, run_and_readiness, send, send_and_close,
  shown_job, shown_run, tens, text_job, thursday_to_monday, tolerated_and_unaccepted, verdict,
  weekends,
}
import ./systems { System }

with scenarios

// `starts_at` sets the clock before the server first sees the data.
fn with_data(saved: [(Str, [u8])], starts_at: Str? = none, scene: fn()) {
  paths = saved.map(((name, _)) => "data/{name}")
  files = List.filled_by(paths.size, at => (paths[at][..], saved[at].1))
  scenarios.run(main.main, autostart: false, settings: token_settings, files: files, () => {
    if starts_at is some(text) {
      move_clock((time.parse(text) else panic("that's a time")) - Clock.now())
    }

    start([])
    scene()
  })
}

// The release before first years and notations wrote these files, for the job below. On 2027-01-04
// it had 000125{ and 550304 against 12.50 and 1955-03-04. On the 5th it had 001250 and 550304
// against 12.50 and 2055-03-04.
const data_before_notations = embed "../../test/data_before_notations/"

const loans_job = `
  {"key": ["id"], "clean_days_needed": 1, "fields": {
    "amount": {"type": "number", "old_places": 2},
    "due": {"type": "date", "old_format": "YYMMDD"}}}
  `

test "a job that was saved before notations keeps its days, groups and pairs" {
  with_data(data_before_notations, () => {
    expect verdict(day_in(:january, 5, job: "loans")) == "clean"
      and run_and_readiness() == (1, true)

    // The same records come out as they did then.
    (saved, later) = (day_in(:january, 4, job: "loans"), day_in(:january, 6, job: "loans"))
    send(:old, later, [`{"id":"1","amount":"000125{","due":"550304"}`])
    send(:new, later, [`{"id":"1","amount":"12.50","due":"1955-03-04"}`])
    for day in [saved, later] {
      expect verdict(day) == "unclean"
      group = analyst().get("{day}/groups").text_at("groups.0.id")
      expect group == "2212483bc8d07c8222f39e1c9af1fc3e"
      expect analyst().get("{day}/pairs?group={group}").json_at("items.0.differences")
        == `[{"field":"amount","kind":"unreadable"},{"field":"due","kind":"date","gap":"36525"}]`
    }
  })
}

test "such a job can be defined again with its defaults spelled out, but not changed" {
  with_data(data_before_notations, () => {
    spelled_out = loans_job
      .replace(`"old_places"`, `"old_notation": "plain", "old_places"`)
      .replace(`"old_format"`, `"old_first_year": 1969, "old_format"`)
    for same in [loans_job, spelled_out, manager().get("/jobs/loans").body] {
      expect define(same, job: "loans").status() == 200
    }

    for changed in [
      spelled_out.replace("plain", "overpunch"),
      spelled_out.replace("1969", "1920"),
    ] {
      expect define(changed, job: "loans").status() == 409
    }

    expect verdict(day_in(:january, 5, job: "loans")) == "clean"
  })
}

// The release before reruns wrote these files, for a job whose key is `id` and whose `v` is a
// number. On 2027-01-04, old sent 1, 1 and 2, and new sent 1, 2 and 2. On the 5th both sent 1, 2
// and 3, and each `v` is 10, but for new's last two, which are 11 and 12. Every closing count is 3.
const data_before_reruns = embed "../../test/data_before_reruns/"

test "differences that were saved before reruns are still grouped and judged" {
  with_data(data_before_reruns, () => {
    _ = accept("v", "amount", "1")
    expect tolerated_and_unaccepted(day_in(:january, 5)) == (1, 1)
    expect manager().get("{day_in(:january, 5)}/groups").int_at("groups.0.pairs") == 2

    send(:new, day_in(:january, 5), [record_of(3, "10")])
    expect tolerated_and_unaccepted(day_in(:january, 5)) == (1, 0)
    expect manager().get("{day_in(:january, 5)}/groups").int_at("groups.0.pairs") == 1
  })
}

test "a day that was saved before reruns can be rerun" {
  with_data(data_before_reruns, () => {
    day = day_in(:january, 4)
    for system in System.all {
      expect attempt_and_set_aside(day, system) == (1, 0) and counts(day, system) == [3, 0, 0, 3, 0]
    }

    expect rerun(day, :new) == 2 and counts(day, :old) == [3, 0, 0, 2, 1]
    alone = analyst().get("{day}/pairs?outcome=missing_partner")
    expect alone.int_at("items.size") == 1 and alone.json_at("items.0.key") == `["2"]`
    expect alone.json_at("items.0.old") == `{"count":1,"records":[{"id":"2","v":"10"}]}`
    expect alone.json_at("items.0.new") == `{"count":0,"records":[]}`

    expect rerun(day_in(:january, 5), :new) == 2
    send_and_close(:new, day_in(:january, 5), [record_of(2, "11")] + tens([1, 3]), attempt: 2)
    expect manager().get("{day_in(:january, 5)}/groups").int_at("groups.0.pairs") == 1
  })
}

// The release before days off wrote these files, for `text_job`. It was clean on 17, 18 and 21
// December.
const data_before_days_off = embed "../../test/data_before_days_off/"

test "a job that was saved before days off can be given them, but not with another key" {
  with_data(data_before_days_off, () => {
    expect shown_job() == text_job
    expect shown_run()
      == `{"clean_days":1,"first_day":"2026-12-21","last_day":"2026-12-21","matched":1,"tolerated":0,"reruns":0}`
    expect define(job_off(weekends)).status() == 200 and shown_run() == thursday_to_monday

    rekeyed = text_job.replace(`"id"`, `"v"`)
    for refused in [rekeyed, job_off(holidays, rekeyed)] {
      expect define(refused).status() == 409
      expect shown_job() == job_off(weekends) and shown_run() == thursday_to_monday
    }
  })
}

// The release before a system's names shared its keys wrote these files on 2027-01-07, at 11:04,
// for `text_job`. Both systems and the analyst made the first writes that are below.
const data_before_shared_keys = embed "../../test/data_before_shared_keys/"

test "a write from before a system's names shared its keys can still be retried" {
  // A key is only kept for a day, so this starts ten hours after these were used.
  with_data(data_before_shared_keys, starts_at: "2027-01-07T21:00:00Z", () => {
    for name in ["mainframe", "replacement"] {
      expect post_under("b1", name, 1).body == `{"received":1}`
    }

    expect accept_under("b1", "ann", 1).text_at("id") == "066478ce559bd0f4859a2b04805c7b34"

    restart_with(["backup", "mainframe"], ["replacement"])
    expect post_under("b1", "backup", 1).body == `{"received":1}`
    for system in System.all {
      expect counts(day_in(:december, 16), system) == [1, 1, 0, 0, 0]
    }
  })
}
