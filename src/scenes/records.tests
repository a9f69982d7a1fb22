// Posting records and closing counts, and what they make of a day.
import json
import server/scenarios
import ./api {
  attempt_and_set_aside, close, close_both_systems, counts, day_in, define, expect_wrong_attempt,
  first_day, interest_job, manager, post, send, text_job, verdict, with_job,
}
import ./systems { System }

with scenarios

test "records are paired by their normalized key, and each has one outcome" {
  with_job(() => {
    send(:old, first_day, [
      `{"account":"0001","amount":"001250","due":"20270301","name":"Ann  ","memo":"  "}`,
      `{"account":"0002","amount":"000100"}`,
      `{"account":"0003"}`,
      `{"account":"0004"}`,
      `{"account":"   4"}`,
    ])
    expect counts(first_day, :old) == [5, 0, 0, 2, 3]

    send(:new, first_day, [
      `{"account":1,"amount":12.50,"due":"2027-03-01","name":"\u0041nn","memo":null}`,
      `{"account":2,"amount":1.000000000000000001}`,
      `{"account":4}`,
      `{"account":5}`,
      `{"account":6}`,
    ])
    expect counts(first_day, :old) == [5, 1, 1, 2, 1]
    expect counts(first_day, :new) == [5, 1, 1, 1, 2]
  })
}

test "a credit of 12.50 doesn't match one of 1,250, though neither can be read" {
  with_job(() => {
    for system in System.all {
      send(system, first_day, [`{"account":"1","amount":"1250CR"}`])
      expect close(system, first_day, 1).status() == 200
    }

    expect verdict(first_day) == "unclean"
    expect manager().get("{first_day}/groups").json_at("groups.0.differences")
      == `[{"field":"amount","kind":"unreadable"}]`
  })
}

test "a record's partner has to be in the same job and day" {
  with_job(() => {
    expect define(interest_job, job: "fees").status() == 201
    send(:old, first_day, [`{"account":"1"}`])
    send(:new, day_in(:february, 2), [`{"account":"1"}`])
    send(:new, day_in(:february, 1, job: "fees"), [`{"account":"1"}`])
    expect counts(first_day, :old) == [1, 0, 0, 0, 1]
  })
}

test "a batch with a bad record is refused whole" {
  with_job(() => {
    bad_records: List<Text> = [
      `{"acount":"2"}`,
      `{"account":"2","parts":[1]}`,
      `{"account":"2","parts": {}}`,
      `{"account":"2","account":"3"}`,
      `{"account":"\ud800"}`,
      json.object().put("account", "2".repeat(1_000)).finish(),
      json.object().put("account", "2").put("memo", "a".repeat(32_768)).finish(),
    ]

    for bad in bad_records {
      expect post(:old, first_day, [`{"account":"1"}`, bad]).status() == 400
    }

    expect manager().get(first_day).status() == 404
  })
}

test "records need a known job, and a day that has begun" {
  with_job(() => {
    record = `{"account":"1"}`
    expect post(:old, day_in(:february, 1, job: "other"), [record]).status() == 404
    expect post(:old, "/jobs/interest/days/2027-02-30", [record]).status() == 404
    expect post(:old, "/jobs/interest/days/2027-03-03", [record]).status() == 400
    expect post(:old, "/jobs/interest/days/2027-03-02", [record]).status() == 200
  })
}

test "a day is clean once both systems' closing counts are met" {
  with_job(() => {
    send(:old, first_day, [`{"account":"1"}`])
    expect close(:old, first_day, 1).body == `{"received":1}`
    send(:new, first_day, [`{"account":"1"}`])
    expect verdict(first_day) == "open"
    expect manager().get(first_day).json_at("new.closing_count") == "null"

    expect close(:new, first_day, 1).status() == 200
    expect verdict(first_day) == "clean"
    expect manager().get(first_day).contains(`"match_rate":100.00`)
  })
}

test "records that come after the closing count can meet it, or exceed it" {
  with_job(() => {
    close_both_systems(first_day, 1)
    expect verdict(first_day) == "unclean"
    for system in System.all { send(system, first_day, [`{"account":"1"}`]) }
    expect verdict(first_day) == "clean"
    for system in System.all { send(system, first_day, [`{"account":"2"}`]) }
    expect verdict(first_day) == "unclean"
  })
}

test "the first closing count stands" {
  with_job(() => {
    expect close(:old, first_day, -1).status() == 400
    expect close(:old, day_in(:february, 1, job: "other"), 0).status() == 404
    expect close(:old, "/jobs/interest/days/2099-01-01", 0).status() == 400
    expect close(:old, first_day, 5).status() == 200
    expect close(:old, first_day, 5).status() == 200
    expect close(:old, first_day, 4).status() == 409
    expect manager().get(first_day).int_at("old.closing_count") == 5
  })
}

test "a day begins with each system's first attempt, and no other is taken" {
  with_job(() => {
    record = `{"account":"1"}`
    expect_wrong_attempt(post(:new, first_day, [record], attempt: 2), current: 1)
    expect_wrong_attempt(close(:old, first_day, 1, attempt: 2), current: 1)
    expect post(:new, first_day, [record], attempt: 0).status() == 400
    expect close(:old, first_day, 1, attempt: 0).status() == 400
    expect manager().get("/jobs/interest/days").int_at("items.size") == 0

    expect post(:new, first_day, [record], attempt: 1).body == `{"received":1}`
    expect close(:old, first_day, 1, attempt: 1).body == `{"received":0}`
    for system in System.all { expect attempt_and_set_aside(first_day, system) == (1, 0) }
  })
}

test "a post is checked for its job, then its day, then its attempt, and only then for its keys" {
  with_job(text_job, () => {
    (day, keyless) = (day_in(:january, 4), `{"x":1}`)
    replies = ["/jobs/other/days/2099-01-01", "/jobs/interest/days/2099-01-01", day].map(path => {
      [post(:old, path, [keyless], attempt: 2), close(:old, path, 1, attempt: 2)]
    })

    for reply in replies[0] { expect reply.status() == 404 }
    for reply in replies[1] {
      expect reply.status() == 400 and reply.contains("future_day")
    }

    for reply in replies[2] { expect_wrong_attempt(reply, current: 1) }

    expect post(:old, day, [keyless], attempt: 1).status() == 400
    expect manager().get(day).status() == 404
  })
}
