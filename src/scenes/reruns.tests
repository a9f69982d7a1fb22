// Ordering a rerun, and what it does to a day and to its job's run.
import server/scenarios { Reply, kill, start }
import ./api {
  accept, analyst, attempt_and_set_aside, close, counts, day_in, expect_wrong_attempt, first_day,
  manager, number_job, order, payment, post, record_of, rerun, reruns_in_run, run_and_readiness,
  run_days, send, send_and_close, send_mismatches, shown_run, tens, text_job,
  tolerated_and_unaccepted, verdict, with_job, withdraw,
}

with scenarios

fn post_first_half(day: Str) -> Reply { post(:new, day, tens([1, 2]), key: "first-half") }

fn send_half_and_then_all(day: Str) {
  send_and_close(:old, day, tens([1, 2, 3]))
  expect post_first_half(day).status() == 200
  send(:new, day, tens([1, 2, 3]))
  expect close(:new, day, 3).status() == 200
}

test "a system that sent half a day and then all of it can rerun it" {
  with_job(number_job, () => {
    day = day_in(:january, 4)
    send_half_and_then_all(day)
    ordered = order(day, :new)
    expect ordered.status() == 201 and ordered.int_at("attempt") == 2
    expect ordered.text_at("system") == "new" and ordered.text_at("reason") == "it failed"
    expect ordered.text_at("ordered.by") == "ann"
      and ordered.text_at("ordered.at").starts_with("2027-03-01T")
    expect ordered.text_at("before.verdict") == "unclean"
    expect ordered.int_at("before.new.received") == 5
      and ordered.int_at("before.new.duplicated") == 4

    expect verdict(day) == "open"
    expect attempt_and_set_aside(day, :old) == (1, 0) and counts(day, :old) == [3, 0, 0, 0, 3]
    expect attempt_and_set_aside(day, :new) == (2, 5) and counts(day, :new) == [0, 0, 0, 0, 0]
    expect manager().get(day).int_at("old.closing_count") == 3
    expect manager().get(day).json_at("new.closing_count") == "null"

    send_and_close(:new, day, tens([1, 2, 3]), attempt: 2)
    report = manager().get(day).body
    expect verdict(day) == "clean" and counts(day, :new) == [3, 3, 0, 0, 0]
    kill()
    start([])
    expect manager().get(day).body == report
  })
}

test "nothing from another attempt gets into the current one" {
  with_job(number_job, () => {
    day = day_in(:january, 4)
    send_half_and_then_all(day)
    expect rerun(day, :new) == 2
    report = manager().get(day).body

    expect_wrong_attempt(post(:new, day, tens([1])), current: 2)
    expect_wrong_attempt(post(:new, day, tens([1]), attempt: 3), current: 2)
    expect_wrong_attempt(close(:new, day, 3, attempt: 1), current: 2)
    expect_wrong_attempt(post(:old, day, tens([1]), attempt: 2), current: 1)
    expect post(:new, day, tens([1]), attempt: 0).status() == 400
    retry = post_first_half(day)
    expect retry.status() == 200 and retry.int_at("received") == 2
    again = order(day, :new)
    expect again.status() == 409 and again.contains("nothing_to_rerun")
    expect manager().get(day).body == report

    expect_wrong_attempt(post(:new, day_in(:january, 5), tens([1]), attempt: 2), current: 1)
    expect manager().get("/jobs/interest/days").int_at("items.size") == 1
  })
}

test "both systems can rerun a day, which stays listed while it's empty" {
  with_job(number_job, () => {
    day = day_in(:january, 4)
    send_and_close(:old, day, tens([1, 1, 2]))
    send_and_close(:new, day, [record_of(1, "10"), record_of(2, "11")])
    expect rerun(day, :new) == 2
    expect manager().get("{day}/groups").int_at("total") == 0
    expect counts(day, :old) == [3, 0, 0, 2, 1] and verdict(day) == "unclean"

    expect rerun(day, :old) == 2
    expect manager().get("/jobs/interest/days").text_at("items.0.verdict") == "open"
    for outcome in ["matched", "different", "duplicated", "missing_partner"] {
      expect analyst().get("{day}/pairs?outcome={outcome}").int_at("items.size") == 0
    }

    send_and_close(:old, day, tens([1, 2]), attempt: 2)
    send_and_close(:new, day, [record_of(1, "10"), record_of(2, "10.01")], attempt: 2)
    groups = manager().get("{day}/groups")
    expect groups.int_at("total") == 1 and groups.int_at("groups.0.pairs") == 1
    pairs = analyst().get("{day}/pairs?group={groups.text_at("groups.0.id")}")
    expect pairs.int_at("items.size") == 1 and pairs.text_at("items.0.differences.0.gap") == "0.01"
    expect pairs.json_at("items.0.new") == `{"count":1,"records":[{"id":"2","v":"10.01"}]}`

    _ = accept("v", "amount", "0.01")
    expect verdict(day) == "clean" and counts(day, :old) == [2, 1, 1, 0, 0]
    expect tolerated_and_unaccepted(day) == (1, 0)
    expect attempt_and_set_aside(day, :old) == (2, 3) and attempt_and_set_aside(day, :new) == (2, 2)

    _ = accept("v", "amount", "1")
    listed = manager().get("{day}/reruns")
    expect listed.int_at("items.size") == 2 and listed.int_at("items.0.before.unaccepted") == 1
    expect listed.text_at("items.0.system") == "new" and listed.text_at("items.1.system") == "old"
  })
}

test "a wrong closing count is set aside with its records" {
  with_job(number_job, () => {
    day = day_in(:january, 4)
    send_and_close(:new, day, tens([1, 2]))
    send(:old, day, tens([1, 2]))
    expect close(:old, day, 3).status() == 200
    expect rerun(day, :old) == 2
    expect close(:old, day, 2, attempt: 2).int_at("received") == 0 and verdict(day) == "unclean"
    expect post(:old, day, tens([1, 2]), attempt: 2).status() == 200 and verdict(day) == "clean"

    again = close(:old, day, 3, attempt: 2)
    expect again.status() == 409 and again.contains("already_closed")
    expect rerun(day, :old) == 3 and attempt_and_set_aside(day, :old) == (3, 4)
  })
}

test "a day that the new system reran keeps the run, and adds nothing to it" {
  with_job(number_job, () => {
    run_days(:january, [4, 5])
    run_days(:january, [6], new_v: "11")
    expect rerun(day_in(:january, 6), :new) == 2 and verdict(day_in(:january, 6)) == "open"
    expect run_and_readiness() == (0, false) and reruns_in_run() == 0

    send_and_close(:new, day_in(:january, 6), tens([1]), attempt: 2)
    expect verdict(day_in(:january, 6)) == "clean" and run_and_readiness() == (2, true)
    expect shown_run()
      == `{"clean_days":2,"first_day":"2027-01-04","last_day":"2027-01-05","matched":2,"tolerated":0,"reruns":1}`
  })
}

test "a day that only the old system reran counts in full" {
  with_job(number_job, () => {
    run_days(:january, [4, 5])
    run_days(:january, [6], old_v: "11")
    expect rerun(day_in(:january, 6), :old) == 2
    expect run_and_readiness() == (0, false) and reruns_in_run() == 0
    send_and_close(:old, day_in(:january, 6), tens([1]), attempt: 2)
    expect shown_run()
      == `{"clean_days":3,"first_day":"2027-01-04","last_day":"2027-01-06","matched":3,"tolerated":0,"reruns":1}`

    expect rerun(day_in(:january, 5), :new) == 2
    expect run_and_readiness() == (1, false) and reruns_in_run() == 1
    send_and_close(:new, day_in(:january, 5), tens([1]), attempt: 2)
    expect run_and_readiness() == (2, true)
    expect shown_run()
      == `{"clean_days":2,"first_day":"2027-01-04","last_day":"2027-01-06","matched":2,"tolerated":0,"reruns":2}`
  })
}

test "an order needs one system, a reason and a day that's been reported" {
  with_job(number_job, () => {
    expect close(:new, day_in(:january, 4), 0).status() == 200
    bad_orders: List<Text> = [
      `{"system":"both","reason":"r"}`,
      `{"system":"replacement","reason":"r"}`,
      `{"system":"new"}`,
      `{"system":"new","reason":" "}`,
      `{"reason":"r"}`,
    ]

    for bad in bad_orders {
      expect analyst().post("{day_in(:january, 4)}/reruns", bad).status() == 400
    }

    for day in [day_in(:january, 5), day_in(:january, 4, job: "other")] {
      expect order(day, :new).status() == 404
    }

    expect order(day_in(:january, 4), :old).status() == 409
    expect rerun(day_in(:january, 4), :new) == 2
  })
}

test "a day's reruns are listed as they were ordered, a page at a time" {
  with_job(() => {
    send_mismatches(first_day)
    expect manager().get("{first_day}/reruns").body == `{"items":[],"next":null}`
    id = accept("amount", "amount", "0.01")
    var replies: List<Text> = [order(first_day, :new).body]
    for attempt in 1..=11 {
      expect close(:old, first_day, 5, attempt).status() == 200
      replies.push(order(first_day, :old).body)
    }

    send_mismatches(day_in(:february, 2))
    expect rerun(day_in(:february, 2), :old) == 2
    expect withdraw(id).status() == 200
    kill()
    start([])

    first = manager().get("{first_day}/reruns?limit=10")
    last = manager().get("{first_day}/reruns?from={first.text_at("next")}")
    expect first.json_at("items") == "[{replies[..10].join(",")}]"
    expect first.int_at("items.0.before.tolerated") == 2
    expect last.json_at("items") == "[{replies[10..].join(",")}]" and last.json_at("next") == "null"
    expect manager().get("{day_in(:february, 3)}/reruns").status() == 404
    expect manager().get("/jobs/other/days/2027-02-01/reruns").status() == 404
  })
}

test "a rerun day's pairs are paged past those that are set aside, and aren't in their old groups" {
  with_job(() => {
    send_mismatches(first_day)
    group = analyst().get("{first_day}/groups").text_at("groups.0.id")
    expect rerun(first_day, :new) == 2
    resent: List<Text> = [payment(2, 9), payment(4, 4), payment(6, 1)]
    send(:new, first_day, resent, attempt: 2)

    in_group = analyst().get("{first_day}/pairs?group={group}")
    expect in_group.int_at("items.size") == 1 and in_group.json_at("items.0.key") == `["2"]`
    path = "{first_day}/pairs?outcome=missing_partner&limit=2"
    first = analyst().get(path)
    last = analyst().get("{path}&from={first.text_at("next")}")
    expect [0, 1].map(at => first.text_at("items.{at}.key.0")) == ["1", "3"]
    expect [0, 1].map(at => last.text_at("items.{at}.key.0")) == ["5", "6"]
    expect last.json_at("next") == "null"
  })
}

test "a second order for the same failure sets the next attempt aside too" {
  with_job(text_job, () => {
    day = day_in(:january, 4)
    send(:new, day, tens([1]))
    expect rerun(day, :new) == 2
    send(:new, day, tens([1, 2]), attempt: 2)

    second = order(day, :new)
    expect second.status() == 201 and second.int_at("attempt") == 3
    expect second.int_at("before.new.received") == 2
    expect attempt_and_set_aside(day, :new) == (3, 3)
    expect_wrong_attempt(close(:new, day, 2, attempt: 2), current: 3)
  })
}
