// The scorecard, and a job's run of clean days.
import server/scenarios
import ./api {
  accept, close, close_both_systems, day_in, define, interest_job, manager, number_job,
  run_and_readiness, run_days, send, tens, with_job, withdraw,
}

with scenarios

test "a job is ready after enough clean days in a row, and until one goes wrong" {
  with_job(number_job, () => {
    expect run_and_readiness() == (0, false)
    expect manager().get("/scorecard").json_at("items.0.latest") == "null"

    run_days(:february, [1])
    expect run_and_readiness() == (1, false)
    run_days(:february, [3])
    expect run_and_readiness() == (1, false)
    close_both_systems(day_in(:february, 2), 0)

    expect run_and_readiness() == (2, true)

    send(:old, day_in(:february, 4), tens([1]))
    expect run_and_readiness() == (2, true)
    expect manager().get("/scorecard").text_at("items.0.latest.verdict") == "open"
    expect close(:new, day_in(:february, 4), 0).status() == 200
    expect run_and_readiness() == (0, false)
  })
}

test "a run shows how much of it is tolerated, and ends if that's withdrawn" {
  with_job(number_job, () => {
    run_days(:february, [1, 3])
    run_days(:february, [2], new_v: "10.01")
    expect run_and_readiness() == (1, false)

    id = accept("v", "amount", "0.01")
    expect manager().get("/scorecard").json_at("items.0.run")
      == `{"clean_days":3,"first_day":"2027-02-01","last_day":"2027-02-03","matched":2,"tolerated":1,"reruns":0}`

    expect withdraw(id).status() == 200
    expect run_and_readiness() == (1, false)
  })
}

test "days are listed newest first, and jobs by name, a page at a time" {
  with_job(number_job, () => {
    run_days(:february, [1, 2, 3])
    first = manager().get("/jobs/interest/days?limit=2")
    expect first.text_at("items.0.day") == "2027-02-03" and first.int_at("items.size") == 2
    second = manager().get("/jobs/interest/days?limit=2&from={first.text_at("next")}")
    expect second.text_at("items.0.day") == "2027-02-01" and second.json_at("next") == "null"

    expect define(interest_job, job: "int").status() == 201
    card = manager().get("/scorecard?limit=1")
    expect card.text_at("items.0.job") == "int" and card.int_at("items.0.run.clean_days") == 0
    expect manager().get("/scorecard?from={card.text_at("next")}").text_at("items.0.job")
      == "interest"
  })
}
