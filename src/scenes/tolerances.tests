// Accepting differences, and withdrawing that.
import server/scenarios { wait }
import ./api {
  accept, close_both_systems, counts, day_in, define, first_day, interest_job, manager, payment,
  post_tolerance, send, send_mismatches, tolerances, tolerated_and_unaccepted, verdict, with_job,
  withdraw,
}

with scenarios

test "a pair is tolerated once all of its differences are, and still isn't a match" {
  with_job(() => {
    send_mismatches(first_day)
    close_both_systems(first_day, 5)

    expect tolerated_and_unaccepted(first_day) == (0, 4)

    _ = accept("amount", "amount", "0.01")
    _ = accept("name", "text")
    _ = accept("memo", "letter_case")
    expect tolerated_and_unaccepted(first_day) == (2, 2)
    listed = manager().get("{first_day}/groups")
    expect listed.int_at("groups.0.tolerated") == 2 and listed.int_at("groups.0.unaccepted") == 1
    expect listed.int_at("groups.1.tolerated") == 0

    _ = accept("name", "letter_case")
    _ = accept("amount", "amount", "0.049999")
    expect tolerated_and_unaccepted(first_day) == (3, 1) and verdict(first_day) == "unclean"

    widest = accept("amount", "amount", "0.05")
    expect tolerated_and_unaccepted(first_day) == (4, 0) and verdict(first_day) == "clean"
    expect counts(first_day, :old) == [5, 1, 4, 0, 0]
    expect manager().get(first_day).contains(`"match_rate":20.00`)

    expect withdraw(widest).status() == 200
    expect tolerated_and_unaccepted(first_day) == (3, 1) and verdict(first_day) == "unclean"
  })
}

test "one gap that's too wide is noticed wherever it comes, in a batch or between them" {
  (wide_at, batch_size) = (each(0..3), each(1, 3))
  with_job(() => {
    _ = accept("amount", "amount", "1")
    send(:old, first_day, List.filled_by(3, i => payment(i, 0)))
    partners = List.filled_by(3, i => payment(i, if i == wide_at { 2 } else { 1 }))
    for batch in partners.chunks(batch_size) { send(:new, first_day, batch) }
    expect tolerated_and_unaccepted(first_day) == (2, 1)
  })
}

test "partners whose amounts are the furthest apart are saved, and can be accepted" {
  with_job(() => {
    send(:old, first_day, [`{"account":"1","amount":"999999999999999999900"}`])
    send(:new, first_day, [`{"account":"1","amount":"-9999999999999999999"}`])
    expect tolerated_and_unaccepted(first_day) == (0, 1)

    _ = accept("amount", "sign", "19999999999999999998")
    expect tolerated_and_unaccepted(first_day) == (1, 0)
  })
}

test "a tolerance is only for its own job" {
  with_job(() => {
    id = accept("amount", "amount", "9")
    expect define(interest_job, job: "interest2").status() == 201
    send_mismatches(day_in(:february, 1, job: "interest2"))
    expect tolerated_and_unaccepted(day_in(:february, 1, job: "interest2")) == (0, 4)
    expect withdraw(id, job: "interest2").status() == 404
  })
}

test "a withdrawn tolerance stays on record" {
  with_job(() => {
    id = accept("amount", "amount", "0.010")
    withdrawn = withdraw(id)
    wait(1h)
    expect withdraw(id).body == withdrawn.body

    listed = manager().get(tolerances)
    expect listed.text_at("items.0.within") == "0.01"
      and listed.text_at("items.0.reason") == "agreed"
    expect listed.text_at("items.0.accepted.by") == "ann"
    expect listed.text_at("items.0.withdrawn.by") == "ann"
  })
}

test "a tolerance needs a reason, and a limit exactly if its kind is measured" {
  with_job(() => {
    bad_tolerances: List<Text> = [
      `{"field":"amount","kind":"amount","reason":"r"}`,
      `{"field":"amount","kind":"amount","within":"-1","reason":"r"}`,
      `{"field":"name","kind":"text","within":"1","reason":"r"}`,
      `{"field":"name","kind":"text","reason":" "}`,
      `{"field":"name","kind":"duplicated","reason":"r"}`,
    ]

    for bad in bad_tolerances { expect post_tolerance(bad).status() == 400 }
  })
}
