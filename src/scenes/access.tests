// Who may call each route, and what each role can't learn from its replies.
import server/scenarios { anonymous }
import ../main { with_server }
import ./api {
  accept, client, close, day_in, define, everything_about, first_day, interest_job, job_off,
  manager, post, rerun, send, send_and_close, send_mismatches, sender, tolerance_of, tolerances,
  tolerated_and_unaccepted, weekends, with_job,
}
import ./systems { System }

with scenarios

test "nobody else defines a job" {
  with_server(() => {
    for caller in [sender(:old), sender(:new), manager()] {
      expect caller.put("/jobs/interest", interest_job).status() == 403
    }

    for caller in [anonymous(), client("stranger")] {
      expect caller.put("/jobs/interest", interest_job).status() == 401
    }
  })
}

test "each route is for its own roles, and refuses everyone else" {
  with_job(() => {
    send_mismatches(first_day)
    id = accept("name", "text")
    routes: List<(Text, Text, Text, Text)> = [
      ("ann", "PUT", "/jobs/interest", interest_job),
      ("ann", "POST", tolerances, tolerance_of("name", "text")),
      ("ann", "DELETE", "{tolerances}/{id}", ""),
      ("ann", "GET", "{first_day}/pairs?outcome=different", ""),
      ("ann max", "GET", "/scorecard", ""),
      ("ann max", "GET", "/jobs/interest", ""),
      ("ann max", "GET", "/jobs/interest/days", ""),
      ("ann max", "GET", first_day, ""),
      ("ann max", "GET", "{first_day}/groups", ""),
      ("ann max", "GET", "{first_day}/reruns", ""),
      ("ann max", "GET", tolerances, ""),
      ("mainframe replacement", "POST", "{first_day}/records", `{"records":[{"account":"9"}]}`),
      ("mainframe replacement", "POST", "{first_day}/close", `{"count":6}`),
      ("ann", "POST", "{first_day}/reruns", `{"system":"new","reason":"r"}`),
    ]

    for (allowed, method, path, body) in routes {
      expect anonymous().call(method, path, body).status() == 401
      for name in ["ann", "max", "mainframe", "replacement"] {
        status = client(name).call(method, path, body).status()
        expect if allowed.words().has(name) { status is 200 | 201 } else { status == 403 }
      }
    }
  })
}

// What the other system may have sent: a match for the record in `probe`, a partner that differs,
// duplicates, or other accounts.
fn hidden_batch(number: Int) -> List<Text> {
  batches: List<List<Text>> = [
    [`{"account":"1","name":"Ann"}`],
    [`{"account":"1","name":"Bo","memo":"secret"}`],
    [`{"account":"1"}`, `{"account":"1"}`],
    [`{"account":"7"}`, `{"account":"8"}`],
  ]

  batches[number]
}

// Makes each kind of request that a system can, both good and bad, and returns all that it's told.
fn probe(system: System, day: Str) -> List<(Int, Text)> {
  record = `{"account":"1","name":"Ann"}`
  replies = [
    post(system, day, [record, `{"name":"Ann"}`]),
    post(system, day, [record]),
    close(system, day, 1),
    close(system, day, 2),
    post(system, day, [record, `{"account":"7"}`]),
    post(system, day, [record], attempt: 2),
    close(system, day, 1, attempt: 2),
    sender(system).get(day),
    sender(system).get("{day}/reruns"),
    sender(system).get("{day}/groups"),
    sender(system).get("{day}/pairs?outcome=different"),
  ]

  replies.map(reply => (reply.status(), reply.body))
}

test "a system can't tell what the other sent, or whether it has closed" {
  system = each(System.all)
  with_job(() => {
    other = system.other()
    alone = probe(system, day_in(:february, 1))
    expect alone.map(reply => reply.0) == [400, 200, 200, 409, 200, 409, 409, 403, 403, 403, 403]

    for number in 0..8 {
      day = day_in(:february, 2 + number)
      send(other, day, hidden_batch(number % 4))
      if number >= 4 { expect close(other, day, number - 4).status() == 200 }
      expect probe(system, day) == alone
    }
  })
}

test "a system can't tell that the other was rerun, even between its own requests" {
  system = each(System.all)
  with_job(() => {
    other = system.other()
    var seen = List<List<(Int, Text)>>()
    for number in 0..5 {
      (day, is_rerun) = (day_in(:february, 1 + number), number > 0)
      var told = List<(Int, Text)>()
      for attempt in 1..=2 {
        if is_rerun {
          send_and_close(other, day, hidden_batch(number - 1), attempt)
          expect rerun(day, other) == attempt + 1
        }

        told.extend(probe(system, day))
      }

      seen.push(told)
    }

    expect seen.all(told => told == seen[0])
  })
}

test "days off change neither a system's replies nor a day's report" {
  system = each(System.all)
  with_job(job_off(weekends), () => {
    var seen = List<(List<(Int, Text)>, List<Text>)>()
    for day in [day_in(:december, 18), day_in(:december, 19)] {
      record = `{"id":"1","account":"1"}`
      send_and_close(system.other(), day, [record])
      replies = [post(system, day, [record]), close(system, day, 1), close(system, day, 2)]
      seen.push((replies.map(reply => (reply.status(), reply.body)), everything_about(day)))
    }

    expect seen[0] == seen[1]
    listed = manager().get("/jobs/interest/days").body
    expect define(job_off(`["friday"]`)).status() == 200
    expect manager().get("/jobs/interest/days").body == listed
  })
}

// Every outcome and kind comes out the same for any `secret`, but no key, value or gap does.
fn send_secrets(day: Str, secret: Int) {
  send(:old, day, [
    "\{\"account\":\"{secret}1\",\"amount\":\"{secret}00\",\"name\":\"n{secret}\"}",
    "\{\"account\":\"{secret}2\",\"amount\":\"{secret}\",\"due\":\"2027010{secret}\"}",
    "\{\"account\":\"{secret}3\",\"amount\":\"x{secret}\",\"name\":\"o{secret}\"}",
    "\{\"account\":\"{secret}4\"}",
    "\{\"account\":\"{secret}4\"}",
  ])

  send(:new, day, [
    "\{\"account\":\"{secret}1\",\"amount\":\"{secret}\",\"name\":\"n{secret}\"}",
    "\{\"account\":\"{secret}2\",\"amount\":\"{secret}\",\"due\":\"2027-01-20\"}",
    "\{\"account\":\"{secret}3\",\"name\":\"p{secret}\"}",
    "\{\"account\":\"{secret}5\"}",
  ])
}

test "nothing that a manager reads depends on a record's keys, values or gaps" {
  with_server(() => {
    var seen = List<List<Text>>()
    for at, secret in [3, 8] {
      job = "job{secret}"
      (day, rerun_day) = (day_in(:february, 1, job), day_in(:january, 31, job))
      expect define(interest_job, job).status() == 201
      _ = accept("amount", "amount", "100", job)
      _ = accept("due", "date", "100", job)
      send_secrets(day, secret)
      expect tolerated_and_unaccepted(day) == (1, 1)
      send_secrets(rerun_day, secret)
      expect rerun(rerun_day, :new) == 2
      paths = [
        "/jobs/{job}",
        "/jobs/{job}/days",
        day,
        "{day}/groups",
        "{day}/groups?skip=1",
        "{day}/pairs?outcome=different",
      ]
      card = manager().get("/scorecard").json_at("items.{at}").replace(job, "")
      listed = manager().get("{rerun_day}/reruns")
      reruns = listed.body.replace(listed.text_at("items.0.ordered.at"), "")
      seen.push(paths.map(path => manager().get(path).body) + [card, reruns])
    }

    expect seen[0] == seen[1]
  })
}
