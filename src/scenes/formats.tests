// How each system's dates and amounts are read.
import json
import server/scenarios { kill, start }
import ../main { with_server }
import ./api {
  accept, analyst, close_both_systems, counts, day_in, define, first_day, job_listing, manager,
  record_of, send, tolerated_and_unaccepted, verdict, with_job,
}
import ./systems { System }

with scenarios

// A job whose key is `id`, and whose other field is `v`.
fn job_with(v: Str, id: Str = `{"type":"text"}`) -> Text {
  "\{\"key\":[\"id\"],\"clean_days_needed\":1,\"fields\":\{\"id\":{id},\"v\":{v}}}"
}

// Sends a day's pairs, and closes it. Each is the old `v`, the new one, and either "matched" or
// their difference's kind and gap.
fn expect_pairs(day: Str, pairs: [(Str, Str, Str)]) {
  send(:old, day, List.filled_by(pairs.size, id => record_of(id, pairs[id].0)))
  send(:new, day, List.filled_by(pairs.size, id => record_of(id, pairs[id].1)))
  close_both_systems(day, pairs.size)

  for id, (old_value, new_value, expected) in pairs {
    outcome = if expected == "matched" { "matched" } else { "different" }
    listed = json.parse(analyst().get("{day}/pairs?outcome={outcome}").body)
    pair = listed.at("items").items().first_where(item => item.at("key").item(0).text() == "{id}")
      else panic("{old_value} and {new_value} aren't {outcome}")
    expect pair.at("old").at("records").item(0).at("v").text() == old_value
    expect pair.at("new").at("records").item(0).at("v").text() == new_value
    if outcome == "different" {
      found = pair.at("differences").item(0)
      expect "{found.at("kind").text()} {found.at("gap").opt_text() else ""}".trim() == expected
    }
  }
}

test "a year of two digits is in the hundred that start with its system's first year" {
  with_job(job_with(`{"type":"date","old_format":"YYMMDD","old_first_year":1920}`), () => {
    expect_pairs(day_in(:february, 1), [
      ("550304", "1955-03-04", "matched"),
      ("200101", "1920-01-01", "matched"),
      ("191231", "2019-12-31", "matched"),
    ])
    expect verdict(day_in(:february, 1)) == "clean"

    expect_pairs(day_in(:february, 2), [("550304", "2055-03-04", "date 36525")])
    expect verdict(day_in(:february, 2)) == "unclean"
  })
}

test "1900 has no leap day" {
  with_job(job_with(`{"type":"date","old_format":"YYMMDD","old_first_year":1900}`), () => {
    expect_pairs(first_day, [("000229", "2000-02-29", "unreadable")])
  })
}

test "the days of 1900 are numbered without a leap day" {
  with_job(job_with(`{"type":"date","old_format":"YYDDD","old_first_year":1900}`), () => {
    expect_pairs(first_day, [
      ("00060", "1900-03-01", "matched"),
      ("00366", "1900-12-31", "unreadable"),
      ("00000", "", "matched"),
    ])
  })
}

test "a first year is from 1800 to 2100, and only for a format whose year has two digits" {
  system = each(System.all)
  with_server(() => {
    examples = [
      ("YYMMDD", 1799, 400),
      ("YYMMDD", 1800, 201),
      ("YYDDD", 2100, 201),
      ("YYDDD", 2101, 400),
      ("YYYYMMDD", 1920, 400),
      ("YYYYDDD", 1969, 400),
      ("DD/MM/YYYY", 1920, 400),
    ]

    for at, (format, year, status) in examples {
      v = json.object()
        .put("type", "date")
        .put("{system}_format", format)
        .put("{system}_first_year", year)
        .put("{system.other()}_format", "YYMMDD")
      expect define(job_with(v.finish()), job: "job{at}").status() == status
    }
  })
}

test "a first year is shown and is fixed by a record, and spelling out 1969 is no change" {
  plain = `{"type":"date","old_format":"YYMMDD"}`
  spelled_out = `{"type":"date","old_format":"YYMMDD","old_first_year":1969}`
  with_job(job_with(each(plain, spelled_out)), () => {
    send(:old, first_day, [record_of(1, "550304")])
    shown = manager().get("/jobs/interest")
    expect shown.json_at("fields.v")
      == `{"type":"date","old_format":"YYMMDD","new_format":"YYYY-MM-DD","old_first_year":1969}`

    for same in [job_with(plain), job_with(spelled_out), shown.body] {
      reply = define(same)
      expect reply.status() == 200 and reply.body == shown.body
    }

    expect define(shown.body.replace("1969", "1920")).status() == 409
  })
}

test "a date in a key is read by its first year" {
  id = `{"type":"date","new_format":"YYDDD","new_first_year":1920}`
  with_job(job_with(`{"type":"text"}`, id), () => {
    send(:old, first_day, [`{"id":"1955-03-04"}`, `{"id":"2055-03-04"}`])
    send(:new, first_day, [`{"id":"55063"}`])
    expect counts(first_day, :old) == [2, 1, 0, 0, 1]
    expect analyst().get("{first_day}/pairs?outcome=matched").json_at("items.0.key")
      == `["1955-03-04"]`
  })
}

const overpunched_cents = `{"type":"number","old_notation":"overpunch","old_places":2}`

test "an overpunched amount is read, but only from the system that writes them" {
  with_job(job_with(overpunched_cents), () => {
    expect_pairs(day_in(:february, 1), [
      (`000125{`, "12.50", "matched"),
      (`000125}`, "-12.50", "matched"),
      ("00012R", "-1.29", "matched"),
      ("001250", "12.5", "matched"),
      (`}`, "0", "matched"),
    ])
    expect verdict(day_in(:february, 1)) == "clean"

    expect_pairs(day_in(:february, 2), [
      (`-125{`, "-12.50", "unreadable"),
      (`12.5{`, "12.50", "unreadable"),
      ("12a", "1.21", "unreadable"),
      ("1250CR", "-12.50", "unreadable"),
      (`125{`, `125{`, "unreadable"),
    ])
  })
}

test "accepting what's unreadable doesn't accept a wrong amount beside an overpunched one" {
  with_job(job_with(overpunched_cents), () => {
    _ = accept("v", "unreadable")
    expect_pairs(first_day, [(`000125{`, "99999", "amount 99986.5")])
    expect tolerated_and_unaccepted(first_day) == (0, 1) and verdict(first_day) == "unclean"
  })
}

test "an amount that ends in CR is negative" {
  with_job(job_with(`{"type":"number","old_notation":"cr","old_places":2}`), () => {
    expect_pairs(first_day, [
      ("1250CR", "-12.50", "matched"),
      ("1250 CR", "-12.50", "matched"),
      ("1250", "12.50", "matched"),
      ("1250CR", "12.50", "sign 25"),
      ("-1250CR", "12.50", "unreadable"),
      ("1250DB", "12.50", "unreadable"),
      ("CR", "0", "unreadable"),
    ])
  })
}

test "an amount with an exponent is read exactly, also as a JSON number" {
  with_job(job_with(`{"type":"number","new_notation":"exponent"}`), () => {
    expect_pairs(day_in(:february, 1), [
      ("10000000", "1.0E7", "matched"),
      ("0", "0E-8", "matched"),
      ("9999999999999999999-", "-9.999999999999999999E+18", "matched"),
      ("1", "1E19", "unreadable"),
      ("0", "1E-19", "unreadable"),
      ("1", "1E", "unreadable"),
    ])

    send(:old, day_in(:february, 2), [
      record_of(1, "0.125"),
      record_of(2, "9999999999999999999"),
      record_of(3, "1"),
    ])
    send(:new, day_in(:february, 2), [
      `{"id":1,"v":1.25e-1}`,
      `{"id":2,"v":9.999999999999999999e18}`,
      `{"id":3,"v":1e999}`,
    ])
    expect counts(day_in(:february, 2), :new) == [3, 2, 1, 0, 0]
    expect analyst()
        .get("{day_in(:february, 2)}/pairs?outcome=matched")
        .json_at("items.0.new.records")
      == `[{"id":"1","v":"1.25e-1"}]`
  })
}

test "a key is read in its notation, and only a placeholder matches across notations" {
  overpunched = `{"type":"number","old_notation":"overpunch"}`
  with_job(job_with(overpunched, id: overpunched), () => {
    send(:old, first_day, [`{"id":"12J","v":"12x"}`, `{"id":"12A","v":"N/A"}`])
    send(:new, first_day, [`{"id":-121,"v":"12x"}`, `{"id":121,"v":"N/A"}`])
    expect counts(first_day, :old) == [2, 1, 1, 0, 0]

    different = analyst().get("{first_day}/pairs?outcome=different")
    expect different.json_at("items.0.key") == `["-121"]`
    expect different.json_at("items.0.differences") == `[{"field":"v","kind":"unreadable"}]`
    expect different.json_at("items.0.old.records") == `[{"id":"12J","v":"12x"}]`
  })
}

test "a notation has to be known, and an exponent can't go with its own system's implied places" {
  system = each(System.all)
  with_server(() => {
    examples = [("packed", 0, 400), ("exponent", 2, 400), ("exponent", 0, 201), ("cr", 2, 201)]
    for at, (notation, places, status) in examples {
      v = json.object()
        .put("type", "number")
        .put("{system}_notation", notation)
        .put("{system}_places", places)
        .put("{system.other()}_places", 2)
      expect define(job_with(v.finish()), job: "job{at}").status() == status
    }
  })
}

test "a notation is shown and is fixed by a record, and spelling out plain is no change" {
  with_job(job_with(overpunched_cents), () => {
    send(:old, first_day, [record_of(1, "12J")])
    kill()
    start([])
    shown = manager().get("/jobs/interest")
    expect shown.text_at("fields.v.old_notation") == "overpunch"
    expect shown.text_at("fields.v.new_notation") == "plain"
    expect define(shown.body).status() == 200
    for changed in [shown.body.replace("overpunch", "plain"), shown.body.replace("plain", "cr")] {
      expect define(changed).status() == 409
    }
  })
}

test "an unreadable key is a duplicate of the readable one that's shown as its text" {
  with_job(job_listing("id", `{"type":"number","old_places":2}`), () => {
    day = day_in(:january, 4)
    send(:old, day, [`{"id":"12.5"}`, `{"id":"1250"}`])
    expect counts(day, :old) == [2, 0, 0, 2, 0]
    expect analyst().get("{day}/pairs?outcome=duplicated").json_at("items.0.key") == `["12.5"]`
  })
}

test "a date may have a space before its day, and letter_case only covers A to Z" {
  with_job(job_listing("due", `{"type":"date","old_format":"YYYYMMDD"}`), () => {
    day = day_in(:january, 4)
    send(:old, day, [`{"id":"1","due":"202402 9","name":"Émile"}`])
    send(:new, day, [`{"id":"1","due":"2024-02-09","name":"émile"}`])
    expect analyst().get("{day}/pairs?outcome=different").json_at("items.0.differences")
      == `[{"field":"name","kind":"text"}]`
  })
}
