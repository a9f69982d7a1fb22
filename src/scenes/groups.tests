// A day's groups, and the pairs that an analyst can list.
import server/scenarios { Reply }
import ./api {
  accept, analyst, day_in, first_day, manager, record_of, rerun, send, send_mismatches, tens,
  text_job, with_job,
}

with scenarios

test "mismatches are grouped by their fields and kinds, with the largest group first" {
  with_job(() => {
    send_mismatches(first_day)
    listed = manager().get("{first_day}/groups")
    expect listed.int_at("total") == 2
    expect listed.json_at("groups.0.differences") == `[{"field":"amount","kind":"amount"}]`
    expect listed.int_at("groups.0.pairs") == 3
    expect listed.json_at("groups.1.differences")
      == `[{"field":"amount","kind":"amount"},{"field":"name","kind":"letter_case"}]`
    expect listed.int_at("groups.1.pairs") == 1

    expect manager().get("{first_day}/groups?limit=1").int_at("groups.size") == 1
    expect manager().get("{first_day}/groups?skip=1").json_at("groups.0")
      == listed.json_at("groups.1")
    expect manager().get("{first_day}/groups?skip=9").int_at("groups.size") == 0
  })
}

test "a pair leaves its group when it's duplicated" {
  with_job(() => {
    send_mismatches(first_day)
    send(:new, first_day, [`{"account":"1"}`, `{"account":"4"}`, `{"account":"1"}`])
    listed = manager().get("{first_day}/groups")
    expect listed.int_at("total") == 1 and listed.int_at("groups.0.pairs") == 2
  })
}

test "an analyst sees a group's records as they were sent" {
  with_job(() => {
    send_mismatches(first_day)
    _ = accept("amount", "amount", "0.01")
    group = analyst().get("{first_day}/groups").text_at("groups.0.id")
    first = analyst().get("{first_day}/pairs?group={group}&limit=2")
    expect first.int_at("items.size") == 2 and first.json_at("items.0.tolerated") == "true"

    last = analyst().get("{first_day}/pairs?group={group}&from={first.text_at("next")}")
    expect last.int_at("items.size") == 1 and last.json_at("items.0.tolerated") == "false"
    expect last.json_at("items.0.key") == `["3"]`
    expect last.json_at("items.0.differences")
      == `[{"field":"amount","kind":"amount","gap":"0.05"}]`
    expect last.json_at("items.0.old.records") == `[{"account":"3","amount":"300"}]`
    expect last.json_at("items.0.new.records") == `[{"account":"3","amount":"3.05"}]`
  })
}

test "an analyst lists the pairs that have an outcome" {
  with_job(() => {
    send_mismatches(first_day)
    send(:old, first_day, List.filled(7, `{"account":"1"}`))
    send(:new, first_day, [`{"account":"9"}`])

    duplicated = analyst().get("{first_day}/pairs?outcome=duplicated")
    expect duplicated.int_at("items.size") == 1 and duplicated.int_at("items.0.old.count") == 8
    expect duplicated.int_at("items.0.old.records.size") == 5
    expect duplicated.json_at("items.0.tolerated") == "false"

    alone = analyst().get("{first_day}/pairs?outcome=missing_partner")
    expect alone.json_at("items.0.key") == `["9"]` and alone.int_at("items.0.old.count") == 0
    expect analyst().get("{first_day}/pairs?outcome=different").int_at("items.size") == 3
    expect analyst().get("{first_day}/pairs?outcome=matched").int_at("items.size") == 1
    expect analyst().get("{first_day}/pairs").status() == 400
  })
}

test "pairs are asked for by either an outcome or a group, also after a rerun" {
  is_rerun = each(false, true)
  with_job(text_job, () => {
    day = day_in(:january, 4)
    send(:old, day, [record_of(1, "a")])
    send(:new, day, [record_of(1, "b")])
    if is_rerun { expect rerun(day, :new) == 2 }

    expect analyst().get("{day}/pairs").status() == 400
    for rest in ["group=abc", "limit=0", "limit=201"] {
      expect analyst().get("{day}/pairs?outcome=different&{rest}").status() == 400
    }

    unknown = analyst().get("{day}/pairs?group=abc")
    expect unknown.status() == 200 and unknown.body == `{"items":[],"next":null}`

    // An unreported day is refused before the query is looked at.
    expect analyst().get("{day_in(:january, 5)}/pairs").status() == 404
  })
}

fn keys_on(page: Reply) -> List<Text> {
  List.filled_by(page.int_at("items.size"), at => page.text_at("items.{at}.key.0"))
}

test "a cursor from before a day's first rerun goes back to the first page" {
  with_job(text_job, () => {
    day = day_in(:january, 4)
    send(:old, day, tens([1, 2, 3]))
    send(:new, day, tens([9]))
    first = analyst().get("{day}/pairs?outcome=missing_partner&limit=2")
    rest = "{day}/pairs?outcome=missing_partner&from={first.text_at("next")}"
    expect keys_on(first) == ["1", "2"] and keys_on(analyst().get(rest)) == ["3", "9"]

    expect rerun(day, :new) == 2
    expect keys_on(analyst().get(rest)) == ["1", "2", "3"]
  })
}
