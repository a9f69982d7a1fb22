// Generated records, which the server has to compare and group as field_model.tests does.
import server/scenarios
import ../main { with_server }
import ./api {
  accept, analyst, close, counts, day_in, define, manager, send, tolerated_and_unaccepted, verdict,
  withdraw,
}
import ./field_model { Cells, Found, Key, Row, Writing }
import ./systems { System }

with scenarios

fn two_part_job(writing: Writing) -> Text {
  fields = `"account": {"type": "code"}, ` + writing.fields()
  `{"key": ["branch", "account"], "clean_days_needed": 1, "fields": {` + fields + "}}"
}

// What analysts do about a difference that was drawn, so that tolerances are often at their limit.
type Response = ignore | accept_it | accept_less | accept_and_withdraw

// Two partners under a key of their own. The new one takes the fields that `changes` picks from
// `other`. Each of the two jobs has its own response.
data Partners { cells: Cells, other: Cells, changes: [Bool; 3], responses: [Response; 2] }

type AllPartners = List<Partners> where it.size <= 8

type Strays = List<Row> where it.size <= 3

type BatchSize = Int where 1 <= it <= 5

fn Partners.changed(self) -> Cells {
  Cells {
    amount: if @changes[0] { @other.amount } else { @cells.amount },
    due: if @changes[1] { @other.due } else { @cells.due },
    name: if @changes[2] { @other.name } else { @cells.name },
  }
}

// Returns the tolerance that's left in force.
fn respond(job: Str, found: Found, response: Response) -> Found? {
  if response is :ignore { return none }
  gap = if response is :accept_less { max(found.gap - 1, 0) } else { found.gap }
  within = if found.field == "due" { "{gap}" } else { "0.0{gap}" }
  id = accept(found.field, found.kind, if found.gap > 0 { within } else { none }, job)
  if response is not :accept_and_withdraw { return Found { ..found, gap } }

  expect withdraw(id, job).status() == 200
  none
}

fn expect_same_comparison(day: Str, rows: [Row], allowed: [Found]) {
  pairs = field_model.compared_pairs(rows)
  different = pairs.filter(pair => not pair.is_empty())
  matched = pairs.size - different.size
  tolerated = different.count(pair => field_model.is_tolerated(pair, allowed))
  for system in System.all {
    (sent, duplicated) =
      (rows.count(row => row.system == system), field_model.duplicated(rows, system))
    expect counts(day, system)
      == [sent, matched, different.size, duplicated, sent - pairs.size - duplicated]
  }

  expect tolerated_and_unaccepted(day) == (tolerated, different.size - tolerated)
  is_clean = 2 * (matched + tolerated) == rows.size
  expect verdict(day)
    == if rows.is_empty() { "idle" } else if is_clean { "clean" } else { "unclean" }
  if not rows.is_empty() {
    rate = 2 * matched * 10_000 / rows.size
    expect manager().get(day).contains("\"match_rate\":{rate / 100}.{(rate % 100).zero_pad(2)},")
  }

  listed = manager().get("{day}/groups")
  expect listed.int_at("total") == Set.of(different.map(pair => field_model.group_of(pair))).size
  var ungrouped = copy different, largest = different.size
  for at in 0..listed.int_at("total") {
    features = listed.json_at("groups.{at}.differences")
    members = ungrouped.filter(pair => field_model.group_of(pair) == features)
    ungrouped.retain(pair => field_model.group_of(pair) != features)
    accepted = members.count(pair => field_model.is_tolerated(pair, allowed))
    expect listed.int_at("groups.{at}.pairs") == members.size <= largest
    expect listed.int_at("groups.{at}.tolerated") == accepted
    largest = members.size

    shown = analyst().get("{day}/pairs?group={listed.text_at("groups.{at}.id")}")
    expect shown.int_at("items.size") == members.size
    expect shown.body.count(`"tolerated":true`) == accepted
  }

  expect ungrouped.is_empty()
}

test "two jobs compare and group as a plain model does, whatever the order and the batches" (
  all_partners: AllPartners,
  strays: Strays,
  batch_size: BatchSize,
  writings: [Writing; 2],
) {
  set_time_limit(5m)
  var rows = List<Row>()
  for at, partners in all_partners {
    key = Key { is_north: at % 2 == 0, account: at / 2 - 2 }
    rows.push(Row { system: :old, key, cells: partners.cells })
    rows.push(Row { system: :new, key, cells: partners.changed() })
  }

  rows.extend(strays)
  with_server(() => {
    var allowed = List.filled(2, List<Found>())
    for number, job in ["fee", "fees"] {
      expect define(two_part_job(writings[number]), job).status() == 201
      day = day_in(:february, 1, job)
      (order, size) = if number == 0 { (rows, batch_size) } else { (rows.reversed(), 100) }
      for batch in order.chunks(size) {
        for system in [System.all[number], System.all[number].other()] {
          own = batch.filter(row => row.system == system).map(row => row.written(writings[number]))
          if not own.is_empty() { send(system, day, own) }
        }
      }

      for system in System.all {
        expect close(system, day, rows.count(row => row.system == system)).status() == 200
      }

      for partners in all_partners {
        for found in field_model.differences(partners.cells, partners.changed()) {
          if respond(job, found, partners.responses[number]) is some(limit) {
            allowed[number].push(limit)
          }
        }
      }
    }

    expect_same_comparison(day_in(:february, 1, job: "fee"), rows, allowed[0])
    expect_same_comparison(day_in(:february, 1, job: "fees"), rows, allowed[1])
  })
}
