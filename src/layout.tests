import time { Date }
import ./field { DateFormats, NumberFormats }
import ./number { Gap }

fn payments() -> Layout {
  Layout {
    key: ["account", "due"],
    fields: Map.of_pairs([
      ("account", Field.code),
      ("due", Field.date(DateFormats { old_format: "YYYYDDD" })),
      ("amount", Field.number(NumberFormats { old_places: 2 })),
    ]),
  }
}

fn record(text: Str) -> Record { json.decode<Record>(text) }

fn compared(legacy: Str, replacement: Str) -> Text {
  found = payments().differences(record(legacy), record(replacement))
  found.map(each => "{each.field} {each.kind} {each.gap}").join(", ")
}

test "records that differ only in how they're written have one key and no differences" {
  legacy = `{"account":"00042","due":"2027032","amount":"0001250-","name":"Ann   ","memo":"  "}`
  replacement = `{"name":"Ann","amount":"-12.5","due":"2027-02-01","account":"42"}`
  expect compared(legacy, replacement) == ""
  expect payments().key_of(:legacy, record(legacy)) == `["42","2027-02-01"]`
  expect payments().key_of(:replacement, record(replacement)) == `["42","2027-02-01"]`
}

test "a key's parts don't run together" {
  layout = Layout { key: ["a", "b"], fields: Map() }
  expect layout.key_of(:legacy, record(`{"a":"x\",\"y","b":"z"}`))
    != layout.key_of(:legacy, record(`{"a":"x","b":"y\",\"z"}`))
}

test "each kind of difference is told apart" {
  expect compared(`{"amount":"1250"}`, `{"amount":"12.51"}`) == "amount amount 0.01"
  expect compared(`{"amount":"1250"}`, `{"amount":"-12.50"}`) == "amount sign 25"
  expect compared(`{"due":"2027001"}`, `{"due":"2026-12-29"}`) == "due date 3"
  expect compared(`{"name":"ANN"}`, `{"name":"Ann"}`) == "name letter_case 0"
  expect compared(`{"name":"Ann"}`, `{"name":"Anne"}`) == "name text 0"
  expect compared(`{"amount":"000"}`, `{}`) == "amount blank_in_new 0"
  expect compared(`{}`, `{"extra":"x"}`) == "extra blank_in_old 0"
  expect compared(`{"amount":"12X"}`, each(`{"amount":"12"}`, `{}`)) == "amount unreadable 0"
}

test "the same digits differ if only one system implies places" {
  expect compared(`{"amount":"1250"}`, `{"amount":"1250"}`) == "amount amount 1237.5"
}

test "unreadable text matches only the same unreadable text" {
  expect compared(`{"amount":"N/A "}`, `{"amount":"N/A"}`) == ""
  expect compared(`{"amount":"N/A"}`, `{"amount":"n/a"}`) == "amount unreadable 0"
}

test "differences are in the order of their fields" {
  expect compared(`{"z":"1","b":"1"}`, `{"a":"2","z":"2"}`)
    == "a blank_in_old 0, b blank_in_new 0, z text 0"
}

test "the furthest numbers and dates have a gap" {
  nines = "9".repeat(19)
  expect compared(`{"due":"0000001"}`, `{"due":"9999-12-31"}`) == "due date 3652424"
  expect compared("\{\"amount\":\"{nines}00\"}", "\{\"amount\":\"-{nines}\"}")
    == "amount sign 19999999999999999998"
}

type Days = Int where -800 <= it <= 800

test "the gap between two dates is the days from one to the other" (start: Days, days: Days) {
  // The dates are on both sides of 2100, which isn't a leap year.
  due = Date { year: 2100, month: 1, day: 1 }.plus_days(start) else panic("that's a date")
  other = due.plus_days(days) else panic("that's a date")
  found = payments().differences(
    Map.of_pairs([("due", "{due.year}{due.day_of_year().zero_pad(3)}")]),
    Map.of_pairs([("due", "{other}")]),
  )

  gap = Gap.whole(u32(days.abs()))
  expect found == if days == 0 { [] } else { [Difference { field: "due", kind: :date, gap }] }
}

// What a key of five fields means. The values are chosen to be mistaken for each other.
data Meaning { branch: Choice, name: Choice, account: Choice, cents: Choice, due: Choice }
type Choice = Int where 0 <= it <= 4

fn five_part_key() -> Layout {
  Layout { ..payments(), key: ["branch", "name", "account", "amount", "due"] }
}

fn written_by(side: Side, meaning: Meaning) -> Record {
  texts = ["", "a", "A", `a","a`, "aa"]
  (padding, accounts, amounts, dates) = if side is :legacy {
    (
      " \0",
      ["", "0000", "0001", "0010", "010A"],
      ["", "0000-", "0010", "0010-", "+1000"],
      ["0000000", "2027011", "2027305", "2028011", "1927011"],
    )
  } else {
    (
      "",
      ["", "0", "1", "10", "10A"],
      ["", "0", "0.10", "-.1", "10"],
      ["", "2027-01-11", "2027-11-01", "2028-01-11", "1927-01-11"],
    )
  }

  Map.of_pairs([
    ("branch", "{texts[meaning.branch]}{padding}"),
    ("name", "{padding}{texts[meaning.name]}"),
    ("account", "{accounts[meaning.account]}{padding}"),
    ("amount", "{padding}{amounts[meaning.cents]}"),
    ("due", "{dates[meaning.due]}{padding}"),
    ("memo", side.name),
  ])
}

test "two records have one key exactly when each part of it means the same" (
  a: Meaning,
  b: Meaning,
) {
  others = [
    a,
    b,
    Meaning { ..a, branch: b.branch },
    Meaning { ..a, name: b.name },
    Meaning { ..a, account: b.account },
    Meaning { ..a, cents: b.cents },
    Meaning { ..a, due: b.due },
    Meaning { ..a, branch: a.name, name: a.branch },
  ]

  key = five_part_key().key_of(:legacy, written_by(:legacy, a))
  for other in others {
    for side in Side.all {
      expect (five_part_key().key_of(side, written_by(side, other)) == key) == (other == a)
    }
  }
}

test "a key that's unreadable may find a partner by its text, but doesn't match it" {
  sent = `{"account":"1","due":"2027-02-01"}`
  expect payments().key_of(:legacy, record(sent)) == payments().key_of(:replacement, record(sent))
  expect compared(sent, sent) == "due unreadable 0"
}
