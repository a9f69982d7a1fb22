import ./field { DateFormats, NumberFormats }

fn payments() -> Layout {
  Layout {
    key: ["account", "due"],
    fields: Map.of_pairs([
      ("account", Field.code),
      ("due", Field.date(DateFormats { old_format: "YYYYDDD" })),
      ("amount", Field.number(NumberFormats { old_places: 2 })),
    ]),
  }
}

fn record(text: Str) -> Record { json.decode<Record>(text) }

fn compared(legacy: Str, replacement: Str) -> Text {
  found = payments().differences(record(legacy), record(replacement))
  found.map(each => "{each.field} {each.kind} {each.gap}").join(", ")
}

test "records that differ only in how they're written have one key and no differences" {
  legacy = `{"account":"00042","due":"2027032","amount":"0001250-","name":"Ann   ","memo":"  "}`
  replacement = `{"name":"Ann","amount":"-12.5","due":"2027-02-01","account":"42"}`
  expect compared(legacy, replacement) == ""
  expect payments().key_of(:legacy, record(legacy)) == `["42","2027-02-01"]`
  expect payments().key_of(:replacement, record(replacement)) == `["42","2027-02-01"]`
}

test "a key's parts don't run together" {
  layout = Layout { key: ["a", "b"], fields: Map() }
  expect layout.key_of(:legacy, record(`{"a":"x\",\"y","b":"z"}`))
    != layout.key_of(:legacy, record(`{"a":"x","b":"y\",\"z"}`))
}

test "each kind of difference is told apart" {
  expect compared(`{"amount":"1250"}`, `{"amount":"12.51"}`) == "amount amount 0.01"
  expect compared(`{"amount":"1250"}`, `{"amount":"-12.50"}`) == "amount sign 25"
  expect compared(`{"due":"2027001"}`, `{"due":"2026-12-29"}`) == "due date 3"
  expect compared(`{"name":"ANN"}`, `{"name":"Ann"}`) == "name letter_case 0"
  expect compared(`{"name":"Ann"}`, `{"name":"Anne"}`) == "name text 0"
  expect compared(`{"amount":"000"}`, `{}`) == "amount blank_in_new 0"
  expect compared(`{}`, `{"extra":"x"}`) == "extra blank_in_old 0"
  expect compared(`{"amount":"12X"}`, each(`{"amount":"12"}`, `{}`)) == "amount unreadable 0"
}

test "the same digits differ if only one system implies places" {
  expect compared(`{"amount":"1250"}`, `{"amount":"1250"}`) == "amount amount 1237.5"
}

test "unreadable text matches only the same unreadable text" {
  expect compared(`{"amount":"N/A "}`, `{"amount":"N/A"}`) == ""
  expect compared(`{"amount":"N/A"}`, `{"amount":"n/a"}`) == "amount unreadable 0"
}

test "differences are in the order of their fields" {
  expect compared(`{"z":"1","b":"1"}`, `{"a":"2","z":"2"}`)
    == "a blank_in_old 0, b blank_in_new 0, z text 0"
}

test "the furthest numbers and dates have a gap" {
  nines = "9".repeat(19)
  expect compared(`{"due":"0000001"}`, `{"due":"9999-12-31"}`) == "due date 3652424"
  expect compared("\{\"amount\":\"{nines}00\"}", "\{\"amount\":\"-{nines}\"}")
    == "amount sign 19999999999999999998"
}
