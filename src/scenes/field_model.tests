// A slow, plain version of how one day's records are compared and grouped, written from README.md's
// words. It knows what each field means before it's written, so it reads no text, and it calls none
// of the server's code.
import json
import ./systems { System }

// An amount is in cents, a date is in days after 27 February of a leap year, and a name is a choice
// of `names`.
pub type Cell = blank | garbled | value(Small)
pub type Small = Int where -2 <= it <= 2

pub data Cells { amount: Cell, due: Cell, name: Cell }
pub data Key { is_north: Bool, account: Small }
pub data Row { system: System, key: Key, cells: Cells }

const names: List<Text> = ["Ann", "ANN", "Bo", "bo", "Ann Lee"]

// How a job's two systems write their amounts and dates.
pub type Writing = plain | overpunch_and_exponent | cr_and_short_years

// The `amount` and `due` of a job's definition.
pub fn Writing.fields(self) -> Str {
  match self {
    :plain => `
      "amount": {"type": "number", "old_places": 2},
      "due": {"type": "date", "old_format": "YYYYDDD", "new_format": "DD/MM/YYYY"}
      `
    :overpunch_and_exponent => `
      "amount": {"type": "number", "old_places": 2, "old_notation": "overpunch", "new_notation": "exponent"},
      "due": {"type": "date", "old_format": "YYDDD", "old_first_year": 1928}
      `
    :cr_and_short_years => `
      "amount": {"type": "number", "old_places": 2, "old_notation": "cr", "new_notation": "cr"},
      "due": {"type": "date", "old_format": "YYDDD", "new_format": "YYMMDD",
        "old_first_year": 1829, "new_first_year": 1900}
      `
  }
}

// These list the values from -2 to 2.
table amounts_in(writing: Writing, system: System) -> [Str; 5] {
  :plain                  | :old => ["002-", "-001", "000", "001", "+02"]
  :plain                  | :new => ["-0.02", "-.010", "0", "0.01", "0.02"]
  :overpunch_and_exponent | :old => ["00K", "J", `00}`, "001", "0B"]
  :overpunch_and_exponent | :new => ["-2E-2", "-.1e-1", "0E-8", "0.01", "0.002E+1"]
  :cr_and_short_years     | :old => ["002CR", "1 CR", "000CR", "001", "+02"]
  :cr_and_short_years     | :new => ["0.02 CR", "-.01", "0", "0.01", "0.02"]
}

table dates_in(writing: Writing, system: System) -> [Str; 5] {
  :plain                  | :old => ["2028056", "2028057", "2028058", "2028059", "2028060"]
  :plain                  | :new => ["25/02/2028", "26/02/2028", "27/02/2028", "28/02/2028", "29/02/2028"]
  _                       | :old => ["28056", "28057", "28058", "28059", "28060"]
  :overpunch_and_exponent | :new => ["1928-02-25", "1928-02-26", "1928-02-27", "1928-02-28", "1928-02-29"]
  :cr_and_short_years     | :new => ["280225", "280226", "280227", "280228", "280229"]
}

pub fn Row.written(self, writing: Writing) -> Text {
  (amounts, dates) = (amounts_in(writing, @system), dates_in(writing, @system))
  padding = if @system is :old { " \0" } else { "" }
  var record = json.object()
    .put("branch", "{if @key.is_north { "N" } else { "N1" }}{padding}")
    .put(
      "account",
      "{if @system is :old { "00" } else { "" }}{[1, 11, 10, 0, 2][@key.account + 2]}",
    )

  fields = [
    ("name", @cells.name, names.map(name => "{name}")),
    ("due", @cells.due, dates.map(date => "{date}")),
    ("amount", @cells.amount, amounts.map(amount => "{amount}")),
  ]

  for (name, cell, texts) in fields {
    match cell {
      :blank => if @system is :old {
        record = record.put(name, if name == "due" { "0000000" } else { "  " })
      }
      :garbled => record = record.put(name, "?{padding}")
      :value(n) => record = record.put(name, "{texts[n + 2]}{padding}")
    }
  }

  record.finish()
}

pub data Found { field: Text, kind: Text, gap: Int }

fn compare(field: Str, first: Cell, second: Cell) -> Found? {
  if first == second { return none }
  if field != "name" and (first is :garbled or second is :garbled) {
    return Found { field, kind: "unreadable", gap: 0 }
  }

  if first is :blank { return Found { field, kind: "blank_in_old", gap: 0 } }
  if second is :blank { return Found { field, kind: "blank_in_new", gap: 0 } }
  (:value(a), :value(b)) = (first, second) else return Found { field, kind: "text", gap: 0 }
  if field == "name" {
    is_same_name = names[a + 2].lower_ascii() == names[b + 2].lower_ascii()
    return Found { field, kind: if is_same_name { "letter_case" } else { "text" }, gap: 0 }
  }

  kind = if field == "due" { "date" } else if a == -b { "sign" } else { "amount" }
  Found { field, kind, gap: (a - b).abs() }
}

pub fn differences(first: Cells, second: Cells) -> List<Found> {
  [
    compare("amount", first.amount, second.amount),
    compare("due", first.due, second.due),
    compare("name", first.name, second.name),
  ].filter_map(found => found)
}

fn under(rows: [Row], key: Key, system: System) -> List<Row> {
  rows.filter(row => row.key == key and row.system == system)
}

// The differences of each key that has exactly one record from each system.
pub fn compared_pairs(rows: [Row]) -> List<List<Found>> {
  rows.filter(row => row.system is :old).filter_map(row => {
    ([_], [partner]) = (under(rows, row.key, :old), under(rows, row.key, :new)) else return none
    differences(row.cells, partner.cells)
  })
}

pub fn duplicated(rows: [Row], system: System) -> Int {
  rows.count(row => {
    row.system == system and System.all.any(each => under(rows, row.key, each).size > 1)
  })
}

// A tolerance is written as the widest difference that it accepts.
pub fn is_tolerated(pair: [Found], allowed: [Found]) -> Bool {
  pair.all(found => {
    allowed.any(
      limit => limit.field == found.field and limit.kind == found.kind and found.gap <= limit.gap
    )
  })
}

pub fn group_of(pair: [Found]) -> Text {
  json.encode(pair.map(found => Map.of_pairs([("field", found.field), ("kind", found.kind)])))
}
