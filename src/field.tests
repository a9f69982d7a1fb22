fn old_date(format: DateFormat, sent: Str) -> Value {
  Field.date(DateFormats { old_format: format }).normalize(:legacy, sent)
}

test "text loses its padding, and nothing else" {
  expect Field.text.normalize(:legacy, "  Ann  Lee \0\0") == :text("Ann  Lee")
  expect Field.text.normalize(:legacy, "007") == :text("007")
}

test "a code also loses its leading zeros" {
  expect Field.code.normalize(:legacy, " 000A100 ") == :text("A100")
  expect Field.code.normalize(:legacy, "0000") == :text("0")
}

test "padding alone is blank, which isn't zero" {
  amount = Field.number(NumberFormats {})
  expect amount.normalize(:legacy, each("", "   ", "\0\0")) == :blank
  expect amount.normalize(:legacy, "000") is :number(_)
}

test "each system has its own implied places" {
  amount = Field.number(NumberFormats { old_places: 2, new_places: 4 })
  expect "{amount.normalize(:legacy, "12345")}" == "123.45"
  expect "{amount.normalize(:replacement, "12345")}" == "1.2345"
  expect amount.normalize(:legacy, " 12X ")
    == :unreadable(Unreadable { text: "12X", format: :number(2, :plain) })
}

test "each date format is read" {
  examples: List<(DateFormat, Text)> = [
    ("YYYY-MM-DD", "2028-03-01"),
    ("YYYYMMDD", "20280301"),
    ("YYMMDD", "280301"),
    ("YYYYDDD", "2028061"),
    ("YYDDD", "28061"),
    ("DDMMYYYY", "01032028"),
    ("MMDDYYYY", "03012028"),
    ("DD/MM/YYYY", "01/03/2028"),
    ("MM/DD/YYYY", "03/01/2028"),
    ("DD.MM.YYYY", "01.03.2028"),
  ]

  expect examples.size == date_patterns.size
  for (format, sent) in examples {
    expect old_date(format, sent) is :date(date) and "{date}" == "2028-03-01"
  }
}

test "each system has its own date format" {
  due = Field.date(DateFormats { old_format: "DDMMYYYY", new_format: "MMDDYYYY" })
  expect due.normalize(:legacy, "01022027") == due.normalize(:replacement, "02012027")
}

test "a year of two digits is from 1969 to 2068 by default" {
  expect "{old_date("YYMMDD", "690101")}" == "1969-01-01"
  expect "{old_date("YYMMDD", "681231")}" == "2068-12-31"
}

test "a default first year reads as one that's spelled out" (field: Field, side: Side, sent: Text) {
  for kind in [field, Field.date(DateFormats { old_format: "YYMMDD", new_format: "YYDDD" })] {
    for text in [sent, "550304", "55063", "55-03-04"] {
      expect kind.with_defaults().normalize(side, text) == kind.normalize(side, text)
    }
  }
}

test "a date that doesn't exist is unreadable, and one of zeros is blank" {
  expect old_date("YYYYMMDD", each("20270229", "2027011", "202701011", "99999999"))
    is :unreadable(_)
  expect old_date("YYYYDDD", each("2027366", "2027000")) is :unreadable(_)
  expect old_date("YYYY-MM-DD", each("2027-01-05T10:00", "-")) is :unreadable(_)
  expect old_date("YYYYMMDD", "00000000") == :blank
  expect old_date("YYYY-MM-DD", "0000-00-00") == :blank
}

test "padding never changes a value" (field: Field, side: Side, sent: Text) {
  for kind in [field, Field.date(DateFormats { old_format: "YYDDD" })] {
    expect kind.normalize(side, "  {sent} \0") == kind.normalize(side, sent)
  }
}

// Writes a date as the format's name spells it, without the library that reads it.
fn written(format: Str, year: Int, month: Int, day: Int) -> Text {
  format
    .replace("YYYY", year.zero_pad(4))
    .replace("YY", (year % 100).zero_pad(2))
    .replace("MM", month.zero_pad(2))
    .replace("DDD", (month_lengths(year).first_items(max(month - 1, 0)).sum() + day).zero_pad(3))
    .replace("DD", day.zero_pad(2))
}

fn month_lengths(year: Int) -> List<Int> {
  is_leap = year % 4 == 0 and (year % 100 != 0 or year % 400 == 0)
  [31, if is_leap { 29 } else { 28 }, 31, 30, 31, 30, 31, 31, 30, 31, 30, 31]
}

type Year = Int where 1 <= it <= 9_999

// The year that this format can write, of those that end in the same two digits.
fn year_for(format: Str, year: Year) -> Int {
  if format.contains("YYYY") { year } else { 1969 + (year + 31) % 100 }
}

// Each day of a year is read, and so are the days and months just outside it.
fn expect_each_day(field: Field, side: Side, format: Str, year: Int) {
  for month in 0..=13 {
    length = month_lengths(year).get(month - 1) else 0
    for day in 0..=32 {
      sent = written(format, year, month, day)
      value = field.normalize(side, sent)
      if 1 <= day <= length {
        expect "{value}" == written("YYYY-MM-DD", year, month, day)
        expect value is :date(_)
      } else if sent.bytes.all(digit => digit == '0') {
        expect value == :blank
      } else if format.contains("MM") or (month, day) is (1, 0) | (12, 32) {
        expect value is :unreadable(kept) and kept.text == sent
      }
    }
  }
}

fn expect_whole_year(drawn: Year) {
  for name, _ in date_patterns {
    format = DateFormat.of(name) else panic("that's a format")
    field = Field.date(DateFormats { old_format: format })
    expect_each_day(field, :legacy, format, year_for(format, drawn))
  }
}

test "every date is read in every format, and no other day is" (year: Year) {
  expect_whole_year(year)
}

test "so are those of leap years, centuries and the ends of each range" {
  expect_whole_year(each(1, 1900, 1969, 2000, 2028, 2068, 2100, 9999))
}

type Start = Int where 1_800 <= it <= 2_100
type YearsLater = Int where 0 <= it <= 99

// A field as an analyst defines it, in which both systems write years with two digits.
fn with_first_years(format: Str, old_first: Start, new_first: Start) -> Field {
  definition = json.object()
    .put("type", "date")
    .put("old_format", format)
    .put("new_format", format)
    .put("old_first_year", old_first)
    .put("new_first_year", new_first)

  json.decode<Field>(definition.finish())
}

fn expect_own_years(old_first: Start, new_first: Start, later: YearsLater) {
  for format in ["YYMMDD", "YYDDD"] {
    field = with_first_years(format, old_first, new_first)
    expect_each_day(field, :legacy, format, old_first + later)
    expect_each_day(field, :replacement, format, new_first + later)
  }
}

test "each date in a system's own hundred years is read as itself, whatever the other's are" (
  old_first: Start,
  new_first: Start,
  later: YearsLater,
) {
  expect_own_years(old_first, new_first, later)
}

test "so are those at the ends of the hundred years, and in years that end a century" {
  expect_own_years(each(1800, 1900, 1901, 2000), each(1999, 2001, 2100), each(0, 1, 99))
}

type Digit = Int where 0 <= it <= 9

test "two runs of digits are never read as the same date" (digits: [Digit; 9]) {
  for name, _ in date_patterns {
    format = DateFormat.of(name) else panic("that's a format")
    for size in 1..=digits.size {
      sent = digits[..size].map(digit => "{digit}").join("")
      match old_date(format, sent) {
        :date(date) => expect written(format, date.year, date.month, date.day) == sent
        :blank => expect digits[..size].sum() == 0
        else => expect old_date(format, sent) is :unreadable(kept) and kept.text == sent
      }
    }
  }
}

fn matches_itself(field: Field, sent: Str) -> Bool {
  field.normalize(:legacy, sent) == field.normalize(:replacement, sent)
}

type Digits = Int where it >= 1

test "an amount's digits match only with the same places, whether or not they can be read" (
  digits: Digits,
  old_places: Places,
  other_places: Places,
) {
  notations = ["#", "#-", "#CR", "(#)", "#\{", "#R", "#e3", "#,000", "£#", "#{"0".repeat(40)}"]
  for new_places in [old_places, other_places] {
    amount = Field.number(NumberFormats { old_places, new_places })
    for notation in notations {
      expect matches_itself(amount, notation.replace("#", "{digits}")) == (old_places == new_places)
    }
  }
}

type Month = Int where 1 <= it <= 12

test "a date's digits match only in the same order, whether or not they can be read" (
  year: Year,
  month: Month,
) {
  day = month % 12 + 1
  for notation in ["DDMMYYYY", "DD/MM/YYYY", "DD-MM-YY", "DDMMYYYY 10:00"] {
    sent = written(notation, year, month, day)
    day_first = DateFormats { old_format: "DDMMYYYY", new_format: "DDMMYYYY" }
    expect matches_itself(:date(day_first), sent)
    expect not matches_itself(:date(DateFormats { ..day_first, new_format: "MMDDYYYY" }), sent)
  }
}

test "a date that can't be read matches only with the same first year, unless it's a placeholder" (
  old_first: Start,
  other_first: Start,
) {
  for new_first in [old_first, other_first] {
    for format in ["YYMMDD", "YYDDD"] {
      due = with_first_years(format, old_first, new_first)
      for sent in ["55-03-04", "551399", "5"] {
        expect matches_itself(due, sent) == (old_first == new_first)
      }

      for sent in ["N/A", "999999", "99999"] { expect matches_itself(due, sent) }
    }
  }
}

test "a placeholder that no format could change matches itself" (places: NumberFormats) {
  due = Field.date(DateFormats { old_format: "YYYYMMDD" })
  for sent in ["N/A", "****"] {
    expect matches_itself(:number(places), sent) and matches_itself(due, sent)
  }

  expect matches_itself(due, "99999999")
}
