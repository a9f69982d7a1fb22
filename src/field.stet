// How each system writes a field, and what its text means once that's taken away.
import json { Json }
import time
import zone
import ./notation { Notation }
import ./number { Number, Places }
import ./side { Side }

// A `code` is text that may be padded with leading zeros, such as an account's number.
pub type Field = text | code | number(NumberFormats) | date(DateFormats)
pub Field is Json { tag = :member("type") }

pub data NumberFormats {
  old_places: Places = 0,
  new_places: Places = 0,
  old_notation: Notation = :plain,
  new_notation: Notation = :plain,
}
  where old_notation is not :exponent or old_places == 0, "an exponent can't have old_places",
    new_notation is not :exponent or new_places == 0, "an exponent can't have new_places"

pub data DateFormats {
  old_format: DateFormat = "YYYY-MM-DD",
  new_format: DateFormat = "YYYY-MM-DD",
  old_first_year: FirstYear? = none,
  new_first_year: FirstYear? = none,
}
  where old_first_year is none or has_short_year(old_format),
    "old_first_year needs a two-digit year",
    new_first_year is none or has_short_year(new_format), "new_first_year needs a two-digit year"

// A year of two digits is in the hundred years that start with this one.
pub type FirstYear = Int where 1_800 <= it <= 2_100
const default_first_year = 1_969  // Saved jobs that give none rely on this, so it can't change.

pub type DateFormat = Text where date_patterns.has(it), "isn't a known format, such as YYYYMMDD"

// Patterns come from this list, since one that read a time of day would then ignore it.
const date_patterns: Map<Text, Text> = Map.of_pairs([
  ("YYYY-MM-DD", "%Y-%m-%d"),
  ("YYYYMMDD", "%Y%m%d"),
  ("YYMMDD", "%y%m%d"),
  ("YYYYDDD", "%Y%j"),
  ("YYDDD", "%y%j"),
  ("DDMMYYYY", "%d%m%Y"),
  ("MMDDYYYY", "%m%d%Y"),
  ("DD/MM/YYYY", "%d/%m/%Y"),
  ("MM/DD/YYYY", "%m/%d/%Y"),
  ("DD.MM.YYYY", "%d.%m.%Y"),
])

// Each of these formats begins with its year.
fn has_short_year(format: Str) -> Bool { format is "YYMMDD" | "YYDDD" }

// Returns none if the system writes its years in full.
fn DateFormats.first_year(self, side: Side) -> FirstYear? {
  format = if side is :legacy { @old_format } else { @new_format }
  given = if side is :legacy { @old_first_year } else { @new_first_year }
  if has_short_year(format) { given else default_first_year } else { none }
}

// The same field, with each first year that it left to the default spelled out.
pub fn Field.with_defaults(self) -> Field {
  :date(formats) = self else return self
  :date(DateFormats {
    ..formats,
    old_first_year: formats.first_year(:legacy),
    new_first_year: formats.first_year(:replacement),
  })
}

pub type Value = blank | text(Text) | number(Number) | date(time.Date) | unreadable(Unreadable)

// The same digits mean something else in another format, even if we can't read them. So they keep
// their sender's format, and only a placeholder, such as N/A or a date of nines, has none.
pub data Unreadable { text: Text, format: Format? }
pub type Format = number(Places, Notation) | date(DateFormat, FirstYear?)

// A mainframe fills a field with spaces or with zero bytes, which it calls low-values.
const padding = ascii_set(" \0")
const zero_date = ascii_set("0-/.")

pub fn Field.normalize(self, side: Side, sent: Str) -> Value {
  text = sent.trim_chars(padding)
  if text.is_empty() { return :blank }

  match self {
    :text => :text(text)
    :code => {
      significant = text[text.skip(0, "0")..]
      :text(if significant.is_empty() { "0" } else { significant })
    }
    :number(formats) => match side {
      :legacy => read_number(text, formats.old_places, formats.old_notation)
      :replacement => read_number(text, formats.new_places, formats.new_notation)
    }
    :date(formats) => {
      format = if side is :legacy { formats.old_format } else { formats.new_format }
      read_date(text, format, formats.first_year(side))
    }
  }
}

// One system's settings never change how the other's values are read.
pub proof fn reads_by_own_settings(side: Side, a: Field, b: Field, sent: Str) {
  claim if is_same_for(side, a, b) { a.normalize(side, sent) == b.normalize(side, sent) }
}

spec fn is_same_for(side: Side, first: Field, second: Field) -> Bool {
  match (side, first, second) {
    (:legacy, :number(a), :number(b)) =>
      a.old_places == b.old_places and a.old_notation == b.old_notation
    (:replacement, :number(a), :number(b)) =>
      a.new_places == b.new_places and a.new_notation == b.new_notation
    (:legacy, :date(a), :date(b)) =>
      a.old_format == b.old_format and a.old_first_year == b.old_first_year
    (:replacement, :date(a), :date(b)) =>
      a.new_format == b.new_format and a.new_first_year == b.new_first_year
    else => first == second
  }
}

fn read_number(text: Str, places: Places, written_in: Notation) -> Value {
  if written_in.read(text, places) is some(parsed) { return :number(parsed) }

  is_placeholder = not text.bytes.any(byte => byte.is_digit())
  :unreadable(Unreadable {
    text,
    format: if is_placeholder { none } else { :number(places, written_in) },
  })
}

// A date that's all zeros is how a mainframe says that there's none.
fn read_date(text: Str, format: DateFormat, first_year: FirstYear?) -> Value {
  if text.starts_with("0") and text.skip(0, zero_date) == text.size { return :blank }
  if parse_date(text, format, first_year) is some(date) { return :date(date) }

  is_placeholder = not text.bytes.any(byte => byte.is_digit() and byte != '9')
  :unreadable(Unreadable {
    text,
    format: if is_placeholder { none } else { :date(format, first_year) },
  })
}

fn parse_date(text: Str, format: DateFormat, first_year: FirstYear?) -> time.Date? {
  pattern = date_patterns.get(format) else panic("a DateFormat has a pattern")
  first = first_year else return zone.parse(pattern, text)?.local_time().date

  // The century has to be known before the day is read, since 2000 has a leap day and 1900 doesn't.
  year = full_year(try text.first_bytes(2).parse_digits(10), first)
  zone.parse("%C{pattern}", "{year / 100}{text}")?.local_time().date
}

fn full_year(last_digits: Int, first: FirstYear) -> Int {
  claim first <= result < first + 100
  claim if 0 <= last_digits <= 99 { result % 100 == last_digits }

  first + (last_digits - first).floor_mod(100)
}

pub Value is Shown {
  fn text(self) -> Text {
    match self {
      :blank => ""
      :text(text) => text
      :unreadable(sent) => sent.text
      :number(number) => "{number}"
      :date(date) => "{date}"
    }
  }
}
