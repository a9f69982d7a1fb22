// How each system writes a field, and what its text means once that's taken away.
import json { Json }
import time
import zone
import ./number { Number, Places }
import ./side { Side }

// A `code` is text that may be padded with leading zeros, such as an account's number.
pub type Field = text | code | number(NumberFormats) | date(DateFormats)
pub Field is Json { tag = :member("type") }

pub data NumberFormats { old_places: Places = 0, new_places: Places = 0 }

pub data DateFormats {
  old_format: DateFormat = "YYYY-MM-DD",
  new_format: DateFormat = "YYYY-MM-DD",
}

pub type DateFormat = Text where date_patterns.has(it), "isn't a known format, such as YYYYMMDD"

// Patterns come from this list, since one that read a time of day would then ignore it.
const date_patterns: Map<Text, Text> = Map.of_pairs([
  ("YYYY-MM-DD", "%Y-%m-%d"),
  ("YYYYMMDD", "%Y%m%d"),
  ("YYMMDD", "%y%m%d"),
  ("YYYYDDD", "%Y%j"),
  ("YYDDD", "%y%j"),
  ("DDMMYYYY", "%d%m%Y"),
  ("MMDDYYYY", "%m%d%Y"),
  ("DD/MM/YYYY", "%d/%m/%Y"),
  ("MM/DD/YYYY", "%m/%d/%Y"),
  ("DD.MM.YYYY", "%d.%m.%Y"),
])

pub type Value = blank | text(Text) | number(Number) | date(time.Date) | unreadable(Unreadable)

// The same digits mean something else in another format, even if we can't read them. So they keep
// their sender's format, and only a placeholder, such as N/A or a date of nines, has none.
pub data Unreadable { text: Text, format: Format? }
pub type Format = places(Places) | date(DateFormat)

// A mainframe fills a field with spaces or with zero bytes, which it calls low-values.
const padding = ascii_set(" \0")
const zero_date = ascii_set("0-/.")

pub fn Field.normalize(self, side: Side, sent: Str) -> Value {
  text = sent.trim_chars(padding)
  if text.is_empty() { return :blank }

  match self {
    :text => :text(text)
    :code => {
      significant = text[text.skip(0, "0")..]
      :text(if significant.is_empty() { "0" } else { significant })
    }
    :number(formats) =>
      read_number(text, if side is :legacy { formats.old_places } else { formats.new_places })
    :date(formats) =>
      read_date(text, if side is :legacy { formats.old_format } else { formats.new_format })
  }
}

fn read_number(text: Str, places: Places) -> Value {
  if number.parse(text, places) is some(parsed) { return :number(parsed) }

  is_placeholder = not text.bytes.any(byte => byte.is_digit())
  :unreadable(Unreadable { text, format: if is_placeholder { none } else { :places(places) } })
}

// A date that's all zeros is how a mainframe says that there's none.
fn read_date(text: Str, format: DateFormat) -> Value {
  if text.starts_with("0") and text.skip(0, zero_date) == text.size { return :blank }

  pattern = date_patterns.get(format) else panic("a DateFormat has a pattern")
  if zone.parse(pattern, text) is some(parsed) { return :date(parsed.local_time().date) }

  is_placeholder = not text.bytes.any(byte => byte.is_digit() and byte != '9')
  :unreadable(Unreadable { text, format: if is_placeholder { none } else { :date(format) } })
}

pub Value is Shown {
  fn text(self) -> Text {
    match self {
      :blank => ""
      :text(text) => text
      :unreadable(sent) => sent.text
      :number(number) => "{number}"
      :date(date) => "{date}"
    }
  }
}
