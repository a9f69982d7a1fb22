// These tests read amounts through a field that's defined as an analyst would define it.
import json
import ./field { Field }
import ./side { Side }

// How one system writes its amounts.
data Writer { notation: Notation, implied: Places }

fn Writer.places(self) -> Places {
  if @notation is :exponent { 0 } else { @implied }
}

fn amount_field(legacy: Writer, replacement: Writer) -> Field {
  definition = json.object()
    .put("type", "number")
    .put("old_notation", legacy.notation.name)
    .put("old_places", legacy.places())
    .put("new_notation", replacement.notation.name)
    .put("new_places", replacement.places())

  json.decode<Field>(definition.finish())
}

fn amount(field: Field, side: Side, sent: Str) -> Number? {
  if field.normalize(side, sent) is :number(found) { found } else { none }
}

const punches: List<Text> = [`{ABCDEFGHI`, `}JKLMNOPQR`]

// The most of an amount that a system with these places can write.
fn Writer.shortened(self, drawn: Number) -> Number {
  if @notation is not :overpunch and @places() == 0 { return drawn }
  Number { units: drawn.units - drawn.units % 10.pow(18 - @places()) }
}

type Power = Int where -999 <= it <= 999

// Writes the digits with their point moved so that they need this power of ten.
fn with_exponent(units: i128, power: Power) -> Text {
  digits = "{units}".trim_prefix("-").pad_start(1_040, '0') + "0".repeat(1_000)
  point = 1_040 - 18 - power
  mantissa = "{digits[..point]}.{digits[point..]}".trim_chars("0")
  "{if units < 0 { "-" } else { "" }}{if units == 0 { "0" } else { mantissa }}E{power}"
}

fn Writer.written(self, value: Number, power: Power) -> Text {
  digits = "{value.units.abs() / 10.pow(18 - @places())}"
  unsigned = if @places() == 0 { "{Number { units: value.units.abs() }}" } else { digits }
  match @notation {
    :plain => if value.units < 0 { "{unsigned}-" } else { unsigned }
    :cr => if value.units < 0 { "{unsigned}{" ".repeat(power.abs() % 3)}CR" } else { unsigned }
    :exponent => with_exponent(value.units, power)
    :overpunch => {
      last = digits[digits.size - 1] - '0'
      "00{digits[..digits.size - 1]}{Char(punches[if value.units < 0 { 1 } else { 0 }][last])}"
    }
  }
}

test "every amount is read as itself in its system's notation, whatever the other system's is" (
  drawn: Number,
  implied: Places,
  other: Writer,
  power: Power,
) {
  for notation in Notation.all {
    writer = Writer { notation, implied }
    value = writer.shortened(drawn)
    sent = writer.written(value, power)
    expect amount(amount_field(writer, other), :legacy, sent) == value
    expect amount(amount_field(other, writer), :replacement, sent) == value
  }
}

type FewDigits = Int where 1 <= it <= 999_999

test "an exponent's result is read only if it has at most 19 whole digits and 18 places" (
  digits: FewDigits,
) {
  writer = Writer { notation: :exponent, implied: 0 }
  field = amount_field(writer, writer)
  zeros = "{digits}".size - "{digits}".trim_chars("0").size
  for power in -999..=999 {
    fits = "{digits}".size + power <= 19 and power + zeros >= -18
    expect (amount(field, :legacy, "{digits}E{power}") is not none) == fits
  }
}

// A slow reader for short texts, from README.md's words. It tries each place where a notation's
// ending could begin, and shares only the plain reading with the server.
fn slowly_read(writer: Writer, sent: Str) -> Number? {
  places = writer.places()
  if number.parse(sent, places) is some(plain) { return plain }

  for at in 0..sent.size {
    (front, ending) = (sent[..at], sent[at..])
    found = match writer.notation {
      :plain => none
      :overpunch => slowly_punched(front, ending, places)
      :cr => if ending == "CR" and not front.has('-') and not front.has('+') {
        number.parse(front, places).map(unsigned => Number { units: -unsigned.units })
      } else {
        none
      }
      :exponent => slowly_scaled(front, ending)
    }

    if found is not none { return found }
  }

  none
}

fn slowly_punched(front: Str, ending: Str, places: Places) -> Number? {
  if ending.size != 1 or not front.bytes.all(byte => byte.is_digit()) { return none }
  for row, sign in ["+", "-"] {
    if punches[row].find(ending[0]) is some(last) {
      return number.parse("{sign}{front}{last}", places)
    }
  }

  none
}

fn slowly_scaled(front: Str, ending: Str) -> Number? {
  if not (try front.bytes.last()).is_digit() and not front.ends_with(".") { return none }
  written_power = try (ending.strip_prefix("E") else ending.strip_prefix("e"))
  if written_power.bytes.count(byte => byte.is_digit()) > 3 { return none }

  power = try written_power.to_int()
  var units = (try number.parse(front, 0)).units
  for _ in 0..power.abs() {
    if power > 0 and units.abs() >= i128(10.pow(18)) * 10.pow(18) { return none }
    if power < 0 and units % 10 != 0 { return none }
    units = if power > 0 { units * 10 } else { units / 10 }
  }

  Number { units }
}

const pieces: List<Text> = ["0", "19", ".", "-", "+", " ", "E", "e", "CR", `{`, "R", "a"]

test "every short text is read as a slow reader does, or else is unreadable" {
  set_time_limit(120s)
  writer = Writer { notation: each(Notation.all), implied: each(0, 2) }
  field = amount_field(writer, Writer { notation: :plain, implied: 0 })
  var texts: List<Text> = [""]
  for _ in 0..4 {
    texts = texts.flat_map(text => pieces.map(piece => text + piece))
    for text in texts {
      expect amount(field, :legacy, text) == slowly_read(writer, text.trim())
    }
  }
}

test "what neither system can read matches only in the same format, unless it's a placeholder" (
  legacy: Writer,
  other: Writer,
) {
  for replacement in [legacy, other, Writer { ..legacy, notation: other.notation }] {
    field = amount_field(legacy, replacement)
    is_same = (legacy.notation, legacy.places()) == (replacement.notation, replacement.places())
    for sent in ["12x", "1250DB", `-125{`, "1E19", "N/A", "CR", "****"] {
      is_placeholder = sent is "N/A" | "CR" | "****"
      expect (field.normalize(:legacy, sent) == field.normalize(:replacement, sent))
        == (is_same or is_placeholder)
    }
  }
}

fn shown(notation: Notation, text: Str) -> Text {
  notation.read(text, 0).map(found => "{found}") else "unreadable"
}

test "an exponent has one to three digits, and the limits on digits are for the result" {
  expect shown(:exponent, each("1E001", "1e+1", "+.1E2", "10.E-0")) == "10"
  expect shown(:exponent, each("1{"0".repeat(999)}E-999", ".{"0".repeat(998)}1E999")) == "1"
  expect shown(:exponent, each("0E999", "-0.0E-999")) == "0"
  expect shown(
    :exponent,
    each("1E0001", "1E1_0", "1E1.0", "1E+-1", "1E1E1", "1-E1", "1E1-", "é1E1"),
  ) == "unreadable"
  expect shown(:exponent, each("1.0000000000000000001E0", "{"1".repeat(40)}E-20")) == "unreadable"
}

test "tabs and line breaks around the digits are lost in every notation" {
  expect shown(:overpunch, "\t12J\r\n") == "-121"
  expect shown(:cr, "\t121\tCR") == "-121"
  expect shown(:exponent, "-\t1.21E2\r\n") == "-121"
}

test "an overpunch or CR doesn't lift the limits on digits" {
  nines = "9".repeat(18)
  expect shown(:overpunch, "{nines}R") == "-{nines}9" and shown(:cr, "{nines}9CR") == "-{nines}9"
  expect shown(:overpunch, "1{nines}R") == "unreadable"
  expect shown(:cr, each("1{nines}9CR", ".{nines}9CR")) == "unreadable"
}
