// These tests read amounts through a field that's defined as an analyst would define it.
import json
import ./field { Field }
import ./number { Number, Places }
import ./side { Side }

type Style = plain | overpunch | cr | exponent

// How one system writes its amounts.
data Writer { style: Style, implied: Places }

fn Writer.places(self) -> Places {
  if @style is :exponent { 0 } else { @implied }
}

fn amount_field(legacy: Writer, replacement: Writer) -> Field {
  definition = json.object()
    .put("type", "number")
    .put("old_notation", legacy.style.name)
    .put("old_places", legacy.places())
    .put("new_notation", replacement.style.name)
    .put("new_places", replacement.places())

  json.decode<Field>(definition.finish())
}

fn amount(field: Field, side: Side, sent: Str) -> Number? {
  if field.normalize(side, sent) is :number(found) { found } else { none }
}

const punches: List<Text> = [`{ABCDEFGHI`, `}JKLMNOPQR`]

// The most of an amount that a system with these places can write.
fn Writer.shortened(self, drawn: Number) -> Number {
  if @style is not :overpunch and @places() == 0 { return drawn }
  Number { units: drawn.units - drawn.units % 10.pow(18 - @places()) }
}

type Power = Int where -999 <= it <= 999

// Writes the digits with their point moved so that they need this power of ten.
fn with_exponent(units: i128, power: Power) -> Text {
  digits = "{units}".trim_prefix("-").pad_start(1_040, '0') + "0".repeat(1_000)
  point = 1_040 - 18 - power
  mantissa = "{digits[..point]}.{digits[point..]}".trim_chars("0")
  "{if units < 0 { "-" } else { "" }}{if units == 0 { "0" } else { mantissa }}E{power}"
}

fn Writer.written(self, value: Number, power: Power) -> Text {
  digits = "{value.units.abs() / 10.pow(18 - @places())}"
  unsigned = if @places() == 0 { "{Number { units: value.units.abs() }}" } else { digits }
  match @style {
    :plain => if value.units < 0 { "{unsigned}-" } else { unsigned }
    :cr => if value.units < 0 { "{unsigned}{" ".repeat(power.abs() % 3)}CR" } else { unsigned }
    :exponent => with_exponent(value.units, power)
    :overpunch => {
      last = digits[digits.size - 1] - '0'
      "00{digits[..digits.size - 1]}{Char(punches[if value.units < 0 { 1 } else { 0 }][last])}"
    }
  }
}

test "every amount is read as itself in its system's notation, whatever the other system's is" (
  drawn: Number,
  implied: Places,
  other: Writer,
  power: Power,
) {
  for style in Style.all {
    writer = Writer { style, implied }
    value = writer.shortened(drawn)
    sent = writer.written(value, power)
    expect amount(amount_field(writer, other), :legacy, sent) == value
    expect amount(amount_field(other, writer), :replacement, sent) == value
  }
}

type FewDigits = Int where 1 <= it <= 999_999

test "an exponent's result is read only if it has at most 19 whole digits and 18 places" (
  digits: FewDigits,
) {
  writer = Writer { style: :exponent, implied: 0 }
  field = amount_field(writer, writer)
  zeros = "{digits}".size - "{digits}".trim_chars("0").size
  for power in -999..=999 {
    fits = "{digits}".size + power <= 19 and power + zeros >= -18
    expect (amount(field, :legacy, "{digits}E{power}") is not none) == fits
  }
}

// A slow reader for short texts, from README.md's words. It tries each place where a notation's
// ending could begin, and shares only the plain reading with the server.
fn slowly_read(writer: Writer, sent: Str) -> Number? {
  places = writer.places()
  if number.parse(sent, places) is some(plain) { return plain }

  for at in 0..sent.size {
    (front, ending) = (sent[..at], sent[at..])
    found = match writer.style {
      :plain => none
      :overpunch => slowly_punched(front, ending, places)
      :cr => if ending == "CR" and not front.has('-') and not front.has('+') {
        number.parse(front, places).map(unsigned => Number { units: -unsigned.units })
      } else {
        none
      }
      :exponent => slowly_scaled(front, ending)
    }

    if found is not none { return found }
  }

  none
}

fn slowly_punched(front: Str, ending: Str, places: Places) -> Number? {
  if ending.size != 1 or not front.bytes.all(byte => byte.is_digit()) { return none }
  for row, sign in ["+", "-"] {
    if punches[row].find(ending[0]) is some(last) {
      return number.parse("{sign}{front}{last}", places)
    }
  }

  none
}

fn slowly_scaled(front: Str, ending: Str) -> Number? {
  if not (try front.bytes.last()).is_digit() and not front.ends_with(".") { return none }
  written_power = try (ending.strip_prefix("E") else ending.strip_prefix("e"))
  if written_power.bytes.count(byte => byte.is_digit()) > 3 { return none }

  power = try written_power.to_int()
  var units = (try number.parse(front, 0)).units
  for _ in 0..power.abs() {
    if power > 0 and units.abs() >= i128(10.pow(18)) * 10.pow(18) { return none }
    if power < 0 and units % 10 != 0 { return none }
    units = if power > 0 { units * 10 } else { units / 10 }
  }

  Number { units }
}

const pieces: List<Text> = ["0", "19", ".", "-", "+", " ", "E", "e", "CR", `{`, "R", "a"]

test "every short text is read as a slow reader does, or else is unreadable" {
  set_time_limit(120s)
  writer = Writer { style: each(Style.all), implied: each(0, 2) }
  field = amount_field(writer, Writer { style: :plain, implied: 0 })
  var texts: List<Text> = [""]
  for _ in 0..4 {
    texts = texts.flat_map(text => pieces.map(piece => text + piece))
    for text in texts {
      expect amount(field, :legacy, text) == slowly_read(writer, text.trim())
    }
  }
}

test "what neither system can read matches only in the same format, unless it's a placeholder" (
  legacy: Writer,
  other: Writer,
) {
  for replacement in [legacy, other, Writer { ..legacy, style: other.style }] {
    field = amount_field(legacy, replacement)
    is_same = (legacy.style, legacy.places()) == (replacement.style, replacement.places())
    for sent in ["12x", "1250DB", `-125{`, "1E19", "N/A", "CR", "****"] {
      is_placeholder = sent is "N/A" | "CR" | "****"
      expect (field.normalize(:legacy, sent) == field.normalize(:replacement, sent))
        == (is_same or is_placeholder)
    }
  }
}
