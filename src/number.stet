// Exact decimal numbers, read as either system writes them.

// A COBOL number usually has at most 18 digits, on either side of the point, and a card number 19.
// The gap between two of those may have 20.
const max_places = 18
const max_whole_digits = 20

const one: i128 = 1_000_000_000_000_000_000
const units_limit: i128 = one * one * 10

const powers_of_ten: List<Int> = List.filled_by(max_places + 1, power => 10.pow(power))

pub type Places = Int where 0 <= it <= max_places

// Every number has the same 18 places, so equal numbers are equal records.
pub data Number { units: i128 } where -units_limit < units < units_limit

// How far apart two numbers or two dates are. It has the places of a Number.
pub data Gap { units: i128 } where 0 <= units < 2 * units_limit

pub fn Gap.between(a: Number, b: Number) -> Gap {
  claim result.units == max(a.units - b.units, b.units - a.units)

  Gap { units: (a.units - b.units).abs() }
}

pub fn Gap.whole(count: u32) -> Gap { Gap { units: one * count } }

pub Number is Shown {
  fn text(self) -> Text { decimal_text(@units) }
}

pub Gap is Shown {
  fn text(self) -> Text { decimal_text(@units) }
}

// The store reads a saved gap by this too, so it has to take every one.
pub Gap is FromText {
  misfit = "must be a number in quotes, and not negative"
  fn read(text: Str) -> Gap? {
    units = try parse_units(text, 0)
    if 0 <= units < 2 * units_limit { Gap { units } } else { none }
  }
}

// Reads digits with an optional sign before or after them. The last `implied_places` digits are the
// fraction, and only a number without any may have a point. Returns none for anything else, and for
// a number that has too many digits to keep exactly, since rounding could hide a difference.
pub fn parse(text: Str, implied_places: Places) -> Number? {
  units = try parse_units(text, implied_places)
  if -units_limit < units < units_limit { Number { units } } else { none }
}

// Reads a number with no implied places, times ten to the `power`. Only the result has to fit, so
// the text may have more digits than `parse` takes.
pub fn parse_scaled(text: Str, power: Int) -> Number? {
  (is_negative, unsigned) = split_sign(text)
  (whole, fraction) = try split_point(unsigned, 0)
  digits = whole + fraction
  significant = digits.trim_chars("0")
  if significant.is_empty() { return Number { units: 0 } }

  whole_digits = whole.size - digits.skip(0, "0") + power
  places = significant.size - whole_digits
  if whole_digits > max_whole_digits or places > max_places { return none }

  var units: i128 = 0
  for digit in significant.bytes { units = units * 10 + try digit.to_digit(10) }
  for _ in places..max_places { units *= 10 }
  if units >= units_limit { return none }

  Number { units: if is_negative { -units } else { units } }
}

fn parse_units(text: Str, implied_places: Places) -> i128? {
  (is_negative, unsigned) = split_sign(text)
  (whole, fraction) = try split_point(unsigned, implied_places)
  whole_digits = whole.bytes[whole.skip(0, "0")..]
  if whole_digits.size > max_whole_digits { return none }

  var units: i128 = 0
  for digit in whole_digits { units = units * 10 + try digit.to_digit(10) }

  places = fraction.bytes.first_items(max_places)
  for digit in places { units = units * 10 + try digit.to_digit(10) }
  if fraction.skip(places.size, "0") < fraction.size { return none }
  units *= powers_of_ten[max_places - places.size]

  if is_negative { -units } else { units }
}

fn split_sign(text: Str) -> (Bool, Str) {
  if (text.strip_prefix("-") else text.strip_suffix("-")) is some(rest) {
    return (true, rest.trim())
  }

  (false, (text.strip_prefix("+") else text.strip_suffix("+") else text).trim())
}

// Returns what comes before the point, and what comes after it.
fn split_point(text: Str, implied_places: Places) -> (Text, Text)? {
  if text.is_empty() or text == "." or not text.is_ascii() { return none }
  if implied_places == 0 {
    (whole, fraction) = text.cut('.')
    return (whole, fraction else "")
  }

  digits = text.pad_start(implied_places, '0')
  point = digits.size - implied_places
  (digits[..point], digits[point..])
}

fn decimal_text(units: i128) -> Text {
  sign = if units < 0 { "-" } else { "" }
  fraction = Int(units.abs() % one).zero_pad(max_places)
  "{sign}{units.abs() / one}.{fraction}".without_trailing_zeros()
}
