// The ways in which a system may write a number, besides the plain one.
import ./number { Number, Places }

pub type Notation = plain | overpunch | cr | exponent

pub fn Notation.read(self, text: Str, implied_places: Places) -> Number? {
  // Each notation reads all that `plain` does, as the same number, and `plain` never guesses.
  claim if self is :plain or number.parse(text, implied_places) is not none {
    result == number.parse(text, implied_places)
  }

  if number.parse(text, implied_places) is some(plain) { return plain }

  match self {
    :plain => none
    :overpunch => read_overpunched(text.trim(), implied_places)
    :cr => read_credit(text, implied_places)
    :exponent => read_exponent(text)
  }
}

// The last digit carries the sign. These are 0 to 9 with a plus, and then 0 to 9 with a minus.
const overpunches = `{ABCDEFGHI}JKLMNOPQR`

fn read_overpunched(text: Str, implied_places: Places) -> Number? {
  at = try overpunches.find(try text.bytes.last())
  front = text[..text.size - 1]
  if not front.bytes.all(byte => byte.is_digit()) { return none }

  number.parse("{if at < 10 { "+" } else { "-" }}{front}{at % 10}", implied_places)
}

// CR is negative, as COBOL prints it. A number that has a sign too gets two, and so isn't read.
fn read_credit(text: Str, implied_places: Places) -> Number? {
  number.parse("-{try text.strip_suffix("CR")}", implied_places)
}

const exponent_marks = ascii_set("Ee")

fn read_exponent(text: Str) -> Number? {
  at = try text.find_in(exponent_marks)
  (mantissa, power) = (text[..at], text[at + 1..].trim_end())

  // A plain number may end in its sign or a space, but nothing may come between this one and the E.
  if try mantissa.bytes.last() is not '0'..='9' | '.' { return none }
  if power.bytes.count(byte => byte.is_digit()) > 3 { return none }

  number.parse_scaled(mantissa, try power.to_int())
}
