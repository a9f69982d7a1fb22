fn shown(text: Str, implied_places: Places) -> Text {
  parse(text, implied_places).map(number => "{number}") else "unreadable"
}

test "implied places become a fraction" {
  expect shown("000012345", 2) == "123.45"
  expect shown("5", 2) == "0.05"
  expect shown("1200", 2) == "12"
  expect shown("1200", 0) == "1200"
}

test "zeros and the sign's position don't matter" {
  expect shown("0012.500", 0) == "12.5"
  expect shown(".5", 0) == "0.5"
  expect shown(each("-50", "50-", "-  50", "0050 -"), 2) == "-0.5"
  expect shown(each("+50", "50+"), 2) == "0.5"
  expect shown(each("-0", "000", "0.00-"), 0) == "0"
}

test "anything else is unreadable" {
  expect shown(each("", "-", "--1", "-1-", "+1-", "1,000", "1 0", "1e3", "1.2.3", "é1"), each(0, 2))
    == "unreadable"
  expect shown(".", 0) == "unreadable"
}

test "a point is unreadable where the places are implied" {
  expect shown(each("1.50", "1.5", "150."), 2) == "unreadable"
}

test "a number is never rounded" {
  largest = "9999999999999999999.999999999999999999"
  expect shown(largest, 0) == largest
  expect shown("000{largest}000-", 0) == "-{largest}"
  expect shown(each("1{largest}", "{largest}1"), 0) == "unreadable"
}

test "a number reads back as it's shown" (number: Number) { expect parse("{number}", 0) == number }

test "implied places divide by a power of ten" (digits: Int, places: Places) {
  expect parse("{digits}", places)?.units == i128(digits) * 10.pow(18 - places)
}

// The store saves a gap as its text, and an analyst may copy that text into a tolerance.
test "every gap reads back as it's shown" (drawn: Gap, a: Number, b: Number) {
  for gap in [drawn, Gap.between(a, b), Gap.between(a, Number { units: -a.units })] {
    expect Gap.read("{gap}") == gap
  }
}

test "a gap is never negative" {
  expect Gap.read("3") == Gap.whole(3)
  expect Gap.read("-0.01") is none
}
