// The ways in which one field can differ between the two systems.
import time
import ./field { Value }
import ./number { Gap }

// A kind that's measured has a gap, which for a date is in days.
pub table Kind | is_measured: Bool {
  blank_in_old | false
  blank_in_new | false
  unreadable   | false
  letter_case  | false
  text         | false
  sign         | true
  amount       | true
  date         | true
}

// The gap is zero unless the kind is measured.
pub data Difference { field: Text, kind: Kind, gap: Gap }

pub fn between(field: Str, legacy: Value, replacement: Value) -> Difference? {
  claim (result is none) == (legacy == replacement)
  claim if result is some(found) {
    found.field == field and found.describes(legacy, replacement)
  }

  claim if result is some(found) and legacy is :number(a) and replacement is :number(b) {
    found.kind.is_measured and found.gap.units == max(a.units - b.units, b.units - a.units)
  }

  // A limit of zero accepts no change in an amount or a date, and a kind that has no limit never
  // stands for one.
  claim if result is some(found) {
    (found.gap.units > 0) == found.kind.is_measured
      and found.kind.is_measured == (is_measurable(legacy) and is_measurable(replacement))
  }

  if legacy == replacement { return none }
  (kind, gap) = classify(legacy, replacement)
  Difference { field, kind, gap }
}

// What an analyst who accepts this kind of difference, and this gap, takes them to mean.
pub spec fn Difference.describes(self, legacy: Value, replacement: Value) -> Bool {
  match @kind {
    :unreadable => legacy is :unreadable(_) or replacement is :unreadable(_)
    :blank_in_old => legacy is :blank and replacement is :text(_) | :number(_) | :date(_)
    :blank_in_new => replacement is :blank and legacy is :text(_) | :number(_) | :date(_)
    :letter_case => legacy is :text(a) and replacement is :text(b) and a.equals_no_case_ascii(b)
    :text => legacy is :text(a) and replacement is :text(b) and not a.equals_no_case_ascii(b)
    :sign => legacy is :number(a)
      and replacement is :number(b)
      and a.units + b.units == 0
      and @gap.units == distance(a.units, b.units)
    :amount => legacy is :number(a)
      and replacement is :number(b)
      and a.units + b.units != 0
      and @gap.units == distance(a.units, b.units)
    :date => legacy is :date(a)
      and replacement is :date(b)
      and @gap.units == distance(a.day_number(), b.day_number()) * 1_000_000_000_000_000_000
  }
}

spec fn distance(a: Int, b: Int) -> Int { max(a - b, b - a) }

spec fn is_measurable(value: Value) -> Bool { value is :number(_) | :date(_) }

// Something unreadable is reported as that even beside a blank, so that accepting blanks doesn't
// also accept garbage.
fn classify(legacy: Value, replacement: Value) -> (Kind, Gap) {
  no_gap = Gap.whole(0)
  match (legacy, replacement) {
    (:unreadable(_), _) | (_, :unreadable(_)) => (:unreadable, no_gap)
    (:blank, _) => (:blank_in_old, no_gap)
    (_, :blank) => (:blank_in_new, no_gap)
    (:text(a), :text(b)) => (if a.equals_no_case_ascii(b) { :letter_case } else { :text }, no_gap)
    (:number(a), :number(b)) =>
      (if a.units == -b.units { :sign } else { :amount }, Gap.between(a, b))
    (:date(a), :date(b)) => (:date, Gap.whole(u32(time.days_between(a, b).abs())))
    else => panic("both systems read a field as the same type")
  }
}
