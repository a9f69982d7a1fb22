import ./attempt { Attempts }
import ./day { Day, Verdict }
import ./days_off { DayOff }

// Reads a calendar from left to right, starting on Sunday 2028-02-27, so that it passes a leap day.
// A letter is the first of a verdict, and a dash is a day that nobody reported. An e is an open day
// that's empty, whereas an o has records. Under each day, `reruns` may have an o or an n for a
// rerun of the old or the new system, or a b for both. If the day is open, it awaits that rerun.
fn days_of(calendar: Str, reruns: Str = "") -> List<Judged> {
  var days = List<Judged>()
  for at, letter in calendar.bytes {
    if letter == '-' { continue }
    attempts = Attempts {
      legacy: if reruns.get(at) is some('o' | 'b') { 2 } else { 1 },
      replacement: if reruns.get(at) is some('n' | 'b') { 2 } else { 1 },
    }

    days.push(Judged { date: date_at(at), day: Day { ..day_for(letter), attempts }, tolerated: 0 })
  }

  days.reversed()
}

// It has one pair unless it's empty, and both systems have closed it unless it's open.
fn day_for(letter: u8) -> Day {
  var day = Day {}
  if letter is 'c' | 'u' | 'o' {
    alone = day.tally.add_record(none, :legacy, differs: false)
    _ = day.tally.add_record(alone, :replacement, differs: letter == 'u')
  }

  if letter is 'c' | 'u' | 'i' {
    day.legacy_closing = day.tally.legacy.received
    day.replacement_closing = day.tally.replacement.received
  }

  expect day.verdict(0).name[0] == if letter == 'e' { 'o' } else { letter }
  day
}

fn date_at(at: Int) -> Date {
  Date.of(2028, 2, 27)?.plus_days(at) else panic("that's a date")
}

// Has a day off under each x.
fn off_on(marks: Str) -> Calendar {
  var listed = List<DayOff>()
  for at, mark in marks.bytes {
    if mark == 'x' { listed.push(:once(date_at(at))) }
  }

  Calendar.of(listed)
}

fn no_days_off() -> Calendar { Calendar.of([]) }

fn run_of(calendar: Str, reruns: Str = "", off: Str = "") -> Int {
  clean_days(days_of(calendar, reruns), off_on(off)).size
}

fn reruns_of(calendar: Str, ordered: Str, off: Str = "") -> Int {
  reruns(days_of(calendar, ordered), off_on(off))
}

test "the run is the clean days at the end" {
  expect run_of("") == 0
  expect run_of("ccccc") == 5
  expect run_of("cccucc") == 2
  expect run_of("cccu") == 0
}

test "a day that's unreported or never closed breaks the run" {
  expect run_of("ccc-c") == 1
  expect run_of("cccoc") == 1
  expect run_of("ccc-o") == 0
}

test "only the newest day may be open" {
  expect run_of("ccco") == 3
  expect run_of("cccoo") == 0
}

test "idle days neither count nor break the run" {
  expect run_of("cciic") == 3
  expect run_of("iiii") == 0
}

test "a job is ready with exactly the days that it needs" {
  expect is_ready(days_of("uccc"), no_days_off(), 3)
  expect not is_ready(days_of("uccc"), no_days_off(), 4)
}

test "an open day that has a rerun breaks the run, even if it's the newest" {
  expect run_of("ccco", each("...o", "...n", "...b")) == 0
  expect run_of("ccco", "..o.") == 3
}

test "a clean day counts unless the new system was rerun, and never breaks the run" {
  expect run_of("ccc", ".o.") == 3
  expect run_of("ccc", each("n..", ".n.", "..b")) == 2
  expect run_of("cic", ".b.") == 2
  expect not is_ready(days_of("ccc", "nnn"), no_days_off(), 1)
}

test "reruns are counted on the days after the last one that broke the run" {
  expect reruns_of("", "") == 0
  expect reruns_of("cico", "bno.") == 4
  expect reruns_of(each("cuc", "coc", "c-c"), "bbo") == 1
  expect reruns_of("cco", "bbo") == 0
}

test "a day off neither counts nor breaks the run, whether or not it's reported" {
  day = each("-", "c", "i", "e")
  expect run_of("cc{day}c", off: "..x.") == 3
  expect run_of("cc{day}", off: "..x") == 2
  expect run_of("{day}{day}", off: "xx") == 0
  expect reruns_of("ccic", "obbo", off: ".xx.") == 2
}

test "a working day beside a day off still has to be reported and closed" {
  day = each("-", "c", "i", "e")
  expect run_of("c{each("-", "o")}{day}c", off: "..x.") == 1
  expect run_of("c{day}{each("-", "o")}c", off: ".x..") == 1
}

test "the run is counted back from the newest working day, though a later day off is reported" {
  expect run_of("cc{each("-", "o")}{each("c", "i", "o")}", off: "...x") == 2
  expect run_of("ccoc", "..o.", off: "...x") == 0
}

test "an unclean day breaks the run, even if it's a day off" {
  expect run_of("ccuc", off: "..x.") == 1
  expect run_of("ccu", off: "..x") == 0
  expect run_of("cco", each("..o", "..n", "..b"), off: "..x") == 0
}

test "an open day off that has records breaks the run once any later day is reported" {
  expect run_of("cco", off: "..x") == 2
  expect run_of("ccoc", off: "..x.") == 1
  expect run_of("cco{each("c", "i", "o", "e")}", off: "..xx") == 0
}

// A day of a generated calendar. It's unreported if it has no verdict.
data Drawn { verdict: Verdict?, is_empty: Bool, is_off: Bool }

type Fortnight = List<Drawn> where it.size <= 14

test "a run is that of the calendar with its days off cut out, apart from any that break it" (
  drawn: Fortnight,
) {
  var whole = "", off = "", cut = ""
  for at, day in drawn {
    is_empty = day.verdict == :open and day.is_empty
    letter = if is_empty { "e" } else { day.verdict?.name.first_bytes(1) else "-" }
    whole.add(letter)
    off.add(if day.is_off { "x" } else { "." })
    is_passed = drawn[at + 1..].any(later => later.verdict is not none)
    if not day.is_off {
      cut.add(letter)
    } else if letter == "u" or (letter == "o" and is_passed) {
      cut.add("u")
    }
  }

  expect run_of(whole, off: off) == run_of(cut)
}

test "each weekday is off on its own days, in any year" {
  weekday = each(days_off.Weekday.all)
  calendar = Calendar.of([:weekly(weekday)])
  monday = Date.parse(each("0000-01-03", "1969-12-29", "2026-12-07", "9999-12-20"))
    else panic("that's a date")
  for at, name in "monday tuesday wednesday thursday friday saturday sunday".words().list() {
    date = monday.plus_days(at) else panic("that's a date")
    expect calendar.is_off(date) == (name == weekday.name)
  }
}
