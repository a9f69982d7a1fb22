// Reads a calendar from left to right, starting on 2028-02-27, so that it passes a leap day. A
// letter is the first of a verdict, and a dash is a day that nobody reported. Under each day,
// `reruns` may have an o or an n for a rerun of the old or the new system, or a b for both.
fn days_of(calendar: Str, reruns: Str = "") -> List<Scored> {
  first = Date.of(2028, 2, 27) else panic("that's a date")
  var days = List<Scored>()
  for at, letter in calendar.bytes {
    verdict = Verdict.all.first_where(each => each.name[0] == letter) else continue
    date = first.plus_days(at) else panic("that's a date")
    attempts = Attempts {
      legacy: if reruns.get(at) is some('o' | 'b') { 2 } else { 1 },
      replacement: if reruns.get(at) is some('n' | 'b') { 2 } else { 1 },
    }

    days.push(Scored { date, verdict, attempts, matched: 0, tolerated: 0 })
  }

  days.reversed()
}

fn run_of(calendar: Str, reruns: Str = "") -> Int { clean_days(days_of(calendar, reruns)).size }

test "the run is the clean days at the end" {
  expect run_of("") == 0
  expect run_of("ccccc") == 5
  expect run_of("cccucc") == 2
  expect run_of("cccu") == 0
}

test "a day that's unreported or never closed breaks the run" {
  expect run_of("ccc-c") == 1
  expect run_of("cccoc") == 1
  expect run_of("ccc-o") == 0
}

test "only the newest day may be open" {
  expect run_of("ccco") == 3
  expect run_of("cccoo") == 0
}

test "idle days neither count nor break the run" {
  expect run_of("cciic") == 3
  expect run_of("iiii") == 0
}

test "a job is ready with exactly the days that it needs" {
  expect is_ready(days_of("uccc"), 3)
  expect not is_ready(days_of("uccc"), 4)
}

test "an open day that has a rerun breaks the run, even if it's the newest" {
  expect run_of("ccco", each("...o", "...n", "...b")) == 0
  expect run_of("ccco", "..o.") == 3
}

test "a clean day counts unless the new system was rerun, and never breaks the run" {
  expect run_of("ccc", ".o.") == 3
  expect run_of("ccc", each("n..", ".n.", "..b")) == 2
  expect run_of("cic", ".b.") == 2
  expect not is_ready(days_of("ccc", "nnn"), 1)
}

test "reruns are counted on the days after the last one that broke the run" {
  expect reruns(days_of("")) == 0
  expect reruns(days_of("cico", "bno.")) == 4
  expect reruns(days_of(each("cuc", "coc", "c-c"), "bbo")) == 1
  expect reruns(days_of("cco", "bbo")) == 0
}
