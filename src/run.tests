// Reads a calendar from left to right, starting on 2028-02-27, so that it passes a leap day. A
// letter is the first of a verdict, and a dash is a day that nobody reported.
fn days_of(calendar: Str) -> List<Scored> {
  first = Date.of(2028, 2, 27) else panic("that's a date")
  var days = List<Scored>()
  for at, letter in calendar.bytes {
    verdict = Verdict.all.first_where(each => each.name[0] == letter) else continue
    date = first.plus_days(at) else panic("that's a date")
    days.push(Scored { date, verdict, matched: 0, tolerated: 0 })
  }

  days.reversed()
}

fn run_of(calendar: Str) -> Int { clean_days(days_of(calendar)).size }

test "the run is the clean days at the end" {
  expect run_of("") == 0
  expect run_of("ccccc") == 5
  expect run_of("cccucc") == 2
  expect run_of("cccu") == 0
}

test "a day that's unreported or never closed breaks the run" {
  expect run_of("ccc-c") == 1
  expect run_of("cccoc") == 1
  expect run_of("ccc-o") == 0
}

test "only the newest day may be open" {
  expect run_of("ccco") == 3
  expect run_of("cccoo") == 0
}

test "idle days neither count nor break the run" {
  expect run_of("cciic") == 3
  expect run_of("iiii") == 0
}

test "a job is ready with exactly the days that it needs" {
  expect is_ready(days_of("uccc"), 3)
  expect not is_ready(days_of("uccc"), 4)
}
