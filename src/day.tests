import ./pair { Pair }

fn with_key(take day: Day, senders: [Side], differs: Bool = false) -> Day {
  var key: Pair? = none
  for sender in senders { key = day.tally.add_record(key, sender, differs) }
  day
}

fn closed(take day: Day, legacy: Size?, replacement: Size?) -> Day {
  Day { ..day, legacy_closing: legacy, replacement_closing: replacement }
}

fn one_match() -> Day { with_key(Day {}, [:legacy, :replacement]) }

test "a day is clean once both counts are met" {
  expect closed(one_match(), none, none).verdict(0) == :open
  expect closed(one_match(), 1, none).verdict(0) == :open
  expect closed(one_match(), none, 1).verdict(0) == :open
  expect closed(one_match(), 1, 1).verdict(0) == :clean
}

test "a count that's short or exceeded isn't met, even if both systems agree on it" {
  count = each(0, 2)
  expect closed(one_match(), count, each(none, some(1), some(count))).verdict(0) == :unclean
  expect closed(one_match(), 1, count).verdict(0) == :unclean
}

test "a missing partner is awaited until its system closes" {
  day = with_key(one_match(), [:legacy])
  expect closed(day, 2, none).verdict(0) == :open
  expect closed(day, none, 1).verdict(0) == :unclean
}

test "a difference or a duplicate spoils a day at once" {
  expect with_key(Day {}, [:legacy, :replacement], differs: true).verdict(0) == :unclean
  expect with_key(Day {}, [:replacement, :replacement]).verdict(0) == :unclean
}

test "a day with no records is idle, and has no match rate" {
  expect closed(Day {}, 0, 0).verdict(0) == :idle
  expect Day {}.match_rate() is none
}

test "the match rate is of both systems' records, and is rounded down" {
  expect one_match().match_rate() == 100
  expect with_key(one_match(), [:legacy]).match_rate() == 66.66
}

test "a day is clean if every different pair is tolerated" {
  differing = with_key(one_match(), [:legacy, :replacement], differs: true)
  day = closed(with_key(differing, [:legacy, :replacement], differs: true), 3, 3)
  expect day.verdict(1) == :unclean
  expect day.verdict(2) == :clean
}
