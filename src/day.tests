import ./pair { Pair }

fn with_key(take day: Day, senders: [Side], differs: Bool = false) -> Day {
  var key: Pair? = none
  for sender in senders { key = day.tally.add_record(key, sender, differs) }
  day
}

fn closed(take day: Day, legacy: Size?, replacement: Size?) -> Day {
  Day { ..day, legacy_closing: legacy, replacement_closing: replacement }
}

fn one_match() -> Day { with_key(Day {}, [:legacy, :replacement]) }

test "a day is clean once both counts are met" {
  expect closed(one_match(), none, none).verdict() == :open
  expect closed(one_match(), 1, none).verdict() == :open
  expect closed(one_match(), none, 1).verdict() == :open
  expect closed(one_match(), 1, 1).verdict() == :clean
}

test "a count that's short or exceeded isn't met, even if both systems agree on it" {
  count = each(0, 2)
  expect closed(one_match(), count, each(none, some(1), some(count))).verdict() == :unclean
  expect closed(one_match(), 1, count).verdict() == :unclean
}

test "a missing partner is awaited until its system closes" {
  day = with_key(one_match(), [:legacy])
  expect closed(day, 2, none).verdict() == :open
  expect closed(day, none, 1).verdict() == :unclean
}

test "a difference or a duplicate spoils a day at once" {
  expect with_key(Day {}, [:legacy, :replacement], differs: true).verdict() == :unclean
  expect with_key(Day {}, [:replacement, :replacement]).verdict() == :unclean
}

test "a day with no records is idle, and has no match rate" {
  expect closed(Day {}, 0, 0).verdict() == :idle
  expect Day {}.match_rate() is none
}

test "the match rate is of both systems' records, and is rounded down" {
  expect one_match().match_rate() == 100
  expect with_key(one_match(), [:legacy]).match_rate() == 66.66
}
