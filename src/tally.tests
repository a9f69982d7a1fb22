// Sends records under one key, in this order.
fn tally_of(senders: [Side], differs: Bool) -> Tally {
  var tally = Tally.new(), key: Pair? = none
  for sender in senders { key = tally.add_record(key, sender, differs) }
  tally
}

test "a record is missing its partner until that arrives" {
  expect tally_of([:legacy], false).legacy == Counts { received: 1, missing_partner: 1 }
  expect tally_of([:legacy], false).replacement == Counts {}
  expect tally_of([:legacy, :replacement], false).legacy == Counts { received: 1, matched: 1 }
  expect tally_of([:replacement, :legacy], true).legacy == Counts { received: 1, different: 1 }
}

test "a repeat undoes a match, on both sides" {
  tally = tally_of([:legacy, :replacement, :legacy], each(true, false))
  expect tally.legacy == Counts { received: 2, duplicated: 2 }
  expect tally.replacement == Counts { received: 1, duplicated: 1 }
}

test "the order of a key's records doesn't matter" (senders: List<Side>, differs: Bool) {
  expect tally_of(senders, differs) == tally_of(senders.sorted_by(side => Int(side)), differs)
}
