// One day's counts, which follow its pairs as records arrive.
import server/store
import ./pair { Outcome, Pair }
import ./side { Side }

// One system's records.
pub data Counts {
  received: Size = 0,
  matched: Size = 0,
  different: Size = 0,
  duplicated: Size = 0,
  missing_partner: Size = 0,
}

pub fn Counts.of_outcome(self, outcome: Outcome) -> Size {
  match outcome {
    :matched => @matched
    :different => @different
    :duplicated => @duplicated
    :missing_partner => @missing_partner
  }
}

pub type Tally {
  pub readonly legacy: Counts = Counts {},
  pub readonly replacement: Counts = Counts {},
}
  // Every record has exactly one outcome, and partners share theirs.
  claim @legacy.adds_up() and @replacement.adds_up()
  claim @legacy.matched == @replacement.matched and @legacy.different == @replacement.different

pub Tally is store.Row

fn Counts.adds_up(self) -> Bool {
  @received == @matched + @different + @duplicated + @missing_partner
}

pub fn Tally.new() -> Tally { Tally {} }

pub fn Tally.of(self, side: Side) -> Counts {
  if side is :legacy { @legacy } else { @replacement }
}

// Counts one more record under a key, and returns what the key's pair becomes.
pub fn Tally.add_record(edit self, before: Pair?, sender: Side, differs: Bool) -> Pair {
  claim result == pair.with_record(before, sender, differs)
  claim @of(sender).received == (old self).of(sender).received + 1
  claim @of(sender.other()).received == (old self).of(sender.other()).received
  claim every side: Side {
    every outcome: Outcome {
      @of(side).of_outcome(outcome) - (old self).of(side).of_outcome(outcome)
        == share(result, side, outcome) - share(before, side, outcome)
    }
  }

  after = pair.with_record(before, sender, differs)
  self = Tally {
    legacy: @legacy.moved(:legacy, before, after, sender),
    replacement: @replacement.moved(:replacement, before, after, sender),
  }

  after
}

// The counts if this system had sent nothing. `repeated` is how many of the other's records are
// under keys that it has repeated itself.
pub fn Tally.without(self, side: Side, repeated: Size) -> Tally {
  require repeated <= @of(side.other()).received

  received = @of(side.other()).received
  left = Counts { received, duplicated: repeated, missing_partner: received - repeated }
  if side is :legacy { Tally { replacement: left } } else { Tally { legacy: left } }
}

// How many of this system's records under the key have this outcome.
pub spec fn share(key: Pair?, side: Side, outcome: Outcome) -> Int {
  if key is some(found) and found.outcome() == outcome { pair.records(key, side) } else { 0 }
}

fn Counts.moved(self, side: Side, before: Pair?, after: Pair, sender: Side) -> Counts {
  var counts = self
  if side == sender { counts.received += 1 }
  if before is some(earlier) { counts.add(earlier.outcome(), -pair.records(before, side)) }
  counts.add(after.outcome(), pair.records(after, side))
  counts
}

fn Counts.add(edit self, outcome: Outcome, records: Int) {
  match outcome {
    :matched => @matched += records
    :different => @different += records
    :duplicated => @duplicated += records
    :missing_partner => @missing_partner += records
  }
}
