// What has become of the records that share one key on one day.
import ./side { Side }

pub type Outcome = matched | different | duplicated | missing_partner

// If either system repeats a key, all of that key's records are duplicated, on both sides. Pairing
// any two of them would make the result depend on the order in which they arrived.
pub type Pair = only(Side) | matched | different | duplicated(legacy: Size, replacement: Size)

pub fn Pair.outcome(self) -> Outcome {
  match self {
    :only(_) => :missing_partner
    :matched => :matched
    :different => :different
    :duplicated(_, _) => :duplicated
  }
}

// How many records this system has sent under the key. None stands for a key that's new.
pub fn records(pair: Pair?, side: Side) -> Size {
  match pair else return 0 {
    :only(sender) => if sender == side { 1 } else { 0 }
    :matched | :different => 1
    :duplicated(legacy, replacement) => if side is :legacy { legacy } else { replacement }
  }
}

// Whether a record from this system would be the partner that the key is waiting for.
pub fn awaits(pair: Pair?, side: Side) -> Bool { pair == Pair.only(side.other()) }

// `differs` only matters if the pair awaits this record.
pub fn with_record(before: Pair?, side: Side, differs: Bool) -> Pair {
  claim records(result, side) == records(before, side) + 1
  claim records(result, side.other()) == records(before, side.other())
  claim (result is :matched) == (awaits(before, side) and not differs)
  claim (result is :different) == (awaits(before, side) and differs)

  if before is none { return :only(side) }
  if awaits(before, side) {
    return if differs { :different } else { :matched }
  }

  (legacy, replacement) = (records(before, :legacy), records(before, :replacement))
  if side is :legacy {
    :duplicated(legacy + 1, replacement)
  } else {
    :duplicated(legacy, replacement + 1)
  }
}

// What the key's pair would be if this system had sent nothing under it.
pub fn without(pair: Pair?, side: Side) -> Pair? {
  claim records(result, side) == 0 and records(result, side.other()) == records(pair, side.other())
  claim (result is none) == (records(pair, side.other()) == 0)
  claim (result is some(:duplicated(_, _))) == (records(pair, side.other()) > 1)

  match records(pair, side.other()) {
    0 => none
    1 => :only(side.other())
    left => if side is :legacy { :duplicated(0, left) } else { :duplicated(left, 0) }
  }
}
