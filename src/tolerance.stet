// The differences that analysts have said are acceptable. They're applied when a report is read,
// and never change a pair's outcome, so a tolerated pair can't be mistaken for a match.
import json { Json }
import ./difference { Difference, Kind }
import ./number { Gap }

// `within` is the widest gap that's accepted, and is zero unless the kind is measured.
pub data Tolerance { field: Text, kind: Kind, within: Gap }

pub type Reason = Text where not it.is_blank(), it.size <= 1_000

pub data Signature is Json { by: Text, at: Moment }

// A tolerance is kept after it's withdrawn, as a record of why earlier reports said what they did.
pub data Decision {
  tolerance: Tolerance,
  reason: Reason,
  accepted: Signature,
  withdrawn: Signature? = none,
}

// Whether a pair with these differences is tolerated.
pub fn tolerates(tolerances: [Tolerance], differences: [Difference]) -> Bool {
  claim result == accepts(tolerances, differences)

  // An accepted difference never carries a field that no analyst has mentioned along with it.
  claim if result {
    every found in differences {
      any allowed in tolerances { allowed.field == found.field }
    }
  }

  differences.all(found => tolerances.any(allowed => allowed.covers(found)))
}

// What `tolerates` means, for claims about stored rows.
pub spec fn accepts(tolerances: [Tolerance], differences: [Difference]) -> Bool {
  every found in differences {
    any allowed in tolerances {
      allowed.field == found.field
        and allowed.kind == found.kind
        and found.gap.units <= allowed.within.units
    }
  }
}

fn Tolerance.covers(self, found: Difference) -> Bool {
  @kind == found.kind and @field == found.field and found.gap.units <= @within.units
}
