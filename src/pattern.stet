// Pairs that differ in the same fields and kinds of difference are a group. Within a group, those
// whose gaps are the same too are a pattern. A day keeps a count for each pattern, so that its
// reports needn't read any records.
import codec
import json { Json }
import sha256
import ./difference { Difference, Kind }

pub data Pattern { differences: List<Difference>, pairs: Size }

// These are hashes, so a group has the same id on every day.
pub data PatternId { group: Text, gaps: Text }

// What the pairs of a group have in common.
pub data Feature is Json { field: Text, kind: Kind }

pub fn features(differences: [Difference]) -> List<Feature> {
  differences.map(each => Feature { field: each.field, kind: each.kind })
}

// Returns none if there are no differences.
pub fn id_of(differences: [Difference]) -> PatternId? {
  claim (result is none) == differences.is_empty()

  if differences.is_empty() { return none }
  PatternId {
    group: short_hash(json.encode(features(differences))),
    gaps: short_hash(differences.map(each => "{each.gap}").join(" ")),
  }
}

fn short_hash(text: Str) -> Text { codec.hex(sha256.sha256(text)[..16]) }
