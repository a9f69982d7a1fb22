// The two systems. The API calls them "old" and "new", but `old` has its own meaning in a claim.
import json { Json }

pub type Side = legacy | replacement

pub Side is Json {
  legacy as "old"
  replacement as "new"
}

pub fn Side.other(self) -> Side {
  if self is :legacy { :replacement } else { :legacy }
}
