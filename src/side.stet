// The two systems. The API calls them "old" and "new", but `old` has its own meaning in a claim.

pub type Side = legacy | replacement

pub fn Side.other(self) -> Side {
  if self is :legacy { :replacement } else { :legacy }
}
