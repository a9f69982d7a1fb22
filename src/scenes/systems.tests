// The two systems, by the API's names for them. The scenes and the plain models use this, and not
// the server's own Side.

pub type System = old | new

pub fn System.other(self) -> System {
  if self is :old { :new } else { :old }
}
