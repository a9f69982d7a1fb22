// A system sends a day in attempts. Only its current one counts, and a rerun begins the next.
import ./side { Side }

pub type Attempt = Int where it >= 1

// An attempt that has begun. Like any count it's a Size, so adding two can't overflow.
pub type Begun = Size where it >= 1

pub data Attempts { legacy: Begun = 1, replacement: Begun = 1 }

pub fn Attempts.of(self, side: Side) -> Attempt {
  if side is :legacy { @legacy } else { @replacement }
}

// The attempts after a rerun of this system.
pub fn Attempts.next(self, side: Side) -> Attempts {
  if side is :legacy {
    Attempts { ..self, legacy: @legacy + 1 }
  } else {
    Attempts { ..self, replacement: @replacement + 1 }
  }
}

// How many reruns a day has had by these attempts.
pub fn Attempts.reruns(self) -> Int { (@legacy - 1) + (@replacement - 1) }

// How many records each system sent in its earlier attempts.
pub data SetAside { legacy: Size = 0, replacement: Size = 0 }

pub fn SetAside.of(self, side: Side) -> Size {
  if side is :legacy { @legacy } else { @replacement }
}

pub fn SetAside.add(edit self, side: Side, records: Size) {
  if side is :legacy { @legacy += records } else { @replacement += records }
}
