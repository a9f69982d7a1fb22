// A day once its job's tolerances have been applied. Its report and its job's run are both worked
// out from this, and `scoring.judge` makes it.
import time { Date }
import ./day { Day, Verdict }

// `tolerated` is how many of the day's different pairs are tolerated.
pub data Judged { date: Date, day: Day, tolerated: Size }
  where tolerated <= day.tally.legacy.different

pub fn Judged.verdict(self) -> Verdict { @day.verdict(@tolerated) }
