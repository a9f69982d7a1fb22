// How a judged day is shown: by itself, in a list, on the scorecard and beside a rerun.
import format
import json { Json }
import time { Date }
import ./day { Day, Percent, Verdict }
import ./judged { Judged }
import ./side { Side }
import ./tally { Counts }

pub data SideReport {
  attempt: Int,
  set_aside: Size,
  closing_count: Size?,
  counts: format.Flat<Counts>,
}

pub SideReport is Json { writes_null = true }

// `tolerated` and `unaccepted` add up to either side's `different`.
pub data DayReport {
  day: Date,
  verdict: Verdict,
  match_rate: Percent?,
  tolerated: Size,
  unaccepted: Size,
  legacy: SideReport,
  replacement: SideReport,
}

pub DayReport is Json {
  legacy as "old"
  replacement as "new"
  writes_null = true
}

pub fn DayReport.of(judged: Judged) -> DayReport {
  Judged { date, day, tolerated } = judged
  DayReport {
    day: date,
    verdict: judged.verdict(),
    match_rate: day.match_rate(),
    tolerated,
    unaccepted: day.tally.legacy.different - tolerated,
    legacy: report_side(day, :legacy),
    replacement: report_side(day, :replacement),
  }
}

fn report_side(day: Day, side: Side) -> SideReport {
  SideReport {
    attempt: day.attempts.of(side),
    set_aside: day.set_aside.of(side),
    closing_count: day.closing_count(side),
    counts: format.Flat { value: day.tally.of(side) },
  }
}
