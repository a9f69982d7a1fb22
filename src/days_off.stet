// The days on which a job isn't expected to run.
import time { Date }

// In the order of `Date.weekday`.
pub type Weekday = monday | tuesday | wednesday | thursday | friday | saturday | sunday

pub type DayOff = weekly(Weekday) | once(Date)

pub DayOff is Shown {
  fn text(self) -> Text {
    match self {
      :weekly(weekday) => weekday.name
      :once(date) => "{date}"
    }
  }
}

pub DayOff is FromText {
  misfit = "must be a weekday in lower case, or a date such as 2026-12-25"
  fn read(text: Str) -> DayOff? {
    if Weekday.from_name(text) is some(weekday) { return :weekly(weekday) }
    :once(try Date.parse(text))
  }
}

// In the order that they were sent.
pub type DaysOff = List<DayOff>
  where it.size <= 1_000,
    Set.of(it).size == it.size, "can't repeat an entry",
    it.count(entry => entry is :weekly(_)) < 7, "can't have all seven weekdays"
