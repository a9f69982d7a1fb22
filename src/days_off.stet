// The days on which a job isn't expected to run.
import time { Date }

// In the order of `Date.weekday`.
pub type Weekday = monday | tuesday | wednesday | thursday | friday | saturday | sunday

pub type DayOff = weekly(Weekday) | once(Date)

pub DayOff is Shown {
  fn text(self) -> Text {
    match self {
      :weekly(weekday) => weekday.name
      :once(date) => "{date}"
    }
  }
}

pub DayOff is FromText {
  misfit = "must be a weekday in lower case, or a date such as 2026-12-25"
  fn read(text: Str) -> DayOff? {
    if Weekday.from_name(text) is some(weekday) { return :weekly(weekday) }
    :once(try Date.parse(text))
  }
}

// In the order that they were sent.
pub type DaysOff = List<DayOff>
  where it.size <= 1_000,
    Set.of(it).size == it.size, "can't repeat an entry",
    it.count(entry => entry is :weekly(_)) < 7, "can't have all seven weekdays"

// A job's days off, for looking up a date. Every other day is a working day.
pub type Calendar { off: Set<DayOff> }

pub fn Calendar.of(days_off: [DayOff]) -> Calendar {
  claim every date: Date {
    result.is_off(date) == any entry in days_off { entry.falls_on(date) }
  }

  Calendar { off: Set.of(days_off) }
}

spec fn DayOff.falls_on(self, date: Date) -> Bool {
  match self {
    :weekly(weekday) => Int(weekday) + 1 == date.weekday()
    :once(listed) => listed == date
  }
}

pub fn Calendar.is_off(self, date: Date) -> Bool {
  if @off.is_empty() { return false }
  @off.has(:weekly(Weekday.all[date.weekday() - 1])) or @off.has(:once(date))
}

// Whether `later` is after `earlier`, with only days off between them. A week without a listed date
// has a working day, so this stops within some 7,000 days however far apart they are.
pub fn Calendar.are_in_a_row(self, earlier: Date, later: Date) -> Bool {
  claim result
    == (earlier < later and every date: Date {
      if earlier < date < later { @is_off(date) }
    })

  for number in earlier.day_number() + 1..later.day_number() {
    if not @is_off(Date.from_day_number(number)) { return false }
  }

  earlier < later
}
