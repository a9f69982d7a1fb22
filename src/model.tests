// A slow, plain version of one job, written from the spec's words. It calls none of the server's
// code, and works everything out afresh from the list of what was sent.

// There are few of each, so that generated steps often meet.
pub type Account = Int where 1 <= it <= 3
pub type Cents = Int where 1 <= it <= 4
pub type DayOfMonth = Int where 1 <= it <= 3

pub data Sent { is_old: Bool, day: DayOfMonth, account: Account, cents: Cents, shouts: Bool }

pub data Model {
  sent: List<Sent> = [],
  closings: Map<(Int, Bool), Int> = Map(),  // by day, and whether it's the old system's
  cents_allowed: Int = 0,
  shouting_allowed: Bool = false,
}

pub fn Model.records(self, day: Int, is_old: Bool) -> List<Sent> {
  @sent.filter(record => record.day == day and record.is_old == is_old)
}

fn Model.fate(self, record: Sent) -> Text {
  own = @records(record.day, record.is_old).filter(each => each.account == record.account)
  others = @records(record.day, not record.is_old).filter(each => each.account == record.account)
  if own.size > 1 or others.size > 1 { return "duplicated" }
  partner = others.first() else return "missing_partner"
  if partner.cents == record.cents and partner.shouts == record.shouts { return "matched" }

  amount_is_fine = (partner.cents - record.cents).abs() <= @cents_allowed
  name_is_fine = partner.shouts == record.shouts or @shouting_allowed
  if amount_is_fine and name_is_fine { "tolerated" } else { "unaccepted" }
}

pub fn Model.count(self, day: Int, is_old: Bool, fate: Str) -> Int {
  @records(day, is_old).count(record => @fate(record) == fate)
}

pub fn Model.has_day(self, day: Int) -> Bool {
  @sent.any(record => record.day == day) or @closings.any((at, _) => at.0 == day)
}

pub fn Model.verdict(self, day: Int) -> Text {
  var is_closed = true
  for is_old in [true, false] {
    records = @records(day, is_old)
    if records.any(record => @fate(record) is "duplicated" | "unaccepted") { return "unclean" }
    if @closings.get((day, is_old)) is some(count) {
      if count != records.size or @count(day, not is_old, "missing_partner") > 0 {
        return "unclean"
      }
    } else {
      is_closed = false
    }
  }

  if not is_closed { "open" } else if @records(day, true).is_empty() { "idle" } else { "clean" }
}

pub fn Model.clean_run(self) -> Int {
  latest = [3, 2, 1].first_where(day => @has_day(day)) else return 0
  var run = 0
  for day in 1..=latest {
    match @verdict(day) {
      "clean" => run += 1
      "idle" => {}
      "open" if day == latest => {}
      else => run = 0
    }
  }

  run
}
