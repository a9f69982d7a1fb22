// A slow, plain version of one job, written from the spec's words. It calls none of the server's
// code, and works everything out afresh from the list of what was sent.
import ./systems { System }

// There are few of each, so that generated steps often meet.
pub type Account = Int where 1 <= it <= 3
pub type Cents = Int where 1 <= it <= 4
pub type DayOfMonth = Int where 1 <= it <= 3

pub data Sent { system: System, day: DayOfMonth, account: Account, cents: Cents, shouts: Bool }

pub data Rerun { system: System, day: DayOfMonth, records: Int }

// `sent` and `closings` are as if only the current attempts had been sent.
pub data Model {
  sent: List<Sent> = [],
  closings: Map<(Int, System), Int> = Map(),  // by day and system
  reruns: List<Rerun> = [],
  cents_allowed: Int = 0,
  shouting_allowed: Bool = false,
  days_off: List<Int> = [],
}

pub fn Model.records(self, day: Int, system: System) -> List<Sent> {
  @sent.filter(record => record.day == day and record.system == system)
}

fn Model.reruns_of(self, day: Int, system: System) -> List<Rerun> {
  @reruns.filter(rerun => rerun.day == day and rerun.system == system)
}

pub fn Model.attempt(self, day: Int, system: System) -> Int { 1 + @reruns_of(day, system).size }

pub fn Model.set_aside(self, day: Int, system: System) -> Int {
  @reruns_of(day, system).sum(rerun => rerun.records)
}

// Returns the status of the reply.
pub fn Model.order(edit self, day: DayOfMonth, system: System) -> Int {
  if not @has_day(day) { return 404 }
  records = @records(day, system).size
  if records == 0 and not @closings.has((day, system)) { return 409 }

  @sent.retain(record => record.day != day or record.system != system)
  _ = @closings.swap_remove((day, system))
  @reruns.push(Rerun { system, day, records })
  201
}

fn Model.fate(self, record: Sent) -> Text {
  own = @records(record.day, record.system).filter(each => each.account == record.account)
  others =
    @records(record.day, record.system.other()).filter(each => each.account == record.account)
  if own.size > 1 or others.size > 1 { return "duplicated" }
  partner = others.first() else return "missing_partner"
  if partner.cents == record.cents and partner.shouts == record.shouts { return "matched" }

  amount_is_fine = (partner.cents - record.cents).abs() <= @cents_allowed
  name_is_fine = partner.shouts == record.shouts or @shouting_allowed
  if amount_is_fine and name_is_fine { "tolerated" } else { "unaccepted" }
}

pub fn Model.count(self, day: Int, system: System, fate: Str) -> Int {
  @records(day, system).count(record => @fate(record) == fate)
}

pub fn Model.has_day(self, day: Int) -> Bool {
  @sent.any(record => record.day == day)
    or @closings.any((at, _) => at.0 == day)
    or @reruns.any(rerun => rerun.day == day)
}

pub fn Model.verdict(self, day: Int) -> Text {
  var is_closed = true
  for system in System.all {
    records = @records(day, system)
    if records.any(record => @fate(record) is "duplicated" | "unaccepted") { return "unclean" }
    if @closings.get((day, system)) is some(count) {
      if count != records.size or @count(day, system.other(), "missing_partner") > 0 {
        return "unclean"
      }
    } else {
      is_closed = false
    }
  }

  if not is_closed { "open" } else if @records(day, :old).is_empty() { "idle" } else { "clean" }
}

fn Model.breaks_run_if_off(self, day: Int) -> Bool {
  if @verdict(day) == "unclean" { return true }
  if @reruns.any(rerun => rerun.day == day and not @closings.has((day, rerun.system))) {
    return true
  }

  @verdict(day) == "open"
    and @sent.any(record => record.day == day)
    and (@reruns.any(rerun => rerun.day == day)
      or [2, 3].any(later => later > day and @has_day(later)))
}

// The run's clean days, and its reruns.
pub fn Model.run(self) -> (Int, Int) {
  latest = [3, 2, 1].first_where(day => @has_day(day) and not @days_off.has(day)) else return (0, 0)
  var clean_days = 0, reruns = 0
  for day in 1..=3 {
    if (@days_off.has(day) or day > latest) and not @breaks_run_if_off(day) { continue }

    ordered = @reruns.count(rerun => rerun.day == day)
    reruns += ordered
    match @verdict(day) {
      "clean" => if @attempt(day, :new) == 1 { clean_days += 1 }
      "idle" => {}
      "open" if day == latest and ordered == 0 => {}
      else => {
        clean_days = 0
        reruns = 0
      }
    }
  }

  (clean_days, reruns)
}
