// One job's business day, and whether it's clean.
import ./attempt { Attempts, SetAside }
import ./side { Side }
import ./tally { Tally }

// The tally and the closing counts are of the current attempts alone.
pub data Day {
  tally: Tally = Tally.new(),
  legacy_closing: Size? = none,
  replacement_closing: Size? = none,
  attempts: Attempts = Attempts {},
  set_aside: SetAside = SetAside {},
}

// - `open`: nothing is wrong so far, but a system has yet to close.
// - `idle`: both systems closed with no records, so the day shows nothing about the replacement.
pub type Verdict = clean | unclean | open | idle

pub fn Day.closing_count(self, side: Side) -> Size? {
  if side is :legacy { @legacy_closing } else { @replacement_closing }
}

// Returns false if the system has already closed with another count. The first one stands, so that
// a system can't cover up lost records by lowering it.
pub fn Day.close(edit self, side: Side, count: Size) -> Bool {
  claim result == (@closing_count(side) == count)
  claim @closing_count(side) == ((old self).closing_count(side) else count)
  claim @closing_count(side.other()) == (old self).closing_count(side.other())
  claim @tally == old @tally

  if @closing_count(side) is some(earlier) { return earlier == count }
  if side is :legacy { @legacy_closing = count } else { @replacement_closing = count }
  true
}

// In either system's current attempt.
pub fn Day.has_records(self) -> Bool {
  claim result == (@tally.legacy.received + @tally.replacement.received > 0)

  Side.all.any(side => @tally.of(side).received > 0)
}

// Whether a system that was rerun has still to close.
pub fn Day.awaits_rerun(self) -> Bool {
  claim result
    == ((@attempts.legacy != 1 and @legacy_closing is none)
      or (@attempts.replacement != 1 and @replacement_closing is none))

  Side.all.any(side => @attempts.of(side) > 1 and @closing_count(side) is none)
}

// Whether the system has sent a record or a closing count in its current attempt.
pub fn Day.has_heard_from(self, side: Side) -> Bool {
  @tally.of(side).received > 0 or @closing_count(side) is not none
}

// The day once this system's next attempt has begun. `repeated` is as for `Tally.without`.
pub fn Day.rerun(self, side: Side, repeated: Size) -> Day {
  claim not result.has_heard_from(side) and result.attempts.of(side) == @attempts.of(side) + 1
  claim result.set_aside.of(side) == @set_aside.of(side) + @tally.of(side).received

  // Nothing changes that the other system's replies depend on, and none of its records is lost.
  spec other = side.other()
  claim result.attempts.of(other) == @attempts.of(other)
    and result.closing_count(other) == @closing_count(other)
    and result.tally.of(other).received == @tally.of(other).received
    and result.set_aside.of(other) == @set_aside.of(other)

  // An order alone never makes a day clean or idle.
  claim result.tally.legacy.different == 0 and result.verdict(0) is :open | :unclean
  claim result.awaits_rerun()

  var day = Day { ..self, tally: @tally.without(side, repeated), attempts: @attempts.next(side) }
  day.set_aside.add(side, @tally.of(side).received)
  if side is :legacy { day.legacy_closing = none } else { day.replacement_closing = none }
  day
}

// `tolerated` is how many of the day's different pairs are tolerated.
pub fn Day.verdict(self, tolerated: Size) -> Verdict {
  require tolerated <= @tally.legacy.different

  spec both_met = every side: Side { @closing_count(side) == @tally.of(side).received }
  spec nothing_remains = every side: Side {
    @tally.of(side).different == tolerated
      and @tally.of(side).duplicated + @tally.of(side).missing_partner == 0
  }

  claim (result is :clean) == (both_met and nothing_remains and @tally.legacy.received > 0)
  claim (result is :idle) == (@legacy_closing == 0 and @replacement_closing == 0 and both_met)

  // A job stays ready while its newest day is open, so that day has to be one where nothing is
  // wrong yet: a system that has closed has met its count, and left no record without a partner.
  spec is_sound = every side: Side {
    @tally.of(side).different == tolerated
      and @tally.of(side).duplicated == 0
      and if @closing_count(side) is some(count) {
        count == @tally.of(side).received and @tally.of(side.other()).missing_partner == 0
      }
  }

  claim (result is :open)
    == (is_sound and (@legacy_closing is none or @replacement_closing is none))

  // No record that either system says it produced is unaccounted for on a clean day.
  claim if result is :clean {
    every side: Side {
      @closing_count(side) is some(count) and count == @tally.legacy.matched + tolerated
    }
  }

  if @tally.legacy.different > tolerated { return :unclean }
  if @has_fault(:legacy) or @has_fault(:replacement) { return :unclean }
  if @legacy_closing is none or @replacement_closing is none { return :open }
  if @tally.legacy.received == 0 { :idle } else { :clean }
}

// A record that's missing its partner is only a fault once the other system has closed.
fn Day.has_fault(self, side: Side) -> Bool {
  counts = @tally.of(side)
  counts.duplicated > 0
    or (counts.missing_partner > 0 and @closing_count(side.other()) is not none)
    or (@closing_count(side) is some(count) and count != counts.received)
}

// The percentage of both systems' records that match. It's rounded down, so it's 100 only if they
// all do.
pub fn Day.match_rate(self) -> Percent? {
  spec received = @tally.legacy.received + @tally.replacement.received
  claim (result is none) == (received == 0)
  claim if result is some(rate) { (rate == 100) == (2 * @tally.legacy.matched == received) }

  records = @tally.legacy.received + @tally.replacement.received
  if records == 0 { return none }
  Percent.units(Int(i128(@tally.legacy.matched) * 2 * 10_000 / records))
}

pub type Percent = Decimal(2)
