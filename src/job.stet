// A job is one batch process that both systems run.
import ./days_off { DaysOff }
import ./layout { Layout }

const name_characters = ascii_set_where(c => c.is_letter() or c.is_digit() or c is '-' | '_' | '.')

pub type JobName = Text where 1 <= it.size <= 64, it.skip(0, name_characters) == it.size
pub type DaysNeeded = Int where it >= 1

pub data Job { layout: Layout, clean_days_needed: DaysNeeded, days_off: DaysOff = [] }
