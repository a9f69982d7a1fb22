// One job's business day.
import ./tally { Tally }

pub data Day { tally: Tally = Tally.new() }
