// Saves a system's records, and pairs each one as it arrives.
import ./day { Day }
import ./layout { Layout, Record }
import ./pair
import ./side { Side }
import ./state { DayKey, State }

// A record, and its key as `Layout.key_of` gives it.
pub data Keyed { key: Text, record: Record }

pub fn add_records(
  edit state: State,
  at: DayKey,
  layout: Layout,
  sender: Side,
  batch: [Keyed],
) -> Day {
  (job, date) = at
  var day = state.days.get(at) else Day {}
  for Keyed { key, record } in batch {
    before = state.pairs.get((job, date, key))
    state.records.insert((job, date, key, sender.name, pair.records(before, sender)), record)

    differs =
      pair.awaits(before, sender) and not state.differences_at((job, date, key), layout).is_empty()
    state.pairs.put((job, date, key), day.tally.add_record(before, sender, differs))
  }

  state.days.put(at, day)
  day
}
