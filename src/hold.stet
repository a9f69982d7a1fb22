// An order's report has to be exact when the order takes effect, but can take too long to be worked
// out in its change. So an order holds its day and its job's tolerances still while it works, and
// just the writes to those wait for it.
import error
import tasks
import server/slots
import ./keys { DayKey }

// Each day, and each job's tolerances, has a lock with this many parts. A call that shares the lock
// takes one of them.
const whole_lock = 1 << 30

// Longer than an order may take, so that waiting for one never changes a write's reply.
const max_wait = 60s

pub fn for_order<R: Owned>(day_key: DayKey, work: fn() -> R fails error.Error) -> R {
  (job, _) = day_key
  locked(tolerances_lock(job), 1, forever, () => {
    locked(day_lock(day_key), whole_lock, forever, work) else fail busy()
  }) else fail busy()
}

// Writes to a day share its lock, so that the store can still save several together.
pub fn write_to_day<R: Owned>(day_key: DayKey, write: fn() -> R fails error.Error) -> R {
  after_orders(day_lock(day_key), 1, write)
}

pub fn write_to_tolerances<R: Owned>(job: Str, write: fn() -> R fails error.Error) -> R {
  after_orders(tolerances_lock(job), whole_lock, write)
}

// A write that has to wait gets a new deadline, since an order may use up all of the request's.
fn after_orders<R>(lock: Str, parts: Size, write: fn() -> R fails error.Error) -> R {
  locked(lock, parts, 0s, write)
    else tasks.uncanceled(max_wait, () => locked(lock, parts, forever, write))
    else fail busy()
}

fn locked<R>(lock: Str, parts: Size, timeout: Duration, work: fn() -> R fails error.Error) -> R? {
  slots.run_when_free_by_size(lock, parts, whole_lock, timeout, work)
}

fn day_lock(day_key: DayKey) -> Text {
  (job, date) = day_key
  "day {job} {date}"
}

fn tolerances_lock(job: Str) -> Text { "tolerances {job}" }

fn busy() -> error.Error {
  error.unavailable("it ran out of time while waiting for its turn")
}
