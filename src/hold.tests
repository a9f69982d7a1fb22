import time { Date }

fn day(job: Str, date: Int) -> DayKey { (job, Date.of(2027, 2, date) else panic("that's a date")) }

fn pause(length: Duration) { _ = tasks.sleep(length) }

type Call = order(Text, Int) | day_write(Text, Int) | tolerance_write(Text)

fn make(call: Call, work: fn()) {
  match call {
    :order(job, date) => for_order(day(job, date), work)
    :day_write(job, date) => write_to_day(day(job, date), work)
    :tolerance_write(job) => write_to_tolerances(job, work)
  }
}

// Whether `second` waits for `first`, which began just before it and takes 20 s.
fn waits(second: Call, first: Call) -> Bool {
  began = Clock.monotonic()
  (_, ended) = tasks.all(
    () => make(first, () => pause(20s)),
    () => {
      pause(1s)
      make(second, () => {})
      Clock.monotonic()
    },
  )

  ended - began > 2s
}

test "an order holds up just its own day and its own job's tolerances" {
  order = Call.order("fees", 1)
  held = each(order, Call.day_write("fees", 1), Call.tolerance_write("fees"))
  expect waits(held, order) and waits(order, held)

  for free in [
    Call.order("fees", 2),
    Call.day_write("fees", 2),
    Call.order("fee", 1),
    Call.day_write("fee", 1),
    Call.tolerance_write("fee"),
  ] {
    expect not waits(free, order)
  }
}

test "writes to a day don't wait for each other, or for tolerances" {
  expect not waits(
    :day_write("fees", 1),
    each(Call.day_write("fees", 1), Call.tolerance_write("fees")),
  )
}

test "a write is still made after an order that outlasts its deadline" {
  _ = tasks.all(
    () => for_order(day("fees", 1), () => pause(30s)),
    () => {
      pause(1ms)
      tasks.limit_waits(
        29s,
        () => write_to_day(day("fees", 1), () => expect not tasks.is_canceled()),
      )
    },
  )
}

test "an order gets its turn though writes to its day always overlap" {
  began = Clock.monotonic()
  _ = tasks.map_index(5, number => {
    pause(300ms * number)
    if number == 4 {
      for_order(day("fees", 1), () => expect Clock.monotonic() - began < 5s)
    } else {
      for _ in 0..20 { write_to_day(day("fees", 1), () => pause(1s)) }
    }
  })
}
