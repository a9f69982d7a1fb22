// A job's days off, and how its run skips them. In December 2026, the 7th, 14th, 21st and 28th are
// Mondays.
import json
import time { Date }
import server/scenarios { kill, start }
import ./api {
  accept, close, close_both_systems, day_in, define, holidays, job_off, manager, post, record_of,
  rerun, run_and_readiness, run_days, send, send_and_close, shown_job, shown_run, tens, text_job,
  thursday_to_monday, verdict, weekends, with_job,
}
import ./systems { System }

with scenarios

test "a job shows its days off in the order sent, and each definition replaces them" {
  without = each(text_job, job_off("[]"), job_off("null"))
  with_job(job_off(weekends), () => {
    expect define(job_off(holidays)).body == job_off(holidays)
    kill()
    start([])
    expect shown_job() == job_off(holidays)
    expect define(without).body == text_job and shown_job() == text_job
  })
}

fn different_dates(count: Int) -> Text {
  first = Date.of(2026, 1, 1) else panic("that's a date")
  json.encode(List.filled_by(count, at => first.plus_days(at) else panic("that's a date")))
}

test "days off are up to 1,000 different weekdays and dates, and leave a weekday to work on" {
  with_job(job_off(weekends), () => {
    six_weekdays = `["monday","tuesday","wednesday","thursday","friday","saturday"]`
    bad_lists: List<Text> = [
      `["Saturday"]`,
      `["sat"]`,
      `["2026-02-30"]`,
      `["2026-2-3"]`,
      `["2026-12-25 "]`,
      `[""]`,
      `[6]`,
      `[null]`,
      `"sunday"`,
      `["sunday","sunday"]`,
      `["2026-12-25","sunday","2026-12-25"]`,
      six_weekdays.replace("]", `,"sunday"]`),
      different_dates(1_001),
    ]

    for bad in bad_lists {
      expect define(job_off(bad)).status() == 400 and shown_job() == job_off(weekends)
    }

    for good in [different_dates(1_000), six_weekdays.replace("]", `,"0000-01-01","9999-12-31"]`)] {
      expect define(job_off(good)).status() == 200 and shown_job() == job_off(good)
    }
  })
}

const wednesday_to_friday = `{"clean_days":3,"first_day":"2026-12-16","last_day":"2026-12-18","matched":3,"tolerated":0,"reruns":0}`

test "the run follows a job's days off at once, for earlier days too" {
  with_job(text_job, () => {
    run_days(:december, [17, 18, 21])
    expect run_and_readiness() == (1, false)

    expect define(job_off(weekends)).status() == 200
    expect run_and_readiness() == (3, true) and shown_run() == thursday_to_monday
    kill()
    start([])
    expect run_and_readiness() == (3, true) and shown_run() == thursday_to_monday

    expect define(text_job).status() == 200
    expect run_and_readiness() == (1, false) and shown_job() == text_job
  })
}

test "a holiday breaks the run until it's listed" {
  with_job(job_off(weekends), () => {
    run_days(:december, [23, 24, 28])
    expect run_and_readiness() == (1, false)
    expect define(job_off(holidays)).status() == 200 and run_and_readiness() == (3, true)
    expect manager().get("/jobs/interest").json_at("days_off") == holidays
  })
}

test "an unreported Monday breaks the run of a job with weekends off" {
  with_job(job_off(weekends), () => {
    run_days(:december, [17, 18, 22])
    expect run_and_readiness() == (1, false)
  })
}

test "a day off that's reported is listed and may be the latest, and adds nothing to the run" {
  with_job(job_off(weekends), () => {
    run_days(:december, [18, 19])
    close_both_systems(day_in(:december, 20), 0)

    expect manager().get("/scorecard").json_at("items.0.latest")
      == manager().get(day_in(:december, 20)).body

    run_days(:december, [21])
    expect run_and_readiness() == (2, false)
    expect shown_run()
      == `{"clean_days":2,"first_day":"2026-12-18","last_day":"2026-12-21","matched":2,"tolerated":0,"reruns":0}`
    listed = manager().get("/jobs/interest/days")
    expect List.filled_by(listed.int_at("items.size"), at => listed.text_at("items.{at}.verdict"))
      == ["clean", "idle", "clean", "clean"]
  })
}

test "a weekly job's Mondays are in a row, unless one is missed" {
  (dates, expected) = each(([7, 14, 21], (3, true)), ([7, 21, 28], (2, false)))
  with_job(job_off(`["tuesday","wednesday","thursday","friday","saturday","sunday"]`), () => {
    run_days(:december, dates)
    expect run_and_readiness() == expected
  })
}

test "after a weekend off, Monday may be open but the Friday before it may not" {
  (dates, open, expected) = each(([16, 17, 18], 21, (3, true)), ([16, 17, 21], 18, (1, false)))
  with_job(job_off(weekends), () => {
    run_days(:december, dates)
    send_and_close(:old, day_in(:december, open), tens([1]))
    expect run_and_readiness() == expected
  })
}

test "one system may report the newest day off alone, but the two may not disagree on it" {
  with_job(job_off(weekends), () => {
    run_days(:december, [16, 17, 18])
    send_and_close(:old, day_in(:december, 19), tens([1]))
    expect verdict(day_in(:december, 19)) == "open" and run_and_readiness() == (3, true)

    send_and_close(:new, day_in(:december, 19), [record_of(1, "11")])
    expect verdict(day_in(:december, 19)) == "unclean" and run_and_readiness() == (0, false)
    _ = accept("v", "text")
    expect shown_run() == wednesday_to_friday
  })
}

test "listing a day as off doesn't hide that the new system didn't run" {
  with_job(job_off("[]"), () => {
    run_days(:december, [14, 15, 17])
    send_and_close(:old, day_in(:december, 16), tens([1]))
    expect define(job_off(`["2026-12-16"]`)).status() == 200 and run_and_readiness() == (1, false)
    expect manager().get("/scorecard").text_at("items.0.run.first_day") == "2026-12-17"

    send_and_close(:new, day_in(:december, 16), tens([1]))
    expect run_and_readiness() == (3, true)
    expect manager().get("/scorecard").int_at("items.0.run.matched") == 3
  })
}

test "a day off that's left open breaks the run only if it has records" {
  has_records = each(true, false)
  with_job(job_off(weekends), () => {
    run_days(:december, [16, 17, 18])
    if has_records {
      send(:new, day_in(:december, 19), tens([1]))
    } else {
      expect close(:old, day_in(:december, 19), 0).status() == 200
    }

    run_days(:december, [21])
    expect run_and_readiness() == if has_records { (1, false) } else { (4, true) }
  })
}

test "a rerun of a day off breaks the run until that system has closed it" {
  system = each(System.all)
  with_job(job_off(weekends), () => {
    run_days(:december, [16, 17, 18, 19])
    day = day_in(:december, 19)
    expect run_and_readiness() == (3, true)
    expect rerun(day, system) == 2 and run_and_readiness() == (0, false)
    expect post(system, day, tens([1]), attempt: 2).status() == 200
      and run_and_readiness() == (0, false)
    expect close(system, day, 1, attempt: 2).status() == 200 and shown_run() == wednesday_to_friday
  })
}

test "a day off whose records have no partners breaks the run until they're set aside" {
  with_job(job_off(weekends), () => {
    run_days(:december, [16, 17, 18])
    send_and_close(:old, day_in(:december, 19), tens([1]))
    expect run_and_readiness() == (3, true)
    expect close(:old, day_in(:december, 20), 0).status() == 200
    expect run_and_readiness() == (0, false)
    expect rerun(day_in(:december, 19), :old) == 2 and run_and_readiness() == (0, false)
    expect close(:old, day_in(:december, 19), 0, attempt: 2).status() == 200
    expect shown_run() == wednesday_to_friday
  })
}

test "a rerun day off that has records needs both systems, even if it's the newest" {
  with_job(job_off(weekends), () => {
    run_days(:december, [16, 17, 18])
    send(:old, day_in(:december, 19), tens([1]))
    expect rerun(day_in(:december, 19), :old) == 2
    send_and_close(:old, day_in(:december, 19), tens([1]), attempt: 2)
    expect verdict(day_in(:december, 19)) == "open" and run_and_readiness() == (0, false)
    send_and_close(:new, day_in(:december, 19), tens([1]))
    expect shown_run() == wednesday_to_friday
  })
}

test "a system that spoiled a day off alone can mend it alone" {
  system = each(System.all)
  with_job(job_off(weekends), () => {
    run_days(:december, [16, 17, 18])
    day = day_in(:december, 19)
    for _ in 0..2 { send(system, day, tens([1])) }
    expect run_and_readiness() == (0, false)
    expect rerun(day, system) == 2 and run_and_readiness() == (0, false)
    expect close(system, day, 0, attempt: 2).status() == 200 and run_and_readiness() == (3, true)

    run_days(:december, [21])
    expect run_and_readiness() == (4, true)
    kill()
    start([])
    expect run_and_readiness() == (4, true) and verdict(day) == "open"
  })
}

test "an unclean day off breaks the run until it's mended, however many reruns are ordered" {
  with_job(job_off(weekends), () => {
    run_days(:december, [17, 18, 21])
    day = day_in(:december, 19)
    send_and_close(:old, day, tens([1]))
    send_and_close(:new, day, tens([2]))
    expect run_and_readiness() == (1, false)
    for system in [System.new, :old] {
      expect rerun(day, system) == 2
        and verdict(day) == "open"
        and run_and_readiness() == (1, false)
    }

    for system in System.all { expect close(system, day, 0, attempt: 2).status() == 200 }

    expect shown_run() == thursday_to_monday
    expect rerun(day, :old) == 3 and run_and_readiness() == (1, false)
    expect close(:old, day, 0, attempt: 3).status() == 200 and shown_run() == thursday_to_monday
  })
}
