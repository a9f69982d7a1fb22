# Reviews

## 2027-01-07, after days off were added
One bug, and five cases for the owner to decide. All were seen in the built program. Unless it says otherwise, the job has weekends off, needs 3 clean days, and is clean from Wednesday 16 to Friday 18 December 2026, so it starts out ready.

### Bug: a job can't get its run back until both systems report a day off
**Input.** Only old runs at weekends.
1. On Saturday the 19th, old posts `{"records": [{"id": 1}]}` twice, as a retry with no idempotency key. New sends nothing.
2. An analyst orders a rerun of old for the 19th, and old closes it with `{"attempt": 2, "count": 0}`.
3. Both systems have a clean Monday the 21st.

**Right answer.** Ready, with `clean_days` 4. The ticket says that days off don't break the run, and both it and rule 12 of NOTES.md say that nobody has to report one for a job to keep its run. NOTES.md makes an exception so that a disagreement can't be hidden, and extends it to an open rerun. But here the systems never disagreed, the one at fault has mended its day, and Saturday's report shows nothing wrong.

**What it did.** Not ready, with `clean_days` 1. It went to 4 only once new, which doesn't run on Saturdays, had closed the 19th with 0.

### For the owner to decide
1. **Should any unclean day off break the run?** This is the open question in NOTES.md. Old sends a record on Saturday and closes with 1, and the job stays ready. If new then closes with 0, as it had to before days off, `clean_days` drops from 3 to 0. The ticket says that days off don't break the run.
2. **Should listing days as off hide that the new system didn't run?** Old sends a record and closes on the 21st, 22nd and 23rd, and new sends nothing, so `clean_days` is 0. A `PUT` that lists those dates makes the job ready again. That suits a holiday that's declared late, but nothing records who changed the list, or when.
3. **Should a run go stale?** Nobody reports a working day after the 18th, and both systems close Saturdays 26 December and 2 January with 0. The job is still ready, and its `latest` is 2 January. Only `last_day` shows that it has been silent for two working weeks.
4. **Should reruns be able to erase a disagreement?** The systems differ on the 21st. If both are rerun and close with 0, the job is ready again, with 3 clean days. If only old is rerun, and sends new's value, the day counts as clean. On the scorecard, only the run's `reruns` shows either.
5. **May one bad day make the scorecard time out?** A day had 300,000 pairs that differed in 200 amounts, with a tolerance for each, and the last amount was beyond its tolerance by a different gap in every pair. Its report got 503 and `GET /scorecard` got 504, each after 30 s. With `limit=1` that job took 24 s, and so did ordering its rerun. NOTES.md advises a smaller `limit`, which can't help once a single day takes over 30 s.

The other gaps in NOTES.md that I tried are as it says. The riskiest is that accepting `unreadable` let `1,000.00` beside `5` make a clean day.

### What else I tried, and found right
- Some 10,000 random batches, closing counts, reruns, tolerances and lists of days off, against a model written for this review. It compared reports, groups, paged pairs and the scorecard.
- About 150 odd dates and numbers, across the formats and notations. Also repeated JSON names, half surrogates, zero bytes, huge counts, and days off from year 0 to 9999.
- Every role and a stranger on every route, and idempotency keys reused across bodies, days, attempts, callers and a restart.
- Eight callers retrying through four kills of the server, a second server on the same data, data reached through a link, and each data file cut in half. No record was lost or counted twice, and the server refused to start where data was missing.
- Records of 500 fields or 32,000 bytes, paging through keys of 1,000 bytes, one key sent 100,000 times, and the three earlier releases' data.

## 2027-01-07, a second look
Two bugs, both on very large days, and four cases for the owner to decide. All were seen in the built program, on four cores. The bug and the cases above are still open, and I didn't try them again.

### Bug: a big bad day can't be rerun while a system is still posting to it
**Input.** A job has 60 number fields, and one tolerance, of 0.01 for the first of them.
1. Each system sends a million records. In record `i`, old's field `n` is `i + n + 1` and new's is 0, as if new had lost every amount. The day's report takes about 12 s.
2. Old hasn't finished, and goes on posting one record every 2 s. It's posting to another job too.
3. An analyst orders a rerun of new.

**Right answer.** 201. The ticket for reruns (commit 2565c46) says that an order "works, within a request's 30 s, on a day of a million records from each system". NOTES.md says that an order may get 503 for holding up other writes, but the ticket makes no such exception. One system failing while the other still runs is an ordinary time to order a rerun.

**What it did.** Three orders in a row got 503, "it can't be done now", after 21 to 27 s each. Posts to the other job waited for up to 10 s. Once old had stopped, the order got 201 in 12 s. Nothing was lost.

### Bug: a day with some two million groups can't list any of them
**Input.** Each system sends 2,200,000 records, with an amount and up to 22 text fields. In record `i`, the amounts differ by `i`, and field `n` differs if bit `n` of `i` is set, so each different pair is a group of its own. That's rare, but a large job whose records are paired with the wrong partners could come to it. An analyst asks for `…/groups`.

**Right answer.** The first page of groups, and their `total`. SPEC.md asks for mismatches to be grouped, and neither README.md nor NOTES.md limits a day's records or groups.

**What it did.** 507, `over_memory`, also with `limit=1`. With 2,000,000 records it answered in 5 s. The day's report still worked.

### For the owner to decide
1. **Should a job be ready if no record has a field that it lists?** A job lists `amuont` with `old_places` 2, and the records have `amount`. Old's `"1250"`, which means 12.50, is compared as text and matches new's `1250`, so the day is clean and the job is ready. With the right spelling it's unclean, but correcting it gets 409. A day is also clean if both systems leave `amount` out. Nothing warns of either.
2. **May placeholders and padding match when the values may differ?** Each of these made a clean day with a match rate of 100, as README.md and NOTES.md say it would:
   - An amount that overflowed to `*******` in both systems.
   - `１２５０`, in full-width digits, from both, though only old has two implied places.
   - The text `"\u0000\u0001"` beside `"\u0001\u0000"`, which in a binary field are 1 and 256, and `"Y  "` beside `"  Y"`.
3. **Should an idempotency key belong to the system, and not to the token's name?** `OLD_TOKENS` has two names, as for a main and a standby sender. A batch that one sent and the other retried, under the same key, was counted twice, which spoils the day. README.md says only that a retry within a day is counted once.
4. **Should an order name the attempt that it sets aside?** New fails, a rerun is ordered, and new begins attempt 2. A second order for the same failure, as from another analyst, gets 201 and sets the good attempt aside. New's closing count then gets `wrong_attempt`, and the order can't be withdrawn.

### What else I tried, and found right
- 360,000 generated and mangled dates and numbers, in every format and notation, against a reader written for this review. The only difference is that a date may have white space before its day, as in `202402 9`, which NOTES.md doesn't mention. The ones that I looked at were read as the right date.
- Misspelled members, odd job names and dates in paths, odd tolerances, encodings, and bodies of 4 MiB that break a limit. A batch that was refused is taken when it's retried under the same key.
- Cursors across restarts, new records, jobs and lists. Pages of the largest records, the longest job name with the longest keys, 299 reruns of one day, and jobs whose names begin alike.
- Six senders, two analysts and a reader on one day at once, through 147 reruns. Every record that was thanked for was counted in the right attempt.
- Writes that fail as on a full disk, a flipped bit or a missing file in the data, and the data folder replaced while in use. It answered rightly, gave an error or refused to start. No log had a token or the record values that I searched for.
- Killing the server again and again while it upgraded 600,000 records from before reruns, and then retrying a batch from before the upgrade.
- Reports while up to 64 callers post, and a year of clean days for 200 jobs that each use 100 tolerances. That scorecard took 2 s for 50 jobs and 8 s for all 200, though README.md says that a clean day takes no noticeable time.
