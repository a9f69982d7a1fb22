# Reviews

## 2027-01-07, after days off were added
One bug, and five cases for the owner to decide. All were seen in the built program. Unless it says otherwise, the job has weekends off, needs 3 clean days, and is clean from Wednesday 16 to Friday 18 December 2026, so it starts out ready.

### Bug: a job can't get its run back until both systems report a day off
**Input.** Only old runs at weekends.
1. On Saturday the 19th, old posts `{"records": [{"id": 1}]}` twice, as a retry with no idempotency key. New sends nothing.
2. An analyst orders a rerun of old for the 19th, and old closes it with `{"attempt": 2, "count": 0}`.
3. Both systems have a clean Monday the 21st.

**Right answer.** Ready, with `clean_days` 4. The ticket says that days off don't break the run, and both it and rule 12 of NOTES.md say that nobody has to report one for a job to keep its run. NOTES.md makes an exception so that a disagreement can't be hidden, and extends it to an open rerun. But here the systems never disagreed, the one at fault has mended its day, and Saturday's report shows nothing wrong.

**What it did.** Not ready, with `clean_days` 1. It went to 4 only once new, which doesn't run on Saturdays, had closed the 19th with 0.

### For the owner to decide
1. **Should any unclean day off break the run?** This is the open question in NOTES.md. Old sends a record on Saturday and closes with 1, and the job stays ready. If new then closes with 0, as it had to before days off, `clean_days` drops from 3 to 0. The ticket says that days off don't break the run.
2. **Should listing days as off hide that the new system didn't run?** Old sends a record and closes on the 21st, 22nd and 23rd, and new sends nothing, so `clean_days` is 0. A `PUT` that lists those dates makes the job ready again. That suits a holiday that's declared late, but nothing records who changed the list, or when.
3. **Should a run go stale?** Nobody reports a working day after the 18th, and both systems close Saturdays 26 December and 2 January with 0. The job is still ready, and its `latest` is 2 January. Only `last_day` shows that it has been silent for two working weeks.
4. **Should reruns be able to erase a disagreement?** The systems differ on the 21st. If both are rerun and close with 0, the job is ready again, with 3 clean days. If only old is rerun, and sends new's value, the day counts as clean. On the scorecard, only the run's `reruns` shows either.
5. **May one bad day make the scorecard time out?** A day had 300,000 pairs that differed in 200 amounts, with a tolerance for each, and the last amount was beyond its tolerance by a different gap in every pair. Its report got 503 and `GET /scorecard` got 504, each after 30 s. With `limit=1` that job took 24 s, and so did ordering its rerun. NOTES.md advises a smaller `limit`, which can't help once a single day takes over 30 s.

The other gaps in NOTES.md that I tried are as it says. The riskiest is that accepting `unreadable` let `1,000.00` beside `5` make a clean day.

### What else I tried, and found right
- Some 10,000 random batches, closing counts, reruns, tolerances and lists of days off, against a model written for this review. It compared reports, groups, paged pairs and the scorecard.
- About 150 odd dates and numbers, across the formats and notations. Also repeated JSON names, half surrogates, zero bytes, huge counts, and days off from year 0 to 9999.
- Every role and a stranger on every route, and idempotency keys reused across bodies, days, attempts, callers and a restart.
- Eight callers retrying through four kills of the server, a second server on the same data, data reached through a link, and each data file cut in half. No record was lost or counted twice, and the server refused to start where data was missing.
- Records of 500 fields or 32,000 bytes, paging through keys of 1,000 bytes, one key sent 100,000 times, and the three earlier releases' data.
