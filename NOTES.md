# Notes

## Open questions about the spec
None.

## What must always hold
1. Every record that we were thanked for is counted exactly once: as matched, different, duplicated or missing its partner if it's of its system's current attempt, and otherwise as set aside. Those counts add up to what each system sent. A batch that's retried within a day, under the same idempotency key, is counted once, whichever of its system's names sends it.
2. Records only match if they say the same thing. Padding and formats neither make a difference nor hide one: two readable amounts or dates match exactly when they mean the same, however each system writes them, and nothing is rounded. A notation or a century is never guessed from the data, and one system's setting never changes how the other's values are read.
3. A day is clean only when both closing counts are met and no unaccepted difference remains.
4. A tolerated difference is never counted as a match, and is tolerated only as far as an analyst said.
5. A day's verdict, counts, groups and pairs are just what they'd be if only each system's current attempt had been sent, and the order in which its records arrive never changes them.
6. A job is ready to move only after enough clean days in a row. Working days are in a row if only days off lie between them, and none of those breaks the run.
7. If a day has records and breaks the run, it still does once it's listed as a day off. Nobody has to report a day off that has no records, unless an analyst has ordered them to rerun it. Listing a day never changes its own report, or the replies that a system gets.
8. Ordering a rerun never lengthens a run or makes a job ready, and the new system earns a clean day only on its first attempt.
9. An order for a rerun takes effect wholly or not at all. It's never withdrawn, and its `before` is the day's report at the moment that it took effect, and never changes.
10. Each system speaks only for itself and can't see the other's output, and only an analyst decides what's acceptable or orders a rerun. One system's reruns never change the replies that the other gets.

## Other rules that a user would notice

### Jobs
- A job's key and fields are fixed once a system has reported on it, and so is the order that its fields are shown in. To change them, define a job with a new name. Spelling out a default is no change. The clean days that it needs and its days off can always be changed, and no record is kept of what they were.
- A field that's misspelled in a job's definition is taken silently, and the real one is compared as text.
- A job's definition may have up to 1.25 MiB as it's shown, with its defaults spelled out and without its days off. Any that's sent in 256 KiB fits.
- Nothing is ever deleted, including a job. A withdrawn tolerance stays in the list.
- The service won't start if two roles share a token or a name.

### Records and closing counts
- A day later than tomorrow, in UTC, is refused.
- A record has to name each field of the key, or its batch is refused. The value may be blank.
- Records are never replaced or removed, and within an attempt the first closing count stands. So a system can't correct a day without a rerun, and sending it again in the same attempt shows up as duplicates.
- `wrong_attempt` comes before `already_closed`. A retry that comes over a day late gets it too, if its attempt has been set aside.
- Records that come after a closing count are still taken. The day is unclean for as long as the count isn't exactly met.
- A record that's missing its partner makes the day unclean once the other system has closed.
- A batch gets 422 if its partners are too costly to compare, such as 1,000 that each have 499 field names of their own. Nothing is saved, and a smaller batch is taken. That tells a system a little about the other's output, or that it's been set aside, and other writes wait for up to 2 s.

### Values
- A missing field, a null, padding alone and a date of zeros are all blank, and so match each other. Blank isn't the number 0.
- A value that doesn't fit its format is kept, and is `unreadable`. That includes a point where places are implied, a notation that its system wasn't given, and a number with over 19 digits before its point or 18 after it, once any exponent is applied. Accepting `unreadable` accepts any value beside an unreadable one.
- Two unreadable values match if they have the same text and the field has the same places and notation, or date format and first year, in both systems. Where those differ, only a placeholder matches itself: text with none of the digits 0 to 9, or a date whose digits are all nines.
- An unreadable value in a key is paired by its text. If that's how a readable value is shown, the two share a key but never match, so with two implied places, `12.5` and `1250` from one system are duplicates.
- A number also loses tabs and line breaks around its digits, and a date with separators may lack a leading zero, as in `2027-1-2`. A date may have white space before its day, as in `202402 9`. Nothing may come between an overpunch or an `E` and the number before it, so `1 E5` is unreadable. `CR` and overpunches are in capitals.
- Leap days and days of the year follow the year that a first year gives. A first year for a format with a four-digit year is refused, even if it's 1969, and a job shows none for such a format.
- `letter_case` only covers A to Z. Other letters that differ in case are a `text` difference.

### Tolerances, groups and pairs
- Only a difference in a field can be accepted, and never a duplicate or a missing partner. Accepting it cleans earlier days too, and withdrawing that makes them unclean again.
- Groups of the same size are in the order of their ids. Any page of them reads all of the day's groups, so a day with too many to read in 30 s can't list any.
- A pair shows at most five of each system's records, along with how many there are.
- A cursor for a day's pairs from before its first rerun goes back to the first page.

### Runs
- An idle day neither counts toward a run nor breaks it, even if records were set aside on it. So closing counts of 0 keep a run going over a weekend or a holiday that isn't one of the job's days off. An idle working day's reruns are still in the run's `reruns`.
- If both systems go silent on working days, a run stays as it was, and its job may stay ready. A job also keeps its run while its newest working day is open and has no rerun, even if a later day off has been reported.
- For the rule on when a day off breaks the run, a later day has been reported once either system has sent anything for it, even a closing count of 0, and it may be another day off.

### Reruns
- A closing count of 0 is something to rerun.
- An order names no attempt, so a second one for the same failure can set a good attempt aside.
- The list of reruns gets 404 for an unknown job or an unreported day.
- An order takes as long as its day's report does, and other orders for that day wait for it, as the day's posts and changes to its job's tolerances do. Any other write waits in just two cases. One is when those that are waiting fill the server's 512 requests at once. The other is when the system that isn't being rerun has duplicated records, and the order then holds up all writes for about half a second for each million keys that the day has had in any attempt. An order that takes over 30 s, or holds up all writes for 10 s, gets 503 and changes nothing.
