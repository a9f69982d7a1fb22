# Notes

## Open questions about the spec
None.

## What must always hold
1. Every record that we were thanked for is counted exactly once: as matched, different, duplicated or missing its partner if it's of its system's current attempt, and otherwise as set aside. Those counts add up to what each system sent.
2. Records only match if they say the same thing. Padding and formats neither make a difference nor hide one: two readable amounts or dates match exactly when they mean the same, however each system writes them, and nothing is rounded.
3. A day is clean only when both closing counts are met and no unaccepted difference remains.
4. A tolerated difference is never counted as a match, and is tolerated only as far as an analyst said.
5. A job is ready to move only after enough clean days in a row. Working days are in a row if only days off lie between them, and none of those breaks the run.
6. Each system speaks only for itself and can't see the other's output, and only an analyst decides what's acceptable or orders a rerun. One system's reruns never change the replies that the other gets.
7. The order in which records arrive never changes the result.
8. A notation or a century is never guessed from the data, and one system's setting never changes how the other's values are read.
9. A day's verdict, counts, groups and pairs are just what they'd be if only each system's current attempt had been sent.
10. Ordering a rerun never lengthens a run or makes a job ready, and the new system earns a clean day only on its first attempt.
11. An order for a rerun takes effect wholly or not at all. It's never withdrawn, and its `before` is the day's report at the moment that it took effect, and never changes.
12. Nobody has to report a day off that has no records, unless an analyst has ordered them to rerun it.
13. Days off never change a day's own report, or the replies that a system gets, and a job with none has every day as a working day.
14. If a day has records and breaks the run, it still does once it's listed as off.
15. A batch that's retried within a day, under the same key, is counted once, whichever of its system's names sends it.

## Other rules that a user would notice
- A day that both systems close with 0 neither counts toward a run nor breaks it. A working day that nobody reported breaks it, so a weekend or a holiday needs closing counts of 0 unless it's one of the job's days off.
- A run is counted back from the latest working day that either system reported, and not from today. If both go silent on working days, it stays as it was.
- A day off's reruns aren't in the run's `reruns`, and records that have been set aside don't make it a day that has records. A later day that's reported may be another day off, and needs only one system's closing count of 0.
- Accepting a difference cleans earlier days too, and withdrawing that makes them unclean again.
- Only a difference in a field can be accepted, and never a duplicate or a missing partner.
- A system can't correct a day unless an analyst orders a rerun. Records are never replaced or removed, and within an attempt the first closing count stands. Sending a day again in the same attempt shows up as duplicates, and so does a retry that comes over a day late, unless its attempt has been set aside and it gets `wrong_attempt`.
- An order names no attempt, so a second one for the same failure can set a good attempt aside.
- `wrong_attempt` comes before `already_closed`. A closing count of 0 is something to rerun.
- A day that ends up idle after a rerun is like any idle day, whatever was set aside. If it's a working day, its reruns are counted in the run's `reruns`.
- The list of reruns gets 404 for an unknown job or an unreported day.
- If either system repeats a key, all of that key's records are duplicated, including the other system's single one.
- A missing field, a null, padding alone and a date of zeros are all blank, and so match each other. Blank isn't the number 0.
- A record has to name each field of the key, or its batch is refused. The value may be blank.
- A value that doesn't fit its format is kept, and is `unreadable`. That includes a point where places are implied, a notation that its system wasn't given, and a number with over 19 digits before its point or 18 after it, once any exponent is applied. Accepting `unreadable` accepts any value beside an unreadable one.
- Two unreadable values match if they have the same text and the field has the same places and notation, or date format and first year, in both systems. Where those differ, only a placeholder matches itself: text with none of the digits 0 to 9, or a date whose digits are all nines. Pairs that an earlier release compared by their text alone keep their outcome and group.
- An unreadable value in a key is paired by its text. If that's how a readable value is shown, the two share a key but never match, so with two implied places, `12.5` and `1250` from one system are duplicates.
- A number also loses tabs and line breaks around its digits, and a date with separators may lack a leading zero, as in `2027-1-2`. A date may have white space before its day, as in `202402 9`. Nothing may come between an overpunch or an `E` and the number before it, so `1 E5` is unreadable. `CR` and overpunches are in capitals.
- Leap days and days of the year follow the year that a first year gives. A first year for a format with a four-digit year is refused, even if it's 1969, and a job shows none for such a format.
- `letter_case` only covers A to Z. Other letters that differ in case are a `text` difference.
- Records that come after a closing count are still taken. The day is unclean for as long as the count isn't exactly met.
- A record that's missing its partner makes the day unclean once the other system has closed.
- A job keeps its run, and may be ready, while its newest working day is open, unless that day has a rerun. That holds even if a later day off has been reported. An open working day before that breaks the run.
- A day later than tomorrow, in UTC, is refused.
- A job's key and fields are fixed once a system has reported on it, and so is the order that its fields are shown in. To change them, define a job with a new name. Spelling out a default is no change. The clean days that it needs and its days off can always be changed, and no record is kept of what they were.
- A field that's misspelled in a job's definition is taken silently, and the real one is compared as text.
- A job's definition may have up to 1.25 MiB as it's shown, with its defaults spelled out and without its days off. Any that's sent in 256 KiB fits.
- Nothing is ever deleted, including a job. A withdrawn tolerance stays in the list.
- A pair shows at most five of each system's records, along with how many there are.
- A batch gets 422 if its partners are too costly to compare, such as 1,000 that each have 499 field names of their own. Nothing is saved, and a smaller batch is taken. That tells a system a little about the other's output, or that it's been set aside, and other writes wait for up to 2 s.
- Tolerances are applied on each read, at about a second for a million different amounts, and a request has 30 s. So a page with some 30 such unclean days needs a smaller `limit`. One day of 700,000 pairs that differ in 200 amounts, each with a tolerance, takes about 30 s by itself if one amount is beyond its tolerance by a different gap in every pair. Its report or the scorecard can then time out, and a smaller `limit` can't help.
- Groups of the same size are in the order of their ids. Any page of them reads all of the day's groups, at about 2 s for each million, within the request's 30 s.
- An order for a rerun takes as long as its day's report does. Batches, closing counts and other orders for that day wait for it, and so do changes to its job's tolerances. Other writes don't, unless those that are waiting fill the server's 512 requests at once.
- After its report, an order holds up all writes for about half a second for each million keys that the day has had in any attempt, if the other system has duplicated records. An order that takes over 30 s, or holds them up for 10 s, gets 503 and changes nothing.
- A cursor for a day's pairs from before its first rerun goes back to the first page.
- The service won't start if two roles share a token or a name.
- A system keeps its idempotency keys when its names are added to or replaced. Of the keys that were used before a system's names shared them, it keeps those of one name: the first in alphabetical order when this release first starts. So upgrade before adding a name.
