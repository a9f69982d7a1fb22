# Notes

## Open questions about the spec
1. **Does a day with no records count toward the run?** Here it doesn't, and it doesn't break the run either, provided that both systems close it with 0. So a job can't become ready on days when nothing was compared. A calendar day that nobody reported does break the run, so weekends and holidays need closing counts of 0.
2. **Does accepting a difference clean earlier days?** Here it does, since the spec says that no unaccepted difference "remains". Withdrawing the acceptance makes those days unclean again.
3. **Can a system correct a day?** Here it can't. Records are never replaced or removed, and the first closing count stands. So a rerun that's posted again shows up as duplicates, and so does a retry that comes over a day after its batch was saved.
4. **Can a duplicate or a missing partner be accepted?** Here only a difference in a field can be.
5. **Does a run go stale?** Here it's counted back from the latest day that either system reported, and not from today, so that old business days can be replayed. If both systems go silent, the run stays as it was, and the scorecard shows its last day.
6. **May a batch be refused because its partners are costly to compare?** Here it may, though that tells a system a little about the other's output. It was seen with 1,000 partners that each had 499 field names of their own, where the batch got 422. Other writes wait for the 2 s that it's allowed, nothing is saved, and the reply asks for less at once. A batch of 100 was then taken. Avoiding it would mean comparing records after the reply.
9. **May an unreadable value in a key be paired by its text?** Here it is. If that's how a readable value is shown, the two share a key, but never match. So with two implied places, `12.5` and `1250` from one system are duplicates. The alternative is to keep them apart, and count such a record as missing its partner.
10. **How many large days with unaccepted differences does one page have to report on?** Here tolerances are applied on each read, at about a second for a million different amounts, and a request has 30 s. A scorecard or a list with some 30 such days would need a smaller `limit`. The alternative is to store each day's tolerated count, and work it out again when a tolerance changes.

## What must always hold
1. Every record that we were thanked for is counted once, as matched, different, duplicated or missing its partner, and those counts add up to what each system sent.
2. Records only match if they say the same thing. Padding and formats neither make a difference nor hide one: two readable amounts or dates match exactly when they mean the same, however each system writes them, and nothing is rounded.
3. A day is clean only when both closing counts are met and no unaccepted difference remains.
4. A tolerated difference is never counted as a match, and is tolerated only as far as an analyst said.
5. A job is ready to move only after enough clean days in a row.
6. Each system speaks only for itself and can't see the other's output, and only an analyst decides what's acceptable.
7. The order in which records arrive never changes the result.
8. A notation or a century is never guessed from the data, and one system's setting never changes how the other's values are read.

## Other rules that a user would notice
- If either system repeats a key, all of that key's records are duplicated, including the other system's single one.
- A missing field, a null, padding alone and a date of zeros are all blank, and so match each other. Blank isn't the number 0.
- A record has to name each field of the key, or its batch is refused. The value may be blank.
- A value that doesn't fit its format is kept, and is `unreadable`. That includes a point where places are implied, a notation that its system wasn't given, and a number with over 19 digits before its point or 18 after it, once any exponent is applied. Accepting `unreadable` accepts any value beside an unreadable one.
- Two unreadable values match if they have the same text and the field has the same places and notation, or date format and first year, in both systems. Where those differ, only a placeholder matches itself: text with none of the digits 0 to 9, or a date whose digits are all nines. Pairs that an earlier release compared by their text alone keep their outcome and group.
- A number also loses tabs and line breaks around its digits, and a date with separators may lack a leading zero, as in `2027-1-2`. Nothing may come between an overpunch or an `E` and the number before it, so `1 E5` is unreadable. `CR` and overpunches are in capitals.
- Leap days and days of the year follow the year that a first year gives. A first year for a format with a four-digit year is refused, even if it's 1969, and a job shows none for such a format.
- `letter_case` only covers A to Z. Other letters that differ in case are a `text` difference.
- Records that come after a closing count are still taken. The day is unclean for as long as the count isn't exactly met.
- A record that's missing its partner makes the day unclean once the other system has closed.
- A job keeps its run, and may be ready, while its newest day is open. An open day before that breaks the run.
- A day later than tomorrow, in UTC, is refused.
- A job's key and fields are fixed once a system has reported on it, and so is the order that its fields are shown in. Spelling out a default is no change. To change them, define a job with a new name. The clean days that it needs can always be changed.
- A job's definition may have up to 1.25 MiB as it's shown, with its defaults spelled out. Any that's sent in 256 KiB fits.
- Nothing is ever deleted, including a job. A withdrawn tolerance stays in the list.
- A pair shows at most five of each system's records, along with how many there are.
- The service won't start if two roles share a token or a name.
