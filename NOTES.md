# Notes

## Open questions about the spec
None.

## Rules that must always hold
1. Every cell in a row is the same instant, with the right local date.
2. A meeting keeps its clock time in its home zone, whatever anyone's clocks do.
3. A time that a clock change skips or repeats is never guessed. I'm asked.
4. Every minute outside someone's working hours is counted, and no week that has one looks fine.
5. I get the totals that a proposal promised. It makes the heaviest total heavier only when no other proposal could end a conflict, and then I'm told first.
6. What I've entered is never lost without my being told.
7. A few lucky weeks later in the year never make a meeting's ordinary weeks look pushed out. One lucky week, after the year's first at that home time, always counts as a few, however seldom the meeting comes round.
8. A week that's worse for someone than the year's first at the same home time is always shown as pushed out.
9. What I choose in a dialog is what I get: the times, and any totals, that it showed for that choice.
10. Accepting a proposal leaves its meeting with no conflict in the coming year, and gives no other meeting a new one.
11. A week is marked as a conflict exactly when someone who attends is double-booked or in their Never hours.
12. A canceled occurrence costs nobody a minute, and neither has nor causes a conflict.
13. What I cancel with `o` stays canceled until I bring it back, or I'm told that it's back.
14. From a time's first key to Enter or Esc, nothing that I type is taken for a command.
15. `o` never changes which other weeks are pushed out.
16. A row never says "not this week" in a week in which its meeting has a date at home.

## Other rules
- The coming year is 53 weeks from this Monday, on the first colleague's clock, so it includes the days of this week that have passed. An occurrence is listed in the week in which it would fall at the meeting's first time, at home, even if it's still to come.
- A meeting recurs on one weekday, every 1 to 52 weeks.
- A home zone is a colleague's clock. They needn't attend, and can't be removed while it's a meeting's home.
- With no meetings there's no cell to type in, so no key begins a time.
- A typed time keeps the date that its cell shows, and a typed weekday means the nearest such day. It moves the whole series, or only that turn of a meeting that alternates. Alternating times stay within three days of the first.
- A meeting never begins before its form's first date, so a weekday before the form's first time means the first such day from that date. Each other time is on the nearest such weekday to the first, so no mix is refused. A time with no weekday is on the first date's weekday.
- `h` keeps the instant that's shown, while changing the home in the form keeps the clock time. It's refused in a week whose home time is skipped or repeated, and asks if the new home repeats the time.
- The cursor follows an occurrence that `h` or a typed time puts in another week. It stays put if the row still shows it as held or listed in the selected week, and otherwise goes to the week in which it's listed. If that's outside the coming year, the cursor stops at the year's first or last week. If the row shows a different occurrence there, a warning says so.
- Working hours that end at or before their start run into the next day, and belong to the day on which they begin. All of a day off is outside working hours.
- A time without am or pm is on the 24-hour clock, on either side of a range. Typed hours are refused if they start before 13:00, their end isn't after their start, and the end's hour has one digit and no am or pm, as in `9-5`. The form stays open at Hours. Hours in a saved plan load as they are.
- Never hours are one range on a colleague's own clock, on every day, or blank for none. They're typed and refused as Hours are, and also refused if they share a clock minute with Hours, whatever the days. The form stays open at Never, even if it was Hours that changed. Those in a saved plan load as they are.
- A new colleague attends every meeting.
- `o` cancels the occurrence that the selected row shows, or brings it back, and gives its date at home. It still uses up its turn. It stays the same one of the series, counting from the first, whatever time, home or date it's given.
- Saving a meeting's form brings back all that `o` canceled if the first occurrence is then on another date at home, whether First date or a weekday in Time put it there, or if the interval is another. The warning is given only if there were any, and those in the past count.
- Typing a time or pressing `h` is refused on an occurrence that `o` canceled. Typing opens there as in any week. Enter then closes it with a warning, whatever was typed, and Esc just closes it. On an occurrence that an answer canceled, they work as in any week whose home time is skipped or repeated.
- If the home time is skipped or repeated, `o` opens that question, even while others are waiting. But an occurrence that `o` canceled before it had such a time asks nothing, and `d` passes over it, until it's brought back.
- An occurrence has a conflict for an attendee if any of its minutes is in their Never hours, or in another meeting that they attend, whichever week that one belongs to. Undecided and canceled occurrences neither have nor cause conflicts, and a meeting never clashes with itself.
- A conflict refuses no edit, and changes no total, no person's strip and nothing about who's pushed out.
- A cell says `never` or `clash` for the occurrence that it shows, even if that's in a later week or past the coming year. If the word doesn't fit after `1st` or `2nd`, the columns widen while that row is on the screen.
- The troubles have a line for each person and cause, and each other meeting is a cause of its own. If several begin in one cell, `n` stays there and says each in turn: Never hours, then clashes, then the clock change's.
- To fit a trouble on the screen, the longer of its name and title is shortened first, and then both alike.
- "Pushed out" is worked out for one attendee and one home time, from that time's occurrences in the coming year, leaving out those in which it's skipped or repeated. One that `o` canceled counts at the minutes that it would have had, though it's never pushed out itself. The first figure is their minutes outside hours at the earliest. The usual figure is a quarter of the way up from the least, rounded up, but never lower than the second smallest where there are two or more: the 1st of 1, the 2nd of 2 to 8, the 3rd of 9, the 7th of 27, the 14th of 53. A week is pushed out if it has more than the lesser of the two, and none is if there's nothing to compare with.
- A time that's listed twice among a meeting's alternating times is one home time. The same clock time on another weekday is a different one.
- A week that has minutes outside and isn't pushed out is shown as outside hours, or as `=` if it's in that person's repeated hour. Deciding the home time settles that week, so it isn't marked `=` for anyone, though its cells still say `1st` or `2nd`.
- A cell that has no room for its number of minutes outside says just `out`.
- A colleague's repeated hour is marked `1st` or `2nd`, and needs no decision when the home time is clear. A decision is asked for whenever a skipped or repeated time is typed, or is a meeting's home time.
- An answer about a skipped or repeated time is for that one occurrence. It's asked again if the time is typed again in any cell or week, or if the time, the home or the clock change is edited, even if that's later changed back. Undecided and canceled weeks add nothing to the totals.
- `d` opens a question that's waiting, so an answer can be changed only when none is. It takes the one that the selected row shows, then that meeting's others, and only then another meeting's.
- Typing one alternating time keeps the answers about the others. Saving a form keeps the answers whose date, time, home and clock change it leaves as they were, and undo brings back any that were forgotten.
- Every minute outside hours counts alike in the totals. Proposals use the hour only to choose among times that are equally fair in minutes.
- A proposal is one, two or three half hours on the meeting's own day at home, none of which is skipped or repeated there in the year, even in a canceled week. It's fairer if it lowers the sum of the squares of the attendees' totals, over all their meetings. One with more times is offered only if it's fairer than the simpler ones.
- A proposal's local times are those of each turn's next occurrence that isn't canceled, from the one that the row shows on.
- Only free times are proposed. With those, the meeting has no conflict in the 53 weeks and causes none there, even by an occurrence just before or after them. If the present times aren't free, the first proposal is the fairest of those with the fewest times, and needn't be fairer than they are.
- No proposal takes an attendee above the heaviest attendee's present total, unless the present times aren't free and no free choice keeps that limit. The dialog then says so, above the proposals.
- Offsets run from -12 to +14, dates from 1970 to 2999, and meetings from a minute to a day. A clock's changes are at least two days apart, and each has to change the offset.
- After its last change, a clock keeps that offset. If the last two changes look seasonal and the next would fall in the coming year, a reminder stays on the screen.
- If a save fails, the screen says so and it's tried again, even if the edit is then undone. If another program has changed the file, nothing is overwritten until the user presses `R` to load that or `W` to overwrite it. A plan that's unsaved at exit is printed, and the exit code is 1. A file that isn't a plan is never touched.
- Undo reaches back to the start of the session.
