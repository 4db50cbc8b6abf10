# Notes

## Open questions about the spec
None.

## Rules that must always hold
1. Every cell in a row is the same instant, with the right local date.
2. A meeting keeps its clock time in its home zone, whatever anyone's clocks do.
3. A time that a clock change skips or repeats is never guessed. I'm asked.
4. Every minute outside someone's working hours is counted, and no week that has one looks fine.
5. What I choose in a dialog is what I get: the times, and any totals, that it showed for that choice.
6. Accepting a proposal leaves its meeting with no conflict in the coming year, and gives no other meeting a new one. It makes the heaviest total heavier only when no other proposal could end a conflict, and then I'm told first.
7. What I've entered is never lost without my being told. So what I cancel with `o` stays canceled until I bring it back, or I'm told that it's back.
8. A week that's worse for someone than the year's first at the same home time is always shown as pushed out. But a few lucky weeks later in the year never make the ordinary ones look pushed out, and one always counts as a few, however seldom the meeting comes round.
9. A week is marked as a conflict exactly when someone who attends is double-booked or in their Never hours.
10. A canceled occurrence costs nobody a minute, and neither has nor causes a conflict. `o` never changes which other weeks are pushed out.
11. From a time's first key to Enter or Esc, nothing that I type is taken for a command.
12. A row never says "not this week" in a week in which its meeting has a date at home.

## Other rules
These are the ones that neither SPEC.md nor README.md gives.

### Colleagues and meetings
- Offsets run from -12 to +14, and dates from 1970 to 2999. A meeting lasts from a minute to a day, and recurs on one weekday, every 1 to 52 weeks. A clock's changes are at least two days apart, and each has to change the offset.
- The reminder about a clock stays on the screen if its last two changes look seasonal, and the next would fall in the coming year.
- Working hours that end at or before their start run into the next day, and belong to the day on which they begin. All of a day off is outside working hours.
- Never hours are one range on the colleague's own clock, or blank for none. They may touch Hours, but are refused if they share a clock minute with them, whatever the days. The form then stays open at Never, even if it was Hours that changed.
- Either range is refused, at its own field, if it starts before 13:00, its end isn't after its start, and the end's hour has one digit and no am or pm. Ranges in a saved plan load as they are.
- A new colleague attends every meeting. A home colleague needn't attend, and can't be removed while their clock is a meeting's home.
- A meeting's alternating times stay within three days of its first. In the form, a weekday before the first time means the first such day from First date, and each other time is on the nearest such weekday to that, so no mix is refused. A time with no weekday is on First date's weekday.

### Rows and typed times
- A row shows the occurrence that's listed in the selected week, or else one that's held in it, or else the next, with "not this week; next:". Every key acts on the one that's shown. A listed one that's held in the week before has "held last week:".
- A cell that has no room for its number of minutes outside says just `out`.
- A weekday's initial begins a time in either case. With no meetings there's no cell to type in, so no key begins one.
- A typed time keeps the date that its cell shows, and a typed weekday means the nearest such day. If the cell shows no date, because the home time is undecided or an answer canceled it, the date is the one that the later choice would give. The time moves the whole series, or only that turn of a meeting that alternates.
- `h` keeps the instant that's shown, while changing the home in the form keeps the clock time. `h` is refused in a week whose home time is skipped or repeated, and asks if the new home repeats the time.
- The cursor follows an occurrence that `h` or a typed time puts in another week. It stays put if the row still shows it as held or listed in the selected week, and otherwise goes to the week in which it's listed, or as near as the coming year allows. If the row shows a different occurrence there, a warning says so.

### Questions and answers
- A skipped or repeated time that's typed in any cell is asked about. Deciding a home time settles that week, so it isn't marked `=` for anyone, though its cells still say `1st` or `2nd`.
- An answer is for one occurrence. It's forgotten if its time is typed again in any cell or week, or if an edit changes that date and time, the home or the clock change, even if that's later changed back. Other answers are kept, and undo brings back any that were forgotten.
- `d` opens a question that's waiting, so it can change an answer only when none is. It takes the one that the selected row shows, then that meeting's others, and only then another meeting's.

### Canceled weeks
- `o` cancels an occurrence for everyone, and gives its date at home. It stays the same one of the series, counting from the first, whatever time, home or date it's given.
- If the home time is skipped or repeated, `o` opens that question instead, even while others are waiting. But an occurrence that `o` canceled before it had such a time asks nothing, and `d` passes over it, until it's brought back.
- A typed time or `h` is refused on an occurrence that `o` canceled. Typing still opens there. Enter then closes it with a warning, whatever was typed, and Esc just closes it. On one that an answer canceled, they work as in any week whose home time is skipped or repeated.
- Saving a meeting's form brings back all that `o` canceled if the first occurrence is then on another date at home, or the interval is another. There's a warning only if there were any, and those in the past count.

### Who's pushed out
- An attendee's week is compared with all the coming year's weeks at its home time, leaving out those in which that's skipped or repeated. A time that comes twice among the alternating ones is one home time, and the same clock time on another weekday is a different one.
- They're pushed out if the week has more minutes outside hours than the first of those, or than two or more that make up at least a quarter of them. With nothing to compare with, they aren't.
- A week that `o` canceled is compared at the minutes that it would have had, and can be the first, but is never pushed out itself.
- A week that has minutes outside and isn't pushed out is shown as outside hours, or as `=` if it's in that person's repeated hour.

### Conflicts and troubles
- Back-to-back meetings don't clash. The other meeting's occurrence counts whichever week it's listed in, even outside the 53. An undecided occurrence neither has nor causes a conflict, and a decided one counts at its chosen start.
- A conflict refuses no edit, and changes no total, no person's strip and nothing about who's pushed out.
- A cell says `never`, or else `clash`, in place of its minutes outside, even for an occurrence in a later week or past the coming year. If the word doesn't fit after `1st` or `2nd`, the columns widen while that row is on the screen.
- The troubles have a line for each person and cause, and each other meeting is a cause of its own. If several begin in one cell, `n` stays there and says each in turn: Never hours, then clashes, then the clock change's.
- At 80 columns or more, a trouble's figures and dates are always whole, in the list and after `n`. The longer of its name and title is shortened first, and then both alike, and each ends in `…`.

### Proposals
- Fairness goes by the attendees' totals over all their meetings, in which every minute counts alike. The hour of the day only chooses among times that are equally fair.
- No proposed time is skipped or repeated at home in the year, even in a canceled week. Nor does one cause a conflict in the year by an occurrence just before or after it.
- If the present times are free, every proposal is fairer than they are. If not, the first is the fairest of those with the fewest times. One with more times is offered only if it's fairer than the simpler ones.
- If no free choice keeps the limit on the heaviest total, the dialog says "Every free choice raises the heaviest total." above the proposals. If neither the present times nor any others are free, `p` says so and changes nothing.
- A proposal's local times are those of each turn's next occurrence that isn't canceled, from the one that the row shows on.

### Saving and undo
- If a save fails, the screen says so and it's tried again, even if the edit is then undone. A plan that's unsaved at exit is printed, and the exit code is 1.
- If another program has changed the file, nothing is overwritten until the user presses `R` to load that or `W` to overwrite it. A file that isn't a plan is never touched.
- Undo reaches back to the start of the session.
