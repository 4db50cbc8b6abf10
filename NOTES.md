# Notes

## Open questions about the spec
- **Does a colleague's repeated hour need a decision, when the meeting's home time is clear?** We assume not, since the instant is known and there's nothing to choose. Their cell says `1st` or `2nd`. A decision is asked for whenever a skipped or repeated time is typed, or is a meeting's home time.
- **Which recurrences are needed?** We assume one weekday, every 1 to 52 weeks. A daily stand-up takes a row for each day, and "the first Tuesday of the month" can't be said.
- **Is a minute at 03:00 a greater burden than one at 17:30?** The spec counts minutes, so the totals treat them alike. Proposals use the hour only to choose among times that are equally fair in minutes.

## Rules that must always hold
1. Every cell in a row is the same instant, with the right local date.
2. A meeting keeps its clock time in its home zone, whatever anyone's clocks do.
3. A time that a clock change skips or repeats is never guessed. I'm asked.
4. Every minute outside someone's working hours is counted, and no week that has one looks fine.
5. A proposal never makes the heaviest total heavier, and I get the totals that it promised.
6. What I've entered is never lost without my being told.
