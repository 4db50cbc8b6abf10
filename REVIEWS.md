# Reviews

## 7 January 2027, after "Cancel one week of a meeting"
I read the code and drove the built program in a terminal. Below, everyone works 09:00-17:00 from Monday to Friday, and Ana and Ben are as in TICKET.md.

These were fine:
- 40 runs of 350 random steps (`o`, typed times, `h`, answers, proposals, the meeting's form, undo, and screens down to 1 by 1). None crashed, and the totals at the end matched a separate minute-by-minute count from the saved file.
- A canceled week through `h` and a typed time across the date line, and the form's warning.
- A plan behind a link or a dangling link, one cut short while in use, two copies at once, a hangup just after an edit, a pipe, bad numbers in `called_off`, and wide or control characters in names.
- 40 colleagues and 100 meetings, each with 100 canceled weeks: `o` took 0.03 s, and `p` 0.14 s.

### Bugs
**1. A time typed on a canceled week can excuse a colleague from the whole series, unseen.**
- Input: Ana and Ben have Sync at 10:00 from Tuesday 5 January. In Ana's cell, press `o`, and then Enter, `Wed  14:00` (two spaces), Enter. Or press Enter, ` 9:30` (a space first), Enter. An ordinary week accepts both as times.
- Right answer: nothing changes. The ticket says that typing a time there "changes nothing", and NOTES.md that each key that carries the time on is refused.
- What it did: Ana no longer attends Sync in any week, and that's saved (`"absent": [0]`). The screen ends on "Press o to bring it back first.", and her cell still says just `canceled`. The message that she doesn't attend is gone at the next key. The typo `Weds 14:00`, which an ordinary week refuses harmlessly, does the same.

**2. `p` can propose a time in someone's Never hours, for a turn whose only week this year is canceled.**
- Input: Eve is at `0` and Bo at `+9`, both with Never `23:00-06:00`. Board is at 09:00 on Eve's clock, every 26 weeks from Wednesday 6 January. Cancel 7 July, go to this week, and press `p`.
- Right answer: no time that Eve can never attend. README.md opens by saying that it "never proposes that", and `07:00, 07:00, 09:00` would be just as fair. The proposal does meet the narrower rule that it has no conflict in the 53 weeks.
- What it did: it offered only `07:00, 00:00, 09:00`, and listed `Wed 00:00` for Eve with no warning. Once that's accepted, every third Board is at her midnight. Bringing 7 July back shows `00:00 never`.

**3. The meeting's form refuses times on neighboring days as more than three days apart.**
- Input: press `m`, leave First date as the Monday that it offers, and give the Time `Thu 17:00, Fri 09:00`, or `Fri 09:00, Thu 17:00`.
- Right answer: it's saved, as `Wed 17:00, Thu 09:00` and `Fri 09:00, Sat 01:00` are. By NOTES.md it begins on the first such weekday from that date, and the other time is within three days of it.
- What it did: it refused, with "Keep a meeting's times within three days of its first, from 1970 to 2999." The first is accepted if First date is the Thursday.

### For the owner to decide
Each of these follows README.md or NOTES.md, but could hurt.
- **A week that's canceled through the question that `o` opens comes back unannounced.** Ana has Watch at 02:30 from Sunday 10 January. On 14 March, press `o` and then `c`. It looks like any canceled week. Type `03:30` in this week, and 14 March is on again, with no word of that. "Answers keep today's rules" allows it, but the user pressed `o`, and may expect "stays canceled until … I'm told".
- **`R` drops a cancellation with no message.** Cancel a different week in each of two copies, and press `R` in the second. Its week is back. `u` restores it, but then saves over the first copy's cancellation, and neither copy says so.
- **Canceling one week can mark most of the others as pushed out** (the open question in NOTES.md). Ana and Ben have Board at 12:00 on Ana's clock, every 5 weeks from 9 February, with no count. Cancel 9 February, and it says `!8`, because Ben's one lucky week is now the first. That's what rule 7 is there to prevent.
- **A plan that's deleted, emptied or cut short while it's open isn't noticed unless there's another edit.** `q` then exits with 0 and prints nothing, so the last whole copy is gone.
