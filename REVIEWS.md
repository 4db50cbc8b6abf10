# Reviews

## 7 January 2027, after "Cancel one week of a meeting"
I read the code and drove the built program in a terminal. Below, everyone works 09:00-17:00 from Monday to Friday, and Ana and Ben are as in TICKET.md.

These were fine:
- 40 runs of 350 random steps (`o`, typed times, `h`, answers, proposals, the meeting's form, undo, and screens down to 1 by 1). None crashed, and the totals at the end matched a separate minute-by-minute count from the saved file.
- A canceled week through `h` and a typed time across the date line, and the form's warning.
- A plan behind a link or a dangling link, one cut short while in use, two copies at once, a hangup just after an edit, a pipe, bad numbers in `called_off`, and wide or control characters in names.
- 40 colleagues and 100 meetings, each with 100 canceled weeks: `o` took 0.03 s, and `p` 0.14 s.

### Bugs
**1. A time typed on a canceled week can excuse a colleague from the whole series, unseen.**
- Input: Ana and Ben have Sync at 10:00 from Tuesday 5 January. In Ana's cell, press `o`, and then Enter, `Wed  14:00` (two spaces), Enter. Or press Enter, ` 9:30` (a space first), Enter. An ordinary week accepts both as times.
- Right answer: nothing changes. The ticket says that typing a time there "changes nothing", and NOTES.md that each key that carries the time on is refused.
- What it did: Ana no longer attends Sync in any week, and that's saved (`"absent": [0]`). The screen ends on "Press o to bring it back first.", and her cell still says just `canceled`. The message that she doesn't attend is gone at the next key. The typo `Weds 14:00`, which an ordinary week refuses harmlessly, does the same.

**2. `p` can propose a time in someone's Never hours, for a turn whose only week this year is canceled.**
- Input: Eve is at `0` and Bo at `+9`, both with Never `23:00-06:00`. Board is at 09:00 on Eve's clock, every 26 weeks from Wednesday 6 January. Cancel 7 July, go to this week, and press `p`.
- Right answer: no time that Eve can never attend. README.md opens by saying that it "never proposes that", and `07:00, 07:00, 09:00` would be just as fair. The proposal does meet the narrower rule that it has no conflict in the 53 weeks.
- What it did: it offered only `07:00, 00:00, 09:00`, and listed `Wed 00:00` for Eve with no warning. Once that's accepted, every third Board is at her midnight. Bringing 7 July back shows `00:00 never`.

**3. The meeting's form refuses times on neighboring days as more than three days apart.**
- Input: press `m`, leave First date as the Monday that it offers, and give the Time `Thu 17:00, Fri 09:00`, or `Fri 09:00, Thu 17:00`.
- Right answer: it's saved, as `Wed 17:00, Thu 09:00` and `Fri 09:00, Sat 01:00` are. By NOTES.md it begins on the first such weekday from that date, and the other time is within three days of it.
- What it did: it refused, with "Keep a meeting's times within three days of its first, from 1970 to 2999." The first is accepted if First date is the Thursday.

### For the owner to decide
Each of these follows README.md or NOTES.md, but could hurt.
- **A week that's canceled through the question that `o` opens comes back unannounced.** Ana has Watch at 02:30 from Sunday 10 January. On 14 March, press `o` and then `c`. It looks like any canceled week. Type `03:30` in this week, and 14 March is on again, with no word of that. "Answers keep today's rules" allows it, but the user pressed `o`, and may expect "stays canceled until … I'm told".
- **`R` drops a cancellation with no message.** Cancel a different week in each of two copies, and press `R` in the second. Its week is back. `u` restores it, but then saves over the first copy's cancellation, and neither copy says so.
- **Canceling one week can mark most of the others as pushed out** (the open question in NOTES.md). Ana and Ben have Board at 12:00 on Ana's clock, every 5 weeks from 9 February, with no count. Cancel 9 February, and it says `!8`, because Ben's one lucky week is now the first. That's what rule 7 is there to prevent.
- **A plan that's deleted, emptied or cut short while it's open isn't noticed unless there's another edit.** `q` then exits with 0 and prints nothing, so the last whole copy is gone.

## 7 January 2027, a second look
The code hasn't changed, so the bugs above are still open. I looked at the rest of the screen, the forms, job control and the turn of the week. The colleagues are as above.

These were fine:
- 48 plans typed into the forms, with the real clocks of 18 places such as Havana, Nuuk, Casablanca and Lord Howe, and then 14 random steps each. Cells, typed times, `h`, the count beside the title, the list of troubles and `n` matched a separate model built on the tz database. Saving an untouched form changed nothing.
- 60 runs of 400 random steps with extreme dates, offsets, text and screen sizes. A panic in the view doesn't end the program, so I searched the output for one, and there was none.
- A kill while a dialog is open or keys keep coming, and Ctrl-Z just after an edit, followed by `fg`, `bg`, `kill` or closing the terminal. No edit was lost.
- Someone else's JSON, a missing folder, a private file behind a link, pasted lines of clock changes, 200 changes, 500 alternating times, and a proposal for 20 attendees.

### Bugs
**1. An alternating time on the other side of a weekend is shown in the wrong week, and is gone on the day that it's held.**
- Input: Ana and Ben have Rota on Ana's clock, with First date `2027-01-08` (a Friday), Time `17:00, Mon 09:00` and Every `2`. Its second occurrence is on Monday 25 January. Go to the week of 25 January.
- Right answer: the row shows Mon 25 Jan. README.md says that "an occurrence belongs to the week of its day at home", and its only warning is about a Sunday call early on Monday. NOTES.md says "scheduled day", which can be read as allowing this, but the screen's words are false either way.
- What it did: it said "not this week; next: Fri 5 Feb", with a blank in the strips, and `o` there canceled 5 February. Mon 25 Jan is under "Week of Mon 18 Jan".
- With Every as `1`, and the clock set to 07:00 on Ana's Monday 18 January (in a `Session`), that morning's 09:00 call is nowhere. The row shows Fri 22 Jan, and `[` can't reach it.
- It also goes the other way. With `Mon 09:00, Fri 09:00` from Monday 4 January, "Week of Mon 11 Jan" shows Fri 8 Jan, though that week has no meeting.

**2. At 80 columns, a trouble can end in the middle of a number, and so give a wrong date.**
- Input: case 1 of TICKET.md, with Ben named `Benjamin Okafor` and Planning titled `Quarterly platform planning`. Select Standup.
- Right answer: "from Tue 16 Mar to Tue 23 Mar", or at least a `…`, as the other lines have when they're cut. README.md says that the screen is best at 80 by 24 or larger.
- What it did: `# Benjamin Okafor: clashes with Quarterly platform planning, 2 times from Tue 1`. `n` does go to the right week.

### For the owner to decide
Each of these follows README.md or NOTES.md, but could hurt.
- **A time that begins with a weekday is run as commands, unless Enter comes first.** Ana and Ben have Sync. Add Chitra, and then type `Tue 14:00` and Enter in Ben's cell. The `u` removes Chitra, the space excuses Ben, and the rest moves Sync. All of it is saved, and the screen ends on just "Now 09:00 on Ana's clock. Clock changes push nobody out." There's no redo, so Chitra has to be typed again. `Mon 14:00` renames the meeting to `Syncon 14:00`.
- **Leaving one time in the form can move a meeting to the other weeks.** Rota is every 2 weeks from Tuesday 5 January at `09:00, Mon 17:00`, so it meets on 5 and 18 January. To stop alternating, leave just `Mon 17:00`, as README.md says to. It now meets on 11 and 25 January, with no message.
- **A clock with only its spring change gets no reminder.** Give Ana just `2027-03-14 02:00 -4`. She stays on summer time for good, so a 12:00 meeting on her clock looks in hours for Ben all through November and December, when it's really at 17:00 for him.
- **Hours of `1pm-9` or `2-6pm` are accepted, as 13:00-09:00 and 02:00-18:00,** though `9-5` is refused. With the first, a 03:00 meeting costs that colleague nothing. Only the column's heading shows it.
