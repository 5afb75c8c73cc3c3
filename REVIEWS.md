# Reviews

## 2027-01-08, issue 20, of commit 1f11cee

### What was tried

- In Chromium: Back after changes of seats and called-off bottles, a drag let go outside the theater, the ledger's sorting, a bigger trial, and files dropped on blank and covered forms. The scoreboard was looked at with 12 bottles, on a projector and a phone.
- Acts I to V with scores of a billion either way, of a millionth, and all alike, and with 499 of 500 people on the stage. Files of 60,000 rows and of 16,384 columns. Nothing panicked, and each took seconds.
- About 45 odd sheets: other separators and line endings, decimal commas, byte order marks, titles, summaries, quotation marks and one sheet pasted twice.
- 22,500 random presses, with Back among them, checking the proved rules for Monday's scores, the groups, sealed rounds, bottles and the scoreboard after each. They all held.

### Bugs, worst first

None alters a score, or makes the selection or the groups unfair.

1. **Back takes back an earlier step, and loses the stage, after a nudge of the seats calls off a bottle.**
   - Input: on a new page, go to act VI, set 20 seats and toss the coins. On the seats slider, press Right and then Left, for 21 and 20 again. The bottle is called off. Press Back.
   - Right answer: act VI with the same 20 on the stage, ready for the next toss. The nudge ended in another scene than it began in, so README.md makes it a step, as it is in act V. After Back, the stage must have just the people that it had before that step.
   - What it did: 12 seats, and 12 on the stage. If the step before the toss was a change of act, Back leaves act VI instead: **Hook the worst 12**, act VI, toss, 13 seats, 12 seats and Back end in act I.
2. **One tab anywhere in a comma-separated file gets it all refused, for a reason that's false.**
   - Input: a file of `Name,A,B,Note / Al,10,4,"left⇥early" / Bo,9,8, / Cy,6,7,`, where a slash parts the lines and ⇥ is a tab. A stray tab after a name does the same: `Name,A,B / Al⇥,10,4 / Bo,9,8 / Cy,6,7`.
   - Right answer: Al, Bo and Cy are loaded. It's valid CSV, and each has two readable scores.
   - What it did: "The show needs at least 2 people who have a number in both rounds", with every row "Left out, for want of two plain numbers". Nothing points to the tab, which can't be seen.
3. **An absent pupil between two ditto marks vanishes without a word.**
   - Input: `Name,A,B,Note / Al,1,2,late / Bo,3,4," / Cy,absent,absent," / Di,5,6, / Ed,7,8,`.
   - Right answer: README.md says that a sheet is refused if stray quotation marks would make one cell of several rows. Failing that, it says that the preview marks each row that's left out, and the dialog says which.
   - What it did: "Ready: 4 people", with no warning. The preview has lines 2, 3, 5 and 6. Cy had no scores, so the show itself is right.

### For the owner to decide

Each of these was seen. Most follow a rule in README.md, but could still hurt a teacher.

1. **Should Enter alone be able to end a teacher's own show?** With loaded scores, two presses from act V's finale go to act VI and press **Invent a new crowd**. The scores and the record of tosses are replaced, and Back is greyed out. The sheet is still in the form, but the record is lost.
2. **Should Enter alone make the call?** One press too many after **Run 200 splits** calls "Can't tell" and reads the label. Back can't undo it, though that's the kind of slip that it was asked for.
3. **Should a stray drag be a step apart from the slider?** Set 2 seats by slider, drag across the crowd and press Back. The stage is empty, and not the two that the class had agreed on.
4. **Should Names stay None if the page chose it?** Load a sheet without names, so that Names shows None. Replace it, under the cover, with a file that has names, and start the show. The pupils' names are on the stage, though README.md says "Once Names is None, it stays so".
5. **Is the preview warning enough for these?** Each says "Ready", and flags nothing.
   - Under `Name,A,B,Note`, the row `Bo,1,250,970`, meant as 1,250 and 970 with no note, is loaded as 1 and 250.
   - A row `Class average,8.3,6.3` is loaded as a pupil.
   - In `Al,1950,2010 / Bo,500,600 / Cy,700,800`, Al is lost, and his scores become the rounds' titles.
6. **Should the gap be rounded from the exact scores?** It's worked out from four rounded averages, so an exact 0.67 was announced as "0.8 ahead". In 28 of 100 towns, counting the coins by their tooltips gives another number than the page's own, which is the exact one.
