# Reviews

## 2027-01-08, issue 20, of commit 1f11cee

### What was tried

- In Chromium: Back after changes of seats and called-off bottles, a drag let go outside the theater, the ledger's sorting, a bigger trial, and files dropped on blank and covered forms. The scoreboard was looked at with 12 bottles, on a projector and a phone.
- Acts I to V with scores of a billion either way, of a millionth, and all alike, and with 499 of 500 people on the stage. Files of 60,000 rows and of 16,384 columns. Nothing panicked, and each took seconds.
- About 45 odd sheets: other separators and line endings, decimal commas, byte order marks, titles, summaries, quotation marks and one sheet pasted twice.
- 22,500 random presses, with Back among them, checking the proved rules for Monday's scores, the groups, sealed rounds, bottles and the scoreboard after each. They all held.

### Bugs, worst first

None alters a score, or makes the selection or the groups unfair.

1. **Back takes back an earlier step, and loses the stage, after a nudge of the seats calls off a bottle.**
   - Input: on a new page, go to act VI, set 20 seats and toss the coins. On the seats slider, press Right and then Left, for 21 and 20 again. The bottle is called off. Press Back.
   - Right answer: act VI with the same 20 on the stage, ready for the next toss. The nudge ended in another scene than it began in, so README.md makes it a step, as it is in act V. After Back, the stage must have just the people that it had before that step.
   - What it did: 12 seats, and 12 on the stage. If the step before the toss was a change of act, Back leaves act VI instead: **Hook the worst 12**, act VI, toss, 13 seats, 12 seats and Back end in act I.
2. **One tab anywhere in a comma-separated file gets it all refused, for a reason that's false.**
   - Input: a file of `Name,A,B,Note / Al,10,4,"left⇥early" / Bo,9,8, / Cy,6,7,`, where a slash parts the lines and ⇥ is a tab. A stray tab after a name does the same: `Name,A,B / Al⇥,10,4 / Bo,9,8 / Cy,6,7`.
   - Right answer: Al, Bo and Cy are loaded. It's valid CSV, and each has two readable scores.
   - What it did: "The show needs at least 2 people who have a number in both rounds", with every row "Left out, for want of two plain numbers". Nothing points to the tab, which can't be seen.
3. **An absent pupil between two ditto marks vanishes without a word.**
   - Input: `Name,A,B,Note / Al,1,2,late / Bo,3,4," / Cy,absent,absent," / Di,5,6, / Ed,7,8,`.
   - Right answer: README.md says that a sheet is refused if stray quotation marks would make one cell of several rows. Failing that, it says that the preview marks each row that's left out, and the dialog says which.
   - What it did: "Ready: 4 people", with no warning. The preview has lines 2, 3, 5 and 6. Cy had no scores, so the show itself is right.

### For the owner to decide

Each of these was seen. Most follow a rule in README.md, but could still hurt a teacher.

1. **Should Enter alone be able to end a teacher's own show?** With loaded scores, two presses from act V's finale go to act VI and press **Invent a new crowd**. The scores and the record of tosses are replaced, and Back is greyed out. The sheet is still in the form, but the record is lost.
2. **Should Enter alone make the call?** One press too many after **Run 200 splits** calls "Can't tell" and reads the label. Back can't undo it, though that's the kind of slip that it was asked for.
3. **Should a stray drag be a step apart from the slider?** Set 2 seats by slider, drag across the crowd and press Back. The stage is empty, and not the two that the class had agreed on.
4. **Should Names stay None if the page chose it?** Load a sheet without names, so that Names shows None. Replace it, under the cover, with a file that has names, and start the show. The pupils' names are on the stage, though README.md says "Once Names is None, it stays so".
5. **Is the preview warning enough for these?** Each says "Ready", and flags nothing.
   - Under `Name,A,B,Note`, the row `Bo,1,250,970`, meant as 1,250 and 970 with no note, is loaded as 1 and 250.
   - A row `Class average,8.3,6.3` is loaded as a pupil.
   - In `Al,1950,2010 / Bo,500,600 / Cy,700,800`, Al is lost, and his scores become the rounds' titles.
6. **Should the gap be rounded from the exact scores?** It's worked out from four rounded averages, so an exact 0.67 was announced as "0.8 ahead". In 28 of 100 towns, counting the coins by their tooltips gives another number than the page's own, which is the exact one.

## 2027-01-08, issue 23, of commit 6b71f21

The code is as it was for issue 20, so that review's bugs are still open. This one looked elsewhere.

### What was tried

All of it was in Chromium, on the released site.

- 220 random classes through acts I to V, with every rule for ties. What the page draws and says was compared with exact sums worked out apart from it: the stage, the tie, the best cases, the averages, the verdicts and the threads' ends. The tally and the count were compared with the pile's coins. They all agreed.
- Clicks and taps on people at four screen sizes, double clicks on the trials' buttons, quick clicks on Back, a held Enter, a drag of the luck slider, and tooltips left open across steps. Dark mode, and a phone on its side.
- Scrolling through a preview of 500 rows, a record of 130 tosses and a scoreboard of 110 bottles. No row was missing. With 500 on the stage and 60 tosses, a press took under a second.
- About 45 more sheets, with commas in titles and headings, years as headings, cells of several lines, id numbers for names, and odd numbers. Files in other encodings, declining a file, and a reload with scores in the form.

### Bugs, worst first

All are in loading a sheet. A slash parts the lines, and ⏎ is a line break inside a quoted cell. In the first three, the preview shows the mistake to a teacher who reads it, unless the form is covered.

1. **A title with commas in it lets cut scores through, and the show runs on wrong numbers.**
   - Input: `Biology, Year 9, Set 2, Spring term / Name,A,B / Al,3,5,4 / Bo,9,8,5 / Cy,6,7,5`, meant as 3.5 and 4, 9 and 8.5, and 6 and 7.5.
   - Right answer: it's refused, as it is without the title. README.md says that a sheet is refused if a row of scores has more commas than the headings.
   - What it did: "Ready: 3 people, from Set 2 to Spring term", with only line 2 flagged. The show had Al 5 → 4, Bo 8 → 5 and Cy 7 → 5. The same scores get through with no title, if the first row under the headings is `Zed,absent,absent,ill`.
2. **A sheet with semicolons is cut at its decimal commas, if its headings have commas too.**
   - Input: `Time 1, s;Time 2, s / 3,5;4,5 / 6,5;7,5 / 1,5;2,5`.
   - Right answer: 3.5 → 4.5, 6.5 → 7.5 and 1.5 → 2.5, as it gives without the headings, or else a refusal. It's valid CSV, and README.md excuses cut scores only where there are no headings.
   - What it did: "Ready: 3 people, from Time 1 to s", with no warning. The people are named `5;4`, `5;7` and `5;2`, and score 3 → 5, 6 → 5 and 1 → 5. No choice in the form mends it.
3. **With id numbers in place of names, the placards can give away the sealed round.**
   - Input: load any sheet that has names. Open **Load scores** again, and under the cover choose a file of `Id,Before,After,Result / 101,4,9,improved / 102,5,3,worse / 103,8,9,improved / 104,9,6,worse`. Replace the scores, start the show and press **Hook the worst 2**.
   - Right answer: the placards have the ids, or row numbers. README.md says that nothing gives away a sealed round unless the teacher presses **Show scores**.
   - What it did: in act I, above "After: no peeking", the two on the stage are named "improved" and "worse".
4. **A valid file is refused for an unclosed quotation mark that it doesn't have.**
   - Input: `Name,A,B,Note / Al,10,4,"Missed questions 3, 5, 7⏎Resit" / Bo,9,8, / Cy,6,7,`. So is one with the headings `Name,"Quiz 1⏎Jan 5, 2027","Quiz 2⏎Jan 12, 2027"`. That's how a spreadsheet saves such cells.
   - Right answer: everyone is loaded. README.md refuses only stray quotation marks, and these are all in order.
   - What it did: "Line 2 can't be read. Look for a quotation mark that isn't closed", and the same of line 1 for the headings. There's no preview.
5. **Headings that are years get a good sheet refused, if a row leaves off its note.**
   - Input: `Name,2025,2026,Note / Al,10,4,late / Bo,9,8 / Cy,6,7`.
   - Right answer: three people, as with `Name,A,B,Note`. README.md counts two years as headings, and no row has more commas than they do.
   - What it did: "Line 1 has more commas than line 3, so a score may have been cut in two", though the form had taken line 1 as the headings.

### For the owner to decide

1. **May Back cover other buttons on a small phone?** At 360×640 and 390×664, the first press of the red button scrolls the page a little, and Back then lies over **New crowd**. Later in the show it lies over act I's tab. At 390×800 it covers neither.
2. **Should the chosen rounds outlast deleting a title?** Paste `Year 9 / Name,Quiz 1,Quiz 2,Quiz 3` and four pupils, and choose the first two quizzes. Delete the title, which the dialog flags as left out. The rounds become Quiz 2 and Quiz 3, and only the choices, the preview and the "Ready" line show it.
3. **Should the dialog say when it takes the top row for headings?** In `Al,absent,absent / Bo,9,8 / Cy,6,7`, Al isn't listed or named as left out, and only the tick at "Top row is headings" shows why. With `Al,7/10,8/10`, his marks also become the rounds' titles.
