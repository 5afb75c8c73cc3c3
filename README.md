# The Miracle Hiccup Cure

A medicine show for a science class, in which picking the worst cases makes a useless remedy look like a miracle. It teaches regression to the mean, and why a trial needs a control group.

It's a page of HTML and SVG, written in Stet. Stet's pages are experimental, and this one has been tried only in Chromium.

    stet run --watch    # serves it at the address that it prints
    stet test           # runs the tests
    stet prove          # proves the claims
    stet release        # writes the site to site/dist

## How to use it

Put it on a projector, and follow the red button through six acts.

1. **The hook.** Click or drag across the crowd, or use the slider, to pull the worst cases onto the stage.
2. **The cure.** Award them a sock, a pickle, a duck or a teapot. Threads to the second round show how they did.
3. **Backward.** Reverse time, and the cure usually works on the past too.
4. **The trick.** See what became of the best cases. With an invented crowd, turn the luck down and watch the miracle go.
5. **A fair test.** Coins split the stage into treated and untreated. Then run 200 trials, to see the gaps that chance makes. Each toss stays on record.
6. **The mystery bottle.** Put a bottle that may really work on trial, ask whether chance could have made the gap, make the call, and read the label.

**Back** takes back one press too many. **New crowd** invents hiccup counts. **Load scores** takes your own, pasted from a spreadsheet or from a CSV file. **Ledger** lists everyone, so that the class can check the sums. Nothing is saved or sent, so a reload starts again, and the browser asks first if the form has scores in it. Names are shown on the stage, so for your own students' marks, set Names to None.

## The rules for tosses, sheets and labels

Four things must always hold.

- No toss can be dropped from the record, or changed once it's opened, until scores are next loaded or invented.
- Nothing gives away a sealed round, unless the teacher presses **Show scores**.
- The show has exactly the people and scores that the preview listed.
- Putting a title of one cell above a sheet never changes who is loaded, or their scores.

### Tosses

- A class may toss again, but every toss is on record, or it could stop when the cure is ahead and forget the rest. Its tosses are numbered from 1, and the 200 repeats don't count. While the envelope is sealed, only the toss's number shows. Once it's open, and in the finale, a list that scrolls has each toss, how many took part, and its gap or "not opened". From the second toss on, the page says that picking the best is the doctor's trick again.
- Only loading or inventing scores starts a new record. That includes moving the luck slider, and loading the same sheet again.

### Titles, separators and quotation marks

Some sheets can be read in two ways, so each rule here has a limit.

- **Titles.** Lines at the top with only one filled cell are titles, and the dialog gives their line numbers. The separator, headings, columns and scores are found as they would be without them, and **Top row is headings** means the first row below them. A name such as "Row 3" still counts the lines of the whole sheet.
  - A title that its commas part into several cells is an ordinary row, and may be taken for the headings. A first pupil with nothing but a name is taken for a title.
  - Lines that read like people, as `Sets 1, 2, 3` does, are titles to another separator only while it finds more rows of two numbers below them. Otherwise a comma sheet would be all titles, down to a last note of `missed 3; 5; 7`.
- **Separators.** A sheet with a tab below its titles is parted by tabs. Any other is parted by semicolons whenever that gives two scores on at least half of its lines, titles and blank lines aside. Failing that, the separator is guessed from the shape of the first rows.
  - A semicolon sheet with fewer scores than that may still be cut at its commas. A comma sheet with notes like `missed 3; 5; 7` on half of its lines is parted by semicolons.
  - One stray tab inside a row of a comma sheet, even between quotation marks, gets it refused as having too few people. Nothing points to the tab.
- **Quotation marks.** A quoted cell may have line breaks, commas and numbers. The sheet is refused if such a cell has a number by itself, and ignoring its marks would turn up another row of scores: a line with numbers in two of the columns where the sheet has them. Two bare ditto marks in one column are refused whatever is between them. So is a cell that has a line break and a tab, in a sheet of tabs.
  - A real note is refused if it reads just like such a row, as `Missed questions 3, 5, 7` may on a note's second line, or in a column just before scores. So is a title of several lines with such a list.
  - Stray marks that are joined to words, as in `"ill` and `grew 2"`, go unnoticed if they enclose no row of scores. An absent pupil between them isn't listed, and one whose note opens them may get the scores that follow the closing mark.

### Load scores

- A row without two readable scores is left out, and the dialog says which. `3,5` and `80%` are read, but `1,250` isn't, since it could be either of two numbers.
- A row whose first filled cell is Average, Mean, Median or Total is left out too, whatever Names is set to. The rounds are guessed to be the last two columns of numbers, but one that's headed by any of those words, or by Change or Difference, is passed over while two others remain. The teacher may still choose it. Both rules match the whole cell, ignoring case.
- Names are guessed only from a column to the left of both guessed rounds. If there's none, people go by their row numbers. The teacher may still choose any column. The page can't tell a name from another word, so a column of results to the left of both rounds may still be guessed.
- The dialog previews the whole sheet, in its order, with each name and both scores as they'll be used, and marks each row that's left out. It's the teacher's check on what can only be guessed: the columns and headings, that `1.250` is 1.25 even between semicolons, and commas that cut every row's scores alike, which aren't noticed without headings.
- Whenever **Load scores** opens with scores in it, it covers the text, the choices and the preview until the teacher presses **Show scores**. Closing it covers them again, and loses nothing. A show can be started from a covered form.
- A file that's chosen or dropped asks before it replaces scores, unless the form is blank. Declining keeps the text and the choices, and agreeing doesn't lift the cover.

### Averages and placards

- The decimal places of averages come from the earlier-measured round alone, in every act. There is one place if its scores span 5 or more, two if 0.5 or more, and so on up to six. If its scores are all alike, there are enough to write that score, and at least one. There are never fewer than its scores need, counting up to three.
- An average never hides a round's title.
- Act II gives the change with its unit, as in "5 hiccups better", since a count of people is beside it.
- On a placard, a name of over seven characters is cut to its first word, less any comma. If someone else on the stage would have the same placard for another name, it's given whole, in smaller letters.

## The rules for the mystery bottle

Three more things must always hold.

- A bottle changes only the Trial day counts of those who drank it, and water changes none. Monday and Tuesday never change.
- Until the label is read, only the drinkers' opened counts can betray the contents. Neither the contents nor Trial day has a say in the stage or the coins.
- No bottle leaves the scoreboard, and no entry changes once shown, until scores are loaded or invented.

### A bottle

- Each is secretly real medicine or water, with even odds. The medicine takes away 5 hiccups, and no count goes below 0.
- Each has a fresh Trial day, invented from everyone's usual count and the present luck, and sealed until the envelope is opened. In this act, the picture and the ledger have it in place of Tuesday.
- The stage is picked by Monday and split by coins, as in act V. A bottle gets one toss, and only the treated drink it.
- No day can be invented for real people, so with loaded scores the act has no coins, and offers a new crowd.

### Chance, the call and the scoreboard

- The class runs 200 splits of the same people and counts, of which its own is the first. The page counts and marks those in which the treated were at least as far ahead as in the class's own, by the exact scores. Act V's finale does the same, for any scores.
- In act VI, the gap "stands out" at 10 or fewer. Otherwise "chance could have done it", which is no proof of water.
- The class then calls Real, Water or Can't tell. The call is final, and the label is read at once. Beside it go the doctor's figure (the treated group's own change), the fair gap and the bottle's strength, and the ledger adds each person's count without the bottle.
- If real medicine didn't stand out, the page says that the trial missed it, and suggests more seats while anyone is left in the crowd. If water stood out, it says that chance does that up to about one time in twenty.
- The scoreboard lists each bottle from its toss on, with its number, how many took part and, as each becomes known, the gap, the count out of 200, the call and the label. It's separate from act V's record, and is emptied just when that is.
- Changing the seats, the rule for ties or the act between the toss and the call marks the bottle "called off". It keeps what was known, and its label is never read.

## The rules for Back

Two more things must always hold.

- Back never alters a score or a raffle ticket.
- After Back, the stage has just the people that it had before the step that was taken back.

### Steps

- Back returns to the scene before the last step, with the act, the seats, the rule for ties and the cure as they were. Pressing it again takes back the step before that. There's no Forward, and the browser's own Back is left alone.
- A step is a change of act, of seats, of the rule for ties or of the cure, or a press of a button in the story. A press that changes nothing isn't one, and nor is opening or closing a dialog.
- Several changes of seats in a row, by slider or by pointer, are one step, or none if they end in the scene where they began and have called off no bottle. Back ends such a row. **Hook the worst** is a button in the story, so it's a step of its own, and a stray drag after it can be taken back.
- Back doesn't reach past loading or inventing scores. That includes the luck slider, **Try a bigger trial** and **Invent a new crowd**.
- It's greyed out when there's no step that it can take back. It's never red, and stays at the top left of the screen in every act. Afterward, Enter goes on with the show.

### Tosses and bottles

The rules for the record and the scoreboard outrank Back, which takes nothing off either.

- In act V, every step can be taken back, and an earlier toss returns with its own groups and gap. The page then says which toss it is. A toss that's taken back stays on record, as "not opened" or with its gap, and the next toss is a new one.
- A bottle whose toss is taken back is still on trial. It gets one toss, so **Toss the coins** shows the same groups again. Going back to other seats, another rule for ties or another act calls it off, as any such change does.
- **Opening a bottle's envelope can't be taken back,** since its gap has to stay on the scoreboard, where it would give away a round that was sealed again. **Nor can the call,** which is final. Back doesn't reach past either. The 200 splits and **Next bottle** can be taken back.
- A bottle that was called off stays so. Taking back the change that did it restores the act and the stage, ready for the next bottle's toss. A nudge of the seats up and down again is such a change, so Back may then leave the screen as it is.

## The rules that it keeps

These are proved, for any scores. The proofs stop at the figures and lists that the page is given to draw. What it draws, and that each button takes the right step, are only tested.

### Proved

- **Selection uses only the round that's treated as first.** Change every score in the other round, and the same people go up. Nobody stays down while a milder case is on the stage.
- **Ties are open.** People with the same score are parted only by the raffle, in which the tickets all differ and the lower ones go up. The seats are filled exactly, unless the class keeps a tie together, on the stage or off it. Either way, the tie lists everyone on that score, and nobody else.
- **A cure never alters a score.** Nor does any other step of the show, even a bottle. The two rounds are always those that were last loaded or invented. The luck slider invents both again, and does nothing to a teacher's own.
- **The groups are fair,** in the class's own trial and in all 200. They have just the people on the stage, share nobody, and differ in size by at most one. The stage is in order of first score, and each pair of neighbors is parted by its coin.
- **The groups are blind.** Change every score in the second round, and all 200 splits stay the same. No score has a say in which coins are tossed, and no trial is dropped from the 200 for how it came out. Changing the seats or the rule for ties calls a trial off.
- **Every toss in act V is on record,** with the number on the stage, and once it's opened, the gap that was announced. No step of the show drops a toss, or changes its people or an opened gap. Loading or inventing scores starts an empty record.
- **A sealed round isn't seen.** The second round is sealed in act I, in act II until the award, and in acts V and VI until the envelope is opened. Put any other scores in it, and the page is given the very same show to draw. The first scores, the stage and the groups are always the true ones, and so are the second scores once they're open, which in act VI are Trial day's.
- **A group's averages are right,** to within half of their last decimal place. Its change is the difference of those rounded averages, and the gap is the difference of two changes, unless that would give the wrong verdict. So changes and gaps are less exact: a gap of 0.67 may be shown as 0.8.
- **Rounding never decides a verdict.** A group is called better or worse, and the cure ahead or behind, just when the exact scores say so.
- **Opening the envelope never changes a first average.** No later score has a say in it, or in the number of decimal places. There are enough places to write each earlier score, or else at least three.
- **The marks in the pile are exact.** A split is marked just when, by the exact scores, its treated were at least as far ahead as the class's own. The count out of 200 is never 0. That it's the number of marks is only tested.
- **A bottle changes only its drinkers' counts.** On Trial day, medicine takes 5 from each of the treated, stopping at 0. Everyone else keeps their count, and with water everyone does. All 200 splits are of those same counts. A bottle gets one toss, and none with loaded scores.
- **A bottle keeps its secret.** While the envelope is sealed, the page is given the very same show for any contents and any Trial day. After that, only the drinkers' counts depend on the contents. Neither the contents nor Trial day has a say in the stage or in any split. The page gets the label, and the counts without the bottle, only after the call, which is final. That it's still the same bottle after the call is only tested.
- **Every bottle stays on the scoreboard,** from its toss on. Its people, gap, count, call and label are entered as the class learns them, and no step changes one. A change of seats, of the rule for ties or of the act calls off a bottle that's on trial, and nothing else does. After that, nothing is added to its entry. Loading or inventing scores empties the scoreboard.
- **Back alters no score and no ticket.** It takes nothing off the record or the scoreboard. It changes nothing there either, except to call off a bottle by going back to other seats, another rule for ties or another act.
- **Back restores the stage** after a single change or press, other than opening a bottle's envelope or making its call. It brings back the act, the seats, the rule for ties, the cure and the very same people. Unless that step called off a bottle, it also brings back the scene, the toss that was on and the steps before it. A press that changes nothing adds no step. After several changes of seats in a row, as in most drags, it brings back the act, the seats, the rule for ties and the very same people. If such a row leaves the scene and the scoreboard as they were, it adds no step instead.
- **Back gives no bottle a second chance.** It stops at a bottle's opening and at its call, and never returns to a bottle that was called off. A bottle's toss that's taken back returns with the same coins, and splits that are run again have the same count.
- **Back doesn't reach past loading or inventing scores.**
- **A sheet that's accepted gives just the people on the preview's list,** in order, with the same names and scores. The list has every row that was read below the headings. Reading the rows and their scores is only tested, and has the limits given above.
- **Guessed names come from the left** of both guessed rounds. Which of those columns is taken, and that the form uses the guess, are only tested.
- **Placards tell people apart.** Different names get different placards, and none is cut to end in a comma. That the names compared are those on the stage is only tested.

The compiler also checks that only five controls can replace the scores: Load scores, New crowd, Try a bigger trial, act VI's Invent a new crowd and the luck slider.

The proofs don't rule out an error that stops a step, as when a number is found to be out of range while the page runs. The claims are in site/src/rules, site/src/picture/placards.stet and site/src/state.stet, and those in the last rely on Stet's experimental model of a page.

### Only tested

- That the tickets and coins are even-handed, that each show, each toss and each of its 200 trials gets fresh coins, and that neither invented day is better than the other.
- How the span of the scores sets the decimal places, who counts as improved or among the best, the size of a change or a gap that rounding would have got wrong, and the tally of 200 trials.
- That half of the bottles are real, that each Trial day is fresh and has the right luck, that a gap stands out at 10 or fewer, and how often it does. Over 2,000 towns with 60% luck, water stands out under 6% of the time, and medicine about 45% with 12 seats and over 95% with 50.
- Which steps Back has left once a bottle is called off. Random presses are compared with a plain model of Back.
- That **Try a bigger trial** and **Invent a new crowd** leave nothing to take back, where Back is on the screen, and where the focus goes after it. The spacing of the scoreboard's columns was only checked by eye.
- That a title never changes who is loaded, that semicolons are found, that cut scores are refused, and that real cells of several lines are told from stray quotation marks. Each is tried on drawn sheets.
- That the dialog previews and loads the same sheet with the same choices, that the form is covered, and that a file asks first.
- That the page names those who are tied, and quotes each group's own averages. The page tests read back what it draws and says, and compare that with small classes that are worked out by hand.
- That nothing else on the page gives a sealed round away. Two classes that differ only in that round go through every sealed scene, and their words, people, ledgers and covered forms are compared. So are the words and ledgers of a sealed bottle of medicine and one of water.

## What it decides where the brief is silent

- "Similar cases" are the people on the stage, paired in order of their first scores. A coin parts each pair, and an odd one out has a coin of their own. By then the class has usually seen the second round, but the coins haven't.
- The seats can be changed in any act. Changing them, or the rule for ties, calls off a trial. Leaving the first act with no seats gives seats to a quarter of the crowd, and at least two.
- **Try a bigger trial** invents a city with the same luck, and seats the same share of it, or a quarter if that's more.
- The call comes after the 200 splits, and can't be made sooner. None of its buttons is red, and the focus goes to **Can't tell**, so that Enter takes no side. The unwrapped bottle then takes the pile's place.
- **Invent a new crowd**, in act VI, brings a town of 50 and stays in that act.
- Time runs backward only in the third act. If the patients don't improve, the page says so.
- A crowd has 2 to 500 people. A score is at most a billion either side of zero, and is rounded to six decimal places as it's loaded.
- Where commas separate the cells, a comma in a score would cut it in two. So a sheet is refused if a row of scores has more commas than the headings, or, without headings, than another such row. If several lines above the scores could be the headings, the shortest counts. So a good sheet is refused too if a title of several cells, or an absent pupil's row, reaches over two scores but stops short of the notes. Headings that are numbers, even years, are measured as one of the rows, so `Name,2025,2026,Note` is refused if a row leaves off its note's comma. Under a title of several cells, only words and years are known as headings, so cut scores may get past `Name,1,2`.
- The rounds are named for their headings, unless those are alike or over 24 characters. Two years count as headings if no score below is near them.
- The choice of columns lasts while a sheet keeps its shape, and its top row or half of its rows. Once the teacher chooses None for Names, it stays so for every sheet, until it's changed back. A None that the page guessed doesn't, so the next sheet's names are shown.
- Averages are rounded before they're subtracted, so that the sums on the screen come out right. Where that would give the wrong verdict, the page gives the real difference, to one digit, and says that the other figures are rounded.
- The exact gap for each of the 200 trials is only in a tooltip. Without a pointer, it has to be read from the number line.
- If there are many different scores, people stand in the nearest column. Their threads, and the selection, use the exact scores.

## The code

In site/src, rules/ has no vars or views, and state.stet holds the one show that's on, inside a `Tent` that keeps a sealed round and a bottle's contents private, and has the scoreboard and the trail of steps for Back. picture/ draws the theater, playbill/ has a file for each act, and desk/ has the teacher's buttons and dialogs.

Of Stet's own parts, it uses the look, tabs, dialog, menus, tooltips, uploads, icons and extra/data_table. It leaves out toasts, since each message belongs beside its field, shortcuts, since Enter and the tabs' arrow keys run the whole show, and combobox, since a plain select is enough for a sheet's columns.
