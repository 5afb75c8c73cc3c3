# The Miracle Hiccup Cure

This is a web page for a science teacher to put on a projector. It stages a medicine show, in which the class picks the worst cases, gives them a useless cure and watches them improve. The class then finds out why that happens, which is called regression to the mean, and why a trial needs a control group.

You can load two rounds of your own scores, or let the page invent hiccup counts for a cartoon crowd. Nothing is saved or sent, so a reload starts again.

## Running it

The page is HTML and SVG, written in Stet. Stet's pages are experimental, and this one has been tried only in Chromium. Run the first of these commands in this folder, and open the address that it prints.

    stet run --watch    # serves the page
    stet test           # runs the tests
    stet prove          # proves the claims
    stet release        # writes the site to site/dist

## A first show

Press **Load scores**, and paste in these marks from two quizzes.

    Name,May,June
    Al,4,9
    Bo,6,11
    Cy,9,5
    Di,10,6
    Ed,12,12
    Flo,13,11

1. The dialog says "Ready: 6 people, from May to June." Press **Start the show**.
2. Press **Hook the worst 2**. Al and Bo go up on the stage.
3. Press **On to the cure**, and then **Award the Lucky Sock**. The page says "average 5 → 10" and "5 points better". It's a miracle!
4. Press **Now try it backward**, and then **Reverse time**. June's worst, Cy and Di, show "average 5.5 → 9.5" and "4 better". The sock has cured the past.
5. Press **Expose the trick**. The best 2 show "average 12.5 → 11.5" and "1 worse", and all 6 together show "average 9 → 9" and "no change".

The red button, or Enter, leads on through the six acts.

| Act | What the class does |
|-|-|
| I. The hook | It pulls the worst cases onto the stage, by a click, a drag or the slider. |
| II. The cure | It awards them a sock, a pickle, a duck or a teapot. Threads to the second round show how they did. |
| III. Backward | It reverses time, and the cure usually works on the past too. |
| IV. The trick | It sees what became of the best cases. With an invented crowd, it can turn the luck down and watch the miracle go. |
| V. A fair test | It tosses coins to split the stage into treated and untreated, and runs 200 trials to see the gaps that chance makes. |
| VI. The mystery bottle | It tries a bottle that may really work, asks whether chance could have made the gap, makes the call and reads the label. |

**Back** takes back one press too many. **New crowd** invents other people. **Ledger** lists everyone, so that the class can check the sums. Names are shown on the stage, so for your own students' marks, set Names to None in **Load scores**.

## The rules that must always hold

A rule that's *proved* holds for any scores and any steps. One that's *only tested* has been tried on examples and on random inputs. The proofs stop at the figures and lists that the page is given. What it draws, and that each button takes the right step, are only tested. Nor do the proofs rule out an error that stops a step, as when a number turns out to be out of range.

1. **The stage is picked by the round that's treated as first, and ties are open.** Nobody stays down while a milder case goes up. The seats are filled exactly, unless the class keeps a tie together, on the stage or off it. Otherwise equal scores are parted only by a raffle, whose tickets all differ, and the lower ones go up. A tie lists everyone on its score, and nobody else.
   - All of that is proved. That the raffle is even-handed is only tested.
2. **No cure, bottle or other step alters a score, and Back alters no score or ticket.** The two rounds are always those that were last loaded or invented.
   - This is proved, and the compiler checks that only five controls can bring other scores: Load scores, New crowd, Try a bigger trial, Invent a new crowd and the luck slider.
3. **The groups are fair and blind,** in the class's own trial and in all 200. They have just the people on the stage, share nobody, and differ in size by at most one. Nothing in the second round, and nothing about a bottle, has a say in the stage or the groups. No score has a say in the coins, and no trial is dropped for how it came out.
   - All of that is proved. That the coins are even-handed, and fresh for each show, toss and trial, is only tested.
4. **Nothing gives away a sealed round,** unless the teacher presses **Show scores**. The second round is sealed in act I, in act II until the award, and in acts V and VI until the envelope is opened.
   - It's proved that the page is given the very same show whatever is sealed, and that the first scores, the stage, the groups and an opened round are the true ones.
   - That the words, the ledger and the form give nothing away is only tested, by comparing two classes that differ in just that round.
5. **A bottle changes only its drinkers' counts on Trial day, and water changes none.** Until the label is read, only those opened counts can betray the contents.
   - This is proved, and so is that all 200 splits are of those same counts. That the bottle is still the same one after the call, and that sealed medicine and water look alike on the page, are only tested.
6. **Every toss stays on act V's record, and every bottle on the scoreboard,** until scores are next loaded or invented. Otherwise a class could stop when the cure is ahead, and forget the rest. No figure, call or label there changes once it's shown, not even after Back.
   - This is proved, and so is that each figure is entered just as the class is told it.
7. **After Back, the stage has just the people that it had** before the step that was taken back.
   - This is proved for one press of Back after any step that can be taken back, including a row of changes of seats. Which steps are left once a bottle is called off is only tested, against a plain model of Back.
8. **The show has exactly the people and scores that the preview listed.**
   - It's proved that a sheet that's accepted gives the people on the preview's list, in order, and that the list has every row that was read below the headings. Reading those rows, and that the dialog previews and loads with the same choices, are only tested.
9. **Putting a title of one cell above a sheet never changes who is loaded, or their scores.**
   - This is only tested, and has the limits that are given under [Reading a sheet](#reading-a-sheet).

## The other rules

These are only tested, except where they say that they're proved.

### The crowd and the stage

- A crowd has 2 to 500 people. A score is at most a billion either side of zero, and is rounded to six decimal places as it's loaded.
- Neither invented day is better than the other. The luck slider invents both again, and it's proved to leave a teacher's own scores alone.
- Loading or inventing scores empties the record and the scoreboard, and leaves Back nothing to take back (proved). That includes loading the same sheet again, and moving the luck slider.
- The seats can be changed in any act. Leaving act I with no seats gives seats to a quarter of the crowd, and at least two.
- Time runs backward only in act III. If the patients don't improve, the page says so.
- If there are many different scores, people stand in the nearest column. Their threads, and the selection, use the exact scores.
- On a placard, a name of over seven characters is cut to its first word, less any comma. If that would match the placard for another name on the stage, it's given whole, in smaller letters. It's proved that different names get different placards and that none is cut to end in a comma, but not that the names compared are those on the stage.

### Averages

- The decimal places come from the earlier-measured round alone, in every act, so opening the envelope never changes a first average (proved). There is one place if that round's scores span 5 or more, two if 0.5 or more, and so on up to six. If they're all alike, there are enough to write that score, and at least one. There are never fewer than its scores need, counting up to three (proved).
- An average is right to within half of its last place (proved). Changes and gaps are differences of the rounded figures, so that the sums on the screen come out right, unless that gives the wrong verdict (proved). That makes them less exact: a gap of 0.67 may be shown as 0.8.
- A group is called better or worse, and the cure ahead or behind, just when the exact scores say so (proved). Where the rounded sum would say otherwise, the page gives the real difference, to one digit, and says that the other figures are rounded. That figure, and who counts as improved or among the best, are only tested.
- Act II gives the change with its unit, as in "5 hiccups better", since a count of people is beside it.
- In the picture, an average never hides a round's name.

### Trials, in acts V and VI

- The people on the stage are paired in order of their first scores. A coin parts each pair, and an odd one out has a coin of their own (proved). By act V the class has usually seen the second round, but the coins haven't.
- Changing the seats or the rule for ties calls a trial off (proved).
- The class runs 200 splits of the same people and scores, of which its own is the first. A split is marked just when, by the exact scores, its treated were at least as far ahead as the class's own (proved). The page counts the marks, and that count is proved never to be 0. Each split's gap is only in a tooltip, so without a pointer it has to be read from the number line.
- In act V, the class may toss again. Its tosses are numbered from 1, and the 200 repeats don't count. While the envelope is sealed, only the toss's number shows. Afterward, a list that scrolls has each toss, how many took part, and its gap or "not opened". From the second toss on, the page says that picking the best is the doctor's trick again.
- **Try a bigger trial** invents a city with the same luck, and seats the same share of it, or a quarter if that's more.

### The mystery bottle

- Each bottle is secretly real medicine or water, with even odds. It gets one toss, and only the treated drink it. The medicine takes away 5 hiccups, and no count goes below 0. All but the odds is proved.
- Each has a fresh Trial day, invented from everyone's usual count and the present luck. The stage is still picked by Monday, and the picture and the ledger have Trial day in place of Tuesday.
- No day can be invented for real people, so loaded scores get no bottle (proved). The act offers **Invent a new crowd** instead, which brings a town of 50 and stays in act VI.
- The gap "stands out" if 10 or fewer splits are marked. Otherwise "chance could have done it", which is no proof of water. Over 2,000 towns with 60% luck, water stands out under 6% of the time, and medicine about 45% with 12 seats and over 95% with 50.
- The class calls Real, Water or Can't tell. The call can't be made before the 200 splits, it's final, and only then is the page given the label (proved). None of its buttons is red, and the focus goes to **Can't tell**, so that Enter takes no side.
- The unwrapped bottle then takes the pile's place. Beside its label go the doctor's figure (the treated group's own change), the fair gap and the bottle's strength, and the ledger adds each person's count without the bottle. If real medicine didn't stand out, the page says that the trial missed it, and suggests more seats while anyone is left in the crowd. If water stood out, it says that chance does that up to about one time in twenty.
- The scoreboard is separate from act V's record. It numbers each bottle from its toss on, with how many took part and, as each becomes known, the gap, the count out of 200, the call and the label. The spacing of its columns was only checked by eye.
- Between its toss and its call, a bottle is "called off" by a change of seats, of the rule for ties or of the act, whether a step or Back makes it, and by nothing else. Its entry keeps what was known, its label is never read, and Back never returns to it. All of that is proved.

### Back

- Back returns to the scene before the last step, with the act, the seats, the rule for ties, the cure and the toss as they were. That's proved for a single press or change that called off no bottle. For any other step, it's proved of the act, the seats and the rule for ties. Pressing it again takes back the step before that. There's no Forward, and the browser's own Back is left alone.
- A step is a change of act, of seats, of the rule for ties or of the cure, or a press of a button in the story. A press that changes nothing isn't one (proved), and nor is opening or closing a dialog.
- Several changes of seats in a row, by slider or by pointer, are one step, or none if they end in the scene where they began and have called off no bottle (proved). Back ends such a row. **Hook the worst** is a step of its own, so a stray drag after it can be taken back.
- In act V, every step can be taken back. An earlier toss returns with its own groups and gap, and the page says which toss it is. The next toss is a new one.
- In act VI, Back stops at the opening of the envelope and at the call (proved). The gap has to stay on the scoreboard, where it would give away a round that was sealed again. The 200 splits and **Next bottle** can be taken back, and splits that are run again have the same count (proved).
- A bottle whose toss is taken back is still on trial, so **Toss the coins** shows the same groups again (proved).
- Taking back the change that called off a bottle restores the act and the stage, ready for the next bottle's toss. A nudge of the seats up and down again is such a change, so Back may then leave the screen as it is.
- The button is greyed out when there's nothing that it can take back. It's never red, and stays at the top left of the screen. Afterward, Enter goes on with the show.

### The form in Load scores

- Scores can be typed, pasted from a spreadsheet, or read from a CSV file of up to 1,000,000 bytes. A file asks before it replaces scores, unless the form is blank, and declining keeps the text and the choices. The browser asks before a reload loses them.
- The dialog previews the whole sheet, in its order, with each name and both scores as they'll be used, and says which rows are left out. It's the teacher's check on all that can only be guessed.
- Whenever the dialog opens with scores in it, it covers the text, the choices and the preview until the teacher presses **Show scores**. Closing it loses nothing. A covered form can start a show or take a file, and stays covered.
- The choice of columns lasts while a sheet keeps its shape, and its top row or half of its rows. Once the teacher chooses None for Names, it stays so for every sheet, until it's changed back. A None that the page guessed doesn't, so the next sheet's names are shown.

### Reading a sheet

Some sheets can be read in two ways, so most of these rules have a limit.

- **Scores.** A row without two readable scores is left out. `3,5` and `80%` are read, but `1,250` isn't, since it could be either of two numbers.
  - Limit: `1.250` is 1.25, even between semicolons.
- **Titles.** Lines at the top with only one filled cell are titles, and the dialog gives their line numbers. **Top row is headings** means the first row below them, but a name such as "Row 3" counts the lines of the whole sheet.
  - Limit: A title that its commas part into several cells is an ordinary row, and may be taken for the headings. A first pupil with nothing but a name is taken for a title.
  - Limit: Lines that read like people, as `Sets 1, 2, 3` does, are titles to another separator only while it finds more rows of two numbers below them. Otherwise a comma sheet would be all titles, down to a last note of `missed 3; 5; 7`.
- **Separators.** A sheet with a tab below its titles is parted by tabs. Any other is parted by semicolons whenever that gives two scores on at least half of its lines, titles and blank lines aside. Failing that, a comma, a semicolon or a bar is guessed from the shape of the first rows.
  - Limit: A semicolon sheet with fewer scores than that may still be cut at its commas. A comma sheet with notes like `missed 3; 5; 7` on half of its lines is parted by semicolons.
  - Limit: One stray tab inside a row of a comma sheet, even between quotation marks, gets it refused as having too few people. Nothing points to the tab.
- **Commas in scores.** Where commas part the cells, a comma in a score would cut it in two. So a sheet is refused if a row of scores has more commas than the headings, or, without headings, than another such row. If several lines above the scores could be the headings, the shortest counts.
  - Limit: A good sheet is refused too if a title of several cells, or an absent pupil's row, reaches over two scores but stops short of the notes. Headings that are numbers, even years, are measured as one of the rows, so `Name,2025,2026,Note` is refused if a row leaves off its note's comma.
  - Limit: Without headings, commas that cut every row's scores alike aren't noticed. Under a title of several cells, only words and years are known as headings, so cut scores may get past `Name,1,2`.
- **Quotation marks.** A quoted cell may have line breaks, commas and numbers. The sheet is refused if such a cell has a number by itself, and ignoring its marks would turn up another row of scores: a line with numbers in two of the columns where the sheet has them. Two bare ditto marks in one column are refused whatever is between them. So is a cell that has a line break and a tab, in a sheet of tabs.
  - Limit: A real note is refused if it reads just like such a row, as `Missed questions 3, 5, 7` may on a note's second line, or in a column just before scores. So is a title of several lines with such a list.
  - Limit: Stray marks that are joined to words, as in `"ill` and `grew 2"`, go unnoticed if they enclose no row of scores. An absent pupil between them isn't listed, and one whose note opens them may get the scores that follow the closing mark.
- **Rounds.** They're guessed to be the last two columns of numbers, and the teacher may choose any others. They're named for their headings, unless those are alike or over 24 characters. Two years count as headings if no score below is near them.
- **Sums.** A row whose first filled cell is Average, Mean, Median or Total is left out, whatever Names is set to. A column that's headed by any of those words, or by Change or Difference, isn't guessed to be a round while two others remain.
  - Limit: The word has to be the whole cell, ignoring case.
- **Names.** They're guessed only from a column to the left of both guessed rounds (proved of the guess, but not that the form uses it). If there's none, people go by their row numbers. The teacher may choose any column.
  - Limit: The page can't tell a name from another word, so a column of results to the left of both rounds may still be guessed.

## The code

Everything is in site/src. A file's tests and styles are beside it, and site/style.css has only what the whole page shares.

| Where | What's there |
|-|-|
| rules/ | The rules and most of the claims, with no vars or views. A `Show` takes the steps. A `Tent` holds one, keeps a sealed round and a bottle's contents private, and has the scoreboard and the trail of steps for Back. |
| rules/sheet/ | Reading a sheet. sheet.stet cuts the text into rows, columns.stet guesses the columns, and reading.stet makes the people. |
| state.stet | The one tent that's on. Its claims rely on Stet's experimental model of a page. |
| picture/ | The theater. placards.stet has claims too. |
| playbill/ | The story beside the theater, with a file for each act. |
| desk/ | The teacher's buttons and dialogs. form.stet remembers what's been entered in Load scores. |

The tests share their helpers through classroom.tests for the page, rules/samples.tests for the show, and rules/sheet/examples.tests for sheets. Where a spec function or a test's model repeats the code, that's so as to check it, so keep the two apart.

Of Stet's own parts, the page uses the look, tabs, dialog, menus, tooltips, uploads, icons and extra/data_table. It leaves out toasts, since each message belongs beside its field, shortcuts, since Enter and the tabs' arrow keys run the whole show, and combobox, since a plain select is enough for a sheet's columns.
