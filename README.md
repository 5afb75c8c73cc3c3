# The Miracle Hiccup Cure

A medicine show for a science class, in which picking the worst cases makes a useless remedy look like a miracle. It teaches regression to the mean, and why a trial needs a control group.

It's a page of HTML and SVG, written in Stet. Stet's pages are experimental, and this one has been tried only in Chromium.

    stet run --watch    # serves it at the address that it prints
    stet test           # runs the tests
    stet prove          # proves the claims
    stet release        # writes the site to site/dist

## How to use it

Put it on a projector, and follow the red button through five acts.

1. **The hook.** Click or drag across the crowd, or use the slider, to pull the worst cases onto the stage.
2. **The cure.** Award them a sock, a pickle, a duck or a teapot. Threads to the second round show how they did.
3. **Backward.** Reverse time, and the cure usually works on the past too.
4. **The trick.** See what became of the best cases. With an invented crowd, turn the luck down and watch the miracle go.
5. **A fair test.** Coins split the stage into treated and untreated. Then run 200 trials, to see the gaps that chance makes.

**New crowd** invents hiccup counts. **Load scores** takes your own, pasted from a spreadsheet or from a CSV file. **Ledger** lists everyone, so that the class can check the sums. Nothing is saved or sent, so a reload starts again. Names are shown on the stage, so for your own students' marks, set Names to None.

## The rules that it keeps

These are proved, for any scores, of the code in site/src/rules.

- **Selection uses only the round that's treated as first.** Change every score in the other round, and the same people go up. Nobody stays down while a milder case is on the stage.
- **Ties are open.** People with the same score are parted only by the raffle, in which lower tickets go up, and then they're all listed in the tie. The seats are filled exactly, unless the class keeps a listed tie together, on the stage or off it.
- **A cure never alters a score.** Nor does any other step of the show. A new crowd, loaded scores and the luck slider aren't steps: they replace both rounds.
- **The groups are fair.** They have just the people on the stage, share nobody, and differ in size by at most one. Change every score in the second round, and the same coins give the same groups.

These are only tested.

- That the tickets and coins are even-handed, and that neither invented day is better than the other.
- The averages, the tally of 200 trials, and reading a teacher's scores.
- All that the page draws and says, including that it names those who are tied and hides a sealed round. The page tests read it back, and compare it with a class of eight that's worked out by hand.

## What it decides where the brief is silent

- "Similar cases" are the people on the stage, paired in order of their first scores. A coin parts each pair, and an odd one out has a coin of their own. By then the class has usually seen the second round, but the coins haven't.
- The seats can be changed in any act. Changing them, or the rule for ties, calls off a trial. Leaving the first act with no seats gives seats to a quarter of the crowd, and at least two.
- Time runs backward only in the third act. If the patients don't improve, the page says so.
- A crowd has 2 to 500 people. A score is at most a billion either side of zero, and is rounded to six decimal places as it's loaded.
- A row without two readable scores is left out, and the dialog says which. `3,5` and `80%` are read, but `1,250` isn't, since it could be either of two numbers.
- The rounds are named for their headings, unless those are alike or over 24 characters.
- Averages are rounded before they're subtracted, so that the sums on the screen come out right.
- If there are many different scores, people stand in the nearest column. Their threads, and the selection, use the exact scores.

## The code

In site/src, rules/ has no vars or views, and state.stet holds the one show that's on. picture/ draws the theater, playbill/ has a file for each act, and desk/ has the teacher's dialogs.

Of Stet's own parts, it uses the look, tabs, dialog, menus, tooltips, uploads, icons and extra/data_table. It leaves out toasts, since each message belongs beside its field, shortcuts, since Enter and the tabs' arrow keys run the whole show, and combobox, since a plain select is enough for a sheet's columns.
