# Reviews

The owner has answered questions 1 to 11 below. 2, 6, 7, 9 and 10 were fixed. The others stay as the
program has them, and README.md gives each limit.

## 2027-01-08, at 3752727: no bug found

Tried on the built program:
- 8,000 random conferences of 2 to 18 teams, with random procedures and up to 4 games left, against a
  new model. 6,264 had ineligible teams, and 218 a circular test. The seeds in the table, the
  reasoning, the list and `--explain` all agreed. So did the possible seeds, the whole page of
  `--scenarios`, when the warning is given, and the exit codes.
- Odd names, scores, prizes, options and `ineligible:` lines. Empty, swapped, doubled and UTF-16
  files, both examples cut short at every byte, links, pipes, and full or closed output.
- Size. 32 teams with 10 games left take 0.3 s. `--scenarios` takes up to 1.6 s for 14 teams with 14
  games left, and 10 s and 100 MB for 18 with 18.

### For the owner to decide
None of these breaks a ticket's rule, but each could hurt a user. The first four can give wrong seeds
with no warning.

1. **A whole round that's entered twice isn't noticed.** Add `Alder 70, Maple 60`,
   `Birch State 70, Cedar 60` and `Elm Tech 70, Juniper 60` to examples/results.txt, and leave its `vs`
   lines in. Elm Tech has clinched the top seed, but `--scenarios` gives it to Cedar in 3 of 8.
   README.md names this gap, but it's a likely slip, since a full round always leaves the counts
   equal. Should the file be able to say how many games each team plays?
2. **Switching a step off hands its instruction to the step above.** With examples/results.txt, this
   gives Juniper seed 2 and Elm Tech seed 3, since step 1 now starts over. Without the last line
   they're in an unbroken tie. README.md only says that the `#` "switches that step off". Should an
   instruction under such a step be refused?

       for any tie:
         1. record among tied teams
         #2. ranking Draw
              when a team separates, start over

3. **A rank that begins with a letter still hides a game.** With `teams: Ash, Elm` and `Ash beat Elm`,
   the line `#T5 Elm 71, #9 Ash 64` is a comment, so Ash is seeded first at 1-0. Only a line's first
   `#` is checked, as the ticket asked, though rule 8 in NOTES.md sounds wider. If other teams keep
   all their games, the warning catches it. Should a comment that reads like a score be refused?
4. **A file that's cut inside its last score can change the winner.** `Ash 71, Elm 84` cut to
   `Ash 71, Elm 8` is a win for Ash, with exit code 0. Should a last score with no line break after
   it get a warning?
5. **A ranking that leaves out an ineligible team stops that team's tie.** Let Ash, Elm and Oak beat
   each other in a circle, with `ineligible: Ash` and `ranking Draw: Elm, Oak`. The example procedure
   leaves Elm and Oak tied for seeds 1-2, and says why. An office may well leave a barred team out of
   its draw. Should such a draw still order the others?
6. **An open tie with one eligible team looks undecided.** This is the open question in NOTES.md. Add
   `ineligible: Cedar` to the example, and pass `--explain BAA`. Elm Tech has seed 1 for certain, but
   its row says `CIRCULAR TEST` and its account ends "No winner is picked". Is that wanted?
7. **The advice on `--max-games` can start a run that never ends.** With 70 games left, the report
   says to pass `--max-games 70`. That wrote 220 MB in 5 s. With `--scenarios` it printed nothing, and
   had taken 270 MB of memory after 20 s. Both were stopped. Should the advice give the number of
   combinations?

## 2027-01-08, at a143390: no bug found

The code is the same as in the review above, which compared the seeds with a model's. Tried this time,
on the built program:
- The facts in the reasoning, on 6,000 random conferences of 3 to 24 teams. The records, fractions,
  ranks, splits, seed ranges and circles of wins were checked against the games and the printed table.
  All 9,172 printed splits by an `each` test without `taking ties together` were the ones that going
  down the finished table gives.
- 4,949 last weekends of up to 5 games, with the results entered one at a time. No team ever left a
  `Clinched:`, `Open tie:` or `Out:` line, and `--explain` gave the same report as the finished file.
- Invisible characters, wide and right-to-left names, names that end in a number, Latin-1, a byte
  order mark in the middle, repeated options, and the report fed back in as results.
- A slow reader on a non-blocking pipe, the results replaced during a run, signals, and a limit on the
  output's size, down to one byte short. Output that was cut never came with exit code 0 or 1.
- Seasons with every team level. `--scenarios` took at most 4.5 s for 14 teams with 14 games left,
  with or without prizes or a draw. One seeding took 0.9 s for 64 teams, and 22 s for 128, which is far
  beyond any conference.

### For the owner to decide
These are besides the seven above, and none breaks a rule. The first two can give a wrong answer with
no warning.

8. **A whole round that's left out isn't noticed.** Drop the three `vs` lines from
   examples/results.txt, as an office might that only copies scores. The report is headed "Final
   seeding", with exit code 0. `--scenarios` does say "0 games left", but has Juniper clinch a bye that
   it really gets in 2 of 8. It's the gap that README.md names, and the mirror of question 1. Should the
   file be able to say how many games each team plays? That would catch both.
9. **In the procedure, `#` can shorten a ranking's name to another's.** Take the step
   `1. ranking Draw #2`, with `teams: Ash, Elm`, `ranking Draw: Ash, Elm` and
   `ranking Draw 2: Elm, Ash`. Ash gets seed 1 by the first draw, and the account says `ranking Draw`.
   The ticket kept the procedure's comments as they were. Should a `#` before a digit be refused there
   too, unless it begins the line?
10. **A name with "and" in it reads as two teams.** With `prize Bye: seeds 1-2`, let Washington and Lee
    beat Roanoke and Lynchburg, who have still to play each other. `--scenarios` prints
    `Clinched: Washington and Lee`, which looks as if both byes were gone. Should such names be set off?
11. **Only a section's last steps can be switched off with `#` alone.** In examples/procedure.txt,
    write `#2. record against each other team`. The file is refused at step 3, with `expected a line
    that begins with "2. "`. That's safe, and NOTES.md has the rule, but README.md only says that the
    `#` "switches that step off". Should it say to renumber the later steps?
