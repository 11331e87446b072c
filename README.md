# tiebreak

Seeds a basketball conference by the tiebreakers that its officials wrote, and prints the reasoning
for every seed. With a few games left, it also lists the seeding for each combination of winners,
or says what each team needs.

    stet build
    tmp/main examples/procedure.txt examples/results.txt
    tmp/main examples/procedure.txt examples/results.txt --explain BAA
    tmp/main examples/procedure.txt examples/results.txt --scenarios

The first run prints a table, and an account like this one for each seed:

    Seed 2: Juniper (5-4)
      Alder, Elm Tech and Juniper share a conference percentage of 5/9.
      Step 1 for 3 or more teams: record among tied teams, if all have met
        Alder 1-3 (1/4), Elm Tech 2-1 (2/3), Juniper 2-1 (2/3).
        Elm Tech and Juniper stay tied for seeds 2-3; Alder takes seed 4.
        Elm Tech and Juniper start over.
      Step 1 for 2 teams: record among tied teams
        Elm Tech 0-1 (0), Juniper 1-0 (1).
        Juniper takes seed 2; Elm Tech takes seed 3.

Then come the combinations, and the seeds that each team can still get. A combination's code has a
letter for each game left: A if the team that's named first wins, and B if the other does.

    AAB: Alder over Maple, Birch State over Cedar, Juniper over Elm Tech
      1 Cedar, 2 Alder, 3 Juniper, 4 Elm Tech, 5 Birch State, 6 Maple

`--explain CODE` prints the reasoning for one combination. They're listed when at most 10 games are
left, or N with `--max-games N`. Otherwise the report says how many there are and what to pass, or,
with more than 20 games left, that there are too many. Any N is still obeyed, but each further game
doubles the list.

The exit code is 0 if the seeding that's explained has no open tie, 1 if it has one, 2 for bad input,
and 3 if output was lost.

## What each team needs

`--scenarios` prints a part like this for each of the procedure's prizes, in place of the usual
report. With no prizes, each seed is one. examples/scenarios.txt has a whole page.

    Bye (seeds 1-2)
      Clinched: Cedar
      Elm Tech gets it in 4 of 8, and needs no help:
        if Elm Tech beats Juniper
      Alder gets it in 2 of 8:
        if Alder beats Maple and Juniper beats Elm Tech
      Juniper gets it in 2 of 8:
        if Maple beats Alder and Juniper beats Elm Tech
      Out: Birch State and Maple

In one combination, a team *gets* a prize if its seed, or every seed that it shares in an open tie,
is in the prize. If only some are, it's *in an open tie for it*. A team with the same outcome in every
combination is on the `Clinched:`, `Open tie:` or `Out:` line. The others come between, with the
most combinations first. On those three lines alone, a name that has the word `and`, in any case, is
put in double quotes, as in `Clinched: "Washington and Lee"`.

Each `if` or `or` line is a *way*: results that guarantee the outcome whatever happens in the other
games, and of which none can be dropped. Every way is listed, the shortest first. A team *needs no
help* if one of its ways has only its own wins. If two teams have several games left against each
other, a result gives its number among the games left, as in `Ash beats Elm (game 2)`.

Here the exit code is 1 if the page shows an open tie. `--scenarios` is refused together with
`--explain`, or with more games left than `--max-games` allows. Fourteen teams with 14 games left take
one or two seconds. Each further game about doubles the time, and the memory for the seedings.

## The results file

    teams: Alder, Birch State, Cedar   # on one line or several
    Alder 71, Birch State 64           # a game with its score
    Cedar beat Alder                   # or without
    Birch State vs Cedar               # a game that's still to be played
    ranking Draw: Cedar, Alder         # an outside order, best first
    ineligible: Birch State            # teams that take no seed, on one line or several

A line is refused if its first `#` is directly followed by a digit, as in `#5 Alder 71, Cedar 64` or
`PS #1`, since a comment there could hide a game or part of a name. Remove the `#`, or put a space
after it to begin a comment. The procedure file has the same rule, as for `1. ranking Draw #2`, except
where only indentation comes before the `#`. Only a line's first `#` is checked, so
`#T5 Elm 71, #9 Ash 64` is a comment.

A result that's pasted twice, or a `vs` line that's left in after its result, counts as another game.
So if the teams don't all have the same number of games, one line on standard error says so:

    tiebreak: warning: teams have unequal numbers of games, played and left: 3 for Alder and Cedar; 2 for Birch State

It comes before the report, also with `--explain` or `--scenarios`, and isn't written for input
that's refused. It changes neither the report nor the exit code, even if it can't be written. A
schedule that's really uneven is warned about too. A slip that leaves the counts equal isn't noticed,
such as a whole round that's doubled or left out. Nor is a score that's cut short, so `Ash 71, Elm 8`
is a win for Ash.

## Ineligible teams

A team that's barred from the tournament stays in the file, and is named on an `ineligible:` line.
Its games count, and it takes part in tiebreakers like any other, also as an opponent. Once the teams
are in order it's passed over, and the others are seeded 1, 2, 3 and so on. So a ranking has to list
a tie's ineligible teams too, or that tie stays open.

    Seed  Team  Record  Decided by
       -  Ash      5-1  Conference record
       1  Oak      3-3  Step 2 for any tie

Its account is headed `Ineligible: Ash (5-1)`, and the reasoning says `Ash takes no seed`. Teams stay
tied for the seeds of the eligible ones among them, which may be `no seed`. A tie that stays open is
still reported, and gives exit code 1, even if it has too few eligible teams to leave a seed in doubt.
If it has just one, that team's account ends with a line such as this:

    Elm takes seed 2 in any order, as the only eligible team in this tie.

It keeps its place in the list of combinations, as in `1 Elm, - Ash, 2 Oak`, and is left out of the
possible seeds. With `--scenarios` it's on every `Out:` line, and prizes go by the seeds that are
given. The warning still counts its games.

A name that's missing, isn't a team's or is already marked is refused, and so is a file that leaves
no team eligible.

## The procedure file

Teams are first ordered by conference winning percentage. Each tie then starts at step 1 of the
section for its size, which is `for N teams:`, `for N or more teams:` or `for any tie:`.

    for 2 teams:
      1. record among tied teams
      2. record against each other team
      3. ranking Draw

    for 3 or more teams:
      1. record among tied teams, if all have met
      2. record against each higher finisher, taking ties together
           when 3 or more teams remain, repeat this step
      3. ranking Draw
      when a team separates, start over

| Test | What it compares |
|-|-|
| `record among tied teams` | Games among exactly the teams still tied. With `, if all have met` or `, if all have met equally often`, it's skipped unless that's so. |
| `record against all higher finishers` | One combined record against every team above the tie. |
| `record against each higher finisher` | Records against the top team, then the next, until one separates the tie. |
| `record against each other team` | The same, going on through the teams below the tie. |
| `ranking NAME` | The results file's `ranking NAME:` line, for a rating or a draw. |

Records are compared by percentage, as exact fractions, so 2-0 is level with 1-0. A comparison is
skipped if one of the tied teams has no games in it.

**When a step splits a tie,** each smaller group that's still tied follows the first instruction
that fits it, or else goes on to the next step. An instruction begins `when a team separates,`,
`when N teams remain,` or `when N or more teams remain,`. It ends with `start over` (in the section
for the group's new size), `repeat this step` or `go on`. One that's indented under a step is for
that step, and is tried first. Any other is for its whole section.

**To switch a step off,** put a `#` before it, as in `#2. ranking Draw`. The later steps have to be
renumbered, or the file is refused. Switch its instructions off too, or move them. One that's left
under it is refused if it's indented deeper than the nearest working step above, or than step 1 if
none is above. Any line that begins, after its indentation, with `#`, any spaces or tabs, a number, a
full stop and a space counts as a step that's switched off.

**When opponents are tied themselves,** the two `each` tests wait for that tie to be broken, if its
order would change that step's answer. Add `, taking ties together` to count teams with the same
conference percentage as one opponent. That form never waits, so it can't be circular.

**A tie that stays open** shares its seeds, and no winner is picked. It's a `CIRCULAR TEST` if it
waits on a tie that in turn waits on it. It's an `UNBROKEN TIE` if it has no section, runs out of
steps, lacks a ranking, or waits on some other open tie.

**Prizes** go before the first section. They may overlap or run past the last seed, and they change
no seed. Each needs a name of its own, with no colon.

    prize Top seed: seed 1
    prize Bye: seeds 1-2

## What's proved, and what's tested

The proofs are about the answers that the program works out. Reading the files, passing on what was
read, and printing the answers are only tested. That includes the printed seed numbers and records,
the labels on open ties, the possible seeds, the combination that `--explain` uses and the exit code.

Proved of the order of the teams, whenever a seeding finishes:
- Every team is in it exactly once.
- No team is placed below, or left tied with, one that has a worse conference percentage.
- A team is above another only if it has the better conference percentage, or one of the steps that
  it went through separated the two.
- Each tie begins as all the teams with one percentage, and runs the steps in the order that the
  procedure directs, with its instructions. Each step is run on exactly the teams still tied.
- A tie is left open only if it has no section, has run out of steps, lacks a ranking, or is waiting
  at a `record against` step. That it needed to wait for another tie is only tested.
- The record among tied teams counts all the games among those teams, and no others. It's skipped
  only if one of them has no such game, or they haven't met as the step asks. Otherwise a better
  exact percentage goes higher, and teams stay tied if and only if their fractions are equal.
- A `record against` step splits a tie only by exact records against opponents, and leaves it level
  only if none of its comparisons separates the teams. Choosing the opponents is only tested, apart
  from the next rule.
- The two `each` tests, without `taking ties together`, follow the highest opponent that separates
  the tie, and never guess the order of opponents who are tied themselves. That they're given the
  right standings is only tested.
- A ranking that has all the tied teams orders them as it lists them, and one that lacks a team
  stops the tie. Finding the ranking by its name is only tested.

Proved of the list, unless the output fails: each combination of winners is seeded once, by the same
procedure, with those results added to the season and nothing else changed.

Proved of `--scenarios`, on the seedings that the list is proved to use:
- An ineligible team has no seed in any combination, and counts as out of every prize. The others
  are seeded 1, 2, 3 and so on, and an open tie shares one seed for each of its eligible teams.
- In each combination, an eligible team counts as getting a prize just when every seed that it holds
  or shares is in the prize, and as missing it just when none is. So no open tie can change either.
- A team counts as `Clinched`, `Open tie` or `Out` just when that's so in every combination.
- For any other team, counts such as "4 of 8" are exact. Every way guarantees its outcome and has no
  needless result, and no way is missing. So a combination has the outcome if and only if it meets
  one of the ways.

Making the page from those answers is only tested. That includes the choice of prizes, the names, the
order, that no way is printed twice, and "needs no help".

Proved of the warning: it's given once, before the report, if two teams have different numbers of
games, and never if they don't or the input is refused. What it says is only tested, and so is that
it leaves the report and the exit code alone.

src/verdicts.stet, src/trails.stet and src/ways.stet define the terms that the claims use.

Only tested, against a model that shares no code with the program:
- Every line of the table and the reasoning, on 12,000 random conferences of up to 14 teams with
  random procedures. That covers the choice of opponents, waiting, which open ties are circular
  (in circles of two to four ties), and that a seeding finishes.
- That neither names nor the order of the results file decide a seed. Both are shuffled in those runs.
- The printed list, the possible seeds, `--explain` for every combination, the warning and the exit
  code, on 300 conferences with up to 4 games left. The list is also compared with 10 and 11 games left.
  What's said in place of the list is tested for every number of games left up to 70.
- Every line of `--scenarios`, its warning and its exit code, on 600 conferences with random prizes
  and up to 6 games left. The `Clinched:`, `Open tie:` and `Out:` lines are read back into teams.
- All of those again with teams marked at random, on another 3,000, 200 and 360 conferences. That
  covers the seeds that are printed, and that marking a team changes no record and reorders nobody.
  The table is also compared with the one for the same file without its marks.

Reading is also tested with every kind of line break, and with every kind of space as indentation.
That a `#` before a digit is refused is tested at random places in random files of both kinds. That
a switched-off step's instruction goes to no other is tested all through random procedures. Refusing
other bad files, that prizes change no other report, the layout of the tables and the exit code for
lost output are tested on fixed cases. A few things are checked at run time, and would end the program
with a panic: some indexes and sums, and lookups such as finding the tie that another waits on.
