# tiebreak

This command is for the officials of a basketball conference, who have to seed its tournament and
explain the result. It reads their tiebreakers from one text file and the season's results from
another, and prints the seeding with the reasoning for every seed. With a few games left, it also
lists the seeding for each combination of winners, or says what each team needs.

Start with the example below. Before you publish a seeding, read [Limits](#limits), which lists the
slips that the program can't notice, and [what's proved](#whats-proved-and-whats-only-tested).

## Your first seeding

Write the tiebreakers in a file named `procedure.txt`:

    for any tie:
      1. record among tied teams
      2. record against each other team

Write the teams and their games in a file named `results.txt`:

    teams: Ash, Elm, Fir, Oak
    Ash 71, Fir 64
    Ash 80, Oak 61
    Elm 75, Ash 70
    Elm 66, Oak 60
    Fir 68, Elm 62
    Oak 59, Fir 57

With both files in this project's folder, build the program and run it there:

    stet build
    tmp/main procedure.txt results.txt

It prints a table, and then an account of each seed. The report begins like this:

    Final seeding

    Seed  Team  Record  Decided by
       1  Elm      2-1  Step 1 for any tie
       2  Ash      2-1  Step 1 for any tie
       3  Oak      1-2  Step 1 for any tie
       4  Fir      1-2  Step 1 for any tie

    Seed 1: Elm (2-1)
      Ash and Elm share a conference percentage of 2/3.
      Step 1 for any tie: record among tied teams
        Ash 0-1 (0), Elm 1-0 (1).
        Elm takes seed 1; Ash takes seed 2.

Teams are ordered by conference winning percentage, and the procedure's steps break the ties. A tie
that they don't break is an *open tie*. Its teams share their seeds, as in `1-2`, and the report says
why the tie is open. The program never picks a winner itself.

## The results file

The file has these kinds of line, in any order. A `#` begins a comment, and is safest with a space
after it, since [one before a digit](#comments) may be refused.

    teams: Alder, Birch State, Cedar   # on one line or several
    Alder 71, Birch State 64           # a game with its score
    Cedar beat Alder                   # or without
    Birch State vs Cedar               # a game that's still to be played
    ranking Draw: Cedar, Alder         # an outside order, best first
    ineligible: Birch State            # teams that take no seed, on one line or several

If the teams don't all have the same number of games, one may have been doubled or left out. One line
on standard error then says so:

    tiebreak: warning: teams have unequal numbers of games, played and left: 3 for Alder and Cedar; 2 for Birch State

This warning comes before any report, and isn't written for input that's refused. It changes neither
the report nor the exit code, even if it can't be written.

### Ineligible teams

A team that's barred from the tournament stays in the file, and is named on an `ineligible:` line.
Its games count, for the warning too, and it takes part in tiebreakers like any other, also as an
opponent. Once the teams are in order it's passed over, and the others are seeded 1, 2, 3 and so on.

    Seed  Team  Record  Decided by
       -  Ash      5-1  Conference record
       1  Oak      3-3  Step 2 for any tie

Its account is headed `Ineligible: Ash (5-1)`, and the reasoning says `Ash takes no seed`. Teams stay
tied for the seeds of the eligible ones among them, which may be `no seed`. An open tie is still
reported if it has too few eligible teams to leave a seed in doubt. If it has just one, that team's
account ends with a line such as this:

    Elm takes seed 2 in any order, as the only eligible team in this tie.

A name that's missing, isn't a team's or is already marked is refused, and so is a file that leaves
no team eligible.

## The procedure file

A procedure is made of *sections*, each headed `for N teams:`, `for N or more teams:` or
`for any tie:`. A tie starts at step 1 of the section for its size.

    for 2 teams:
      1. record among tied teams
      2. record against each other team
      3. ranking Draw

    for 3 or more teams:
      1. record among tied teams, if all have met
      2. record against each higher finisher, taking ties together
           when 3 or more teams remain, repeat this step
      3. ranking Draw
      when a team separates, start over

Each step names one of these tests.

| Test | What it compares |
|-|-|
| `record among tied teams` | Games among exactly the teams still tied. With `, if all have met` or `, if all have met equally often`, it's skipped unless that's so. |
| `record against all higher finishers` | One combined record against every team above the tie. |
| `record against each higher finisher` | Records against the top team, then the next, until one separates the tie. |
| `record against each other team` | The same, going on through the teams below the tie. |
| `ranking NAME` | The results file's `ranking NAME:` line, for a rating or a draw. |

Records are compared by percentage, as exact fractions, so 2-0 is level with 1-0. A comparison is
skipped if one of the tied teams has no games in it.

**When a step splits a tie,** each smaller group that's still tied follows the first *instruction*
that fits it, or else goes on to the next step. An instruction begins `when a team separates,`,
`when N teams remain,` or `when N or more teams remain,`. It ends with `start over` (in the section
for the group's new size), `repeat this step` or `go on`. One that's indented under a step is for
that step, and is tried first. Any other is for its whole section.

**When opponents are tied themselves,** the two `each` tests wait for that tie to be broken, if its
order would change that step's answer. Add `, taking ties together` to count teams with the same
conference percentage as one opponent. That form never waits.

**An open tie** is labeled `CIRCULAR TEST` if it waits on a tie that in turn waits on it. It's an
`UNBROKEN TIE` if it has no section, runs out of steps, lacks a ranking, or waits on some other open
tie.

**To switch a step off,** put a `#` before it, as in `#2. ranking Draw`. The later steps have to be
renumbered, or the file is refused. Switch its instructions off too, or move them. One that's left
under it is refused if it's indented deeper than the nearest working step above, or than step 1 if
none is above.

## With games left

The examples folder has a conference with three games left.

    tmp/main examples/procedure.txt examples/results.txt

The report first gives the seeding from the games played so far. It then lists the seeding for each
*combination* of winners, and the seeds that each team can still get. A combination's code has a
letter for each game left: A if the team that's named first wins, and B if the other does.

    AAB: Alder over Maple, Birch State over Cedar, Juniper over Elm Tech
      1 Cedar, 2 Alder, 3 Juniper, 4 Elm Tech, 5 Birch State, 6 Maple

An ineligible team keeps its place in this list, as in `1 Elm, - Ash, 2 Oak`, and is left out of the
possible seeds. To see the reasoning for one combination, pass its code:

    tmp/main examples/procedure.txt examples/results.txt --explain AAB

### What each team needs

A *prize* is a name for the seeds that earn something, such as a bye. Prizes go in the procedure
file, before its first section. They may overlap or run past the last seed, and they change no seed.
Each needs a name of its own, with no colon.

    prize Top seed: seed 1
    prize Bye: seeds 1-2

With `--scenarios`, the program says what each team needs for each prize, in place of the usual
report. If the procedure has no prizes, each seed is one.

    tmp/main examples/procedure.txt examples/results.txt --scenarios

The whole page is in examples/scenarios.txt, and this is its part for one prize:

    Bye (seeds 1-2)
      Clinched: Cedar
      Elm Tech gets it in 4 of 8, and needs no help:
        if Elm Tech beats Juniper
      Alder gets it in 2 of 8:
        if Alder beats Maple and Juniper beats Elm Tech
      Juniper gets it in 2 of 8:
        if Maple beats Alder and Juniper beats Elm Tech
      Out: Birch State and Maple

In one combination, a team *gets* a prize if its seed, or every seed that it shares in an open tie,
is in the prize. If only some are, it's *in an open tie for it*. A team with the same outcome in every
combination is on the `Clinched:`, `Open tie:` or `Out:` line, and an ineligible team is always out.
The others come between, with the most combinations first. On those three lines alone, a name that
has the word `and`, in any case, is put in double quotes, as in `Clinched: "Washington and Lee"`.

Each `if` or `or` line is a *way*: results that guarantee the outcome whatever happens in the other
games, and of which none can be dropped. Every way is listed, the shortest first. A team *needs no
help* if one of its ways has only its own wins. If two teams have several games left against each
other, a result gives its number among the games left, as in `Ash beats Elm (game 2)`.

## Exit codes

| Code | Meaning |
|-|-|
| 0 | The seeding that's explained has no open tie. With `--scenarios`, the page shows none. |
| 1 | That seeding has an open tie, even one that leaves no seed in doubt. With `--scenarios`, the page shows one. |
| 2 | The input was refused. |
| 3 | Some of the output was lost. |
| 141 | The output went to a pipe that was closed early, as by `head`. |

## Limits

### Results
- A result that's pasted twice, or a `vs` line that's left in after its result, counts as another
  game. The warning about unequal numbers of games is the only sign of it.
- A slip that leaves those numbers equal isn't noticed, such as a whole round that's doubled or left
  out. A schedule that's really uneven is warned about all the same.
- A score that's cut short isn't noticed, so `Ash 71, Elm 8` is a win for Ash.
- A ranking has to list every team of a tie, including the ineligible ones. Otherwise the tie stays
  open, and tries no later step.

### Comments
- In the results, a line is refused if its first `#` is directly followed by a digit, as in
  `#5 Alder 71, Cedar 64` or `PS #1`, since a comment there could hide a game or part of a name.
  Remove the `#`, or put a space after it to begin a comment.
- The procedure has the same rule, as for `1. ranking Draw #2`, except where only indentation comes
  before the `#`.
- Only a line's first `#` is checked, so `#T5 Elm 71, #9 Ash 64` is a comment.

### Switched-off steps
- Any line that begins, after its indentation, with `#`, any spaces or tabs, a number, a full stop
  and a space counts as a step that's switched off, even if you meant it as a note.
- `##2. ranking Draw` is a plain comment, so an instruction that's left under it isn't refused.
- If a section's heading and steps are switched off, an instruction of its own that's left on goes to
  the section above.

### Games left
- The combinations are listed when at most 10 games are left, or N with `--max-games N`. Otherwise
  the report says how many there are and what to pass, or, with more than 20 games left, that there
  are too many. Any N is still obeyed, but each further game doubles the list.
- `--scenarios` is refused together with `--explain`, or with more games left than `--max-games`
  allows. Fourteen teams with 14 games left take one or two seconds. Each further game about doubles
  the time, and the memory for the seedings.

## What's proved, and what's only tested

A proof covers every possible input, and a test covers only those that it tries. The proofs are about
the answers that the program works out, between reading the files and printing the report.

**These rules are proved of the order of the teams,** whenever a seeding finishes.
- Every team is in it exactly once, and none is below or tied with a team that has a worse conference
  percentage. A team is above another only by that percentage, or by a step that separated the two.
- Each tie begins as all the teams with one percentage, and follows the procedure's steps and
  instructions. Each step is run on exactly the teams still tied.
- A tie is left open only if it has no section, has run out of steps, lacks a ranking, or is waiting
  at a `record against` step.
- `record among tied teams` counts all the games among those teams and no others, and is skipped only
  as described above. It orders them by exact percentage, and leaves just the equal ones tied.
- A `record against` step splits a tie only by exact records, and leaves it level only if none of its
  comparisons separates the teams. Without `taking ties together`, the two `each` tests follow the
  highest opponent that separates the tie, in the standings that they're given, and never guess the
  order of opponents who are tied themselves.
- A ranking orders the tied teams as it lists them, or stops the tie if it lacks one of them.

**These rules are proved of the games left, and of the warning.**
- Unless the output fails, the list seeds each combination once, by the same procedure, with those
  results added and nothing else changed. `--scenarios` works from the same seedings.
- In `--scenarios`, an ineligible team has no seed and is out of every prize. The others are seeded 1,
  2, 3 and so on, and an open tie shares one seed for each of its eligible teams.
- An eligible team gets a prize just when all its seeds are in the prize, and misses it just when none
  is. A team counts as `Clinched`, `Open tie` or `Out` just when that's so in every combination.
- For any other team, counts such as "4 of 8" are exact. Every way guarantees its outcome and has no
  needless result, and no way is missing.
- The warning is given once, before the report, if two teams have different numbers of games. It's
  never given if they don't, or if the input is refused.

**Everything else is only tested.**
- Reading the files and the options is only tested, and so is passing on what was read. That includes
  finding a ranking by its name, and choosing the prizes and the combination for `--explain`.
- It's only tested that a seeding finishes, that a step gets the right opponents and standings, that
  a tie which waits needed to, and that neither names nor the file's order decide a seed.
- Everything that's printed is only tested, and so is the exit code. That includes the seed numbers,
  the labels on open ties, the possible seeds, "needs no help" and that no way is printed twice.
- It's only tested that marking a team as ineligible changes no record and reorders nobody, and that
  prizes and the warning leave the usual report alone.

The tests compare every line of the reports with a model that shares no code with the program. They
use 15,000 random conferences of up to 14 teams for the seeding, 500 with up to 4 games left for the
list and `--explain`, and 960 with up to 6 games left for `--scenarios`. Reading is tested on both
fixed and random files. Some indexes, sums and lookups are checked as the program runs, and would
stop it with a panic if they were wrong.

## Working on the program

Run `stet prove --thorough` and `stet test --thorough --scripts` to check a change. NOTES.md has the
rules that it must keep.

In src/, seeding.stet puts the teams in order, and seeds.stet says which seeds each one has. The main
terms of the claims are defined in verdicts.stet, trails.stet and ways.stet. The model is in
model.tests, worlds.tests and audit.tests, and end_to_end/ has tests of the whole command, with a file
for each topic.
