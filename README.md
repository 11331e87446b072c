# tiebreak

Seeds a basketball conference by the tiebreakers that its officials wrote, and prints the reasoning
for every seed. With a few games left, it also lists the seeding for each combination of winners.

    stet build
    tmp/main examples/procedure.txt examples/results.txt
    tmp/main examples/procedure.txt examples/results.txt --explain BAA

The first run prints a table, and an account like this one for each seed:

    Seed 2: Juniper (5-4)
      Alder, Elm Tech and Juniper share a conference percentage of 5/9.
      Step 1 for 3 or more teams: record among tied teams, if all have met
        Alder 1-3 (1/4), Elm Tech 2-1 (2/3), Juniper 2-1 (2/3).
        Elm Tech and Juniper stay tied for seeds 2-3; Alder takes seed 4.
        Elm Tech and Juniper start over.
      Step 1 for 2 teams: record among tied teams
        Elm Tech 0-1 (0), Juniper 1-0 (1).
        Juniper takes seed 2; Elm Tech takes seed 3.

Then come the combinations, and the seeds that each team can still get. A combination's code has a
letter for each game left: A if the team that's named first wins, and B if the other does.

    AAB: Alder over Maple, Birch State over Cedar, Juniper over Elm Tech
      1 Cedar, 2 Alder, 3 Juniper, 4 Elm Tech, 5 Birch State, 6 Maple

`--explain CODE` prints the reasoning for one combination. They're listed when at most 10 games are
left, or N with `--max-games N`.

The exit code is 0 if every seed that's explained is decided, 1 if a tie among them stays open, 2
for bad input, and 3 if output was lost.

## The results file

    teams: Alder, Birch State, Cedar   # on one line or several
    Alder 71, Birch State 64           # a game with its score
    Cedar beat Alder                   # or without
    Birch State vs Cedar               # a game that's still to be played
    ranking Draw: Cedar, Alder         # an outside order, best first

## The procedure file

Teams are first ordered by conference winning percentage. Each tie then starts at step 1 of the
section for its size, which is `for N teams:`, `for N or more teams:` or `for any tie:`.

    for 2 teams:
      1. record among tied teams
      2. record against each other team
      3. ranking Draw

    for 3 or more teams:
      1. record among tied teams, if all have met
      2. record against each higher finisher, taking ties together
           when 3 or more teams remain, repeat this step
      3. ranking Draw
      when a team separates, start over

| Test | What it compares |
|-|-|
| `record among tied teams` | Games among exactly the teams still tied. With `, if all have met` or `, if all have met equally often`, it's skipped unless that's so. |
| `record against all higher finishers` | One combined record against every team above the tie. |
| `record against each higher finisher` | Records against the top team, then the next, until one separates the tie. |
| `record against each other team` | The same, going on through the teams below the tie. |
| `ranking NAME` | The results file's `ranking NAME:` line, for a rating or a draw. |

Records are compared by percentage, as exact fractions, so 2-0 is level with 1-0. A comparison is
skipped if one of the tied teams has no games in it.

**When a step splits a tie,** each smaller group that's still tied follows the first instruction
that fits it, or else goes on to the next step. An instruction begins `when a team separates,`,
`when N teams remain,` or `when N or more teams remain,`. It ends with `start over` (in the section
for the group's new size), `repeat this step` or `go on`. One that's indented under a step is for
that step, and is tried first. Any other is for its whole section.

**When opponents are tied themselves,** the two `each` tests wait for that tie to be broken, if its
order would change the answer. Add `, taking ties together` to count teams with the same conference
percentage as one opponent. That form never waits, so it can't be circular.

**A tie that stays open** shares its seeds, and no winner is picked. It's a `CIRCULAR TEST` if it
waits on a tie that in turn waits on it. It's an `UNBROKEN TIE` if it has no section, runs out of
steps, lacks a ranking, or waits on some other open tie.

## What's proved, and what's tested

Proved, for every procedure and season on which the seeding finishes:
- Every team is in the seeding exactly once.
- No team is placed below, or left tied with, one that has a worse conference percentage.
- When the record among tied teams splits a tie, one team goes above another if and only if it has
  the better exact percentage in games against the teams still in that tie.

Only tested:
- The other tests, when a test is skipped, starting over, waiting, leaving ties open, and that a
  seeding always finishes. These are compared with an independent model on 10,000 random conferences.
- That neither names nor the order of the results file decide a seed. Both are shuffled in those runs.
- Reading the files, the printed reports, and listing each combination once with its seeding.
