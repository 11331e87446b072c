# Notes

## Open questions
None.

## Rules that must always hold
1. Every team is in the seeding exactly once, even if it takes no seed.
2. A tiebreaker never puts a team above one with a better conference percentage.
3. Percentages are compared exactly: teams stay tied if and only if their fractions are equal.
4. A record among tied teams counts the games among the teams still tied, and no others.
5. Neither the order of the file nor a team's name ever decides a seed.
6. An unbroken tie or a circular test is reported, and no winner is picked.
7. Each combination of winners is listed once, with the seeding that those results would give.
8. A results file is never seeded if a line's first `#` comes directly before a digit.
9. For input that's accepted, the warning is given if and only if two teams have different numbers
   of games, played and left together, and it changes no seed.
10. Every way that `--scenarios` prints is true, by the seedings that the list of combinations
    gives, and has no needless result.
11. No way is missing, so a team that meets none of a block's ways doesn't have that outcome.
12. No team is said to get a prize, or to be out, where an open tie could change that.
13. Prizes change no seed, and no report but that of `--scenarios`.
14. An ineligible team never has a seed or a prize, even in an open tie. The others are seeded 1, 2,
    3 and so on, with no gap.
15. Marking a team as ineligible changes no record, and never reorders the teams.
16. A results file with no `ineligible:` line is reported with a seed for every team.
17. Where a section's steps are indented alike, switching one off never gives its instructions to
    another step or to the section.
18. A procedure is never run if a line's first `#` comes after other text and directly before a digit.

## Other rules
- A circular test is ties that need each other's order. They stop there, and later steps aren't
  tried. A circle of wins (A over B, B over C, C over A) is pointed out too, but it only leaves the
  teams level, so they go on to the next step.
- "A few" games is 10. `--max-games` changes that.
- A team that left a tie upward is a higher finisher for the rest of it.
- "When a team separates" covers any split. If four teams split into two pairs, both follow it.
- A tie waits whenever its step's own answer depends on another tie, even if it would end in the
  same order either way.
- A team with no conference games has a percentage of 0, so it ties with winless teams.
- Teams that are level are printed in alphabetical order, with accented letters after Z. That order
  decides nothing.
- Team and ranking names match in any case, and so do a procedure's words. In the results file,
  `teams:`, `ineligible:`, `ranking`, `beat` and `vs` are in lower case.
- A team's name can't have a comma, a colon, a `#`, or the word `beat` or `vs` in lower case. So a
  name such as Atlanta Beat needs a capital in that word in its games too.
- A game that's written twice counts twice. A score only says who won, and a level one is refused.
- The warning's counts go from the largest down, and it names every team, one with no games too.
  Names are ordered and joined as in the reasoning.
- A ranking has to list every team of a tie. Otherwise the tie stops there, and tries no later step.
- When ties are taken together, teams that have left the tie being broken count as one opponent
  above it and one below it.
- Sections that overlap, misnumbered steps and an instruction that an earlier one of the same step
  or section covers are refused.
- Any of Unicode's line breaks ends a line and its comment. Messages number lines by LF, CR LF and CR.
- Any Unicode space can indent a line, and a no-break space counts as a plain one. An instruction is
  refused if its depth under its step would depend on the width of a tab or of another kind of space.
- In a switched-off step, as in a working one, a tab or any Unicode space counts as a space, also
  after the full stop. A line that begins with `##` isn't a switched-off step.
- Ties are worked from the highest down. A step that had to wait is told once, as it last ran.
- If a tie has several circles of wins, any one of them may be shown.
- Possible seeds are listed with the teams that can finish highest first.
- With games left, the first table is the seeding from the games played so far. An open tie in the
  list of combinations doesn't change the exit code.
- A prize is for `seed N` or `seeds N-M`, in digits and with a plain hyphen. So `seed 1-2`, `seeds 1`
  and a number that doesn't fit in 64 bits are refused. So are a prize below the first section's
  heading, and a procedure that has prizes but no section.
- Prizes' names match as teams' names do. A heading has the name as it was written, and the whole
  range, even where that runs past the last seed.
- An open tie that's wholly inside or outside each prize isn't shown by `--scenarios`, so it doesn't
  change the exit code. Nor does an open tie in the seeding so far.
- Only spaces divide a name into words, so Lewis-and-Clark isn't put in quotes by `--scenarios`.
- A file that leaves no team eligible is refused without a line number, as one with no teams is.
- In an open tie, the eligible teams share their seeds and one account, and each ineligible team has
  its own account. The rows stay in alphabetical order, and the accounts follow their first rows.
- In the list of combinations, such a tie reads `- Ash = 1-2 Elm = Oak (unbroken tie)`. The seeds are
  given again after an ineligible team, as in `1-2 Ash = - Elm = 1-2 Oak`.
- The only eligible team in an open tie has its seed for certain. So it gets or misses each prize, and
  its possible seeds don't call that seed tied.
