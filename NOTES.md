# Notes

## Open questions
None.

## Rules that must always hold
1. Every team is in the seeding exactly once, even if it takes no seed.
2. A tiebreaker never puts a team above one with a better conference percentage.
3. Percentages are compared exactly: teams stay tied if and only if their fractions are equal.
4. A record among tied teams counts the games among the teams still tied, and no others.
5. Neither the order of the file nor a team's name ever decides a seed.
6. An unbroken tie or a circular test is reported, and no winner is picked. So no team is said to get
   a prize, or to be out, where an open tie could change that.
7. Each combination of winners is listed once, with the seeding that those results would give.
8. A file is never used if a line's first `#` comes directly before a digit, unless the file is a
   procedure and only indentation comes before that `#`.
9. For input that's accepted, the warning is given if and only if two teams have different numbers
   of games, played and left together, and it changes no seed.
10. Every way that `--scenarios` prints is true, by the seedings that the list of combinations gives,
    and has no needless result. None is missing, so a team that meets none of the ways to an outcome
    doesn't have it.
11. Prizes change no seed, and no report but that of `--scenarios`.
12. An ineligible team never has a seed or a prize, even in an open tie, and marking it changes no
    record and never reorders the teams. All the others are seeded 1, 2, 3 and so on, with no gap.
13. Where a section's steps are indented alike, switching one off never gives its instructions to
    another step or to the section.

## Other rules

### Breaking ties
- The ties in a circular test stop there, and try no later step.
- A circle of wins (A over B, B over C, C over A) is pointed out, but it only leaves the teams level,
  so they go on to the next step. If a tie has several, any one of them may be shown.
- A team that left a tie upward is a higher finisher for the rest of it.
- "When a team separates" covers any split. If four teams split into two pairs, both follow it.
- A tie that has to wait for another does so even if it would end in the same order either way.
- When ties are taken together, teams that have left the tie being broken count as one opponent
  above it and one below it.
- A team with no conference games has a percentage of 0, so it ties with winless teams.

### Reading the files
- Team, ranking and prize names match in any case, and so do a procedure's words. In the results
  file, `teams:`, `ineligible:`, `ranking`, `beat` and `vs` are in lower case.
- A team's name can't have a comma, a colon, a `#`, or the word `beat` or `vs` in lower case. So a
  name such as Atlanta Beat needs a capital in that word in its games too.
- A score only says who won, and a level one is refused.
- A file that has no teams, or leaves none eligible, is refused without a line number.
- Sections that overlap, misnumbered steps and an instruction that an earlier one of the same step
  or section covers are refused.
- A prize is for `seed N` or `seeds N-M`, in digits and with a plain hyphen. So `seed 1-2`, `seeds 1`
  and a number that doesn't fit in 64 bits are refused. So are a prize below the first section's
  heading, and a procedure that has prizes but no section.
- Any of Unicode's line breaks ends a line and its comment. Messages number lines by LF, CR LF and CR.
- Any Unicode space can indent a line, and a no-break space counts as a plain one. An instruction is
  refused if its depth under its step would depend on the width of a tab or of another kind of space.
- In a switched-off step, as in a working one, a tab or any Unicode space counts as a space, also
  after the full stop.

### The reports
- Teams that are level are printed in alphabetical order, with accented letters after Z.
- Ties are worked from the highest down. A step that had to wait is told once, as it last ran.
- In an open tie, the eligible teams share one account, and each ineligible team has its own. The
  rows stay in alphabetical order, and the accounts follow their first rows.
- In the list of combinations, such a tie reads `- Ash = 1-2 Elm = Oak (unbroken tie)`. The seeds are
  given again after an ineligible team, as in `1-2 Ash = - Elm = 1-2 Oak`.
- Possible seeds are listed with the teams that can finish highest first. The seed of the only
  eligible team in an open tie isn't called tied there.
- A prize's heading has its name as it was written, and its whole range, even past the last seed.
- `--scenarios` doesn't show an open tie that's wholly inside or outside each prize, or one that's
  only in the seeding so far.
- Only spaces divide a name into words, so Lewis-and-Clark isn't put in quotes by `--scenarios`.
- The warning's counts go from the largest down, and it names every team, one with no games too.
  Names are ordered and joined as in the reasoning.
