# Timberline Conference: tournament seeding.
# Teams are ordered by conference winning percentage, and these steps break the ties.

prize Top seed: seed 1
prize Bye: seeds 1-2
prize Play-in game: seeds 4-5

for 2 teams:
  1. record among tied teams
  2. record against each other team
  3. ranking Draw

for 3 or more teams:
  1. record among tied teams, if all have met
  2. record against each higher finisher, taking ties together
       when 3 or more teams remain, repeat this step
  3. ranking Draw
  when a team separates, start over
