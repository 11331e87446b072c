// Splitting teams by a score. This is the only code that puts one team above another.
import ./fraction { Fraction }

// A team's position in the season's list of names.
pub type Team = Size

// Teams that are level. Their order within the group means nothing.
pub type Group = List<Team>

fn best_team(teams: [Team], score: pure fn(Team) -> Fraction) -> Team {
  require not teams.is_empty()

  var best = teams[0]
  for team in teams {
    if score(team).is_above(score(best)) { best = team }
  }

  best
}

// Returns the groups of teams with equal scores, from the highest score to the lowest.
pub fn split(teams: [Team], score: pure fn(Team) -> Fraction) -> List<Group> {
  var groups = List<Group>(), rest = copy teams
  while not rest.is_empty() {
    top = score(best_team(rest, score))
    groups.push(rest.filter(team => not top.is_above(score(team))))
    rest.retain(team => top.is_above(score(team)))
  }

  groups
}
