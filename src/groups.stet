// Splitting teams by a score. This is the only code that puts one team above another.
import ./fraction { Fraction }

// A team's position in the season's list of names.
pub type Team = Size

// Teams that are level. Their order within the group means nothing.
pub type Group = List<Team>

pub type Scores = Map<Team, Fraction>

pub fn outscores(scores: Scores, one: Team, other: Team) -> Bool {
  scores.get(one) is some(own) and scores.get(other) is some(theirs) and own.is_above(theirs)
}

pub spec fn appearances(groups: [Group], team: Team) -> Int {
  groups.sum(group => group.count_of(team))
}

pub spec fn is_level(group: [Team], scores: Scores) -> Bool {
  every one in group {
    every other in group { not outscores(scores, one, other) }
  }
}

pub spec fn all_above(higher: [Team], lower: [Team], scores: Scores) -> Bool {
  every one in higher {
    every other in lower { outscores(scores, one, other) }
  }
}

// The group has each of the teams that's level with one of its own, and no other.
pub spec fn is_whole(group: [Team], teams: [Team], scores: Scores) -> Bool {
  every one in group {
    every other in teams {
      group.has(other) == (not outscores(scores, one, other) and not outscores(scores, other, one))
    }
  }
}

proof fn level_with_the_best(scores: Scores, best: Team, group: [Team]) {
  require scores.has(best)
  require every team in group {
    not outscores(scores, best, team) and not outscores(scores, team, best)
  }

  claim is_level(group, scores)
}

fn best_team(teams: [Team], scores: Scores) -> Team {
  require not teams.is_empty()
  claim teams.has(result)
  claim every team in teams { not outscores(scores, team, result) }

  var best = teams[0]
  for team in teams {
    if outscores(scores, team, best) { best = team }
  }

  best
}

// Returns the groups of teams with equal scores, from the highest score to the lowest.
pub fn split(teams: [Team], scores: Scores) -> List<Group> {
  require every team in teams { scores.has(team) }

  // No team is lost or repeated.
  claim every team: Team { appearances(result, team) == teams.count_of(team) }
  claim every team in teams { result.any(group => group.has(team)) }
  claim every group in result {
    group.size > 0 and every team in group { teams.has(team) }
  }

  // Teams stay together only if they're level, and are parted only by a better score.
  claim every group in result { is_level(group, scores) }
  claim every group in result { is_whole(group, teams, scores) }
  claim every lower in 0..result.size {
    every higher in 0..lower { all_above(result[higher], result[lower], scores) }
  }

  var groups = List<Group>(), rest = copy teams
  while not rest.is_empty() {
    invariant every team: Team {
      appearances(groups, team) + rest.count_of(team) == teams.count_of(team)
    }

    invariant every team in teams { rest.has(team) or groups.any(group => group.has(team)) }
    invariant every team in rest { teams.has(team) }
    invariant every group in groups {
      group.size > 0 and every team in group { teams.has(team) }
    }

    invariant every group in groups { is_level(group, scores) and all_above(group, rest, scores) }
    invariant every lower in 0..groups.size {
      every higher in 0..lower { all_above(groups[higher], groups[lower], scores) }
    }

    best = best_team(rest, scores)
    leaders = rest.filter(team => not outscores(scores, best, team))
    proof level_with_the_best(scores, best, leaders)
    groups.push(leaders)
    rest.retain(team => outscores(scores, best, team))
  }

  groups
}
