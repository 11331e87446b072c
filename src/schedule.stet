// Looks for a game that was lost or entered twice. Teams may meet more than once, so the only sign
// of one is that some teams have more games than others.
import ./groups { Team }
import ./season { Season }
import ./wording

spec fn game_count(season: Season, team: Team) -> Int {
  season.played.count(game => game.winner == team)
    + season.played.count(game => game.loser == team)
    + season.remaining.count(fixture => fixture.first == team)
    + season.remaining.count(fixture => fixture.second == team)
}

pub spec fn is_uneven(season: Season) -> Bool {
  any one in 0..season.names.size {
    any other in 0..season.names.size { game_count(season, one) != game_count(season, other) }
  }
}

fn game_counts(season: Season) -> List<Int> {
  claim result.size == season.names.size
  claim every team in 0..season.names.size { result[team] == game_count(season, team) }

  var counts = List.filled(season.names.size, 0)
  for game in season.played {
    counts[game.winner] += 1
    counts[game.loser] += 1
  }

  for fixture in season.remaining {
    counts[fixture.first] += 1
    counts[fixture.second] += 1
  }

  counts
}

pub fn warning(season: Season) -> Text? {
  claim (result is not none) == is_uneven(season)

  counts = game_counts(season)
  if counts.all(count => count == counts[0]) { return none }

  most_first = season.teams().sorted_by(team => -counts[team])
  entries = most_first
    .chunks_by(team => counts[team])
    .map(teams => "{counts[teams[0]]} for {wording.names(season, teams)}")
  "teams have unequal numbers of games, played and left: {entries.join("; ")}"
}
