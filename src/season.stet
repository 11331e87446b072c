// A conference's teams and games, and the records that follow from them.
import graph
import unicode
import ./fraction { Fraction }
import ./groups { Group, Team }

pub data Game { winner: Team, loser: Team }

// A game that's still to be played.
pub data Fixture { first: Team, second: Team }

// An order that comes from outside, such as a rating or a draw. The best team is first.
pub data Ranking { name: Text, teams: List<Team> }

pub data Season {
  names: List<Text>,
  played: List<Game> = [],
  remaining: List<Fixture> = [],
  rankings: List<Ranking> = [],
  // These play and are put in order like the rest, but take no seed.
  ineligible: Set<Team> = Set(),
}

pub data Record { wins: Size, losses: Size }

pub fn Record.is_empty(self) -> Bool { @wins + @losses == 0 }

// A team with no games stands at zero, as it does in printed standings.
pub fn Record.percentage(self) -> Fraction {
  claim result.numerator == @wins
  claim if @wins + @losses > 0 { result.denominator == @wins + @losses }

  Fraction { numerator: @wins, denominator: if @is_empty() { 1 } else { @wins + @losses } }
}

// Compares wins / games by cross-multiplying, without the code's own `percentage`.
pub spec fn is_better(one: Record, other: Record) -> Bool {
  one.wins * max(other.wins + other.losses, 1) > other.wins * max(one.wins + one.losses, 1)
}

pub spec fn finishes_above(season: Season, one: Team, other: Team) -> Bool {
  opaque
  is_better(season.conference_record(one), season.conference_record(other))
}

pub Record is Shown {
  fn text(self) -> Text { "{@wins}-{@losses}" }
}

pub fn Season.teams(self) -> Group {
  claim every team: Team { result.has(team) == (team < @names.size) }
  claim every team: Team {
    result.count_of(team) == if team < @names.size { 1 } else { 0 }
  }

  List.filled_by(@names.size, team => Team(team))
}

pub fn Season.is_eligible(self, team: Team) -> Bool { not @ineligible.has(team) }

// How many seeds these teams take between them.
pub fn Season.seed_count(self, teams: [Team]) -> Size { teams.count(team => @is_eligible(team)) }

pub fn Season.ranking(self, name: Str) -> read Ranking? {
  @rankings.first_where(ranking => unicode.name_key(ranking.name) == unicode.name_key(name))
}

pub fn Season.conference_record(self, team: Team) -> Record {
  claim result.wins == @played.map(game => game.winner).count_of(team)
  claim result.losses == @played.map(game => game.loser).count_of(team)

  Record {
    wins: @played.count(game => game.winner == team),
    losses: @played.count(game => game.loser == team),
  }
}

pub fn Season.record_against(self, team: Team, opponents: [Team]) -> Record {
  claim result.wins
    == @played.filter(game => game.winner == team).count(game => opponents.has(game.loser))
  claim result.losses
    == @played.filter(game => game.loser == team).count(game => opponents.has(game.winner))

  Record {
    wins: @played.count(game => game.winner == team and opponents.has(game.loser)),
    losses: @played.count(game => game.loser == team and opponents.has(game.winner)),
  }
}

// Returns some of the teams, each of which won its series with the next, and the last with the
// first.
pub fn Season.circle_of_wins(self, teams: [Team]) -> List<Team>? {
  var series_won = List<(Team, Team)>()
  for team in teams {
    for other in teams {
      series = @record_against(team, [other])
      if series.wins > series.losses { series_won.push((team, other)) }
    }
  }

  if graph.dependency_order(teams, series_won) is :cycle(circle) { circle } else { none }
}
