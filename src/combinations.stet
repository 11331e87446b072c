// The ways that the remaining games can go. A combination has a pick for each game, and is written
// as a code such as "ABA".
import ./season { Fixture, Game, Season }

pub table Pick | letter: Str {
  first        | "A"
  second       | "B"
}

pub fn code(picks: [Pick]) -> Text { picks.map(pick => pick.letter).join("") }

pub fn parse_code(text: Str) -> List<Pick>? {
  var picks = List<Pick>()
  for byte in text.upper_ascii().bytes {
    picks.push(try Pick.all.first_where(pick => pick.letter[0] == byte))
  }

  picks
}

// Moves on to the next combination, by counting in binary. Returns false if this was the last.
fn advance(edit picks: List<Pick>) -> Bool {
  for index in reverse 0..picks.size {
    if picks[index] is :first {
      picks[index] = :second
      return true
    }

    picks[index] = :first
  }

  false
}

pub fn for_each<E>(game_count: Size, visit: fn([Pick]) fails E) {
  var picks = List.filled(game_count, Pick.first)
  loop {
    visit(picks)
    if not advance(edit picks) { return }
  }
}

pub fn Pick.game(self, fixture: Fixture) -> Game {
  match self {
    :first => Game { winner: fixture.first, loser: fixture.second }
    :second => Game { winner: fixture.second, loser: fixture.first }
  }
}

// Returns the season as it would end with these picks.
pub fn played_out(season: Season, picks: [Pick]) -> Season {
  require picks.size == season.remaining.size

  games = List.filled_by(picks.size, index => picks[index].game(season.remaining[index]))
  Season { ..season, played: season.played + games, remaining: [] }
}
