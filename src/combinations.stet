// The combinations of winners of the remaining games. Each has a pick for every game, and is
// written as a code such as "ABA".
import ./season { Fixture, Game, Season }

pub table Pick | letter: Str {
  first        | "A"
  second       | "B"
}

pub fn code(picks: [Pick]) -> Text { picks.map(pick => pick.letter).join("") }

pub fn parse_code(text: Str) -> List<Pick>? {
  var picks = List<Pick>()
  for byte in text.upper_ascii().bytes {
    picks.push(try Pick.all.first_where(pick => pick.letter[0] == byte))
  }

  picks
}

// A combination's place in the list, from 0. Its code is read as a binary number, where B is 1.
pub spec fn number(picks: [Pick]) -> Int {
  claim 0 <= result < 1 << picks.size

  last = picks.last() else return 0
  2 * number(picks[..picks.size - 1]) + if last is :second { 1 } else { 0 }
}

proof fn carrying_adds_one(earlier: [Pick], later: [Pick], at: Int) {
  require 0 <= at < earlier.size and later.size == earlier.size
  require earlier[..at] == later[..at] and earlier[at] is :first and later[at] is :second
  require every index in at + 1..earlier.size {
    earlier[index] is :second and later[index] is :first
  }

  claim number(later) == number(earlier) + 1

  last = earlier.size - 1
  if at < last { carrying_adds_one(earlier[..last], later[..last], at) }
}

pub proof fn numbers_differ(one: [Pick], other: [Pick]) {
  require one.size == other.size and number(one) == number(other)
  claim one == other

  if one.size > 0 { numbers_differ(one[..one.size - 1], other[..one.size - 1]) }
}

pub fn first(game_count: Size) -> List<Pick> {
  claim result.size == game_count and number(result) == 0

  List.filled(game_count, Pick.first)
}

// Moves on to the next combination, by counting in binary. Returns false if this was the last.
pub fn advance(edit picks: List<Pick>) -> Bool {
  claim picks.size == (old picks).size
  claim if result {
    number(picks) == number(old picks) + 1
  } else {
    number(old picks) + 1 == 1 << picks.size
  }

  for index in reverse 0..picks.size {
    if picks[index] is :first {
      picks[index] = :second
      proof carrying_adds_one(old picks, picks, index)
      return true
    }

    picks[index] = :first
  }

  false
}

pub fn Pick.game(self, fixture: Fixture) -> Game {
  match self {
    :first => Game { winner: fixture.first, loser: fixture.second }
    :second => Game { winner: fixture.second, loser: fixture.first }
  }
}

// Each game left has been won by the team that was picked, and nothing else has changed.
pub spec fn is_ending(ended: Season, season: Season, picks: [Pick]) -> Bool {
  ended.names == season.names
    and ended.rankings == season.rankings
    and identical(ended.ineligible, season.ineligible)
    and ended.remaining.size == 0
    and picks.size == season.remaining.size
    and ended.played.size == season.played.size + picks.size
    and season.played.is_prefix_of(ended.played)
    and every index, fixture in season.remaining {
      game = ended.played[season.played.size + index]
      sides = if picks[index] is :first {
        (game.winner, game.loser)
      } else {
        (game.loser, game.winner)
      }

      sides == (fixture.first, fixture.second)
    }
}

// Returns the season as it would end with these picks.
pub fn played_out(season: Season, picks: [Pick]) -> Season {
  require picks.size == season.remaining.size
  claim is_ending(result, season, picks)

  games = List.filled_by(picks.size, index => picks[index].game(season.remaining[index]))
  Season { ..season, played: season.played + games, remaining: [] }
}
