const season = Season {
  names: ["Ash", "Elm", "Oak", "Yew"],
  played: [
    Game { winner: 0, loser: 1 },
    Game { winner: 0, loser: 1 },
    Game { winner: 2, loser: 0 },
  ],
  remaining: [Fixture { first: 0, second: 3 }],
}

expect season.conference_record(0) == Record { wins: 2, losses: 1 }
expect season.conference_record(3).percentage().lowest_terms() == "0"
expect season.record_against(0, [0, 1]) == Record { wins: 2, losses: 0 }
expect season.record_against(0, [2, 3]) == Record { wins: 0, losses: 1 }
expect season.record_against(1, [2]).is_empty()

test "a circle of wins is made of series, and not of single games" {
  var longer = season
  expect longer.circle_of_wins([0, 1, 2]) is none
  longer.played.push(Game { winner: 1, loser: 2 })
  expect longer.circle_of_wins([0, 1, 2, 3]) == [0, 1, 2]
  longer.played.push(Game { winner: 2, loser: 1 })
  expect longer.circle_of_wins([0, 1, 2]) is none
}
