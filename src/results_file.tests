import ./readings { reading }

test "each way to write a game is read" {
  season = parse("""
    teams: Oak, Ash State
    Ash State 71, Oak 64
    Oak 58, Route 66 60
    route 66 beat ASH STATE
    Oak vs Ash State
    teams: Route 66
    """)

  expect season.names == ["Ash State", "Oak", "Route 66"]
  expect season.played.map(game => (game.winner, game.loser)) == [(0, 1), (2, 1), (2, 0)]
  expect season.remaining == [Fixture { first: 1, second: 0 }]
}

test "a line may end with a carriage return alone, or with a line separator" {
  expect parse("teams: Ash, Elm\n# Saturday\u{2028}Elm beat Ash").played.size == 1
  expect parse("teams: Ash, Elm\rAsh 70, Elm 60\r").names == ["Ash", "Elm"]
}

fn after_teams(rest: Str) -> Text { reading("teams: Ash, Elm\n{rest}", parse).summary() }

test "a wrong game is refused" {
  expect after_teams("Ash beat Oak") == `2: "Oak" isn't on a "teams:" line`
  expect after_teams("Ash vs ash") == "2: a team can't play itself"
  expect after_teams("Ash 70, Elm 70") == "2: a game can't end level"
  expect after_teams("Ash 70, Elm -3") == `2: expected a team and its points, but found "Elm -3"`
  expect after_teams("Ash 99999999999999999999, Elm 3")
    .starts_with("2: expected a team and its points")
  expect after_teams("Ash at Elm").starts_with("2: expected a game")
}

test "a wrong list of teams is refused" {
  expect after_teams("teams: ELM") == `2: "ELM" is listed twice`
  expect after_teams("teams: Oak,") == "2: a team's name is missing"
  expect after_teams("teams: {each("Us vs Them", "beat", "a:b")}")
    .starts_with("2: a team's name can't")
  expect parse("# nothing") fails Mistake { line_number: none, .. }
}

test "a ranking keeps its own order, and is found in any case" {
  season = parse("teams: Ash, Elm, Oak\nranking Coin toss: oak, Ash")
  expect season.ranking("coin TOSS")?.teams == [2, 0]
  expect season.ranking("NET") is none
}

test "a wrong ranking is refused" {
  expect after_teams("ranking NET: Ash, Oak") == `2: "Oak" isn't on a "teams:" line`
  expect after_teams("ranking NET: Ash, Elm, Ash") == `2: "Ash" is listed twice`
  expect after_teams("ranking NET: Ash\nranking net: Elm") == "3: the ranking net is given twice"
  expect after_teams("ranking : Ash").starts_with("2: a line with a colon")
}

test "rankings with names that are alike are kept apart" {
  season = parse("teams: Ash, Elm\nranking Draw 1: Ash, Elm\nranking Draw 2: Elm, Ash")
  expect season.ranking("Draw 1")?.teams == [0, 1]
  expect season.ranking("Draw 2")?.teams == [1, 0]
  expect season.ranking("Draw") is none
}

test "a name with an accent is one team, in any case and however it's encoded" {
  again = each("SAN JOS\u{c9}", "San Jose\u{301}")
  expect after_teams("teams: San Jos\u{e9}, {again}") == "2: \"{again}\" is listed twice"
  season = parse("teams: Ash, San Jos\u{e9}\nSAN JOSE\u{301} beat Ash")
  expect season.played == [Game { winner: 1, loser: 0 }]
}

test "the file's own words are only read in lower case" {
  for line in ["Teams: Oak", "Ineligible: Ash", "Ranking NET: Ash", "Ash BEAT Elm", "Ash VS Elm"] {
    expect after_teams(line).starts_with("2: ")
  }

  expect parse("teams: Beat Poets, Elm\nElm beat Beat Poets").played
    == [Game { winner: 1, loser: 0 }]
}

test "ineligible teams are marked on any lines, by names that match as in games" {
  season = parse("""
    ineligible:ASH   state, san jose\u{301}  # on probation
    teams: Oak, Ash State, San Jos\u{e9}, Elm
    Oak beat Elm
      ineligible: oak
    """)

  expect season.ineligible == Set.of([0, 2, 3])
  expect season.played == [Game { winner: 2, loser: 1 }]
}

test "a wrong list of ineligible teams is refused" {
  expect after_teams("ineligible:{each("", " Ash,", ", Ash", " # Ash")}")
    == "2: a team's name is missing"
  expect after_teams("ineligible: Oak") == `2: "Oak" isn't on a "teams:" line`
  expect after_teams("ineligible: Ash, ASH") == `2: "ASH" is already marked ineligible`
  expect after_teams("ineligible: Ash\nineligible: Elm, ash")
    == `3: "ash" is already marked ineligible`
}

test "a file has to leave a team eligible" {
  expect parse("teams: Ash, Elm\nineligible: Elm{each(", ", "\nineligible: ")}Ash") fails Mistake {
    line_number: none,
    message: "every team is ineligible, so none can be seeded",
  }

  expect parse("ineligible: Ash") fails Mistake { line_number: none, .. }
}

test "a team or a ranking that's named ineligible marks nobody" {
  season = parse("teams: ineligible, Elm\nineligible beat Elm\nranking ineligible: Elm")
  expect season.ineligible.is_empty()
}
