fn split_scores(scores: [(Size, Int)]) -> List<Group> {
  teams: Group = List.filled_by(scores.size, team => Team(team))
  split(
    teams,
    Map.of(
      teams,
      team => (team, Fraction { numerator: scores[team].0, denominator: scores[team].1 }),
    ),
  )
}

expect split_scores([]).is_empty()
expect split_scores([(1, 2), (2, 4)]) == [[0, 1]]
expect split_scores([(1, 3), (3, 4), (0, 2), (2, 6)]) == [[1], [0, 3], [2]]
