// Reads a results file. README.md describes the format.
import unicode
import ./groups { Team }
import ./season { Fixture, Game, Ranking, Season }
import ./source { Line, Mistake }

const teams_prefix = "teams:"
const ineligible_prefix = "ineligible:"

// Each team, by the `unicode.name_key` of its name.
type Roster { teams: Map<Text, Team> }

fn Roster.find(self, line: Line, name: Str) -> Team {
  @teams.get(unicode.name_key(name))
    else fail line.mistake("\"{name.trim()}\" isn't on a \"{teams_prefix}\" line")
}

fn Roster.opponents(self, line: Line, first_name: Str, second_name: Str) -> (Team, Team) {
  first = @find(line, first_name)
  second = @find(line, second_name)
  if first == second { fail line.mistake("a team can't play itself") }
  (first, second)
}

fn check_name(line: Line, name: Str) {
  if name.is_empty() { fail line.mistake("a team's name is missing") }
  if name.has(':') or name.words().any(word => word is "beat" | "vs") {
    fail line.mistake("a team's name can't have a colon, or the word \"beat\" or \"vs\"")
  }
}

// The names are sorted, so that nothing later can see the order in which the file lists them.
fn declared_names(lines: [Line]) -> List<Text> {
  var names = Map<Text, Text>()
  for line in lines {
    listed = line.text.strip_prefix(teams_prefix) else continue
    for written in listed.split(',') {
      name = written.trim()
      check_name(line, name)
      key = unicode.name_key(name)
      if names.has(key) { fail line.mistake("\"{name}\" is listed twice") }
      names[key] = name
    }
  }

  names.values().sorted_by(name => unicode.name_key(name))
}

// Reads one side of a score, such as "Ash State 71".
fn name_and_points(line: Line, side: Str) -> (Text, u64) {
  if side.trim().cut_last(' ') is (name, some(digits)) and digits.to_u64() is some(points) {
    return (name, points)
  }

  fail line.mistake("expected a team and its points, but found \"{side.trim()}\"")
}

fn scored_game(roster: Roster, line: Line, left: Str, right: Str) -> Game {
  (first_name, first_points) = name_and_points(line, left)
  (second_name, second_points) = name_and_points(line, right)
  (first, second) = roster.opponents(line, first_name, second_name)
  if first_points == second_points { fail line.mistake("a game can't end level") }

  if first_points > second_points {
    Game { winner: first, loser: second }
  } else {
    Game { winner: second, loser: first }
  }
}

fn parse_ranking(roster: Roster, line: Line, name: Str, listed: Str) -> Ranking {
  var teams = List<Team>()
  for written in listed.split(',') {
    team = roster.find(line, written)
    if teams.has(team) { fail line.mistake("\"{written.trim()}\" is listed twice") }
    teams.push(team)
  }

  Ranking { name, teams }
}

fn mark_ineligible(edit season: Season, roster: Roster, line: Line, listed: Str) {
  for written in listed.split(',') {
    name = written.trim()
    check_name(line, name)
    team = roster.find(line, name)
    if season.ineligible.has(team) { fail line.mistake("\"{name}\" is already marked ineligible") }
    season.ineligible.add(team)
  }
}

fn add_line(edit season: Season, roster: Roster, line: Line) {
  if line.text.strip_prefix(ineligible_prefix) is some(listed) {
    mark_ineligible(edit season, roster, line, listed)
  } else if line.text.cut(':') is (label, some(listed)) {
    name = label.trim().strip_prefix("ranking ") else fail line.mistake(
      `a line with a colon has to begin with "teams:", "ineligible:" or "ranking NAME:"`
    )
    if season.ranking(name) is not none { fail line.mistake("the ranking {name} is given twice") }
    season.rankings.push(parse_ranking(roster, line, name, listed))
  } else if line.text.cut_text(" beat ") is (left, some(right)) {
    (winner, loser) = roster.opponents(line, left, right)
    season.played.push(Game { winner, loser })
  } else if line.text.cut_text(" vs ") is (left, some(right)) {
    (first, second) = roster.opponents(line, left, right)
    season.remaining.push(Fixture { first, second })
  } else if line.text.cut(',') is (left, some(right)) {
    season.played.push(scored_game(roster, line, left, right))
  } else {
    fail line.mistake(`expected a game, such as "Ash 71, Elm 64", "Ash beat Elm" or "Ash vs Elm"`)
  }
}

pub fn parse(file: Str) -> Season {
  lines = source.lines(file, hash_before_digit: :always_refused)
  var season = Season { names: declared_names(lines) }
  if season.names.is_empty() {
    fail Mistake { line_number: none, message: `expected a line such as "teams: Ash, Elm, Oak"` }
  }

  roster = Roster {
    teams: Map.of(season.teams(), team => (unicode.name_key(season.names[team]), team)),
  }

  for line in lines {
    if not line.text.starts_with(teams_prefix) { add_line(edit season, roster, line) }
  }

  if season.ineligible.size == season.names.size {
    fail Mistake { line_number: none, message: "every team is ineligible, so none can be seeded" }
  }

  season
}
