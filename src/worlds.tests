// Random conferences and procedures, and the files that describe them. This shares no code with the
// program.
import random

pub table Kind     | wording: Str {
  among            | "record among tied teams"
  among_all_met    | "record among tied teams, if all have met"
  among_evenly     | "record among tied teams, if all have met equally often"
  all_higher       | "record against all higher finishers"
  each_higher      | "record against each higher finisher"
  each_higher_tier | "record against each higher finisher, taking ties together"
  each_other       | "record against each other team"
  each_other_tier  | "record against each other team, taking ties together"
  draw             | "ranking Draw"
  rating           | "ranking Power rating"
}

pub fn Kind.ranking_name(self) -> Text { @wording.trim_prefix("ranking ") }

const max_teams = 14

// The sizes of tie, or the seeds, from `least` to `most`.
pub data Span { least: Int, most: Int }

pub fn Span.fits(self, size: Int) -> Bool { @least <= size <= @most }

pub fn Span.phrase(self, for_all: Str) -> Text {
  if @least == @most { return "{@least} teams" }
  if @least == 2 { for_all } else { "{@least} or more teams" }
}

// An instruction, a step and a section, under names that the program doesn't use.
pub data Clause { span: Span, action: Text }
pub data Rule { kind: Kind, clauses: List<Clause> }
pub data Chapter { span: Span, rules: List<Rule>, clauses: List<Clause> }

// A team is a position in `names`, which are in no order.
pub data World {
  names: List<Text>,
  games: List<(Int, Int)>,  // Each is a winner and a loser.
  rankings: Map<Kind, List<Int>>,
  chapters: List<Chapter>,
  fixtures: List<(Int, Int)> = [],  // The games that are left.
  ineligible: List<Int> = [],
}

pub fn numbers(count: Size) -> List<Int> { List.filled_by(count, number => Int(number)) }

pub fn World.teams(self) -> List<Int> { numbers(@names.size) }

// Leaves out a clause that an earlier one covers, since the program refuses that.
fn random_clauses(edit rng: random.Rng) -> List<Clause> {
  actions: List<Text> = ["start over", "repeat this step", "go on"]
  var clauses = List<Clause>()
  for _ in 0..rng.below(4) {
    least = 2 + rng.below(3) * rng.below(2)
    span = Span { least, most: if rng.below(2) == 0 { least } else { max_teams } }
    if not clauses.any(earlier => earlier.span.fits(span.least) and earlier.span.fits(span.most)) {
      clauses.push(Clause { span, action: actions[rng.below(3)] })
    }
  }

  clauses
}

// Small ties may have a section for each size, and some sizes may have none.
fn random_chapters(edit rng: random.Rng) -> List<Chapter> {
  last = 2 + rng.below(4)
  var chapters = List<Chapter>()
  for least in 2..=last {
    if rng.below(8) == 0 and (least < last or not chapters.is_empty()) { continue }
    var rules = List<Rule>()
    for _ in 0..=rng.below(4) {
      kind = Kind.all[rng.below(Kind.all.size)]
      rules.push(Rule { kind, clauses: random_clauses(edit rng) })
    }

    span = Span { least, most: if least == last { max_teams } else { least } }
    chapters.push(Chapter { span, rules, clauses: random_clauses(edit rng) })
  }

  rng.shuffle(edit chapters)
  chapters
}

fn random_game(edit rng: random.Rng, one: Int, other: Int) -> (Int, Int) {
  if rng.below(2) == 0 { (one, other) } else { (other, one) }
}

// Circles of wins give each team as many wins as losses. A few more games then lift some teams out
// of that large tie, which takes many steps to break.
fn balanced_games(edit rng: random.Rng, team_count: Size) -> List<(Int, Int)> {
  var games = List<(Int, Int)>(), teams = numbers(team_count)
  for _ in 0..2 + rng.below(5) {
    rng.shuffle(edit teams)
    size = 2 + rng.below(team_count - 1)
    for index in 0..size { games.push((teams[index], teams[(index + 1) % size])) }
  }

  for _ in 0..rng.below(3) {
    rng.shuffle(edit teams)
    games.push((teams[0], teams[1]))
  }

  games
}

// Half of the schedules are round robins, as most real ones are.
fn random_games(edit rng: random.Rng, team_count: Size) -> List<(Int, Int)> {
  if team_count > 2 and rng.below(4) == 0 { return balanced_games(edit rng, team_count) }
  rounds = rng.below(3)
  var games = List<(Int, Int)>()
  for one in 0..team_count {
    for other in 0..one {
      meetings = if rounds == 0 { rng.below(3) } else { rounds }
      for _ in 0..meetings { games.push(random_game(edit rng, one, other)) }
    }
  }

  games
}

// A ranking may be missing, or lack a team.
fn random_rankings(edit rng: random.Rng, team_count: Size) -> Map<Kind, List<Int>> {
  var rankings = Map<Kind, List<Int>>()
  for kind in [Kind.draw, :rating] {
    var order = numbers(team_count)
    rng.shuffle(edit order)
    order.truncate(team_count - rng.below(2))
    if not order.is_empty() and rng.below(8) > 0 { rankings[kind] = order }
  }

  rankings
}

// Some have "and" as a word, and some only as part of one.
const team_names: List<Text> = [
  "Ash", "birch State", "Cedar Island", "Date Palm", "elm", "Fir and Pine", "Gum AND Teak",
  "Holly-and-Oak", "Ivy And", "juniper", "Koa Andes", "and Larch", "Route 66", "Yew",
]

fn random_names(edit rng: random.Rng, team_count: Size) -> List<Text> {
  var names = team_names
  rng.shuffle(edit names)
  names.truncate(team_count)
  names
}

// Most conferences are small, since those are quick to check.
pub fn random_world(edit rng: random.Rng) -> World {
  team_count = 1 + rng.below(if rng.below(8) == 0 { max_teams } else { 7 })
  World {
    names: random_names(edit rng, team_count),
    games: random_games(edit rng, team_count),
    rankings: random_rankings(edit rng, team_count),
    chapters: random_chapters(edit rng),
  }
}

// A conference in which every two teams meet equally often. Its games are in no order.
pub fn round_robin(edit rng: random.Rng) -> World {
  team_count = 3 + rng.below(5)
  var games = List<(Int, Int)>()
  for _ in 0..=rng.below(2) {
    for one in 0..team_count {
      for other in 0..one { games.push(random_game(edit rng, one, other)) }
    }
  }

  rng.shuffle(edit games)
  World {
    names: random_names(edit rng, team_count),
    games,
    rankings: random_rankings(edit rng, team_count),
    chapters: random_chapters(edit rng),
  }
}

// Ties of two or three teams, each of which plays two teams of another tie.
fn tangled_games(edit rng: random.Rng, ties: [List<Int>]) -> List<(Int, Int)> {
  var games = List<(Int, Int)>()
  for index, tie in ties {
    hop = if rng.below(4) == 0 { 1 + rng.below(ties.size - 1) } else { 1 }
    target = ties[(index + hop) % ties.size]
    for team in tie {
      (beaten, stronger) = random_game(edit rng, target[0], target[1])
      games.extend([(team, beaten), (stronger, team)])
    }
  }

  games
}

// A conference whose ties are likely to wait on each other. Chance almost never makes a circle of
// three ties. Teams 0 and 1 win and lose all their games, which only serve to level each tie.
pub fn tangled_world(edit rng: random.Rng) -> World {
  var ties = List<List<Int>>(), team_count: Size = 2
  for _ in 0..2 + rng.below(3) {
    size = if rng.below(4) == 0 { 2 } else { 3 }
    ties.push(numbers(team_count + size).last_items(size))
    team_count += size
  }

  var games = tangled_games(edit rng, ties)
  most = numbers(team_count)
      .map(team => games.count(game => game.0 == team or game.1 == team))
      .max()
    else panic("there are teams")
  rng.shuffle(edit ties)
  for index, tie in ties {
    for team in tie {
      for _ in games.count(game => game.0 == team)..most { games.push((team, 1)) }
      for _ in games.count(game => game.1 == team)..most + index { games.push((0, team)) }
    }
  }

  var chapters = random_chapters(edit rng)
  for edit chapter in chapters {
    chapter.rules[rng.below(min(chapter.rules.size, 2))].kind = :each_other
  }

  World {
    names: random_names(edit rng, team_count),
    games,
    rankings: random_rankings(edit rng, team_count),
    chapters,
  }
}

// The conference for one round of a long comparison with the model. Every fourth is tangled.
pub fn world_for_round(edit rng: random.Rng, round: Size) -> World {
  if round % 4 == 0 { tangled_world(edit rng) } else { random_world(edit rng) }
}

// Takes back some of the games, so that one combination of winners leads to the world as it was.
pub fn World.with_games_left(self, edit rng: random.Rng, at_most: Size) -> World {
  var games = copy @games
  rng.shuffle(edit games)
  left = games.split_off(max(games.size - at_most, 0))
  World { ..self, games, fixtures: left.map(((one, other)) => random_game(edit rng, one, other)) }
}

// Marks at least one team and leaves at least one, unless there's only one.
pub fn World.with_ineligible(self, edit rng: random.Rng) -> World {
  if @names.size == 1 { return self }
  var teams = @teams()
  rng.shuffle(edit teams)
  teams.truncate(if rng.below(2) == 0 { 1 } else { 1 + rng.below(@names.size - 1) })
  World { ..self, ineligible: teams }
}

// From round to round, the number of games left goes from 0 up to `most_left`, and begins again.
pub fn last_weekend(
  edit rng: random.Rng,
  round: Size,
  has_ineligible: Bool,
  most_left: Size,
) -> World {
  world = world_for_round(edit rng, round).with_games_left(edit rng, round % (most_left + 1))
  if has_ineligible { world.with_ineligible(edit rng) } else { world }
}

// In a code, A means that the team that's named first wins.
pub fn World.outcomes(self, code: Str) -> List<(Int, Int)> {
  numbers(@fixtures.size).map(index => {
    (first, second) = @fixtures[index]
    if code[index] == 'A' { (first, second) } else { (second, first) }
  })
}

pub fn World.after(self, code: Str) -> World {
  World { ..self, games: @outcomes(code) + @games, fixtures: [] }
}

fn clause_lines(clauses: [Clause], indentation: Str) -> Text {
  clauses
    .map(clause => {
      condition = if clause.span == Span { least: 2, most: max_teams } {
        "a team separates"
      } else {
        "{clause.span.phrase("")} remain"
      }

      "{indentation}when {condition}, {clause.action}\n"
    })
    .join("")
}

// A section's own instructions go before its steps, between two of them or after them.
pub fn World.procedure_text(self, edit rng: random.Rng) -> Text {
  var text = ""
  for chapter in @chapters {
    var blocks = List<Text>()
    for index, rule in chapter.rules {
      blocks.push("  {index + 1}. {rule.kind.wording}\n{clause_lines(rule.clauses, "    ")}")
    }

    own_clauses = clause_lines(chapter.clauses, " ".repeat(rng.below(3)))
    blocks.insert(rng.below(blocks.size + 1), own_clauses)
    text.add("for {chapter.span.phrase("any tie")}:\n{blocks.join("")}")
  }

  text
}

fn game_line(edit rng: random.Rng, winner: Str, loser: Str) -> Text {
  points = 90 + rng.below(10)
  match rng.below(4) {
    0 => "{winner} {points + 5}, {loser} {points}"
    1 => "{loser} {points}, {winner} {points + 1}"
    2 => "{winner.upper_ascii()} beat {loser.lower_ascii()}"
    else => "{winner} beat {loser}"
  }
}

// The lines are shuffled, including those that declare the teams. Only the games that are left keep
// their order, since that's the order of a code's letters.
pub fn World.results_text(self, edit rng: random.Rng) -> Text {
  var lines = @names.map(name => "teams: {name}")
  for (winner, loser) in @games {
    lines.push(game_line(edit rng, @names[winner], @names[loser]))
  }

  for kind, order in @rankings {
    lines.push("ranking {kind.ranking_name()}: {order.map(team => @names[team]).join(", ")}")
  }

  for teams in @ineligible.chunks(2) {
    lines.push("ineligible: {teams.map(team => @names[team].upper_ascii()).join(", ")}")
  }

  rng.shuffle(edit lines)
  var earliest = 0
  for (first, second) in @fixtures {
    earliest += rng.below(lines.size - earliest + 1)
    lines.insert(earliest, "{@names[first]} vs {@names[second]}")
    earliest += 1
  }

  lines.join("\n")
}
