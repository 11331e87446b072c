// A slow model of the language, written from its description and sharing no code with the program.
// It keeps a seed number for each team, works on the lowest tie first where the program takes the
// highest, and settles a walk by trying every order that the other teams could still end in.
import random

pub table Kind     | wording: Str {
  among            | "record among tied teams"
  among_all_met    | "record among tied teams, if all have met"
  among_evenly     | "record among tied teams, if all have met equally often"
  all_higher       | "record against all higher finishers"
  each_higher      | "record against each higher finisher"
  each_higher_tier | "record against each higher finisher, taking ties together"
  each_other       | "record against each other team"
  each_other_tier  | "record against each other team, taking ties together"
  draw             | "ranking Draw"
}

pub data Rule { kind: Kind, for_two: Text, for_more: Text }

pub data World {
  team_count: Size,
  games: List<(Int, Int)>,  // Each is a winner and a loser.
  draw: List<Int>,
  sections: List<List<Rule>>,  // The first is for 2 teams, and the second for more.
}

fn numbers(count: Size) -> List<Int> { List.filled_by(count, number => Int(number)) }

fn random_rule(edit rng: random.Rng) -> Rule {
  actions: List<Text> = ["start over", "repeat this step", "go on"]
  kind = Kind.all[rng.below(Kind.all.size)]
  Rule { kind, for_two: actions[rng.below(3)], for_more: actions[rng.below(3)] }
}

// Most schedules are round robins, since those have the most ties.
pub fn random_world(edit rng: random.Rng) -> World {
  team_count = 1 + rng.below(7)
  rounds = rng.below(3)
  var games = List<(Int, Int)>()
  for one in 0..team_count {
    for other in 0..one {
      meetings = if rounds == 0 { rng.below(3) } else { rounds }
      for _ in 0..meetings {
        games.push(if rng.below(2) == 0 { (one, other) } else { (other, one) })
      }
    }
  }

  var draw = numbers(team_count)
  rng.shuffle(edit draw)
  draw.truncate(team_count - rng.below(2))
  var sections = List.filled(2, List<Rule>())
  for edit rules in sections {
    for _ in 0..=rng.below(4) { rules.push(random_rule(edit rng)) }
  }

  World { team_count, games, draw, sections }
}

pub fn World.procedure_text(self) -> Text {
  var text = ""
  for section, heading in ["for 2 teams:", "for 3 or more teams:"] {
    text.add("{heading}\n")
    for index, rule in @sections[section] {
      text.add("{index + 1}. {rule.kind.wording}\n")
      text.add("  when 2 teams remain, {rule.for_two}\n  when a team separates, {rule.for_more}\n")
    }
  }

  text
}

// The lines are shuffled, including those that declare the teams.
pub fn World.results_text(self, names: [Text], edit rng: random.Rng) -> Text {
  var lines = names.map(name => "teams: {name}")
  for (winner, loser) in @games { lines.push("{names[winner]} beat {names[loser]}") }
  if not @draw.is_empty() {
    lines.push("ranking Draw: {@draw.map(team => names[team]).join(", ")}")
  }

  rng.shuffle(edit lines)
  lines.join("\n")
}

fn World.wins(self, winners: [Int], losers: [Int]) -> Int {
  @games.count(((winner, loser)) => winners.has(winner) and losers.has(loser))
}

fn World.meetings(self, team: Int, others: [Int]) -> Int {
  @wins([team], others) + @wins(others, [team])
}

// No team plays over 12 games, and every number up to 12 divides this one.
const whole = 27720

fn World.share(self, team: Int, others: [Int]) -> Int {
  whole * @wins([team], others) / max(@meetings(team, others), 1)
}

// For each tied team, how many of the others a test puts above it.
type Drops = List<Int>

fn drops_of(scores: [Int]) -> Drops { scores.map(own => Int(scores.count(other => other > own))) }

fn World.against(self, tied: [Int], others: [Int]) -> Drops {
  if tied.any(team => @meetings(team, others) == 0) { return List.filled(tied.size, 0) }
  drops_of(tied.map(team => @share(team, others)))
}

fn World.first_split(self, tied: [Int], stops: [List<Int>]) -> Drops {
  for others in stops {
    drops = @against(tied, others)
    if drops.sum() > 0 { return drops }
  }

  List.filled(tied.size, 0)
}

fn possible_orders(teams: [Int], seeds: [Int]) -> List<List<Int>> {
  if teams.is_empty() { return [[]] }
  var orders = List<List<Int>>()
  for first in teams {
    if teams.any(team => seeds[team] < seeds[first]) { continue }
    for rest in possible_orders(teams.filter(team => team != first), seeds) {
      orders.push([first] + rest)
    }
  }

  orders
}

fn World.first_seeds(self) -> List<Int> {
  teams = numbers(@team_count)
  drops_of(teams.map(team => @share(team, teams))).map(drop => drop + 1)
}

// Returns none if the test has no answer yet.
fn World.judge(self, kind: Kind, tied: [Int], seeds: [Int]) -> Drops? {
  own = seeds[tied[0]]
  looks_down = kind is :each_other | :each_other_tier
  others =
    numbers(@team_count).filter(team => seeds[team] < own or (looks_down and seeds[team] > own))
  counts = tied.flat_map(team => tied
    .filter(other => other != team)
    .map(other => @meetings(team, [other])))
  match kind {
    :among_all_met if counts.has(0) => List.filled(tied.size, 0)
    :among_evenly if counts.min() != counts.max() => List.filled(tied.size, 0)
    :among | :among_all_met | :among_evenly => @against(tied, tied)
    :all_higher => @against(tied, others)
    :each_higher | :each_other => {
      answers = possible_orders(others, seeds)
        .map(order => @first_split(tied, order.map(team => List.filled(1, team))))
      if answers.all(answer => answer == answers[0]) { answers[0] } else { none }
    }
    :each_higher_tier | :each_other_tier => {
      first = @first_seeds()
      tiers = others.group_by(team => (first[team], seeds[team] > own))
      @first_split(tied, tiers.keys().sorted().map(key => tiers[key]))
    }
    :draw => {
      ranks = tied.filter_map(team => @draw.find(team))
      if ranks.size == tied.size { drops_of(ranks.map(rank => -rank)) } else { none }
    }
  }
}

// Runs one step for the teams that share `seed`, and returns false if there's none to run.
fn World.advance(self, seed: Int, edit seeds: List<Int>, edit next: List<(Int, Int)?>) -> Bool {
  tied = numbers(@team_count).filter(team => seeds[team] == seed)
  if tied.size < 2 { return false }
  (section, step) = next[tied[0]] else (if tied.size == 2 { 0 } else { 1 }, 0)
  rule = @sections[section].get(step) else return false
  drops = @judge(rule.kind, tied, seeds) else return false
  for index, team in tied {
    seeds[team] += drops[index]
    left = drops.count(drop => drop == drops[index])
    action = if left == 2 { rule.for_two } else { rule.for_more }
    next[team] = if left == tied.size or action == "go on" {
      (section, step + 1)
    } else if action == "start over" {
      none
    } else {
      (section, step)
    }
  }

  true
}

// Returns each team's seed. Teams in an open tie all have the first of its seeds.
pub fn World.seeds(self) -> List<Int> {
  var seeds = @first_seeds(), seed: Int = @team_count
  var next: List<(Int, Int)?> = List.filled(@team_count, none)
  while seed > 0 {
    seed = if @advance(seed, edit seeds, edit next) { @team_count } else { seed - 1 }
  }

  seeds
}
