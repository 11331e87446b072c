// A slow model of the language, written from its description and sharing no code with the program.
// It keeps a position for each team, can work on the lowest tie first where the program takes
// the highest, and checks a walk by trying every order that the other teams could still end in.
import ./worlds { Kind, World, numbers }

pub fn wins(world: World, winners: [Int], losers: [Int]) -> Int {
  world.games.count(((winner, loser)) => winners.has(winner) and losers.has(loser))
}

pub fn meetings(world: World, team: Int, others: [Int]) -> Int {
  wins(world, [team], others) + wins(world, others, [team])
}

// For each tied team, how many of the others a test puts above it.
pub type Drops = List<Int>

fn drops_by_share(world: World, tied: [Int], others: [Int]) -> Drops {
  shares = tied.map(team => (wins(world, [team], others), max(meetings(world, team, others), 1)))
  shares.map(own => Int(shares.count(other => other.0 * own.1 > own.0 * other.1)))
}

pub fn against(world: World, tied: [Int], others: [Int]) -> Drops {
  if tied.any(team => meetings(world, team, others) == 0) { return List.filled(tied.size, 0) }
  drops_by_share(world, tied, others)
}

fn first_split(world: World, tied: [Int], stops: [List<Int>]) -> Drops {
  for others in stops {
    drops = against(world, tied, others)
    if drops.sum() > 0 { return drops }
  }

  List.filled(tied.size, 0)
}

fn possible_orders(teams: [Int], positions: [Int]) -> List<List<Int>> {
  if teams.is_empty() { return [[]] }
  var orders = List<List<Int>>()
  for first in teams {
    if teams.any(team => positions[team] < positions[first]) { continue }
    for rest in possible_orders(teams.filter(team => team != first), positions) {
      orders.push([first] + rest)
    }
  }

  orders
}

// The opponents that may turn out to be the first to separate the tied teams.
fn deciders(world: World, tied: [Int], others: [Int], positions: [Int]) -> List<Int> {
  separating = others.filter(team => against(world, tied, [team]).sum() > 0)
  separating.filter(team => separating.all(other => positions[other] >= positions[team]))
}

pub type Answer = decided(Drops) | depends_on(List<Int>) | unranked

fn walk(world: World, tied: [Int], others: [Int], positions: [Int]) -> Answer {
  first = deciders(world, tied, others, positions)
  var answers = Set.of(first.map(team => against(world, tied, [team])))
  if answers.is_empty() { answers.add(List.filled(tied.size, 0)) }

  // There are too many orders to try in a large conference.
  if others.size <= 5 {
    orders =
      possible_orders(others, positions).map(order => order.map(team => List.filled(1, team)))
    expect answers == Set.of(orders.map(order => first_split(world, tied, order)))
  }

  if answers.size == 1 { return :decided(answers.keys()[0]) }
  :depends_on(others.filter(team => positions[team] == positions[first[0]]))
}

pub fn first_positions(world: World) -> List<Int> {
  drops_by_share(world, world.teams(), world.teams()).map(drop => drop + 1)
}

// The teams that a test of opponents may look at.
pub fn opponents(kind: Kind, tied: [Int], positions: [Int]) -> List<Int> {
  own = positions[tied[0]]
  looks_down = kind is :each_other | :each_other_tier
  numbers(positions.size)
    .filter(team => positions[team] < own or (looks_down and positions[team] > own))
}

// The opponents by conference percentage, with those above the tie apart from those below it.
pub fn tiers(world: World, kind: Kind, tied: [Int], positions: [Int]) -> List<List<Int>> {
  first = first_positions(world)
  by_tier = opponents(kind, tied, positions)
    .group_by(team => (first[team], positions[team] > positions[tied[0]]))
  by_tier.keys().sorted().map(key => by_tier[key])
}

// How often each pair of the teams has met.
pub fn series_lengths(world: World, tied: [Int]) -> List<Int> {
  tied.flat_map(team => tied
    .filter(other => other != team)
    .map(other => meetings(world, team, [other])))
}

fn judge(world: World, kind: Kind, tied: [Int], positions: [Int]) -> Answer {
  others = opponents(kind, tied, positions)
  counts = series_lengths(world, tied)
  :decided(match kind {
    :among_all_met if counts.has(0) => List.filled(tied.size, 0)
    :among_evenly if counts.min() != counts.max() => List.filled(tied.size, 0)
    :among | :among_all_met | :among_evenly => against(world, tied, tied)
    :all_higher => against(world, tied, others)
    :each_higher | :each_other => return walk(world, tied, others, positions)
    :each_higher_tier | :each_other_tier =>
      first_split(world, tied, tiers(world, kind, tied, positions))
    :draw | :rating => {
      ranks = tied.filter_map(team => world.rankings.get(kind)?.find(team))
      if ranks.size < tied.size { return :unranked }
      ranks.map(rank => Int(ranks.count(other => other < rank)))
    }
  })
}

// The seeds that `tied` is given, if it's at the position `start`. Ineligible teams have positions
// too, but the seeds pass over them, and leave no gap.
pub fn given_seeds(world: World, positions: [Int], start: Int, tied: [Int]) -> List<Int> {
  passed_over = world.ineligible.count(team => positions[team] < start)
  takers = tied.size - world.ineligible.count(team => tied.has(team))
  numbers(takers).map(offset => start - passed_over + offset)
}

// The seeds that a team holds or shares in the end.
pub fn Standings.seeds(self, world: World, team: Int) -> List<Int> {
  if world.ineligible.has(team) { return [] }
  given_seeds(world, @positions, @positions[team], @holders(@positions[team]))
}

// A step that a team went through.
pub data Visit {
  section: Int,
  step: Int,
  tied: List<Int>,
  positions: List<Int>,  // Every team's, just before the step.
  answer: Answer,
  action: Text? = none,  // What the team was told to do, if it was left in a smaller tie.
}

// Each list has an item for each team. Teams in a tie all have the first of its positions.
pub data Standings {
  positions: List<Int>,
  next: List<(Int, Int)?>,  // A section and a step, or none to start from the top.
  visits: List<List<Visit>>,
}

pub fn Standings.holders(self, position: Int) -> List<Int> {
  numbers(@positions.size).filter(team => @positions[team] == position)
}

// The teams whose order this team's tie needs, if any.
pub fn Standings.awaited(self, team: Int) -> List<Int> {
  if @visits[team].last()?.answer is some(:depends_on(teams)) { teams } else { [] }
}

// If the team's tie is in a circle of ties that each need the next one's order, returns the others.
pub fn Standings.circle(self, team: Int) -> List<List<Int>>? {
  var ties = List<List<Int>>(), needed = @awaited(team)
  for _ in @positions {
    if needed.has(team) { return ties }
    ties.push(needed)
    needed = @awaited(try needed.first())
  }

  none
}

// A step that had no answer is told just once: as it ran when it came to its present answer.
fn Standings.record(edit self, team: Int, visit: Visit) {
  if @visits[team].last() is some(last) and last.answer is not :decided(_) {
    if last.answer == visit.answer { return }
    _ = @visits[team].pop()
  }

  @visits[team].push(visit)
}

// Runs one step for the teams that share `position`, and returns false if there's none to run.
fn Standings.advance(edit self, world: World, position: Int) -> Bool {
  tied = @holders(position)
  if tied.size < 2 { return false }
  start = world.chapters.find_where(chapter => chapter.span.fits(tied.size))
  (section, step) = @next[tied[0]] else start.map(first => (Int(first), 0)) else return false
  rule = world.chapters[section].rules.get(step) else return false
  visit = Visit {
    section,
    step,
    tied,
    positions: @positions,
    answer: judge(world, rule.kind, tied, @positions),
  }

  :decided(drops) = visit.answer else {
    for team in tied { @record(team, visit) }
    return false
  }

  clauses = rule.clauses + world.chapters[section].clauses
  for index, team in tied {
    @positions[team] += drops[index]
    left = drops.count(drop => drop == drops[index])
    action = clauses.first_where(clause => clause.span.fits(left))?.action else "go on"
    @record(team, Visit { ..visit, action: if 1 < left < tied.size { action } else { none } })
    @next[team] = if left == tied.size or action == "go on" {
      (section, step + 1)
    } else if action == "start over" {
      none
    } else {
      (section, step)
    }
  }

  true
}

// Always works on the first of `priorities` whose tie has a step to run.
fn standings_by(world: World, priorities: [Int]) -> Standings {
  var standings = Standings {
    positions: first_positions(world),
    next: List.filled(world.names.size, none),
    visits: List.filled(world.names.size, []),
  }

  var index = 0
  while priorities.get(index) is some(position) {
    index = if standings.advance(world, position) { 0 } else { index + 1 }
  }

  standings
}

// The reasoning is told from the highest tie down, but that order mustn't decide anything.
pub fn final_standings(world: World) -> Standings {
  positions = world.teams().map(team => team + 1)
  downward = standings_by(world, positions)
  upward = standings_by(world, positions.reversed())
  expect upward.positions == downward.positions
  for team in world.teams() { expect upward.awaited(team) == downward.awaited(team) }
  downward
}
