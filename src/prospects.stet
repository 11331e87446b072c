// Each team's prospect of a prize, over all the combinations of winners.
import ./combinations { Pick, number, numbers_differ, played_out }
import ./groups { Team }
import ./place { Place, first_seed }
import ./prize { Outcome, Prize, Seeds }
import ./procedure { Procedure }
import ./season { Season }
import ./seeding
import ./ways { Way, are_the_ways, meets, ways_decide }

// For each team, the seeds that it holds or shares after one combination, if it's eligible.
pub type Ending = List<Seeds?>

spec fn eligible_count(season: Season, teams: [Team]) -> Int {
  teams.count(team => not season.ineligible.has(team))
}

// An ineligible team has none. Any other's place has a seed for each of its eligible teams, after
// those of all the eligible teams above it.
spec fn has_seeds(season: Season, places: [Place], team: Team, held: Seeds?) -> Bool {
  seeds = held else return season.ineligible.has(team)
  not season.ineligible.has(team) and any index, own in places {
    own.teams.any(holder => holder == team)
      and seeds.first == 1 + places[..index].sum(above => eligible_count(season, above.teams))
      and seeds.last == seeds.first + eligible_count(season, own.teams) - 1
  }
}

spec fn is_ending_of(seeds: [Seeds?], places: [Place], season: Season) -> Bool {
  seeds.size == season.names.size
    and every team, own in seeds { has_seeds(season, places, team, own) }
}

spec fn leaves_out_ineligible(seeds: [Seeds?], season: Season) -> Bool {
  every team, own in seeds { (own is none) == season.ineligible.has(team) }
}

fn seeds_of(season: Season, places: [Place], team: Team) -> Seeds? {
  claim has_seeds(season, places, team, result)

  if not season.is_eligible(team) { return none }
  index = places.find_where(own => own.teams.has(team)) else panic("every team has a place")
  first = first_seed(season, places, index)
  Seeds { first, last: first + season.seed_count(places[index].teams) - 1 }
}

fn ending(season: Season, places: [Place]) -> Ending {
  claim is_ending_of(result, places, season)

  List.filled_by(season.names.size, team => seeds_of(season, places, team))
}

// Returns one for each combination, in the order of the list.
pub fn endings(procedure: Procedure, season: Season) -> List<Ending> {
  claim result.size == 1 << season.remaining.size
  claim every seeds in result { leaves_out_ineligible(seeds, season) }
  claim every picks: List<Pick> {
    if picks.size == season.remaining.size {
      is_ending_of(
        result[number(picks)],
        seeding.seed(procedure, played_out(season, picks)),
        season,
      )
    }
  }

  var found = List<Ending>(), picks = combinations.first(season.remaining.size)
  loop {
    invariant picks.size == season.remaining.size and number(picks) == found.size
    invariant every seeds in found { leaves_out_ineligible(seeds, season) }
    invariant every done: List<Pick> {
      if done.size == picks.size and number(done) < found.size {
        is_ending_of(found[number(done)], seeding.seed(procedure, played_out(season, done)), season)
      }
    }

    prove every other: List<Pick> {
      if other.size == picks.size and number(other) == number(picks) { other == picks }
    } by {
      numbers_differ(other, picks)
    }

    places = seeding.seed(procedure, played_out(season, picks))
    found.push(ending(season, places))
    if not combinations.advance(edit picks) { return found }
  }
}

// How many combinations give a team one outcome, and the ways to it.
pub data Chance { count: Size, ways: List<Way> }

pub type Prospect = settled(Outcome) | undecided(gets: Chance, open_tie: Chance)

pub fn Prospect.has_open_tie(self) -> Bool {
  match self {
    :settled(outcome) => outcome is :open_tie
    :undecided(_, open_tie) => open_tie.count > 0
  }
}

// The count and the ways are exactly those of the wanted outcome, and a combination has that
// outcome if and only if it meets one of the ways.
spec fn is_chance(found: Chance, outcomes: [Outcome], wanted: Outcome, game_count: Int) -> Bool {
  found.count == outcomes.count_of(wanted)
    and are_the_ways(found.ways, outcomes.map(outcome => outcome == wanted), game_count)
    and every picks: List<Pick> {
      if picks.size == game_count {
        (outcomes.get(number(picks)) == wanted) == any way in found.ways { meets(picks, way) }
      }
    }
}

fn chance(outcomes: [Outcome], wanted: Outcome, game_count: Size) -> Chance {
  proved require outcomes.size == 1 << game_count
  claim is_chance(result, outcomes, wanted, game_count)

  holds = outcomes.map(outcome => outcome == wanted)
  found = ways.find(holds, game_count)
  prove every picks: List<Pick> {
    if picks.size == game_count {
      holds[number(picks)] == any way in found { meets(picks, way) }
    }
  } by {
    ways_decide(picks, found, holds)
  }

  Chance { count: outcomes.count(outcome => outcome == wanted), ways: found }
}

pub fn prospect(prize: Prize, team: Team, all_endings: [Ending], game_count: Size) -> Prospect {
  proved require all_endings.size == 1 << game_count
  spec each_outcome = all_endings.map(seeds => prize.outcome(seeds[team]))
  claim every outcome: Outcome {
    (result == :settled(outcome)) == every own in each_outcome { own == outcome }
  }

  claim if result is :undecided(gets, open_tie) {
    is_chance(gets, each_outcome, :gets, game_count)
      and is_chance(open_tie, each_outcome, :open_tie, game_count)
  }

  outcomes = all_endings.map(seeds => prize.outcome(seeds[team]))
  if outcomes.all(outcome => outcome == outcomes[0]) { return :settled(outcomes[0]) }
  :undecided(chance(outcomes, :gets, game_count), chance(outcomes, :open_tie, game_count))
}
