// Each team's prospect of a prize, over all the combinations of winners.
import ./combinations { Pick, number, numbers_differ, played_out }
import ./groups { Team }
import ./prize { Outcome, Prize }
import ./procedure { Procedure }
import ./season { Season }
import ./seeding
import ./seeds { Seeds, SeedsByTeam, are_seeds_of }
import ./ways { Way, are_the_ways, meets, ways_decide }

spec fn leaves_out_ineligible(seeds: [Seeds?], season: Season) -> Bool {
  every team, own in seeds { (own is none) == season.ineligible.has(team) }
}

// Returns one for each combination, in the order of the list.
pub fn seeds_by_combination(procedure: Procedure, season: Season) -> List<SeedsByTeam> {
  claim result.size == 1 << season.remaining.size
  claim every seeds in result { leaves_out_ineligible(seeds, season) }
  claim every picks: List<Pick> {
    if picks.size == season.remaining.size {
      are_seeds_of(
        result[number(picks)],
        seeding.seed(procedure, played_out(season, picks)),
        season,
      )
    }
  }

  var found = List<SeedsByTeam>(), picks = combinations.first(season.remaining.size)
  loop {
    invariant picks.size == season.remaining.size and number(picks) == found.size
    invariant every seeds in found { leaves_out_ineligible(seeds, season) }
    invariant every done: List<Pick> {
      if done.size == picks.size and number(done) < found.size {
        are_seeds_of(found[number(done)], seeding.seed(procedure, played_out(season, done)), season)
      }
    }

    prove every other: List<Pick> {
      if other.size == picks.size and number(other) == number(picks) { other == picks }
    } by {
      numbers_differ(other, picks)
    }

    places = seeding.seed(procedure, played_out(season, picks))
    found.push(seeds.by_team(season, places))
    if not combinations.advance(edit picks) { return found }
  }
}

// How many combinations give a team one outcome, and the ways to it.
pub data Chance { count: Size, ways: List<Way> }

pub type Prospect = settled(Outcome) | undecided(gets: Chance, open_tie: Chance)

pub fn Prospect.has_open_tie(self) -> Bool {
  match self {
    :settled(outcome) => outcome is :open_tie
    :undecided(_, open_tie) => open_tie.count > 0
  }
}

// The count and the ways are exactly those of the wanted outcome, and a combination has that
// outcome if and only if it meets one of the ways.
spec fn is_chance(found: Chance, outcomes: [Outcome], wanted: Outcome, game_count: Int) -> Bool {
  found.count == outcomes.count_of(wanted)
    and are_the_ways(found.ways, outcomes.map(outcome => outcome == wanted), game_count)
    and every picks: List<Pick> {
      if picks.size == game_count {
        (outcomes.get(number(picks)) == wanted) == any way in found.ways { meets(picks, way) }
      }
    }
}

fn chance(outcomes: [Outcome], wanted: Outcome, game_count: Size) -> Chance {
  proved require outcomes.size == 1 << game_count
  claim is_chance(result, outcomes, wanted, game_count)

  holds = outcomes.map(outcome => outcome == wanted)
  found = ways.find(holds, game_count)
  prove every picks: List<Pick> {
    if picks.size == game_count {
      holds[number(picks)] == any way in found { meets(picks, way) }
    }
  } by {
    ways_decide(picks, found, holds)
  }

  Chance { count: outcomes.count(outcome => outcome == wanted), ways: found }
}

pub fn prospect(prize: Prize, team: Team, all_seeds: [SeedsByTeam], game_count: Size) -> Prospect {
  proved require all_seeds.size == 1 << game_count
  spec each_outcome = all_seeds.map(seeds => prize.outcome(seeds[team]))
  claim every outcome: Outcome {
    (result == :settled(outcome)) == every own in each_outcome { own == outcome }
  }

  claim if result is :undecided(gets, open_tie) {
    is_chance(gets, each_outcome, :gets, game_count)
      and is_chance(open_tie, each_outcome, :open_tie, game_count)
  }

  outcomes = all_seeds.map(seeds => prize.outcome(seeds[team]))
  if outcomes.all(outcome => outcome == outcomes[0]) { return :settled(outcomes[0]) }
  :undecided(chance(outcomes, :gets, game_count), chance(outcomes, :open_tie, game_count))
}
