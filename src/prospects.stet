// Each team's prospect of a prize, over all the combinations of winners.
import ./combinations { played_out }
import ./groups { Team }
import ./place { Place, first_seed }
import ./prize { Outcome, Prize, Seeds }
import ./procedure { Procedure }
import ./season { Season }
import ./seeding
import ./ways { Way }

// For each team, the seeds that it holds or shares after one combination.
pub type Ending = List<Seeds>

fn seeds_of(places: [Place], team: Team) -> Seeds {
  index = places.find_where(own => own.teams.has(team)) else panic("every team has a place")
  first = first_seed(places, index)
  Seeds { first, last: first + places[index].teams.size - 1 }
}

fn ending(places: [Place], team_count: Size) -> Ending {
  List.filled_by(team_count, team => seeds_of(places, team))
}

// Returns one for each combination, in the order of the list.
pub fn endings(procedure: Procedure, season: Season) -> List<Ending> {
  var found = List<Ending>(), picks = combinations.first(season.remaining.size)
  loop {
    places = seeding.seed(procedure, played_out(season, picks))
    found.push(ending(places, season.names.size))
    if not combinations.advance(edit picks) { return found }
  }
}

// How many combinations give a team one outcome, and the ways to it.
pub data Chance { count: Size, ways: List<Way> }

pub type Prospect = settled(Outcome) | undecided(gets: Chance, open_tie: Chance)

pub fn Prospect.has_open_tie(self) -> Bool {
  match self {
    :settled(outcome) => outcome is :open_tie
    :undecided(_, open_tie) => open_tie.count > 0
  }
}

fn chance(outcomes: [Outcome], wanted: Outcome, game_count: Size) -> Chance {
  holds = outcomes.map(outcome => outcome == wanted)
  Chance { count: outcomes.count(outcome => outcome == wanted), ways: ways.find(holds, game_count) }
}

pub fn prospect(prize: Prize, team: Team, all_endings: [Ending], game_count: Size) -> Prospect {
  outcomes = all_endings.map(seeds => prize.outcome(seeds[team]))
  if outcomes.all(outcome => outcome == outcomes[0]) { return :settled(outcomes[0]) }
  :undecided(chance(outcomes, :gets, game_count), chance(outcomes, :open_tie, game_count))
}
