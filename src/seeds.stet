// Which seeds each team has. The eligible teams are numbered from 1 in the order of their places,
// and those in a tie share a run of seeds. Wherever there's no seed to have, the answer is none.
import ./groups { Team }
import ./place { Place, first_seed }
import ./season { Season }

// A run of seeds that includes both ends.
pub data Seeds { first: Int, last: Int } where 1 <= first <= last

pub spec fn Seeds.has(self, seed: Int) -> Bool { @first <= seed <= @last }

// For each team, the seeds that it holds or shares in one seeding, if it's eligible.
pub type SeedsByTeam = List<Seeds?>

spec fn eligible_count(season: Season, teams: [Team]) -> Int {
  teams.count(team => not season.ineligible.has(team))
}

// An ineligible team has none. Any other's place has a seed for each of its eligible teams, after
// those of all the eligible teams above it.
spec fn has_seeds(season: Season, places: [Place], team: Team, held: Seeds?) -> Bool {
  seeds = held else return season.ineligible.has(team)
  not season.ineligible.has(team) and any index, own in places {
    own.teams.any(holder => holder == team)
      and seeds.first == 1 + places[..index].sum(above => eligible_count(season, above.teams))
      and seeds.last == seeds.first + eligible_count(season, own.teams) - 1
  }
}

pub spec fn are_seeds_of(seeds: [Seeds?], places: [Place], season: Season) -> Bool {
  seeds.size == season.names.size
    and every team, own in seeds { has_seeds(season, places, team, own) }
}

pub fn of_team(season: Season, places: [Place], team: Team) -> Seeds? {
  claim has_seeds(season, places, team, result)

  if not season.is_eligible(team) { return none }
  index = places.find_where(own => own.teams.has(team)) else panic("every team has a place")
  first = first_seed(season, places, index)
  Seeds { first, last: first + season.seed_count(places[index].teams) - 1 }
}

pub fn by_team(season: Season, places: [Place]) -> SeedsByTeam {
  claim are_seeds_of(result, places, season)

  List.filled_by(season.names.size, team => of_team(season, places, team))
}
