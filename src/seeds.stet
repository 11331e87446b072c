// Which seeds each team has. The eligible teams are numbered from 1 in the order of their places,
// and those in a tie share a run of seeds. Wherever there's no seed to have, the answer is none.
import ./groups { Group, Team }
import ./place { Place }
import ./season { Season }
import ./seeding { has_each_team_once, times_placed }

// A run of seeds that includes both ends.
pub data Seeds { first: Int, last: Int } where 1 <= first <= last

pub Seeds is Ordered

pub Seeds is Shown {
  fn text(self) -> Text {
    if @is_single() { "{@first}" } else { "{@first}-{@last}" }
  }
}

pub fn Seeds.is_single(self) -> Bool { @first == @last }

pub spec fn Seeds.has(self, seed: Int) -> Bool { @first <= seed <= @last }

// For each team, the seeds that it holds or shares in one seeding, if it's eligible.
pub type SeedsByTeam = List<Seeds?>

spec fn eligible_count(season: Season, teams: [Team]) -> Int {
  teams.count(team => not season.ineligible.has(team))
}

// An ineligible team has none. Any other's place has a seed for each of its eligible teams, after
// those of all the eligible teams above it.
spec fn has_seeds(season: Season, places: [Place], team: Team, held: Seeds?) -> Bool {
  seeds = held else return season.ineligible.has(team)
  not season.ineligible.has(team) and any index, own in places {
    own.teams.any(holder => holder == team)
      and seeds.first == 1 + places[..index].sum(above => eligible_count(season, above.teams))
      and seeds.last == seeds.first + eligible_count(season, own.teams) - 1
  }
}

pub spec fn are_seeds_of(seeds: [Seeds?], places: [Place], season: Season) -> Bool {
  seeds.size == season.names.size
    and every team, own in seeds { has_seeds(season, places, team, own) }
}

// A seed for each of these teams that's eligible, from `first` on.
fn run_from(first: Int, season: Season, teams: [Team]) -> Seeds? {
  count = season.seed_count(teams)
  if count == 0 { none } else { Seeds { first, last: first + count - 1 } }
}

pub fn of_place(season: Season, places: [Place], index: Size) -> Seeds? {
  taken = places[..index].sum(above => season.seed_count(above.teams))
  run_from(1 + taken, season, places[index].teams)
}

// Shares out a tie's seeds among the parts that a step has split it into.
pub fn of_parts(season: Season, tied_for: Seeds?, parts: [Group]) -> List<Seeds?> {
  whole = tied_for else return List.filled(parts.size, none)
  var shares = List<Seeds?>(), next = whole.first
  for teams in parts {
    shares.push(run_from(next, season, teams))
    next += season.seed_count(teams)
  }

  shares
}

// Every report takes a team's seeds from here.
pub fn by_team(season: Season, places: [Place]) -> SeedsByTeam {
  claim if has_each_team_once(places, season) { are_seeds_of(result, places, season) }

  var found: SeedsByTeam = List.filled(season.names.size, none)
  for index, own in places {
    // Each team has its seeds, unless its place is still to come.
    invariant every team, held in found {
      has_seeds(season, places, team, held)
        or (held is none and times_placed(places[..index], team) == 0)
    }

    shared_seeds = of_place(season, places, index)
    for at, holder in own.teams {
      invariant every team, held in found {
        has_seeds(season, places, team, held)
          or (held is none
            and times_placed(places[..index], team) == 0
            and not own.teams[..at].has(team))
      }

      if season.is_eligible(holder) { found[holder] = shared_seeds }
    }
  }

  found
}
