// The language's tests, each of which compares the teams of one tie.
import ./groups { Team, split }
import ./place { Evidence, Finding, Place, Records, Verdict }
import ./procedure { Meetings, Test }
import ./season { Season }

fn records_against(season: Season, teams: [Team], opponents: [Team]) -> Records {
  Map.of(teams, team => (team, season.record_against(team, opponents)))
}

// A team with no games has no percentage to compare, so then nobody is separated.
fn by_records(teams: [Team], records: Records) -> Verdict {
  if teams.any(team => records[team].is_empty()) { return :level }
  parts = split(teams, team => records[team].percentage())
  if parts.size > 1 { :separated(parts) } else { :level }
}

// Returns what's wrong with the tied teams' schedule, if it isn't as the step asks.
fn schedule_fault(season: Season, teams: [Team], meetings: Meetings) -> Evidence? {
  if meetings is :any_number { return none }

  var counts = Set<Int>()
  for index, team in teams {
    for other in teams[index + 1..] {
      series = season.record_against(team, [other])
      if series.is_empty() { return :never_met(team, other) }
      counts.add(series.wins + series.losses)
    }
  }

  if meetings is :equally_often and counts.size > 1 { :met_unequally } else { none }
}

fn among_tied(season: Season, teams: [Team], meetings: Meetings) -> Finding {
  if schedule_fault(season, teams, meetings) is some(fault) {
    return Finding { evidence: [fault], verdict: :level }
  }

  records = records_against(season, teams, teams)
  Finding { evidence: [:among_tied(records)], verdict: by_records(teams, records) }
}

// Runs a test on the tie at `index`.
pub fn run(test: Test, season: Season, places: [Place], index: Size) -> Finding {
  teams = places[index].teams
  match test {
    :among_tied(meetings) => among_tied(season, teams, meetings)
  }
}
