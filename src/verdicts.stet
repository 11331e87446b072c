// What each test has to conclude about a tie. Only claims use this, so none of it is built.
import ./groups { Group, Team, appearances }
import ./place { Evidence, Finding, Place, Verdict }
import ./procedure { Meetings, Reach, Test }
import ./season { Record, Season, is_better }

// A separation shares out just these teams, into at least two groups.
pub spec fn keeps_teams(verdict: Verdict, teams: [Team]) -> Bool {
  :separated(parts) = verdict else return true
  parts.size > 1
    and (every team: Team { appearances(parts, team) == teams.count_of(team) })
    and every group in parts {
      group.size > 0 and every team in group { teams.has(team) }
    }
}

pub spec fn games_against(season: Season, team: Team, opponents: [Team]) -> Int {
  record = season.record_against(team, opponents)
  record.wins + record.losses
}

pub spec fn all_have_played(season: Season, teams: [Team], opponents: [Team]) -> Bool {
  every team in teams { games_against(season, team, opponents) > 0 }
}

pub spec fn did_better(season: Season, one: Team, other: Team, opponents: [Team]) -> Bool {
  is_better(season.record_against(one, opponents), season.record_against(other, opponents))
}

// One team is in a higher group than another just when its record is better.
pub spec fn follows_records(parts: [Group], season: Season, opponents: [Team]) -> Bool {
  every at, group in parts {
    every other_at, other_group in parts {
      every one in group {
        every other in other_group { (at < other_at) == did_better(season, one, other, opponents) }
      }
    }
  }
}

// The teams' percentages against these opponents are equal, or one of them has no games there.
pub spec fn are_level(season: Season, teams: [Team], opponents: [Team]) -> Bool {
  opaque
  not all_have_played(season, teams, opponents) or every one in teams {
    every other in teams { not did_better(season, one, other, opponents) }
  }
}

pub spec fn is_by_records(
  verdict: Verdict,
  season: Season,
  teams: [Team],
  opponents: [Team],
) -> Bool {
  opaque
  match verdict {
    :level => are_level(season, teams, opponents)
    :separated(parts) =>
      all_have_played(season, teams, opponents) and follows_records(parts, season, opponents)
    :needs_order(_) | :needs_ranking(_, _) => false
  }
}

// The team at `first` has met those after it, up to `end`. With `equally`, it has met each as often
// as the first two teams have met.
pub spec fn has_met_later(
  season: Season,
  teams: [Team],
  first: Int,
  end: Int,
  equally: Bool,
) -> Bool {
  every second in first + 1..end {
    if 0 <= first and second < teams.size {
      games = games_against(season, teams[first], [teams[second]])
      games > 0 and if equally { games == games_against(season, teams[0], [teams[1]]) }
    }
  }
}

pub spec fn schedule_allows(season: Season, teams: [Team], meetings: Meetings) -> Bool {
  meetings is :any_number or every first in 0..teams.size {
    has_met_later(season, teams, first, teams.size, meetings is :equally_often)
  }
}

// The only opponents that count are the tied teams themselves.
pub spec fn is_by_record_among(
  verdict: Verdict,
  season: Season,
  teams: [Team],
  meetings: Meetings,
) -> Bool {
  if schedule_allows(season, teams, meetings) {
    is_by_records(verdict, season, teams, teams)
  } else {
    verdict is :level
  }
}

// Nothing that the reasoning shows goes against the verdict.
pub spec fn agrees_with_all(
  verdict: Verdict,
  evidence: [Evidence],
  season: Season,
  teams: [Team],
) -> Bool {
  every shown in evidence {
    if shown is :against(opponents, _) {
      are_level(season, teams, opponents) or is_by_records(verdict, season, teams, opponents)
    }
  }
}

pub spec fn follows_one(
  verdict: Verdict,
  evidence: [Evidence],
  season: Season,
  teams: [Team],
) -> Bool {
  any shown in evidence {
    shown is :against(opponents, _) and is_by_records(verdict, season, teams, opponents)
  }
}

// This doesn't say which opponents are looked at, or when the verdict has to wait.
pub spec fn is_by_opponents(finding: Finding, season: Season, teams: [Team]) -> Bool {
  Finding { evidence, verdict } = finding
  match verdict {
    :level => agrees_with_all(verdict, evidence, season, teams)
    :separated(_) => agrees_with_all(verdict, evidence, season, teams)
      and follows_one(verdict, evidence, season, teams)
    :needs_order(_) => true
    :needs_ranking(_, _) => false
  }
}

pub spec fn none_separates(season: Season, teams: [Team], opponents: [Team]) -> Bool {
  every opponent in opponents { are_level(season, teams, [opponent]) }
}

// One of these opponents gives the verdict, and none that might come before it gives another.
pub spec fn holds_in_any_order(
  verdict: Verdict,
  season: Season,
  teams: [Team],
  opponents: [Team],
) -> Bool {
  (any opponent in opponents { is_by_records(verdict, season, teams, [opponent]) })
    and every opponent in opponents {
      are_level(season, teams, [opponent]) or is_by_records(verdict, season, teams, [opponent])
    }
}

pub spec fn reaches(reach: Reach, index: Int, at: Int) -> Bool {
  at < index or (at > index and reach is :other_teams)
}

// Going down the standings gives this verdict for the tie at `index`, however the other ties end.
pub spec fn is_certain(
  verdict: Verdict,
  season: Season,
  places: [Place],
  index: Int,
  reach: Reach,
) -> Bool {
  tie = places.get(index) else return false
  match verdict {
    :level => every at, other in places {
      if reaches(reach, index, at) { none_separates(season, tie.teams, other.teams) }
    }
    :separated(_) => any at in 0..places.size {
      reaches(reach, index, at)
        and holds_in_any_order(verdict, season, tie.teams, places[at].teams)
        and every above in 0..at {
          above == index or none_separates(season, tie.teams, places[above].teams)
        }
    }
    :needs_order(_) => true
    :needs_ranking(_, _) => false
  }
}

pub spec fn ranks_above(order: [Team], one: Team, other: Team) -> Bool {
  order.find(one) is some(own) and order.find(other) is some(theirs) and own < theirs
}

// A ranking that has every team settles the whole tie, and any other stops it.
pub spec fn is_by_ranking(verdict: Verdict, order: [Team], teams: [Team]) -> Bool {
  if any team in teams { not order.has(team) } { return verdict is :needs_ranking(_, _) }
  match verdict {
    :level => every one in teams {
      every other in teams { one == other }
    }
    :separated(parts) => every at, group in parts {
      every other_at, other_group in parts {
        every one in group {
          every other in other_group { (at < other_at) == ranks_above(order, one, other) }
        }
      }
    }
    :needs_order(_) | :needs_ranking(_, _) => false
  }
}

pub spec fn is_right(finding: Finding, test: Test, season: Season, teams: [Team]) -> Bool {
  match test {
    :among_tied(meetings) => is_by_record_among(finding.verdict, season, teams, meetings)
    :higher_combined | :walk(_, _) => is_by_opponents(finding, season, teams)
    :ranking(name) => is_by_ranking(finding.verdict, season.ranking(name)?.teams else [], teams)
  }
}
