// The language's tests, each of which compares the teams of one tie.
import ./fraction { Fraction }
import ./groups { Group, Scores, Team, is_level, outscores, split }
import ./place { Evidence, Finding, Place, Records, Verdict }
import ./procedure { Meetings, Reach, Test, TiedOpponents }
import ./season { Season, is_better }
import ./verdicts {
  agrees_with_all, are_level, follows_one, has_met_later, holds_in_any_order, is_by_opponents,
  is_by_ranking, is_by_record_among, is_by_records, is_certain, is_right, keeps_teams,
  none_separates, ranks_above, schedule_allows,
}

fn records_against(season: Season, teams: [Team], opponents: [Team]) -> Records {
  claim every team in teams { result.get(team) == season.record_against(team, opponents) }

  Map.of(teams, team => (team, season.record_against(team, opponents)))
}

fn by_score(teams: [Team], scores: Scores) -> Verdict {
  claim keeps_teams(result, teams)
  claim if result is not :separated(_) { result is :level and is_level(teams, scores) }
  claim if result is :separated(parts) {
    every at, group in parts {
      every other_at, other_group in parts {
        every one in group {
          every other in other_group { (at < other_at) == outscores(scores, one, other) }
        }
      }
    }
  }

  parts = split(teams, scores)
  if parts.size > 1 { :separated(parts) } else { :level }
}

fn percentages(teams: [Team], records: Records) -> Scores {
  require every team in teams { records.has(team) }
  claim every one in teams {
    every other in teams {
      outscores(result, one, other) == is_better(records[one], records[other])
    }
  }

  Map.of(teams, team => (team, records[team].percentage()))
}

// A team with no games has no percentage to compare, so then nobody is separated.
fn by_records(teams: [Team], records: Records) -> Verdict {
  if teams.any(team => records[team].is_empty()) { return :level }
  by_score(teams, percentages(teams, records))
}

// Returns what's wrong with the tied teams' schedule, if it isn't as the step asks.
fn schedule_fault(season: Season, teams: [Team], meetings: Meetings) -> Evidence? {
  claim (result is none) == schedule_allows(season, teams, meetings)

  if meetings is :any_number { return none }

  first_series = season.record_against(teams[0], [teams[1]])
  var is_even = true
  for index, team in teams {
    invariant every first in 0..index { has_met_later(season, teams, first, teams.size, false) }
    invariant is_even
      == every first in 0..index { has_met_later(season, teams, first, teams.size, true) }

    spec was_even = is_even
    for later in index + 1..teams.size {
      invariant has_met_later(season, teams, index, later, false)
      invariant is_even == (was_even and has_met_later(season, teams, index, later, true))

      series = season.record_against(team, [teams[later]])
      if series.is_empty() { return :never_met(team, teams[later]) }
      if series.wins + series.losses != first_series.wins + first_series.losses { is_even = false }
    }
  }

  if meetings is :equally_often and not is_even { :met_unequally } else { none }
}

fn among_tied(season: Season, teams: [Team], meetings: Meetings) -> Finding {
  claim keeps_teams(result.verdict, teams)
  claim is_by_record_among(result.verdict, season, teams, meetings)

  if schedule_fault(season, teams, meetings) is some(fault) {
    return Finding { evidence: [fault], verdict: :level }
  }

  records = records_against(season, teams, teams)
  Finding { evidence: [:among_tied(records)], verdict: by_records(teams, records) }
}

fn against_together(season: Season, teams: [Team], opponents: Group) -> Finding {
  claim keeps_teams(result.verdict, teams)
  claim if opponents.size > 0 {
    result.evidence is [:against(shown, _)]
      and shown == opponents
      and is_by_records(result.verdict, season, teams, opponents)
  } else {
    result.evidence is [:no_opponents] and result.verdict is :level
  }

  claim if opponents.size > 0 and result.verdict is :level { are_level(season, teams, opponents) }
  claim result.verdict is :level | :separated(_)

  if opponents.is_empty() {
    return Finding { evidence: [:no_opponents], verdict: :level }
  }

  records = records_against(season, teams, opponents)
  Finding { evidence: [:against(opponents, records)], verdict: by_records(teams, records) }
}

// The opponents share a place, so any of them may turn out to come first. There's a verdict only
// if all those that would separate the teams would do it in the same way.
fn against_in_any_order(season: Season, teams: [Team], opponents: Group) -> Finding {
  claim keeps_teams(result.verdict, teams)
  claim is_by_opponents(result, season, teams)
  claim if result.verdict is :level { none_separates(season, teams, opponents) }
  claim if result.verdict is :separated(_) {
    holds_in_any_order(result.verdict, season, teams, opponents)
  }

  findings = opponents.map(opponent => against_together(season, teams, [opponent]))
  var evidence = findings.flat_map(finding => finding.evidence)
  decisive = findings.filter(finding => finding.verdict is not :level)
  first = decisive.first() else return Finding { evidence, verdict: :level }
  if decisive.any(finding => finding.verdict != first.verdict) {
    return Finding { evidence, verdict: :needs_order(opponents) }
  }

  prove agrees_with_all(first.verdict, evidence, season, teams)
  prove follows_one(first.verdict, evidence, season, teams)
  if opponents.size > 1 { evidence.push(:any_order(opponents)) }
  Finding { evidence, verdict: first.verdict }
}

fn teams_of(places: [Place]) -> Group { places.flat_map(other => other.teams).sorted() }

fn opponent_groups(places: [Place], tied: TiedOpponents) -> List<Group> {
  match tied {
    :one_by_one => places.map(other => other.teams)
    :together => places.chunks_by(other => other.tier).map(tier => teams_of(tier))
  }
}

// Goes down the standings, until an opponent separates the tie at `index`.
fn walk(
  season: Season,
  places: [Place],
  index: Size,
  reach: Reach,
  tied: TiedOpponents,
) -> Finding {
  claim keeps_teams(result.verdict, places[index].teams)
  claim is_by_opponents(result, season, places[index].teams)
  claim if tied is :one_by_one { is_certain(result.verdict, season, places, index, reach) }

  teams = places[index].teams
  var stops = opponent_groups(places[..index], tied)
  if reach is :other_teams { stops.append(opponent_groups(places[index + 1..], tied)) }
  if stops.is_empty() {
    return Finding { evidence: [:no_opponents], verdict: :level }
  }

  var evidence = List<Evidence>()
  for passed, opponents in stops {
    invariant agrees_with_all(:level, evidence, season, teams)
    invariant if tied is :one_by_one {
      every stop in 0..passed { none_separates(season, teams, stops[stop]) }
    }

    finding = match tied {
      :one_by_one => against_in_any_order(season, teams, opponents)
      :together => against_together(season, teams, opponents)
    }

    evidence.extend(finding.evidence)
    if finding.verdict is not :level { return Finding { evidence, verdict: finding.verdict } }
  }

  Finding { evidence, verdict: :level }
}

// A missing rank stops the tie. If the step were skipped, a later one might pick the wrong winner.
fn by_ranking(season: Season, teams: [Team], name: Str) -> Finding {
  claim keeps_teams(result.verdict, teams)
  claim is_by_ranking(result.verdict, season.ranking(name)?.teams else [], teams)

  order: [Team] = season.ranking(name)?.teams else []
  missing = teams.filter(team => not order.has(team))
  if not missing.is_empty() {
    return Finding { evidence: [], verdict: :needs_ranking(name, missing) }
  }

  ranks = Map.of(teams, team => (team, 1 + (order.find(team) else panic("no team is missing"))))
  scores = Map.of(teams, team => (team, Fraction { numerator: 1, denominator: ranks[team] }))
  prove every one in teams {
    every other in teams {
      outscores(scores, one, other) == ranks_above(order, one, other)
    }
  }

  Finding { evidence: [:ranked(ranks)], verdict: by_score(teams, scores) }
}

// Runs a test on the tie at `index`.
pub fn run(test: Test, season: Season, places: [Place], index: Size) -> Finding {
  claim keeps_teams(result.verdict, places[index].teams)
  claim is_right(result, test, season, places[index].teams)

  // No tie is broken by guessing how another one will end.
  claim if test is :walk(reach, :one_by_one) {
    is_certain(result.verdict, season, places, index, reach)
  }

  teams = places[index].teams
  match test {
    :among_tied(meetings) => among_tied(season, teams, meetings)
    :higher_combined => against_together(season, teams, teams_of(places[..index]))
    :walk(reach, tied) => walk(season, places, index, reach, tied)
    :ranking(name) => by_ranking(season, teams, name)
  }
}
