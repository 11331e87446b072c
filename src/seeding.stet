// Runs a procedure. The standings begin as one place for each conference percentage, and each step
// either leaves a place whole or replaces it with smaller ones.
import ./compare
import ./groups { Group, Team, appearances, outscores, split }
import ./place { Place, Status, Turn }
import ./procedure { Position, Procedure }
import ./season { Season, finishes_above }
import ./seeds
import ./trails {
  follows_procedure, has_reasons, is_at, is_whole_tier, keeps_separations, leads_to, next_after,
  reasons_stand,
}

pub spec fn times_placed(places: [Place], team: Team) -> Int {
  places.sum(own => own.teams.count_of(team))
}

pub spec fn has_each_team_once(places: [Place], season: Season) -> Bool {
  every team: Team {
    times_placed(places, team) == if team < season.names.size { 1 } else { 0 }
  }
}

pub spec fn none_better(teams: [Team], others: [Team], season: Season) -> Bool {
  every team in teams {
    every other in others { not finishes_above(season, team, other) }
  }
}

// No team is below, or tied with, one that has a worse conference percentage.
pub spec fn respects_records(places: [Place], season: Season) -> Bool {
  every lower in 0..places.size {
    every higher in 0..lower + 1 {
      none_better(places[lower].teams, places[higher].teams, season)
    }
  }
}

fn starting_status(procedure: Procedure, size: Int) -> Status {
  if size == 1 { return :alone }
  if procedure.start(size) is some(position) { :due(position) } else { :no_section }
}

// Returns a group for each conference percentage, from the best to the worst.
fn conference_tiers(season: Season) -> List<Group> {
  claim every team: Team {
    appearances(result, team) == if team < season.names.size { 1 } else { 0 }
  }

  claim every tier in result { tier.size > 0 and is_whole_tier(season, tier) }
  claim every lower in 0..result.size {
    every higher in 0..lower {
      every one in result[higher] {
        every other in result[lower] { finishes_above(season, one, other) }
      }
    }
  }

  claim every lower in 0..result.size {
    every higher in 0..lower + 1 { none_better(result[lower], result[higher], season) }
  }

  teams = season.teams()
  percentages = Map.of(teams, team => (team, season.conference_record(team).percentage()))

  // This step keeps arithmetic out of the rest of the proof, which makes it much quicker.
  prove every one in teams {
    every other in teams {
      outscores(percentages, one, other) == finishes_above(season, one, other)
    }
  }

  split(teams, percentages)
}

fn by_conference_record(procedure: Procedure, season: Season) -> List<Place> {
  claim has_each_team_once(result, season)
  claim respects_records(result, season)
  claim has_reasons(result, season)
  claim every own in result { follows_procedure(procedure, season, own) }

  tiers = conference_tiers(season)
  List.filled_by(tiers.size, tier => {
    Place {
      teams: tiers[tier],
      tier,
      trail: [],
      status: starting_status(procedure, tiers[tier].size),
    }
  })
}

// Makes the place for one of the groups that `turn` has split `tie` into.
fn smaller_place(procedure: Procedure, tie: Place, turn: Turn, teams: Group) -> Place {
  claim result.teams == teams
  claim keeps_separations(tie.trail, result.trail)
  claim result.trail.last() is some(last) and identical(last.finding, turn.finding)
  claim every season: Season {
    if teams.size > 0
        and turn.finding.verdict is :separated(_)
        and leads_to(procedure, season, tie.trail + [turn], teams) {
      follows_procedure(procedure, season, result)
    }
  }

  if teams.size == 1 {
    return Place { ..tie, teams, trail: tie.trail + [turn], status: :alone }
  }

  action = procedure.action_after(turn.position, teams.size)
  status: Status = match action {
    :start_over => starting_status(procedure, teams.size)
    :repeat_step => :due(turn.position)
    :go_on => :due(turn.position.next())
  }

  Place { ..tie, teams, trail: tie.trail + [Turn { ..turn, action }], status }
}

// A tie that waited runs the same step again, so it drops the turn that came to nothing.
fn resumed(tie: Place) -> Place {
  var trail = copy tie.trail
  if tie.status is :waiting(_, _) { _ = trail.pop() }
  Place { ..tie, trail }
}

// Runs one step on the tie at `index`, and returns the places that replace it.
fn take_step(
  procedure: Procedure,
  season: Season,
  places: [Place],
  index: Size,
  position: Position,
) -> List<Place> {
  spec is_ready = follows_procedure(procedure, season, places[index])
    and places[index].status is :due(at) | :waiting(at, _)
    and at == position
  claim if is_ready {
    every own in result {
      follows_procedure(procedure, season, own)
        and keeps_separations(places[index].trail, own.trail)
    }
  }

  claim has_reasons(result, season)
  claim every team: Team {
    times_placed(result, team) == places[index].teams.count_of(team)
  }

  claim every own in result {
    every team in own.teams { places[index].teams.has(team) }
  }

  tie = resumed(places[index])

  // Without the turn on which it waited, a tie is just like one whose step is due.
  prove if is_ready {
    tie.teams.size > 1
      and keeps_separations(places[index].trail, tie.trail)
      and leads_to(procedure, season, tie.trail, tie.teams)
      and is_at(next_after(procedure, tie.trail, tie.teams.size), position)
  }

  step = procedure.step(position) else return [Place { ..tie, status: :out_of_steps }]
  finding = compare.run(step.test, season, places, index)
  turn = Turn {
    position,
    teams: tie.teams,
    seeds: seeds.of_place(season, places, index),
    finding: Frozen.of(finding),
  }

  // With this turn added, the trail leads to each group that the step leaves.
  prove if is_ready {
    if turn.finding.verdict is :separated(parts) {
      every teams in parts { leads_to(procedure, season, tie.trail + [turn], teams) }
    } else {
      leads_to(procedure, season, tie.trail + [turn], tie.teams)
    }
  }

  status: Status = match turn.finding.verdict {
    :separated(parts) => return parts.map(teams => smaller_place(procedure, tie, turn, teams))
    :level => :due(position.next())
    :needs_order(awaited) => :waiting(position, awaited)
    :needs_ranking(_, _) => :unranked
  }

  [Place { ..tie, trail: tie.trail + [turn], status }]
}

// Finds the highest tie that has a step to run. One that waits can go on once the other has split.
fn next_tie(places: [Place]) -> (Size, Position)? {
  for index, tie in places {
    if tie.status is :due(position) { return (index, position) }
    if tie.status is :waiting(position, awaited) and places.all(other => other.teams != awaited) {
      return (index, position)
    }
  }

  none
}

// Returns the places from the highest to the lowest. A place with several teams is an open tie.
pub fn seed(procedure: Procedure, season: Season) -> List<Place> {
  claim has_each_team_once(result, season)
  claim respects_records(result, season)

  // No winner is picked: a place is above another only by percentage, or by a step that it went
  // through.
  claim has_reasons(result, season)

  // Each place was reached by running the procedure, as far as it could go.
  claim every own in result { follows_procedure(procedure, season, own) }
  claim every own in result { own.status is not :due(_) }
  claim every own in result {
    if own.status is :waiting(_, awaited) { result.any(other => other.teams == awaited) }
  }

  var places = by_conference_record(procedure, season)
  while next_tie(places) is some((index, position)) {
    // A step only shares out the teams of one place.
    invariant has_each_team_once(places, season)

    // It moves none of them past another place.
    invariant respects_records(places, season)

    // It adds a turn to their trails, which is the reason for any new order among them.
    invariant has_reasons(places, season)
    invariant every own in places { follows_procedure(procedure, season, own) }

    replacements = take_step(procedure, season, places, index, position)
    proof reasons_stand(season, places, index, replacements)
    places = places[..index] + replacements + places[index + 1..]
  }

  places
}
