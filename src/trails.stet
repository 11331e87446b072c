// What it means for a place's trail to follow the procedure. Only claims use this, so none of it is
// built.
import ./groups { Team }
import ./place { Finding, Place, Turn }
import ./procedure { Action, Instruction, Position, Procedure, Sizes }
import ./season { Season, finishes_above }
import ./verdicts { is_right, keeps_teams }

// These are all the teams that have one conference percentage, and no others.
pub spec fn is_whole_tier(season: Season, teams: [Team]) -> Bool {
  opaque
  every one in teams {
    every other: Team {
      teams.has(other)
        == (other < season.names.size
          and not finishes_above(season, one, other)
          and not finishes_above(season, other, one))
    }
  }
}

pub spec fn fits(sizes: Sizes, size: Int) -> Bool {
  match sizes {
    :exactly(count) => size == count
    :at_least(count) => size >= count
  }
}

pub spec fn first_fitting(instructions: [Instruction], size: Int) -> Action? {
  instructions.first_where(instruction => fits(instruction.remaining, size))?.action
}

// What the step, or else its section, tells a smaller tie of this size to do.
pub spec fn direction(procedure: Procedure, at: Position, size: Int) -> Action {
  opaque
  section = procedure.sections.get(at.section) else return :go_on
  step = section.steps.get(at.step) else return :go_on
  first_fitting(step.instructions, size) else first_fitting(section.instructions, size) else :go_on
}

pub spec type Next = step(Int, Int) | no_section | stopped

pub spec fn top(procedure: Procedure, size: Int) -> Next {
  section = procedure.sections.find_where(own => fits(own.sizes, size)) else return :no_section
  :step(section, 0)
}

// Where the procedure sends a tie of this size, after the turns in `trail`.
pub spec fn next_after(procedure: Procedure, trail: [Turn], size: Int) -> Next {
  turn = trail.last() else return top(procedure, size)
  at = turn.position
  match turn.finding.verdict {
    :level => :step(at.section, at.step + 1)
    :separated(_) => match direction(procedure, at, size) {
      :start_over => top(procedure, size)
      :repeat_step => :step(at.section, at.step)
      :go_on => :step(at.section, at.step + 1)
    }
    :needs_order(_) | :needs_ranking(_, _) => :stopped
  }
}

pub spec fn is_at(next: Next, position: Position) -> Bool {
  next is :step(section, step) and section == position.section and step == position.step
}

// The turn's verdict is the one that its step's test gives, for its teams, on the whole season.
pub spec fn is_true_turn(
  procedure: Procedure,
  season: Season,
  position: Position,
  teams: [Team],
  finding: Finding,
) -> Bool {
  opaque
  section = procedure.sections.get(position.section) else return false
  step = section.steps.get(position.step) else return false
  is_right(finding, step.test, season, teams) and keeps_teams(finding.verdict, teams)
}

pub spec fn leaves_together(turn: Turn, teams: [Team]) -> Bool {
  if turn.finding.verdict is :separated(parts) {
    parts.any(group => group == teams)
  } else {
    teams == turn.teams
  }
}

// The trail begins with a whole tier and ends with these teams. Each turn is the step that was due,
// run on exactly the teams that the turn before it left together.
pub spec fn leads_to(procedure: Procedure, season: Season, trail: [Turn], teams: [Team]) -> Bool {
  turn = trail.last() else return is_whole_tier(season, teams)
  earlier = trail[..trail.size - 1]
  leads_to(procedure, season, earlier, turn.teams)
    and is_at(next_after(procedure, earlier, turn.teams.size), turn.position)
    and is_true_turn(procedure, season, turn.position, turn.teams, turn.finding)
    and leaves_together(turn, teams)
}

// A team alone needs no more steps, and a tie stops only where the procedure can't go on.
pub spec fn has_true_status(procedure: Procedure, own: Place) -> Bool {
  if own.teams.size <= 1 { return own.teams.size == 1 and own.status is :alone }
  next = next_after(procedure, own.trail, own.teams.size)
  match own.status {
    :alone => false
    :due(position) => is_at(next, position)
    :no_section => next is :no_section
    :out_of_steps => next is :step(section, step)
      and procedure.sections.get(section) is some(found)
      and step >= found.steps.size
    :unranked => own.trail.last() is some(turn) and turn.finding.verdict is :needs_ranking(_, _)
    :waiting(position, awaited) => own.trail.last() is some(turn)
      and turn.position == position
      and turn.finding.verdict is :needs_order(teams)
      and teams == awaited
  }
}

pub spec fn follows_procedure(procedure: Procedure, season: Season, own: Place) -> Bool {
  opaque
  leads_to(procedure, season, own.trail, own.teams) and has_true_status(procedure, own)
}

pub spec fn is_within(teams: [Team], group: [Team]) -> Bool {
  every team in teams { group.has(team) }
}

// The turn put all of `higher` in one group, and all of `lower` in a later one.
pub spec fn puts_above(turn: Turn, higher: [Team], lower: [Team]) -> Bool {
  opaque
  :separated(parts) = turn.finding.verdict else return false
  any below in 0..parts.size {
    any above in 0..below {
      is_within(higher, parts[above]) and is_within(lower, parts[below])
    }
  }
}

// The conference percentage, or a step in the place's own reasoning, puts it above these teams.
pub spec fn has_reason(season: Season, own: Place, lower: [Team]) -> Bool {
  opaque
  own.trail.any(turn => puts_above(turn, own.teams, lower)) or every one in own.teams {
    every other in lower { finishes_above(season, one, other) }
  }
}

pub spec fn has_reasons(places: [Place], season: Season) -> Bool {
  every lower in 0..places.size {
    every higher in 0..lower { has_reason(season, places[higher], places[lower].teams) }
  }
}

// A reason still stands when either side is split further.
proof fn reason_stands(season: Season, own: Place, lower: [Team], smaller: Place, fewer: [Team]) {
  require has_reason(season, own, lower)
  require is_within(smaller.teams, own.teams) and is_within(fewer, lower)
  require keeps_separations(own.trail, smaller.trail)
  claim has_reason(season, smaller, fewer)

  if own.trail.find_where(turn => puts_above(turn, own.teams, lower)) is some(at) {
    prove puts_above(smaller.trail[at], smaller.teams, fewer)
  }
}

pub spec fn keeps_separations(trail: [Turn], longer: [Turn]) -> Bool {
  every at, turn in trail {
    if turn.finding.verdict is :separated(_) { at < longer.size and identical(longer[at], turn) }
  }
}

pub proof fn reasons_stand(season: Season, places: [Place], index: Size, replacements: [Place]) {
  require index < places.size and has_reasons(places, season) and has_reasons(replacements, season)
  require every own in replacements {
    is_within(own.teams, places[index].teams) and keeps_separations(places[index].trail, own.trail)
  }

  claim has_reasons(places[..index] + replacements + places[index + 1..], season)

  tie = places[index]
  prove every higher in 0..index {
    every own in replacements { has_reason(season, places[higher], own.teams) }
  } by {
    reason_stands(season, places[higher], tie.teams, places[higher], own.teams)
  }

  prove every lower in index + 1..places.size {
    every own in replacements { has_reason(season, own, places[lower].teams) }
  } by {
    reason_stands(season, tie, places[lower].teams, own, places[lower].teams)
  }
}
