// Puts a place's trail into words. Each seed's account stands alone, so that it can be quoted.
import ./groups { Group, Team }
import ./place { Evidence, Place, Records, Turn, waiting_circle }
import ./procedure { Action, Procedure }
import ./season { Season }
import ./seeds { Seeds, SeedsByTeam }
import ./wording { joined, names, seeds_text, step_name }

fn records_text(season: Season, records: Records) -> Text {
  entries = records.map((team, record) => {
    if record.is_empty() { return "{season.names[team]} no games" }
    "{season.names[team]} {record} ({record.percentage().lowest_terms()})"
  })

  is_comparable = records.all((_, record) => not record.is_empty())
  entries.join(", ") + if is_comparable { "." } else { ", so they can't be compared." }
}

fn evidence_text(season: Season, evidence: Evidence) -> Text {
  match evidence {
    :among_tied(records) => records_text(season, records)
    :never_met(one, other) => "It doesn't apply: {names(season, [one, other])} haven't met."
    :met_unequally => "It doesn't apply: some of these teams have met more often than others."
    :against(opponents, records) =>
      "Against {names(season, opponents)}: {records_text(season, records)}"
    :ranked(ranks) =>
      ranks.map((team, rank) => "{season.names[team]} is No. {rank}").join(", ") + "."
    :no_opponents => "There are no such teams."
    :any_order(opponents) => "The answer is the same in any order of {names(season, opponents)}."
  }
}

fn separation_text(season: Season, tied_for: Seeds?, parts: [Group]) -> Text {
  shares = seeds.of_parts(season, tied_for, parts)
  var clauses = List<Text>()
  for index, teams in parts {
    verb = if teams.size == 1 { "takes" } else { "stay tied for" }
    clauses.push("{names(season, teams)} {verb} {seeds_text(shares[index])}")
  }

  "{clauses.join("; ")}."
}

fn level_text(season: Season, turn: Turn) -> Text {
  if turn.finding.evidence is [:among_tied(_)]
      and season.circle_of_wins(turn.teams) is some(circle) {
    chain = (circle + circle[..1]).map(team => season.names[team]).join(" over ")
    return "Nobody separates. The results are circular: {chain}."
  }

  "Nobody separates."
}

fn verdict_text(season: Season, turn: Turn) -> Text {
  match turn.finding.verdict {
    :level => level_text(season, turn)
    :separated(parts) => separation_text(season, turn.seeds, parts)
    :needs_ranking(name, teams) =>
      "The results have no \"ranking {name}:\" line with {names(season, teams)}."
    :needs_order(awaited) => "The answer depends on the order of {names(season, awaited)}."
  }
}

fn turn_lines(procedure: Procedure, season: Season, turn: Turn, own: Place) -> List<Text> {
  step = procedure.step(turn.position) else panic("a turn is only made by running a step")
  var lines: List<Text> = ["{step_name(procedure, turn.position)}: {step.wording}"]
  for evidence in turn.finding.evidence { lines.push("  {evidence_text(season, evidence)}") }
  lines.push("  {verdict_text(season, turn)}")

  if turn.action is some(action) and turn.finding.verdict is :separated(parts) {
    smaller = parts.first_where(teams => teams.has(own.teams[0]))
      else panic("a place comes from one of the parts")
    lines.push("  {names(season, smaller)} {action.wording}.")
  }

  lines
}

fn conference_line(season: Season, own: Place) -> Text {
  percentage = season.conference_record(own.teams[0]).percentage().lowest_terms()
  level = if own.trail.first() is some(turn) { turn.teams } else { own.teams }
  if level.size == 1 {
    return "No other team has a conference percentage of {percentage}."
  }

  "{names(season, level)} share a conference percentage of {percentage}."
}

fn why_waiting(season: Season, places: [Place], index: Size, awaited: Group) -> Text {
  circle = waiting_circle(places, index)
    else return "UNBROKEN TIE: it waits on the tie of {names(season, awaited)}, which stays open."
  own = names(season, places[index].teams)
  links = circle.map(teams => "that of {names(season, teams)}, which needs ").join("")
  "CIRCULAR TEST: the order of {own} needs {links}that of {own}."
}

// Returns none for a team that isn't tied.
fn why_open(season: Season, places: [Place], index: Size) -> Text? {
  own = places[index]
  match own.status {
    :alone => none
    :no_section => "UNBROKEN TIE: the procedure has no section for {own.teams.size} teams."
    :out_of_steps => "UNBROKEN TIE: the procedure has no more steps."
    :unranked => "UNBROKEN TIE: it waits for that ranking."
    :waiting(_, awaited) => why_waiting(season, places, index, awaited)
    :due(_) => panic("a seeding isn't finished while a step is due")
  }
}

fn with_record(season: Season, team: Team) -> Text {
  "{season.names[team]} ({season.conference_record(team)})"
}

// Returns no text unless the place is an open tie that leaves its one seed in no doubt.
fn certain_seed_line(own: Place, name: Str, taken: Seeds) -> Text {
  if not own.is_tie() or not taken.is_single() { return "" }
  "  {name} takes seed {taken} in any order, as the only eligible team in this tie.\n"
}

// A place's eligible teams share one account, and each of the others has its own.
fn accounts(season: Season, own: Place, held: SeedsByTeam, body: Str) -> List<Text> {
  eligible = own.teams.filter(team => season.is_eligible(team))
  var found = List<Text>()
  for team in own.teams {
    match held[team] {
      none => found.push("Ineligible: {with_record(season, team)}\n{body}")
      some(taken) => if team == eligible[0] {
        title = if taken.is_single() { "Seed" } else { "Seeds" }
        holders = eligible.map(holder => with_record(season, holder))
        last_line = certain_seed_line(own, season.names[team], taken)
        found.push("{title} {taken}: {joined(holders)}\n{body}{last_line}")
      }
    }
  }

  found
}

pub fn explain(
  procedure: Procedure,
  season: Season,
  places: [Place],
  index: Size,
  held: SeedsByTeam,
) -> Text {
  own = places[index]
  var lines: List<Text> = [conference_line(season, own)]
  for turn in own.trail { lines.append(turn_lines(procedure, season, turn, own)) }
  if why_open(season, places, index) is some(reason) { lines.push("{reason} No winner is picked.") }

  body = lines.map(line => "  {line}\n").join("")
  accounts(season, own, held, body).join("\n")
}
