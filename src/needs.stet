// The report of --scenarios: who has each prize, who is out of it, and what the others need.
import ./combinations { Pick }
import ./groups { Team }
import ./prize { Outcome, Prize }
import ./procedure { Procedure }
import ./prospects { Chance, Prospect }
import ./season { Season }
import ./seeds { Seeds }
import ./ways { Way }
import ./wording { joined, seeds_text }

fn headed_prizes(procedure: Procedure, season: Season) -> List<(Text, Prize)> {
  if procedure.prizes.is_empty() {
    return List.filled_by(season.seed_count(season.teams()), index => {
      name = "Seed {index + 1}"
      (name, Prize { name, seeds: Seeds { first: index + 1, last: index + 1 } })
    })
  }

  procedure.prizes.map(own => ("{own.name} ({seeds_text(own.seeds)})", own))
}

// A game's position among those left, and who has to win it.
type Need = (Size, Pick)

fn needs_of(way: Way) -> List<Need> {
  var needs = List<Need>()
  for index, needed in way {
    if needed is some(pick) { needs.push((index, pick)) }
  }

  needs
}

fn need_text(season: Season, index: Size, pick: Pick) -> Text {
  game = pick.game(season.remaining[index])
  text = "{season.names[game.winner]} beats {season.names[game.loser]}"
  meetings = season.remaining.count(fixture => Pick.all.any(other => other.game(fixture) == game))
  if meetings > 1 { "{text} (game {index + 1})" } else { text }
}

fn way_lines(season: Season, chance: Chance) -> Text {
  in_order = chance.ways
    .map(way => needs_of(way))
    .sorted_by(needs => (needs.size, needs.map(((index, pick)) => (index, Int(pick)))))

  var text = ""
  for position, needs in in_order {
    results = needs.map(((index, pick)) => need_text(season, index, pick))
    text.add("    {if position == 0 { "if" } else { "or" }} {joined(results)}\n")
  }

  text
}

fn has_only_own_wins(season: Season, team: Team, way: Way) -> Bool {
  needs_of(way).all(((index, pick)) => pick.game(season.remaining[index]).winner == team)
}

fn blocks(season: Season, team: Team, gets: Chance, open_tie: Chance, total: Int) -> Text {
  name = season.names[team]
  var text = ""
  if gets.count > 0 {
    is_unaided = gets.ways.any(way => has_only_own_wins(season, team, way))
    help = if is_unaided { ", and needs no help" } else { "" }
    text.add("  {name} gets it in {gets.count} of {total}{help}:\n{way_lines(season, gets)}")
  }

  if open_tie.count > 0 {
    text.add("  {name} is in an open tie for it in {open_tie.count} of {total}:\n")
    text.add(way_lines(season, open_tie))
  }

  text
}

// In a bare list, a name such as Washington and Lee would read as two teams.
fn listed_name(name: Str) -> Text {
  if name.words().any(word => word.equals_no_case_ascii("and")) { "\"{name}\"" } else { name }
}

fn settled_line(season: Season, by_team: [Prospect], label: Str, outcome: Outcome) -> Text {
  teams = season.teams().filter(team => by_team[team] == :settled(outcome))
  if teams.is_empty() { return "" }
  "  {label}: {joined(teams.map(team => listed_name(season.names[team])))}\n"
}

// Teams with equal chances stay in alphabetical order.
fn best_chances_first(season: Season, by_team: [Prospect]) -> List<Team> {
  season.teams()
    .sorted_by(team => if by_team[team] is :undecided(gets, _) { -gets.count } else { 0 })
}

// Passes the report on a team at a time, since it can be very long. Returns true if it shows an
// open tie.
pub fn write<E>(procedure: Procedure, season: Season, add: fn([u8]) fails E) -> Bool {
  // Each prospect is worked out from the seedings of this procedure and season.
  claim before prospects.prospect(_, _, all_seeds, count) {
    count == season.remaining.size
      and all_seeds == prospects.seeds_by_combination(procedure, season)
  }

  // An ineligible team is out of every prize, whatever the games and the ties.
  claim after prospects.prospect(_, team, _, _) returned found {
    if season.ineligible.has(team) { found == :settled(:misses) }
  }

  game_count = season.remaining.size
  all_seeds = prospects.seeds_by_combination(procedure, season)
  add("Scenarios, with {game_count.with_noun("game")} left\n")

  var shows_open_tie = false
  for (heading, own) in headed_prizes(procedure, season) {
    by_team = season.teams().map(team => prospects.prospect(own, team, all_seeds, game_count))
    add("\n{heading}\n")
    add(settled_line(season, by_team, "Clinched", :gets))
    add(settled_line(season, by_team, "Open tie", :open_tie))
    for team in best_chances_first(season, by_team) {
      if by_team[team] is :undecided(gets, open_tie) {
        add(blocks(season, team, gets, open_tie, all_seeds.size))
      }
    }

    add(settled_line(season, by_team, "Out", :misses))
    if by_team.any(prospect => prospect.has_open_tie()) { shows_open_tie = true }
  }

  shows_open_tie
}
