// The report on one seeding: a table, and then the reasoning for each seed.
import unicode
import ./place { Place, waiting_circle }
import ./procedure { Procedure }
import ./reasoning
import ./season { Season }
import ./seeds { SeedsByTeam }
import ./wording { seed_label, step_name }

fn decided_by(procedure: Procedure, places: [Place], index: Size) -> Text {
  own = places[index]
  if waiting_circle(places, index) is not none { return "CIRCULAR TEST" }
  if own.is_tie() { return "UNBROKEN TIE" }
  turn = own.trail.last() else return "Conference record"
  step_name(procedure, turn.position)
}

fn seed_table(procedure: Procedure, season: Season, places: [Place], held: SeedsByTeam) -> Text {
  var rows: List<List<Text>> = [["Seed", "Team", "Record", "Decided by"]]
  for index, own in places {
    reason = decided_by(procedure, places, index)
    for team in own.teams {
      label = seed_label(held[team])
      rows.push([label, season.names[team], "{season.conference_record(team)}", reason])
    }
  }

  unicode.format_table(rows, [:right, :left, :right])
}

pub fn seeding_report(procedure: Procedure, season: Season, places: [Place]) -> Text {
  held = seeds.by_team(season, places)
  var text = seed_table(procedure, season, places, held)
  for index in 0..places.size {
    text.add("\n{reasoning.explain(procedure, season, places, index, held)}")
  }

  text
}
