// Phrases that the reports share.
import ./groups { Team }
import ./procedure { Position, Procedure }
import ./season { Season }

pub fn joined(items: [Text]) -> Text {
  if items.size <= 2 { return items.join(" and ") }
  "{items[..items.size - 1].join(", ")} and {items[items.size - 1]}"
}

pub fn names(season: Season, teams: [Team]) -> Text {
  joined(teams.map(team => season.names[team]))
}

pub fn seed_range(first: Int, count: Int) -> Text {
  if count == 1 { "{first}" } else { "{first}-{first + (count - 1)}" }
}

// What's shown beside a team's name, if the seeds of its place begin at `first`.
pub fn seed_label(season: Season, team: Team, first: Int, count: Int) -> Text {
  if season.is_eligible(team) { seed_range(first, count) } else { "-" }
}

pub fn seeds_text(first: Int, count: Int) -> Text {
  if count == 0 { return "no seed" }
  "{if count == 1 { "seed" } else { "seeds" }} {seed_range(first, count)}"
}

pub fn step_name(procedure: Procedure, at: Position) -> Text {
  "Step {at.step + 1} for {procedure.sections[at.section].sizes}"
}

expect joined(["a"]) == "a"
expect joined(["a", "b"]) == "a and b"
expect joined(["a", "b", "c"]) == "a, b and c"
expect seeds_text(2, 0) == "no seed"
expect seeds_text(2, 1) == "seed 2"
expect seeds_text(2, 3) == "seeds 2-4"
expect seeds_text(1, Int.max_value()) == "seeds 1-{Int.max_value()}"
