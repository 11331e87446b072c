// Phrases that the reports share.
import ./groups { Team }
import ./procedure { Position, Procedure }
import ./season { Season }
import ./seeds { Seeds }

pub fn joined(items: [Text]) -> Text {
  if items.size <= 2 { return items.join(" and ") }
  "{items[..items.size - 1].join(", ")} and {items[items.size - 1]}"
}

pub fn names(season: Season, teams: [Team]) -> Text {
  joined(teams.map(team => season.names[team]))
}

// What's shown beside a team's name.
pub fn seed_label(held: Seeds?) -> Text {
  if held is some(own) { "{own}" } else { "-" }
}

pub fn seeds_text(held: Seeds?) -> Text {
  own = held else return "no seed"
  if own.is_single() { "seed {own}" } else { "seeds {own}" }
}

pub fn step_name(procedure: Procedure, at: Position) -> Text {
  "Step {at.step + 1} for {procedure.sections[at.section].sizes}"
}

expect joined(["a"]) == "a"
expect joined(["a", "b"]) == "a and b"
expect joined(["a", "b", "c"]) == "a, b and c"
expect seeds_text(none) == "no seed"
expect seeds_text(Seeds { first: 2, last: 2 }) == "seed 2"
expect seeds_text(Seeds { first: 2, last: 4 }) == "seeds 2-4"
expect seeds_text(Seeds { first: 1, last: Int.max_value() }) == "seeds 1-{Int.max_value()}"
