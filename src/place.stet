// A place in the standings, and the reasoning that led to it.
import ./groups { Group, Team }
import ./procedure { Action, Position }
import ./season { Record }

pub type Records = Map<Team, Record>

// One thing that a test looked at.
pub type Evidence = among_tied(Records) | never_met(Team, Team) | met_unequally

pub type Verdict = level | separated(List<Group>)
pub data Finding { evidence: List<Evidence>, verdict: Verdict }

// One step, run on one tie.
pub data Turn {
  position: Position,
  teams: Group,
  first_seed: Int,
  finding: Frozen<Finding>,
  action: Action? = none,  // What this place was told to do, if the step left it in a smaller tie.
}

pub type Status = seeded | due(Position) | no_section | out_of_steps

// One team with its seed, or several that share a run of seeds.
pub data Place { teams: Group, trail: List<Turn>, status: Status }

pub fn Place.is_tie(self) -> Bool { @teams.size > 1 }

pub fn first_seed(places: [Place], index: Size) -> Int {
  1 + places[..index].sum(above => above.teams.size)
}
