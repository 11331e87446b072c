// A place in the standings, and the reasoning that led to it.
import ./groups { Group, Team }
import ./procedure { Action, Position }
import ./season { Record }
import ./seeds { Seeds }

pub type Records = Map<Team, Record>

// One thing that a test looked at.
pub type Evidence =
  | among_tied(Records)
  | never_met(Team, Team)
  | met_unequally
  | against(Group, Records)
  | ranked(Map<Team, Int>)
  | no_opponents
  | any_order(Group)  // These opponents are tied, but each order of them gives the same verdict.

pub type Verdict =
  | level
  | separated(List<Group>)
  | needs_order(Group)          // The answer depends on how this other tie is broken.
  | needs_ranking(Text, Group)  // The results don't say where these teams are in this ranking.

pub data Finding { evidence: List<Evidence>, verdict: Verdict }

// One step, run on one tie.
pub data Turn {
  position: Position,
  teams: Group,
  seeds: Seeds?,  // Those that the teams are tied for.
  finding: Frozen<Finding>,
  action: Action? = none,  // What this place was told to do, if the step left it in a smaller tie.
}

pub type Status =
  | alone
  | due(Position)
  | waiting(Position, Group)
  | unranked
  | no_section
  | out_of_steps

// One team, or several that are tied. The eligible ones share a run of seeds.
pub data Place {
  teams: Group,
  tier: Size,  // Places have the same tier if they have the same conference percentage.
  trail: List<Turn>,
  status: Status,
}

pub fn Place.is_tie(self) -> Bool { @teams.size > 1 }

// If the tie at `index` waits on itself through other ties, returns those, in the order that each
// waits on the next.
pub fn waiting_circle(places: [Place], index: Size) -> List<Group>? {
  var chain = List<Group>(), current = index
  while places[current].status is :waiting(_, awaited) and not chain.has(awaited) {
    if awaited == places[index].teams { return chain }
    chain.push(awaited)
    current = places.find_where(other => other.teams == awaited)
      else panic("in a finished seeding, a tie only waits on one that's still whole")
  }

  none
}
