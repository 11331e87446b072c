// A tiebreaking procedure, as the officials wrote it.
import ./prize { Prize }
import ./trails { direction }

// The sizes of tie that a section or an instruction is for.
pub type Sizes = exactly(Int) | at_least(Int)

pub const any_size = Sizes.at_least(2)

pub fn Sizes.has(self, size: Int) -> Bool {
  match self {
    :exactly(count) => size == count
    :at_least(count) => size >= count
  }
}

pub fn Sizes.covers(self, other: Sizes) -> Bool {
  match other {
    :exactly(count) => @has(count)
    :at_least(count) => self is :at_least(_) and @has(count)
  }
}

pub Sizes is Shown {
  fn text(self) -> Text {
    match self {
      :exactly(count) => "{count} teams"
      :at_least(2) => "any tie"
      :at_least(count) => "{count} or more teams"
    }
  }
}

// How often the tied teams must have met, for their record among themselves to count.
pub type Meetings = any_number | at_least_once | equally_often

// How far down the standings a walk goes.
pub type Reach = higher_finishers | other_teams

// How a walk meets opponents who are tied themselves: one by one as they finish, or as one
// opponent for each conference percentage, however that tie is broken.
pub type TiedOpponents = one_by_one | together

pub type Test = among_tied(Meetings) | higher_combined | walk(Reach, TiedOpponents) | ranking(Text)

// What a group that's still tied does after a step has separated it from other teams.
pub table Action | wording: Str {
  start_over     | "start over"
  repeat_step    | "repeat this step"
  go_on          | "go on"
}

pub data Instruction { remaining: Sizes, action: Action }
pub data Step { wording: Text, test: Test, instructions: List<Instruction> = [] }
pub data Section { sizes: Sizes, steps: List<Step> = [], instructions: List<Instruction> = [] }
pub data Procedure { sections: List<Section>, prizes: List<Prize> }

// A step that's past the end of its section means that the section has run out.
pub data Position { section: Size, step: Size }

pub fn Position.next(self) -> Position { Position { ..self, step: @step + 1 } }

// Returns none if no section is for a tie of this size.
pub fn Procedure.start(self, size: Int) -> Position? {
  section = try @sections.find_where(candidate => candidate.sizes.has(size))
  Position { section, step: 0 }
}

pub fn Procedure.step(self, at: Position) -> read Step? { @sections[at.section].steps.get(at.step) }

// The step's own instructions come before those of its section.
pub fn Procedure.action_after(self, at: Position, remaining: Int) -> Action {
  claim result == direction(self, at, remaining)

  section = @sections[at.section]
  for instruction in section.steps[at.step].instructions + section.instructions {
    if instruction.remaining.has(remaining) { return instruction.action }
  }

  :go_on
}
