// What teams play for, such as a bye.

// A run of seeds that includes both ends.
pub data Seeds { first: Int, last: Int } where 1 <= first <= last

pub data Prize { name: Text, seeds: Seeds }

pub type Outcome = gets | open_tie | misses

// `own` is a team's seed, or all those that it shares in an open tie.
pub fn Prize.outcome(self, own: Seeds) -> Outcome {
  if @seeds.first <= own.first and own.last <= @seeds.last { return :gets }
  if own.last < @seeds.first or @seeds.last < own.first { :misses } else { :open_tie }
}
