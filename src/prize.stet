// What teams play for, such as a bye.

// A run of seeds that includes both ends.
pub data Seeds { first: Int, last: Int } where 1 <= first <= last

spec fn Seeds.has(self, seed: Int) -> Bool { @first <= seed <= @last }

pub data Prize { name: Text, seeds: Seeds }

pub type Outcome = gets | open_tie | misses

// `own` is a team's seed, or all those that it shares in an open tie.
pub fn Prize.outcome(self, own: Seeds) -> Outcome {
  // A team gets the prize, or misses it, just when that's so however its tie is broken.
  claim (result is :gets) == every seed in own.first..=own.last { @seeds.has(seed) }
  claim (result is :misses) == every seed in own.first..=own.last { not @seeds.has(seed) }

  if @seeds.first <= own.first and own.last <= @seeds.last { return :gets }
  if own.last < @seeds.first or @seeds.last < own.first { return :misses }
  prove @seeds.has(max(own.first, @seeds.first))
  :open_tie
}
