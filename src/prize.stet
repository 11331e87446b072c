// What teams play for, such as a bye.
import ./seeds { Seeds }

pub data Prize { name: Text, seeds: Seeds }

pub type Outcome = gets | open_tie | misses

// `held` is a team's seed, or all those that it shares in an open tie, or none if it takes no seed.
pub fn Prize.outcome(self, held: Seeds?) -> Outcome {
  claim if held is none { result is :misses }

  // A team gets the prize, or misses it, just when that's so however its tie is broken.
  claim if held is some(own) {
    (result is :gets) == every seed in own.first..=own.last { @seeds.has(seed) }
  }

  claim if held is some(own) {
    (result is :misses) == every seed in own.first..=own.last { not @seeds.has(seed) }
  }

  own = held else return :misses
  if @seeds.first <= own.first and own.last <= @seeds.last { return :gets }
  if own.last < @seeds.first or @seeds.last < own.first { return :misses }
  prove @seeds.has(max(own.first, @seeds.first))
  :open_tie
}
