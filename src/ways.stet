// Finds the ways to an outcome. A way is a set of results that guarantees the outcome, and from
// which no result can be dropped. In logic, these are a Boolean function's prime implicants.
part proofs/ways

import ./combinations { Pick, number }

// An item for each game left, which is none if that game can go either way.
pub type Way = List<Pick?>

// The combination has each of the way's results.
pub spec fn meets(picks: [Pick], way: [Pick?]) -> Bool {
  picks.size == way.size
    and every game in 0..way.size { way[game] is none or way[game] == picks[game] }
}

// Here and below, `holds` says which combinations have the outcome, in the order of the list.
pub spec fn guarantees(way: [Pick?], holds: [Bool]) -> Bool {
  every picks: List<Pick> {
    if meets(picks, way) { holds.get(number(picks)) == true }
  }
}

pub spec fn is_way(way: [Pick?], holds: [Bool]) -> Bool {
  guarantees(way, holds) and every game in 0..way.size {
    way[game] is none or not guarantees(way.with_item_at(game, none), holds)
  }
}

// `found` has each way to the outcome, and nothing else.
pub spec fn are_the_ways(found: [Way], holds: [Bool], game_count: Int) -> Bool {
  every way: Way {
    found.has(way) == (way.size == game_count and is_way(way, holds))
  }
}

// A combination has the outcome if and only if it meets one of the ways.
pub proof fn ways_decide(picks: [Pick], found: [Way], holds: [Bool]) {
  require holds.size == 1 << picks.size and are_the_ways(found, holds, picks.size)
  claim holds[number(picks)] == any way in found { meets(picks, way) }

  if holds[number(picks)] {
    results = picks.map(pick => some(pick))
    meets_a_way(picks, results, found, holds)
  }
}

// A way either leaves the last game free, and is a way to the outcome after both of its results, or
// else it needs one result, and is a way after that one alone.
pub fn find(holds: [Bool], game_count: Size) -> List<Way> {
  proved require holds.size == 1 << game_count
  claim are_the_ways(result, holds, game_count)

  if not holds.has(true) {
    prove every way: Way {
      if way.size == game_count { not is_way(way, holds) }
    } by {
      no_way(way, holds)
    }

    return []
  }

  if not holds.has(false) { return [List.filled(game_count, none)] }

  half = holds.size / 2
  after_first = List.filled_by(half, earlier => holds[2 * earlier])
  after_second = List.filled_by(half, earlier => holds[2 * earlier + 1])
  after_both = List.filled_by(half, earlier => after_first[earlier] and after_second[earlier])

  free = find(after_both, game_count - 1)
  if_first = needing(after_first, after_both, free, game_count - 1)
  if_second = needing(after_second, after_both, free, game_count - 1)
  found = followed_by(free, none) + followed_by(if_first, :first) + followed_by(if_second, :second)

  // The three lists are the three cases of `way_after`, one for each thing that a way can ask of
  // the last game.
  prove is_after(after_both, holds, none)
    and is_after(after_first, holds, :first)
    and is_after(after_second, holds, :second)
  prove every way: Way {
    if way.size == game_count { found.has(way) == is_way(way, holds) }
  } by {
    spec earlier = way[..game_count - 1]
    way_after(earlier, none, after_both, after_both, holds)
  }

  found
}

// Returns the ways after one result of the last game, except those that don't need that result.
fn needing(after_one: [Bool], after_both: [Bool], free: [Way], game_count: Size) -> List<Way> {
  proved require after_one.size == 1 << game_count and are_the_ways(free, after_both, game_count)
  claim every way: Way {
    result.has(way)
      == (way.size == game_count and is_way(way, after_one) and not is_way(way, after_both))
  }

  // One result is seldom a help in some combinations and a harm in others, so this saves most of
  // the work.
  if after_one == after_both { return [] }

  known = Set.of(free)
  find(after_one, game_count).filter(way => not known.has(way))
}

fn followed_by(earlier: [Way], last: Pick?) -> List<Way> {
  claim every way: Way {
    result.has(way)
      == (way.size > 0 and way[way.size - 1] == last and earlier.has(way[..way.size - 1]))
  }

  earlier.map(way => way + [last])
}
