// The lemmas behind the claims in ways.stet.
part of ways

// `rest` is the outcome over the earlier games, if the last one goes as `last` says.
spec fn is_after(rest: [Bool], holds: [Bool], last: Pick?) -> Bool {
  holds.size == 2 * rest.size and every earlier in 0..rest.size {
    rest[earlier]
      == ((last == :second or holds[2 * earlier]) and (last == :first or holds[2 * earlier + 1]))
  }
}

proof fn ending_in(picks: [Pick], pick: Pick, way: [Pick?], last: Pick?) {
  claim meets(picks + [pick], way + [last])
    == (meets(picks, way) and (last is none or last == pick))
  claim number(picks + [pick]) == 2 * number(picks) + if pick is :second { 1 } else { 0 }
}

proof fn guarantees_after(way: [Pick?], last: Pick?, rest: [Bool], holds: [Bool]) {
  require way.size < 64 and is_after(rest, holds, last)
  claim guarantees(way + [last], holds) == guarantees(way, rest)

  if guarantees(way + [last], holds) {
    prove every picks: List<Pick> {
      if meets(picks, way) { rest.get(number(picks)) == true }
    } by {
      ending_in(picks, :first, way, last)
      ending_in(picks, :second, way, last)
    }
  }
}

// This is the step that `find` takes. A way has fewer than 64 games, as `holds` has to fit in
// memory.
proof fn way_after(way: [Pick?], last: Pick?, rest: [Bool], both: [Bool], holds: [Bool]) {
  require way.size < 64 and is_after(rest, holds, last) and is_after(both, holds, none)
  claim is_way(way + [last], holds)
    == (is_way(way, rest) and (last is none or not is_way(way, both)))

  guarantees_after(way, last, rest, holds)
}

proof fn no_way(way: [Pick?], holds: [Bool]) {
  require way.size < 64 and not holds.has(true)
  claim not is_way(way, holds)

  prove meets(way.map(needed => needed else :first), way)
}

// Drops needless results until there are none.
proof fn meets_a_way(picks: [Pick], results: [Pick?], found: [Way], holds: [Bool]) {
  require picks.size < 64 and are_the_ways(found, holds, picks.size)
  require meets(picks, results) and guarantees(results, holds)
  claim any way in found { meets(picks, way) }
  decreases results.count(needed => needed is not none)

  needless = range_list(0, results.size).first_where(game => {
    results[game] is not none and guarantees(results.with_item_at(game, none), holds)
  })

  if needless is some(game) {
    meets_a_way(picks, results.with_item_at(game, none), found, holds)
  }
}
