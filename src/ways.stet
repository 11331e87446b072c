// Finds the ways to an outcome. A way is a set of results that guarantees the outcome, and from
// which no result can be dropped. In logic, these are a Boolean function's prime implicants.
import ./combinations { Pick }

// An item for each game left, which is none if that game can go either way.
pub type Way = List<Pick?>

// `holds` says which combinations have the outcome, in the order of the list. A way either leaves
// the last game free, and is a way to the outcome after both of its results, or else it needs one
// result, and is a way after that one alone.
pub fn find(holds: [Bool], game_count: Size) -> List<Way> {
  proved require holds.size == 1 << game_count

  if not holds.has(true) { return [] }
  if not holds.has(false) { return [List.filled(game_count, none)] }

  half = holds.size / 2
  after_first = List.filled_by(half, earlier => holds[2 * earlier])
  after_second = List.filled_by(half, earlier => holds[2 * earlier + 1])
  after_both = List.filled_by(half, earlier => after_first[earlier] and after_second[earlier])

  free = find(after_both, game_count - 1)
  var found = free.map(way => way + [none])
  for (pick, after_pick) in [(Pick.first, after_first), (Pick.second, after_second)] {
    // One result is seldom a help in some combinations and a harm in others, so this saves most of
    // the work.
    if after_pick == after_both { continue }

    known = Set.of(free)
    for way in find(after_pick, game_count - 1) {
      if not known.has(way) { found.push(way + [pick]) }
    }
  }

  found
}
