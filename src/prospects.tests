import ./procedure_file
import ./results_file
import ./samples { interlocked_ties, results }

// Returns each team's prospect of the seeds, in a procedure that has one step.
fn prospects_of(seeds: Str, step: Str, games: Str) -> List<Prospect> {
  procedure = procedure_file.parse("prize P: {seeds}\nfor any tie:\n1. {step}")
  season = results_file.parse(results(games))
  all_seeds = seeds_by_combination(procedure, season)
  season.teams().map(team => prospect(procedure.prizes[0], team, all_seeds, season.remaining.size))
}

test "a circular test shares a prize as an unbroken tie does" {
  // Either way, A and B share seeds 1-2, and C and D share seeds 3-4.
  step = each("record against each other team", "record among tied teams")
  expect prospects_of("seeds 1-3", step, interlocked_ties) == [
    :settled(:gets),
    :settled(:gets),
    :settled(:open_tie),
    :settled(:open_tie),
    :settled(:misses),
  ]
}

test "a tie can reach past both ends of a prize" {
  expect prospects_of("seed 2", "record among tied teams", "AB BC CA")
    == List.filled(3, Prospect.settled(:open_tie))
}

test "a prize that depends on the games left has its counts and ways" {
  all_level = Chance { count: 1, ways: [[:first, :first]] }
  expect prospects_of("seed 1", "record among tied teams", "AB B?C C?A") == [
    :undecided(Chance { count: 2, ways: [[none, :second]] }, all_level),
    :undecided(Chance { count: 0, ways: [] }, all_level),
    :undecided(Chance { count: 1, ways: [[:second, :first]] }, all_level),
  ]
}
