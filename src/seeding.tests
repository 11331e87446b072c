import random
import ./audit { expect_report }
import ./place { waiting_circle }
import ./procedure_file
import ./report { seeding_report }
import ./results_file
import ./samples { interlocked_ties, order, three_way_tie }
import ./worlds { World, random_world, tangled_world, world_for_round }

const among = "record among tied teams"
const one_step = "for any tie:\n1. {among}"

test "percentage comes first, and not the number of wins" {
  expect order(one_step, "AC BC BC BC CB") == "A B C"
}

test "head to head breaks a tie between different records with one percentage" {
  expect order(one_step, "BA CB AD AD CA") == "C B A D"
}

test "a tie that no step breaks stays a tie" {
  expect order(one_step, "AB BC CA") == "ABC"
  expect order(one_step, "A?B") == "AB"
}

test "a tie with no section stays a tie" {
  expect order("for 2 teams:\n1. {among}", three_way_tie) == "D ABC E"
}

test "the rest of a tie goes on, unless it's told to go back" {
  expect order(one_step, three_way_tie) == "D C AB E"
  action = each("start over", "repeat this step")
  expect order("{one_step}\nwhen a team separates, {action}", three_way_tie) == "D C B A E"
  expect order("{one_step}\nwhen 3 or more teams remain, {action}", three_way_tie) == "D C AB E"
}

test "an instruction that's indented with no-break spaces is only for its own step" {
  procedure = "{one_step}\n2. ranking Draw\n\u{a0}\u{a0}when a team separates, start over"
  expect order(procedure, three_way_tie) == "D C AB E"
}

test "a later step counts only the games of the teams that are still tied" {
  expect order("{one_step}\n2. {among}", three_way_tie) == "D C B A E"
}

test "starting over changes section, and repeating doesn't" {
  section = "for 3 teams:\n1. {among}\nwhen a team separates"
  expect order("{section}, start over", three_way_tie) == "D C AB E"
  expect order("{section}, start over\nfor 2 teams:\n1. {among}", three_way_tie) == "D C B A E"
  expect order("{section}, repeat this step", three_way_tie) == "D C B A E"
}

test "a team that met none of the others isn't put below them" {
  expect order(one_step, "AB DA BE CE DC") == "D ABC E"
}

test "a step can ask for a full or an even schedule" {
  without_a_and_c = "AB BC DA CE"
  expect order(one_step, without_a_and_c) == "D A B C E"
  expect order("{one_step}, if all have met", without_a_and_c) == "D ABC E"
  expect order("{one_step}, if all have met", three_way_tie) == "D C AB E"
  expect order("{one_step}, if all have met equally often", three_way_tie) == "D ABC E"
}

const each_higher = "record against each higher finisher"
const each_other = "record against each other team"

fn steps(tests: [Str]) -> Text {
  var text = "for any tie:"
  for index, wording in tests { text.add("\n{index + 1}. {wording}") }
  text
}

test "a walk stops at the highest opponent that separates, and a combined record doesn't" {
  // C and D are 2-2. C beat A and lost twice to B, and D lost to A and beat B twice.
  games = "CA BC BC CE AD DB DB ED AE AE AE BE"
  expect order(steps([each_higher]), games) == "A B C D E"
  expect order(steps(["record against all higher finishers"]), games) == "A B D C E"
}

test "a walk passes an opponent that one of the teams hasn't played" {
  expect order(steps([each_higher]), "AC CB BD DE BE") == "A B C D E"
}

test "a tie for first has no higher finishers, but it has other teams" {
  games = "AC CB DA BD AE BE ED"
  expect order(steps([each_higher, "record against all higher finishers"]), games) == "AB C D E"
  expect order(steps([each_other]), games) == "A B C D E"
}

test "a team that has left a tie upward is a higher finisher for the rest" {
  // C is 4-2 against the other two, of whom A took two games from C and B took none.
  games = "CA AC AC CB CB CB BA BA CD DC DC DC AD BD DE DE"
  expect order(steps([among]), games) == "D C AB E"
  expect order(steps([among, each_higher]), games) == "D C A B E"
}

test "ties that need each other's order both stay open, and try no later step" {
  expect order(steps([each_other]), interlocked_ties) == "AB CD E"
  expect order(steps([each_other, among]), "{interlocked_ties} CD DE EC") == "AB CD E"
}

test "a tie waits for a lower one to be broken, and then goes on" {
  expect order(steps([among, each_other]), "{interlocked_ties} CD DE EC") == "A B C D E"
  expect order(steps([among, each_other]), "{interlocked_ties} DC CE ED") == "B A D C E"
}

test "an open tie holds up another only if its order matters" {
  expect order(steps([each_higher]), interlocked_ties) == "AB CD E"
  expect order(steps([each_higher]), "CA CB AD BD AE BE EC EC DE DE") == "AB C D E"
}

test "opponents that are taken together stay so after their own tie is broken" {
  games = "{interlocked_ties} AB BE EA"
  expect order(steps([among, each_higher]), games) == "A B D C E"
  expect order(steps([among, "{each_higher}, taking ties together"]), games) == "A B CD E"
}

// Checks one conference against the model, whose seeds use neither names nor line order.
fn checked_seeding(world: World, edit rng: random.Rng) -> (List<Place>, Text) {
  procedure = procedure_file.parse(world.procedure_text(edit rng))
  season = results_file.parse(world.results_text(edit rng))
  places = seed(procedure, season)
  report = seeding_report(procedure, season, places)
  expect_report(world, report)

  reordered = results_file.parse(world.results_text(edit rng))
  expect seeding_report(procedure, reordered, seed(procedure, reordered)) == report
  (places, report)
}

const rare_phrases: List<Text> = [
  "The answer is the same in any order of",
  "The results are circular",
  "have met more often than others",
  "haven't met",
  "There are no such teams",
  "is No. 14",
  "repeat this step.",
  "for 5 or more teams",
  "has no section for",
  "has no more steps",
  "it waits for that ranking",
  "it waits on the tie of",
]

test "the seeds and their reasoning match the model's, whatever the names and the file's order" {
  set_time_limit(120s)
  var rng = random.new(1), circles = 0, restarts = 0, unseen = copy rare_phrases
  for _ in 0..10_000 {
    (places, report) = checked_seeding(random_world(edit rng), edit rng)
    unseen.retain(phrase => not report.contains(phrase))
    if waiting_circle(places, 0) is not none { circles += 1 }
    if places.any(own => own.trail.any(turn => turn.action == :start_over)) { restarts += 1 }
  }

  // The rarer paths have to be reached, or the comparison would show little.
  expect circles >= 20
  expect restarts >= 200
  expect unseen == []
}

test "ties that wait on each other match the model's, in circles of every length" {
  set_time_limit(120s)
  var rng = random.new(2), by_length = Map<Int, Int>(), outside = 0
  for _ in 0..2000 {
    (places, _) = checked_seeding(tangled_world(edit rng), edit rng)
    for index, own in places {
      if waiting_circle(places, index) is some(others) {
        by_length.increment(others.size + 1)
      } else if own.status is :waiting(_, _) {
        outside += 1
      }
    }
  }

  for length in 2..=4 { expect (by_length.get(length) else 0) >= 20 }
  expect outside >= 20
}

test "the seeds and their reasoning match the model's when some teams are ineligible" {
  set_time_limit(120s)
  var rng = random.new(3)
  var unseen: List<Text> = [
    "takes no seed",
    "tied for no seed",
    "tied for seed ",
    "tied for seeds",
    "the only eligible team",
  ]
  for round in 0..3000 {
    world = world_for_round(edit rng, round).with_ineligible(edit rng)
    (_, report) = checked_seeding(world, edit rng)
    unseen.retain(phrase => not report.contains(phrase))
  }

  expect unseen == []
}

// Each row of the table, as its seed and the rest of its words.
fn table_rows(procedure: Procedure, season: Season) -> List<(Text, Text)> {
  report = seeding_report(procedure, season, seed(procedure, season))
  report.lines()[1..=season.names.size].map(line => {
    words = line.words().list()
    ("{words[0]}", words[1..].join(" "))
  })
}

// This uses no model: it compares the table with the one for the same file without its marks.
test "marking teams changes only the table's seeds, and leaves no gap" (start: u32) {
  var rng = random.new(start)
  world = random_world(edit rng).with_ineligible(edit rng)
  procedure = procedure_file.parse(world.procedure_text(edit rng))
  unmarked = World { ..world, ineligible: [] }
  before = table_rows(procedure, results_file.parse(unmarked.results_text(edit rng)))
  after = table_rows(procedure, results_file.parse(world.results_text(edit rng)))
  expect after.map(row => row.1) == before.map(row => row.1)

  for (label, rest) in after {
    expect (label == "-") == world.ineligible.any(team => rest.starts_with(world.names[team]))
  }

  var next = 1
  for sharing in after.map(row => row.0).filter(label => label != "-").chunks_by(label => label) {
    expect sharing[0]
      == if sharing.size == 1 { "{next}" } else { "{next}-{next + sharing.size - 1}" }
    next += sharing.size
  }
}

// With `stet test --for`, this goes on to conferences that no earlier run has seen.
test "any drawn conference matches the model" (start: u32) {
  var rng = random.new(start)
  _ = checked_seeding(random_world(edit rng), edit rng)
  _ = checked_seeding(tangled_world(edit rng), edit rng)
  _ = checked_seeding(random_world(edit rng).with_ineligible(edit rng), edit rng)
}
