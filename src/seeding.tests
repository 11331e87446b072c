import ./samples { order, three_way_tie }

const among = "record among tied teams"
const one_step = "for any tie:\n1. {among}"

test "percentage comes first, and not the number of wins" {
  expect order(one_step, "AC BC BC BC CB") == "A B C"
}

test "head to head breaks a tie between different records with one percentage" {
  expect order(one_step, "BA CB AD AD CA") == "C B A D"
}

test "a tie that no step breaks stays a tie" {
  expect order(one_step, "AB BC CA") == "ABC"
  expect order(one_step, "A?B") == "AB"
}

test "a tie with no section stays a tie" {
  expect order("for 2 teams:\n1. {among}", three_way_tie) == "D ABC E"
}

test "the rest of a tie goes on, unless it's told to go back" {
  expect order(one_step, three_way_tie) == "D C AB E"
  action = each("start over", "repeat this step")
  expect order("{one_step}\nwhen a team separates, {action}", three_way_tie) == "D C B A E"
  expect order("{one_step}\nwhen 3 or more teams remain, {action}", three_way_tie) == "D C AB E"
}

test "a later step counts only the games of the teams that are still tied" {
  expect order("{one_step}\n2. {among}", three_way_tie) == "D C B A E"
}

test "starting over changes section, and repeating doesn't" {
  section = "for 3 teams:\n1. {among}\nwhen a team separates"
  expect order("{section}, start over", three_way_tie) == "D C AB E"
  expect order("{section}, start over\nfor 2 teams:\n1. {among}", three_way_tie) == "D C B A E"
  expect order("{section}, repeat this step", three_way_tie) == "D C B A E"
}

test "a team that met none of the others isn't put below them" {
  expect order(one_step, "AB DA BE CE DC") == "D ABC E"
}

test "a step can ask for a full or an even schedule" {
  without_a_and_c = "AB BC DA CE"
  expect order(one_step, without_a_and_c) == "D A B C E"
  expect order("{one_step}, if all have met", without_a_and_c) == "D ABC E"
  expect order("{one_step}, if all have met", three_way_tie) == "D C AB E"
  expect order("{one_step}, if all have met equally often", three_way_tie) == "D ABC E"
}
