// These tests run the real main on a simulated machine.
import server/scenarios { CommandResult, run_command, start_command }
import ./samples { results, three_way_tie }

const restarting = """
  for 2 teams:
    1. record among tied teams
  for 3 teams:
    1. record among tied teams, if all have met
    when a team separates, start over
  """

// Runs the scene with the procedure in the file p, and the results in the file r.
fn with_files(procedure: Str, season: Str, scene: fn()) {
  scenarios.run(main, autostart: false, files: [("p", procedure), ("r", season)], scene)
}

test "every seed is explained" with scenarios {
  stdout = """
    Final seeding

    Seed  Team  Record  Decided by
       1  D        8-5  Conference record
       2  C        4-4  Step 1 for 3 teams
       3  B        4-4  Step 1 for 2 teams
       4  A        4-4  Step 1 for 2 teams
       5  E        0-3  Conference record

    Seed 1: D (8-5)
      No other team has a conference percentage of 8/13.

    Seed 2: C (4-4)
      A, B and C share a conference percentage of 1/2.
      Step 1 for 3 teams: record among tied teams, if all have met
        A 2-3 (2/5), B 2-3 (2/5), C 3-1 (3/4).
        C takes seed 2; A and B stay tied for seeds 3-4.

    Seed 3: B (4-4)
      A, B and C share a conference percentage of 1/2.
      Step 1 for 3 teams: record among tied teams, if all have met
        A 2-3 (2/5), B 2-3 (2/5), C 3-1 (3/4).
        C takes seed 2; A and B stay tied for seeds 3-4.
        A and B start over.
      Step 1 for 2 teams: record among tied teams
        A 1-2 (1/3), B 2-1 (2/3).
        B takes seed 3; A takes seed 4.

    Seed 4: A (4-4)
      A, B and C share a conference percentage of 1/2.
      Step 1 for 3 teams: record among tied teams, if all have met
        A 2-3 (2/5), B 2-3 (2/5), C 3-1 (3/4).
        C takes seed 2; A and B stay tied for seeds 3-4.
        A and B start over.
      Step 1 for 2 teams: record among tied teams
        A 1-2 (1/3), B 2-1 (2/3).
        B takes seed 3; A takes seed 4.

    Seed 5: E (0-3)
      No other team has a conference percentage of 0.

    """

  with_files(restarting, results(three_way_tie), () => {
    expect run_command("p r") == CommandResult { stdout }
  })
}

fn expect_open_tie(procedure: Str, season: Str, phrases: [Str]) {
  with_files(procedure, season, () => {
    run = run_command("p r")
    expect run.exit_code == 1
    for phrase in phrases { expect run.stdout.contains(phrase) }
  })
}

test "an unbroken tie shares its seeds, and says why" with scenarios {
  expect_open_tie(restarting, results("AB BC DA CE"), [
    " 2-4  B        1-1  UNBROKEN TIE\n",
    "Seeds 2-4: A (1-1), B (1-1) and C (1-1)\n",
    "It doesn't apply: A and C haven't met.\n",
    "UNBROKEN TIE: the procedure has no more steps. No winner is picked.\n",
  ])
  expect_open_tie(restarting, results("AB BC CD DA"), ["has no section for 4 teams."])
  expect_open_tie(restarting, results("AC BC"), ["B no games, so they can't be compared."])
}

fn refused(message: Str) -> CommandResult {
  CommandResult { exit_code: 2, stderr: "tiebreak: {message}\n" }
}

test "bad input is refused, with its file and line" with scenarios {
  with_files(restarting, "teams: A, B\nA beat A", () => {
    expect run_command("p r") == refused("r:2: a team can't play itself")
    expect run_command("p x") == refused("x: no such file or folder")
    expect run_command("r p").stderr.starts_with("tiebreak: r:1: expected a heading")
    expect run_command("p").exit_code == 2
  })
}

test "a reader that goes away ends the tool with 141" with scenarios {
  with_files(restarting, results("AB"), () => {
    process = start_command("p r")
    process.close_output()
    expect process.wait_for_exit(1m) == 141
  })
}
