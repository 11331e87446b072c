// Runs the command to check the warning about unequal numbers of games.
import random
import server/scenarios { CommandResult, run_command }
import /src/audit { warning }
import /src/runs { check_last_weekend, refused, with_files }
import /src/samples { head_to_head, stale_fixture }
import /src/worlds { World, round_robin }

test "a vs line that's left in after its result is warned about" with scenarios {
  stdout = """
    Seeding so far, with 1 game left

    Seed  Team  Record  Decided by
       1  Elm      2-0  Conference record
       2  Ash      1-1  Conference record
       3  Oak      0-2  Conference record

    Seed 1: Elm (2-0)
      No other team has a conference percentage of 1.

    Seed 2: Ash (1-1)
      No other team has a conference percentage of 1/2.

    Seed 3: Oak (0-2)
      No other team has a conference percentage of 0.

    Games left

    Game  A             B
       1  Ash over Elm  Elm over Ash

    Seeding for each combination of winners

    A: Ash over Elm
      1-2 Ash = Elm (unbroken tie), 3 Oak

    B: Elm over Ash
      1 Elm, 2 Ash, 3 Oak

    Possible seeds (and in how many combinations)

    Elm  1 (1), tied 1-2 (1)
    Ash  tied 1-2 (1), 2 (1)
    Oak  3 (2)

    """

  stderr = warning("3 for Ash and Elm; 2 for Oak")
  with_files(head_to_head, stale_fixture, () => {
    expect run_command("p r") == CommandResult { stdout, stderr }
  })
}

test "--explain gives the warning too, unless its code is refused" with scenarios {
  stdout = """
    Seeding for A: Ash over Elm

    Seed  Team  Record  Decided by
     1-2  Ash      2-1  UNBROKEN TIE
     1-2  Elm      2-1  UNBROKEN TIE
       3  Oak      0-2  Conference record

    Seeds 1-2: Ash (2-1) and Elm (2-1)
      Ash and Elm share a conference percentage of 2/3.
      Step 1 for any tie: record among tied teams
        Ash 1-1 (1/2), Elm 1-1 (1/2).
        Nobody separates.
      UNBROKEN TIE: the procedure has no more steps. No winner is picked.

    Seed 3: Oak (0-2)
      No other team has a conference percentage of 0.

    """

  stderr = warning("3 for Ash and Elm; 2 for Oak")
  with_files(head_to_head, stale_fixture, () => {
    expect run_command("p r --explain A") == CommandResult { exit_code: 1, stdout, stderr }
    expect run_command("p r --explain AB")
      == refused("--explain needs 1 letter: A or B for each game left")
  })
}

test "the warning names a team that has no games" with scenarios {
  season = "teams: Oak, Elm, Ash\nOak 71, Elm 64\nOak 71, Elm 64\nElm beat Oak\n"
  stdout = """
    Final seeding

    Seed  Team  Record  Decided by
       1  Oak      2-1  Conference record
       2  Elm      1-2  Conference record
       3  Ash      0-0  Conference record

    Seed 1: Oak (2-1)
      No other team has a conference percentage of 2/3.

    Seed 2: Elm (1-2)
      No other team has a conference percentage of 1/3.

    Seed 3: Ash (0-0)
      No other team has a conference percentage of 0.

    """

  stderr = warning("3 for Elm and Oak; 0 for Ash")
  with_files(head_to_head, season, () => {
    expect run_command("p r") == CommandResult { stdout, stderr }
  })
}

test "--scenarios gives the warning, and isn't troubled by a tie within a prize" with scenarios {
  stdout = """
    Scenarios, with 1 game left

    Final (seeds 1-2)
      Clinched: Ash and Elm
      Out: Oak

    """

  stderr = warning("3 for Ash and Elm; 2 for Oak")
  with_files("prize Final: seeds 1-2\n{head_to_head}", stale_fixture, () => {
    expect run_command("p r --scenarios") == CommandResult { stdout, stderr }
  })
}

test "a round robin is warned about once any game is doubled or lost" with scenarios {
  var rng = random.new(each(0..20))
  whole = round_robin(edit rng)
  game = whole.games[0]
  slips = [
    World { ..whole, games: whole.games + [game] },
    World { ..whole, fixtures: [game] },
    World { ..whole, games: whole.games[1..] },
  ]

  with_files(head_to_head, whole.with_games_left(edit rng, 2).results_text(edit rng), () => {
    expect run_command("p r").stderr == ""
    for slip in slips {
      check_last_weekend(slip, edit rng)
      expect run_command("p r").stderr.starts_with("tiebreak: warning: ")
    }
  })
}
