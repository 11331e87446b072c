// Runs the command to check that each report passes over the ineligible teams.
import server/scenarios { CommandResult, run_command, write_file }
import /src/audit { warning }
import /src/runs { expect_open_tie, refused, with_files }
import /src/samples {
  example_procedure, example_results, head_to_head, restarting, results, two_games_left,
}

const full_procedure = """
  for any tie:
    1. record among tied teams
    2. record against each other team, taking ties together
    3. ranking Draw
    when a team separates, start over
  """

test "an ineligible team takes no seed, but its games still break a tie" with scenarios {
  season = """
    teams: Ash, Elm, Fir, Oak
    Ash beat Elm
    Ash beat Elm
    Ash beat Oak
    Oak beat Ash
    Ash beat Fir
    Ash beat Fir
    Elm beat Oak
    Oak beat Elm
    Elm beat Fir
    Elm beat Fir
    Oak beat Fir
    Fir beat Oak
    ranking Draw: Elm, Oak, Fir, Ash
    ineligible: Ash
    """

  stdout = """
    Final seeding

    Seed  Team  Record  Decided by
       -  Ash      5-1  Conference record
       1  Oak      3-3  Step 2 for any tie
       2  Elm      3-3  Step 2 for any tie
       3  Fir      1-5  Conference record

    Ineligible: Ash (5-1)
      No other team has a conference percentage of 5/6.

    Seed 1: Oak (3-3)
      Elm and Oak share a conference percentage of 1/2.
      Step 1 for any tie: record among tied teams
        Elm 1-1 (1/2), Oak 1-1 (1/2).
        Nobody separates.
      Step 2 for any tie: record against each other team, taking ties together
        Against Ash: Elm 0-2 (0), Oak 1-1 (1/2).
        Oak takes seed 1; Elm takes seed 2.

    Seed 2: Elm (3-3)
      Elm and Oak share a conference percentage of 1/2.
      Step 1 for any tie: record among tied teams
        Elm 1-1 (1/2), Oak 1-1 (1/2).
        Nobody separates.
      Step 2 for any tie: record against each other team, taking ties together
        Against Ash: Elm 0-2 (0), Oak 1-1 (1/2).
        Oak takes seed 1; Elm takes seed 2.

    Seed 3: Fir (1-5)
      No other team has a conference percentage of 1/6.

    """

  with_files(full_procedure, season, () => {
    expect run_command("p r") == CommandResult { stdout }
  })
}

test "an ineligible team takes part in a tie like any other" with scenarios {
  season = """
    ineligible: ELM
    teams: Ash, Elm, Fir, Oak, Yew
    Ash beat Elm
    Ash beat Elm
    Ash beat Fir
    Fir beat Ash
    Oak beat Ash
    Oak beat Ash
    Yew beat Ash
    Ash beat Yew
    Elm beat Fir
    Fir beat Elm
    Elm beat Oak
    Elm beat Oak
    Elm beat Yew
    Yew beat Elm
    Fir beat Oak
    Fir beat Oak
    Yew beat Fir
    Fir beat Yew
    Oak beat Yew
    Oak beat Yew
    """

  stdout = """
    Final seeding

    Seed  Team  Record  Decided by
       1  Fir      5-3  Conference record
       2  Ash      4-4  Step 1 for any tie
       -  Elm      4-4  Step 1 for any tie
       3  Oak      4-4  Step 2 for any tie
       4  Yew      3-5  Conference record

    Seed 1: Fir (5-3)
      No other team has a conference percentage of 5/8.

    Seed 2: Ash (4-4)
      Ash, Elm and Oak share a conference percentage of 1/2.
      Step 1 for any tie: record among tied teams
        Ash 2-2 (1/2), Elm 2-2 (1/2), Oak 2-2 (1/2).
        Nobody separates. The results are circular: Ash over Elm over Oak over Ash.
      Step 2 for any tie: record against each other team, taking ties together
        Against Fir: Ash 1-1 (1/2), Elm 1-1 (1/2), Oak 0-2 (0).
        Ash and Elm stay tied for seed 2; Oak takes seed 3.
        Ash and Elm start over.
      Step 1 for any tie: record among tied teams
        Ash 2-0 (1), Elm 0-2 (0).
        Ash takes seed 2; Elm takes no seed.

    Ineligible: Elm (4-4)
      Ash, Elm and Oak share a conference percentage of 1/2.
      Step 1 for any tie: record among tied teams
        Ash 2-2 (1/2), Elm 2-2 (1/2), Oak 2-2 (1/2).
        Nobody separates. The results are circular: Ash over Elm over Oak over Ash.
      Step 2 for any tie: record against each other team, taking ties together
        Against Fir: Ash 1-1 (1/2), Elm 1-1 (1/2), Oak 0-2 (0).
        Ash and Elm stay tied for seed 2; Oak takes seed 3.
        Ash and Elm start over.
      Step 1 for any tie: record among tied teams
        Ash 2-0 (1), Elm 0-2 (0).
        Ash takes seed 2; Elm takes no seed.

    Seed 3: Oak (4-4)
      Ash, Elm and Oak share a conference percentage of 1/2.
      Step 1 for any tie: record among tied teams
        Ash 2-2 (1/2), Elm 2-2 (1/2), Oak 2-2 (1/2).
        Nobody separates. The results are circular: Ash over Elm over Oak over Ash.
      Step 2 for any tie: record against each other team, taking ties together
        Against Fir: Ash 1-1 (1/2), Elm 1-1 (1/2), Oak 0-2 (0).
        Ash and Elm stay tied for seed 2; Oak takes seed 3.

    Seed 4: Yew (3-5)
      No other team has a conference percentage of 3/8.

    """

  with_files(full_procedure, season, () => {
    expect run_command("p r") == CommandResult { stdout }
  })
}

test "--explain passes over ineligible teams, who can be tied for no seed" with scenarios {
  season = """
    ineligible: Elm
    teams: Ash, Elm, Fir, Oak, Yew
    Ash beat Elm
    Ash beat Fir
    Fir beat Ash
    Oak beat Ash
    Oak beat Ash
    Yew beat Ash
    Ash beat Yew
    Elm beat Fir
    Fir beat Elm
    Elm beat Oak
    Elm beat Oak
    Elm beat Yew
    Yew beat Elm
    Fir beat Oak
    Fir beat Oak
    Yew beat Fir
    Fir beat Yew
    Oak beat Yew
    Oak beat Yew
    Elm vs Ash
    ineligible: Ash  # new to the division
    """

  stdout = """
    Seeding for B: Ash over Elm

    Seed  Team  Record  Decided by
       1  Fir      5-3  Conference record
       -  Ash      4-4  Step 1 for any tie
       -  Elm      4-4  Step 1 for any tie
       2  Oak      4-4  Step 2 for any tie
       3  Yew      3-5  Conference record

    Seed 1: Fir (5-3)
      No other team has a conference percentage of 5/8.

    Ineligible: Ash (4-4)
      Ash, Elm and Oak share a conference percentage of 1/2.
      Step 1 for any tie: record among tied teams
        Ash 2-2 (1/2), Elm 2-2 (1/2), Oak 2-2 (1/2).
        Nobody separates. The results are circular: Ash over Elm over Oak over Ash.
      Step 2 for any tie: record against each other team, taking ties together
        Against Fir: Ash 1-1 (1/2), Elm 1-1 (1/2), Oak 0-2 (0).
        Ash and Elm stay tied for no seed; Oak takes seed 2.
        Ash and Elm start over.
      Step 1 for any tie: record among tied teams
        Ash 2-0 (1), Elm 0-2 (0).
        Ash takes no seed; Elm takes no seed.

    Ineligible: Elm (4-4)
      Ash, Elm and Oak share a conference percentage of 1/2.
      Step 1 for any tie: record among tied teams
        Ash 2-2 (1/2), Elm 2-2 (1/2), Oak 2-2 (1/2).
        Nobody separates. The results are circular: Ash over Elm over Oak over Ash.
      Step 2 for any tie: record against each other team, taking ties together
        Against Fir: Ash 1-1 (1/2), Elm 1-1 (1/2), Oak 0-2 (0).
        Ash and Elm stay tied for no seed; Oak takes seed 2.
        Ash and Elm start over.
      Step 1 for any tie: record among tied teams
        Ash 2-0 (1), Elm 0-2 (0).
        Ash takes no seed; Elm takes no seed.

    Seed 2: Oak (4-4)
      Ash, Elm and Oak share a conference percentage of 1/2.
      Step 1 for any tie: record among tied teams
        Ash 2-2 (1/2), Elm 2-2 (1/2), Oak 2-2 (1/2).
        Nobody separates. The results are circular: Ash over Elm over Oak over Ash.
      Step 2 for any tie: record against each other team, taking ties together
        Against Fir: Ash 1-1 (1/2), Elm 1-1 (1/2), Oak 0-2 (0).
        Ash and Elm stay tied for no seed; Oak takes seed 2.

    Seed 3: Yew (3-5)
      No other team has a conference percentage of 3/8.

    """

  with_files(full_procedure, season, () => {
    expect run_command("p r --explain B") == CommandResult { stdout }
  })
}

test "an open tie is still reported, and gives its ineligible team no seed" with scenarios {
  stdout = """
    Final seeding

    Seed  Team  Record  Decided by
     1-2  A        1-1  UNBROKEN TIE
       -  B        1-1  UNBROKEN TIE
     1-2  C        1-1  UNBROKEN TIE

    Seeds 1-2: A (1-1) and C (1-1)
      A, B and C share a conference percentage of 1/2.
      UNBROKEN TIE: the procedure has no section for 3 teams. No winner is picked.

    Ineligible: B (1-1)
      A, B and C share a conference percentage of 1/2.
      UNBROKEN TIE: the procedure has no section for 3 teams. No winner is picked.

    """

  with_files("for 2 teams:\n1. ranking Draw", results("AB BC CA") + "ineligible: B", () => {
    expect run_command("p r") == CommandResult { exit_code: 1, stdout }
  })
}

test "an open tie is reported even if it leaves no seed in doubt" with scenarios {
  expect_open_tie(head_to_head, results("AB BA") + "ineligible: A", [
    "   -  A        1-1  UNBROKEN TIE\n   1  B        1-1  UNBROKEN TIE\n",
    "\nIneligible: A (1-1)\n",
    "\nSeed 1: B (1-1)\n",
  ])
  expect_open_tie(head_to_head, results("AB BA AC BC") + "ineligible: A, B", [
    "\nIneligible: A (2-1)\n",
    "\nIneligible: B (2-1)\n",
    "\nSeed 1: C (0-2)\n",
  ])
}

test "the only eligible team in an open tie is told that its seed is certain" with scenarios {
  season = """
    teams: Ash, Elm, Oak
    ineligible: Oak
    Ash beat Elm
    Ash beat Elm
    Ash beat Oak
    Ash beat Oak
    Elm beat Oak
    Oak beat Elm
    """

  stdout = """
    Final seeding

    Seed  Team  Record  Decided by
       1  Ash      4-0  Conference record
       2  Elm      1-3  UNBROKEN TIE
       -  Oak      1-3  UNBROKEN TIE

    Seed 1: Ash (4-0)
      No other team has a conference percentage of 1.

    Seed 2: Elm (1-3)
      Elm and Oak share a conference percentage of 1/4.
      Step 1 for any tie: record among tied teams
        Elm 1-1 (1/2), Oak 1-1 (1/2).
        Nobody separates.
      UNBROKEN TIE: the procedure has no more steps. No winner is picked.
      Elm takes seed 2 in any order, as the only eligible team in this tie.

    Ineligible: Oak (1-3)
      Elm and Oak share a conference percentage of 1/4.
      Step 1 for any tie: record among tied teams
        Elm 1-1 (1/2), Oak 1-1 (1/2).
        Nobody separates.
      UNBROKEN TIE: the procedure has no more steps. No winner is picked.

    """

  with_files(head_to_head, season, () => {
    expect run_command("p r") == CommandResult { exit_code: 1, stdout }
  })
}

test "a seed can be certain in a circular test too" with scenarios {
  with_files(example_procedure, "{example_results}ineligible: Cedar\n", () => {
    run = run_command("p r --explain BAA")
    expect run.exit_code == 1
    expect run.stdout.contains(
      "picked.\n  Elm Tech takes seed 1 in any order, as the only eligible team in this tie.\n\n"
    )
    expect run.stdout.count("the only eligible team") == 1
  })
}

test "a wrong ineligible line is refused, and so is a file with no eligible team" with scenarios {
  with_files(full_procedure, "", () => {
    write_file("r", "teams: Ash, Elm, Oak\nineligible: Ash\nAsh beat Elm\nineligible: Oak, ash\n")
    expect run_command("p r") == refused(`r:4: "ash" is already marked ineligible`)
    write_file("r", "teams: Ash, Elm, Fir\nineligible: Fir\nineligible: Oak\nAsh beat Elm\n")
    expect run_command("p r") == refused(`r:3: "Oak" isn't on a "teams:" line`)
    write_file("r", "teams: Ash, Elm\nineligible: Elm, Ash\nAsh beat Elm\n")
    expect run_command("p r") == refused("r: every team is ineligible, so none can be seeded")
  })
}

test "an ineligible team keeps its place in the list, and has no possible seeds" with scenarios {
  season = """
    teams: Ash, Elm, Oak
    Elm beat Ash
    Elm beat Oak
    Ash beat Oak
    Ash vs Elm
    ranking Draw: Ash, Oak, Elm
    ineligible: Ash
    """

  stdout = """
    Seeding so far, with 1 game left

    Seed  Team  Record  Decided by
       1  Elm      2-0  Conference record
       -  Ash      1-1  Conference record
       2  Oak      0-2  Conference record

    Seed 1: Elm (2-0)
      No other team has a conference percentage of 1.

    Ineligible: Ash (1-1)
      No other team has a conference percentage of 1/2.

    Seed 2: Oak (0-2)
      No other team has a conference percentage of 0.

    Games left

    Game  A             B
       1  Ash over Elm  Elm over Ash

    Seeding for each combination of winners

    A: Ash over Elm
      - Ash, 1 Elm, 2 Oak

    B: Elm over Ash
      1 Elm, - Ash, 2 Oak

    Possible seeds (and in how many combinations)

    Elm  1 (2)
    Oak  2 (2)

    """

  stderr = warning("3 for Ash and Elm; 2 for Oak")
  with_files(full_procedure, season, () => {
    expect run_command("p r") == CommandResult { stdout, stderr }
  })
}

test "the list gives no seed to an ineligible team in an open tie" with scenarios {
  (marked, tie, possible) = each(
    ("A", "- A = 1-2 B = C", "B  1 (1), tied 1-2 (1), 2 (2)\nC  1 (2), tied 1-2 (1), 2 (1)"),
    ("B", "1-2 A = - B = 1-2 C", "A  1 (2), tied 1-2 (1), 2 (1)\nC  1 (1), tied 1-2 (1), 2 (2)"),
    ("A, B", "- A = - B = 1 C", "C  1 (4)"),
  )

  with_files(restarting, results(two_games_left) + "ineligible: {marked}", () => {
    stdout = run_command("p r").stdout
    expect stdout.contains("\nAA: B over C, C over A\n  {tie} (unbroken tie)\n")
    expect stdout.ends_with("combinations)\n\n{possible}\n")
  })
}

test "prizes go by the seeds that are given, and an ineligible team is out of each" with scenarios {
  prizes = "prize Top seed: seed 1\nprize Bye: seeds 1-2\nprize Last place: seed 4\n"
  season = """
    teams: Ash, Elm, Fir, Oak
    Ash beat Elm
    Ash beat Fir
    Elm beat Oak
    Fir beat Oak
    Ash vs Oak
    Elm vs Fir
    ranking Draw: Oak, Fir, Elm, Ash
    ineligible: Ash
    """

  stdout = """
    Scenarios, with 2 games left

    Top seed (seed 1)
      Elm gets it in 2 of 4, and needs no help:
        if Elm beats Fir
      Fir gets it in 2 of 4, and needs no help:
        if Fir beats Elm
      Out: Ash and Oak

    Bye (seeds 1-2)
      Clinched: Elm and Fir
      Out: Ash and Oak

    Last place (seed 4)
      Out: Ash, Elm, Fir and Oak

    """

  with_files("{prizes}{full_procedure}", season, () => {
    expect run_command("p r --scenarios") == CommandResult { stdout }
  })
}

test "with no prizes, --scenarios ends at the last seed that's given" with scenarios {
  season = """
    teams: Ash, Elm, Oak
    Ash beat Elm
    Ash beat Oak
    Elm vs Oak
    ineligible: Ash
    """

  stdout = """
    Scenarios, with 1 game left

    Seed 1
      Elm gets it in 1 of 2, and needs no help:
        if Elm beats Oak
      Oak gets it in 1 of 2, and needs no help:
        if Oak beats Elm
      Out: Ash

    Seed 2
      Elm gets it in 1 of 2:
        if Oak beats Elm
      Oak gets it in 1 of 2:
        if Elm beats Oak
      Out: Ash

    """

  with_files(full_procedure, season, () => {
    expect run_command("p r --scenarios") == CommandResult { stdout }
  })
}

test "an open tie with an ineligible team leaves no prize in doubt" with scenarios {
  stdout = "Scenarios, with 0 games left\n\nSeed 1\n  Clinched: B\n  Out: A\n"
  with_files(head_to_head, results("AB BA") + "ineligible: A", () => {
    expect run_command("p r --scenarios") == CommandResult { stdout }
  })
}

test "a seed that's certain so far can still be shared after the games left" with scenarios {
  procedure = """
    for any tie:
      1. record among tied teams
    """

  season = """
    teams: Ash, Elm, Oak
    Ash beat Elm
    Elm vs Oak
    Oak vs Ash
    ineligible: Elm
    """

  stdout = """
    Seeding so far, with 2 games left

    Seed  Team  Record  Decided by
       1  Ash      1-0  Conference record
       -  Elm      0-1  UNBROKEN TIE
       2  Oak      0-0  UNBROKEN TIE

    Seed 1: Ash (1-0)
      No other team has a conference percentage of 1.

    Ineligible: Elm (0-1)
      Elm and Oak share a conference percentage of 0.
      Step 1 for any tie: record among tied teams
        Elm no games, Oak no games, so they can't be compared.
        Nobody separates.
      UNBROKEN TIE: the procedure has no more steps. No winner is picked.

    Seed 2: Oak (0-0)
      Elm and Oak share a conference percentage of 0.
      Step 1 for any tie: record among tied teams
        Elm no games, Oak no games, so they can't be compared.
        Nobody separates.
      UNBROKEN TIE: the procedure has no more steps. No winner is picked.
      Oak takes seed 2 in any order, as the only eligible team in this tie.

    Games left

    Game  A             B
       1  Elm over Oak  Oak over Elm
       2  Oak over Ash  Ash over Oak

    Seeding for each combination of winners

    AA: Elm over Oak, Oak over Ash
      1-2 Ash = - Elm = 1-2 Oak (unbroken tie)

    AB: Elm over Oak, Ash over Oak
      1 Ash, - Elm, 2 Oak

    BA: Oak over Elm, Oak over Ash
      1 Oak, 2 Ash, - Elm

    BB: Oak over Elm, Ash over Oak
      1 Ash, 2 Oak, - Elm

    Possible seeds (and in how many combinations)

    Ash  1 (2), tied 1-2 (1), 2 (1)
    Oak  1 (1), tied 1-2 (1), 2 (2)

    """

  with_files(procedure, season, () => {
    expect run_command("p r") == CommandResult { exit_code: 1, stdout }
  })
}
