// Runs the command to check the table and the account of each seed.
import server/scenarios { CommandResult, run_command }
import /src/audit { warning }
import /src/runs { expect_open_tie, with_files }
import /src/samples { interlocked_ties, restarting, results, three_way_tie }

test "every seed is explained" with scenarios {
  stdout = """
    Final seeding

    Seed  Team  Record  Decided by
       1  D        8-5  Conference record
       2  C        4-4  Step 1 for 3 teams
       3  B        4-4  Step 1 for 2 teams
       4  A        4-4  Step 1 for 2 teams
       5  E        0-3  Conference record

    Seed 1: D (8-5)
      No other team has a conference percentage of 8/13.

    Seed 2: C (4-4)
      A, B and C share a conference percentage of 1/2.
      Step 1 for 3 teams: record among tied teams, if all have met
        A 2-3 (2/5), B 2-3 (2/5), C 3-1 (3/4).
        C takes seed 2; A and B stay tied for seeds 3-4.

    Seed 3: B (4-4)
      A, B and C share a conference percentage of 1/2.
      Step 1 for 3 teams: record among tied teams, if all have met
        A 2-3 (2/5), B 2-3 (2/5), C 3-1 (3/4).
        C takes seed 2; A and B stay tied for seeds 3-4.
        A and B start over.
      Step 1 for 2 teams: record among tied teams
        A 1-2 (1/3), B 2-1 (2/3).
        B takes seed 3; A takes seed 4.

    Seed 4: A (4-4)
      A, B and C share a conference percentage of 1/2.
      Step 1 for 3 teams: record among tied teams, if all have met
        A 2-3 (2/5), B 2-3 (2/5), C 3-1 (3/4).
        C takes seed 2; A and B stay tied for seeds 3-4.
        A and B start over.
      Step 1 for 2 teams: record among tied teams
        A 1-2 (1/3), B 2-1 (2/3).
        B takes seed 3; A takes seed 4.

    Seed 5: E (0-3)
      No other team has a conference percentage of 0.

    """

  stderr = warning("13 for D; 8 for A, B and C; 3 for E")
  with_files(restarting, results(three_way_tie), () => {
    expect run_command("p r") == CommandResult { stdout, stderr }
  })
}

test "an unbroken tie shares its seeds, and says why" with scenarios {
  expect_open_tie(restarting, results("AB BC DA CE"), [
    " 2-4  B        1-1  UNBROKEN TIE\n",
    "Seeds 2-4: A (1-1), B (1-1) and C (1-1)\n",
    "It doesn't apply: A and C haven't met.\n",
    "UNBROKEN TIE: the procedure has no more steps. No winner is picked.\n",
  ])
  expect_open_tie(restarting, results("AB BC CD DA"), ["has no section for 4 teams."])
  expect_open_tie(restarting, results("AC BC"), ["B no games, so they can't be compared."])
}

test "a circle of wins is pointed out" with scenarios {
  expect_open_tie(restarting, results("AC CB BA"), ["are circular: A over C over B over A.\n"])
}

test "a circular test names the ties in its circle" with scenarios {
  expect_open_tie("for any tie:\n1. record against each other team", results(interlocked_ties), [
    " 1-2  A        2-1  CIRCULAR TEST\n",
    "Against C: A 1-0 (1), B 0-1 (0).\n    Against D: A 0-1 (0), B 1-0 (1).\n",
    "CIRCULAR TEST: the order of A and B needs that of C and D, which needs that of A and B.",
    "CIRCULAR TEST: the order of C and D needs that of A and B, which needs that of C and D.",
  ])
}

test "a circle of three ties is named in the order that they wait" with scenarios {
  // E hasn't played A or B, so its tie passes them and waits on F and G.
  games = "AC CB BD DA CF FD DG GC EF EG FA AG GB BF AH BH IE IE IF IG"
  expect_open_tie("for any tie:\n1. record against each other team", results(games), [
    " 2-3  A        3-2  CIRCULAR TEST\n",
    " 4-6  E        2-2  CIRCULAR TEST\n",
    " 7-8  G        2-4  CIRCULAR TEST\n",
    "the order of A and B needs that of C, D and E, which needs that of F and G, which needs that of A",
    "the order of F and G needs that of A and B, which needs that of C, D and E, which needs that of F",
  ])
}

test "a tie that waits on a circle isn't called circular itself" with scenarios {
  games = "{interlocked_ties} FA AG GB BF EF EG"
  expect_open_tie("for any tie:\n1. record against each other team", results(games), [
    "CIRCULAR TEST: the order of A and B",
    " 6-7  F        1-2  UNBROKEN TIE\n",
    "UNBROKEN TIE: it waits on the tie of A and B, which stays open.",
  ])
}

test "a step that had to wait is told once, as it finally ran" with scenarios {
  procedure = "for any tie:\n1. record among tied teams\n2. record against each other team"
  account = """
    Seed 1: A (2-1)
      A and B share a conference percentage of 2/3.
      Step 1 for any tie: record among tied teams
        A no games, B no games, so they can't be compared.
        Nobody separates.
      Step 2 for any tie: record against each other team
        Against C: A 1-0 (1), B 0-1 (0).
        A takes seed 1; B takes seed 2.

    Seed 2
    """

  with_files(procedure, results("{interlocked_ties} CD DE EC"), () => {
    expect run_command("p r").stdout.contains(account)
  })
}

const two_rankings = "for any tie:\n1. ranking NET\n2. ranking Draw"

test "a ranking breaks a tie" with scenarios {
  with_files(two_rankings, results("AB BC CA DE") + "ranking net: C, D, A, B", () => {
    run = run_command("p r")
    expect run.exit_code == 0
    expect run.stdout.contains("A is No. 3, B is No. 4, C is No. 1.\n")
    expect run.stdout.contains("C takes seed 2; A takes seed 3; B takes seed 4.\n")
  })
}

test "a ranking that's missing or incomplete isn't skipped" with scenarios {
  season = results("AB BC CA") + "ranking Draw: A, B, C\n"
  expect_open_tie(two_rankings, season, [`no "ranking NET:" line with A, B and C.`])
  expect_open_tie(two_rankings, "{season}ranking NET: C, A", [
    "line with B.\n  UNBROKEN TIE: it waits for that ranking.",
  ])
}

test "ties in a circular test try no later step" with scenarios {
  procedure = """
    for any tie:
      1. record against each other team
      2. ranking Draw
    """

  season = """
    teams: Ash, Elm, Fir, Oak, Yew
    Ash beat Fir
    Fir beat Elm
    Elm beat Oak
    Oak beat Ash
    Ash beat Yew
    Elm beat Yew
    ranking Draw: Yew, Fir, Elm, Oak, Ash
    """

  stdout = """
    Final seeding

    Seed  Team  Record  Decided by
     1-2  Ash      2-1  CIRCULAR TEST
     1-2  Elm      2-1  CIRCULAR TEST
     3-4  Fir      1-1  CIRCULAR TEST
     3-4  Oak      1-1  CIRCULAR TEST
       5  Yew      0-2  Conference record

    Seeds 1-2: Ash (2-1) and Elm (2-1)
      Ash and Elm share a conference percentage of 2/3.
      Step 1 for any tie: record against each other team
        Against Fir: Ash 1-0 (1), Elm 0-1 (0).
        Against Oak: Ash 0-1 (0), Elm 1-0 (1).
        The answer depends on the order of Fir and Oak.
      CIRCULAR TEST: the order of Ash and Elm needs that of Fir and Oak, which needs that of Ash and Elm. No winner is picked.

    Seeds 3-4: Fir (1-1) and Oak (1-1)
      Fir and Oak share a conference percentage of 1/2.
      Step 1 for any tie: record against each other team
        Against Ash: Fir 0-1 (0), Oak 1-0 (1).
        Against Elm: Fir 1-0 (1), Oak 0-1 (0).
        The answer depends on the order of Ash and Elm.
      CIRCULAR TEST: the order of Fir and Oak needs that of Ash and Elm, which needs that of Fir and Oak. No winner is picked.

    Seed 5: Yew (0-2)
      No other team has a conference percentage of 0.

    """

  stderr = warning("3 for Ash and Elm; 2 for Fir, Oak and Yew")
  with_files(procedure, season, () => {
    expect run_command("p r") == CommandResult { exit_code: 1, stdout, stderr }
  })
}

test "a tie that waited follows the order that a lower tie was given" with scenarios {
  procedure = """
    for any tie:
      1. record among tied teams
      2. record against each other team
    """

  season = """
    teams: Ash, Elm, Fir, Oak, Yew
    Ash beat Fir
    Fir beat Elm
    Elm beat Oak
    Oak beat Ash
    Ash beat Yew
    Elm beat Yew
    Oak beat Fir
    Fir beat Yew
    Yew beat Oak
    """

  upper_tie = """
      Ash and Elm share a conference percentage of 2/3.
      Step 1 for any tie: record among tied teams
        Ash no games, Elm no games, so they can't be compared.
        Nobody separates.
      Step 2 for any tie: record against each other team
        Against Oak: Ash 0-1 (0), Elm 1-0 (1).
        Elm takes seed 1; Ash takes seed 2.
    """

  lower_tie = """
      Fir and Oak share a conference percentage of 1/2.
      Step 1 for any tie: record among tied teams
        Fir 0-1 (0), Oak 1-0 (1).
        Oak takes seed 3; Fir takes seed 4.
    """

  stdout = """
    Final seeding

    Seed  Team  Record  Decided by
       1  Elm      2-1  Step 2 for any tie
       2  Ash      2-1  Step 2 for any tie
       3  Oak      2-2  Step 1 for any tie
       4  Fir      2-2  Step 1 for any tie
       5  Yew      1-3  Conference record

    Seed 1: Elm (2-1)
    {upper_tie}

    Seed 2: Ash (2-1)
    {upper_tie}

    Seed 3: Oak (2-2)
    {lower_tie}

    Seed 4: Fir (2-2)
    {lower_tie}

    Seed 5: Yew (1-3)
      No other team has a conference percentage of 1/4.

    """

  stderr = warning("4 for Fir, Oak and Yew; 3 for Ash and Elm")
  with_files(procedure, season, () => {
    expect run_command("p r") == CommandResult { stdout, stderr }
  })
}

test "a step that doesn't apply is passed, and a smaller tie goes on to the draw" with scenarios {
  procedure = """
    for any tie:
      1. record among tied teams, if all have met equally often
      2. record against all higher finishers
      3. ranking Draw
    """

  season = """
    teams: Ash, Elm, Fir, Oak, Yew
    Elm beat Fir
    Fir beat Elm
    Elm beat Oak
    Oak beat Fir
    Ash beat Elm
    Fir beat Ash
    Oak beat Ash
    Oak beat Ash
    Yew beat Oak
    Yew beat Oak
    Ash beat Yew
    Ash beat Yew
    Ash beat Yew
    ranking Draw: Yew, Fir, Elm, Oak, Ash
    """

  account = """
      Elm, Fir and Oak share a conference percentage of 1/2.
      Step 1 for any tie: record among tied teams, if all have met equally often
        It doesn't apply: some of these teams have met more often than others.
        Nobody separates.
      Step 2 for any tie: record against all higher finishers
        Against Ash: Elm 0-1 (0), Fir 1-0 (1), Oak 2-0 (1).
        Fir and Oak stay tied for seeds 2-3; Elm takes seed 4.
        Fir and Oak go on.
      Step 3 for any tie: ranking Draw
        Fir is No. 2, Oak is No. 4.
        Fir takes seed 2; Oak takes seed 3.
    """

  stdout = """
    Final seeding

    Seed  Team  Record  Decided by
       1  Ash      4-3  Conference record
       2  Fir      2-2  Step 3 for any tie
       3  Oak      3-3  Step 3 for any tie
       4  Elm      2-2  Step 2 for any tie
       5  Yew      2-3  Conference record

    Seed 1: Ash (4-3)
      No other team has a conference percentage of 4/7.

    Seed 2: Fir (2-2)
    {account}

    Seed 3: Oak (3-3)
    {account}

    Seed 4: Elm (2-2)
      Elm, Fir and Oak share a conference percentage of 1/2.
      Step 1 for any tie: record among tied teams, if all have met equally often
        It doesn't apply: some of these teams have met more often than others.
        Nobody separates.
      Step 2 for any tie: record against all higher finishers
        Against Ash: Elm 0-1 (0), Fir 1-0 (1), Oak 2-0 (1).
        Fir and Oak stay tied for seeds 2-3; Elm takes seed 4.

    Seed 5: Yew (2-3)
      No other team has a conference percentage of 2/5.

    """

  stderr = warning("7 for Ash; 6 for Oak; 5 for Yew; 4 for Elm and Fir")
  with_files(procedure, season, () => {
    expect run_command("p r") == CommandResult { stdout, stderr }
  })
}

test "each unbroken tie gives its own reason" with scenarios {
  procedure = """
    for 2 teams:
      1. record among tied teams, if all have met
      2. ranking NET
      3. ranking Draw
    """

  season = """
    teams: Ash, Elm, Fir, Oak, Yew
    Ash beat Fir
    Ash beat Oak
    Ash beat Yew
    Elm beat Fir
    Elm beat Oak
    Elm beat Yew
    ranking NET: Elm, Fir
    ranking Draw: Yew, Fir, Elm, Oak, Ash
    """

  stdout = """
    Final seeding

    Seed  Team  Record  Decided by
     1-2  Ash      3-0  UNBROKEN TIE
     1-2  Elm      3-0  UNBROKEN TIE
     3-5  Fir      0-2  UNBROKEN TIE
     3-5  Oak      0-2  UNBROKEN TIE
     3-5  Yew      0-2  UNBROKEN TIE

    Seeds 1-2: Ash (3-0) and Elm (3-0)
      Ash and Elm share a conference percentage of 1.
      Step 1 for 2 teams: record among tied teams, if all have met
        It doesn't apply: Ash and Elm haven't met.
        Nobody separates.
      Step 2 for 2 teams: ranking NET
        The results have no "ranking NET:" line with Ash.
      UNBROKEN TIE: it waits for that ranking. No winner is picked.

    Seeds 3-5: Fir (0-2), Oak (0-2) and Yew (0-2)
      Fir, Oak and Yew share a conference percentage of 0.
      UNBROKEN TIE: the procedure has no section for 3 teams. No winner is picked.

    """

  stderr = warning("3 for Ash and Elm; 2 for Fir, Oak and Yew")
  with_files(procedure, season, () => {
    expect run_command("p r") == CommandResult { exit_code: 1, stdout, stderr }
  })
}

test "tied opponents break a tie if their order makes no difference" with scenarios {
  procedure = """
    for any tie:
      1. record against each higher finisher
    """

  season = """
    teams: Ash, Elm, Fir, Oak, Yew
    Fir beat Ash
    Fir beat Elm
    Ash beat Oak
    Elm beat Oak
    Ash beat Yew
    Elm beat Yew
    Yew beat Fir
    Yew beat Fir
    Oak beat Yew
    Oak beat Yew
    """

  account = """
      Fir and Oak share a conference percentage of 1/2.
      Step 1 for any tie: record against each higher finisher
        Against Ash: Fir 1-0 (1), Oak 0-1 (0).
        Against Elm: Fir 1-0 (1), Oak 0-1 (0).
        The answer is the same in any order of Ash and Elm.
        Fir takes seed 3; Oak takes seed 4.
    """

  stdout = """
    Final seeding

    Seed  Team  Record  Decided by
     1-2  Ash      2-1  UNBROKEN TIE
     1-2  Elm      2-1  UNBROKEN TIE
       3  Fir      2-2  Step 1 for any tie
       4  Oak      2-2  Step 1 for any tie
       5  Yew      2-4  Conference record

    Seeds 1-2: Ash (2-1) and Elm (2-1)
      Ash and Elm share a conference percentage of 2/3.
      Step 1 for any tie: record against each higher finisher
        There are no such teams.
        Nobody separates.
      UNBROKEN TIE: the procedure has no more steps. No winner is picked.

    Seed 3: Fir (2-2)
    {account}

    Seed 4: Oak (2-2)
    {account}

    Seed 5: Yew (2-4)
      No other team has a conference percentage of 1/3.

    """

  stderr = warning("6 for Yew; 4 for Fir and Oak; 3 for Ash and Elm")
  with_files(procedure, season, () => {
    expect run_command("p r") == CommandResult { exit_code: 1, stdout, stderr }
  })
}
