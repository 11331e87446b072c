// Runs the command on files with a "#", which mustn't hide a game or change the procedure.
import server/scenarios { CommandResult, run_command }
import /src/runs { refused, with_files }
import /src/samples { example_results, head_to_head, unclear_hash, under_switched_off_step }

test "a score with a poll rank is refused, and isn't dropped" with scenarios {
  season = """
    teams: Ash, Elm, Oak
    #5 Ash 71, Elm 64
    Ash 70, Oak 60
    Elm 66, Oak 60
    #5 Ash 80, Oak 61
    Elm 75, Ash 70
    Oak 70, Elm 62
    """

  with_files(head_to_head, season, () => {
    expect run_command("p r") == refused("r:2: {unclear_hash}")
  })
}

test "numbered schools are refused, and aren't merged" with scenarios {
  with_files(head_to_head, "teams: Ash, PS #1, PS #2\nAsh beat PS #1\nAsh beat PS #2\n", () => {
    expect run_command("p r") == refused("r:1: {unclear_hash}")
  })
}

test "a numbered draw is refused, and isn't read as another draw" with scenarios {
  season = """
    teams: Ash, Elm
    Ash beat Elm
    Elm beat Ash
    ranking Draw: Ash, Elm
    ranking Draw 2: Elm, Ash
    """

  with_files("for any tie:\n  1. ranking Draw #2\n", season, () => {
    expect run_command("p r") == refused("p:2: {unclear_hash}")
  })
}

test "any other # begins a comment, and can switch a step off" with scenarios {
  season = "# 1 seed gets a bye\n#note\nteams: Ash, Elm #\nElm 71, Ash 64 # the #1 seed\n"
  stdout = """
    Final seeding

    Seed  Team  Record  Decided by
       1  Elm      1-0  Conference record
       2  Ash      0-1  Conference record

    Seed 1: Elm (1-0)
      No other team has a conference percentage of 1.

    Seed 2: Ash (0-1)
      No other team has a conference percentage of 0.

    """

  with_files("{head_to_head}#2. ranking Draw\n", season, () => {
    expect run_command("p r") == CommandResult { stdout }
  })
}

test "an instruction under a step that's switched off isn't given to the step above"
    with scenarios {
  procedure = """
    for any tie:
      1. record among tied teams
      #2. ranking Draw
           when a team separates, start over
    """

  with_files(procedure, example_results, () => {
    expect run_command("p r") == refused("p:4: {under_switched_off_step}")
  })
}

test "an instruction under a first step that's switched off isn't given to the section"
    with scenarios {
  procedure = """
    for any tie:
    #  1. record against each other team
           when a team separates, start over
      1. record among tied teams
    """

  with_files(procedure, example_results, () => {
    expect run_command("p r") == refused("p:3: {under_switched_off_step}")
  })
}

test "a step can be switched off with its instruction, above one of the section's" with scenarios {
  procedure = """
    for any tie:
      1. record among tied teams # the #1 test
      # 4.2 of the bylaws
           when 2 teams remain, repeat this step
      2. ranking Draw
      #3. record against each other team
      #     when a team separates, go on
      when a team separates, start over
    """

  season = "teams: Ash, Elm, Oak\nAsh beat Elm\nElm beat Oak\nOak beat Ash\n"
  account = """
      Ash, Elm and Oak share a conference percentage of 1/2.
      Step 1 for any tie: record among tied teams
        Ash 1-1 (1/2), Elm 1-1 (1/2), Oak 1-1 (1/2).
        Nobody separates. The results are circular: Ash over Elm over Oak over Ash.
      Step 2 for any tie: ranking Draw
        Ash is No. 3, Elm is No. 2, Oak is No. 1.
        Oak takes seed 1; Elm takes seed 2; Ash takes seed 3.
    """

  stdout = """
    Final seeding

    Seed  Team  Record  Decided by
       1  Oak      1-1  Step 2 for any tie
       2  Elm      1-1  Step 2 for any tie
       3  Ash      1-1  Step 2 for any tie

    Seed 1: Oak (1-1)
    {account}

    Seed 2: Elm (1-1)
    {account}

    Seed 3: Ash (1-1)
    {account}

    """

  with_files(procedure, "{season}ranking Draw: Oak, Elm, Ash\n", () => {
    expect run_command("p r") == CommandResult { stdout }
  })
}

test "a section's instruction may follow a switched-off step, and the step's own comes first"
    with scenarios {
  procedure = """
    for 3 teams:
      1. record among tied teams
           when 2 teams remain, repeat this step
      #2. ranking Draw
      when a team separates, start over
    """

  season = """
    teams: Ash, Elm, Fir, Oak
    Elm beat Ash
    Ash beat Oak
    Oak beat Ash
    Oak beat Elm
    Oak beat Elm
    Ash beat Fir
    Ash beat Fir
    Elm beat Fir
    Elm beat Fir
    Fir beat Oak
    """

  account = """
      Ash, Elm and Oak share a conference percentage of 3/5.
      Step 1 for 3 teams: record among tied teams
        Ash 1-2 (1/3), Elm 1-2 (1/3), Oak 3-1 (3/4).
        Oak takes seed 1; Ash and Elm stay tied for seeds 2-3.
        Ash and Elm repeat this step.
      Step 1 for 3 teams: record among tied teams
        Ash 0-1 (0), Elm 1-0 (1).
        Elm takes seed 2; Ash takes seed 3.
    """

  stdout = """
    Final seeding

    Seed  Team  Record  Decided by
       1  Oak      3-2  Step 1 for 3 teams
       2  Elm      3-2  Step 1 for 3 teams
       3  Ash      3-2  Step 1 for 3 teams
       4  Fir      1-4  Conference record

    Seed 1: Oak (3-2)
      Ash, Elm and Oak share a conference percentage of 3/5.
      Step 1 for 3 teams: record among tied teams
        Ash 1-2 (1/3), Elm 1-2 (1/3), Oak 3-1 (3/4).
        Oak takes seed 1; Ash and Elm stay tied for seeds 2-3.

    Seed 2: Elm (3-2)
    {account}

    Seed 3: Ash (3-2)
    {account}

    Seed 4: Fir (1-4)
      No other team has a conference percentage of 1/5.

    """

  with_files(procedure, season, () => { expect run_command("p r") == CommandResult { stdout } })
}

test "an instruction is still under a switched-off step after one of the section's" with scenarios {
  procedure = """
    for any tie:
      1. record among tied teams
      #2. ranking Draw
      when 2 teams remain, go on

           when a team separates, start over
    """

  season = """
    teams: Ash, Elm
    Ash beat Elm
    """

  with_files(procedure, season, () => {
    expect run_command("p r") == refused("p:6: {under_switched_off_step}")
  })
}
