// Runs the command to check prizes, and what --scenarios says that each team needs for them.
import random
import server/scenarios { CommandResult, run_command, write_file }
import /src/audit
import /src/runs { refused, with_files }
import /src/samples { head_to_head, restarting, results, three_way_tie, two_games_left }
import /src/worlds { Span, World, last_weekend }

test "prizes change no other report" with scenarios {
  with_files(restarting, results(each(three_way_tie, two_games_left)), () => {
    write_file("prizes", "prize Title: seed 1\nprize Bye: seeds 1-9\n{restarting}")
    options = each("", "--explain AA", "--max-games 1")
    expect run_command("prizes r {options}") == run_command("p r {options}")
  })
}

test "a prize that's repeated is refused, with its line" with scenarios {
  with_files("prize Bye: seeds 1-2\nprize bye: seed 3\n{head_to_head}", results("AB"), () => {
    expect run_command("p r") == refused("p:2: the prize bye is given twice")
  })
}

test "with no prizes, --scenarios says what each team needs for each seed" with scenarios {
  season =
    "teams: Oak, Elm, Ash\nAsh beat Oak\nAsh vs Elm\nOak vs Elm\nranking Draw: Oak, Elm, Ash\n"
  stdout = """
    Scenarios, with 2 games left

    Seed 1
      Ash gets it in 2 of 4, and needs no help:
        if Ash beats Elm
      Elm gets it in 1 of 4, and needs no help:
        if Elm beats Ash and Elm beats Oak
      Oak gets it in 1 of 4:
        if Elm beats Ash and Oak beats Elm

    Seed 2
      Elm gets it in 2 of 4:
        if Ash beats Elm and Elm beats Oak
        or Elm beats Ash and Oak beats Elm
      Ash gets it in 1 of 4:
        if Elm beats Ash and Elm beats Oak
      Oak gets it in 1 of 4:
        if Ash beats Elm and Oak beats Elm

    Seed 3
      Oak gets it in 2 of 4:
        if Elm beats Oak
      Ash gets it in 1 of 4:
        if Elm beats Ash and Oak beats Elm
      Elm gets it in 1 of 4:
        if Ash beats Elm and Oak beats Elm

    """

  with_files("{head_to_head}2. ranking Draw", season, () => {
    expect run_command("p r --scenarios --max-games 2") == CommandResult { stdout }
  })
}

test "games between the same two teams are told apart by their numbers" with scenarios {
  season = "teams: Ash, Elm\nAsh vs Elm\nElm vs Ash\nAsh vs Elm\n"
  stdout = """
    Scenarios, with 3 games left

    Title (seed 1)
      Ash gets it in 4 of 8, and needs no help:
        if Ash beats Elm (game 1) and Ash beats Elm (game 2)
        or Ash beats Elm (game 1) and Ash beats Elm (game 3)
        or Ash beats Elm (game 2) and Ash beats Elm (game 3)
      Elm gets it in 4 of 8, and needs no help:
        if Elm beats Ash (game 1) and Elm beats Ash (game 2)
        or Elm beats Ash (game 1) and Elm beats Ash (game 3)
        or Elm beats Ash (game 2) and Elm beats Ash (game 3)

    """

  with_files("prize Title: seed 1\n{head_to_head}2. ranking Draw", season, () => {
    expect run_command("p r --scenarios") == CommandResult { stdout }
  })
}

test "with no games left, every prize is settled or in an open tie" with scenarios {
  prizes = """
    PRIZE Bye: Seeds 1-2
    prize Field: seeds 1-3 # the rest stay home
    prize Road game: seeds 4-8

    """

  season = """
    teams: Oak, Fir, Elm, Ash
    Ash beat Elm
    Elm beat Oak
    Oak beat Ash
    Ash beat Fir
    Elm beat Fir
    Oak beat Fir
    """

  stdout = """
    Scenarios, with 0 games left

    Bye (seeds 1-2)
      Open tie: Ash, Elm and Oak
      Out: Fir

    Field (seeds 1-3)
      Clinched: Ash, Elm and Oak
      Out: Fir

    Road game (seeds 4-8)
      Clinched: Fir
      Out: Ash, Elm and Oak

    """

  with_files("{prizes}\n{head_to_head}", season, () => {
    expect run_command("p r --scenarios") == CommandResult { exit_code: 1, stdout }
  })
}

test "a name with the word and is quoted where it could pass for two teams" with scenarios {
  season = """
    teams: Washington and Lee, Roanoke, Emory And Henry, Franklin and Marshall, Randolph
    Washington and Lee beat Roanoke
    Washington and Lee beat Emory And Henry
    Washington and Lee beat Franklin and Marshall
    Washington and Lee beat Randolph
    Roanoke beat Emory And Henry
    Roanoke beat Randolph
    Franklin and Marshall beat Emory And Henry
    Franklin and Marshall beat Randolph
    Randolph beat Emory And Henry
    Roanoke vs Franklin and Marshall
    """

  stdout = """
    Scenarios, with 1 game left

    Bye (seeds 1-2)
      Clinched: "Washington and Lee"
      Franklin and Marshall gets it in 1 of 2, and needs no help:
        if Franklin and Marshall beats Roanoke
      Roanoke gets it in 1 of 2, and needs no help:
        if Roanoke beats Franklin and Marshall
      Out: "Emory And Henry" and Randolph

    """

  with_files("prize Bye: seeds 1-2\n{head_to_head}", season, () => {
    expect run_command("p r --scenarios") == CommandResult { stdout }
  })
}

test "--scenarios is refused with too many games left, or with --explain" with scenarios {
  with_files(head_to_head, results(two_games_left), () => {
    expect run_command("p r --scenarios --max-games 1")
      == refused("--scenarios needs --max-games 2")
    both = run_command("p r --scenarios --explain AA")
    expect (both.exit_code, both.stdout) == (2, "")
    expect both.stderr.contains("--scenarios can't be used with --explain")

    // This schedule is uneven, but a refusal has no warning.
    write_file("r", results("AC {"A?B ".repeat(11)}"))
    expect run_command("p r --scenarios") == refused("--scenarios needs --max-games 11")
  })
}

// Draws up to three prizes, which may overlap or run past the last seed, and checks their page.
fn check_scenarios(world: World, edit rng: random.Rng) {
  var lines = "", prizes = List<(Text, Span)>()
  for name in ["Title", "bye", "Home game"].first_items(rng.below(4)) {
    least = 1 + rng.below(world.names.size + 1)
    most = least + rng.below(4)
    phrase = if least == most { "seed {least}" } else { "seeds {least}-{most}" }
    lines.add("prize {name}: {phrase}\n")
    prizes.push(("{name} ({phrase})", Span { least, most }))
  }

  if prizes.is_empty() {
    for seed in 1..=world.names.size - world.ineligible.size {
      prizes.push(("Seed {seed}", Span { least: seed, most: seed }))
    }
  }

  write_file("p", lines + world.procedure_text(edit rng))
  write_file("r", world.results_text(edit rng))
  run = run_command("p r --scenarios")
  audit.expect_scenarios(world, prizes, run.stdout)
  for team in world.ineligible {
    out_lines = run.stdout.lines().filter(line => line.starts_with("  Out: "))
    expect out_lines.count(line => line.contains(world.names[team])) == prizes.size
  }

  shows_open_tie = run.stdout.lower_ascii().contains("open tie")
  expect (run.exit_code, run.stderr)
    == (if shows_open_tie { 1 } else { 0 }, audit.standard_error(world))
}

test "what each team needs matches the model's" with scenarios {
  set_time_limit(120s)
  has_ineligible = each(false, true)
  var rng = random.new(if has_ineligible { each(100..105) } else { each(0..10) })
  with_files("", "", () => {
    for round in 0..60 {
      world = last_weekend(edit rng, round, has_ineligible, most_left: 6)
      check_scenarios(world, edit rng)
    }
  })
}
