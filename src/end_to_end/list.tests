// Runs the command to check the list of combinations, --explain and the advice on --max-games.
import random
import server/scenarios { CommandResult, run_command, write_file }
import /src/runs { check_last_weekend, checked_run, refused, with_files }
import /src/samples { head_to_head, restarting, results, two_games_left }
import /src/worlds { last_weekend, random_world }

test "each combination of winners is listed with its seeding" with scenarios {
  listing = """

    Games left

    Game  A         B
       1  B over C  C over B
       2  C over A  A over C

    Seeding for each combination of winners

    AA: B over C, C over A
      1-3 A = B = C (unbroken tie)

    AB: B over C, A over C
      1 A, 2 B, 3 C

    BA: C over B, C over A
      1 C, 2 A, 3 B

    BB: C over B, A over C
      1 A, 2 C, 3 B

    Possible seeds (and in how many combinations)

    A  1 (2), tied 1-3 (1), 2 (1)
    C  1 (1), tied 1-3 (1), 2 (1), 3 (1)
    B  tied 1-3 (1), 2 (1), 3 (2)

    """

  with_files(restarting, results(two_games_left), () => {
    run = run_command("p r --max-games 2")
    expect run.stdout.starts_with("Seeding so far, with 2 games left\n")
    expect run.stdout.ends_with(listing)
    expect run_command("p r") == run
    expect run_command("p r --max-games 1").stdout.ends_with("pass --max-games 2.\n")
  })
}

test "the list marks a circular test" with scenarios {
  procedure = "for any tie:\n1. record against each other team"
  with_files(procedure, results("AC CB BD DA AE B?E"), () => {
    expect run_command("p r").stdout
      .contains("  1-2 A = B (circular test), 3-4 C = D (circular test), 5 E\n")
  })
}

test "a combination is explained as if its games had been played" with scenarios {
  with_files(restarting, results(two_games_left), () => {
    write_file("played", results("AB CB CA"))
    played = run_command("p played").stdout
    stdout = played.replace("Final seeding", "Seeding for BA: C over B, C over A")
    expect run_command("p r --explain ba") == CommandResult { stdout }
    expect run_command("p r --explain {each("A", "AAA", "AX")}")
      == refused("--explain needs 2 letters: A or B for each game left")
    expect run_command("p played --explain A")
      == refused("--explain is for games that are left, and none are")
  })
}

// Ash has beaten Elm, and they have this many games left.
fn long_series(count: Size) -> Text {
  "teams: Ash, Elm\nAsh beat Elm\n{"Ash vs Elm\n".repeat(count)}"
}

test "the advice gives the size of the list, and isn't given for over 20 games" with scenarios {
  (count, last_line) = each(
    (20, "The 1048576 combinations of winners aren't listed. To list them, pass --max-games 20."),
    (21, "The combinations of winners aren't listed: 21 games left are too many."),
    (70, "The combinations of winners aren't listed: 70 games left are too many."),
  )

  stdout = """
    Seeding so far, with {count} games left

    Seed  Team  Record  Decided by
       1  Ash      1-0  Conference record
       2  Elm      0-1  Conference record

    Seed 1: Ash (1-0)
      No other team has a conference percentage of 1.

    Seed 2: Elm (0-1)
      No other team has a conference percentage of 0.

    {last_line}

    """

  with_files(head_to_head, long_series(count), () => {
    expect run_command("p r") == CommandResult { stdout }
  })
}

test "--scenarios doesn't advise a run on 70 games" with scenarios {
  with_files(head_to_head, long_series(70), () => {
    expect run_command("p r --scenarios") == refused("70 games left are too many for --scenarios")
  })
}

test "any run that's advised has at most 2^20 combinations, and the report says how many"
    with scenarios {
  with_files(head_to_head, "", () => {
    var combinations: i128 = 1
    for count in 1..=70 {
      combinations *= 2
      write_file("r", long_series(count))
      (advice, refusal) = if combinations <= 1_048_576 {
        (
          "{combinations} combinations of winners aren't listed. To list them, pass --max-games {count}",
          "--scenarios needs --max-games {count}",
        )
      } else {
        (
          "combinations of winners aren't listed: {count} games left are too many",
          "{count} games left are too many for --scenarios",
        )
      }

      for limit in [0, count - 1] {
        run = run_command("p r --max-games {limit}")
        expect run.exit_code == 0 and run.stdout.ends_with("\n\nThe {advice}.\n")
        expect run_command("p r --scenarios --max-games {limit}") == refused(refusal)
      }

      if count <= 8 {
        lines = run_command("p r --max-games {count}").stdout.lines()
        expect lines.count(line => line.contains(": ") and line.contains(" over ")) == combinations
      }
    }
  })
}

test "the list, the possible seeds and each explanation match the model's" with scenarios {
  set_time_limit(120s)
  has_ineligible = each(false, true)
  var rng = random.new(if has_ineligible { each(100..104) } else { each(0..6) })
  with_files("", "", () => {
    for round in 0..50 {
      world = last_weekend(edit rng, round, has_ineligible, most_left: 4)
      check_last_weekend(world, edit rng)
    }
  })
}

test "ten games left are listed, and eleven aren't unless that's asked for" with scenarios {
  set_time_limit(120s)
  var rng = random.new(3), world = random_world(edit rng)
  while world.names.size != 5 or world.games.size != 20 { world = random_world(edit rng) }

  with_files(world.procedure_text(edit rng), "", () => {
    (count, option, is_listed) = each((10, "", true), (11, "", false), (11, "--max-games 11", true))
    unfinished = world.with_games_left(edit rng, count)
    write_file("r", unfinished.results_text(edit rng))
    var page = checked_run("p r {option}", "Seeding so far, with {count} games left", unfinished)
    if is_listed {
      page.expect_outlook(unfinished)
    } else {
      page.expect_line("")
      page.expect_line(
        "The 2048 combinations of winners aren't listed. To list them, pass --max-games 11."
      )
    }

    page.expect_end()
  })
}
