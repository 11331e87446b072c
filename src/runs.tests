// Helpers for tests that run the real main on a simulated machine.
import random
import server/scenarios { CommandResult, run_command, write_file }
import ./audit { Page }
import ./main
import ./model
import ./worlds { World }

// Runs the scene with the procedure in the file p, and the results in the file r.
pub fn with_files(procedure: Str, season: Str, scene: fn()) {
  scenarios.run(main.main, autostart: false, files: [("p", procedure), ("r", season)], scene)
}

pub fn refused(message: Str) -> CommandResult {
  CommandResult { exit_code: 2, stderr: "tiebreak: {message}\n" }
}

pub fn expect_open_tie(procedure: Str, season: Str, phrases: [Str]) {
  with_files(procedure, season, () => {
    run = run_command("p r")
    expect run.exit_code == 1
    for phrase in phrases { expect run.stdout.contains(phrase) }
  })
}

// Checks a run's exit code and the seeding that it prints first, and returns the rest of its
// output.
pub fn checked_run(arguments: Str, heading: Str, world: World) -> Page {
  run = run_command(arguments)
  expected = model.final_standings(world)
  has_open_tie = Set.of(expected.positions).size < world.names.size
  expect (run.exit_code, run.stderr)
    == (if has_open_tie { 1 } else { 0 }, audit.standard_error(world))

  var page = Page(run.stdout)
  page.expect_line(heading)
  page.expect_line("")
  page.expect_seeding(world, expected)
  page
}

// Checks all that the command prints for a conference, and all that it explains.
pub fn check_last_weekend(world: World, edit rng: random.Rng) {
  write_file("p", world.procedure_text(edit rng))
  write_file("r", world.results_text(edit rng))
  count = world.fixtures.size
  if count == 0 {
    return checked_run("p r", "Final seeding", world).expect_end()
  }

  heading = "Seeding so far, with {count} {if count == 1 { "game" } else { "games" }} left"
  var page = checked_run("p r", heading, world)
  page.expect_outlook(world)
  page.expect_end()

  for code in audit.codes(count) {
    title = "Seeding for {audit.combination_title(world, code)}"
    checked_run("p r --explain {code}", title, world.after(code)).expect_end()
  }
}
