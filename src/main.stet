// tiebreak PROCEDURE RESULTS [--explain CODE | --scenarios] [--max-games N]
import cli
import io
import ./combinations { Pick, played_out }
import ./needs
import ./outlook
import ./procedure { Procedure }
import ./procedure_file
import ./report { seeding_report }
import ./results_file
import ./schedule
import ./season { Season }
import ./seeding
import ./source { Mistake }

const exit_open_tie: u8 = 1
const exit_bad_input: u8 = 2
const exit_lost_output: u8 = 3

// The work doubles with each game, so no message advises a --max-games above this.
const max_advised_games = 20

type GameCount = Int where it >= 0, "can't be negative"

// Seeds a conference by its tiebreaking procedure, and explains every seed.
data Options {
  procedure: cli.File,        // the tiebreakers
  results: cli.File,          // the teams and their games
  explain: Text?,             // explain one combination of winners, such as ABA
  scenarios: Bool,            // say what each team needs for each prize
  max_games: GameCount = 10,  // try every combination only if at most N games are left
} where not scenarios or explain is none, "--scenarios can't be used with --explain"

Options is cli.Cli {
  procedure as "PROCEDURE",
  results as "RESULTS",
  explain as "--explain CODE",
  max_games as "--max-games N"
}

type BadInput { message: Text }

fn load<T: Owned>(file: cli.File, parse: fn(Str) -> T fails Mistake) -> T {
  text = io.read_text(file.path()) catch e { fail BadInput { message: "{e.unquoted()}" } }
  parse(text) catch mistake {
    line = if mistake.line_number is some(number) { ":{number}" } else { "" }
    fail BadInput { message: "{file.text()}{line}: {mistake.message}" }
  }
}

fn title(season: Season) -> Text {
  if season.remaining.is_empty() { return "Final seeding" }
  "Seeding so far, with {season.remaining.size.with_noun("game")} left"
}

fn read_picks(season: Season, code: Str) -> List<Pick> {
  count = season.remaining.size
  if count == 0 {
    fail BadInput { message: "--explain is for games that are left, and none are" }
  }

  if combinations.parse_code(code) is some(picks) and picks.size == count { return picks }
  fail BadInput {
    message: "--explain needs {count.with_noun("letter")}: A or B for each game left",
  }
}

// Returns the exit code.
fn print_seeding(heading: Str, procedure: Procedure, season: Season) -> u8 {
  places = seeding.seed(procedure, season)
  io.with_stdout(add => add("{heading}\n\n{seeding_report(procedure, season, places)}"))
  if places.any(place => place.is_tie()) { exit_open_tie } else { 0 }
}

fn print_outlook(procedure: Procedure, season: Season, max_games: Int) {
  count = season.remaining.size
  io.with_stdout(add => {
    add("\n")
    if count <= max_games {
      outlook.write(procedure, season, add)
    } else if count <= max_advised_games {
      add("The {1 << count} combinations of winners aren't listed. ")
      add("To list them, pass --max-games {count}.\n")
    } else {
      add("The combinations of winners aren't listed: {count} games left are too many.\n")
    }
  })
}

fn scenarios_refusal(count: Size) -> Text {
  if count <= max_advised_games { return "--scenarios needs --max-games {count}" }
  "{count} games left are too many for --scenarios"
}

// Returns the exit code.
fn print_scenarios(procedure: Procedure, season: Season) -> u8 {
  var shows_open_tie = false
  io.with_stdout(add => { shows_open_tie = needs.write(procedure, season, add) })
  if shows_open_tie { exit_open_tie } else { 0 }
}

fn run(options: Options) -> u8 {
  // A report follows one warning if the file's schedule is uneven, and none if it isn't.
  claim before print_seeding(_, _, _) {
    any load<Season>(_, _) returned loaded {
      io.print_error.calls.size == if schedule.is_uneven(loaded) { 1 } else { 0 }
    }
  }

  claim before print_scenarios(_, _) {
    any load<Season>(_, _) returned loaded {
      io.print_error.calls.size == if schedule.is_uneven(loaded) { 1 } else { 0 }
    }
  }

  // There's none after the report begins, or for input that's refused.
  claim before io.print_error(_) { print_seeding never called and print_scenarios never called }
  claim if fails BadInput(_) { io.print_error never called }

  procedure = load(options.procedure, procedure_file.parse)
  season = load(options.results, results_file.parse)
  explained = options.explain.map(code => read_picks(season, code))
  if options.scenarios and season.remaining.size > options.max_games {
    fail BadInput { message: scenarios_refusal(season.remaining.size) }
  }

  // print_error ignores a write that fails, so a lost warning can't stop the report.
  if schedule.warning(season) is some(message) { io.print_error("tiebreak: warning: {message}") }

  if options.scenarios { return print_scenarios(procedure, season) }
  if explained is some(picks) {
    heading = "Seeding for {outlook.picks_text(season, picks)}"
    return print_seeding(heading, procedure, played_out(season, picks))
  }

  exit_code = print_seeding(title(season), procedure, season)
  if not season.remaining.is_empty() { print_outlook(procedure, season, options.max_games) }
  exit_code
}

fn main() -> u8 {
  options = cli.read<Options>("tiebreak") catch e { return cli.report(e) }
  run(options) catch failure {
    match failure {
      BadInput(bad) => {
        io.print_error("tiebreak: {bad.message}")
        exit_bad_input
      }
      io.Error(e) => io.report(exit_lost_output, "tiebreak: the output is incomplete: {e}")
    }
  }
}
