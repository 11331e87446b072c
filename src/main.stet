// tiebreak PROCEDURE RESULTS
import cli
import io
import ./procedure_file
import ./report { seeding_report }
import ./results_file
import ./season { Season }
import ./seeding
import ./source { Mistake }

const exit_open_tie: u8 = 1
const exit_bad_input: u8 = 2
const exit_lost_output: u8 = 3

// Seeds a conference by its tiebreaking procedure, and explains every seed.
data Options {
  procedure: cli.File,  // the tiebreakers
  results: cli.File,    // the teams and their games
}

Options is cli.Cli { procedure as "PROCEDURE", results as "RESULTS" }

type BadInput { message: Text }

fn load<T: Owned>(file: cli.File, parse: fn(Str) -> T fails Mistake) -> T {
  text = io.read_text(file.path()) catch e { fail BadInput { message: "{e.unquoted()}" } }
  parse(text) catch mistake {
    line = if mistake.line_number is some(number) { ":{number}" } else { "" }
    fail BadInput { message: "{file.text()}{line}: {mistake.message}" }
  }
}

fn title(season: Season) -> Text {
  if season.remaining.is_empty() { return "Final seeding" }
  "Seeding so far, with {season.remaining.size.with_noun("game")} left"
}

fn run(options: Options) -> u8 {
  procedure = load(options.procedure, procedure_file.parse)
  season = load(options.results, results_file.parse)
  places = seeding.seed(procedure, season)
  io.with_stdout(add => add("{title(season)}\n\n{seeding_report(procedure, season, places)}"))
  if places.any(place => place.is_tie()) { exit_open_tie } else { 0 }
}

fn main() -> u8 {
  options = cli.read<Options>("tiebreak") catch e { return cli.report(e) }
  run(options) catch failure {
    match failure {
      BadInput(bad) => {
        io.print_error("tiebreak: {bad.message}")
        exit_bad_input
      }
      io.Error(e) => io.report(exit_lost_output, "tiebreak: the output is incomplete: {e}")
    }
  }
}
