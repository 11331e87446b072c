// The procedures, seasons and messages that several test files use.
import ./place { Place }
import ./procedure_file
import ./results_file
import ./season { Season }
import ./seeding

// Writes a results file whose teams are named by one letter. In `games`, "AB" means that A beat B,
// and "A?B" that they have yet to play.
pub fn results(games: Str) -> Text {
  letters = Set.of(games.bytes.filter(letter => letter.is_letter())).keys()
  var text = "teams: {letters.map(letter => "{Char(letter)}").join(", ")}\n"
  for game in games.words() {
    verb = if game.has('?') { "vs" } else { "beat" }
    text.add("{game.first_bytes(1)} {verb} {game.last_bytes(1)}\n")
  }

  text
}

// Writes a seeding as in "A BC D", where B and C are still tied.
pub fn spelled(season: Season, places: [Place]) -> Text {
  places.map(shared => shared.teams.map(team => season.names[team]).join("")).join(" ")
}

pub fn order(procedure: Str, games: Str) -> Text {
  season = results_file.parse(results(games))
  spelled(season, seeding.seed(procedure_file.parse(procedure), season))
}

pub const example_procedure: Str = embed "../examples/procedure.txt"
pub const example_results: Str = embed "../examples/results.txt"

pub const head_to_head = "for any tie:\n  1. record among tied teams\n"

pub const restarting = """
  for 2 teams:
    1. record among tied teams
  for 3 teams:
    1. record among tied teams, if all have met
    when a team separates, start over
  """

// A, B and C are 4-4. Among themselves C is 3-1, and A and B are 2-3. B leads A by 2-1.
pub const three_way_tie = "CA AC CB CB BA BA AB AD AD DA BD BD DB CD DC DC DC DE DE DE"

// A and B are 2-1, and C and D are 1-1. A leads B if C leads D, and C leads D if B leads A.
pub const interlocked_ties = "AC CB BD DA AE BE"

pub const two_games_left = "AB B?C C?A"

// The "vs" line was left in after its result was added.
pub const stale_fixture =
  "teams: Oak, Elm, Ash\nAsh beat Oak\nElm beat Oak\nElm 70, Ash 60\nAsh vs Elm"

pub const unclear_hash =
  `a "#" before a digit is unclear: remove it, or put a space after it to begin a comment`

pub const under_switched_off_step =
  "this instruction is under a step that's switched off: switch it off too, or move it"
