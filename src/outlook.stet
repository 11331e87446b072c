// The report on the remaining games: the seeding for each combination of winners.
import unicode
import ./combinations { Pick, is_ending, number, played_out }
import ./place { Place, waiting_circle }
import ./procedure { Procedure }
import ./season { Game, Season }
import ./seeding
import ./seeds { Seeds, SeedsByTeam }
import ./wording { seed_label }

fn game_text(season: Season, game: Game) -> Text {
  "{season.names[game.winner]} over {season.names[game.loser]}"
}

pub fn picks_text(season: Season, picks: [Pick]) -> Text {
  games =
    played_out(season, picks).played.last_items(picks.size).map(game => game_text(season, game))
  "{combinations.code(picks)}: {games.join(", ")}"
}

fn fixture_table(season: Season) -> Text {
  var rows: List<List<Text>> = [["Game", Pick.first.letter, Pick.second.letter]]
  for index, fixture in season.remaining {
    rows.push(["{index + 1}"] + Pick.all.map(pick => game_text(season, pick.game(fixture))))
  }

  unicode.format_table(rows, [:right])
}

fn place_text(season: Season, places: [Place], index: Size, held: SeedsByTeam) -> Text {
  own = places[index]
  var text = ""
  for at, team in own.teams {
    if at > 0 { text.add(" = ") }

    // Eligible teams that are side by side have their seeds written once.
    if at == 0 or not season.is_eligible(team) or not season.is_eligible(own.teams[at - 1]) {
      text.add("{seed_label(held[team])} ")
    }

    text.add(season.names[team])
  }

  if not own.is_tie() { return text }
  if waiting_circle(places, index) is none {
    "{text} (unbroken tie)"
  } else {
    "{text} (circular test)"
  }
}

// How many combinations give a team each seed, or each run of seeds that it shares.
type Tally = Map<Seeds, Int>

fn tally_table(season: Season, tallies: [Tally]) -> Text {
  var rows = List<List<Text>>()
  eligible = season.teams().filter(team => season.is_eligible(team))
  for team in eligible.sorted_by(team => tallies[team].keys().sorted()) {
    counts = tallies[team].keys().sorted().map(held => {
      "{if held.is_single() { "" } else { "tied " }}{held} ({tallies[team][held]})"
    })

    rows.push([season.names[team], counts.join(", ")])
  }

  unicode.format_table(rows, [])
}

// Passes the report on a combination at a time, since its length doubles with each game.
pub fn write<E>(procedure: Procedure, season: Season, add: fn([u8]) fails E) {
  // Each combination of winners is seeded once, in order, on the whole season as it would end.
  claim before seeding.seed(rules, ended) {
    rules == procedure and any due: List<Pick> {
      number(due) == seeding.seed.calls.size and is_ending(ended, season, due)
    }
  }

  claim if succeeds { seeding.seed.calls.size == 1 << season.remaining.size }

  add("Games left\n\n{fixture_table(season)}\nSeeding for each combination of winners\n")
  var tallies = List.filled(season.names.size, Tally())
  var picks = combinations.first(season.remaining.size)
  loop {
    invariant picks.size == season.remaining.size and number(picks) == seeding.seed.calls.size

    places = seeding.seed(procedure, played_out(season, picks))
    held = seeds.by_team(season, places)
    order = List.filled_by(places.size, index => place_text(season, places, index, held))
    add("\n{picks_text(season, picks)}\n  {order.join(", ")}\n")

    for team in 0..held.size {
      if held[team] is some(own) { tallies[team].increment(own) }
    }

    if not combinations.advance(edit picks) { break }
  }

  add("\nPossible seeds (and in how many combinations)\n\n{tally_table(season, tallies)}")
}
