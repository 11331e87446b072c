import random

// Writes a way like a combination's code, with "-" for a game that can go either way.
fn spelled(way: Way) -> Text { way.map(pick => pick?.letter else "-").join("") }

fn found(holds: [Bool], game_count: Size) -> List<Text> {
  find(holds, game_count).map(way => spelled(way)).sorted()
}

fn words_of(letters: Str, size: Int) -> List<Text> {
  if size == 0 { return [""] }
  words_of(letters, size - 1).flat_map(start => letters.char_list().map(last => "{start}{last}"))
}

// Tries every set of results against every combination.
fn by_trial(holds: [Bool], game_count: Size) -> List<Text> {
  codes = words_of("AB", game_count)
  games = List.filled_by(game_count, game => game)
  sure = words_of("-AB", game_count).filter(way => every index, code in codes {
    holds[index] or games.any(game => way[game] != '-' and way[game] != code[game])
  })

  sure.filter(way => games.all(game => {
    way[game] == '-' or not sure.has("{way[..game]}-{way[game + 1..]}")
  }))
}

test "a way is listed even if others cover it between them" {
  holds =
    words_of("AB", 3).map(code => if code[0] == 'A' { code[1] == 'A' } else { code[2] == 'A' })
  expect found(holds, 3) == ["-AA", "AA-", "B-A"]
}

test "every outcome of up to three games has the ways that trial finds" {
  for game_count in 0..=3 {
    for pattern in words_of("YN", 1 << game_count) {
      holds = pattern.bytes.map(letter => letter == 'Y')
      expect found(holds, game_count) == by_trial(holds, game_count)
    }
  }
}

test "so do rare and common outcomes of more games" (start: u32) {
  var rng = random.new(start)
  game_count = 4 + rng.below(3)
  odds = 1 + rng.below(15)
  holds = List.filled_by(1 << game_count, _ => rng.below(16) < odds)
  expect found(holds, game_count) == by_trial(holds, game_count)
}
