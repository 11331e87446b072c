fn all_codes(game_count: Size) -> List<Text> {
  var picks = first(game_count), codes: List<Text> = [code(picks)]
  while advance(edit picks) { codes.push(code(picks)) }
  codes
}

expect all_codes(2) == ["AA", "AB", "BA", "BB"]

test "each combination comes once" {
  game_count = each(0..11)
  codes = all_codes(game_count)
  expect codes.all(text => text.size == game_count)
  expect codes.size == 1 << game_count
  expect Set.of(codes).size == codes.size
}

test "a code reads back" (picks: List<Pick>) { expect parse_code(code(picks)) == picks }

expect parse_code("ab") == [:first, :second]
expect parse_code("AC") is none
