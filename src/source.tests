import random
import ./procedure_file
import ./results_file
import ./worlds { random_world }

// These are all of Unicode's line breaks. Editors number lines by the first three.
const line_breaks: List<Text> = [
  "\n",
  "\r\n",
  "\r",
  "\u{b}",
  "\u{c}",
  "\u{85}",
  "\u{2028}",
  "\u{2029}",
]

// Ends each line with one or more breaks of any kind, each of which may follow a comment.
fn with_any_breaks(file: Str, edit rng: random.Rng) -> Text {
  var text = ""
  for line in file.split('\n') {
    text.add(line)
    for _ in 0..=rng.below(2) {
      if rng.below(2) == 0 { text.add(" # a note") }
      text.add(line_breaks[rng.below(line_breaks.size)])
    }
  }

  text
}

test "both files mean the same, however their lines end" (start: u32) {
  var rng = random.new(start)
  world = random_world(edit rng).with_games_left(edit rng, 2)
  rules = world.procedure_text(edit rng)
  games = world.results_text(edit rng)
  expect procedure_file.parse(with_any_breaks(rules, edit rng)) == procedure_file.parse(rules)
  expect results_file.parse(with_any_breaks(games, edit rng)) == results_file.parse(games)
}

test "lines are numbered as an editor numbers them" {
  for index, line_break in line_breaks {
    numbers = lines("one{line_break}two\nthree").map(line => line.number)
    expect numbers == if index < 3 { [1, 2, 3] } else { [1, 1, 2] }
  }
}
