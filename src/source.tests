import random
import ./procedure_file
import ./readings { reading }
import ./results_file
import ./samples { unclear_hash }
import ./worlds { random_world }

// These are all of Unicode's line breaks. Editors number lines by the first three.
const line_breaks: List<Text> = [
  "\n",
  "\r\n",
  "\r",
  "\u{b}",
  "\u{c}",
  "\u{85}",
  "\u{2028}",
  "\u{2029}",
]

// Ends each line with one or more breaks of any kind, each of which may follow a comment.
fn with_any_breaks(file: Str, edit rng: random.Rng) -> Text {
  var text = ""
  for line in file.split('\n') {
    text.add(line)
    for _ in 0..=rng.below(2) {
      if rng.below(2) == 0 { text.add(" # a note") }
      text.add(line_breaks[rng.below(line_breaks.size)])
    }
  }

  text
}

test "both files mean the same, however their lines end" (start: u32) {
  var rng = random.new(start)
  world = random_world(edit rng).with_games_left(edit rng, 2)
  rules = world.procedure_text(edit rng)
  games = world.results_text(edit rng)
  expect procedure_file.parse(with_any_breaks(rules, edit rng)) == procedure_file.parse(rules)
  expect results_file.parse(with_any_breaks(games, edit rng)) == results_file.parse(games)
}

test "lines are numbered as an editor numbers them" {
  for index, line_break in line_breaks {
    numbers = lines("one{line_break}two\nthree").map(line => line.number)
    expect numbers == if index < 3 { [1, 2, 3] } else { [1, 1, 2] }
  }
}

fn is_line_break(character: Char) -> Bool { line_breaks.has("{character}") }

fn text_of(characters: [Char]) -> Text { characters.map(character => "{character}").join("") }

// These include the digits' neighbors in ASCII, and digits other than 0 to 9.
const comment_openings: List<Text> = [" 1", "\t1", "\u{a0}1", "#1", "a #1", "/", ":", "\u{ff15}"]

test "anywhere in the results, a first # is refused just when a digit follows" (start: u32) {
  var rng = random.new(start)
  world = random_world(edit rng).with_games_left(edit rng, 2)
  file = with_any_breaks(world.results_text(edit rng), edit rng).char_list()
  for digit in 0..=9 {
    at = rng.below(file.size + 1)
    before = text_of(file[..at])
    after = text_of(file[at..])
    line_start = file[..at].find_last_where(is_line_break) else 0
    line_end = at + (file[at..].find_where(is_line_break) else 0)
    cut_short = reading("{before} {text_of(file[line_end..])}", results_file.parse)

    opening = comment_openings[rng.below(comment_openings.size)]
    expect reading("{before}#{opening}{after}", results_file.parse) == cut_short

    line_number = 1 + before.count("\n") + before.count("\r") - before.count("\r\n")
    unclear = Mistake { line_number, message: unclear_hash }
    is_in_comment = file[line_start..at].has('#')
    expect reading("{before}#{digit}{after}", results_file.parse)
      == if is_in_comment { cut_short } else { :refused(unclear) }
  }
}

test "after any text in a procedure, a first # is refused just when a digit follows" (start: u32) {
  var rng = random.new(start)
  rules = "prize Bye 2: seeds 1-2\n{random_world(edit rng).procedure_text(edit rng)}"
  blank = [" ", "\t", "\u{a0}", "\u{2003}"][rng.below(4)]
  file = with_any_breaks(rules.replace(" ", blank), edit rng).char_list()
  for digit in 0..=9 {
    at = rng.below(file.size + 1)
    before = text_of(file[..at])
    after = text_of(file[at..])
    line_start = file[..at].find_last_where(is_line_break) else 0
    line_end = at + (file[at..].find_where(is_line_break) else 0)
    with_digit = reading("{before}#{digit}{after}", procedure_file.parse)
    if file[line_start..at].all(character => character.is_space()) {
      // This may switch a step off, which it does with a space after the "#" too.
      expect with_digit == reading("{before}# {digit}{after}", procedure_file.parse)
      continue
    }

    cut_short = reading("{before} {text_of(file[line_end..])}", procedure_file.parse)
    is_in_comment = file[line_start..at].has('#')
    opening = comment_openings[rng.below(comment_openings.size)]
    expect reading("{before}#{opening}{after}", procedure_file.parse) == cut_short

    line_number = 1 + before.count("\n") + before.count("\r") - before.count("\r\n")
    unclear = Mistake { line_number, message: unclear_hash }
    expect with_digit == if is_in_comment { cut_short } else { :refused(unclear) }
  }
}

test "in a procedure, a comment on a line of its own may begin with a digit" (start: u32) {
  var rng = random.new(start)
  rules = random_world(edit rng).procedure_text(edit rng)
  commented = rules.replace("\n", "\n #{rng.below(10)}\n#{rng.below(10)}. ranking Draw\n")

  // Above a step's instruction, a comment mustn't read as a step.
  allowed = commented.replace(". ranking Draw\n    when", " ranking Draw\n    when")
  expect procedure_file.parse(allowed) == procedure_file.parse(rules)
}
