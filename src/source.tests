import random
import ./procedure_file
import ./readings { reading }
import ./results_file
import ./samples { unclear_hash }
import ./worlds { random_world }

// These are all of Unicode's line breaks. Editors number lines by the first three.
const line_breaks: List<Text> = [
  "\n",
  "\r\n",
  "\r",
  "\u{b}",
  "\u{c}",
  "\u{85}",
  "\u{2028}",
  "\u{2029}",
]

// Ends each line with one or more breaks of any kind, each of which may follow a comment.
fn with_any_breaks(file: Str, edit rng: random.Rng) -> Text {
  var text = ""
  for line in file.split('\n') {
    text.add(line)
    for _ in 0..=rng.below(2) {
      if rng.below(2) == 0 { text.add(" # a note") }
      text.add(line_breaks[rng.below(line_breaks.size)])
    }
  }

  text
}

test "both files mean the same, however their lines end" (start: u32) {
  var rng = random.new(start)
  world = random_world(edit rng).with_games_left(edit rng, 2)
  rules = world.procedure_text(edit rng)
  games = world.results_text(edit rng)
  expect procedure_file.parse(with_any_breaks(rules, edit rng)) == procedure_file.parse(rules)
  expect results_file.parse(with_any_breaks(games, edit rng)) == results_file.parse(games)
}

test "lines are numbered as an editor numbers them" {
  for index, line_break in line_breaks {
    numbers = lines("one{line_break}two\nthree", :refused_after_text).map(line => line.number)
    expect numbers == if index < 3 { [1, 2, 3] } else { [1, 1, 2] }
  }
}

fn is_line_break(character: Char) -> Bool { line_breaks.has("{character}") }

fn text_of(characters: [Char]) -> Text { characters.map(character => "{character}").join("") }

// These include the digits' neighbors in ASCII, and digits other than 0 to 9.
const comment_openings: List<Text> = [" 1", "\t1", "\u{a0}1", "#1", "a #1", "/", ":", "\u{ff15}"]

// A file in two pieces, between which a test puts a "#".
type Cut {
  before: Text,
  after: Text,
  line_so_far: Text,  // The end of `before`, from its last line break on.
  later_lines: Text,  // The end of `after`, from its first line break on.
}

fn random_cut(file: [Char], edit rng: random.Rng) -> Cut {
  at = rng.below(file.size + 1)
  line_start = file[..at].find_last_where(is_line_break) else 0
  line_end = at + (file[at..].find_where(is_line_break) else 0)
  Cut {
    before: text_of(file[..at]),
    after: text_of(file[at..]),
    line_so_far: text_of(file[line_start..at]),
    later_lines: text_of(file[line_end..]),
  }
}

fn Cut.around(self, inserted: Str) -> Text { "{@before}{inserted}{@after}" }

fn Cut.line_number(self) -> Int {
  1 + @before.count("\n") + @before.count("\r") - @before.count("\r\n")
}

// A "#" at the cut drops the rest of its line, unless it's the line's first and a digit follows.
fn check_hash<T: Owned + Equal + Copy>(
  cut: Cut,
  digit: Int,
  edit rng: random.Rng,
  parse: fn(Str) -> T fails Mistake,
) {
  cut_short = reading("{cut.before} {cut.later_lines}", parse)
  opening = comment_openings[rng.below(comment_openings.size)]
  expect reading(cut.around("#{opening}"), parse) == cut_short

  unclear = Mistake { line_number: cut.line_number(), message: unclear_hash }
  expect reading(cut.around("#{digit}"), parse)
    == if cut.line_so_far.has('#') { cut_short } else { :refused(unclear) }
}

test "anywhere in the results, a first # is refused just when a digit follows" (start: u32) {
  var rng = random.new(start)
  world = random_world(edit rng).with_games_left(edit rng, 2)
  file = with_any_breaks(world.results_text(edit rng), edit rng).char_list()
  for digit in 0..=9 {
    cut = random_cut(file, edit rng)
    check_hash(cut, digit, edit rng, results_file.parse)
  }
}

test "after any text in a procedure, a first # is refused just when a digit follows" (start: u32) {
  var rng = random.new(start)
  rules = "prize Bye 2: seeds 1-2\n{random_world(edit rng).procedure_text(edit rng)}"
  blank = [" ", "\t", "\u{a0}", "\u{2003}"][rng.below(4)]
  file = with_any_breaks(rules.replace(" ", blank), edit rng).char_list()
  for digit in 0..=9 {
    cut = random_cut(file, edit rng)
    if cut.line_so_far.char_list().all(character => character.is_space()) {
      // This may switch a step off, which it does with a space after the "#" too.
      expect reading(cut.around("#{digit}"), procedure_file.parse)
        == reading(cut.around("# {digit}"), procedure_file.parse)
    } else {
      check_hash(cut, digit, edit rng, procedure_file.parse)
    }
  }
}

test "in a procedure, a comment on a line of its own may begin with a digit" (start: u32) {
  var rng = random.new(start), commented = ""
  rules = random_world(edit rng).procedure_text(edit rng)
  for line in rules.split('\n') {
    // With a full stop, the second comment is a switched-off step, which can have no instruction.
    full_stop = if line.starts_with("    when") { "" } else { "." }
    commented.add(" #{rng.below(10)}\n#{rng.below(10)}{full_stop} ranking Draw\n{line}\n")
  }

  expect procedure_file.parse(commented) == procedure_file.parse(rules)
}
